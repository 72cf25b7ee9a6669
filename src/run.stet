// A run: a file of entries in ascending order of specimen, which never changes once it's written.
//
//     run = magic List<Entry>* Index
//
// The log has the position and the checksum of the index, and the index has those of each block of
// entries. So a byte is only believed if it's the one that the log was written for.
import bytes { Bytes }
import crc
import io
import ./bloom { Filter }
import ./damage { Damage }
import ./entry { Entry }
import ./memtable { Memtable }
import ./revision { Revisions }
import ./scan { Scan }
import ./sorted_entries { is_ascending, revisions_in }
import ./stored { Stored }

const magic = "specimen run 2\n"

// A lookup decodes a whole block. An entry with more revisions than this has a block to itself, so
// a long history doesn't slow its neighbors down.
const revisions_per_block = 64

pub data Extent { at: Size, size: Size, checksum: u32 }

// What the log says about a run. `extra_revisions` counts those beyond one for each entry.
pub data RunInfo { number: Size, entry_count: Size, index: Extent, extra_revisions: Size = 0 }

pub fn RunInfo.revision_count(self) -> Size { @entry_count + @extra_revisions }

data Block { last_specimen: Text, extent: Extent }
data Index { blocks: List<Block>, filter: Filter }
Index is Bytes { is_saved = true }

// `cuts` has the place among a run's entries where each block begins, and then where the last ends.
pub spec fn are_cuts(cuts: [Int], entry_count: Int) -> Bool {
  cuts.first() == 0 and cuts.last() == entry_count and every i in 0..cuts.size {
    0 <= cuts[i] <= entry_count and every j in i + 1..cuts.size { cuts[i] < cuts[j] }
  }
}

// `block` is the one at this position in a run of these entries, or none if that's past the end.
pub spec fn is_block(block: List<Entry>?, entries: [Entry], cuts: [Int], position: Int) -> Bool {
  are_cuts(cuts, entries.size)
    and if 0 <= position < cuts.size - 1 {
      block is some(found) and found == entries[cuts[position]..cuts[position + 1]]
    } else {
      block is none
    }
}

spec fn are_blocks_of(blocks: [Block], entries: [Entry], cuts: [Int]) -> Bool {
  are_cuts(cuts, entries.size)
    and cuts.size == blocks.size + 1
    and every position, block in blocks {
      block.last_specimen == entries[cuts[position + 1] - 1].specimen
    }
}

// The entries are in order, and the index leads to each of them.
spec fn Index.describes(self, entries: [Entry], cuts: [Int]) -> Bool {
  is_ascending(entries)
    and are_blocks_of(@blocks, entries, cuts)
    and every entry in entries { @filter.may_have(entry.specimen) }
}

pub fn file_name(number: Int) -> Text { "{number.zero_pad(8)}.run" }

// Returns none unless the name is exactly what a run would be given.
fn number_of(name: Str) -> Size? {
  number = try Size.of(try (try name.strip_suffix(".run")).parse_digits(10))
  if name == file_name(number) { number } else { none }
}

pub fn numbers_in(folder: io.Folder) -> List<Size> { folder.list_names().filter_map(number_of) }

// The number that a flush gives its run, in a store with these runs. No crash leaves a higher one.
pub fn next_number(runs: [RunInfo]) -> Int { (runs.map(info => info.number).max() else 0) + 1 }

// If a power cut brings the file back, it's only a leftover again.
pub fn remove(folder: io.Folder, number: Size) {
  claim never uses files except [io.Folder.remove]
  claim before io.Folder.remove(_, name) { name == file_name(number) }

  folder.remove(file_name(number), durable: false)
}

// Lays a run out, and passes its bytes to each method's `add`.
type Builder {
  size: Size = 0,
  entry_count: Size = 0,
  extra_revisions: Size = 0,
  pending: List<Entry> = [],
  pending_revisions: Size = 0,
  index: Index,
  pushed: ProofOnly<List<Entry>> = proof_only([]),
  cuts: ProofOnly<List<Int>> = proof_only([0]),
}

// Each entry that was pushed is in a block that the index has, or is still pending.
spec fn Builder.is_sound(self) -> Bool {
  done = @pushed.size - @pending.size
  0 <= done
    and @entry_count == @pushed.size
    and is_ascending(@pushed)
    and @pending == @pushed[done..]
    and are_blocks_of(@index.blocks, @pushed[..done], @cuts)
    and every entry in @pushed { @index.filter.may_have(entry.specimen) }
}

// The last entry is at hand to compare the next one with.
spec fn Builder.is_open(self) -> Bool { @is_sound() and @pending.is_empty() == @pushed.is_empty() }

fn Builder.put<E>(edit self, part: [u8], add: fn([u8]) fails E) -> Extent {
  add(part)
  extent = Extent { at: @size, size: part.size, checksum: crc.crc32c(0, part) }
  @size += part.size
  extent
}

fn Builder.end_block<E>(edit self, add: fn([u8]) fails E) {
  claim @pushed == old @pushed
  claim if succeeds and (old self).is_open() { @is_sound() and @pending.is_empty() }

  last_specimen = copy (@pending.last() else return).specimen
  extent = @put(bytes.encode(@pending), add)
  @index.blocks.push(Block { last_specimen, extent })
  @cuts = proof_only(@cuts + [@entry_count])
  @pending.clear()
  @pending_revisions = 0
}

fn Builder.push<E>(edit self, take entry: Entry, add: fn([u8]) fails E) {
  claim if succeeds { @pushed == old @pushed + [old entry] }
  claim if succeeds and (old self).is_open() { @is_open() }

  if @pending.last() is some(last) and last.specimen >= entry.specimen {
    panic("a run's entries are in ascending order")
  }

  if @pending_revisions + entry.revisions.size > revisions_per_block { @end_block(add) }
  @index.filter.add(entry.specimen)
  @entry_count += 1
  @extra_revisions += entry.revisions.size - 1
  @pushed = proof_only(@pushed + [entry])
  @pending_revisions += entry.revisions.size
  @pending.push(entry)
}

fn Builder.push_all<E>(edit self, take entries: List<Entry>, add: fn([u8]) fails E) {
  claim if succeeds { @pushed == old @pushed + old entries }
  claim if succeeds and (old self).is_open() { @is_open() }

  for entry in take entries { @push(entry, add) }
}

// Lays out all of a run, and returns where its index is.
fn Builder.fill(
  edit self,
  memtable: Memtable,
  runs: [Run],
  add: fn([u8]) fails io.Error,
) -> Extent {
  proved require @is_open() and @pushed.is_empty()
  claim if succeeds {
    @index.describes(@pushed, @cuts) and @entry_count == @pushed.size
  }

  claim every stored: Stored {
    if succeeds and stored.is_source_of(runs) { stored.is_listing(@pushed, memtable, runs) }
  }

  _ = @put(magic, add)
  var scan = Scan.new(memtable, runs)
  loop {
    invariant @is_open() and @pushed == scan.passed and scan.is_under_way(memtable, runs)

    @push_all(scan.next() else break, add)
  }

  @end_block(add)
  @put(bytes.encode(@index), add)
}

pub data Written { info: RunInfo, entries: ProofOnly<List<Entry>> }

// Writes a run with each specimen's revisions in the table and the runs, which are ordered from
// newest to oldest. The file gets its name only when it's whole, and is durable when this returns.
pub fn write(
  folder: io.Folder,
  number: Size,
  expected_count: Size,  // This only sizes the filter.
  memtable: Memtable,
  runs: [Run] = [],
) -> Written {
  claim never uses files except [files.read, io.Folder.save_with]
  claim before io.Folder.save_with(_, name) { name == file_name(number) }
  claim if succeeds {
    result.info.number == number and io.Folder.save_with(durable: true) returned _
  }

  claim every stored: Stored {
    if succeeds and stored.is_source_of(runs) { stored.is_listing(result.entries, memtable, runs) }
  }

  var builder = Builder { index: Index { blocks: [], filter: Filter.new(expected_count) } }
  var index: Extent? = none
  folder.save_with(file_name(number), add => { index = builder.fill(memtable, runs, add) })

  info = RunInfo {
    number,
    entry_count: builder.entry_count,
    extra_revisions: builder.extra_revisions,
    index: index else panic("the run was saved"),
  }

  Written { info, entries: builder.pushed }
}

// An open run, which stays readable even if its file is removed.
pub type Run { pub readonly info: RunInfo, file: io.File, index: Index }

pub spec fn Run.is_index_of(self, entries: [Entry], cuts: [Int]) -> Bool {
  @index.describes(entries, cuts)
}

fn read_part(file: io.File, extent: Extent) -> List<u8> {
  claim if succeeds { crc.crc32c(0, result) == extent.checksum }

  part = file.read_exact(extent.at, extent.size) else fail Damage.unreadable(file.name, extent.at)
  if crc.crc32c(0, part) != extent.checksum { fail Damage.unreadable(file.name, extent.at) }
  part
}

pub fn Run.open(folder: io.Folder, info: RunInfo) -> Run {
  name = file_name(info.number)
  file = folder.open(name) catch io.Error { reason: :missing, .. } {
    fail Damage.missing(folder.name_of(name))
  }

  index = bytes.try_decode<Index>(read_part(file, info.index))
    else fail Damage.unreadable(file.name, info.index.at)
  Run { info, file, index }
}

// Returns the entries of a block, counting from 0, or none if it's past the last one.
pub fn Run.read_block(self, position: Int) -> List<Entry>? {
  // A block that can't be read isn't taken for the end of the run.
  claim if succeeds { (result is not none) == (0 <= position < @index.blocks.size) }
  claim if succeeds { read_part never failed }

  extent = (try @index.blocks.get(position)).extent
  bytes.try_decode<List<Entry>>(read_part(@file, extent))
    else fail Damage.unreadable(@file.name, extent.at)
}

pub fn Run.get(self, specimen: Str) -> Revisions? {
  // Neither the filter nor the index hides an entry.
  claim every stored: Stored {
    if succeeds and stored.agrees_with_reads() and stored.has_run(self) {
      (result else []) == revisions_in(stored.entries(self), specimen)
    }
  }

  if not @index.filter.may_have(specimen) { return none }
  position = @index.blocks.partition_point(block => block.last_specimen < specimen)
  sorted_entries.find(try @read_block(position), specimen)
}
