// A run: a file of entries in ascending order of specimen, which never changes once it's written.
//
//     run = magic List<Entry>* Index
//
// The log has the position and the checksum of the index, and the index has those of each block of
// entries. So a byte is only believed if it's the one that the log was written for.
import bytes { Bytes }
import crc
import io
import ./bloom { Filter }
import ./damage { Damage }
import ./results { Entry, Measurement }
import ./sorted_entries { is_ascending, result_in }
import ./stored { Stored }

const magic = "specimen run 1\n"
pub const entries_per_block = 128

pub data Extent { at: Size, size: Size, checksum: u32 }

// What the log says about a run.
pub data RunInfo { number: Size, entry_count: Size, index: Extent }

data Block { last_specimen: Text, extent: Extent }
data Index { blocks: List<Block>, filter: Filter }
Index is Bytes { is_saved = true }

// Where a block ends among a run's entries. Only the last block can be short.
pub spec fn block_end(entries: [Entry], position: Int) -> Int {
  min((position + 1) * entries_per_block, entries.size)
}

// `block` is the one at this position in a run of these entries, or none if that's past the end.
pub spec fn is_block(block: List<Entry>?, entries: [Entry], position: Int) -> Bool {
  start = position * entries_per_block
  if 0 <= start < entries.size {
    block is some(found) and found == entries[start..block_end(entries, position)]
  } else {
    block is none
  }
}

// The entries are in order, and the index leads to each of them.
spec fn Index.describes(self, entries: [Entry]) -> Bool {
  is_ascending(entries)
    and (@blocks.size - 1) * entries_per_block < entries.size <= @blocks.size * entries_per_block
    and every position, block in @blocks {
      block.last_specimen == entries[block_end(entries, position) - 1].specimen
    }
    and every entry in entries { @filter.may_have(entry.specimen) }
}

fn file_name(number: Int) -> Text { "{number.zero_pad(8)}.run" }

fn path_in(folder: Path, number: Int) -> Path { "{folder}/{file_name(number)}" }

// Returns none unless the name is exactly what a run would be given.
fn number_of(name: Str) -> Size? {
  number = try Size.of(try (try name.strip_suffix(".run")).parse_digits(10))
  if name == file_name(number) { number } else { none }
}

pub fn numbers_in(folder: Path) -> List<Size> { io.list_names(folder).filter_map(number_of) }

// If a power cut brings the file back, it's only a leftover again.
pub fn remove(folder: Path, number: Size) { io.remove(path_in(folder, number), durable: false) }

// Lays a run out, and passes its bytes to each method's `add`.
type Builder { size: Size, entry_count: Size = 0, pending: List<Entry> = [], index: Index }

fn Builder.put<E>(edit self, part: [u8], add: fn([u8]) fails E) -> Extent {
  add(part)
  extent = Extent { at: @size, size: part.size, checksum: crc.crc32c(0, part) }
  @size += part.size
  extent
}

fn Builder.end_block<E>(edit self, add: fn([u8]) fails E) {
  last_specimen = copy (@pending.last() else return).specimen
  extent = @put(bytes.encode(@pending), add)
  @index.blocks.push(Block { last_specimen, extent })
  @pending.clear()
}

fn Builder.push<E>(edit self, entry: Entry, add: fn([u8]) fails E) {
  if @pending.last() is some(last) and last.specimen >= entry.specimen {
    panic("a run's entries are in ascending order")
  }

  if @pending.size == entries_per_block { @end_block(add) }
  @pending.push(entry)
  @index.filter.add(entry.specimen)
  @entry_count += 1
}

// Writes the entries that `fill` passes on, which have to be in ascending order. The file gets its
// name only when it's whole, and is durable when this returns. `expected_count` sizes the filter.
pub fn write<E>(
  folder: Path,
  number: Size,
  expected_count: Size,  // This only sizes the filter.
  fill: fn(fn([Entry]) fails io.Error) fails E | io.Error,
) -> RunInfo {
  claim if succeeds {
    result.number == number and io.save_with(durable: true) returned _
  }

  var builder = Builder {
    size: magic.size,
    index: Index { blocks: [], filter: Filter.new(expected_count) },
  }

  var index: Extent? = none
  io.save_with(path_in(folder, number), add => {
    add(magic)
    fill(entries => for entry in entries { builder.push(entry, add) })
    builder.end_block(add)
    index = builder.put(bytes.encode(builder.index), add)
  })

  RunInfo { number, entry_count: builder.entry_count, index: index else panic("the run was saved") }
}

// An open run, which stays readable even if its file is removed.
pub type Run { pub readonly info: RunInfo, file: io.File, index: Index }

pub spec fn Run.is_index_of(self, entries: [Entry]) -> Bool { @index.describes(entries) }

fn read_part(file: io.File, extent: Extent) -> List<u8> {
  claim if succeeds { crc.crc32c(0, result) == extent.checksum }

  part = file.read_exact(extent.at, extent.size) else fail Damage.unreadable(file.name, extent.at)
  if crc.crc32c(0, part) != extent.checksum { fail Damage.unreadable(file.name, extent.at) }
  part
}

pub fn Run.open(folder: Path, info: RunInfo) -> Run {
  path = path_in(folder, info.number)
  file = io.open(path) catch io.Error { reason: :missing, .. } {
    fail Damage.missing(path.display())
  }

  index = bytes.try_decode<Index>(read_part(file, info.index))
    else fail Damage.unreadable(file.name, info.index.at)
  Run { info, file, index }
}

// Returns the entries of a block, counting from 0, or none if it's past the last one.
pub fn Run.read_block(self, position: Int) -> List<Entry>? {
  extent = (try @index.blocks.get(position)).extent
  bytes.try_decode<List<Entry>>(read_part(@file, extent))
    else fail Damage.unreadable(@file.name, extent.at)
}

pub fn Run.get(self, specimen: Str) -> Measurement? {
  // Neither the filter nor the index hides an entry.
  claim every stored: Stored {
    if succeeds and stored.agrees_with_reads() and @is_index_of(stored.entries(self)) {
      result == result_in(stored.entries(self), specimen)
    }
  }

  if not @index.filter.may_have(specimen) { return none }
  position = @index.blocks.partition_point(block => block.last_specimen < specimen)
  sorted_entries.find(try @read_block(position), specimen)
}
