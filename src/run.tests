import random
import system { FakeDisk }
import ./samples { correction, entry_of, here, table_of }

with Fs, Disk, FileInfo, FileControl = FakeDisk.new()

type Count = Int where 0 <= it <= 600

fn name_of(number: Int) -> Text { "S{number.zero_pad(4)}" }

// The specimens have the odd numbers, so that there are gaps to look in.
fn odd_entries(count: Size) -> List<Entry> {
  List.filled_by(count, i => entry_of(name_of(2 * i + 1), i))
}

fn read_all(info: RunInfo) -> List<Entry> {
  run = Run.open(here(), info)
  var entries = List<Entry>(), position = 0
  while run.read_block(position) is some(block) {
    entries.extend(block)
    position += 1
  }

  entries
}

test "a run reads back, and finds just the specimens that it has" {
  entries = odd_entries(each(0, 1, 63, 64, 65, 127, 128, 129, 256, 300))

  // A filter that's far too small lets absent specimens through to the search.
  info = write(here(), 1, each(0, entries.size), table_of(entries)).info
  expect info.entry_count == entries.size
  expect read_all(info) == entries

  run = Run.open(here(), info)
  for i in 0..=entries.size {
    expect run.get(name_of(2 * i)) is none
    expect run.get(name_of(2 * i + 1)) == entries.get(i)?.revisions
  }
}

// The proofs about lookups, scans and flushes suppose this (src/stored.stet).
test "a run's blocks and index read back as they were written" (count: Count, seed: u8) {
  var rng = random.new(seed)
  entries = List.filled_by(count, i => {
    most = if rng.below(20) == 0 { 2 * revisions_per_block } else { 2 }
    Entry {
      specimen: name_of(i) + "x".repeat(rng.below(9)),
      revisions: List.filled_by(1 + rng.below(most), _ => correction(rng.below(9999))),
    }
  })

  run = Run.open(here(), write(here(), 1, count, table_of(entries)).info)

  var read_back = List<Entry>()
  for position, indexed in run.index.blocks {
    block = run.read_block(position) else panic("the index has the block")
    expect block.last()?.specimen == indexed.last_specimen
    expect block.size == 1 or block.sum(entry => entry.revisions.size) <= revisions_per_block
    read_back.extend(block)
  }

  expect read_back == entries and run.read_block(run.index.blocks.size) is none
  expect run.info.revision_count() == entries.sum(entry => entry.revisions.size)
  expect entries.all(entry => run.index.filter.may_have(entry.specimen))
}

test "a run that's cut short anywhere is refused" {
  info = write(here(), 1, 3, table_of(odd_entries(3))).info
  whole = io.read("00000001.run")
  io.save("00000001.run", whole[..each(0..whole.size)])
  expect read_all(info) fails Damage.unreadable(_, _)
}

test "a changed byte in a block or in the index is noticed" {
  info = write(here(), 1, 3, table_of(odd_entries(3))).info
  var changed = io.read("00000001.run")
  at = each(magic.size..changed.size)
  changed[at] ^= 1
  io.save("00000001.run", changed)
  expect read_all(info) fails Damage.unreadable(_, _)
}

test "a whole run can't stand in for another" {
  info = write(here(), 1, 1, table_of([entry_of("a", 500)])).info
  _ = write(here(), 1, 1, table_of([entry_of("a", 501)]))
  expect read_all(info) fails Damage.unreadable(_, _)
}

test "only a run's own name has a number" {
  expect number_of("00000012.run") == 12
  expect number_of(each("12.run", "00000012.run.bak", "first.run", "results.log")) is none
}
