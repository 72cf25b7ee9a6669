import random
import system { FakeDisk }
import ./samples { entry_of, here, table_of }

with Fs, Disk, FileInfo, FileControl = FakeDisk.new()

// A source has about one in `gap` of the specimens from `first` on, so that the blocks of different
// sources end at different places.
data Source { first: u8, span: u8, gap: Gap }
type Gap = Int where 1 <= it <= 4
type Sources = List<Source> where 1 <= it.size <= 5

test "a scan gives each specimen's newest entry once, in order" (sources: Sources, seed: u8) {
  var rng = random.new(seed), memtable = Memtable.new(), runs = List<Run>()
  var newest = Map<Text, Entry>()
  for age, source in sources {
    var entries = List<Entry>()
    for number in Int(source.first)..Int(source.first) + 3 * Int(source.span) {
      if rng.below(source.gap) == 0 { entries.push(entry_of("S{number.zero_pad(4)}", age)) }
    }

    for entry in entries {
      if not newest.has(entry.specimen) { newest[entry.specimen] = entry }
    }

    if age == 0 {
      for entry in entries { memtable.put(entry) }
    } else {
      runs.push(Run.open(here(), run.write(here(), age, entries.size, table_of(entries)).info))
    }
  }

  var scanned = List<Entry>()
  newest_entries(memtable, runs, entries => scanned.extend(entries))
  expect scanned == newest.values().sorted_by(entry => entry.specimen[..])
}
