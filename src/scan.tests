import random
import system { FakeDisk }
import ./revision { Revision }
import ./samples { correction, here, measured, table_of }

with Fs, Disk, FileInfo, FileControl = FakeDisk.new()

// A source has about one in `gap` of the specimens from `first` on, so that the blocks of different
// sources end at different places.
data Source { first: u8, span: u8, gap: Gap, is_from_earlier_build: Bool }
type Gap = Int where 1 <= it <= 4
type Sources = List<Source> where 1 <= it.size <= 5

test "a scan gives each specimen once, in order, with its history" (sources: Sources, seed: u8) {
  var rng = random.new(seed), memtable = Memtable.new(), runs = List<Run>()
  var expected = Map<Text, Entry>()
  for age, source in sources {
    revision = if source.is_from_earlier_build {
      Revision.earlier(measured(age))
    } else {
      correction(age)
    }

    var entries = List<Entry>()
    for number in Int(source.first)..Int(source.first) + 3 * Int(source.span) {
      if rng.below(source.gap) == 0 {
        entries.push(Entry { specimen: "S{number.zero_pad(4)}", revisions: [revision] })
      }
    }

    for entry in entries {
      if edit expected.get(entry.specimen) is some(newer) {
        if newer.revisions[0] is not :earlier(_) { newer.revisions.insert(0, revision) }
      } else {
        expected[entry.specimen] = entry
      }
    }

    if age == 0 {
      for entry in entries { memtable.put(entry) }
    } else {
      runs.push(Run.open(here(), run.write(here(), age, entries.size, table_of(entries)).info))
    }
  }

  var scanned = List<Entry>()
  joined_entries(memtable, runs, entries => scanned.extend(entries))
  expect scanned == expected.values().sorted_by(entry => entry.specimen[..])
}
