// The table in memory, which has the newest result of each specimen that's in the log.
import ./results { Entry, Measurement }
import ./sorted_entries { is_ascending, result_in }
import ./stored { last_in }

pub type Memtable { pub readonly by_specimen: Map<Text, Measurement> = Map() }

pub fn Memtable.new() -> Memtable { Memtable {} }

pub fn Memtable.get(self, specimen: Str) -> Measurement? { @by_specimen.get(specimen) }

pub fn Memtable.put(edit self, entry: Entry) {
  // The newer entry replaces the older one, and no other specimen's result changes.
  claim @get(entry.specimen) == entry.measurement
  claim every other: Text {
    other == entry.specimen or @get(other) == (old self).get(other)
  }

  @by_specimen[entry.specimen] = entry.measurement
}

pub fn Memtable.put_all(edit self, entries: [Entry]) {
  claim every specimen: Text {
    @get(specimen) == (last_in(entries, specimen) else (old self).get(specimen))
  }

  for entry in entries { @put(entry) }
}

pub fn Memtable.sorted_entries(self) -> List<Entry> {
  // The list has the table's results, all of them and each once.
  claim is_ascending(result)
  claim every entry in result { @by_specimen.get(entry.specimen) == entry.measurement }
  claim every specimen, measurement in @by_specimen { result.has(Entry { specimen, measurement }) }
  claim result.size == @by_specimen.size
  claim every specimen: Text { result_in(result, specimen) == @get(specimen) }
  claim every specimen: Text { last_in(result, specimen) == @get(specimen) }

  var entries = @by_specimen.map((specimen, measurement) => Entry { specimen, measurement })
  entries.sort_by(entry => entry.specimen[..])
  entries
}
