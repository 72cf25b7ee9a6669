// The table in memory, which has the revisions that are in the log.
import ./entry { Entry }
import ./revision { Revision, Revisions, join, joined }
import ./sorted_entries { is_ascending, revisions_in }
import ./stored { replayed }

pub type Memtable { pub readonly by_specimen: Map<Text, Revisions> = Map() }

pub fn Memtable.new() -> Memtable { Memtable {} }

pub fn Memtable.get(self, specimen: Str) -> [Revision] {
  from self

  if @by_specimen.get(specimen) is some(revisions) { revisions } else { [] }
}

pub fn Memtable.revision_count(self) -> Size {
  @by_specimen.map((_, revisions) => revisions.size).sum()
}

pub fn Memtable.put(edit self, entry: Entry) {
  // The newer revisions follow the older ones, and no other specimen's change.
  claim @get(entry.specimen) == joined((old self).get(entry.specimen), entry.revisions)
  claim every other: Text {
    other == entry.specimen or @get(other) == (old self).get(other)
  }

  if edit @by_specimen.get(entry.specimen) is some(older) {
    join(edit older, entry.revisions)
  } else {
    @by_specimen[entry.specimen] = entry.revisions
  }
}

pub fn Memtable.put_all(edit self, entries: [Entry]) {
  claim every specimen: Text {
    @get(specimen) == replayed(entries, specimen, (old self).get(specimen))
  }

  for entry in entries { @put(entry) }
}

pub fn Memtable.sorted_entries(self) -> List<Entry> {
  // The list has the table's revisions, all of them and each once.
  claim is_ascending(result)
  claim every entry in result { @by_specimen.get(entry.specimen) == entry.revisions }
  claim every specimen, revisions in @by_specimen { result.has(Entry { specimen, revisions }) }
  claim result.size == @by_specimen.size
  claim every specimen: Text { revisions_in(result, specimen) == @get(specimen) }
  claim every specimen: Text { replayed(result, specimen, []) == @get(specimen) }

  var entries = @by_specimen.map((specimen, revisions) => Entry { specimen, revisions })
  entries.sort_by(entry => entry.specimen[..])
  entries
}
