// Values that the tests share.
import io
import ./memtable { Memtable }
import ./results { Entry, Measurement, Thousandths }

// With only a few names, generated steps often meet the same specimen.
pub type Name = a | ab | b | c | d | e

pub fn here() -> io.Folder { io.Folder.open_to_edit(".") }

pub fn entry_of(specimen: Str, strength: Int) -> Entry {
  Entry { specimen, measurement: Measurement { strength: Thousandths(strength), stretch: 20 } }
}

pub fn table_of(entries: [Entry]) -> Memtable {
  var memtable = Memtable.new()
  for entry in entries { memtable.put(entry) }
  memtable
}
