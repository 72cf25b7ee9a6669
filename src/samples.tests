// Values that the tests share.
import io
import ./memtable { Memtable }
import ./results { Entry, Measurement, Thousandths }
import ./revision { Revision }

// With only a few names, generated steps often meet the same specimen.
pub type Name = a | ab | b | c | d | e

pub fn here() -> io.Folder { io.Folder.open_to_edit(".") }

pub fn measured(strength: Int) -> Measurement {
  Measurement { strength: Thousandths(strength), stretch: 20 }
}

pub fn correction(strength: Int) -> Revision { :corrected(measured(strength), none) }

pub fn entry_of(specimen: Str, strength: Int) -> Entry {
  Entry { specimen, revisions: [:recorded(measured(strength))] }
}

pub fn table_of(entries: [Entry]) -> Memtable {
  var memtable = Memtable.new()
  for entry in entries { memtable.put(entry) }
  memtable
}
