// Values that the tests share.
import file_details
import io
import ./entry { Entry }
import ./measurement { Measurement, Thousandths }
import ./memtable { Memtable }
import ./revision { Revision }

// With only a few names, generated steps often meet the same specimen.
pub type Name = a | ab | b | c | d | e

pub fn here() -> io.Folder { io.Folder.open_to_edit(".") }

// Does what `cp` does to a file that's there already, which stays the same file.
pub fn write_over(path: Path, contents: [u8]) {
  file = io.open_to_write(path)
  file.resize(0)
  file.add(contents)
}

// Does what `cp -al` does.
pub fn copy_with_links(from: Path, to: Path) {
  io.make_folders(to)
  for name in io.list_names(from) { file_details.make_hard_link("{from}/{name}", "{to}/{name}") }
  io.sync(to)
}

pub fn measured(strength: Int) -> Measurement {
  Measurement { strength: Thousandths(strength), stretch: 20 }
}

pub fn correction(strength: Int) -> Revision { :corrected(measured(strength), none) }

pub fn entry_of(specimen: Str, strength: Int) -> Entry {
  Entry { specimen, revisions: [:recorded(measured(strength))] }
}

pub fn table_of(entries: [Entry]) -> Memtable {
  var memtable = Memtable.new()
  for entry in entries { memtable.put(entry) }
  memtable
}
