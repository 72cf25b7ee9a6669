// Reading a store. A reader takes no lock and changes no file.
import ./log_format { Contents }
import ./memtable { Memtable }
import ./results { Entry, Measurement }
import ./write_log

pub data NoStore { folder: Text }

pub NoStore is Shown {
  fn text(self) -> LogLine { "there's no store in {@folder}" }
}

// The results as they were when the log was read.
pub data Store { memtable: Memtable }

pub fn Store.open(folder: Path) -> Store {
  contents = write_log.load(folder) else fail NoStore { folder: folder.display() }
  Store.from_log(contents)
}

pub fn Store.from_log(contents: Contents) -> Store {
  var memtable = Memtable.new()
  for entry in contents.base.entries { memtable.put(entry) }
  for entry in contents.appended { memtable.put(entry) }
  Store { memtable }
}

pub fn Store.get(self, specimen: Str) -> Measurement? { @memtable.get(specimen) }

// Passes on each specimen's newest entry in ascending order, some at a time.
pub fn Store.scan<E>(self, visit: fn([Entry]) fails E) { visit(@memtable.sorted_entries()) }
