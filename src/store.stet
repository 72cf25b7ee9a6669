// Reading a store. A reader takes no lock and changes no file.
import io
import ./damage { Damage }
import ./entry { Entry }
import ./log_format { Contents }
import ./memtable { Memtable }
import ./revision { Revision, joined }
import ./run { Run }
import ./scan
import ./sorted_entries { joined_in, revisions_in, sources_join }
import ./stored { Stored }
import ./write_log

part proofs/store

pub data NoStore { folder: Text }

pub NoStore is Shown {
  fn text(self) -> LogLine { "there's no store in {@folder}" }
}

// The results as they were when the log was read. The runs are ordered from newest to oldest.
pub data Store { memtable: Memtable = Memtable.new(), runs: List<Run> = [] }

// Returns none only if no store has been started in the folder.
pub fn load_log(folder: io.Folder) -> Contents? {
  claim if succeeds { last write_log.load returned found and found == result }
  claim if succeeds and result is none {
    any run.numbers_in returned numbers { numbers.is_empty() }
  }

  // A log isn't believed if the folder's runs show that there has been a later one.
  claim if succeeds and result is some(contents) {
    any run.numbers_in returned numbers {
      every number in numbers { contents.base.accounts_for(number) }
    }
  }

  found = write_log.load(folder)
  newest = run.numbers_in(folder).max() else return found
  if found is some(contents) and newest <= run.next_number(contents.base.runs) { return found }

  // Either a writer has saved a log since we looked, or the newest run has lost its log.
  contents = write_log.load(folder) else fail Damage.missing(folder.name_of(write_log.file_name))
  if newest > run.next_number(contents.base.runs) {
    fail Damage.newer_than_log(folder.name_of(run.file_name(newest)))
  }

  contents
}

pub fn Store.open(path: Path) -> Store {
  claim every stored: Stored {
    if succeeds {
      last load_log returned found and found is not none and every specimen: Text {
        result.history_of(stored, specimen) == stored.in_found_log(found, specimen)
      }
    }
  }

  no_store = NoStore { folder: path.display() }
  folder = io.Folder.open_to_read(path) catch io.Error { reason: :missing, .. } { fail no_store }

  var failed_marker: List<u8>? = none
  loop {
    contents = load_log(folder) else fail no_store
    return Store.from_log(folder, contents) catch Damage(damage) {
      // A writer may have merged a run away since the log was read. If so, there's a new log.
      if failed_marker == contents.marker { fail damage }
      failed_marker = contents.marker
      continue
    }
  }
}

pub fn Store.from_log(folder: io.Folder, contents: Contents) -> Store {
  // A run that the log doesn't name, such as one from an interrupted flush, is never opened.
  claim before Run.open(_, info) { contents.base.runs.has(info) }
  claim if succeeds { result.runs.map(run => run.info) == contents.base.runs }

  // Replaying the log gives each specimen the history that the log stands for.
  claim every stored: Stored {
    if succeeds {
      every specimen: Text {
        result.history_of(stored, specimen)
          == stored.in_log(contents.base, contents.appended, specimen)
      }
    }
  }

  var store = Store {}
  for info in contents.base.runs { store.runs.push(Run.open(folder, info)) }
  store.memtable.put_all(contents.base.entries)
  store.memtable.put_all(contents.appended)
  store
}

pub spec fn Store.history_of(self, stored: Stored, specimen: Str) -> [Revision] {
  stored.history_of(@memtable, @runs, specimen)
}

// Returns the last revision of the specimen's history, without reading the runs before it.
pub fn Store.get(self, specimen: Str) -> Revision? {
  claim every stored: Stored {
    if succeeds and stored.is_source_of(@runs) { result == @history_of(stored, specimen).last() }
  }

  // If a run can't be read, an older one doesn't answer in its place.
  claim if succeeds { Run.read_block never failed }

  if @memtable.get(specimen).last() is some(newest) { return newest }
  for age, run in @runs {
    invariant every stored: Stored {
      if stored.is_source_of(@runs) { @newest_part(stored, age, specimen).is_empty() }
    }

    proof history_splits(self, age, specimen)
    if run.get(specimen) is some(revisions) { return revisions[revisions.size - 1] }
  }

  none
}

// Returns no revisions if the specimen was never recorded.
pub fn Store.history(self, specimen: Str) -> List<Revision> {
  claim every stored: Stored {
    if succeeds and stored.is_source_of(@runs) { result == @history_of(stored, specimen) }
  }

  // If a run can't be read, its revisions aren't just left out.
  claim if succeeds { Run.read_block never failed }

  var history = copy @memtable.get(specimen)
  for age, run in @runs {
    invariant every stored: Stored {
      if stored.is_source_of(@runs) { history == @newest_part(stored, age, specimen) }
    }

    proof history_splits(self, age, specimen)
    if history.size > 0 and history[0].is_first() { break }
    if run.get(specimen) is some(older) { history = older + history }
  }

  history
}

// Passes on each specimen with its history, in ascending order and some at a time.
pub fn Store.scan<E>(self, visit: fn([Entry]) fails E | io.Error | Damage) {
  claim every stored: Stored {
    if succeeds and stored.is_source_of(@runs) {
      stored.is_listing(scan.passed_on(), @memtable, @runs)
    }
  }

  scan.joined_entries(@memtable, @runs, visit)
}
