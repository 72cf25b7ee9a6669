// Opening a store to write, and recovering it after a crash.
part of writer

pub fn Writer.open(path: Path, table_size: TableSize, may_create: Bool) -> Writer {
  claim if succeeds { result.is_usable }

  // The log is read under the lock, and only that log is gone on with.
  claim before store.load_log(loaded) {
    any io.Folder.lock(locked, _, is_shared) returned _ {
      identical(locked, loaded) and not is_shared
    }
  }

  claim before WriteLog.resume(_, contents) {
    last store.load_log returned found and found == contents
  }

  // The writer keeps that lock, and works in the folder that it locked.
  claim if succeeds {
    every io.Folder.lock(locked) returned lock {
      identical(result.folder, locked) and identical(result.lock, lock)
    }
  }

  // Recovery keeps the runs that the log names.
  claim before WriteLog.start(_, base) {
    any store.load_log returned found { base.runs == (found?.base.runs else []) }
  }

  // The writer starts with the histories that the log stands for, and a log that recovery saves
  // stands for the same ones.
  claim every stored: Stored {
    if succeeds {
      last store.load_log returned found and every specimen: Text {
        result.store.history_of(stored, specimen) == stored.in_found_log(found, specimen)
      }
    }
  }

  claim before WriteLog.start(_, base) {
    last store.load_log returned found and every stored: Stored {
      every specimen: Text {
        stored.in_log(base, [], specimen) == stored.in_found_log(found, specimen)
      }
    }
  }

  no_store = NoStore { folder: path.display() }
  if may_create and not io.exists("{path}/{write_log.file_name}") { io.make_folders(path) }
  folder = io.Folder.open_to_edit(path) catch io.Error { reason: :missing, .. } { fail no_store }
  lock = folder.lock()

  found = store.load_log(folder)
  if found is none and not may_create { fail no_store }
  current = if found is some(contents) { Store.from_log(folder, contents) } else { Store {} }

  // Recovery is one atomic save, so a crash during it leaves the same work for the next writer.
  log = if found is some(contents) and contents.is_clean {
    WriteLog.resume(folder, contents)
  } else {
    WriteLog.start(folder, base_of(current))
  }

  // This has to wait for the log to be durable, since an earlier log may name other runs. A claim
  // in main.stet holds every removal to that.
  remove_leftovers(folder, current.runs.map(run => run.info))
  logged = current.memtable.revision_count()
  Writer { folder, table_size, lock, log, store: current, logged }
}

// The start of a log that stands for all of the store.
fn base_of(current: Store) -> Base {
  Base { runs: current.runs.map(run => run.info), entries: current.memtable.sorted_entries() }
}

// Removes the runs that were merged away, and the one that an interrupted flush may have left.
fn remove_leftovers(folder: io.Folder, needed: [RunInfo]) {
  claim before run.remove(_, number) {
    base = Base { runs: needed }
    not base.names(number) and base.accounts_for(number)
  }

  for number in run.numbers_in(folder) {
    is_needed = needed.any(info => info.number == number)
    if not is_needed and number <= run.next_number(needed) { run.remove(folder, number) }
  }
}
