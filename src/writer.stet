// Changing a store, and recovering it after a crash.
import io
import ./log_format { Base }
import ./memtable { Memtable }
import ./results { Refusal, Write }
import ./store { NoStore, Store }
import ./write_log { WriteLog }

// Holds the store's lock until it's dropped, so that writers take turns.
pub type Writer {
  lock: io.Lock,
  log: WriteLog,
  store: Store,
  is_usable: Bool = true,  // After a failure, memory may no longer match the disk.
}

pub fn Writer.open(folder: Path, may_create: Bool) -> Writer {
  if not io.exists(write_log.path_in(folder)) {
    if not may_create { fail NoStore { folder: folder.display() } }
    io.make_folders(folder)
  }

  lock = io.lock("{folder}/")
  found = write_log.load(folder)
  store = if found is some(contents) {
    Store.from_log(contents)
  } else {
    Store { memtable: Memtable.new() }
  }

  // Recovery is one atomic save, so a crash during it leaves the same work for the next writer.
  log = if found is some(contents) and contents.is_clean {
    WriteLog.resume(folder, contents)
  } else {
    WriteLog.start(folder, Base { entries: store.memtable.sorted_entries() })
  }

  Writer { lock, log, store }
}

// Makes the writes in order, and returns for each one why it was refused, or none if it's now
// durable. After a failure, each may or may not have been made, and the writer has to be reopened.
pub fn Writer.apply(edit self, writes: [Write]) -> List<Refusal?> {
  require @is_usable

  @is_usable = false
  var accepted = Memtable.new(), refusals = List<Refusal?>()
  for write in writes {
    specimen = write.entry.specimen
    refusal = write.refusal(accepted.get(specimen) else @store.get(specimen))
    if refusal is none { accepted.put(write.entry) }
    refusals.push(refusal)
  }

  entries = accepted.sorted_entries()
  if not entries.is_empty() { @log.append(entries) }
  for entry in entries { @store.memtable.put(entry) }
  @is_usable = true
  refusals
}
