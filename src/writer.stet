// Changing a store, and recovering it after a crash.
import io
import ./log_format { Base }
import ./memtable { Memtable }
import ./results { Entry, Measurement, Refusal, Write, after_writes, is_visible }
import ./run { Run, RunInfo }
import ./sorted_entries
import ./store { NoStore, Store }
import ./stored { Stored, last_in }
import ./write_log { WriteLog }

part proofs/writer

pub type TableSize = Int where it >= 1, "has to be at least 1"

// Holds the store's lock until it's dropped, so that writers take turns.
pub type Writer {
  folder: io.Folder,  // Its path could come to name another store, which this writer hasn't locked.
  table_size: TableSize,
  lock: io.Lock,
  log: WriteLog,
  store: Store,
  logged: Size,  // This counts repeats too, so that correcting one specimen can't bloat the log.
  pub readonly is_usable: Bool = true,  // After a failure, memory may no longer match the disk.
}

pub fn Writer.open(path: Path, table_size: TableSize, may_create: Bool) -> Writer {
  claim if succeeds { result.is_usable }

  // The log is read under the lock, and only that log is gone on with.
  claim before store.load_log(loaded) {
    any io.Folder.lock(locked, _, is_shared) returned _ {
      identical(locked, loaded) and not is_shared
    }
  }

  claim before WriteLog.resume(_, contents) {
    last store.load_log returned found and found == contents
  }

  // The writer keeps that lock, and works in the folder that it locked.
  claim if succeeds {
    every io.Folder.lock(locked) returned lock {
      identical(result.folder, locked) and identical(result.lock, lock)
    }
  }

  // Recovery keeps the runs that the log names.
  claim before WriteLog.start(_, base) {
    any store.load_log returned found { base.runs == (found?.base.runs else []) }
  }

  // The writer starts with the results that the log stands for, and a log that recovery saves
  // stands for the same ones.
  claim every stored: Stored {
    if succeeds {
      last store.load_log returned found and every specimen: Text {
        result.store.newest(stored, specimen) == stored.in_found_log(found, specimen)
      }
    }
  }

  claim before WriteLog.start(_, base) {
    last store.load_log returned found and every stored: Stored {
      every specimen: Text {
        stored.in_log(base, [], specimen) == stored.in_found_log(found, specimen)
      }
    }
  }

  no_store = NoStore { folder: path.display() }
  if may_create and not io.exists("{path}/{write_log.file_name}") { io.make_folders(path) }
  folder = io.Folder.open_to_edit(path) catch io.Error { reason: :missing, .. } { fail no_store }
  lock = folder.lock()

  found = store.load_log(folder)
  if found is none and not may_create { fail no_store }
  current = if found is some(contents) { Store.from_log(folder, contents) } else { Store {} }

  // Recovery is one atomic save, so a crash during it leaves the same work for the next writer.
  (log, logged) = if found is some(contents) and contents.is_clean {
    (WriteLog.resume(folder, contents), contents.base.entries.size + contents.appended.size)
  } else {
    base = Base {
      runs: current.runs.map(run => run.info),
      entries: current.memtable.sorted_entries(),
    }

    (WriteLog.start(folder, base), base.entries.size)
  }

  // This has to wait for the log to be durable, since an earlier log may name other runs. A claim
  // in main.stet holds every removal to that.
  remove_leftovers(folder, current.runs.map(run => run.info))
  Writer { folder, table_size, lock, log, store: current, logged }
}

// Removes the runs that were merged away, and the one that an interrupted flush may have left.
fn remove_leftovers(folder: io.Folder, needed: [RunInfo]) {
  claim before run.remove(_, number) {
    base = Base { runs: needed }
    not base.names(number) and base.accounts_for(number)
  }

  for number in run.numbers_in(folder) {
    is_needed = needed.any(info => info.number == number)
    if not is_needed and number <= run.next_number(needed) { run.remove(folder, number) }
  }
}

// Each write was judged by the result that its specimen had after the earlier ones.
spec fn are_answers(refusals: [Refusal?], writes: [Write], start: Store, stored: Stored) -> Bool {
  refusals.size == writes.size and every i, write in writes {
    specimen = write.entry.specimen
    refusals[i]
      == write.refusal(after_writes(writes[..i], specimen, start.newest(stored, specimen)))
  }
}

// `now` is `start` with the writes that should be accepted, and no other change.
spec fn is_outcome(now: Store, writes: [Write], start: Store, stored: Stored) -> Bool {
  every specimen: Text {
    now.newest(stored, specimen) == after_writes(writes, specimen, start.newest(stored, specimen))
  }
}

// Makes the writes in order, and returns for each one why it was refused, or none if it's now
// durable. After a failure, each may or may not have been made, and the writer has to be reopened.
pub fn Writer.apply(edit self, writes: [Write]) -> List<Refusal?> {
  require @is_usable
  proved require @is_usable
  claim if succeeds { result.size == writes.size }

  claim if succeeds { are_logged(writes, result) }

  // After a failed sync, a later one could succeed and still leave a hole in the log. So no failure
  // is passed over, and a writer that has failed makes no more writes.
  claim @is_usable == succeeds
  claim if succeeds { WriteLog.append never failed and WriteLog.start never failed }

  // However often it flushes, it acts as if each write were tried in turn on one big table.
  spec start = old @store
  claim every stored: Stored {
    if succeeds and stored.is_behind(start.runs) {
      stored.has_runs(@store.runs)
        and are_answers(result, writes, start, stored)
        and is_outcome(@store, writes, start, stored)
    }
  }

  // No specimen joins the store with an invisible character in its name.
  claim every stored: Stored {
    if succeeds and stored.is_behind(start.runs) {
      every specimen: Text {
        if start.newest(stored, specimen) is none and not is_visible(specimen) {
          @store.newest(stored, specimen) is none
        }
      }
    }
  }

  @is_usable = false
  var refusals = List<Refusal?>()
  while refusals.size < writes.size {
    spec done = writes[..refusals.size]

    invariant refusals.size <= writes.size and are_logged(writes, refusals)
    invariant every stored: Stored {
      if stored.is_behind(start.runs) {
        stored.has_runs(@store.runs)
          and are_answers(refusals, done, start, stored)
          and is_outcome(@store, done, start, stored)
      }
    }

    if @logged >= @table_size { @flush() }
    group = writes[refusals.size..].first_items(@table_size - @logged)
    spec middle = @store
    answers = @commit(group)
    proof groups_join(start, middle, @store, writes, refusals, group, answers)
    refusals.append(answers)
  }

  @is_usable = true
  refusals
}

// Write i was accepted, and no later one that's been answered was accepted for the same specimen.
spec fn is_last_accepted(writes: [Write], refusals: [Refusal?], i: Int) -> Bool {
  0 <= i < refusals.size <= writes.size
    and refusals[i] is none
    and every later in i + 1..refusals.size {
      refusals[later] is not none or writes[later].entry.specimen != writes[i].entry.specimen
    }
}

// Each accepted write has been synced to the log, unless a later one has replaced it.
pub spec fn are_logged(writes: [Write], refusals: [Refusal?]) -> Bool {
  every i in 0..writes.size {
    if is_last_accepted(writes, refusals, i) {
      any WriteLog.append(_, entries) returned _ { entries.has(writes[i].entry) }
    }
  }
}

// Makes a group of writes with one sync.
fn Writer.commit(edit self, writes: [Write]) -> List<Refusal?> {
  claim if succeeds { result.size == writes.size }

  claim if succeeds { are_logged(writes, result) }

  // A refused write stays out of the log, even if the append fails.
  claim before WriteLog.append(_, entries) {
    every entry in entries {
      any Write.refusal(write) returned none { write.entry == entry }
    }
  }

  claim if succeeds {
    every WriteLog.append(_, entries) returned _ {
      every entry in entries {
        any i in 0..writes.size { result[i] is none and writes[i].entry == entry }
      }
    }
  }

  // The table changes by just what was logged, so replaying the log will give the same table.
  spec start = old @store
  claim WriteLog.append.calls.size <= 1 and identical(@store.runs, start.runs)
  claim if WriteLog.append never called { identical(@store.memtable, start.memtable) }
  claim every WriteLog.append(_, entries) returned _ {
    every specimen: Text {
      @store.memtable.get(specimen)
        == (last_in(entries, specimen) else start.memtable.get(specimen))
    }
  }

  claim every stored: Stored {
    if succeeds and stored.is_source_of(start.runs) {
      are_answers(result, writes, start, stored) and is_outcome(@store, writes, start, stored)
    }
  }

  var accepted = Memtable.new(), refusals = List<Refusal?>()
  for done, write in writes {
    invariant refusals.size == done
    invariant every i in 0..done {
      if is_last_accepted(writes, refusals, i) {
        accepted.by_specimen.get(writes[i].entry.specimen) == writes[i].entry.measurement
      }
    }

    invariant every specimen, measurement in accepted.by_specimen {
      entry = Entry { specimen, measurement }
      (any i in 0..done { refusals[i] is none and writes[i].entry == entry })
        and any Write.refusal(asked) returned none { asked.entry == entry }
    }

    invariant every stored: Stored {
      if stored.is_source_of(start.runs) {
        are_answers(refusals, writes[..done], start, stored) and every specimen: Text {
          first = start.newest(stored, specimen)
          (accepted.get(specimen) else first) == after_writes(writes[..done], specimen, first)
        }
      }
    }

    specimen = write.entry.specimen
    refusal = write.refusal(accepted.get(specimen) else @store.get(specimen))
    if refusal is none { accepted.put(write.entry) }
    refusals.push(refusal)
  }

  entries = accepted.sorted_entries()
  if not entries.is_empty() { @log.append(entries) }
  @store.memtable.put_all(entries)
  @logged += entries.size
  refusals
}

// Returns how many of the newest runs to merge with a table that's being flushed. That leaves each
// run at least twice the size of the next newer one, so n entries take about log2(n) runs at most.
fn runs_to_merge(table_entries: Size, run_entries: [Size]) -> Size {
  claim result <= run_entries.size
  claim result == run_entries.size
    or run_entries[result] >= 2 * (table_entries + run_entries[..result].sum())

  var merged_entries: Int = table_entries
  for i, entries in run_entries {
    if entries >= 2 * merged_entries { return i }
    merged_entries += entries
  }

  run_entries.size
}

// Writes the table and the newest runs out as one new run. Until the log is replaced, that's only a
// leftover that nobody reads, and from then on the runs that it merged are. So no crash can lose an
// entry or leave it in two places.
fn Writer.flush(edit self) {
  // No run of the store is written over.
  claim before run.write(_, number) {
    every existing in old @store.runs { existing.info.number != number }
  }

  // The log is only replaced once the new run is whole and on the disk, and then it names that run.
  claim before WriteLog.start(_, base) {
    any run.write returned written { base.runs.has(written.info) }
  }

  // A run is only removed once a log that doesn't name it is on the disk.
  claim before remove_leftovers(_, needed) {
    any WriteLog.start(_, base) returned _ {
      every info in base.runs { needed.has(info) }
    }
  }

  // Every specimen keeps its result, both in the new log and in memory.
  spec start = old @store
  claim before WriteLog.start(_, base) {
    every stored: Stored {
      if stored.is_behind(start.runs) {
        every specimen: Text {
          stored.in_log(base, [], specimen) == start.newest(stored, specimen)
        }
      }
    }
  }

  claim every stored: Stored {
    if succeeds and stored.is_behind(start.runs) {
      stored.has_runs(@store.runs) and every specimen: Text {
        @store.newest(stored, specimen) == start.newest(stored, specimen)
      }
    }
  }

  // The writer goes on with the new log, and with just the runs that it names.
  claim if succeeds {
    any WriteLog.start(_, base) returned log {
      identical(@log, log) and base.runs == @store.runs.map(run => run.info)
    }
  }

  infos = @store.runs.map(run => run.info)
  table_entries = @store.memtable.by_specimen.size
  merged = runs_to_merge(table_entries, infos.map(info => info.entry_count))
  number = run.next_number(infos)
  most_entries = table_entries + infos[..merged].sum(info => info.entry_count)
  written = run.write(@folder, number, most_entries, @store.memtable, @store.runs[..merged])
  flushed = Run.open(@folder, written.info)

  base = Base { runs: [written.info] + infos[merged..] }
  spec runs = [flushed] + start.runs[merged..]
  proof flush_keeps_results(start, merged, flushed, base)
  @log = WriteLog.start(@folder, base)
  @store.runs.remove_range(0, merged)
  @store.runs.insert(0, flushed)
  @store.memtable = Memtable.new()
  @logged = 0
  prove identical(@store.runs, runs)  // This makes the proof quick.
  remove_leftovers(@folder, base.runs)
}
