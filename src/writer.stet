// Changing a store, and recovering it after a crash.
import io
import ./entry { Entry }
import ./judge { Verdicts, all_of, are_additions, are_answers, judge, was_in_effect }
import ./log_format { Base }
import ./memtable { Memtable }
import ./refusal { Refusal }
import ./revision { Revision, joined }
import ./run { Run, RunInfo }
import ./sorted_entries
import ./store { NoStore, Store }
import ./stored { Stored, replayed }
import ./words { is_visible }
import ./write { Write, accepted_is_kept, after_writes }
import ./write_log { WriteLog }

part proofs/writer

pub type TableSize = Int where it >= 1, "has to be at least 1"

// Holds the store's lock until it's dropped, so that writers take turns.
pub type Writer {
  folder: io.Folder,  // Its path could come to name another store, which this writer hasn't locked.
  table_size: TableSize,
  lock: io.Lock,
  log: WriteLog,
  store: Store,
  logged: Size,  // This counts revisions, so that correcting one specimen can't bloat the log.
  pub readonly is_usable: Bool = true,  // After a failure, memory may no longer match the disk.
}

pub fn Writer.open(path: Path, table_size: TableSize, may_create: Bool) -> Writer {
  claim if succeeds { result.is_usable }

  // The log is read under the lock, and only that log is gone on with.
  claim before store.load_log(loaded) {
    any io.Folder.lock(locked, _, is_shared) returned _ {
      identical(locked, loaded) and not is_shared
    }
  }

  claim before WriteLog.resume(_, contents) {
    last store.load_log returned found and found == contents
  }

  // The writer keeps that lock, and works in the folder that it locked.
  claim if succeeds {
    every io.Folder.lock(locked) returned lock {
      identical(result.folder, locked) and identical(result.lock, lock)
    }
  }

  // Recovery keeps the runs that the log names.
  claim before WriteLog.start(_, base) {
    any store.load_log returned found { base.runs == (found?.base.runs else []) }
  }

  // The writer starts with the histories that the log stands for, and a log that recovery saves
  // stands for the same ones.
  claim every stored: Stored {
    if succeeds {
      last store.load_log returned found and every specimen: Text {
        result.store.history_of(stored, specimen) == stored.in_found_log(found, specimen)
      }
    }
  }

  claim before WriteLog.start(_, base) {
    last store.load_log returned found and every stored: Stored {
      every specimen: Text {
        stored.in_log(base, [], specimen) == stored.in_found_log(found, specimen)
      }
    }
  }

  no_store = NoStore { folder: path.display() }
  if may_create and not io.exists("{path}/{write_log.file_name}") { io.make_folders(path) }
  folder = io.Folder.open_to_edit(path) catch io.Error { reason: :missing, .. } { fail no_store }
  lock = folder.lock()

  found = store.load_log(folder)
  if found is none and not may_create { fail no_store }
  current = if found is some(contents) { Store.from_log(folder, contents) } else { Store {} }

  // Recovery is one atomic save, so a crash during it leaves the same work for the next writer.
  log = if found is some(contents) and contents.is_clean {
    WriteLog.resume(folder, contents)
  } else {
    WriteLog.start(folder, base_of(current))
  }

  // This has to wait for the log to be durable, since an earlier log may name other runs. A claim
  // in main.stet holds every removal to that.
  remove_leftovers(folder, current.runs.map(run => run.info))
  logged = current.memtable.revision_count()
  Writer { folder, table_size, lock, log, store: current, logged }
}

// The start of a log that stands for all of the store.
fn base_of(current: Store) -> Base {
  Base { runs: current.runs.map(run => run.info), entries: current.memtable.sorted_entries() }
}

// Removes the runs that were merged away, and the one that an interrupted flush may have left.
fn remove_leftovers(folder: io.Folder, needed: [RunInfo]) {
  claim before run.remove(_, number) {
    base = Base { runs: needed }
    not base.names(number) and base.accounts_for(number)
  }

  for number in run.numbers_in(folder) {
    is_needed = needed.any(info => info.number == number)
    if not is_needed and number <= run.next_number(needed) { run.remove(folder, number) }
  }
}

// Makes the writes in order, and returns for each one why it was refused, or none if it's now
// durable. After a failure, each may or may not have been made, and the writer has to be reopened.
pub fn Writer.apply(edit self, writes: [Write]) -> List<Refusal?> {
  // The proof rules out a second use in this program. The check at run time also stops one in code
  // that isn't proved, such as a test, before it can leave a hole in the log.
  require @is_usable
  proved require @is_usable
  claim if succeeds { result.size == writes.size }

  claim if succeeds { are_logged(writes, result) }

  // A refused write stays out of the log, and so does half of a rename, even if the append fails.
  claim before WriteLog.append(_, group) {
    any judge returned verdicts {
      is_made_of(group, verdicts.added) and are_additions(verdicts.added, writes, verdicts.refusals)
    }
  }

  claim if succeeds {
    last judge returned verdicts
      and are_additions(verdicts.added, writes, result)
      and every WriteLog.append(_, group) returned _ { is_made_of(group, verdicts.added) }
  }

  // After a failed sync, a later one could succeed and still leave a hole in the log. So no failure
  // is passed over, and a writer that has failed makes no more writes.
  claim @is_usable == succeeds
  claim if succeeds { WriteLog.append never failed and WriteLog.start never failed }

  // The lock doesn't stop anyone from putting an old log back. So the log is looked at before it's
  // written to, and again before any write is answered, even one that added nothing.
  claim before Writer.commit_all(_, _) { WriteLog.confirm returned _ }
  claim after Writer.commit_all(_, _) returned _ { WriteLog.confirm called }
  claim if succeeds {
    Writer.commit_all returned _ and WriteLog.confirm never failed
  }

  // However often it flushes, it acts as if each write were tried in turn on one big table.
  spec start = old @store
  claim every stored: Stored {
    if succeeds and stored.is_behind(start.runs) {
      stored.has_runs(@store.runs)
        and are_answers(result, writes, start, stored)
        and is_outcome(@store, writes, start, stored)
    }
  }

  // Every revision keeps its place, and each accepted correction, withdrawal or rename has one.
  claim every stored: Stored {
    if succeeds and stored.is_behind(start.runs) {
      every specimen: Text {
        earlier = start.history_of(stored, specimen)
        @store.history_of(stored, specimen).slice(0, earlier.size) == earlier
      }
    }
  }

  claim every stored: Stored {
    if succeeds and stored.is_behind(start.runs) { has_accepted(@store, writes, result, stored) }
  } by {
    accepted_are_kept(@store, writes, result, start, stored)
  }

  // No specimen joins the store with an invisible character in its name.
  claim every stored: Stored {
    if succeeds and stored.is_behind(start.runs) {
      every specimen: Text {
        if start.history_of(stored, specimen).is_empty() and not is_visible(specimen) {
          @store.history_of(stored, specimen).is_empty()
        }
      }
    }
  }

  @is_usable = false
  @log.confirm(@folder)
  Verdicts { refusals, added } = judge(writes, @store)
  @commit_all(added)
  @log.confirm(@folder)
  @is_usable = true
  refusals
}

// Returns how many of the additions start while the table still has room.
fn count_to_fill(additions: [List<Entry>], room: Int) -> Size {
  claim result <= additions.size

  var revisions = 0
  for count, entries in additions {
    if revisions >= room { return count }
    revisions += entries.size
  }

  additions.size
}

// Stores each write's entries, of one revision each, and flushes the table whenever it's full. A
// write's entries share an append, so that no crash or reader can come between a rename's two.
fn Writer.commit_all(edit self, additions: [List<Entry>]) {
  claim before WriteLog.append(_, group) { is_made_of(group, additions) }
  claim every WriteLog.append(_, group) returned _ { is_made_of(group, additions) }

  claim if succeeds {
    every entries in additions {
      any WriteLog.append(_, group) returned _ { has_all(group, entries) }
    }
  }

  claim if succeeds { WriteLog.append never failed and WriteLog.start never failed }

  spec start = old @store
  claim every stored: Stored {
    if succeeds and stored.is_behind(start.runs) {
      stored.has_runs(@store.runs) and has_added(@store, all_of(additions), start, stored)
    }
  }

  var done = 0
  while done < additions.size {
    invariant 0 <= done <= additions.size
    invariant every i in 0..done {
      any WriteLog.append(_, appended) returned _ { has_all(appended, additions[i]) }
    }

    invariant every stored: Stored {
      if stored.is_behind(start.runs) {
        stored.has_runs(@store.runs) and has_added(@store, all_of(additions[..done]), start, stored)
      }
    }

    // This makes the proof quick.
    invariant WriteLog.append never failed and WriteLog.start never failed

    if @logged >= @table_size { @flush() }
    @unshare_log()
    end = done + count_to_fill(additions[done..], @table_size - @logged)
    group = additions[done..end].flatten()
    spec middle = @store
    @commit(group)
    proof groups_join(
      start,
      middle,
      @store,
      all_of(additions[..end]),
      all_of(additions[..done]),
      group,
    )
    done = end
  }
}

// Gives the store a log of its own, if it shares one with a copy. Runs never change, so they can
// stay shared.
fn Writer.unshare_log(edit self) {
  // The new log has the same runs, and stands for the same histories.
  spec start = old @store
  claim identical(@store, start)
  claim before WriteLog.start(_, base) {
    base.runs == start.runs.map(run => run.info) and every stored: Stored {
      every specimen: Text {
        stored.in_log(base, [], specimen) == start.history_of(stored, specimen)
      }
    }
  }

  if @log.is_shared() { @log = WriteLog.start(@folder, base_of(@store)) }
}

// Stores a group of entries with one sync.
fn Writer.commit(edit self, entries: List<Entry>) {
  claim before WriteLog.append(_, appended) { appended == entries }
  claim if succeeds { WriteLog.append returned _ }

  // The table changes by just what was logged, so replaying the log will give the same table.
  spec start = old @store
  claim WriteLog.append.calls.size <= 1 and identical(@store.runs, start.runs)
  claim if succeeds {
    every specimen: Text {
      @store.memtable.get(specimen) == replayed(entries, specimen, start.memtable.get(specimen))
    }
  }

  @log.append(entries)
  @store.memtable.put_all(entries)
  @logged += entries.size
}

// Returns how many of the newest runs to merge with a table that's being flushed. That leaves each
// run at least twice the size of the next newer one, so n revisions take about log2(n) runs at
// most.
fn runs_to_merge(table_revisions: Size, run_revisions: [Size]) -> Size {
  claim result <= run_revisions.size
  claim result == run_revisions.size
    or run_revisions[result] >= 2 * (table_revisions + run_revisions[..result].sum())

  var merged_revisions: Int = table_revisions
  for i, revisions in run_revisions {
    if revisions >= 2 * merged_revisions { return i }
    merged_revisions += revisions
  }

  run_revisions.size
}

// Writes the table and the newest runs out as one new run. Until the log is replaced, that's only a
// leftover that nobody reads, and from then on the runs that it merged are. So no crash can lose an
// entry or leave it in two places.
fn Writer.flush(edit self) {
  // No run of the store is written over.
  claim before run.write(_, number) {
    every existing in old @store.runs { existing.info.number != number }
  }

  // The log is only replaced once the new run is whole and on the disk, and then it names that run.
  claim before WriteLog.start(_, base) {
    any run.write returned written { base.runs.has(written.info) }
  }

  // A run is only removed once a log that doesn't name it is on the disk.
  claim before remove_leftovers(_, needed) {
    any WriteLog.start(_, base) returned _ {
      every info in base.runs { needed.has(info) }
    }
  }

  // Every specimen keeps its history, both in the new log and in memory.
  spec start = old @store
  claim before WriteLog.start(_, base) {
    every stored: Stored {
      if stored.is_behind(start.runs) {
        every specimen: Text {
          stored.in_log(base, [], specimen) == start.history_of(stored, specimen)
        }
      }
    }
  }

  claim every stored: Stored {
    if succeeds and stored.is_behind(start.runs) {
      stored.has_runs(@store.runs) and every specimen: Text {
        @store.history_of(stored, specimen) == start.history_of(stored, specimen)
      }
    }
  }

  // The writer goes on with the new log, and with just the runs that it names.
  claim if succeeds {
    any WriteLog.start(_, base) returned log {
      identical(@log, log) and base.runs == @store.runs.map(run => run.info)
    }
  }

  infos = @store.runs.map(run => run.info)
  table_entries = @store.memtable.by_specimen.size
  merged = runs_to_merge(@logged, infos.map(info => info.revision_count()))
  number = run.next_number(infos)
  most_entries = table_entries + infos[..merged].sum(info => info.entry_count)
  written = run.write(@folder, number, most_entries, @store.memtable, @store.runs[..merged])
  flushed = Run.open(@folder, written.info)

  base = Base { runs: [written.info] + infos[merged..] }
  spec runs = [flushed] + start.runs[merged..]
  proof flush_keeps_histories(start, merged, flushed, base)
  @log = WriteLog.start(@folder, base)
  @store.runs.remove_range(0, merged)
  @store.runs.insert(0, flushed)
  @store.memtable = Memtable.new()
  @logged = 0
  prove identical(@store.runs, runs)  // This makes the proof quick.
  remove_leftovers(@folder, base.runs)
}
