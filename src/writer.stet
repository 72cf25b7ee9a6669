// Changing a store. This file follows a write to the disk: `apply` has it judged (judge.stet),
// `commit_all` makes room for what it adds, and `commit` appends that to the log and puts it in the
// table. The parts open the store and flush the table.
import io
import ./entry { Entry }
import ./judge { Verdicts, all_of, are_additions, are_answers, judge, was_in_effect }
import ./log_format { Base }
import ./memtable { Memtable }
import ./refusal { Refusal }
import ./revision { Revision, joined }
import ./run { Run, RunInfo }
import ./sorted_entries
import ./store { NoStore, Store }
import ./stored { Stored, replayed }
import ./words { is_visible }
import ./write { Write, accepted_is_kept, after_writes }
import ./write_log { WriteLog }

part writer/open, writer/flush, proofs/writer

pub type TableSize = Int where it >= 1, "has to be at least 1"

// Holds the store's lock until it's dropped, so that writers take turns.
pub type Writer {
  folder: io.Folder,  // Its path could come to name another store, which this writer hasn't locked.
  table_size: TableSize,
  lock: io.Lock,
  log: WriteLog,
  store: Store,
  logged: Size,  // This counts revisions, so that correcting one specimen can't bloat the log.
  pub readonly is_usable: Bool = true,  // After a failure, memory may no longer match the disk.
}

// Makes the writes in order, and returns for each one why it was refused, or none if it's now
// durable. After a failure, each may or may not have been made, and the writer has to be reopened.
pub fn Writer.apply(edit self, writes: [Write]) -> List<Refusal?> {
  // The proof rules out a second use in this program. The check at run time also stops one in code
  // that isn't proved, such as a test, before it can leave a hole in the log.
  require @is_usable
  proved require @is_usable
  claim if succeeds { result.size == writes.size }

  claim if succeeds { are_logged(writes, result) }

  // A refused write stays out of the log, and so does half of a rename, even if the append fails.
  claim before WriteLog.append(_, group) {
    any judge returned verdicts {
      is_made_of(group, verdicts.added) and are_additions(verdicts.added, writes, verdicts.refusals)
    }
  }

  claim if succeeds {
    last judge returned verdicts
      and are_additions(verdicts.added, writes, result)
      and every WriteLog.append(_, group) returned _ { is_made_of(group, verdicts.added) }
  }

  // After a failed sync, a later one could succeed and still leave a hole in the log. So no failure
  // is passed over, and a writer that has failed makes no more writes.
  claim @is_usable == succeeds
  claim if succeeds { WriteLog.append never failed and WriteLog.start never failed }

  // The lock doesn't stop anyone from putting an old log back. So the log is looked at before it's
  // written to, and again before any write is answered, even one that added nothing.
  claim before Writer.commit_all(_, _) { WriteLog.confirm returned _ }
  claim after Writer.commit_all(_, _) returned _ { WriteLog.confirm called }
  claim if succeeds {
    Writer.commit_all returned _ and WriteLog.confirm never failed
  }

  // However often it flushes, it acts as if each write were tried in turn on one big table.
  spec start = old @store
  claim every stored: Stored {
    if succeeds and stored.is_behind(start.runs) {
      stored.has_runs(@store.runs)
        and are_answers(result, writes, start, stored)
        and is_outcome(@store, writes, start, stored)
    }
  }

  // Every revision keeps its place, and each accepted correction, withdrawal or rename has one.
  claim every stored: Stored {
    if succeeds and stored.is_behind(start.runs) {
      every specimen: Text {
        earlier = start.history_of(stored, specimen)
        @store.history_of(stored, specimen).slice(0, earlier.size) == earlier
      }
    }
  }

  claim every stored: Stored {
    if succeeds and stored.is_behind(start.runs) { has_accepted(@store, writes, result, stored) }
  } by {
    accepted_are_kept(@store, writes, result, start, stored)
  }

  // No specimen joins the store with an invisible character in its name.
  claim every stored: Stored {
    if succeeds and stored.is_behind(start.runs) {
      every specimen: Text {
        if start.history_of(stored, specimen).is_empty() and not is_visible(specimen) {
          @store.history_of(stored, specimen).is_empty()
        }
      }
    }
  }

  @is_usable = false
  @log.confirm(@folder)
  Verdicts { refusals, added } = judge(writes, @store)
  @commit_all(added)
  @log.confirm(@folder)
  @is_usable = true
  refusals
}

// Stores each write's entries, of one revision each, and flushes the table whenever it's full. A
// write's entries share an append, so that no crash or reader can come between a rename's two.
fn Writer.commit_all(edit self, additions: [List<Entry>]) {
  claim before WriteLog.append(_, group) { is_made_of(group, additions) }
  claim every WriteLog.append(_, group) returned _ { is_made_of(group, additions) }

  claim if succeeds {
    every entries in additions {
      any WriteLog.append(_, group) returned _ { has_all(group, entries) }
    }
  }

  claim if succeeds { WriteLog.append never failed and WriteLog.start never failed }

  spec start = old @store
  claim every stored: Stored {
    if succeeds and stored.is_behind(start.runs) {
      stored.has_runs(@store.runs) and has_added(@store, all_of(additions), start, stored)
    }
  }

  var done = 0
  while done < additions.size {
    invariant 0 <= done <= additions.size
    invariant every i in 0..done {
      any WriteLog.append(_, appended) returned _ { has_all(appended, additions[i]) }
    }

    invariant every stored: Stored {
      if stored.is_behind(start.runs) {
        stored.has_runs(@store.runs) and has_added(@store, all_of(additions[..done]), start, stored)
      }
    }

    // This makes the proof quick.
    invariant WriteLog.append never failed and WriteLog.start never failed

    if @logged >= @table_size { @flush() }
    @unshare_log()
    end = done + count_to_fill(additions[done..], @table_size - @logged)
    group = additions[done..end].flatten()
    spec middle = @store
    @commit(group)
    proof groups_join(
      start,
      middle,
      @store,
      all_of(additions[..end]),
      all_of(additions[..done]),
      group,
    )
    done = end
  }
}

// Returns how many of the additions start while the table still has room.
fn count_to_fill(additions: [List<Entry>], room: Int) -> Size {
  claim result <= additions.size

  var revisions = 0
  for count, entries in additions {
    if revisions >= room { return count }
    revisions += entries.size
  }

  additions.size
}

// Gives the store a log of its own, if it shares one with a copy. Runs never change, so they can
// stay shared.
fn Writer.unshare_log(edit self) {
  claim if succeeds { WriteLog.start never failed }

  // The new log has the same runs, and stands for the same histories.
  spec start = old @store
  claim identical(@store, start)
  claim before WriteLog.start(_, base) {
    base.runs == start.runs.map(run => run.info) and every stored: Stored {
      every specimen: Text {
        stored.in_log(base, [], specimen) == start.history_of(stored, specimen)
      }
    }
  }

  if @log.is_shared() { @log = WriteLog.start(@folder, base_of(@store)) }
}

// Stores a group of entries with one sync.
fn Writer.commit(edit self, entries: List<Entry>) {
  claim before WriteLog.append(_, appended) { appended == entries }
  claim if succeeds { WriteLog.append returned _ and WriteLog.append never failed }

  // The table changes by just what was logged, so replaying the log will give the same table.
  spec start = old @store
  claim WriteLog.append.calls.size <= 1 and identical(@store.runs, start.runs)
  claim if succeeds {
    every specimen: Text {
      @store.memtable.get(specimen) == replayed(entries, specimen, start.memtable.get(specimen))
    }
  }

  @log.append(entries)
  @store.memtable.put_all(entries)
  @logged += entries.size
}
