// Turning a full table into a run.
part of writer

// Returns how many of the newest runs to merge with a table that's being flushed. That leaves each
// run at least twice the size of the next newer one, so n revisions take about log2(n) runs at
// most.
fn runs_to_merge(table_revisions: Size, run_revisions: [Size]) -> Size {
  claim result <= run_revisions.size
  claim result == run_revisions.size
    or run_revisions[result] >= 2 * (table_revisions + run_revisions[..result].sum())

  var merged_revisions: Int = table_revisions
  for i, revisions in run_revisions {
    if revisions >= 2 * merged_revisions { return i }
    merged_revisions += revisions
  }

  run_revisions.size
}

// Writes the table and the newest runs out as one new run. Until the log is replaced, that's only a
// leftover that nobody reads, and from then on the runs that it merged are. So no crash can lose an
// entry or leave it in two places.
fn Writer.flush(edit self) {
  claim if succeeds { WriteLog.start never failed }

  // No run of the store is written over.
  claim before run.write(_, number) {
    every existing in old @store.runs { existing.info.number != number }
  }

  // The log is only replaced once the new run is whole and on the disk, and then it names that run.
  claim before WriteLog.start(_, base) {
    any run.write returned written { base.runs.has(written.info) }
  }

  // A run is only removed once a log that doesn't name it is on the disk.
  claim before remove_leftovers(_, needed) {
    any WriteLog.start(_, base) returned _ {
      every info in base.runs { needed.has(info) }
    }
  }

  // Every specimen keeps its history, both in the new log and in memory.
  spec start = old @store
  claim before WriteLog.start(_, base) {
    every stored: Stored {
      if stored.is_behind(start.runs) {
        every specimen: Text {
          stored.in_log(base, [], specimen) == start.history_of(stored, specimen)
        }
      }
    }
  }

  claim every stored: Stored {
    if succeeds and stored.is_behind(start.runs) {
      stored.has_runs(@store.runs) and every specimen: Text {
        @store.history_of(stored, specimen) == start.history_of(stored, specimen)
      }
    }
  }

  // The writer goes on with the new log, and with just the runs that it names.
  claim if succeeds {
    any WriteLog.start(_, base) returned log {
      identical(@log, log) and base.runs == @store.runs.map(run => run.info)
    }
  }

  infos = @store.runs.map(run => run.info)
  table_entries = @store.memtable.by_specimen.size
  merged = runs_to_merge(@logged, infos.map(info => info.revision_count()))
  number = run.next_number(infos)
  most_entries = table_entries + infos[..merged].sum(info => info.entry_count)
  written = run.write(@folder, number, most_entries, @store.memtable, @store.runs[..merged])
  flushed = Run.open(@folder, written.info)

  base = Base { runs: [written.info] + infos[merged..] }
  spec runs = [flushed] + start.runs[merged..]
  proof flush_keeps_histories(start, merged, flushed, base)
  @log = WriteLog.start(@folder, base)
  @store.runs.remove_range(0, merged)
  @store.runs.insert(0, flushed)
  @store.memtable = Memtable.new()
  @logged = 0
  prove identical(@store.runs, runs)  // This makes the proof quick.
  remove_leftovers(@folder, base.runs)
}
