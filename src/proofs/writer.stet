part of writer

// A run that lists the table and the first `merged` runs can take their place.
proof fn flush_keeps_results(start: Store, merged: Int, flushed: Run, base: Base) {
  require 0 <= merged <= start.runs.size, base.entries.is_empty()

  spec runs = [flushed] + start.runs[merged..]

  require base.runs == runs.map(run => run.info)

  claim every stored: Stored {
    if stored.is_listing(stored.entries(flushed), start.memtable, start.runs[..merged]) {
      every specimen: Text {
        sorted_entries.newest_in(stored.lists(runs), specimen) == start.newest(stored, specimen)
          and stored.in_log(base, [], specimen) == start.newest(stored, specimen)
      }
    }
  } by {
    kept = stored.lists(start.runs[merged..])
    prove stored.lists(runs) == [stored.entries(flushed)] + kept
    prove stored.lists(start.runs) == stored.lists(start.runs[..merged]) + kept
    prove every specimen: Text {
      sorted_entries.newest_in(stored.lists(runs), specimen) == start.newest(stored, specimen)
    } by {
      sorted_entries.newest_of_joined([stored.entries(flushed)], kept, specimen)
      sorted_entries.newest_of_joined(stored.lists(start.runs[..merged]), kept, specimen)
    }
  }
}
