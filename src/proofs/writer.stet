part of writer

// A run that lists the table and the first `merged` runs can take their place.
proof fn flush_keeps_histories(start: Store, merged: Int, flushed: Run, base: Base) {
  require 0 <= merged <= start.runs.size, base.entries.is_empty()

  spec runs = [flushed] + start.runs[merged..]

  require base.runs == runs.map(run => run.info)

  claim every stored: Stored {
    if stored.is_listing(stored.entries(flushed), start.memtable, start.runs[..merged]) {
      every specimen: Text {
        sorted_entries.joined_in(stored.lists(runs), specimen) == start.history_of(stored, specimen)
          and stored.in_log(base, [], specimen) == start.history_of(stored, specimen)
      }
    }
  } by {
    kept = stored.lists(start.runs[merged..])
    prove stored.lists(runs) == [stored.entries(flushed)] + kept
    prove stored.lists(start.runs) == stored.lists(start.runs[..merged]) + kept
    prove every specimen: Text {
      sorted_entries.joined_in(stored.lists(runs), specimen) == start.history_of(stored, specimen)
    } by {
      sorted_entries.sources_join([stored.entries(flushed)], kept, specimen)
      sorted_entries.sources_join(stored.lists(start.runs[..merged]), kept, specimen)
    }
  }
}
