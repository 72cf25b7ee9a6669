part of writer

// A run that lists the table and the first `merged` runs can take their place.
proof fn flush_keeps_results(start: Store, merged: Int, flushed: Run, base: Base) {
  require 0 <= merged <= start.runs.size, base.entries.is_empty()

  spec runs = [flushed] + start.runs[merged..]

  require base.runs == runs.map(run => run.info)

  claim every stored: Stored {
    if stored.is_listing(stored.entries(flushed), start.memtable, start.runs[..merged]) {
      every specimen: Text {
        sorted_entries.newest_in(stored.lists(runs), specimen) == start.newest(stored, specimen)
          and stored.in_log(base, [], specimen) == start.newest(stored, specimen)
      }
    }
  } by {
    kept = stored.lists(start.runs[merged..])
    prove stored.lists(runs) == [stored.entries(flushed)] + kept
    prove stored.lists(start.runs) == stored.lists(start.runs[..merged]) + kept
    prove every specimen: Text {
      sorted_entries.newest_in(stored.lists(runs), specimen) == start.newest(stored, specimen)
    } by {
      sorted_entries.newest_of_joined([stored.entries(flushed)], kept, specimen)
      sorted_entries.newest_of_joined(stored.lists(start.runs[..merged]), kept, specimen)
    }
  }
}

proof fn writes_join(earlier: [Write], later: [Write], specimen: Str, first: Measurement?) {
  claim after_writes(earlier + later, specimen, first)
    == after_writes(later, specimen, after_writes(earlier, specimen, first))
}

// A group that's made after the writes that `refusals` answers carries on from them.
proof fn groups_join(
  start: Store,
  middle: Store,
  end: Store,
  writes: [Write],
  refusals: [Refusal?],
  group: [Write],
  answers: [Refusal?],
) {
  require refusals.size + group.size <= writes.size

  spec earlier = writes[..refusals.size]
  spec all = writes[..refusals.size + group.size]

  require all == earlier + group

  claim every stored: Stored {
    if are_answers(refusals, earlier, start, stored)
        and is_outcome(middle, earlier, start, stored)
        and are_answers(answers, group, middle, stored)
        and is_outcome(end, group, middle, stored) {
      are_answers(refusals + answers, all, start, stored) and is_outcome(end, all, start, stored)
    }
  } by {
    prove every specimen: Text {
      end.newest(stored, specimen) == after_writes(all, specimen, start.newest(stored, specimen))
    } by {
      writes_join(earlier, group, specimen, start.newest(stored, specimen))
    }
  }
}
