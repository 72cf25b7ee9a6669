part of writer

// A run that lists the table and the first `merged` runs can take their place.
proof fn flush_keeps_histories(start: Store, merged: Int, flushed: Run, base: Base) {
  require 0 <= merged <= start.runs.size, base.entries.is_empty()

  spec runs = [flushed] + start.runs[merged..]

  require base.runs == runs.map(run => run.info)

  claim every stored: Stored {
    if stored.is_listing(stored.entries(flushed), start.memtable, start.runs[..merged]) {
      every specimen: Text {
        sorted_entries.joined_in(stored.lists(runs), specimen) == start.history_of(stored, specimen)
          and stored.in_log(base, [], specimen) == start.history_of(stored, specimen)
      }
    }
  } by {
    kept = stored.lists(start.runs[merged..])
    prove stored.lists(runs) == [stored.entries(flushed)] + kept
    prove stored.lists(start.runs) == stored.lists(start.runs[..merged]) + kept
    prove every specimen: Text {
      sorted_entries.joined_in(stored.lists(runs), specimen) == start.history_of(stored, specimen)
    } by {
      sorted_entries.sources_join([stored.entries(flushed)], kept, specimen)
      sorted_entries.sources_join(stored.lists(start.runs[..merged]), kept, specimen)
    }
  }
}

proof fn replays_join(earlier: [Entry], later: [Entry], specimen: Str, first: [Revision]) {
  claim replayed(earlier + later, specimen, first)
    == replayed(later, specimen, replayed(earlier, specimen, first))
}

// Replaying entries into the table is replaying them onto the whole history.
proof fn replay_keeps_older(entries: [Entry], specimen: Str, older: [Revision], newer: [Revision]) {
  claim replayed(entries, specimen, joined(older, newer))
    == joined(older, replayed(entries, specimen, newer))
}

// A group that's put in the table after the earlier entries carries on from them.
proof fn groups_join(
  start: Store,
  middle: Store,
  end: Store,
  all: [Entry],
  earlier: [Entry],
  group: [Entry],
) {
  require all == earlier + group, identical(end.runs, middle.runs)
  require every specimen: Text {
    end.memtable.get(specimen) == replayed(group, specimen, middle.memtable.get(specimen))
  }

  claim every stored: Stored {
    if has_added(middle, earlier, start, stored) { has_added(end, all, start, stored) }
  } by {
    prove every specimen: Text {
      end.history_of(stored, specimen)
        == replayed(all, specimen, start.history_of(stored, specimen))
    } by {
      in_runs = sorted_entries.joined_in(stored.lists(middle.runs), specimen)
      replay_keeps_older(group, specimen, in_runs, middle.memtable.get(specimen))
      replays_join(earlier, group, specimen, start.history_of(stored, specimen))
    }
  }
}

proof fn accepted_are_kept(
  end: Store,
  writes: [Write],
  refusals: [Refusal?],
  start: Store,
  stored: Stored,
) {
  require are_answers(refusals, writes, start, stored), is_outcome(end, writes, start, stored)
  claim has_accepted(end, writes, refusals, stored)

  prove every i, write in writes {
    if refusals[i] is none { write.is_kept_by(writes, start, stored) }
  } by {
    accepted_is_kept(writes, i, start, stored)
  }
}
