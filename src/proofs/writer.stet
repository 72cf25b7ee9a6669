part of writer

// `now` is `start` with the writes that should be accepted, and no other change.
spec fn is_outcome(now: Store, writes: [Write], start: Store, stored: Stored) -> Bool {
  every specimen: Text {
    now.history_of(stored, specimen) == after_writes(writes, specimen, start, stored)
  }
}

// Each correction or withdrawal that wasn't refused is in its specimen's history, and each such
// rename is in both of its names'.
spec fn has_accepted(now: Store, writes: [Write], refusals: [Refusal?], stored: Stored) -> Bool {
  every i, write in writes {
    if refusals.get(i) is some(none) and not write.is_record() {
      match write {
        :update(update) => now.history_of(stored, update.specimen).has(update.revision)
        :rename(rename) => rename.is_in(
          now.history_of(stored, rename.old_name),
          now.history_of(stored, rename.new_name),
        )
      }
    }
  }
}

// All of the write's entries are in `group`.
spec fn is_within(write: Write, group: [Entry]) -> Bool {
  match write {
    :update(update) => group.has(update.entry())
    :rename(rename) => any departed in group {
      any arrived in group { rename.is_stored_as([departed, arrived]) }
    }
  }
}

// Each accepted write has been synced to the log in one append, unless it was already in effect.
pub spec fn are_logged(writes: [Write], refusals: [Refusal?]) -> Bool {
  every i, write in writes {
    if refusals.get(i) is some(none) {
      was_in_effect(write) or any WriteLog.append(_, group) returned _ { is_within(write, group) }
    }
  }
}

// `now` is `start` with these entries, and no other change.
spec fn has_added(now: Store, entries: [Entry], start: Store, stored: Stored) -> Bool {
  every specimen: Text {
    now.history_of(stored, specimen)
      == replayed(entries, specimen, start.history_of(stored, specimen))
  }
}

spec fn has_all(group: [Entry], entries: [Entry]) -> Bool {
  every entry in entries { group.has(entry) }
}

// `group` has some of the additions, each of them whole, and nothing else.
spec fn is_made_of(group: [Entry], additions: [List<Entry>]) -> Bool {
  every entry in group {
    any entries in additions { entries.has(entry) and has_all(group, entries) }
  }
}

// A run that lists the table and the first `merged` runs can take their place.
proof fn flush_keeps_histories(start: Store, merged: Int, flushed: Run, base: Base) {
  require 0 <= merged <= start.runs.size, base.entries.is_empty()

  spec runs = [flushed] + start.runs[merged..]

  require base.runs == runs.map(run => run.info)

  claim every stored: Stored {
    if stored.is_listing(stored.entries(flushed), start.memtable, start.runs[..merged]) {
      every specimen: Text {
        sorted_entries.joined_in(stored.lists(runs), specimen) == start.history_of(stored, specimen)
          and stored.in_log(base, [], specimen) == start.history_of(stored, specimen)
      }
    }
  } by {
    kept = stored.lists(start.runs[merged..])
    prove stored.lists(runs) == [stored.entries(flushed)] + kept
    prove stored.lists(start.runs) == stored.lists(start.runs[..merged]) + kept
    prove every specimen: Text {
      sorted_entries.joined_in(stored.lists(runs), specimen) == start.history_of(stored, specimen)
    } by {
      sorted_entries.sources_join([stored.entries(flushed)], kept, specimen)
      sorted_entries.sources_join(stored.lists(start.runs[..merged]), kept, specimen)
    }
  }
}

proof fn replays_join(earlier: [Entry], later: [Entry], specimen: Str, first: [Revision]) {
  claim replayed(earlier + later, specimen, first)
    == replayed(later, specimen, replayed(earlier, specimen, first))
}

// Replaying entries into the table is replaying them onto the whole history.
proof fn replay_keeps_older(entries: [Entry], specimen: Str, older: [Revision], newer: [Revision]) {
  claim replayed(entries, specimen, joined(older, newer))
    == joined(older, replayed(entries, specimen, newer))
}

// A group that's put in the table after the earlier entries carries on from them.
proof fn groups_join(
  start: Store,
  middle: Store,
  end: Store,
  all: [Entry],
  earlier: [Entry],
  group: [Entry],
) {
  require all == earlier + group, identical(end.runs, middle.runs)
  require every specimen: Text {
    end.memtable.get(specimen) == replayed(group, specimen, middle.memtable.get(specimen))
  }

  claim every stored: Stored {
    if has_added(middle, earlier, start, stored) { has_added(end, all, start, stored) }
  } by {
    prove every specimen: Text {
      end.history_of(stored, specimen)
        == replayed(all, specimen, start.history_of(stored, specimen))
    } by {
      in_runs = sorted_entries.joined_in(stored.lists(middle.runs), specimen)
      replay_keeps_older(group, specimen, in_runs, middle.memtable.get(specimen))
      replays_join(earlier, group, specimen, start.history_of(stored, specimen))
    }
  }
}

proof fn accepted_are_kept(
  end: Store,
  writes: [Write],
  refusals: [Refusal?],
  start: Store,
  stored: Stored,
) {
  require are_answers(refusals, writes, start, stored), is_outcome(end, writes, start, stored)
  claim has_accepted(end, writes, refusals, stored)

  prove every i, write in writes {
    if refusals[i] is none { write.is_kept_by(writes, start, stored) }
  } by {
    accepted_is_kept(writes, i, start, stored)
  }
}
