part of store

// The specimen's revisions in the table and the newest `count` runs.
spec fn Store.newest_part(self, stored: Stored, count: Size, specimen: Str) -> [Revision] {
  stored.history_of(@memtable, @runs.first_items(count), specimen)
}

// A history is the part that's newer than a run, after what's in that run and the older ones.
proof fn history_splits(store: Store, age: Size, specimen: Str) {
  require age < store.runs.size

  claim every stored: Stored {
    in_run = revisions_in(stored.entries(store.runs[age]), specimen)
    older = joined_in(stored.lists(store.runs[age + 1..]), specimen)
    newer = store.newest_part(stored, age + 1, specimen)
    newer == joined(in_run, store.newest_part(stored, age, specimen))
      and store.history_of(stored, specimen) == joined(older, newer)
  } by {
    newer_lists = stored.lists(store.runs[..age + 1])
    older_lists = stored.lists(store.runs[age + 1..])
    prove stored.lists(store.runs) == newer_lists + older_lists
    prove newer_lists[..age] == stored.lists(store.runs[..age])
    sources_join(newer_lists, older_lists, specimen)
  }
}
