// Lists of entries that are sorted by specimen, as a run's are.
import ./entry { Entry }
import ./revision { Revision, Revisions, join, joined }

// Each specimen comes once, in ascending order.
pub spec fn is_ascending(entries: [Entry]) -> Bool {
  every i in 0..entries.size {
    every j in i + 1..entries.size { entries[i].specimen < entries[j].specimen }
  }
}

pub spec fn mentions(entries: [Entry], specimen: Str) -> Bool {
  any entry in entries { entry.specimen == specimen }
}

// The specimen's revisions in a list, by looking at every entry.
pub spec fn revisions_in(entries: [Entry], specimen: Str) -> [Revision] {
  claim (result.size > 0) == mentions(entries, specimen)
  claim if is_ascending(entries) {
    every entry in entries {
      if entry.specimen == specimen { result == entry.revisions }
    }
  }

  found = entries.first_where(entry => entry.specimen == specimen) else return []
  found.revisions
}

// The specimen's revisions in all of the lists.
pub spec fn joined_in(newest_first: [[Entry]], specimen: Str) -> [Revision] {
  claim result.is_empty() == every entries in newest_first { not mentions(entries, specimen) }

  last = newest_first.last() else return []
  joined(revisions_in(last, specimen), joined_in(newest_first[..newest_first.size - 1], specimen))
}

pub proof fn sources_join(newer: [[Entry]], older: [[Entry]], specimen: Str) {
  claim joined_in(newer + older, specimen)
    == joined(joined_in(older, specimen), joined_in(newer, specimen))
}

pub proof fn joined_depends_on_parts(a: [[Entry]], b: [[Entry]], specimen: Str) {
  require a.size == b.size
  require every i in 0..a.size { revisions_in(a[i], specimen) == revisions_in(b[i], specimen) }
  claim joined_in(a, specimen) == joined_in(b, specimen)
}

// Returns the specimen's revisions, by binary search.
pub fn find(entries: [Entry], specimen: Str) -> Revisions? {
  claim if is_ascending(entries) {
    every entry in entries {
      if entry.specimen == specimen { result == entry.revisions }
    }
  }

  claim if result is not none { mentions(entries, specimen) }

  found = try entries.get(entries.partition_point(entry => entry.specimen < specimen))
  if found.specimen == specimen { found.revisions } else { none }
}

// `merged` is right for the first `n` newer entries and `o` older ones, and the rest come after it.
spec fn has_merged(merged: [Entry], newer: [Entry], n: Int, older: [Entry], o: Int) -> Bool {
  0 <= n <= newer.size
    and 0 <= o <= older.size
    and is_ascending(merged)
    and (n == newer.size or every entry in merged { entry.specimen < newer[n].specimen })
    and (o == older.size or every entry in merged { entry.specimen < older[o].specimen })
    and (every i in 0..n { mentions(merged, newer[i].specimen) })
    and (every i in 0..o { mentions(merged, older[i].specimen) })
    and every entry in merged {
      entry.revisions
        == joined(revisions_in(older, entry.specimen), revisions_in(newer, entry.specimen))
    }
}

// Joins two ascending lists. Where both have a specimen, its revisions are joined too.
pub fn merge(take newer: List<Entry>, older: [Entry]) -> List<Entry> {
  spec are_ascending = is_ascending(old newer) and is_ascending(older)

  // No specimen shows up twice.
  claim if are_ascending { is_ascending(result) }

  // No revision is lost, made up or moved.
  claim if are_ascending {
    every specimen: Text {
      revisions_in(result, specimen)
        == joined(revisions_in(older, specimen), revisions_in(old newer, specimen))
    }
  }

  var merged = List<Entry>(), o = 0
  merged.reserve(newer.size + older.size)
  for n, entry in take newer {
    invariant if are_ascending { has_merged(merged, old newer, n, older, o) }

    while o < older.size and older[o].specimen < entry.specimen {
      invariant if are_ascending { has_merged(merged, old newer, n, older, o) }

      merged.push(older[o])
      o += 1
    }

    if o < older.size and older[o].specimen == entry.specimen {
      var both = older[o]
      join(edit both.revisions, entry.revisions)
      merged.push(both)
      o += 1
    } else {
      merged.push(entry)
    }
  }

  merged.extend(older[o..])
  merged
}
