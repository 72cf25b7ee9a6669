// Lists of entries that are sorted by specimen, as a run's are.
import ./results { Entry, Measurement }

// Each specimen comes once, in ascending order.
pub spec fn is_ascending(entries: [Entry]) -> Bool {
  every i in 0..entries.size {
    every j in i + 1..entries.size { entries[i].specimen < entries[j].specimen }
  }
}

pub spec fn mentions(entries: [Entry], specimen: Str) -> Bool {
  any entry in entries { entry.specimen == specimen }
}

// The specimen's result in a list, by looking at every entry.
pub spec fn result_in(entries: [Entry], specimen: Str) -> Measurement? {
  claim (result is not none) == mentions(entries, specimen)
  claim if is_ascending(entries) {
    every entry in entries {
      if entry.specimen == specimen { result == entry.measurement }
    }
  }

  entries.first_where(entry => entry.specimen == specimen)?.measurement
}

// The specimen's result in the first of the lists that has one.
pub spec fn newest_in(newest_first: [[Entry]], specimen: Str) -> Measurement? {
  claim (result is none) == every entries in newest_first { not mentions(entries, specimen) }

  last = newest_first.last() else return none
  newest_in(newest_first[..newest_first.size - 1], specimen) else result_in(last, specimen)
}

pub proof fn first_mention_wins(newest_first: [[Entry]], first: Int, specimen: Str) {
  require 0 <= first < newest_first.size, mentions(newest_first[first], specimen)
  require every i in 0..first { not mentions(newest_first[i], specimen) }
  claim newest_in(newest_first, specimen) == result_in(newest_first[first], specimen)
}

pub proof fn newest_of_joined(newer: [[Entry]], older: [[Entry]], specimen: Str) {
  claim newest_in(newer + older, specimen)
    == (newest_in(newer, specimen) else newest_in(older, specimen))
}

pub proof fn newest_depends_on_results(a: [[Entry]], b: [[Entry]], specimen: Str) {
  require a.size == b.size
  require every i in 0..a.size { result_in(a[i], specimen) == result_in(b[i], specimen) }
  claim newest_in(a, specimen) == newest_in(b, specimen)
}

// Returns the specimen's entry, by binary search.
pub fn find(entries: [Entry], specimen: Str) -> Measurement? {
  claim if is_ascending(entries) {
    every entry in entries {
      if entry.specimen == specimen { result == entry.measurement }
    }
  }

  claim if result is not none { mentions(entries, specimen) }

  found = try entries.get(entries.partition_point(entry => entry.specimen < specimen))
  if found.specimen == specimen { found.measurement } else { none }
}

// Joins two ascending lists. Where both have a specimen, the newer entry wins.
pub fn merge(newer: [Entry], older: [Entry]) -> List<Entry> {
  spec are_ascending = is_ascending(newer) and is_ascending(older)

  // No specimen shows up twice.
  claim if are_ascending { is_ascending(result) }

  // No result is lost, unless it was corrected.
  claim every entry in newer { result.has(entry) }
  claim every entry in older { result.has(entry) or mentions(newer, entry.specimen) }

  // No result is made up, and none that was corrected comes back.
  claim if are_ascending {
    every entry in result {
      newer.has(entry) or (older.has(entry) and not mentions(newer, entry.specimen))
    }
  }

  claim if are_ascending {
    every specimen: Text {
      result_in(result, specimen) == (result_in(newer, specimen) else result_in(older, specimen))
    }
  }

  var merged = List<Entry>(), n = 0, o = 0
  while n < newer.size or o < older.size {
    invariant every i in 0..n { merged.has(newer[i]) }
    invariant every i in 0..o { merged.has(older[i]) or mentions(newer, older[i].specimen) }
    invariant if are_ascending {
      is_ascending(merged)
        and (n == newer.size or every entry in merged { entry.specimen < newer[n].specimen })
        and (o == older.size or every entry in merged { entry.specimen < older[o].specimen })
    }

    if o == older.size or (n < newer.size and newer[n].specimen <= older[o].specimen) {
      if o < older.size and newer[n].specimen == older[o].specimen { o += 1 }
      merged.push(newer[n])
      n += 1
    } else {
      merged.push(older[o])
      o += 1
    }
  }

  merged
}
