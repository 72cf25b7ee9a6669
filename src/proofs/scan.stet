// Why a scan is right. Its sources are the sorted table and then each run's entries.
part of scan

// Where the cursor's loaded entries begin in its source, and where its waiting ones do.
spec fn Cursor.start(self) -> Int { @dropped.size }
spec fn Cursor.position(self) -> Int { @start() + @taken }
spec fn Cursor.end(self) -> Int { @start() + @entries.size }

spec fn Cursor.is_in(self, source: [Entry]) -> Bool {
  @end() <= source.size and @entries == source[@start()..@end()]
}

// It has the block before `next_block`, if there is one.
spec fn Cursor.is_in_run(self, run: Run, stored: Stored) -> Bool {
  @is_in(stored.entries(run)) and stored.cuts(run).get(@next_block) == @end()
}

// It has an entry waiting, unless its source has ended.
spec fn Cursor.is_ready(self, source: [Entry]) -> Bool {
  @is_in(source) and (@position() < @end() or @end() == source.size)
}

// The entries before `position` have been dealt with, and the rest come after all that was passed.
spec fn is_split_at(passed: [Entry], source: [Entry], position: Int) -> Bool {
  every k, entry in source {
    if k < position {
      mentions(passed, entry.specimen)
    } else {
      every earlier in passed { earlier.specimen < entry.specimen }
    }
  }
}

// `passed` is right, as far as the cursors have come.
spec fn has_passed(passed: [Entry], cursors: [Cursor], sources: [[Entry]]) -> Bool {
  is_ascending(passed)
    and (every entry in passed { joined_in(sources, entry.specimen) == entry.revisions })
    and cursors.size == sources.size
    and every i, cursor in cursors { is_split_at(passed, sources[i], cursor.position()) }
}

spec fn Scan.sources(self, stored: Stored) -> [[Entry]] {
  [@cursors.first()?.entries else []] + stored.lists(@runs)
}

spec fn is_sorted_table(table: [Entry], memtable: Memtable) -> Bool {
  is_ascending(table)
    and every specimen: Text { revisions_in(table, specimen) == memtable.get(specimen) }
}

// The cursors are in their sources, and those of the first `count` runs are ready.
spec fn Scan.has_refilled(self, count: Int, stored: Stored) -> Bool {
  @cursors.size == 1 + @runs.size
    and is_sorted_table(@cursors[0].entries, @memtable)
    and @cursors[0].start() == 0
    and has_passed(@passed, @cursors, @sources(stored))
    and every i, run in @runs {
      @cursors[1 + i].is_in_run(run, stored)
        and (i >= count or @cursors[1 + i].is_ready(stored.entries(run)))
    }
}

pub spec fn Scan.is_right_so_far(self, stored: Stored) -> Bool { @has_refilled(0, stored) }

// The invariant of a loop that calls `next`.
pub spec fn Scan.is_under_way(self, memtable: Memtable, runs: [Run]) -> Bool {
  identical(@memtable, memtable) and identical(@runs, runs) and every stored: Stored {
    if stored.is_source_of(runs) { @is_right_so_far(stored) }
  }
}

proof fn table_is_newest(scan: Scan, stored: Stored) {
  require scan.has_refilled(scan.runs.size, stored)
  claim every specimen: Text {
    joined_in(scan.sources(stored), specimen)
      == stored.history_of(scan.memtable, scan.runs, specimen)
  } by {
    sorted_entries.sources_join([scan.cursors[0].entries], stored.lists(scan.runs), specimen)
  }
}

proof fn scan_ends(scan: Scan) {
  require every cursor in scan.cursors { cursor.waiting().is_empty() }
  claim every stored: Stored {
    if scan.has_refilled(scan.runs.size, stored) {
      stored.is_listing(scan.passed, scan.memtable, scan.runs)
    }
  } by {
    table_is_newest(scan, stored)
  }
}

proof fn scan_goes_on(before: Scan, after: Scan, piece: [Entry]) {
  require identical(after.memtable, before.memtable), identical(after.runs, before.runs)
  require after.passed == before.passed + piece
  require if every cursor in before.cursors { is_ascending(cursor.waiting()) } {
    is_next_piece(piece, before.cursors, after.cursors)
  }

  claim every stored: Stored {
    if stored.has_runs(before.runs) and before.has_refilled(before.runs.size, stored) {
      after.is_right_so_far(stored) and stored.are_histories(piece, before.memtable, before.runs)
    }
  } by {
    table_is_newest(before, stored)
    piece_goes_on(before.passed, piece, before.cursors, after.cursors, before.sources(stored))
  }
}

proof fn piece_goes_on(
  passed: [Entry],
  piece: [Entry],
  before: [Cursor],
  after: [Cursor],
  sources: [[Entry]],
) {
  require has_passed(passed, before, sources), after.size == before.size
  require every i, cursor in before { is_ascending(sources[i]) and cursor.is_ready(sources[i]) }
  require is_next_piece(piece, before, after)
  claim has_passed(passed + piece, after, sources)

  bound = piece[piece.size - 1].specimen
  waiting = before.map(cursor => cursor.waiting())
  prove every entry in piece {
    entry.specimen <= bound and joined_in(waiting, entry.specimen) == entry.revisions
  }

  prove every entry in piece {
    every earlier in passed { earlier.specimen < entry.specimen }
  }

  prove every entry in piece { joined_in(sources, entry.specimen) == entry.revisions } by {
    // Up to the bound, each source has nothing left but what's waiting.
    prove every i in 0..before.size {
      revisions_in(waiting[i], entry.specimen) == revisions_in(sources[i], entry.specimen)
    }

    sorted_entries.joined_depends_on_parts(waiting, sources, entry.specimen)
  }

  prove every i in 0..after.size {
    is_split_at(passed + piece, sources[i], after[i].position())
  } by {
    prove every entry in waiting[i] { entry.specimen > bound or mentions(piece, entry.specimen) }
  }
}
