// Reads the memory table and some runs as one ascending sequence, a block of each run at a time.
import io
import ./damage { Damage }
import ./entry { Entry }
import ./memtable { Memtable }
import ./run { Run }
import ./sorted_entries { is_ascending, mentions, joined_in, revisions_in }
import ./stored { Stored }

part proofs/scan

// The entries that have been loaded from one source, of which the first `taken` were passed on.
type Cursor {
  entries: List<Entry> = [],
  taken: Size = 0,
  next_block: Size = 0,
  dropped: ProofOnly<List<Entry>> = proof_only([]),
}
  claim @taken <= @entries.size

fn Cursor.waiting(self) -> [Entry] { @entries[@taken..] }

fn Cursor.refill(edit self, run: Run) {
  claim every stored: Stored {
    source = stored.entries(run)
    if succeeds and stored.agrees_with_reads() and (old self).is_in_run(run, stored) {
      @is_in_run(run, stored) and @is_ready(source) and @position() == (old self).position()
    }
  }

  if @waiting().is_empty() and run.read_block(@next_block) is some(entries) {
    self = Cursor { entries, next_block: @next_block + 1, dropped: proof_only(@dropped + @entries) }
  }
}

// `after` is `before`, with just the waiting entries up to `bound` taken.
spec fn has_taken(before: Cursor, after: Cursor, bound: Str) -> Bool {
  after.entries == before.entries
    and after.next_block == before.next_block
    and after.start() == before.start()
    and before.taken <= after.taken
    and every i in before.taken..before.entries.size {
      (i < after.taken) == (before.entries[i].specimen <= bound)
    }
}

// `piece` has the waiting revisions of each specimen up to `bound`, and nothing else.
spec fn is_piece(piece: [Entry], cursors: [Cursor], bound: Str) -> Bool {
  is_ascending(piece) and every specimen: Text {
    waiting = joined_in(cursors.map(cursor => cursor.waiting()), specimen)
    revisions_in(piece, specimen) == if specimen <= bound { waiting } else { [] }
  }
}

// If the cursor has entries waiting, its next block can't have a specimen up to `bound`.
spec fn Cursor.reaches(self, bound: Str) -> Bool {
  @waiting().is_empty() or bound <= @entries[@entries.size - 1].specimen
}

spec fn is_next_piece(piece: [Entry], before: [Cursor], after: [Cursor]) -> Bool {
  piece.last() is some(end)
    and is_piece(piece, before, end.specimen)
    and after.size == before.size
    and every i, cursor in before {
      cursor.reaches(end.specimen) and has_taken(cursor, after[i], end.specimen)
    }
}

// Merges as much as is safe, and returns none if every source has ended. A source's next block
// begins after its last waiting entry, so no later block has a specimen up to the least of those.
fn next_piece(edit newest_first: [Cursor]) -> List<Entry>? {
  spec before = old newest_first
  spec are_ascending = every cursor in before { is_ascending(cursor.waiting()) }
  claim (result is none) == every cursor in before { cursor.waiting().is_empty() }
  claim if result is none { newest_first == before }
  claim if are_ascending and result is some(merged) { is_next_piece(merged, before, newest_first) }

  bound = try newest_first.filter_map(cursor => copy cursor.waiting().last()?.specimen).min()

  var piece = List<Entry>()
  for done, edit cursor in newest_first {
    invariant every i in done..before.size { newest_first[i] == before[i] }
    invariant if are_ascending {
      every i in 0..done { has_taken(before[i], newest_first[i], bound) }
    }

    invariant if are_ascending { is_piece(piece, before[..done], bound) }

    count = cursor.waiting().partition_point(entry => entry.specimen <= bound)

    // This makes the proof quick.
    prove if are_ascending {
      every specimen: Text {
        revisions_in(cursor.waiting()[..count], specimen)
          == if specimen <= bound { revisions_in(cursor.waiting(), specimen) } else { [] }
      }
    }

    if count > 0 {
      piece = sorted_entries.merge(newer: piece, older: cursor.waiting()[..count])
    }

    cursor.taken += count
  }

  piece
}

// Gives each specimen with all its revisions, in ascending order and some at a time. The runs are
// ordered from newest to oldest, and the memory table is newer than them all.
pub type Scan {
  pub readonly memtable: ProofOnly<Memtable>,
  pub readonly runs: [Run],
  pub readonly passed: ProofOnly<List<Entry>> = proof_only([]),
  cursors: List<Cursor>,  // The table's comes first.
}

pub fn Scan.new(memtable: Memtable, runs: [Run]) -> Scan {
  from runs
  claim identical(result.memtable, memtable)
    and identical(result.runs, runs)
    and result.passed.is_empty()
  claim every stored: Stored {
    if stored.has_runs(runs) { result.is_right_so_far(stored) }
  }

  var cursors = List.filled(1 + runs.size, Cursor {})
  cursors[0].entries = memtable.sorted_entries()
  Scan { memtable: proof_only(memtable), runs, cursors }
}

// Returns none once it has given them all.
pub fn Scan.next(edit self) -> List<Entry>? {
  spec start = old self
  claim identical(@memtable, start.memtable) and identical(@runs, start.runs)
  claim if succeeds { @passed == start.passed + (result else []) }
  claim every stored: Stored {
    if succeeds and stored.is_source_of(@runs) and start.is_right_so_far(stored) {
      if result is some(piece) {
        @is_right_so_far(stored) and stored.are_histories(piece, @memtable, @runs)
      } else {
        stored.is_listing(@passed, @memtable, @runs)
      }
    }
  }

  for i, run in @runs {
    invariant every stored: Stored {
      if stored.is_source_of(@runs) and start.is_right_so_far(stored) { @has_refilled(i, stored) }
    }

    @cursors[1 + i].refill(run)
  }

  spec before = self
  piece = next_piece(edit @cursors) else {
    proof scan_ends(before)
    return none
  }

  @passed = proof_only(@passed + piece)
  proof scan_goes_on(before, self, piece)
  piece
}

// A claim can't name a callback, so it names this.
fn pass_on<E>(piece: [Entry], visit: fn([Entry]) fails E) -> ProofOnly<List<Entry>> {
  visit(piece)
  proof_only(piece)
}

// All that has been passed on so far, in order.
pub spec fn passed_on() -> [Entry] { pass_on.calls.flat_map(call => call.result else []) }

// Passes on all that a scan gives.
pub fn joined_entries<E>(
  memtable: Memtable,
  runs: [Run],
  visit: fn([Entry]) fails E | io.Error | Damage,
) {
  // No history is passed on with a part missing, even by a scan that goes on to fail.
  claim before pass_on(piece, _) {
    every stored: Stored {
      if stored.is_source_of(runs) { stored.are_histories(piece, memtable, runs) }
    }
  }

  // No specimen is left out or comes twice.
  claim every stored: Stored {
    if succeeds and stored.is_source_of(runs) { stored.is_listing(passed_on(), memtable, runs) }
  }

  var scan = Scan.new(memtable, runs)
  loop {
    invariant scan.passed == passed_on() and scan.is_under_way(memtable, runs)

    _ = pass_on(scan.next() else return, visit)
  }
}
