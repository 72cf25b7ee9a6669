// Reads the memory table and some runs as one ascending sequence, a block of each run at a time.
import io
import ./damage { Damage }
import ./memtable { Memtable }
import ./results { Entry }
import ./run { Run }
import ./sorted_entries

// The entries that have been loaded from one source, of which the first `taken` were passed on.
type Cursor { entries: List<Entry> = [], taken: Size = 0, next_block: Size = 0 }

fn Cursor.waiting(self) -> [Entry] { @entries[@taken..] }

fn Cursor.refill(edit self, run: Run) {
  if @waiting().is_empty() and run.read_block(@next_block) is some(entries) {
    self = Cursor { entries, next_block: @next_block + 1 }
  }
}

// Merges as much as is safe, and returns none if every source has ended. A source's next block
// begins after its last waiting entry, so no later block has a specimen up to the least of those.
fn next_piece(edit newest_first: [Cursor]) -> List<Entry>? {
  bound = try newest_first.filter_map(cursor => copy cursor.waiting().last()?.specimen).min()

  var piece = List<Entry>()
  for edit cursor in newest_first {
    count = cursor.waiting().partition_point(entry => entry.specimen <= bound)
    if count > 0 {
      piece = sorted_entries.merge(newer: piece, older: cursor.waiting()[..count])
    }

    cursor.taken += count
  }

  piece
}

// Passes on each specimen's newest entry in ascending order, some at a time. The runs are ordered
// from newest to oldest, and the memory table is newer than them all.
pub fn newest_entries<E>(
  memtable: Memtable,
  runs: [Run],
  visit: fn([Entry]) fails E | io.Error | Damage,
) {
  var cursors = List.filled(1 + runs.size, Cursor {})
  cursors[0].entries = memtable.sorted_entries()
  loop {
    for i, run in runs { cursors[1 + i].refill(run) }
    visit(next_piece(edit cursors) else return)
  }
}
