# specimens

A storage engine for tensile test results, and a command that drives it. Each write is synced to a
log before it's acknowledged. A full memory table is flushed to a run, a sorted file that never
changes. The newest correction always wins, and the program can be killed at any moment.

## Using it

    stet build -o tmp/specimens
    tmp/specimens tmp/lab record B2 498.25 19     # recorded B2
    tmp/specimens tmp/lab record A1 512.5 21.3    # recorded A1
    tmp/specimens tmp/lab correct B2 489.25 19    # corrected B2
    tmp/specimens tmp/lab get B2                  # B2  489.25  19
    tmp/specimens tmp/lab list                    # A1, and then B2
    printf 'record C3 505 20\ncorrect C3 505 20.5\n' | tmp/specimens tmp/lab batch

The first operand is the store's folder, which `record` and `batch` create. A result is a specimen's
name (one word), its strength in MPa and its stretch in percent, printed with tabs between them.
`batch` takes a write on each line and answers each line as it goes. Its input is UTF-8, with or
without a byte-order mark. `--table-size N` sets how many writes fill the memory table (10,000 by
default).

| Exit code | Meaning |
|-|-|
| 0 | It's done. |
| 1 | A write was refused, or `get` found no result. |
| 2 | The command line is wrong. |
| 3 | The store is missing or damaged, or reading or writing failed. A listing may be incomplete. |
| 141 | Whatever was reading `list`'s output stopped, as `head` does. |

A write that wasn't acknowledged may or may not have been stored. It's safe to send it again as the
next write for that specimen. The next writer recovers the store by itself.

On the machine that it was built on, ten million specimens took 16 s and 50 MB of memory to record,
230 MB of disk, 2 s to list and about 25 ms to look up.

## Names

A `record` that would start a new specimen is refused if the name has an invisible character, which
means one of Unicode's default ignorable code points, such as a zero-width space. The reason gives
the first one, as in `the name has an invisible character, U+200B`. A specimen that an earlier build
stored under such a name can still be listed, looked up, corrected and recorded again with the same
values.

Names are compared byte by byte. Accents aren't normalized, and letters that look alike stay
different. So `a1` isn't `A1`, and `ü` spelled in two ways, or a Latin and a Cyrillic `A`, makes two
specimens that look the same in a listing.

## How it works

- `results.log` names the store's runs, and then has the writes since the last flush
  (src/log_format.stet). Opening the store replays those into the memory table.
- A flush merges the table and the newest runs into a new run, such as `00000007.run`
  (src/run.stet), and then atomically replaces the log. A run that the log doesn't name is never
  read, and a later writer removes it (src/writer.stet).
- A log that a crash has left unfinished is atomically replaced by a clean copy.
- Writers take turns under a lock. Readers take no lock and write nothing.

## Damage that can't be noticed

Each append to the log is a 16-byte head and some entries. Once those are synced, a 16-byte marker is
added. Damage to entries is reported, unless it leaves what a power cut during an append could:

- The log is cut short, anywhere after its start (the part that names the runs).
- An append's head or the marker before it is overwritten, and so is some of every later marker.
  Zeros from there to the end of the log do that.
- In a log of the first version, whose heads have no checksum of their own, any part of an append is
  overwritten, and so is some of every later marker.

The store then goes back to how it was before the first append that was hit. It gives older values
or none for the writes since, and exits as if nothing were wrong. Only writes since the last flush
can be lost like this. If only the last marker is hit, nothing is lost.

An older copy of the log that's put back is believed too, if the runs that it names are still there
and at most one flush has come since. That looks like a kill during the flush, so the next writer
removes the flush's run. Any older copy is reported. A log that's removed before the first flush
leaves a folder with no store, in which `record` and `batch` start a new one.

## What's proved

A proof can't see the disk. So those marked † suppose that each run's blocks and index read back as
they were written (src/stored.stet). That part is tested, and guarded by checksums.

**Reading**
- † However many runs there are, a lookup gives the table's result, or else that of the newest run
  that has one. `get` prints that result, and says that there's none only if that's so. How a line
  is formatted is only tested.
- † A scan gives every specimen once, in order, with its newest result. One that fails partway has
  given no older value. That `list` prints each entry of the scan is only tested.
- Opening a store opens just the runs that the log names, in its order, and replays the log so that
  each specimen's last entry wins. `get` and `list` change no file.
- A log that can't be read isn't taken for a missing one, nor a block for the end of its run. A
  folder that has runs isn't taken for a new store.
- A log is refused if the folder has a run numbered above the one that its next flush would write.
  That a good log isn't refused is only tested.

**Writing**
- The rule for a write lets only a correction change a result. It accepts a first result just if the
  name has no invisible character, and a correction or a repeat of a stored one whatever its name.
  Which character a refusal names is only tested.
- † Writes that finish add no specimen with an invisible character in its name.
- † Each write is judged by its specimen's newest result, counting earlier writes of the same batch,
  and changes no other specimen's, however many flushes come between.
- `record`, `correct` and `batch` make an acknowledgment only for a write that was accepted, and only
  after it, or a later one that replaced it, was written to the log and synced. Reading a batch's
  lines, and putting each answer in its line's place, is only tested.
- A refused write stays out of the log, and the memory table changes by just what was logged.
- A failed append or replacement of the log is never passed over, and a writer that has failed makes
  no more writes.

**Flushing and recovering**
- † A flush keeps every specimen's result, both in memory and in the new log with the runs that it
  names. The new run is in order, and its index and filter hide none of its entries.
- A flush gives its run a number that none of the store's runs has, and saves it durably before the
  log names it.
- A writer reads the log after taking its folder's exclusive lock. If it replaces the log to recover,
  the new one has the same runs and the same results.
- No command removes a run until it has durably saved a log that doesn't name it, or has found such
  a log ending in a marker. It never removes one that's numbered above that log's next run. Files
  change only by making the folder, writing or removing a run, and starting or appending to the log.
- No log, however damaged, makes its decoder panic, and no line of a batch its parser.

## What's tested or checked

The proofs about the log stop at its entries. That its bytes decode to what was appended, and that a
torn append is told from damage, is only tested, with cut, changed and wiped bytes, on both sides of
the limit above. Runs are tested with cut and changed bytes too.

That the parts add up to surviving a crash, and that commands can run at the same time, is tested
and not proved. Simulations try a kill, a power cut and a failing disk at the file operations of a
write, a batch, a flush, a merge and a recovery, and pause one command while another runs. One test
cuts the power while a writer recovers from a failed flush. Generated writes, restarts and power cuts
are compared with a plain map, and so are two stores whose folders swap names as they're written.
test/kill.py kills the real program 150 times, and test/large.py stores a million specimens.

That a batch's answers are the same with or without a byte-order mark is only tested, on generated
lines that arrive in generated pieces. Stored names with invisible characters are tested on files
that an earlier build wrote.

Checksums are checked on every read of the log, an index or a block, and a run's order is checked as
it's written.
