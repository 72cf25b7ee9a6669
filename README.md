# specimens

A storage engine for tensile test results, and a command that drives it. Each write is synced to a
log before it's acknowledged. A full memory table is flushed to a run, a sorted file that never
changes. The newest correction always wins, and the program can be killed at any moment.

## Using it

    stet build -o tmp/specimens
    tmp/specimens tmp/lab record B2 498.25 19     # recorded B2
    tmp/specimens tmp/lab record A1 512.5 21.3    # recorded A1
    tmp/specimens tmp/lab correct B2 489.25 19    # corrected B2
    tmp/specimens tmp/lab get B2                  # B2  489.25  19
    tmp/specimens tmp/lab list                    # A1, and then B2
    printf 'record C3 505 20\ncorrect C3 505 20.5\n' | tmp/specimens tmp/lab batch

The first operand is the store's folder, which `record` and `batch` create. A result is a specimen's
name (one word), its strength in MPa and its stretch in percent, printed with tabs between them.
`batch` takes a write on each line and answers each line as it goes. `--table-size N` sets how many
writes fill the memory table (10,000 by default).

| Exit code | Meaning |
|-|-|
| 0 | It's done. |
| 1 | A write was refused, or `get` found no result. |
| 2 | The command line is wrong. |
| 3 | The store is missing or damaged, or reading or writing failed. A listing may be incomplete. |

A write that wasn't acknowledged may or may not have been stored. It's safe to send it again as the
next write for that specimen. The next writer recovers the store by itself.

On the machine that it was built on, ten million specimens took 16 s and 50 MB of memory to record,
230 MB of disk, 2 s to list and about 25 ms to look up.

## How it works

- `results.log` names the store's runs, and then has the writes since the last flush
  (src/log_format.stet). Opening the store replays those into the memory table.
- A flush merges the table and the newest runs into a new run, such as `00000007.run`
  (src/run.stet), and then atomically replaces the log. A run that the log doesn't name is never
  read, and a later writer removes it (src/writer.stet).
- A log that a crash has left unfinished is atomically replaced by a clean copy.
- Writers take turns under a lock. Readers take no lock and write nothing.

## Damage that can't be noticed

Each append to the log is a 16-byte head and some entries. Once those are synced, a 16-byte marker is
added. Damage to entries is reported, unless it leaves what a power cut during an append could:

- The log is cut short, anywhere after its start (the part that names the runs).
- An append's head or the marker before it is overwritten, and so is some of every later marker.
  Zeros from there to the end of the log do that.
- In a log of the first version, whose heads have no checksum of their own, any part of an append is
  overwritten, and so is some of every later marker.

The store then goes back to how it was before the first append that was hit. It gives older values
or none for the writes since, and exits as if nothing were wrong. Only writes since the last flush
can be lost like this. If only the last marker is hit, nothing is lost.

An older copy of the log that's put back is believed too, if the runs that it names are still there.

## What's proved

- The rule for a write lets only a correction change a result, and accepts first results, their
  corrections and repeats. Finding the current result to give that rule is only tested.
- The memory table keeps each specimen's last entry, and sorts to all of them, each once.
- Merging two sorted lists gives each specimen once, in order, with the newer list's entry. Feeding
  it the right blocks of the right runs, newest first, is only tested.
- A search of a sorted block finds its specimen, and a Bloom filter never hides one that was added.
- A group's last accepted write for each specimen has been passed to the log, which writes and then
  syncs it. `record` and `correct` acknowledge only what the writer has accepted. Splitting a batch
  into groups, and matching its answers to its lines, is only tested.
- A flush gives its run a number that none of the store's runs has, and saves it durably before the
  log names it. It then removes no run that the new log names. That the new run and the runs that
  are kept still hold every result is only tested.
- Opening a store from a log opens only the runs that the log names. `get` and `list` change no file.
- No log, however damaged, makes its decoder panic, and no line of a batch its parser.

## What's tested or checked

That these parts add up to surviving a crash is tested, not proved. Simulations try a kill, a power
cut and a failing disk at the file operations of a write, a flush, a merge and a recovery, and pause
one command while another runs. Generated writes, restarts and power cuts are compared with a plain
map. The file formats are tested with cut and changed bytes. test/kill.py kills the real program
150 times, and test/large.py stores a million specimens.

Checksums are checked on every read of the log, an index or a block, and a run's order is checked as
it's written.
