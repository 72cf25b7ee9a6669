# specimens

A materials lab pulls samples until they break, and records how strong each one was and how far it
stretched. Each sample is called a specimen, and has a name such as `A1`. This program is a command
that keeps those results in a folder, which is called a store.

You can record a result, correct it, withdraw it, move it to another name and look it up. A lookup
gives the newest correction, and the earlier values stay in the specimen's history. Once the program
has answered that a write is stored, it's safe to kill the program or to lose power.
["What's proved and what's tested"](#whats-proved-and-whats-tested) says how sure you can be of that.

## Using it

Run `stet build -o tmp/specimens` in this folder to build the program. In this example, tmp/lab is a
store that doesn't exist yet. Each line that starts with `$` is a command, and its output follows.

```console
$ tmp/specimens tmp/lab record B2 498.25 19
recorded B2
$ tmp/specimens tmp/lab record A1 512.5 21.3
recorded A1
$ tmp/specimens tmp/lab correct B2 489.25 19
corrected B2
$ tmp/specimens tmp/lab get B2
B2	489.25	19
$ tmp/specimens tmp/lab withdraw B2 because it slipped
withdrawn B2
$ tmp/specimens tmp/lab history B2
1	recorded	498.25	19	
2	corrected	489.25	19	
3	withdrawn			it slipped
$ tmp/specimens tmp/lab rename A1 A7 because mistyped
renamed A1 to A7
$ printf 'record C3 505 20\ncorrect C3 505 20.5\n' | tmp/specimens tmp/lab batch
recorded C3
corrected C3
$ tmp/specimens tmp/lab list
A7	512.5	21.3
C3	505	20.5
```

The first argument is the store's folder, which `record` and `batch` create. A result is a specimen's
name (one word), its strength in MPa and its stretch in percent, and is printed with tabs between
them. A write is a `record`, a `correct`, a `withdraw` or a `rename`, and an answer such as
`recorded B2` acknowledges it.

`batch` takes a write on each line of its input, and answers each line as it goes. The input is UTF-8,
with or without a byte-order mark. A line with a carriage return between its words is refused, and
that comes before any other fault but a missing line ending or text that isn't UTF-8.

The only option is `--table-size N`. It sets how many revisions are held in memory, as well as in the
log, before they're moved to a sorted file (see "How it works"). The default is 10,000.

| Exit code | Meaning |
|-|-|
| 0 | It's done. |
| 1 | A write was refused, `get` found no result or a withdrawn one, or `history` found none. |
| 2 | The command line is wrong. |
| 3 | The store is missing or damaged, or reading or writing failed. A listing may be incomplete. |
| 141 | Whatever was reading the output of `list` or `history` stopped, as `head` does. |

A write that wasn't acknowledged may or may not have been stored. It's safe to send it again as the
next write for that specimen. The next writer recovers the store by itself.

## Corrections, withdrawals and histories

    correct SPECIMEN STRENGTH STRETCH [because REASON]
    withdraw SPECIMEN because REASON

These work as commands and as batch lines. A reason is one or more printable words, and is kept with
single spaces between them. One with nothing but invisible characters (see "Names") is malformed.
In a command, every argument after the `because` that begins a reason belongs to that reason, even
`-h`, `--table-size` or `--`. So options go before it.

A specimen's first record is its revision 1, and each correction or withdrawal that isn't a repeat
adds the next. `history SPECIMEN` prints them oldest first, as in the example above, with tabs between
the number, kind, strength, stretch and reason.

`list` leaves a withdrawn specimen out, and `get` fails with the newest reason. Only a `correct` with
a reason, or a rename to its name, brings it back.

A correction or a withdrawal is a repeat if one of the specimen's revisions has the same kind, values
and reason. A repeat of the newest is acknowledged and adds nothing. A repeat of an older one is
refused, so give a new reason to make that change again. Sending an acknowledged write again
therefore changes nothing.

## Moving a result to its right name

    rename OLD NEW because REASON

This is a command or a batch line too. OLD is withdrawn with the reason `renamed to NEW: REASON`. NEW
gets OLD's current values with the reason `renamed from OLD: REASON`, as `recorded` if it had no
history and as `corrected` if it was withdrawn. Both revisions are stored, or neither is. Two labels
can be swapped by way of a spare name.

If both histories already end with the rename, it's acknowledged and adds nothing. Otherwise it's
refused for the first of these that applies:

1. OLD has no current result.
2. NEW has one.
3. The same rename was made before. Give a new reason to make it again.
4. NEW has no history, and its name has an invisible character.

## Names

A write that would start a new specimen is refused if the name has an invisible character, which
means one of Unicode's default ignorable code points, such as a zero-width space. The reason gives
the first one, as in `the name has an invisible character, U+200B`. A specimen that an earlier build
stored under such a name can still be listed, looked up, corrected, withdrawn, renamed and recorded
again with the same values.

## Stores from earlier builds

An earlier build's store opens as it is. If that build had no histories, each specimen's newest result
is its revision 1, of the kind `earlier`. As soon as this build opens a store to write, even if the
write is then refused, every earlier one refuses the store as damaged.

## Limits

The log and the runs are the store's files, which "How it works" describes.

### Numbers and names

- **A number is from 0 to 9223372036854775.807,** with at most three decimal places. Any other is
  refused, and never rounded.
- **Names that look the same can be different.** They're compared byte by byte, and accents aren't
  normalized. So `a1` isn't `A1`, and `ü` spelled in two ways, or a Latin and a Cyrillic `A`, makes
  two specimens that look the same in a listing.
- **A blank character such as U+2800 doesn't count as invisible.** So it can be part of a new name,
  or all of a reason.

### Batches and repeats

- **A batch's answers mustn't be sent to its own input.** With `batch < file >> file`, it keeps
  refusing its own answers, and the file grows until the batch is stopped.
- **Batch files need a final line ending before they're joined.** Otherwise the next file's first
  write can become part of a reason.
- **Sending a batch again can change results if a line of it was refused.** That line is judged
  afresh, and may be made.
- **Each swap needs its own reason.** With one that was used before, a step can be refused as a
  repeat, and the swap then stops halfway.
- **Corrections from a build without histories aren't recognized when they're sent again.** They're
  made as new revisions, so a batch file from that time can still undo a later correction, once.

### Looking after a store

- **Stop the writers before a backup.** A copy of a busy store can lack a run, even if `cp` succeeds.
- **A copy that's made with hard links is a store of its own only if nothing was being written** when
  it was made. Through a power cut, that relies on the file system saving a rename along with its
  change to the count of links, as one with a journal does.
- **Protect a store by its folder.** New runs get the writer's default permissions, and not those of
  the runs that they replace.
- **A damaged run stops new writes once a flush has to merge it,** even writes for other specimens.
  A larger `--table-size` only puts that off.

### Size and speed

On the machine that it was built on, ten million specimens took 27 s and 60 MB of memory to record,
280 MB of disk, 3 s to list and about 35 ms to look up. A write is compared with its specimen's whole
history, so 10,000 corrections of one specimen took 0.4 s, and 100,000 took 10 s. Renaming each of
two million specimens took 31 s.

### Damage that can't be noticed

Each append to the log is a 16-byte head and some entries. Once those are synced, a 16-byte marker is
added. Each head is tied to the append before it, so appends that are repeated, missing from the
middle or out of order are reported. So is other damage to entries, unless it leaves what a power cut
during an append could:

- The log is cut short, anywhere after its start (the part that names the runs).
- An append's head or the marker before it is overwritten, and so is some of every later marker.
  Zeros from there to the end of the log do that.
- In a log of the first version, whose heads have no checksum of their own, any part of an append is
  overwritten, and so is some of every later marker.

The store then goes back to how it was before the first append that was hit. It gives older values
or none for the writes since, and exits as if nothing were wrong. Only writes since the last flush
can be lost like this. If only the last marker is hit, nothing is lost.

**An earlier build's log can't show that whole appends are repeated, missing or out of order,** until
the store is next written to. That writer replaces the log with a current one, and keeps whatever it
read from the old one.

An older copy of the log that's put back is believed too, if the runs that it names are still there
and at most one flush has come since. That looks like a kill during the flush, so the next writer
removes the flush's run. Any older copy is reported. A log that's removed before the first flush
leaves a folder with no store, in which `record` and `batch` start a new one.

A batch that's open when its log is moved, replaced or copied over does notice. It acknowledges
nothing more, and exits with 3 at its next write. Earlier writes that an old log lacks are still lost.

## How it works

Each write is synced to a log before it's acknowledged, and is also put in a table in memory. A full
table is flushed to a run, which is a file that's sorted by specimen and never changes.

- src/command_line.stet and src/batch.stet read the writes. src/judge.stet decides which are made, by
  the rules in src/update.stet and src/rename.stet, and src/writer.stet stores them.
- `results.log` names the store's runs, and then has the revisions since the last flush
  (src/log_format.stet). Opening the store replays those into the memory table.
- A flush merges the table and the newest runs into a new run, such as `00000007.run`
  (src/run.stet), and then atomically replaces the log (src/writer/flush.stet). A run that the log
  doesn't name is never read, and a later writer removes it.
- The table and each run hold a part of a specimen's history, and a merge joins those parts
  (src/revision.stet). `get` reads only the newest part.
- A log that a crash has left unfinished is atomically replaced by a clean copy
  (src/writer/open.stet).
- So is a log that has a second name, as after `cp -al`, before anything is appended to it.
- Writers take turns under a lock. Readers take no lock and write nothing.

## What's proved and what's tested

A rule that's proved has been checked by the compiler for every case that it covers. One that's only
tested has held in the cases that were tried.

Provided that the store's files read back as they were written, these are proved:
- A `get` or a `list` that finishes gives each specimen's newest result, and never a withdrawn one.
  A `history` gives all of its revisions, in order.
- A `record` never changes a result, and a refused write changes no history.
- A rename gives the new name exactly the values that the old one had, and changes no other specimen.
- Sending a write again, once this build has accepted it, changes nothing.
- A write is acknowledged only after it has been synced to the log, or was found to be in effect
  already.

These are only tested:
- An acknowledged write survives a kill or a power cut. Only some steps of that are proved.
- Damage to a file is noticed, apart from the cases under "Damage that can't be noticed".
- Several commands can use a store at the same time.
- What you type is read correctly, and each figure is printed in its right column.

The rest of this page gives the exact terms, for someone who is checking or changing the program.

### What's proved

These gaps apply to all of the rules below. Each is only tested:
- **Input and output.** Unless a rule is about a batch line, the proofs begin once a command or a line
  has been read as names, numbers and a reason. They say which results are printed, but not that a
  line shows the right figure in each column, how a message is worded, or that a batch puts each
  answer in its line's place.
- **The log's bytes.** The proofs say what's put in the log, and what's done with what's read from
  it. They don't say that it reads back as it was written, or that a crash's unfinished append or one
  that's out of place is recognized. So that a result survives a restart or a kill is proved only in
  parts.
- **The runs' files.** Rules marked † suppose that each run reads back as it was written
  (src/stored.stet), which checksums guard. Finding which runs a folder has isn't proved either.

**Reading**
- † However many runs there are, a specimen's history has all of its stored revisions, oldest first,
  starting from the last one that's `recorded` or `earlier`.
- † `history` prints them all, numbered from 1, and `get` prints the last one's result. Each refuses
  only if there's nothing to print.
- † A `list` that finishes has printed each specimen's newest result, once and in order, and nothing
  else. It leaves out just those whose histories end with a withdrawal.
- † A `list` never works from part of a specimen's history, even if it goes on to fail.
- Opening a store opens just the runs that the log names, in its order, and replays each of the log's
  entries once, in order. `get`, `history` and `list` change no file.
- A log that can't be read isn't taken for a missing one, nor an unreadable part of a run for its end.
- A folder in which runs are found isn't taken for a new store. Its log is refused as too old if one
  of them is numbered above the run that the next flush would write. That a good log isn't refused is
  only tested.

**Which writes are made**
- No batch line with a carriage return between its words is read as a write. Of the whole lines that
  are UTF-8, just those are refused for that reason.
- A `record` never changes a result. A first one is accepted just if the name has no invisible
  character. Which character a refusal names is only tested.
- A correction or a withdrawal of a stored specimen is refused in just two cases: it repeats an older
  revision, whose number is given, or it would bring a withdrawn result back without a reason.
- A rename is refused in just the four cases under "Moving a result to its right name". One that's
  made withdraws OLD, gives NEW exactly the values that OLD had, replaces no result and changes no
  other specimen. How its two reasons are worded is only tested.
- A refused write changes no history, and no `correct` or `withdraw` adds a revision that's there
  already. Only a `corrected` revision with a reason brings a withdrawn result back.
- An accepted write, even a rename, changes nothing when it's sent again, whatever has come between.
  A refused one may be made the second time, so sending a whole batch again can change results.

**Storing them**
- † Each write is judged by those rules, on the whole histories of the specimens that it names,
  counting earlier writes of the same batch. It changes no other specimen, however many flushes come
  between.
- † Writes that finish leave every revision unchanged and under its number. Each accepted correction
  or withdrawal is then in its specimen's history, and each accepted rename in both.
- † Writes that finish add no specimen with an invisible character in its name.
- A write is acknowledged only if it was accepted, and only after it was written to the log and
  synced, or was found to be in effect already.
- A writer checks its log before and after it stores some writes, and acknowledges none of them if
  either check fails. That the check notices a moved, replaced or overwritten log is only tested.
- A refused write stays out of the log, and the memory table changes by just what was logged.
- No append to the log has one of a rename's revisions without the other.
- Once an append to the log or its replacement reports a failure, the command makes no more writes.
  That each error from the disk, such as a failed sync, is reported is only tested.

**Flushing and recovering**
- † A flush keeps every specimen's history, both in memory and in the new log with the runs that it
  names. The new run is in order, and a lookup can find each specimen in it.
- A flush gives its run a number that none of the store's runs has, and saves it durably before the
  log names it.
- A writer reads the log after taking its folder's exclusive lock. If it replaces the log to recover,
  or because a copy shares it, the new one has the same runs and the same results.
- A command removes a run only if the log doesn't name it, and only after saving that log durably or
  finding it complete. It never removes one numbered above the run that the next flush would write.
- Files change only by making the folder, writing or removing a run, and starting or appending to the
  log.
- Decoding a log never crashes the program, however damaged it is, and nor does parsing a batch line.

### What's tested or checked

The tests that run whole commands on a simulated machine are in src/main.tests and src/scenes/. The
scripts in test/ run the built program. `stet prove --thorough` checks the proofs, and
`stet test --thorough --scripts` runs all of the tests.

That the log reads back as it was written, and that an unfinished append is told from damage, is
tested with cut, changed and wiped bytes, both within and beyond "Damage that can't be noticed", and
with every way to repeat, drop or reorder four appends. Runs are tested with cut and changed bytes
too.

That the parts add up to surviving a crash, and that commands can run at the same time, is tested
and not proved. Simulations try a kill, a power cut and a failing disk at the file operations of a
write, a rename, a batch, a flush, a merge and a recovery, and pause one command while another runs.
One test cuts the power while a writer recovers from a failed flush. Generated writes, restarts and
power cuts are compared with a plain map, and so are two stores whose folders swap names as they're
written. test/kill.py kills the real program 150 times, and then checks every history, and
test/kill_renames.py kills it 100 times as it renames. test/large.py stores a million specimens,
corrects one 10,000 times and renames 100,000.

That a write never changes a copy made with hard links is only tested, with generated writes, copies
and power cuts, and with both stores in use at once. So is that a command stores the same reason as
a batch line, on generated words and options.

That a batch's answers are the same with or without a byte-order mark is only tested, on generated
lines that arrive in generated pieces. Stored names with invisible characters, and that an earlier
build's newest result becomes revision 1, are tested on files that earlier builds wrote. That earlier
builds refuse what they can't read was tried by hand.

Checksums are checked on every read of the log, an index or a block, and a run's order is checked as
it's written.
