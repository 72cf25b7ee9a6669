# Reviews

## 2027-01-06, at 4e65cc3: no bug found

### What was tried, on the built program
- 56,000 random records, corrections, withdrawals and renames, at six table sizes and with 366 kills,
  against a separate model of the rules. Some reasons imitated a rename's.
- Four writers and a reader at once, 500,000 renames piped from `list` into `batch`, kills during a
  flush, and one store passed from two earlier builds to this one and back.
- A log and a run, cut and changed at every byte. A log replaced and a folder removed under an open
  batch. Links, a store inside a store, and closed or full standard streams.
- Odd and extreme numbers, names and reasons that look like keywords or options, invisible
  characters, bytes that aren't UTF-8, and a name and a reason of 20 MB each.
- Long histories: 50,000 swaps through one spare name took 9 s, and 100,000 renames between two
  names took 15 s.

### For the owner to decide
Each of these follows from README.md or NOTES.md, so none is counted as a bug. But each was seen, and
could hurt a user. The worst come first.

1. **Sending a batch file again can change results, if a line of it was refused.** `correct A 5 5`,
   `record A 1 1`, `correct A 7 7` leaves A at 7. Sent again, it leaves A at 5: the first line is now
   made, and the last is refused as a repeat. Likewise, with X and Y recorded, `rename X Y because
   typo`, `rename Y Z because typo` moves X only the second time. Each exits with 1 both times.
2. **A log that's cut short gives older values with no warning.** After `record A 1 1` and `correct A
   2 2`, take 17 bytes off results.log, as an interrupted copy might. `get A` prints 1 and 1, and
   exits with 0. A log that's removed before the first flush lets `record A 2 2` start afresh.
3. **Putting an old log back loses results with no warning, even later ones.** Record A and copy the
   log. In a batch with `--table-size 3`, record B, C and D. With the batch still open, `cp` the old
   log over the new one, and send `record E 1 1`. It's acknowledged, but `list` shows only A, and
   exits with 0. If the log is replaced by `mv`, the batch fails and acknowledges nothing more.
4. **A swap that was never made before can stop halfway.** With A, B and C recorded, swap A and B by
   way of `spare`, and then C and B, always `because swapped`. The last step, `rename spare B`, is
   refused as a repeat, though it moves other values. B is left with no result, `spare` is listed,
   and later swaps through it are refused until that step gets a new reason. The ticket's rules alone
   would make it. This is the cost of the first open question in NOTES.md.
5. **A lone carriage return after a reason hides the next write.** The batch `withdraw A because
   slipped\rcorrect B 3 3\r\n` exits with 0 and leaves B as it was. A's reason is for ever `slipped
   correct B 3 3`.
6. **An option among a reason's words is still an option.** The command `withdraw N because see -h`
   prints the help, withdraws nothing and exits with 0. `because x --table-size=3 y` stores `x y`.
7. **A blank character needn't count as invisible.** U+2800, the blank Braille pattern, is accepted
   as a whole reason. A rename to `Y` followed by it lists a second specimen that looks like `Y`.

### What README.md calls proved
In a scratch copy, five slips were made, and the claims of the functions that have or rely on them
were still proved. README.md now says that these jobs are only tested:
- Reading the command line: `rename` with OLD and NEW exchanged.
- Turning a result into text: the stretch printed in the strength's column.
- Passing on a disk's error: an append that retries a failed sync and then reports success.
- Finding the folder's runs: none ever found.
- Telling that a log ends in a marker: a torn one taken for clean.

## 2027-01-06, at c369173: one bug found

### The bug: a log with appends repeated, missing or out of order is believed
Overwrite one 512-byte sector in the middle of the log with the one before it, as a disk's
misdirected write might:

    seq -f 'record S%04g 500 20' 40 | specimens lab batch
    for s in $(seq -f S%04g 40); do specimens lab correct $s 510 21; done
    dd if=lab/results.log of=lab/results.log bs=512 skip=3 seek=4 count=1 conv=notrunc
    specimens lab list

**The right answer** is to report damage and exit with 3. README.md says that damage to entries is
reported unless a power cut could have left it, and this is none of the cases under "Damage that
can't be noticed": the log has its full length, and every later append and marker is whole. Rule 4
in NOTES.md says that a damaged file is never shown as results.

**What it did:** `list` exits with 0, and gives the older 500 and 20 for S0017 to S0024. Their
acknowledged corrections are gone, and S0009 to S0016 each have theirs twice in `history`. The next
writer notices nothing either, and after its flush the older values are in a run.

It depends on where the sector's edges fall. With 40 to 60 specimens, whose corrections each take 64
bytes, 8 of the 21 stores gave older values and the rest reported damage. Five other stores, with
corrections of 62 to 66 bytes, always reported it. No kill or failed system call caused it.

For a small case, run `record A 1 1`, `correct A 2 2`, `correct A 3 3` and `record B 4 4` as four
commands. The corrections are the log's bytes 128 to 186 and 187 to 245, counting from 0. Take the
second out, overwrite it with the first, or exchange the two. Each time A's history ends with 2 and
2, and the exit code is 0.

### What else was tried, on the built program
- 2,215 real errors and kills, injected by strace at the file operations of a batch that records,
  renames, corrects and flushes, in a new, a clean and a torn store. Nothing acknowledged was lost,
  each failed sync was reported, and later writes left no temporary file behind.
- Limits on file size and on open files, SIGINT, SIGTERM and SIGHUP, a terminal, non-blocking pipes,
  300 writers competing for 100 names, and an earlier build's open batch beside this build's rename.
- A run with sectors dropped, repeated or overwritten, and another store's run under the same name.
  All were reported.
- Every Unicode character but the line feed in a name, 26 spellings of a store's path, and numbers
  as arguments against the same in a batch.
- Five million results in one log, recovered in 3 s with 2 GB of memory. A million revisions over
  1,000 or 20,000 specimens took 13 to 15 s, and a chain of 300,000 renames took 1.4 s.

### For the owner to decide
These were seen too. Each is documented or takes a user's slip, so none is counted as a bug. The
worst come first.

1. **A copy made with hard links shares the log, but not the lock.** After `cp -al lab copy`, a
   correction in `copy` changes `lab` too. With a batch writing to each at once, all 400 writes were
   acknowledged, and then both stores were damaged and listed nothing, in three tries of three.
2. **A flush doesn't keep the runs' permissions.** After `chmod 600 lab/*`, a merge puts the same
   results in a run with mode 644, though the log keeps 600. A writer with umask 077 adds a run with
   mode 600 to a store whose files have 664. That should shut colleagues out, but only the modes
   were checked, and no second user was tried.
3. **A batch doesn't notice where its answers go.** `batch < f >> f`, with one line in `f`, keeps
   refusing its own answers, and wrote 200 MB in the 2 s before it was stopped. `batch >>
   lab/results.log`, given two lines with a pause between them, exits with 0 and leaves the store
   damaged.
4. **A backup of a busy store may be unusable.** Of 31 made by `cp -a` during a batch, 3 lacked a
   run, and `cp` exited with 0 for two of those. `list` reports it. NOTES.md's cure for damage is a
   backup, but nothing says to stop the writers before taking one.
5. **One bad byte in a run stops new results too,** once a flush has to merge that run. A larger
   `--table-size` puts that off. If it's in the first block, `list` gives nothing, though `get`
   still finds the results in other blocks.
6. **A lab's own `.run` file isn't safe in the folder.** One that's named by date, `20270106.run`,
   makes the store count as damaged. `00000001.run` is removed without a word, even by a refused
   write.
7. **The two documented costs of an upgrade are real.** With a build from before histories, record
   A and correct it to 2 and then 3. Sent again to this build, the first correction puts A back to
   2. And even a refused write by this build shuts the earlier one out.
8. **The last review's points 5 and 6 have likelier forms.** If a batch file ends in a reason with
   no line ending, `cat one two | specimens lab batch` takes the second file's first write into that
   reason, and exits with 0. And a command drops the `--` from `because slipped -- see photo`, while
   a batch keeps it. So that batch line, typed again as a command, undid a later correction.
