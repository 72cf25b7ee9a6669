# Reviews

## 2027-01-06, at 4e65cc3: no bug found

### What was tried, on the built program
- 56,000 random records, corrections, withdrawals and renames, at six table sizes and with 366 kills,
  against a separate model of the rules. Some reasons imitated a rename's.
- Four writers and a reader at once, 500,000 renames piped from `list` into `batch`, kills during a
  flush, and one store passed from two earlier builds to this one and back.
- A log and a run, cut and changed at every byte. A log replaced and a folder removed under an open
  batch. Links, a store inside a store, and closed or full standard streams.
- Odd and extreme numbers, names and reasons that look like keywords or options, invisible
  characters, bytes that aren't UTF-8, and a name and a reason of 20 MB each.
- Long histories: 50,000 swaps through one spare name took 9 s, and 100,000 renames between two
  names took 15 s.

### For the owner to decide
Each of these follows from README.md or NOTES.md, so none is counted as a bug. But each was seen, and
could hurt a user. The worst come first.

1. **Sending a batch file again can change results, if a line of it was refused.** `correct A 5 5`,
   `record A 1 1`, `correct A 7 7` leaves A at 7. Sent again, it leaves A at 5: the first line is now
   made, and the last is refused as a repeat. Likewise, with X and Y recorded, `rename X Y because
   typo`, `rename Y Z because typo` moves X only the second time. Each exits with 1 both times.
2. **A log that's cut short gives older values with no warning.** After `record A 1 1` and `correct A
   2 2`, take 17 bytes off results.log, as an interrupted copy might. `get A` prints 1 and 1, and
   exits with 0. A log that's removed before the first flush lets `record A 2 2` start afresh.
3. **Putting an old log back loses results with no warning, even later ones.** Record A and copy the
   log. In a batch with `--table-size 3`, record B, C and D. With the batch still open, `cp` the old
   log over the new one, and send `record E 1 1`. It's acknowledged, but `list` shows only A, and
   exits with 0. If the log is replaced by `mv`, the batch fails and acknowledges nothing more.
4. **A swap that was never made before can stop halfway.** With A, B and C recorded, swap A and B by
   way of `spare`, and then C and B, always `because swapped`. The last step, `rename spare B`, is
   refused as a repeat, though it moves other values. B is left with no result, `spare` is listed,
   and later swaps through it are refused until that step gets a new reason. The ticket's rules alone
   would make it. This is the cost of the first open question in NOTES.md.
5. **A lone carriage return after a reason hides the next write.** The batch `withdraw A because
   slipped\rcorrect B 3 3\r\n` exits with 0 and leaves B as it was. A's reason is for ever `slipped
   correct B 3 3`.
6. **An option among a reason's words is still an option.** The command `withdraw N because see -h`
   prints the help, withdraws nothing and exits with 0. `because x --table-size=3 y` stores `x y`.
7. **A blank character needn't count as invisible.** U+2800, the blank Braille pattern, is accepted
   as a whole reason. A rename to `Y` followed by it lists a second specimen that looks like `Y`.

### What README.md calls proved
In a scratch copy, five slips were made, and the claims of the functions that have or rely on them
were still proved. README.md now says that these jobs are only tested:
- Reading the command line: `rename` with OLD and NEW exchanged.
- Turning a result into text: the stretch printed in the strength's column.
- Passing on a disk's error: an append that retries a failed sync and then reports success.
- Finding the folder's runs: none ever found.
- Telling that a log ends in a marker: a torn one taken for clean.
