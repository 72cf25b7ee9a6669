# Notes

## Open questions about the spec
None.

## Rules that must always hold
1. Once I'm told that a result is stored, it's never lost, whenever the program is killed.
2. A lookup or a listing gives me the newest correction, never an older value.
3. A listing shows each specimen exactly once, in order.
4. A half-written or damaged file is never shown to me as results.
5. A run is never changed after it's written, and isn't removed while the store needs it.
6. Only a correction, a withdrawal or a rename changes a result that I've recorded.
7. No new specimen ever gets a name with an invisible character.
8. Every result that's already stored can be listed, looked up, corrected, withdrawn and renamed, and
   has a history, whatever its name.
9. A batch gets the same answers whether its file was saved with a byte-order mark or without one.
10. A history only grows. Each acknowledged revision stays in it exactly once, unchanged and under
    its number, through every flush, merge, kill and recovery.
11. `get` and `list` always agree with the history's last line, so a withdrawn result never comes
    back by itself.
12. Sending a write again, once this build has acknowledged it, changes no result and no history,
    however much later it comes.
13. An earlier build never misreads a store that this one has written to.
14. A rename gives NEW exactly the values that OLD had, and changes no other specimen.
15. A refused rename changes nothing.
16. A rename is made whole or not at all. No kill leaves its result under both names or neither, and
    no reader sees it so.
17. A log of this build with writes repeated, missing from its middle or out of order is never shown
    to me as results.
18. A reason keeps the same words, in a command or in a batch line.
19. A write to one store never changes another.

## Other rules that a user would notice
- Numbers are exact to three decimal places and never negative. A finer one is refused, not rounded.
- Names are listed in the order of their bytes, so `S10` comes before `S2`.
- A `record` that repeats a specimen's current values succeeds. One with other values is refused, even
  if they were its first, and so is a `correct` of a specimen that was never recorded.
- A reason's words are split at ASCII white space, even a line break inside a command's argument.
  Reasons are compared byte by byte, so `Slipped` is a new reason after `slipped`.
- A reason's words are printable as a name is, so a no-break space is refused. It may have invisible
  characters, but one that's given with nothing else is malformed. Stored reasons stay as they are.
- Both histories end with a rename if their last revisions are just what it would have added to the
  ones before, values included. It was made before if OLD has its withdrawal anywhere, and NEW has a
  result with its reason. The refusal then gives OLD's revision.
  Revisions that were typed by hand count the same, but one half alone doesn't stop a rename.
- A rename may bring back a withdrawn specimen whose stored name has an invisible character.
- A batch line that isn't UTF-8 is refused as that, even if the bad bytes are in its reason.
- An invisible character is the reason for a refusal only if there's no other. So a name with a
  direction mark is malformed, and a `correct` of an unknown name is told that it has no result.
- A `record` that's refused for an invisible character still creates a missing store, empty.
- Each revision counts toward filling the table, and a full table is flushed by the next write that
  adds one. Repeats aren't logged, so they don't count. A rename's two revisions go into the same
  table, even if it has room for only one.
- A batch isn't all or nothing. It skips blank lines, and goes on after a refused line, whose answer
  is `refused line N: …` on standard output. It then exits with 1.
- A batch refuses a last line that has no line ending, since its number may have been cut short.
- A batch skips one byte-order mark at the very start of its input, and no other. So a second one
  right after it is part of the first line, and an input of the mark alone is an empty batch.
- A form feed in a batch line is white space, even between words.
- An open batch keeps other writers waiting until its input ends.
- A command stays with the folder that it opened, even if that's renamed and a new store takes its
  name. The folder may be a symbolic link, but the log and the runs in it may not.
- A reader sees the store as it was when it started, which may include a write that's still waiting
  to be acknowledged.
- A damaged or missing file fails each command that needs the damaged part. Nothing is skipped or
  repaired, so restore a whole backup into an empty folder. The exception is a log that looks just
  as a crash could have left it, which README.md describes under "Damage that can't be noticed".
- An earlier build's log is still read. The next writer replaces it with a current one, even if its
  write is then refused, and from then on earlier builds refuse the store as damaged.
- Files in the store's folder with names like `00000007.run` belong to the engine. Others are left
  alone. One that's numbered above the log's next run is never removed, and each new command
  fails until the right log is put back or that file is moved away.
