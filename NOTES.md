# Notes

## Open questions about the spec
None.

## Rules that must always hold
1. Once I'm told that a write is stored, it's never lost. A history only grows, and each acknowledged
   revision stays in it exactly once, unchanged and under its number, through every flush, merge,
   kill and recovery.
2. `get` and `list` always agree with the history's last line. So they give me the newest correction,
   never an older value, and a withdrawn result never comes back by itself.
3. A listing shows each specimen that has a result exactly once, in order.
4. A half-written or damaged file is never shown to me as results. That includes a log of this build
   with writes repeated, missing from its middle or out of order.
5. A run is never changed after it's written, and isn't removed while the store needs it.
6. Only a correction, a withdrawal or a rename changes a result that I've recorded.
7. A rename gives NEW exactly the values that OLD had, and changes no other specimen. It's made whole
   or not at all: a refused one changes nothing, no kill leaves its result under both names or
   neither, and no reader sees it so.
8. Sending a write again, once this build has acknowledged it, changes no result and no history,
   however much later it comes.
9. No new specimen ever gets a name with an invisible character. But every result that's already
   stored can be listed, looked up, corrected, withdrawn and renamed, and has a history, whatever its
   name.
10. A reason keeps the same words, in a command or in a batch line.
11. A batch gets the same answers whether its file was saved with a byte-order mark or without one.
12. An earlier build never misreads a store that this one has written to.
13. A write to one store never changes another.

## Other rules that a user would notice

### Writes
- Names are listed in the order of their bytes, so `S10` comes before `S2`.
- A `record` that repeats a specimen's current values succeeds. One with other values is refused, even
  if they were its first, and so is a `correct` of a specimen that was never recorded.
- The words of a reason or a batch line are split at ASCII white space. That includes a form feed,
  and a line break inside a command's argument.
- A reason's words are printable as a name is, so a no-break space is refused. Reasons are compared
  byte by byte, so `Slipped` is a new reason after `slipped`.
- Both histories end with a rename if their last revisions are just what it would have added to the
  ones before, values included. It was made before if OLD has its withdrawal anywhere, and NEW has a
  result with its reason. The refusal then gives OLD's revision. Revisions that were typed by hand
  count the same, but one half alone doesn't stop a rename.
- An invisible character is the reason for a refusal only if there's no other. So a name with a
  direction mark is malformed, and a `correct` of an unknown name is told that it has no result.
- A `record` creates a missing store even if it's then refused for an invisible character.

### Batches
- A batch isn't all or nothing. It skips blank lines, and goes on after a refused line, whose answer
  is `refused line N: …` on standard output. It then exits with 1.
- A batch refuses a last line that has no line ending, since its number may have been cut short.
- A batch line that isn't UTF-8 is refused as that, even if the bad bytes are in its reason.
- A batch skips one byte-order mark at the very start of its input, and no other. So a second one
  right after it is part of the first line, and an input of the mark alone is an empty batch.
- An open batch keeps other writers waiting until its input ends.

### The store
- Each revision counts toward filling the table, and a full table is flushed by the next write that
  adds one. Repeats aren't logged, so they don't count. A rename's two revisions go into the same
  table, even if it has room for only one.
- A command stays with the folder that it opened, even if that's renamed and a new store takes its
  name. The folder may be a symbolic link, but the log and the runs in it may not.
- A reader sees the store as it was when it started, which may include a write that's still waiting
  to be acknowledged.
- A damaged or missing file fails each command that needs the damaged part. Nothing is skipped or
  repaired, so restore a whole backup into an empty folder. README.md gives the exceptions, under
  "Damage that can't be noticed".
- Files in the store's folder with names like `00000007.run` belong to the engine. Others are left
  alone. One that's numbered above the log's next run is never removed, and each new command
  fails until the right log is put back or that file is moved away.
