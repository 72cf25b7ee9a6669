# Notes

## Open questions about the spec
None.

## Rules that must always hold
1. Once I'm told that a result is stored, it's never lost, whenever the program is killed.
2. A lookup or a listing gives me the newest correction, never an older value.
3. A listing shows each specimen exactly once, in order.
4. A half-written or damaged file is never shown to me as results.
5. A run is never changed after it's written, and isn't removed while the store needs it.
6. Only a correction changes a result that I've recorded.
7. No new specimen ever gets a name with an invisible character.
8. Every result that's already stored can be listed, looked up and corrected, whatever its name.
9. A batch gets the same answers whether its file was saved with a byte-order mark or without one.

## Other rules that a user would notice
- Numbers are exact to three decimal places and never negative. A finer one is refused, not rounded.
- Names are listed in the order of their bytes, so `S10` comes before `S2`.
- A `record` that repeats a specimen's current values succeeds. One with other values is refused, and
  so is a `correct` of a specimen that has no result.
- An invisible character is the reason for a refusal only if there's no other. So a name with a
  direction mark is malformed, and a `correct` of an unknown name is told that it has no result.
- A `record` that's refused for an invisible character still creates a missing store, empty.
- No history of corrections is kept. Older values are dropped when runs are merged.
- A full table is flushed by the next write. Repeats and corrections count toward filling it, though
  a specimen counts once among the lines of a batch that share a sync.
- A batch isn't all or nothing. It skips blank lines, and goes on after a refused line, whose answer
  is `refused line N: …` on standard output. It then exits with 1.
- A batch refuses a last line that has no line ending, since its number may have been cut short.
- A batch skips one byte-order mark at the very start of its input, and no other. So a second one
  right after it is part of the first line, and an input of the mark alone is an empty batch.
- An open batch keeps other writers waiting until its input ends.
- A command stays with the folder that it opened, even if that's renamed and a new store takes its
  name. The folder may be a symbolic link, but the log and the runs in it may not.
- A reader sees the store as it was when it started, which may include a write that's still waiting
  to be acknowledged.
- A damaged or missing file fails each command that needs the damaged part. Nothing is skipped or
  repaired, so restore a whole backup into an empty folder. The exception is a log that looks just
  as a crash could have left it, which README.md describes under "Damage that can't be noticed".
- A log of the first version is still read, and the next writer replaces it with a current one, which
  earlier builds refuse as damaged.
- Files in the store's folder with names like `00000007.run` belong to the engine. Others are left
  alone. One that's numbered above the log's next run is never removed, and each new command
  fails until the right log is put back or that file is moved away.
