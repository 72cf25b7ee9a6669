# Notes

## Open questions about the spec
- **Units and precision aren't given.** Strength is taken to be in MPa and stretch in percent, each
  exact to three decimal places and never negative. A finer number is refused, not rounded.
- **May a specimen be recorded twice?** It breaks only once, so a second `record` with other values
  is taken for a mistyped name and refused, as is a `correct` of a specimen that has no result.
- **Is the history of corrections wanted?** The spec asks only for the newest, so older values are
  dropped when runs are merged.
- **Must every loss of the log's end be noticed?** Some look just like a power cut (see the limit
  below), and then rules 1 and 2 fail silently. Noticing them needs the log's length kept in a second
  place, which costs each write another block and can make a copy of a live store look damaged. The
  spec asks only about being killed, so that isn't done. The same record would show up a log that's
  put back from just before the last flush, or removed before the first.
- **Are names that look the same one specimen?** They're compared byte by byte, so `A1` with a pasted
  zero-width space in it, or `ü` spelled in two ways, makes a second specimen that looks like a
  double in a listing. The alternative is to refuse invisible characters and to normalize accents,
  which needs a rule for such names that are already stored.

## Rules that must always hold
1. Once I'm told that a result is stored, it's never lost, whenever the program is killed.
2. A lookup or a listing gives me the newest correction, never an older value.
3. A listing shows each specimen exactly once, in order.
4. A half-written or damaged file is never shown to me as results.
5. A run is never changed after it's written, and isn't removed while the store needs it.
6. Only a correction changes a result that I've recorded.

## Other rules that a user would notice
- Names are compared byte by byte, so `a1` isn't `A1`, and `S10` is listed before `S2`.
- A `record` that repeats a specimen's current values succeeds.
- A full table is flushed by the next write. Repeats and corrections count toward filling it, though
  a specimen counts once among the lines of a batch that share a sync.
- A batch isn't all or nothing. It skips blank lines, and goes on after a refused line, whose answer
  is `refused line N: …` on standard output. It then exits with 1.
- A batch refuses a last line that has no line ending, since its number may have been cut short.
- A batch refuses a first line that begins with a byte-order mark.
- An open batch keeps other writers waiting until its input ends.
- A command stays with the folder that it opened, even if that's renamed and a new store takes its
  name. The folder may be a symbolic link, but the log and the runs in it may not.
- A reader sees the store as it was when it started, which may include a write that's still waiting
  to be acknowledged.
- A damaged or missing file fails each command that needs the damaged part. Nothing is skipped or
  repaired, so restore a whole backup into an empty folder. The exception is a log that looks just
  as a crash could have left it, which README.md describes under "Damage that can't be noticed".
- A log of the first version is still read, and the next writer replaces it with a current one, which
  earlier builds refuse as damaged.
- Files in the store's folder with names like `00000007.run` belong to the engine. Others are left
  alone. One that's numbered above the log's next run is never removed, and each new command
  fails until the right log is put back or that file is moved away.
