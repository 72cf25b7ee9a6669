# Notes

## Open questions about the spec
- **Units and precision aren't given.** Strength is taken to be in MPa and stretch in percent, each
  exact to three decimal places and never negative. A finer number is refused, not rounded.
- **May a specimen be recorded twice?** It breaks only once, so a second `record` with other values
  is taken for a mistyped name and refused, as is a `correct` of a specimen that has no result.
- **Is the history of corrections wanted?** The spec asks only for the newest, so older values are
  dropped when runs are merged.

## Rules that must always hold
1. Once I'm told that a result is stored, it's never lost, whenever the program is killed.
2. A lookup or a listing gives me the newest correction, never an older value.
3. A listing shows each specimen exactly once, in order.
4. A half-written or damaged file is never shown to me as results.
5. A run is never changed after it's written, and isn't removed while the store needs it.
6. Only a correction changes a result that I've recorded.
