// Why a well-formed write isn't made. The rules that decide are in update.stet and rename.stet.

pub type Refusal =
  // Either rule gives these.
  | invisible(Char)
  | repeats(number: Int)
  // Only an update gets these.
  | already_recorded
  | not_recorded
  | nothing_to_withdraw
  | withdrawn
  // Only a rename gets these.
  | nothing_to_rename
  | name_taken

pub fn Refusal.message(self, specimen: Str) -> Text {
  match self {
    :invisible(c) => "the name has an invisible character, U+{Int(c).hex(4).upper_ascii()}"
    :repeats(number) => "{specimen} already had that change, as revision {number} (give a new reason to make it again)"
    :already_recorded => "{specimen} already has a different result (use correct to change it)"
    :not_recorded => "{specimen} has no result to correct (use record to add one)"
    :nothing_to_withdraw => "{specimen} has no result to withdraw"
    :withdrawn => "{specimen} was withdrawn (use correct with a reason to bring it back)"
    :nothing_to_rename => "{specimen} has no result to rename"
    :name_taken => "{specimen} already has a result"
  }
}
