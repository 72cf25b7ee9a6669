// What the lab stores about a specimen, and the rule for which writes are accepted.
import bytes { Bytes }
import unicode
import ./revision { Revision, Revisions }

// A name is one printable word, so that it can't pass for several columns or lines of a listing.
pub type Specimen = Text where is_word(it), "has to be one word of printable characters"

fn is_word(text: Str) -> Bool {
  not text.is_empty() and text.chars.all(c => not c.is_space() and not c.is_unsafe_to_print())
}

// Returns the words with single spaces between them, or none unless they're one or more printable
// words with something to see in them.
pub fn reason_of(words: [Str]) -> Text? {
  if not words.all(is_word) { return none }
  if words.all(word => word.chars.all(c => unicode.is_default_ignorable(c))) { return none }
  words.join(" ")
}

// Unicode's default ignorable code points, which don't show when a name is printed.
spec fn is_invisible(c: Char) -> Bool {
  Int(c) is 0xad | 0x34f | 0x61c | 0x115f..=0x1160 | 0x17b4..=0x17b5 | 0x180b..=0x180f
    | 0x200b..=0x200f | 0x202a..=0x202e | 0x2060..=0x206f | 0x3164 | 0xfe00..=0xfe0f | 0xfeff
    | 0xffa0 | 0xfff0..=0xfff8 | 0x1bca0..=0x1bca3 | 0x1d173..=0x1d17a | 0xe0000..=0xe0fff
}

pub spec fn is_visible(name: Str) -> Bool {
  every c in name.char_list() { not is_invisible(c) }
}

pub fn first_invisible(name: Str) -> Char? {
  claim (result is none) == is_visible(name)

  name.chars.first_where(c => unicode.is_default_ignorable(c))
}

pub type Thousandths = Decimal(3)
pub type Reading = Thousandths where it >= 0, "can't be negative"

// Strength is in MPa, and stretch is in percent.
pub data Measurement { strength: Reading, stretch: Reading }

// The name is a plain Text, so that what was once stored stays readable if `is_word` gets stricter.
pub data Entry { specimen: Text, revisions: Revisions }

pub Entry is Bytes {
  is_saved = true
  version = 2
  fn upgrade(take old: EntryV1) -> Entry {
    Entry { specimen: old.specimen, revisions: [:earlier(old.measurement)] }
  }
}

// What builds without histories stored.
data EntryV1 { specimen: Text, measurement: Measurement }
pub EntryV1 is Bytes

pub fn Measurement.columns(self) -> Text {
  "{@strength.text().without_trailing_zeros()}\t{@stretch.text().without_trailing_zeros()}"
}

pub fn Measurement.line(self, specimen: Str) -> Text { "{specimen}\t{@columns()}\n" }

// A write that adds a revision to just one specimen's history.
pub data Update { specimen: Text, revision: Revision }
  where revision is not :earlier(_) | :renamed(_, _)

pub fn Update.entry(self) -> Entry { Entry { specimen: @specimen, revisions: [@revision] } }

pub type Refusal =
  | already_recorded
  | not_recorded
  | invisible(Char)
  | repeats(number: Int)
  | nothing_to_withdraw
  | withdrawn
  | nothing_to_rename
  | name_taken

// The history already ends as this write would leave it.
pub spec fn Update.matches_end_of(self, history: [Revision]) -> Bool {
  history.last() is some(newest)
    and (newest == @revision or (@revision is :recorded(values) and newest.measurement() == values))
}

// The rule that `refusal` follows, for claims about histories of any length.
pub spec fn Update.is_answered_by(self, refusal: Refusal?, history: [Revision]) -> Bool {
  is_record = @revision is :recorded(_)
  newest = history.last() else {
    if is_record {
      return refusal == first_invisible(@specimen).map(c => Refusal.invisible(c))
    }

    return refusal == if @revision is :withdrawn(_) { :nothing_to_withdraw } else { :not_recorded }
  }

  if @matches_end_of(history) {
    refusal is none
  } else if not is_record and history.has(@revision) {
    refusal is some(:repeats(number)) and history.get(number - 1) == @revision
  } else if newest is :withdrawn(_) and (is_record or @revision is :corrected(_, none)) {
    refusal is some(:withdrawn)
  } else if is_record {
    refusal is some(:already_recorded)
  } else {
    refusal is none
  }
}

pub spec fn Update.adds_to(self, history: [Revision]) -> Bool {
  if @revision is :recorded(_) { return history.is_empty() and is_visible(@specimen) }
  history.last() is some(newest)
    and not history.has(@revision)
    and not (newest is :withdrawn(_) and @revision is :corrected(_, none))
}

// Such a write is acknowledged, and adds nothing.
pub fn Update.is_in_effect(self, history: [Revision]) -> Bool {
  claim result == @matches_end_of(history)

  newest = history.last() else return false
  if @revision is :recorded(measurement) {
    newest.measurement() == measurement
  } else {
    newest == @revision
  }
}

// Returns why a write can't be made, given its specimen's history.
pub fn Update.refusal(self, history: [Revision]) -> Refusal? {
  claim @is_answered_by(result, history)
  claim @adds_to(history) == (result is none and not @matches_end_of(history))

  // A record never changes a result, and nothing else makes up a specimen.
  claim if result is none
      and @revision is :recorded(measurement)
      and history.last() is some(newest) {
    newest.measurement() == measurement
  }

  claim if result is none and history.is_empty() { @revision is :recorded(_) }

  // A first result is accepted just if all of its name can be seen.
  claim if @revision is :recorded(_) and history.is_empty() {
    (result is none) == is_visible(@specimen)
  }

  // A change that was made before isn't made again, and the refusal says which revision it was.
  spec is_old_change =
    @revision is not :recorded(_) and history.has(@revision) and history.last() != @revision
  claim (result is some(:repeats(_))) == is_old_change
  claim if result is some(:repeats(number)) { history.get(number - 1) == @revision }

  // Only a correction with a reason brings a withdrawn result back.
  spec is_withdrawn = history.last() is some(:withdrawn(_))
  claim if is_withdrawn and result is none { @revision is :corrected(_, some(_)) | :withdrawn(_) }

  // Otherwise a stored result can be corrected or withdrawn, whatever its name. It can also be
  // repeated, by someone who missed the acknowledgment.
  claim if not history.is_empty() and not is_old_change {
    (if @revision is :corrected(_, some(_)) | :withdrawn(_) { result is none })
      and (if @revision is :corrected(_, none) and not is_withdrawn { result is none })
  }

  claim if @is_in_effect(history) { result is none }

  if @is_in_effect(history) { return none }
  match (@revision, history.last()) {
    (:recorded(_), none) => first_invisible(@specimen).map(c => Refusal.invisible(c))
    (:withdrawn(_), none) => :nothing_to_withdraw
    (_, none) => :not_recorded
    (:recorded(_), some(:withdrawn(_))) => :withdrawn
    (:recorded(_), _) => :already_recorded
    _ if history.find(@revision) is some(i) => :repeats(i + 1)
    (:corrected(_, none), some(:withdrawn(_))) => :withdrawn
    else => none
  }
}

pub fn Refusal.message(self, specimen: Str) -> Text {
  match self {
    :already_recorded => "{specimen} already has a different result (use correct to change it)"
    :not_recorded => "{specimen} has no result to correct (use record to add one)"
    :invisible(c) => "the name has an invisible character, U+{Int(c).hex(4).upper_ascii()}"
    :repeats(number) => "{specimen} already had that change, as revision {number} (give a new reason to make it again)"
    :nothing_to_withdraw => "{specimen} has no result to withdraw"
    :withdrawn => "{specimen} was withdrawn (use correct with a reason to bring it back)"
    :nothing_to_rename => "{specimen} has no result to rename"
    :name_taken => "{specimen} already has a result"
  }
}
