// What the lab stores about a specimen, and the rule for which writes are accepted.
import bytes { Bytes }
import unicode

// A name is one printable word, so that it can't pass for several columns or lines of a listing.
pub type Specimen = Text where is_name(it), "has to be one word of printable characters"

fn is_name(text: Str) -> Bool {
  not text.is_empty() and text.chars.all(c => not c.is_space() and not c.is_unsafe_to_print())
}

// Unicode's default ignorable code points, which don't show when a name is printed.
spec fn is_invisible(c: Char) -> Bool {
  Int(c) is 0xad | 0x34f | 0x61c | 0x115f..=0x1160 | 0x17b4..=0x17b5 | 0x180b..=0x180f
    | 0x200b..=0x200f | 0x202a..=0x202e | 0x2060..=0x206f | 0x3164 | 0xfe00..=0xfe0f | 0xfeff
    | 0xffa0 | 0xfff0..=0xfff8 | 0x1bca0..=0x1bca3 | 0x1d173..=0x1d17a | 0xe0000..=0xe0fff
}

pub spec fn is_visible(name: Str) -> Bool {
  every c in name.char_list() { not is_invisible(c) }
}

fn first_invisible(name: Str) -> Char? {
  claim (result is none) == is_visible(name)

  name.chars.first_where(c => unicode.is_default_ignorable(c))
}

pub type Thousandths = Decimal(3)
pub type Reading = Thousandths where it >= 0, "can't be negative"

// Strength is in MPa, and stretch is in percent.
pub data Measurement { strength: Reading, stretch: Reading }

// The name is a plain Text, so that what was once stored stays readable if `is_name` gets stricter.
pub data Entry { specimen: Text, measurement: Measurement }
pub Entry is Bytes { is_saved = true }

pub fn Measurement.columns(self) -> Text {
  "{@strength.text().without_trailing_zeros()}\t{@stretch.text().without_trailing_zeros()}"
}

pub fn Entry.line(self) -> Text { "{@specimen}\t{@measurement.columns()}\n" }

pub table Action | past_tense: Str {
  record         | "recorded"
  correct        | "corrected"
}

pub data Write { action: Action, entry: Entry }

pub fn Write.new(action: Action, specimen: Specimen, strength: Reading, stretch: Reading) -> Write {
  Write { action, entry: Entry { specimen, measurement: Measurement { strength, stretch } } }
}

pub fn Write.acknowledgment(self) -> Text { "{@action.past_tense} {@entry.specimen}\n" }

pub type Refusal = already_recorded | not_recorded | invisible(Char)

// Returns why a write can't be made, given the result that its specimen has now.
pub fn Write.refusal(self, current: Measurement?) -> Refusal? {
  // Only a correction changes a result, and it never makes up a specimen.
  claim if result is none and current is some(held) and held != @entry.measurement {
    @action is :correct
  }

  claim if result is none and current is none { @action is :record }

  // A first result is accepted just if all of its name can be seen.
  claim if @action is :record and current is none {
    (result is none) == is_visible(@entry.specimen)
  }

  // Whatever its name, a stored result can be corrected. It can also be repeated, by someone who
  // missed the acknowledgment.
  claim if @action is :correct and current is not none { result is none }
  claim if current == @entry.measurement { result is none }

  match (@action, current) {
    (:record, some(held)) if held != @entry.measurement => :already_recorded
    (:record, none) if first_invisible(@entry.specimen) is some(c) => :invisible(c)
    (:correct, none) => :not_recorded
    else => none
  }
}

pub fn Refusal.message(self, specimen: Str) -> Text {
  match self {
    :already_recorded => "{specimen} already has a different result (use correct to change it)"
    :not_recorded => "{specimen} has no result to correct (use record to add one)"
    :invisible(c) => "the name has an invisible character, U+{Int(c).hex(4).upper_ascii()}"
  }
}

// A specimen's result once these writes have been tried in order, if it began as `first`.
pub spec fn after_writes(writes: [Write], specimen: Str, first: Measurement?) -> Measurement? {
  // Only a correction changes a result, and nothing takes one away.
  claim if first is not none { result is not none }
  claim if first is not none and result != first {
    any write in writes {
      write.action is :correct
        and write.entry.specimen == specimen
        and result == write.entry.measurement
    }
  }

  // No new specimen has an invisible character in its name.
  claim if first is none and result is not none { is_visible(specimen) }

  last = writes.last() else return first
  current = after_writes(writes[..writes.size - 1], specimen, first)
  if last.entry.specimen == specimen and last.refusal(current) is none {
    last.entry.measurement
  } else {
    current
  }
}
