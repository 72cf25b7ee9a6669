// What a specimen's name and a write's reason may be made of.
import unicode

// A name is one printable word, so that it can't pass for several columns or lines of a listing.
pub type Specimen = Text where is_word(it), "has to be one word of printable characters"

fn is_word(text: Str) -> Bool {
  not text.is_empty() and text.chars.all(c => not c.is_space() and not c.is_unsafe_to_print())
}

// Returns the words with single spaces between them, or none unless they're one or more printable
// words with something to see in them.
pub fn reason_of(words: [Str]) -> Text? {
  if not words.all(is_word) { return none }
  if words.all(word => word.chars.all(c => unicode.is_default_ignorable(c))) { return none }
  words.join(" ")
}

// Unicode's default ignorable code points, which don't show when a name is printed.
spec fn is_invisible(c: Char) -> Bool {
  Int(c) is 0xad | 0x34f | 0x61c | 0x115f..=0x1160 | 0x17b4..=0x17b5 | 0x180b..=0x180f
    | 0x200b..=0x200f | 0x202a..=0x202e | 0x2060..=0x206f | 0x3164 | 0xfe00..=0xfe0f | 0xfeff
    | 0xffa0 | 0xfff0..=0xfff8 | 0x1bca0..=0x1bca3 | 0x1d173..=0x1d17a | 0xe0000..=0xe0fff
}

pub spec fn is_visible(name: Str) -> Bool {
  every c in name.char_list() { not is_invisible(c) }
}

pub fn first_invisible(name: Str) -> Char? {
  claim (result is none) == is_visible(name)

  name.chars.first_where(c => unicode.is_default_ignorable(c))
}
