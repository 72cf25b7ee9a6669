// A Bloom filter of a run's specimens. A record has to check that its specimen is new, and this
// saves it from reading a block of every run. Filters are saved, so the hashing mustn't change.
import xxh

// Each specimen sets four bits of one word. With four specimens to a word, about one absent
// specimen in 200 gets through.
const specimens_per_word = 4

pub data Filter { words: List<u64> } where words.size > 0

pub fn Filter.new(capacity: Size) -> Filter {
  Filter { words: List.filled(capacity / specimens_per_word + 1, u64(0)) }
}

// Returns which word stands for the specimen, and which of its bits.
fn place(specimen: Str, word_count: Size) -> (Int, u64) {
  require word_count > 0
  claim 0 <= result.0 < word_count

  hash = xxh.xxh64(specimen)
  var bits: u64 = 0
  for i in 0..4 { bits |= u64(1) << ((hash >> (6 * i)) & 63) }
  (Int((hash >> 24) % u64(word_count)), bits)
}

pub fn Filter.may_have(self, specimen: Str) -> Bool {
  (word, bits) = place(specimen, @words.size)
  (@words[word] & bits) == bits
}

pub fn Filter.add(edit self, specimen: Str) {
  // The filter never hides a specimen that was added, now or earlier.
  claim @may_have(specimen)
  claim every other: Text {
    if (old self).may_have(other) { @may_have(other) }
  }

  (word, bits) = place(specimen, @words.size)
  @words[word] |= bits
}
