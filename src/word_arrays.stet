// Arrays that are kept in plain bytes, so that one block of memory can hold records at one time and
// their index at another. Their items are words.
import random
import ./lines { Span }

pub const word_size = 4

pub inline fn word(array: [u8], at: Size) -> u32 {
  claim at < words(array).size and result == words(array)[at]

  array.load_le32(word_size * at)
}

pub spec fn words(array: [u8]) -> [Int] {
  opaque

  claim result.size == array.size / word_size
  claim every at in 0..result.size { result[at] == array.load_le32(word_size * at) }

  range_list(0, array.size / word_size).map(at => Int(array.load_le32(word_size * at)))
}

pub inline fn set_word(edit array: [u8], at: Size, value: u32) {
  claim words(array) == words(old array).with_item_at(at, value)

  array.store_le32(word_size * at, value)
}

// A record's span, from an array of words that has each one's start, and then the last one's end.
pub inline fn record(starts: [u8], at: Size) -> Span {
  claim at + 1 < words(starts).size
  claim result.start == words(starts)[at] and result.end == words(starts)[at + 1]

  Span.from_bits(starts.load_le64(word_size * at))
}

// It gives the order that `rng.shuffle` would give a list, which saved seeds depend on.
pub fn shuffle_words(edit array: [u8], edit rng: random.Rng) {
  claim never allocates
  claim is_permutation(words(array), words(old array))

  for at in reverse 1..array.size / word_size {
    other = rng.below(at + 1)
    (last, picked) = (word(array, at), word(array, other))
    set_word(edit array, at, picked)
    set_word(edit array, other, last)
  }
}

test "an array is shuffled as a list would be" (numbers: List<u32>, seed: u64) {
  var words = List.filled(word_size * numbers.size, u8(0))
  for at, number in numbers { set_word(edit words, at, number) }

  var list = copy numbers, list_rng = random.new(seed), words_rng = random.new(seed)
  list_rng.shuffle(edit list)
  shuffle_words(edit words, edit words_rng)
  for at, number in list { expect word(words, at) == number }
}
