// Chooses the pile for a key. There may be too many keys to remember their piles, so each key's
// hash seeds its own choice.
import masks
import random
import ./field { Field, Place }
import ./plan { PileCount }
import ./record { Record }
import ./value { Value }
import ./word_arrays

// The salt is new for each scatter, or keys that had shared a pile would share one again.
pub data Keys { by: Field, salt: [u8; 16], piles: PileCount }

// Returns none if the record lacks the field.
pub fn Keys.pile_of(self, record: Record) -> u8? {
  claim if succeeds and result is some(pile) { pile < @piles }

  @pile_of_key(record, try @by.find_in(record))
}

pub fn Keys.pile_of_key(self, record: Record, key: Place) -> u8 {
  pile_for(@by.hash(record, key, @salt), @piles)
}

// The library's choice rejects the draws that would favor some piles.
fn pile_for(hash: u64, count: PileCount) -> u8 {
  claim result < count

  var rng = random.new(hash)
  u8(rng.below(count))
}

// Keys are hashed this many at a time, in vectors of `lanes`.
const stride = 64
const lanes = 8
type Row = [u64; stride]

// A longer key is hashed by itself, since the other lanes would have to wait for it.
const max_short_key = 63

// Sets `piles` to what `pile_of` gives for each of the records that `starts` lists. Returns the
// position of the first that lacks the field, if any does.
pub simd fn Keys.choose_piles(self, bytes: [u8], starts: [u8], edit piles: [u8]) -> Size? {
  claim if succeeds and result is none {
    every pile in piles { pile < @piles }
  }

  @by.specialize(by => @choose_by(by, bytes, starts, edit piles))
}

inline fn Keys.choose_by(self, by: Field, bytes: [u8], starts: [u8], edit piles: [u8]) -> Size? {
  claim if succeeds and result is none {
    every pile in piles { pile < @piles }
  }

  var places = [u32(0); stride], sizes: Row = [0; stride], hashes: Row = [0; stride]
  var words = [[u64(0); stride]; max_short_key / 8 + 1]
  for first in 0..piles.size by stride {
    invariant every at in 0..first { piles[at] < @piles }

    size = min(piles.size - first, stride)
    var longest: Size = 0, unusual: u64 = 0
    for k in 0..size {
      found = by.find_among(bytes, word_arrays.record(starts, first + k)) else return first + k
      key = by.text_among(bytes, found)
      is_short = key.size() <= max_short_key and Int(key.start) + max_short_key < bytes.size
      if is_short
          and not (by.format is :csv(_) and Value.of(found.of(bytes), by.format).is_escaped()) {
        (places[k], sizes[k]) = (key.start, u64(key.size()))
        longest = max(longest, key.size())
      } else {
        unusual |= u64(1) << k
      }
    }

    if bytes.size > max_short_key {
      for at in 0..=longest / 8 {
        for k in 0..stride { words[at][k] = bytes.load_le64(Int(places[k]) + 8 * at) }
      }

      hash_all(words[..longest / 8 + 1], sizes, @salt, edit hashes)
    }

    choose_by_hashes(hashes, @piles, edit piles[first..first + size])
    while unusual != 0 {
      at = first + masks.first_set_bit(unusual)
      piles[at] = @pile_of(:held(word_arrays.record(starts, at).of(bytes))) else return at
      unusual = masks.clear_first_set_bit(unusual)
    }
  }

  none
}

simd fn choose_by_hashes(hashes: Row, count: PileCount, edit piles: [u8]) {
  require piles.size <= stride

  // Each pile is the library's choice, even where that rejects a draw.
  claim every k in 0..piles.size { piles[k] == pile_for(hashes[k], count) }

  var draws: Row = [0; stride]
  for k in 0..stride {
    var rng = random.new(hashes[k])
    draws[k] = rng.next()
  }

  // `below` scales its first draw in this way, and rejects it only if the remainder is small.
  for k in 0..piles.size {
    piles[k] = if draws[k] *% u64(count) >= u64(count) {
      u8(draws[k].mul_high(u64(count)))
    } else {
      pile_for(hashes[k], count)
    }
  }
}

// Does what `siphash.siphash13(salt, 0, key)` does, for many keys side by side. `words[at][k]` has
// the bytes of key `k` from `8 * at`, and anything past its end.
simd fn hash_all(words: [Row], sizes: Row, salt: [u8; 16], edit hashes: Row) {
  (low, high) = (salt.load_le64(0), salt.load_le64(8))
  start = sip_round(
    low ^ 0x736f_6d65_7073_6575,
    high ^ 0x646f_7261_6e64_6f6d,
    low ^ 0x6c79_6765_6e65_7261,
    high ^ 0x7465_6462_7974_6573,
  )

  for first in 0..stride by lanes {
    var a = [start.0; lanes], b = [start.1; lanes], c = [start.2; lanes], d = [start.3; lanes]
    for at in 0..words.size {
      for k in 0..lanes {
        (size, raw) = (sizes[first + k], words[at][first + k])

        // The last word has the bytes that are left over, and the size, counting the leading 0.
        last = (raw & ((u64(1) <<% Int((size & 7) * 8)) -% 1)) | ((size +% 8) <<% 56)
        word = if size >> 3 == u64(at) { last } else { raw }
        next = sip_round(a[k], b[k], c[k], d[k] ^ word)
        has_ended = size >> 3 < u64(at)
        a[k] = if has_ended { a[k] } else { next.0 ^ word }
        b[k] = if has_ended { b[k] } else { next.1 }
        c[k] = if has_ended { c[k] } else { next.2 }
        d[k] = if has_ended { d[k] } else { next.3 }
      }
    }

    for k in 0..lanes {
      x = sip_round(a[k], b[k], c[k] ^ 0xff, d[k])
      y = sip_round(x.0, x.1, x.2, x.3)
      z = sip_round(y.0, y.1, y.2, y.3)
      hashes[first + k] = z.0 ^ z.1 ^ z.2 ^ z.3
    }
  }
}

inline fn sip_round(a0: u64, b0: u64, c0: u64, d0: u64) -> (u64, u64, u64, u64) {
  (a1, c1) = (a0 +% b0, c0 +% d0)
  (b1, d1) = (b0.rotate_left(13) ^ a1, d0.rotate_left(16) ^ c1)
  (a2, c2) = (a1.rotate_left(32) +% d1, c1 +% b1)
  (a2, b1.rotate_left(17) ^ c2, c2.rotate_left(32), d1.rotate_left(21) ^ a2)
}
