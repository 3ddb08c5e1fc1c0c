import random
import siphash
import system { FakeDisk }
import ./plain_csv

with Fs, Disk, FileInfo, FileControl = FakeDisk.new()

fn check(sizes: [Int], seed: u64, piles: PileCount) {
  var rng = random.new(seed), bytes = List<u8>(), starts = List.filled(word_arrays.word_size, u8(0))
  keys = Keys {
    by: Field { number: 2, format: :lines(',') },
    salt: field.new_salt(edit rng),
    piles,
  }

  for size in sizes {
    key = rng.bytes(size).map(byte => if byte is ',' | '\n' { 0 } else { byte })
    bytes.extend(concat(["x,", key, ["\n", "\r\n", ",y\n"][rng.below(3)]]))
    starts.put_le32(u32(bytes.size))
  }

  var chosen = List.filled(sizes.size, u8(255))
  expect keys.choose_piles(bytes, starts, edit chosen) is none
  for at, pile in chosen {
    expect keys.pile_of(:held(word_arrays.record(starts, at).of(bytes))) == pile
  }
}

test "keys get the same piles side by side as one at a time" (
  sizes: List<u8>,
  seed: u64,
  piles: PileCount,
) {
  check(sizes.map(size => Int(size % 80)), seed, piles)
}

test "keys of every length get the same piles over several strides as one at a time" {
  longest = each(7, 8, 16, 80)
  check(List.filled_by(300, at => at % (longest + 1)), 1, 128)
}

test "CSV keys get the piles that their values would get in plain lines" (seed: u64) {
  var rng = random.new(seed), bytes = List<u8>(), starts = List.filled(word_arrays.word_size, u8(0))
  by = Field { number: 1, format: :csv(',') }
  keys = Keys { by, salt: field.new_salt(edit rng), piles: 128 }
  values = List.filled_by(100, _ => plain_csv.any_value(1 << rng.below(8), edit rng))
  for key in values {
    bytes.extend(plain_csv.row_of([key], edit rng))
    starts.put_le32(u32(bytes.size))
  }

  var chosen = List.filled(values.size, u8(255))
  expect keys.choose_piles(bytes, starts, edit chosen) is none
  expect chosen == values.map(key => pile_for(siphash.siphash13(keys.salt, 0, key), 128))
}

// About one hash in 2^57 has a draw that's rejected, so no generated key ever does. This one's
// first draw is 0, since it makes the generator's second word 0.
const hash_that_draws_0 = u64(0) -% (u64(0x9e37_79b9_7f4a_7c15) *% 2)

test "a draw that would favor a pile is rejected" {
  var rng = random.new(hash_that_draws_0), piles = [u8(255); stride]
  expect rng.next() == 0

  count = each(3, 24, 100, 127)
  choose_by_hashes([hash_that_draws_0; stride], count, edit piles)
  from_second_draw = rng.below(count)
  expect from_second_draw != 0 and piles.all(pile => pile == from_second_draw)
}
