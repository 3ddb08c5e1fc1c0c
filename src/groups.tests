import random
import siphash
import ./lines { Span }

const salt = [u8(7); 16]

data Groups { of_record: List<u32>, count: Size }

// An earlier batch may have left anything in the room for a table.
fn stale_bytes(size: Size) -> List<u8> { List.filled(size, u8(0xa5)) }

// A table of where each of these is, once they're joined.
fn spans_of(texts: [Text]) -> List<u8> {
  var spans = stale_bytes(span_size * texts.size), start = 0
  for at, text in texts {
    set_span(edit spans, at, Span { start: u32(start), end: u32(start + text.size) })
    start += text.size
  }

  spans
}

fn groups_of(keys: [Text]) -> Groups {
  var group_of = stale_bytes(word_size * keys.size), scratch = stale_bytes(20 * keys.size)
  count = number_groups(keys.join(""), spans_of(keys), salt, edit group_of, edit scratch)
  Groups { of_record: List.filled_by(keys.size, at => word(group_of, at)), count }
}

expect groups_of([]) == Groups { of_record: [], count: 0 }

expect groups_of(["b", "", "ab", "b", "", "a"])
  == Groups { of_record: [0, 1, 2, 0, 1, 3], count: 4 }

test "groups are numbered as a Map would number them" (numbers: List<u8>) {
  keys = numbers.map(number => "{number % 20}")
  var seen = Map<Text, u32>()
  of_record = keys.map(key => seen.get_or_insert(key, u32(seen.size)))
  expect groups_of(keys) == Groups { of_record, count: seen.size }
}

test "two keys with the same hash are still two groups" {
  var seen = Map<u32, Text>()
  for number in 0..1_000_000 {
    key = "{number}"
    hash = u32.wrap(siphash.siphash13(salt, 0, key))
    if seen.get(hash) is some(twin) {
      expect groups_of([twin, key, twin, key]).of_record == [0, 1, 0, 1]
      return
    }

    seen[hash] = key
  }

  panic("no two keys had the same hash")
}

test "shuffling groups is shuffling a list of lists" (numbers: List<u8>, seed: u64) {
  lines = List.filled_by(numbers.size, at => "{numbers[at] % 6},{at}\n")
  bytes = lines.join("")
  var records = spans_of(lines), scratch = stale_bytes((bytes_per_record - span_size) * lines.size)
  var rng = random.new(seed), plain_rng = random.new(seed)
  shuffle(bytes, edit records, Field { number: 1, separator: ',' }, edit rng, edit scratch)

  var lists = lines.group_by(line => line[0]).values()
  _ = field.new_salt(edit plain_rng)
  plain_rng.shuffle(edit lists)
  expect List.filled_by(lines.size, at => span(records, at).of(bytes).utf8_lossy())
    == lists.flatten()
}
