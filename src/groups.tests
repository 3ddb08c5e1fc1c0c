import random
import siphash
import ./lines { Span }

const salt = [u8(7); 16]

fn groups_of(keys: [Text]) -> Groups {
  var bytes = "", spans = List<Span>()
  for key in keys {
    spans.push(Span { start: u32(bytes.size), end: u32(bytes.size + key.size) })
    bytes.add(key)
  }

  Groups.find(bytes, spans, salt)
}

expect groups_of([]) == Groups { of_record: [], count: 0 }

expect groups_of(["b", "", "ab", "b", "", "a"])
  == Groups { of_record: [0, 1, 2, 0, 1, 3], count: 4 }

test "groups are numbered as a Map would number them" (numbers: List<u8>) {
  keys = numbers.map(number => "{number % 20}")
  var seen = Map<Text, u32>()
  of_record = keys.map(key => seen.get_or_insert(key, u32(seen.size)))
  expect groups_of(keys) == Groups { of_record, count: seen.size }
}

test "two keys with the same hash are still two groups" {
  var seen = Map<u32, Text>()
  for number in 0..1_000_000 {
    key = "{number}"
    hash = u32.wrap(siphash.siphash13(salt, 0, key))
    if seen.get(hash) is some(twin) {
      expect groups_of([twin, key, twin, key]).of_record == [0, 1, 0, 1]
      return
    }

    seen[hash] = key
  }

  panic("no two keys had the same hash")
}

test "shuffling groups is shuffling a list of lists" (numbers: List<u8>, seed: u64) {
  groups = groups_of(numbers.map(number => "{number % 6}"))
  records = List.filled_by(numbers.size, at => Span { start: u32(at), end: u32(at + 1) })
  var rng = random.new(seed), plain_rng = random.new(seed)
  var lists = records.group_by(record => numbers[record.start] % 6).values()
  plain_rng.shuffle(edit lists)
  expect groups.shuffle(records, edit rng) == lists.flatten()
}
