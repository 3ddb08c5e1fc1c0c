import ./lines { Span }

const by = Field { number: 1, format: :lines(',') }
const salt: u64 = 0x243f_6a88_85a3_08d3

data Numbering { of_record: List<u32>, count: Size }

// An earlier batch may have left anything in the room for a table.
fn stale_bytes(size: Size) -> List<u8> { List.filled(size, u8(0xa5)) }

fn groups_of(keys: [Text]) -> Numbering {
  var starts = List.filled(word_size, u8(0)), text = ""
  for key in keys {
    text.add("{key}\n")
    starts.put_le32(u32(text.size))
  }

  var groups = Groups.new(keys.size, by, salt), scratch = stale_bytes(max_space(keys.size))
  expect groups.number(text, starts, keys.size, edit scratch)
  var seen = Map<u32, u32>()
  of_record = List.filled_by(keys.size, at => seen.get_or_insert(word(scratch, at), u32(seen.size)))
  Numbering { of_record, count: groups.count }
}

expect groups_of([]) == Numbering { of_record: [], count: 0 }

expect groups_of(["b", "", "ab", "b", "", "a"])
  == Numbering { of_record: [0, 1, 2, 0, 1, 3], count: 4 }

test "groups are numbered as a Map would number them" (numbers: List<u8>, padding: u8) {
  keys = numbers.map(number => "{"k".repeat(padding % 40)}{number % 20}")
  var seen = Map<Text, u32>()
  of_record = keys.map(key => seen.get_or_insert(key, u32(seen.size)))
  expect groups_of(keys) == Numbering { of_record, count: seen.size }
}

test "two keys with the same hash are still two groups" {
  prefix = "k".repeat(each(0, 6, 13, 14, 15, 30))
  var seen = Map<Int, Text>()
  for number in 10..100 {
    key = "{prefix}{number}"
    hash = Entry.of(key, Span { start: 0, end: u32(key.size) }, by, salt).home(salt, max_slots(4))
    if seen.get(hash) is some(twin) {
      expect groups_of([twin, key, twin, key]).of_record == [0, 1, 0, 1]
      return
    }

    seen[hash] = key
  }

  panic("no two keys had the same hash")
}

test "long keys are compared by their bytes, even if all of their hashes' bits agree" {
  bytes = "aaaaaaaaaaaaaaaaab"
  entries = List.filled_by(3, at => {
    Entry { low: Span { start: u32(at), end: u32(at + 16) }.bits(), high: long_key }
  })

  expect entries[0].has_same_key(entries[1], bytes, by)
  expect not entries[0].has_same_key(entries[2], bytes, by)
}

// Padding with zeros doesn't make two keys one.
expect groups_of(["", "\0", "a", "a\0"]).count == 4
