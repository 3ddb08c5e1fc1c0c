// Why two records get the same slot in the hash table just if they have the same key.
part of groups

spec fn entries_of(table: [u8]) -> [Entry] {
  opaque

  claim result.size == table.size / entry_size
  claim every at in 0..result.size {
    result[at].low == table.load_le64(entry_size * at)
      and result[at].high == table.load_le64(entry_size * at + 8)
  }

  range_list(0, table.size / entry_size).map(at => Entry {
    low: table.load_le64(entry_size * at),
    high: table.load_le64(entry_size * at + 8),
  })
}

// The key of the record with this number.
spec fn key_of(bytes: [u8], number: Int, by: Field) -> [u8]? {
  opaque
  all = bounds(by.format.blanked(bytes))
  if 0 <= number < all.size - 1 { by.key_in(bytes[all[number]..all[number + 1]]) } else { none }
}

spec fn is_short(key: [u8], by: Field) -> Bool {
  key.size < entry_size and not (by.format is :csv(_) and key.has('"'))
}

spec fn folded(key: [u8], hash: u64) -> u64 {
  first = key.first() else return hash
  folded(key[1..], mix(hash ^ u64(first), spreader))
}

// What any entry for this key has, which leaves out where a long one is.
spec fn signature(key: [u8], by: Field, salt: u64) -> Entry {
  opaque

  claim result.high != 0 and (result.high < long_key) == is_short(key, by)
  claim result.high < long_key or result.low == 0

  if by.format is :csv(_) and key.has('"') {
    return Entry { low: 0, high: long_key | folded(key, salt) }
  }

  if key.size >= 1 << 32 { return Entry { low: 0, high: long_key } }
  if key.size >= entry_size {
    return Entry { low: 0, high: long_key | long_hash(key, salt) }
  }

  (low, high) = field.as_words(key)
  Entry { low, high: high | (u64(key.size + 1) << 56) }
}

spec fn Entry.long_key_in(self, bytes: [u8], by: Field) -> [u8]? {
  span = Span.from_bits(@low)
  if span.start <= span.end <= bytes.size {
    value_of(bytes[span.start..span.end], by.format)
  } else {
    none
  }
}

// This is none if it can't be told from these bytes.
spec fn Entry.holds(self, key: [u8], bytes: [u8], by: Field, salt: u64) -> Bool? {
  wanted = signature(key, by, salt)
  if @high != wanted.high { return false }
  if @high < long_key { return @low == wanted.low }
  (try @long_key_in(bytes, by)) == key
}

spec fn Entry.agrees_with(self, other: Entry, bytes: [u8], by: Field) -> Bool? {
  if @high != other.high { return false }
  if @high < long_key { return @low == other.low }
  (try @long_key_in(bytes, by)) == try other.long_key_in(bytes, by)
}

// Each slot from `home` until `slot`, going round the table's end, has some other key.
spec fn has_passed(
  table: [Entry],
  home: Int,
  slot: Int,
  key: [u8],
  bytes: [u8],
  by: Field,
  salt: u64,
) -> Bool {
  every at in 0..table.size {
    if (if home <= slot { home <= at < slot } else { at >= home or at < slot }) {
      table[at].high != 0 and table[at].holds(key, bytes, by, salt) == false
    }
  }
}

spec fn home_of(key: [u8], by: Field, salt: u64, slots: Int) -> Int {
  opaque
  if 0 <= slots <= 1 << 56 { signature(key, by, salt).home(salt, slots) } else { 0 }
}

spec fn is_found(table: [Entry], slot: Int, key: [u8], bytes: [u8], by: Field, salt: u64) -> Bool {
  opaque
  0 <= slot < table.size
    and table[slot].holds(key, bytes, by, salt) == true
    and has_passed(table, home_of(key, by, salt, table.size), slot, key, bytes, by, salt)
}

spec fn is_numbering(table: [Entry], slots: [Int], bytes: [u8], by: Field, salt: u64) -> Bool {
  every number in 0..slots.size {
    key_of(bytes, number, by) is some(key) and is_found(table, slots[number], key, bytes, by, salt)
  }
}

proof fn same_home(entry: Entry, key: [u8], bytes: [u8], by: Field, salt: u64, slots: Size) {
  require entry.holds(key, bytes, by, salt) == true
  claim entry.home(salt, slots) == home_of(key, by, salt, slots)
}

proof fn short_keys_differ(first: [u8], second: [u8], by: Field, salt: u64) {
  require is_short(first, by), is_short(second, by)
  require signature(first, by, salt) == signature(second, by, salt)
  claim first == second

  a = first + repeated_byte(0, 16)
  b = second + repeated_byte(0, 16)
  prove a.load_le64(8) < 1 << 56 and b.load_le64(8) < 1 << 56
  prove first.size == second.size and a.load_le64(8) == b.load_le64(8)
}

proof fn same_slot_same_key(
  table: [Entry],
  slot: Int,
  key: [u8],
  other_slot: Int,
  other_key: [u8],
  bytes: [u8],
  by: Field,
  salt: u64,
) {
  require is_found(table, slot, key, bytes, by, salt)
  require is_found(table, other_slot, other_key, bytes, by, salt)
  claim (slot == other_slot) == (key == other_key)

  if slot == other_slot and is_short(key, by) { short_keys_differ(key, other_key, by, salt) }
}

spec fn follow_keys(slots: [Int], bytes: [u8], by: Field) -> Bool {
  every j in 0..slots.size {
    every i in 0..slots.size {
      (slots[i] == slots[j]) == (key_of(bytes, i, by) == key_of(bytes, j, by))
    }
  }
}

proof fn slots_are_keys(table: [Entry], slots: [Int], bytes: [u8], by: Field, salt: u64) {
  require is_numbering(table, slots, bytes, by, salt)
  claim follow_keys(slots, bytes, by)

  prove every j in 0..slots.size {
    every i in 0..slots.size {
      (slots[i] == slots[j]) == (key_of(bytes, i, by) == key_of(bytes, j, by))
    }
  } by {
    (key, other) = (key_of(bytes, i, by) else [], key_of(bytes, j, by) else [])
    same_slot_same_key(table, slots[i], key, slots[j], other, bytes, by, salt)
  }
}

// A search has ended at `slot`, and has filled it if it was free.
proof fn one_more_record(
  before: [Entry],
  table: [Entry],
  slots: [Int],
  slot: Int,
  key: [u8],
  bytes: [u8],
  by: Field,
  salt: u64,
) {
  require is_numbering(before, slots, bytes, by, salt), key_of(bytes, slots.size, by) == key
  require table.size == before.size, 0 <= slot < table.size
  require every at in 0..table.size { table[at] == before[at] or before[at].high == 0 }
  require has_passed(before, home_of(key, by, salt, table.size), slot, key, bytes, by, salt)
  require table[slot].holds(key, bytes, by, salt) == true
  claim is_numbering(table, slots + [slot], bytes, by, salt)
}

proof fn numbering_stays(
  table: [Entry],
  slots: [Int],
  bytes: [u8],
  size: Int,
  by: Field,
  salt: u64,
) {
  require 0 <= size <= bytes.size, is_numbering(table, slots, bytes[..size], by, salt)
  claim is_numbering(table, slots, bytes, by, salt)

  quotes.divides(by.format, :ready, bytes, size)
  lines.bounds_stay(by.format.blanked(bytes), size)
  prove every number in 0..slots.size {
    key_of(bytes, number, by) is some(key) and is_found(table, slots[number], key, bytes, by, salt)
  } by {
    found_stays(table, slots[number], key_of(bytes, number, by) else [], bytes, size, by, salt)
  }
}

proof fn found_stays(
  table: [Entry],
  slot: Int,
  key: [u8],
  bytes: [u8],
  size: Int,
  by: Field,
  salt: u64,
) {
  require 0 <= size <= bytes.size, is_found(table, slot, key, bytes[..size], by, salt)
  claim is_found(table, slot, key, bytes, by, salt)

  unfold is_found(table, slot, key, bytes[..size], by, salt)
}

proof fn starts_keep_groups(order: [Int], numbers: [Int], slots: [Int], bytes: [u8], by: Field) {
  require slots.size == starts_of(by.format.blanked(bytes)).size, follow_keys(slots, bytes, by)
  require is_permutation(numbers, range_list(0, slots.size)), keeps_slots(numbers, slots)
  require picks(order, starts_of(by.format.blanked(bytes)), numbers)
  claim is_permutation(order, starts_of(by.format.blanked(bytes)))
  claim keeps_groups(bytes, order, by)

  all = bounds(by.format.blanked(bytes))
  prove order == numbers.map(number => all.get(number) else 0)
  prove starts_of(by.format.blanked(bytes))
    == range_list(0, slots.size).map(number => all.get(number) else 0)
  lines.bounds_are_records(by.format.blanked(bytes))
  prove every at in 0..order.size {
    key_at(bytes, order[at], by) == key_of(bytes, numbers[at], by)
  } by {
    lines.record_is_at_its_start(bytes, all[numbers[at]], all[numbers[at] + 1], by.format)
  }
}
