// Finds the groups among records that are in memory, and shuffles whole groups. Apart from `bytes`,
// each `[u8]` here is an array of words or a hash table, or room for some. `starts` says where each
// record starts, and then where the last one ends.
part proofs/arranging, proofs/numbering

import random
import ./field { Field, MissingField }
import ./lines { Span, bounds, lists_bounds, starts_of }
import ./quotes
import ./value { Value, value_of }
import ./word_arrays { set_word, word, word_size, words }

// Keys are looked up this many at a time, so that their waits for memory overlap.
const stride = 64

// A key as the table holds it. One of up to 15 bytes is there whole, under a top byte that's 1 more
// than its size. A longer one has its field's span, and then its hash under the top byte
// `long_key`. So does a CSV key that has a quote, since its bytes may not be side by side. A free
// slot is all zeros.
data Entry { low: u64, high: u64 }

const entry_size = 16
const long_key: u64 = 0xff << 56

// Multiplying by it spreads a hash's bits.
const spreader: u64 = 0x9e37_79b9_7f4a_7c15

// The scratch space for many records that come more than eight to a group, on average.
pub fn min_space(records: Size) -> Int { 10 * records }

// The scratch space for any records.
pub fn max_space(records: Size) -> Int { word_size * records + entry_size * max_slots(records) }

fn max_slots(records: Size) -> Int { records + records / 4 + 1 }

// The groups of the first `numbered` records. Its scratch space is only lent to it. That has a word
// for each record, which is the slot of its key, and then a hash table of `slots` entries.
pub type Groups {
  pub readonly records: Size,
  pub readonly by: Field,
  salt: u64,
  numbered: Size = 0,
  count: Size = 0,
  slots: Size,
}

// `salt` only decides where keys fall among the slots, and doesn't affect the order.
pub fn Groups.new(records: Size, by: Field, salt: u64) -> Groups {
  Groups { records, by, salt, slots: records / 4 }
}

// `scratch` has a slot for each numbered record, where a search for its key ends.
pub spec fn Groups.describes(self, bytes: [u8], scratch: [u8]) -> Bool {
  table_start = word_size * @records
  table_start <= scratch.size and @has_slots(bytes, scratch[..table_start], scratch[table_start..])
}

spec fn Groups.has_slots(self, bytes: [u8], slot_of: [u8], table: [u8]) -> Bool {
  if @numbered == 0 { return true }
  if @numbered > words(slot_of).size or entry_size * @slots > table.size { return false }
  entries = entries_of(table[..entry_size * @slots])
  is_numbering(entries, words(slot_of)[..@numbered], bytes, @by, @salt)
}

// It still does, once more bytes have been read and more space has been added.
pub proof fn still_describes(
  groups: Groups,
  bytes: [u8],
  more_bytes: [u8],
  scratch: [u8],
  more_scratch: [u8],
) {
  require bytes.is_prefix_of(more_bytes), scratch.is_prefix_of(more_scratch)
  require groups.describes(bytes, scratch)
  claim groups.describes(more_bytes, more_scratch)

  if groups.numbered > 0 {
    table_start = word_size * groups.records
    table = scratch[table_start..][..entry_size * groups.slots]
    slots = words(scratch[..table_start])[..groups.numbered]
    numbering_stays(entries_of(table), slots, more_bytes, bytes.size, groups.by, groups.salt)
  }
}

// Goes on until `end` records are numbered, or returns false if that takes `max_space`.
pub simd fn Groups.number(
  edit self,
  bytes: [u8],
  starts: [u8],
  end: Size,
  edit scratch: [u8],
) -> Bool {
  proved require lists_bounds(words(starts), end, @by.format.blanked(bytes))
    and @describes(bytes, scratch)
  claim if succeeds { @describes(bytes, scratch) }
  claim @records == old @records and @by == old @by
  claim never allocates

  (by, salt) = (@by, @salt)
  var entries = [Entry { low: 0, high: 0 }; stride], homes = [0; stride]
  scratch.edit_split(word_size * @records, (slot_of, table) => {
    while @numbered < end {
      invariant @records == old @records and @by == by and @salt == salt
      invariant @has_slots(bytes, slot_of, table)

      if @count + stride > @slots / 2 and @slots < max_slots(@records) {
        if table.size < entry_size * max_slots(@records) { return false }
        self = Groups { records: @records, by, salt, slots: max_slots(@records) }
      }

      (first, slots) = (@numbered, @slots)
      if first == 0 { table[..entry_size * slots].fill(0) }

      size = min(end - first, stride)
      by.specialize(known => {
        for k in 0..size {
          invariant every j in 0..k {
            key_of(bytes, first + j, by) is some(key)
              and entries[j].holds(key, bytes, by, salt) == true
          }

          key = known.find_among(bytes, word_arrays.record(starts, first + k))
            else fail MissingField { line: first + k + 1, field: by.number }
          entries[k] = Entry.of(bytes, key, known, salt)
        }
      })

      for k in 0..size {
        homes[k] = entries[k].home(salt, slots)
        table.prefetch(entry_size * homes[k])
        table.prefetch(entry_size * homes[k] + entry_size - 1)
      }

      @count += @look_up(
        bytes,
        entries[..size],
        homes,
        edit table[..entry_size * slots],
        edit slot_of,
      )
      @numbered += size
    }

    true
  })
}

// Sets `slot_of` for the next records, which have these entries, and returns how many were new.
fn Groups.look_up(
  self,
  bytes: [u8],
  entries: [Entry],
  homes: [Int],
  edit table: [u8],
  edit slot_of: [u8],
) -> Size {
  spec first = @numbered
  spec by = @by
  spec salt = @salt
  proved require entries.size <= homes.size and table.size % entry_size == 0
  proved require first <= words(slot_of).size
    and first + entries.size < bounds(by.format.blanked(bytes)).size
  proved require is_numbering(entries_of(table), words(slot_of)[..first], bytes, by, salt)
  proved require every k in 0..entries.size {
    key_of(bytes, first + k, by) is some(key)
      and entries[k].holds(key, bytes, by, salt) == true
      and homes[k] == entries[k].home(salt, table.size / entry_size)
  }

  claim first + entries.size <= words(slot_of).size
  claim is_numbering(entries_of(table), words(slot_of)[..first + entries.size], bytes, by, salt)

  var added: Size = 0
  for k, entry in entries {
    invariant first + k <= words(slot_of).size

    // A slot is never changed once it's filled, so each earlier search would still end where it
    // did.
    invariant is_numbering(entries_of(table), words(slot_of)[..first + k], bytes, by, salt)

    spec key = key_of(bytes, first + k, by) else []
    spec before = entries_of(table)
    spec slots = words(slot_of)[..first + k]
    proof same_home(entry, key, bytes, by, salt, before.size)

    // Some slot is always free, so each search ends.
    var slot = homes[k]
    loop {
      invariant entries_of(table) == before
        and has_passed(before, homes[k], slot, key, bytes, by, salt)

      found = entry_at(table, slot)
      if found.has_same_key(entry, bytes, @by) { break }
      if found.high == 0 {
        set_entry(edit table, slot, entry)
        added += 1
        break
      }

      slot = if entry_size * (slot + 1) == table.size { 0 } else { slot + 1 }
    }

    proof one_more_record(before, entries_of(table), slots, slot, key, bytes, by, salt)
    set_word(edit slot_of, @numbered + k, u32(slot))
    prove words(slot_of)[..first + k + 1] == slots + [slot]
  }

  added
}

inline fn entry_at(table: [u8], slot: Int) -> Entry {
  claim 0 <= slot < entries_of(table).size and result == entries_of(table)[slot]

  Entry { low: table.load_le64(entry_size * slot), high: table.load_le64(entry_size * slot + 8) }
}

inline fn set_entry(edit table: [u8], slot: Int, entry: Entry) {
  claim entries_of(table) == entries_of(old table).with_item_at(slot, entry)

  table.store_le64(entry_size * slot, entry.low)
  table.store_le64(entry_size * slot + 8, entry.high)
}

inline fn Entry.of(bytes: [u8], span: Span, by: Field, salt: u64) -> Entry {
  claim span.start <= span.end <= bytes.size
  claim result.holds(value_of(bytes[span.start..span.end], by.format), bytes, by, salt) == true

  key = by.text_among(bytes, span)
  proof if span.start <= span.end <= bytes.size {
    value.keeps_quotes(Value { text: bytes[key.start..key.end], is_quoted: key != span })
  }

  if by.format is :csv(_) and key.of(bytes).has('"') {
    hash = bytewise_hash(Value.of(span.of(bytes), by.format), salt)
    return Entry { low: span.bits(), high: long_key | hash }
  }

  if key.size() >= entry_size {
    return Entry { low: span.bits(), high: long_key | long_hash(key.of(bytes), salt) }
  }

  (low, high) = field.short_key(bytes, key.start, key.size())
  Entry { low, high: high | (u64(key.size() + 1) << 56) }
}

fn bytewise_hash(take key: Value, salt: u64) -> u64 {
  claim result == folded((old key).bytes(), salt)

  var hash = salt
  loop {
    invariant folded(key.bytes(), hash) == folded((old key).bytes(), salt)

    byte = key.next() else return hash
    hash = mix(hash ^ u64(byte), spreader)
  }
}

fn long_hash(key: [u8], salt: u64) -> u64 {
  require key.size >= 16
  claim never panics

  var hash = salt.rotate_left(32) +% u64(key.size)
  for start in 0..key.size by 16 {
    at = min(start, key.size - 16)
    hash = mix(salt ^ key.load_le64(at), hash ^ key.load_le64(at + 8))
  }

  hash
}

inline fn Entry.has_same_key(self, other: Entry, bytes: [u8], by: Field) -> Bool {
  claim result == @agrees_with(other, bytes, by)

  if @high != other.high { return false }
  if @high < long_key { return @low == other.low }
  value.are_equal(Span.from_bits(@low).of(bytes), Span.from_bits(other.low).of(bytes), by.format)
}

// The slot at which the search for it begins.
inline fn Entry.home(self, salt: u64, slots: Size) -> Int {
  key_start = if @high < long_key { @low } else { 0 }
  hash = mix(salt ^ key_start, salt.rotate_left(32) ^ @high) *% spreader
  Int(hash.mul_high(u64(slots)))
}

inline fn mix(a: u64, b: u64) -> u64 { (a *% b) ^ a.mul_high(b) }

// The records that start at these places have each key's side by side, and in their old order.
pub spec fn keeps_groups(bytes: [u8], order: [Int], by: Field) -> Bool {
  every later in 0..order.size {
    every earlier in 0..later {
      if key_at(bytes, order[earlier], by) == key_at(bytes, order[later], by) {
        order[earlier] < order[later]
          and key_at(bytes, order[later - 1], by) == key_at(bytes, order[later], by)
      }
    }
  }
}

pub spec fn key_at(bytes: [u8], start: Int, by: Field) -> [u8]? {
  opaque
  by.key_in(lines.record_at(bytes, start, by.format))
}

// Makes an array of the records' starts, with their groups in a random order, and each group's
// records in their old order. Returns where that is in `scratch`.
pub fn Groups.shuffle(
  self,
  _bytes: [u8],
  starts: [u8],
  edit rng: random.Rng,
  edit scratch: [u8],
) -> Size {
  spec blanked = @by.format.blanked(_bytes)
  require @numbered == @records
  proved require lists_bounds(words(starts), @records, blanked) and @describes(_bytes, scratch)
  claim result + word_size * @records <= scratch.size
  claim is_permutation(words(scratch[result..result + word_size * @records]), starts_of(blanked))
  claim keeps_groups(_bytes, words(scratch[result..result + word_size * @records]), @by)
  claim never allocates

  // Nothing needs these draws, but saved seeds depend on their being made.
  _ = field.new_salt(edit rng)

  table_size = word_size * @records
  spec slots = words(scratch[..table_size])
  proof if @records > 0 {
    slots_are_keys(
      entries_of(scratch[table_size..][..entry_size * @slots]),
      slots,
      _bytes,
      @by,
      @salt,
    )
  }

  scratch.edit_split(table_size, (slot_of, rest) => rest.edit_split(table_size, (order, spare) => {
    spare[..word_size * (@count + @slots)].edit_split(word_size * @count, (group_order, next) => {
      _numbers = shuffle_by_slot(starts, slot_of, edit rng, edit group_order, edit next, edit order)
      proof starts_keep_groups(words(order), _numbers, slots, _bytes, @by)
    })
  }))

  table_size
}

// Puts the records' starts in `order`, and for proofs, returns their numbers in that order.
fn shuffle_by_slot(
  starts: [u8],
  slot_of: [u8],
  edit rng: random.Rng,
  edit room: [u8],
  edit next: [u8],
  edit order: [u8],
) -> ProofOnly<List<Int>> {
  require order.size == slot_of.size, slot_of.size <= starts.size
  claim is_permutation(result, range_list(0, words(slot_of).size))
  claim keeps_slots(result, words(slot_of))
  claim picks(words(order), words(starts), result)

  count = measure(slot_of, edit room, edit next)
  edit group_order = room[..word_size * count]
  word_arrays.shuffle_words(edit group_order, edit rng)
  proof arranged_is_a_shuffle(words(slot_of), words(group_order))
  proof arranged_keeps_slots(words(slot_of), words(group_order))
  arrange(starts, slot_of, group_order, edit next, edit order)
  proof_only(arranged(words(slot_of), words(group_order)))
}

// Counts each slot's records, lists the slots in the order that they first appear, and returns how
// many those are.
fn measure(slot_of: [u8], edit group_order: [u8], edit sizes: [u8]) -> Size {
  claim word_size * result <= group_order.size
  claim lists_slots(words(group_order[..word_size * result]), words(slot_of))
  claim has_sizes(words(sizes), words(slot_of))

  sizes.fill(0)
  var count: Size = 0
  spec slots = words(slot_of)
  for at in 0..slot_of.size / word_size {
    invariant lists_slots(words(group_order)[..count], slots[..at])
    invariant has_sizes(words(sizes), slots[..at])

    slot = word(slot_of, at)
    spec listed = words(group_order)[..count]
    if advance(edit sizes, slot) == 0 {
      set_word(edit group_order, count, slot)
      count += 1
      prove words(group_order)[..count] == listed + [Int(slot)]
    }
  }

  count
}

// This is a counting sort. In `next`, each group's size is replaced with where its next record
// goes.
fn arrange(starts: [u8], slot_of: [u8], group_order: [u8], edit next: [u8], edit order: [u8]) {
  spec slots = words(slot_of)
  spec listed = words(group_order)
  proved require order.size == slot_of.size and slot_of.size <= starts.size
  proved require lists_slots(listed, slots) and has_sizes(words(next), slots)
  claim picks(words(order), words(starts), arranged(slots, listed))

  var start: u32 = 0
  for at in 0..group_order.size / word_size {
    invariant start == arranged(slots, listed[..at]).size
    invariant every g in 0..listed.size {
      listed[g] < words(next).size
        and words(next)[listed[g]]
          == if g < at { arranged(slots, listed[..g]).size } else { slots.count_of(listed[g]) }
    }

    slot = word(group_order, at)
    size = word(next, slot)
    set_word(edit next, slot, start)
    start += size
  }

  spec numbers = arranged(slots, listed)
  proof arranged_is_a_shuffle(slots, listed)
  for at in 0..order.size / word_size {
    invariant every g in 0..listed.size {
      listed[g] < words(next).size
        and words(next)[listed[g]]
          == arranged(slots, listed[..g]).size + slots[..at].count_of(listed[g])
    }

    invariant every place in 0..numbers.size {
      if numbers[place] < at { words(order)[place] == words(starts)[numbers[place]] }
    }

    spec group = listed.find(slots[at]) else 0
    proof place_in_arranged(slots, listed, group, at)
    set_word(edit order, advance(edit next, word(slot_of, at)), word(starts, at))
  }
}

// Adds 1 to a word, and returns what it was.
inline fn advance(edit table: [u8], at: Size) -> u32 {
  before = word(table, at)
  set_word(edit table, at, before + 1)
  before
}
