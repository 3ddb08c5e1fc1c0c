// Finds the groups among records that are in memory, and shuffles whole groups. Apart from `bytes`,
// each `[u8]` here is a table, or room for some. `starts` says where each record starts, and then
// where the last one ends.
import random
import ./field { Field, MissingField }
import ./lines { Span }
import ./tables { set_span, set_word, span, span_size, word, word_size }

// Keys are looked up this many at a time, so that their waits for memory overlap.
const stride = 64

// The scratch space for records that come four or more to a group, on average.
pub fn min_space(records: Size) -> Int { 10 * records }

// The scratch space for any records.
pub fn max_space(records: Size) -> Int { 20 * records }

// The groups of the first `numbered` records, numbered from 0 in the order that they first appear.
// Its scratch space is only lent to it. That has a word for each record, which is its group, then
// the spans of `capacity` keys, and then twice as many slots. A slot is a word, which is 1 more
// than a group, or 0 if it's free.
pub type Groups { records: Size, numbered: Size = 0, count: Size = 0, capacity: Size = 0 }

pub fn Groups.new(records: Size) -> Groups { Groups { records } }

// Goes on until `end` records are numbered, or returns false if that takes `max_space`. `salt` only
// decides where keys fall among the slots, and doesn't affect the result.
pub simd fn Groups.number(
  edit self,
  bytes: [u8],
  starts: [u8],
  end: Size,
  by: Field,
  salt: u64,
  edit scratch: [u8],
) -> Bool {
  // The allocator keeps some of what's freed, and no budget could allow for that.
  claim never allocates

  var keys = [Span { start: 0, end: 0 }; stride], homes = [u32(0); stride]
  while @numbered < end {
    first = @numbered
    size = min(end - first, stride)
    if @count + size > @capacity {
      capacity = if @count + size <= @records / 4 { @records / 4 } else { @records }
      if word_size * @records + 2 * span_size * capacity > scratch.size { return false }
      @grow(capacity, bytes, salt, edit scratch[word_size * @records..])
    }

    var count = @count
    known_size = span_size * @capacity
    scratch.edit_split(word_size * @records, (group_of, rest) => {
      rest[..2 * known_size].edit_split(known_size, (known, slots) => {
        for k in 0..size {
          record = tables.record(starts, first + k)
          keys[k] = by.find_among(bytes, record)
            else fail MissingField { line: first + k + 1, field: by.number }
          homes[k] = home(bytes, keys[k], salt, slots)
          slots.prefetch(word_size * homes[k])
        }

        for k in 0..size {
          slot = word(slots, homes[k])
          known.prefetch(span_size * (Int(slot) - 1))
        }

        for k in 0..size {
          slot = word(slots, homes[k])
          if slot != 0 {
            likely = Int(span(known, slot - 1).start)
            bytes.prefetch(likely)
            bytes.prefetch(likely + 15)
          }
        }

        for k in 0..size {
          // At most half of the slots are in use, so the search ends.
          var at = Size(homes[k]), slot = word(slots, at)
          while slot != 0 and not are_equal(bytes, span(known, slot - 1), keys[k]) {
            at = after(at, slots)
            slot = word(slots, at)
          }

          if slot == 0 {
            set_span(edit known, count, keys[k])
            count += 1
            slot = u32(count)
            set_word(edit slots, at, slot)
          }

          set_word(edit group_of, first + k, slot - 1)
        }
      })
    })

    @count = count
    @numbered += size
  }

  true
}

// Makes room for `capacity` keys in `table`, which begins with the known ones.
fn Groups.grow(edit self, capacity: Size, bytes: [u8], salt: u64, edit table: [u8]) {
  @capacity = capacity
  table[..2 * span_size * capacity].edit_split(span_size * capacity, (known, slots) => {
    slots.fill(0)
    for group in 0..@count {
      var at = Size(home(bytes, span(known, group), salt, slots))
      while word(slots, at) != 0 { at = after(at, slots) }
      set_word(edit slots, at, u32(group + 1))
    }
  })
}

inline fn after(at: Size, slots: [u8]) -> Size {
  if word_size * (at + 1) == slots.size { 0 } else { at + 1 }
}

// The slot at which the search for a key begins.
inline fn home(bytes: [u8], key: Span, salt: u64, slots: [u8]) -> u32 {
  var hash = salt.rotate_left(32) +% u64(key.size()), at = Size(key.start)
  while at + 16 < key.end {
    hash = mix(salt ^ bytes.load_le64(at), hash ^ bytes.load_le64(at + 8))
    at += 16
  }

  (low, high) = field.short_key(bytes, at, key.end - at)
  spread = mix(salt ^ low, hash ^ high) *% 0x9e37_79b9_7f4a_7c15
  u32(spread.mul_high(u64(slots.size / word_size)))
}

inline fn mix(a: u64, b: u64) -> u64 { (a *% b) ^ a.mul_high(b) }

inline fn are_equal(bytes: [u8], a: Span, b: Span) -> Bool {
  size = a.size()
  if size != b.size() { return false }
  if size > 16 { return a.of(bytes) == b.of(bytes) }
  field.short_key(bytes, a.start, size) == field.short_key(bytes, b.start, size)
}

// Makes a table of the records' starts, with their groups in a random order, and each group's
// records in their old order. Returns where that is in `scratch`.
pub fn Groups.shuffle(self, starts: [u8], edit rng: random.Rng, edit scratch: [u8]) -> Size {
  require @numbered == @records
  claim never allocates

  // Nothing needs these draws, but saved seeds depend on their being made.
  _ = field.new_salt(edit rng)

  table_size = word_size * @records
  scratch.edit_split(table_size, (group_of, rest) => rest.edit_split(table_size, (order, spare) => {
    spare[..2 * word_size * @count].edit_split(word_size * @count, (group_order, next) => {
      for group in 0..@count { set_word(edit group_order, group, u32(group)) }
      tables.shuffle_words(edit group_order, edit rng)
      arrange(starts, group_of, group_order, edit next, edit order)
    })
  }))

  table_size
}

// This is a counting sort. In `next`, each group's size is replaced with where its next record
// goes.
fn arrange(starts: [u8], group_of: [u8], group_order: [u8], edit next: [u8], edit order: [u8]) {
  records = order.size / word_size
  next.fill(0)
  for at in 0..records { _ = advance(edit next, word(group_of, at)) }

  var start: u32 = 0
  for at in 0..group_order.size / word_size {
    group = word(group_order, at)
    size = word(next, group)
    set_word(edit next, group, start)
    start += size
  }

  for at in 0..records {
    set_word(edit order, advance(edit next, word(group_of, at)), word(starts, at))
  }
}

// Adds 1 to a word, and returns what it was.
inline fn advance(edit table: [u8], at: Size) -> u32 {
  before = word(table, at)
  set_word(edit table, at, before + 1)
  before
}
