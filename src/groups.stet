// Finds the groups among records that are in memory, and shuffles whole groups. Apart from `bytes`,
// each `[u8]` here is a table, or room for some.
import random
import siphash
import ./field { Field, MissingField }
import ./lines { Span }
import ./tables { set_span, set_word, span, span_size, word, word_size }

// The size of a batch's index for each record: its span and its key's, its hash, its group's number
// and two slots.
pub const bytes_per_record = 40

// How many records ahead to ask for a slot.
const lookahead = 16

// Reorders the spans in `records`, so that their groups are in a random order, and each group's
// records are in their old order.
pub fn shuffle(
  bytes: [u8],
  edit records: [u8],
  by: Field,
  edit rng: random.Rng,
  edit scratch: [u8],
) {
  require records.size + scratch.size == records.size / span_size * bytes_per_record

  salt = field.new_salt(edit rng)
  scratch.edit_split(records.size / span_size * word_size, (group_of, rest) => {
    count = rest.edit_split(records.size, (keys, spare) => {
      find_keys(bytes, records, by, edit keys)
      number_groups(bytes, keys, salt, edit group_of, edit spare)
    })

    rest.edit_split(records.size, (old_order, spare) => {
      old_order.copy_from(records)
      arrange(old_order, group_of, count, edit rng, edit records, edit spare)
    })
  })
}

fn find_keys(bytes: [u8], records: [u8], by: Field, edit keys: [u8]) {
  for at in 0..records.size / span_size {
    record = span(records, at)
    key = by.find(record.of(bytes)) else fail MissingField { line: at + 1, field: by.number }
    set_span(edit keys, at, Span {
      start: record.start + u32(key.start),
      end: record.start + u32(key.end),
    })
  }
}

// Sets `group_of` to the group of each key, and returns how many groups there are. They're numbered
// from 0, in the order that they first appear. `salt` only decides where keys fall among the slots,
// and doesn't affect the result.
fn number_groups(
  bytes: [u8],
  keys: [u8],
  salt: [u8; 16],
  edit group_of: [u8],
  edit scratch: [u8],
) -> Size {
  require keys.size / span_size < 1 << 31

  records = keys.size / span_size
  scratch.edit_split(word_size * records, (hashes, slots) => {
    for record in 0..records {
      key = span(keys, record).of(bytes)
      set_word(edit hashes, record, u32.wrap(siphash.siphash13(salt, 0, key)))
    }

    // A slot is two words: a hash, and 1 more than the position of its group's first record, or 0
    // if the slot is free.
    slot_count = 2 * records
    slots.fill(0)
    var count: u32 = 0
    for record in 0..records {
      if record + lookahead < records {
        slots.prefetch(2 * word_size * home(word(hashes, record + lookahead), slot_count))
      }

      // At most half of the slots are in use, so the search ends.
      hash = word(hashes, record)
      var at = home(hash, slot_count)
      loop {
        first = word(slots, 2 * at + 1)
        if first == 0 {
          set_word(edit slots, 2 * at, hash)
          set_word(edit slots, 2 * at + 1, u32(record + 1))
          set_word(edit group_of, record, count)
          count += 1
          break
        }

        if word(slots, 2 * at) == hash
            and span(keys, first - 1).of(bytes) == span(keys, record).of(bytes) {
          set_word(edit group_of, record, word(group_of, first - 1))
          break
        }

        at = if at + 1 == slot_count { 0 } else { at + 1 }
      }
    }

    Size(count)
  })
}

// The slot at which the search for a hash begins.
fn home(hash: u32, slots: Size) -> Int { Int((u64(hash) * u64(slots)) >> 32) }

// Sets `order` to `records`, with their `count` groups in a random order.
fn arrange(
  records: [u8],
  group_of: [u8],
  count: Size,
  edit rng: random.Rng,
  edit order: [u8],
  edit scratch: [u8],
) {
  scratch[..2 * word_size * count].edit_split(word_size * count, (group_order, next) => {
    for group in 0..count { set_word(edit group_order, group, u32(group)) }
    tables.shuffle_words(edit group_order, edit rng)

    // This is a counting sort. Each group's size is replaced with where its next record goes.
    next.fill(0)
    for at in 0..records.size / span_size { _ = advance(edit next, word(group_of, at)) }

    var start: u32 = 0
    for at in 0..count {
      group = word(group_order, at)
      size = word(next, group)
      set_word(edit next, group, start)
      start += size
    }

    for at in 0..records.size / span_size {
      set_span(edit order, advance(edit next, word(group_of, at)), span(records, at))
    }
  })
}

// Adds 1 to a word, and returns what it was.
inline fn advance(edit table: [u8], at: Size) -> u32 {
  before = word(table, at)
  set_word(edit table, at, before + 1)
  before
}
