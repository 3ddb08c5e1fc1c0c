// Finds the groups among records that are in memory, and shuffles whole groups.
import random
import siphash
import ./lines { Span }

// The most memory that this module and its caller take for each record: its span and its key's, its
// hash, its group's number and two slots.
pub const bytes_per_record = 40

// How many records ahead to ask for a slot.
const lookahead = 16

// The group of each record. They're numbered from 0, in the order that they first appear.
pub data Groups { of_record: List<u32>, count: Size }

// `first` is 1 more than the position of its group's first record, or 0 if the slot is free.
data Slot { hash: u32, first: u32 }

// `salt` only decides where keys fall in a table, and doesn't affect the result.
pub fn Groups.find(bytes: [u8], keys: [Span], salt: [u8; 16]) -> Groups {
  require keys.size < 1 << 31

  hashes = keys.map(key => u32.wrap(siphash.siphash13(salt, 0, key.of(bytes))))
  var slots = List.filled(2 * keys.size, Slot { hash: 0, first: 0 })
  var of_record = List<u32>(), count: u32 = 0
  of_record.reserve_exact(keys.size)
  for record, hash in hashes {
    if hashes.get(record + lookahead) is some(soon) { slots.prefetch(home(soon, slots.size)) }

    // At most half of the slots are in use, so the search ends.
    var at = home(hash, slots.size)
    loop {
      slot = slots[at]
      if slot.first == 0 {
        slots[at] = Slot { hash, first: u32(record + 1) }
        of_record.push(count)
        count += 1
        break
      }

      if slot.hash == hash and keys[slot.first - 1].of(bytes) == keys[record].of(bytes) {
        of_record.push(of_record[slot.first - 1])
        break
      }

      at = if at + 1 == slots.size { 0 } else { at + 1 }
    }
  }

  Groups { of_record, count }
}

// The slot at which the search for a hash begins.
fn home(hash: u32, slots: Size) -> Int { Int((u64(hash) * u64(slots)) >> 32) }

// Returns the records with their groups in a random order, and each group's in their old order.
pub fn Groups.shuffle(self, records: [Span], edit rng: random.Rng) -> List<Span> {
  require records.size == @of_record.size

  var group_order = List.filled_by(@count, group => u32(group))
  rng.shuffle(edit group_order)

  // This is a counting sort. Each group's size is replaced with where its next record goes.
  var next = List.filled(@count, u32(0)), start: u32 = 0
  for group in @of_record { next[group] += 1 }
  for group in group_order { start += replace(edit next[group], start) }

  var order = List.filled(records.size, Span { start: 0, end: 0 })
  for at, group in @of_record {
    order[next[group]] = records[at]
    next[group] += 1
  }

  order
}
