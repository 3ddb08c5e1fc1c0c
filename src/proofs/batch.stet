// Why gathering a block at a time copies just the records.
part of batch

// The first `records` of those at `starts`, and then `done` bytes of the next.
spec fn so_far(bytes: [u8], starts: [Int], records: Int, done: Int, format: Format) -> [u8] {
  if not (0 <= records < starts.size) { return joined(bytes, starts, format) }
  next = record_at(bytes, starts[records], format)
  joined(bytes, starts[..records], format) + next[..done.clamp(0, next.size)]
}

// `into` has what follows `before`. Any of it that's past its limit is of the record at `at`.
spec fn is_copied(
  bytes: [u8],
  starts: [Int],
  at: Int,
  done: Int,
  before: [u8],
  into: [u8],
  size: Int,
  format: Format,
) -> Bool {
  excess = max(size - (into.size - block_size), 0)
  0 <= at <= starts.size
    and 0 <= size <= into.size
    and excess <= done
    and (if at < starts.size {
      done < record_at(bytes, starts[at], format).size + Int(excess > 0)
    } else {
      done == 0
    })
    and so_far(bytes, starts, at, done, format) == before + into[..size]
}

proof fn copy_more(
  bytes: [u8],
  starts: [Int],
  at: Int,
  done: Int,
  before: [u8],
  into: [u8],
  size: Int,
  more: Int,
  format: Format,
) {
  require 0 <= at < starts.size, 0 <= size <= size + more <= into.size

  record = record_at(bytes, starts[at], format)

  require 0 <= done, done + more <= record.size
  require so_far(bytes, starts, at, done, format) == before + into[..size]
  require into[size..size + more] == record[done..done + more]

  claim so_far(bytes, starts, at, done + more, format) == before + into[..size + more]
  claim if done + more == record.size {
    so_far(bytes, starts, at + 1, 0, format) == before + into[..size + more]
  }
}

proof fn take_back(
  bytes: [u8],
  starts: [Int],
  at: Int,
  done: Int,
  before: [u8],
  into: [u8],
  size: Int,
  format: Format,
) {
  require into.size > block_size, is_copied(bytes, starts, at, done, before, into, size, format)

  kept = min(size, into.size - block_size)
  claim so_far(bytes, starts, at, done - (size - kept), format) == before + into[..kept]
}

// A group's first record in the input is its first in the shuffled order too.
proof fn first_in_both(batch: Batch, by: Field, field: [u8], number: Int, found: Int) {
  input = batch.input()
  blanked = batch.format.blanked(input)
  all = lines.bounds(blanked)
  key = value_of(field, batch.format)

  require batch.group_by == by, 0 <= number < all.size, 0 <= found < batch.records
  require batch.starts()[found] == all[number]
  require all[number] >= input.size or key_at(input, all[number], by) == key
  require every earlier in 0..number { key_at(input, all[earlier], by) != key }

  claim every place in 0..batch.records {
    batch.is_first_with_key(place, field) == (place == found)
  }

  lines.bounds_are_records(blanked)
  prove every start in batch.starts() { lines.starts_of(blanked).has(start) }
  prove key_at(input, all[number], by) == key
}
