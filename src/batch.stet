// Shuffles records that fit in memory.
import random
import ./field { Field, MissingField }
import ./groups { Groups }
import ./lines { Span }

// Offsets are 32 bits, which halves the index. It's no limit on the input, since a larger pile is
// scattered again.
pub const max_bytes = (1 << 32) - 1

// How many records ahead to ask for memory that will be read at random.
const lookahead = 16

// Some records that are still to be written: `bytes[at..]` has `records` of them, shuffled.
pub type Batch { bytes: List<u8>, at: Size = 0, pub readonly records: Size, group_by: Field? }

// The memory that it takes to make a batch: the records before and after, and their index.
pub fn cost(bytes: Size, records: Size, group_by: Field?) -> Int {
  2 * bytes + records * if group_by is none { 8 } else { groups.bytes_per_record }
}

// `bytes` has to be whole records, each with its newline.
pub fn Batch.shuffled(bytes: [u8], group_by: Field?, seed: u64) -> Batch {
  require bytes.size <= max_bytes

  // The allocator keeps some of what's freed, and no budget could allow for that.
  claim never allocates

  var order = find_records(bytes), rng = random.new(seed)
  if group_by is some(by) {
    salt = field.new_salt(edit rng)
    found = Groups.find(bytes, find_keys(bytes, order, by), salt)
    order = found.shuffle(order, edit rng)
  } else {
    rng.shuffle(edit order)
  }

  Batch { bytes: collect(bytes, order), records: order.size, group_by }
}

// Passes the next `wanted` records to `add`, or all that are left, and then the rest of the last
// one's group. Returns how many it passed.
pub fn Batch.write<E>(edit self, wanted: Size, add: fn([u8]) fails E) -> Size {
  require wanted > 0

  left = @bytes[@at..]
  (size, count) = if wanted >= @records {
    (left.size, @records)
  } else {
    cut(left, wanted, @group_by)
  }

  add(left[..size])
  @at += size
  @records -= count
  count
}

// Returns the bytes and the records up to the first end of a group at or after `wanted` records.
fn cut(bytes: [u8], wanted: Size, group_by: Field?) -> (Size, Size) {
  var size: Size = 0, count: Size = 0, last = bytes[..0]
  while size < bytes.size {
    record = bytes[size..size + bytes[size..].find_or_end('\n') + 1]
    if count >= wanted and not are_in_one_group(last, record, group_by) { break }

    last = record
    size += record.size
    count += 1
  }

  (size, count)
}

fn are_in_one_group(first: [u8], second: [u8], group_by: Field?) -> Bool {
  by = group_by else return false
  (some(a), some(b)) = (by.find(first), by.find(second))
    else panic("every record's key was found when the batch was shuffled")
  first[a.start..a.end] == second[b.start..b.end]
}

fn collect(bytes: [u8], order: [Span]) -> List<u8> {
  var collected = List<u8>()
  collected.reserve_exact(bytes.size)
  for at, record in order {
    if order.get(at + lookahead) is some(soon) {
      bytes.prefetch(soon.start)
      bytes.prefetch(soon.end - 1)
    }

    collected.extend(record.of(bytes))
  }

  collected
}

fn find_records(bytes: [u8]) -> List<Span> {
  var spans = List<Span>()
  spans.reserve_exact(lines.count(bytes))
  _ = lines.each_span(bytes, (start, end) => spans.push(Span { start: u32(start), end: u32(end) }))
  spans
}

fn find_keys(bytes: [u8], records: [Span], by: Field) -> List<Span> {
  List.filled_by(records.size, at => {
    record = records[at]
    key = by.find(record.of(bytes)) else fail MissingField { line: at + 1, field: by.number }
    Span { start: record.start + u32(key.start), end: record.start + u32(key.end) }
  })
}
