// Shuffles records that fit in memory.
import random
import ./field { Field, MissingField }
import ./groups { Groups }
import ./lines { Span }

// Offsets are 32 bits, which halves the index. It's no limit on the input, since a larger pile is
// scattered again.
pub const max_bytes = (1 << 32) - 1

// How many records ahead to ask for memory that will be read at random.
const lookahead = 16

// Some records in their shuffled order, and how many of them have been written.
pub type Batch { bytes: List<u8>, order: List<Span>, group_by: Field?, written: Size = 0 }

// The memory that a batch of this size takes, with its index.
pub fn cost(bytes: Size, records: Size, group_by: Field?) -> Int {
  bytes + records * if group_by is none { 8 } else { groups.bytes_per_record }
}

// `bytes` has to be whole records, each with its newline.
pub fn Batch.shuffled(take bytes: List<u8>, group_by: Field?, seed: u64) -> Batch {
  require bytes.size <= max_bytes

  var order = find_records(bytes), rng = random.new(seed)
  if group_by is some(by) {
    salt = field.new_salt(edit rng)
    found = Groups.find(bytes, find_keys(bytes, order, by), salt)
    order = found.shuffle(order, edit rng)
  } else {
    rng.shuffle(edit order)
  }

  Batch { bytes, order, group_by }
}

pub fn Batch.records(self) -> Size { @order.size }

pub fn Batch.is_written(self) -> Bool { @written == @order.size }

// Passes the next `wanted` records to `add`, or all that are left, and then the rest of the last
// one's group. Returns how many it passed.
pub fn Batch.write<E>(edit self, wanted: Size, add: fn([u8]) fails E) -> Size {
  require wanted > 0

  start = @written
  var end = min(start + wanted, @order.size)
  while end < @order.size and @are_in_one_group(@order[end - 1], @order[end]) { end += 1 }

  for at in start..end {
    if @order.get(at + lookahead) is some(soon) { @bytes.prefetch(soon.start) }
    add(@order[at].of(@bytes))
  }

  @written = end
  end - start
}

fn Batch.are_in_one_group(self, first: Span, second: Span) -> Bool {
  by = @group_by else return false
  (some(a), some(b)) = (find_key(@bytes, first, by), find_key(@bytes, second, by))
    else panic("every record's key was found when the batch was shuffled")
  a.of(@bytes) == b.of(@bytes)
}

fn find_records(bytes: [u8]) -> List<Span> {
  var spans = List<Span>()
  spans.reserve_exact(lines.count(bytes))
  _ = lines.each_span(bytes, (start, end) => spans.push(Span { start: u32(start), end: u32(end) }))
  spans
}

fn find_keys(bytes: [u8], records: [Span], by: Field) -> List<Span> {
  List.filled_by(records.size, at => {
    find_key(bytes, records[at], by) else fail MissingField { line: at + 1, field: by.number }
  })
}

inline fn find_key(bytes: [u8], record: Span, by: Field) -> Span? {
  key = try by.find(record.of(bytes))
  Span { start: record.start + u32(key.start), end: record.start + u32(key.end) }
}
