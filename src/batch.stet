// Shuffles records that fit in memory, in a space that the caller lends it.
import random
import ./field { Field }
import ./groups
import ./lines { Span }
import ./tables

// Offsets are 32 bits, which halves the index. It's no limit on the input, since a larger pile is
// scattered again.
pub const max_bytes = (1 << 32) - 1

// How many records ahead to ask for memory that will be read at random.
const lookahead = 16

// Some records, and the space in the workspace where they're shuffled, which begins at `start`. It
// has `size` bytes of whole records, then as many for the same records shuffled, then their index.
pub type Batch {
  start: Size,
  size: Size,
  pub readonly records: Size,  // How many are still to be written.
  group_by: Field?,
  seed: u64,
  written_bytes: Size = 0,
}

pub fn Batch.new(start: Size, size: Size, records: Size, group_by: Field?, seed: u64) -> Batch {
  Batch { start, size, records, group_by, seed }
}

// The memory that it takes to make a batch: the records before and after, and their index.
pub fn cost(bytes: Size, records: Size, group_by: Field?) -> Int {
  2 * bytes + records * if group_by is none { tables.span_size } else { groups.bytes_per_record }
}

// `space` is this batch's part of the workspace, and has to begin with its records.
pub fn Batch.shuffle(self, edit space: [u8]) {
  require space.size == cost(@size, @records, @group_by), space.size <= max_bytes

  // The allocator keeps some of what's freed, and no budget could allow for that.
  claim never allocates

  var rng = random.new(@seed)
  space.edit_split(@size, (bytes, rest) => rest.edit_split(@size, (shuffled, index) => {
    index.edit_split(tables.span_size * @records, (order, scratch) => {
      find_records(bytes, edit order)
      if @group_by is some(by) {
        groups.shuffle(bytes, edit order, by, edit rng, edit scratch)
      } else {
        tables.shuffle_spans(edit order, edit rng)
      }

      collect(bytes, order, edit shuffled)
    })
  }))
}

// Passes the next `wanted` records to `add`, or all that are left, and then the rest of the last
// one's group. Returns how many it passed.
pub fn Batch.write<E>(edit self, workspace: [u8], wanted: Size, add: fn([u8]) fails E) -> Size {
  require wanted > 0

  shuffled = workspace[@start + @size..@start + 2 * @size]
  left = shuffled[@written_bytes..]
  (size, count) = if wanted >= @records {
    (left.size, @records)
  } else {
    cut(left, wanted, @group_by)
  }

  add(left[..size])
  @written_bytes += size
  @records -= count
  count
}

// Returns the bytes and the records up to the first end of a group at or after `wanted` records.
fn cut(bytes: [u8], wanted: Size, group_by: Field?) -> (Size, Size) {
  var size: Size = 0, count: Size = 0, last = bytes[..0]
  while size < bytes.size {
    record = bytes[size..size + bytes[size..].find_or_end('\n') + 1]
    if count >= wanted and not are_in_one_group(last, record, group_by) { break }

    last = record
    size += record.size
    count += 1
  }

  (size, count)
}

fn are_in_one_group(first: [u8], second: [u8], group_by: Field?) -> Bool {
  by = group_by else return false
  (some(a), some(b)) = (by.find(first), by.find(second))
    else panic("every record's key was found when the batch was shuffled")
  first[a.start..a.end] == second[b.start..b.end]
}

fn collect(bytes: [u8], order: [u8], edit into: [u8]) {
  records = order.size / tables.span_size
  var size: Size = 0
  for at in 0..records {
    if at + lookahead < records {
      soon = tables.span(order, at + lookahead)
      bytes.prefetch(soon.start)
      bytes.prefetch(soon.end - 1)
    }

    record = tables.span(order, at).of(bytes)
    into[size..size + record.size].copy_from(record)
    size += record.size
  }
}

fn find_records(bytes: [u8], edit spans: [u8]) {
  var count: Size = 0
  _ = lines.each_span(bytes, (start, end) => {
    tables.set_span(edit spans, count, Span { start: u32(start), end: u32(end) })
    count += 1
  })

  // The table may hold an earlier batch's spans, and none of those can be left.
  if tables.span_size * count != spans.size { panic("a batch has the records that were counted") }
}
