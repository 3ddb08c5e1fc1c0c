// Shuffles records that fit in memory. They stay where they were read, and only a table of their
// starts is shuffled. Each is then copied once, as it's written.
import masks
import ./field { Field }
import ./index { Index }
import ./lines { block_size }
import ./tables { word, word_size }

// Offsets are 32 bits, which halves the index. It's no limit on the input, since a larger pile is
// scattered again.
pub const max_bytes = (1 << 32) - 1

// Records are read this much at a time, so that they're still in the cache as they're indexed.
const read_step = 256 * 1024

// How many records ahead to ask for memory that will be read at random.
const lookahead = 24

// What a batch counts as against the room. It takes less, but the order depends on this number.
pub fn cost(bytes: Size, records: Size, group_by: Field?) -> Int {
  2 * bytes + records * if group_by is none { 8 } else { 40 }
}

// The most memory that a batch takes: its records and their index.
pub fn max_space(bytes: Size, records: Size, group_by: Field?) -> Int {
  bytes + index.max_space(records, group_by)
}

// `space` has `size` bytes of whole records, and then their index.
pub type Batch {
  space: List<u8>,
  size: Size,
  group_by: Field?,
  pub readonly records: Size,
  order: Size,  // Where in `space` the shuffled table of starts is.
  pub readonly chosen: Size = 0,
  gathered: Progress = Progress {},
}

// Shuffles the records that `read(at, edit into)` gives, in a list that may hold anything, and that
// grows if it has to.
pub fn Batch.new<E>(
  take space: List<u8>,
  size: Size,
  records: Size,
  group_by: Field?,
  seed: u64,
  read: fn(Size, edit [u8]) fails E | field.MissingField,
) -> Batch {
  require cost(size, records, group_by) <= max_bytes
  claim if succeeds {
    result.space.size <= max(old space.size, max_space(size, records, group_by))
  }

  // Nobody knows it in advance, so it's hard to choose keys that are slow to tell apart.
  salt: u64 = if group_by is none { 0 } else { Random.bytes(8).load_le64(0) }
  space.grow_to(size + index.min_space(records, group_by), 0)
  var known = Index.new(records, group_by, salt, edit space[size..])
  for at in 0..size by read_step {
    invariant known.describes(space[..at], space[size..])

    end = min(at + read_step, size)
    spec unread = space
    read(at, edit space[at..end])
    proof index.still_describes(known, unread[..at], space[..end], unread[size..], space[size..])
    while not space.edit_split(size, (bytes, rest) => known.extend(bytes[..end], edit rest)) {
      invariant known.describes(space[..end], space[size..])

      spec small = space
      space.grow_to(max_space(size, records, group_by), 0)
      proof index.still_describes(known, small[..end], space[..end], small[size..], space[size..])
    }
  }

  order = size + space.edit_split(size, (bytes, rest) => known.shuffle(bytes, seed, edit rest))
  Batch { space, size, group_by, order, records }
}

pub fn Batch.into_space(take self) -> List<u8> { take @space }

// Chooses the next `wanted` records to be gathered, or all that are left, and then the rest of the
// last one's group. Returns how many it chose.
pub fn Batch.choose(edit self, wanted: Size) -> Size {
  require wanted > 0, not @has_chosen()

  var end = min(@chosen + wanted, @records)
  while end < @records and @is_in_same_group_as_last(end) { end += 1 }
  end - replace(edit @chosen, end)
}

// Whether any chosen record is still to be gathered.
pub fn Batch.has_chosen(self) -> Bool { @gathered.records < @chosen }

// Copies chosen records to `into`, until they run out or only its last block is left, which may be
// in the middle of one. Returns how many bytes that is.
pub fn Batch.gather(edit self, edit into: [u8]) -> Size {
  require into.size > block_size
  claim never allocates

  order = @space[@order..@order + word_size * @chosen]
  copy_records(@space[..@size], order, edit @gathered, edit into)
}

// Where the first record with this key comes in the shuffled order.
pub fn Batch.position_of(self, key: [u8]) -> Size? {
  by = try @group_by
  var start: Size = 0
  while start < @size and @key_from(start, by) != key {
    start += @space[start..@size].find_or_end('\n') + 1
  }

  for position in 0..@records {
    if word(@space[@order..], position) == start { return position }
  }

  none
}

fn Batch.is_in_same_group_as_last(self, position: Size) -> Bool {
  @group_by is some(by) and @key_at(position, by) == @key_at(position - 1, by)
}

fn Batch.key_at(self, position: Size, by: Field) -> [u8] {
  @key_from(word(@space[@order..], position), by)
}

fn Batch.key_from(self, start: Size, by: Field) -> [u8] {
  from = @space[start..@size]
  key = by.find(from[..from.find_or_end('\n') + 1])
    else panic("every record's key was found when the batch was shuffled")
  from[key.start..key.end]
}

// How many whole records have been gathered, and how many bytes of the next.
data Progress { records: Size = 0, bytes: Size = 0 }

// It finds each record's end as it copies it, a block at a time.
simd fn copy_records(bytes: [u8], order: [u8], edit progress: Progress, edit into: [u8]) -> Size {
  (records, limit) = (order.size / word_size, into.size - block_size)
  var size: Size = 0, at = progress.records, done = progress.bytes
  while at < records and size < limit {
    if at + lookahead < records {
      soon = Int(word(order, at + lookahead))
      bytes.prefetch(soon)
      bytes.prefetch(soon + block_size - 1)
    }

    start = Size(word(order, at))
    var newlines: u64 = 0
    while newlines == 0 and size < limit {
      newlines = lines.copy_block(bytes, start + done, edit into[size..size + block_size])
      if newlines == 0 {
        bytes.prefetch(start + done + 8 * block_size)
        done += block_size
        size += block_size
      }
    }

    if newlines != 0 {
      done += masks.first_set_bit(newlines) + 1
      size += masks.first_set_bit(newlines) + 1
      if size <= limit { (at, done) = (at + 1, 0) }
    }
  }

  // What went past the limit will be copied again.
  progress = Progress { records: at, bytes: done - max(size - limit, 0) }
  min(size, limit)
}
