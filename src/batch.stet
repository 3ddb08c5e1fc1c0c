// Shuffles records that fit in memory. They stay where they were read, and only a table of their
// starts is shuffled. Each is then copied once, as it's written.
import masks
import random
import ./field { Field }
import ./groups { Groups }
import ./lines { block_size }
import ./tables { word, word_size }

// Offsets are 32 bits, which halves the index. It's no limit on the input, since a larger pile is
// scattered again.
pub const max_bytes = (1 << 32) - 1

// Records are read this much at a time, so that they're still in the cache as they're indexed.
const read_step = 256 * 1024

// How many records ahead to ask for memory that will be read at random.
const lookahead = 24

// What a batch counts as against the room. It takes less, but the order depends on this number.
pub fn cost(bytes: Size, records: Size, group_by: Field?) -> Int {
  2 * bytes + records * if group_by is none { 8 } else { 40 }
}

// The most memory that a batch takes: its records and their index.
pub fn max_space(bytes: Size, records: Size, group_by: Field?) -> Int {
  bytes + word_size * (records + 1) + if group_by is none { 0 } else { groups.max_space(records) }
}

// `space` has `size` bytes of whole records, and then their index.
pub type Batch {
  space: List<u8>,
  size: Size,
  group_by: Field?,
  order: Size,  // Where in `space` the starts of the records that are still to be written begin.
  pub readonly records: Size,  // How many of those there are.
}

// Shuffles the records that `read(at, edit into)` gives, in a list that may hold anything, and that
// grows if it has to.
pub fn Batch.new<E>(
  take space: List<u8>,
  size: Size,
  records: Size,
  group_by: Field?,
  seed: u64,
  read: fn(Size, edit [u8]) fails E | field.MissingField,
) -> Batch {
  require cost(size, records, group_by) <= max_bytes

  starts_end = size + word_size * (records + 1)
  space.grow_to(starts_end + if group_by is none { 0 } else { groups.min_space(records) }, 0)
  tables.set_word(edit space[size..], 0, 0)

  var found: Size = 0, known = Groups.new(records)
  for at in 0..size by read_step {
    end = min(at + read_step, size)
    read(at, edit space[at..end])
    found = space[..starts_end].edit_split(size, (bytes, starts) => {
      lines.find_ends(bytes[..end], at, edit starts[word_size..], found)
    })

    by = group_by else continue
    while not space.edit_split(starts_end, (indexed, scratch) => {
      known.number(indexed[..size], indexed[size..], found, by, seed, edit scratch)
    }) {
      space.grow_to(starts_end + groups.max_space(records), 0)
    }
  }

  // The table may hold an earlier batch's starts, and none of those can be left.
  if found != records { panic("a batch has the records that were counted") }

  var rng = random.new(seed), order = size
  if group_by is none {
    tables.shuffle_words(edit space[size..size + word_size * records], edit rng)
  } else {
    order = starts_end + space.edit_split(starts_end, (indexed, scratch) => {
      known.shuffle(indexed[size..], edit rng, edit scratch)
    })
  }

  Batch { space, size, group_by, order, records }
}

pub fn Batch.into_space(take self) -> List<u8> { take @space }

// Gathers records into writes of `step` bytes, which stay in the cache and fill whole pages.
pub type Outflow { buffer: List<u8>, step: Size, size: Size = 0 }

pub fn Outflow.new(step: Size) -> Outflow {
  require step > 0

  Outflow { buffer: List.filled(step + block_size, u8(0)), step }
}

pub fn Outflow.flush<E>(edit self, add: fn([u8]) fails E) {
  if @size > 0 { add(@buffer[..@size]) }
  @size = 0
}

// Passes the next `wanted` records to `add` by way of `out`, or all that are left, and then the
// rest of the last one's group. Returns how many it passed.
pub fn Batch.write<E>(edit self, wanted: Size, edit out: Outflow, add: fn([u8]) fails E) -> Size {
  require wanted > 0

  var count = min(wanted, @records)
  while count < @records and @is_in_same_group_as_last(count) { count += 1 }

  order = @space[@order..@order + word_size * count]
  var progress = Progress {}
  while progress.records < count {
    out.size = gather(@space[..@size], order, edit progress, edit out.buffer, out.size)
    while out.size >= out.step {
      add(out.buffer[..out.step])
      out.size -= out.step
      out.buffer.copy_items(out.step, 0, out.size)
    }
  }

  @order += word_size * count
  @records -= count
  count
}

fn Batch.is_in_same_group_as_last(self, position: Size) -> Bool {
  @group_by is some(by) and @key_at(position, by) == @key_at(position - 1, by)
}

fn Batch.key_at(self, position: Size, by: Field) -> [u8] {
  from = @space[word(@space[@order..], position)..@size]
  key = by.find(from[..from.find_or_end('\n') + 1])
    else panic("every record's key was found when the batch was shuffled")
  from[key.start..key.end]
}

// How many whole records have been gathered, and how many bytes of the next.
data Progress { records: Size = 0, bytes: Size = 0 }

// Copies records to `into`, after its first `filled` bytes, until they run out or it has only a
// block to spare. Returns how full it is. It finds each record's end as it copies it.
simd fn gather(
  bytes: [u8],
  order: [u8],
  edit progress: Progress,
  edit into: [u8],
  filled: Size,
) -> Size {
  records = order.size / word_size
  var size = filled, at = progress.records, done = progress.bytes
  while at < records and size + block_size < into.size {
    if at + lookahead < records {
      soon = Int(word(order, at + lookahead))
      bytes.prefetch(soon)
      bytes.prefetch(soon + block_size - 1)
    }

    start = Size(word(order, at))
    var from = start + done, newlines: u64 = 0
    while size + block_size < into.size {
      newlines = lines.copy_block(bytes, from, edit into[size..size + block_size])
      if newlines != 0 { break }

      bytes.prefetch(from + 8 * block_size)
      from += block_size
      size += block_size
    }

    if newlines == 0 {
      done = from - start
    } else {
      size += masks.first_set_bit(newlines) + 1
      at += 1
      done = 0
    }
  }

  progress = Progress { records: at, bytes: done }
  size
}
