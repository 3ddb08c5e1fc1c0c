// Shuffles records that fit in memory. They stay where they were read, and only an array of their
// starts is shuffled. Each is then copied once, as it's written.
part proofs/batch

import masks
import ./field { Field }
import ./groups { key_at }
import ./index { Index }
import ./lines { block_size, joined, record_at }
import ./quotes { Format }
import ./value { value_of }
import ./word_arrays { word, word_size, words }

// Offsets are 32 bits, which halves the index. It's no limit on the input, since a larger pile is
// scattered again.
pub const max_bytes = (1 << 32) - 1

// Records are read this much at a time, so that they're still in the cache as they're indexed.
const read_step = 256 * 1024

// How many records ahead to ask for memory that will be read at random.
const lookahead = 24

// What a batch counts as against the room. It takes less, but the order depends on this number.
pub fn cost(bytes: Size, records: Size, group_by: Field?) -> Int {
  2 * bytes + records * if group_by is none { 8 } else { 40 }
}

// The most memory that a batch takes: its records and their index.
pub fn max_space(bytes: Size, records: Size, group_by: Field?) -> Int {
  bytes + index.max_space(records, group_by)
}

// `space` has `size` bytes of whole records, and then their index.
pub type Batch {
  space: List<u8>,
  size: Size,
  pub readonly format: Format,
  pub readonly group_by: Field?,
  pub readonly records: Size,
  order: Size,  // Where in `space` the shuffled array of starts is.
  pub readonly chosen: Size = 0,
  gathered: Progress = Progress {},
}
  claim @size <= @space.size and @order + word_size * @records <= @space.size
  // Its order has each record once, with any groups whole and in their old order.
  claim index.is_shuffle(
    words(@space[@order..@order + word_size * @records]),
    @space[..@size],
    @format,
    @group_by,
  )
  claim @chosen <= @records
  claim @gathered.is_within(
    @space[..@size],
    words(@space[@order..@order + word_size * @records])[..@chosen],
    @format,
  )

pub spec fn Batch.space_size(self) -> Int { @space.size }

// The bytes that it read.
pub spec fn Batch.input(self) -> [u8] { @space[..@size] }

// Its records' starts, in their shuffled order.
pub spec fn Batch.starts(self) -> [Int] { words(@space[@order..@order + word_size * @records]) }

// All that it has gathered so far.
pub spec fn Batch.output(self) -> [u8] { @gathered.output(@input(), @starts(), @format) }

pub spec fn Batch.is_same_shuffle(self, other: Batch) -> Bool {
  @space == other.space
    and (@size, @format, @group_by, @records, @order)
      == (other.size, other.format, other.group_by, other.records, other.order)
}

// The record at this place in the order is in the same group as the one before it.
pub spec fn Batch.is_mid_group(self, place: Int) -> Bool {
  0 < place < @records
    and @group_by is some(by)
    and key_at(@input(), @starts()[place], by) == key_at(@input(), @starts()[place - 1], by)
}

// `field` has the key as its value.
pub spec fn Batch.is_first_with_key(self, place: Int, field: [u8]) -> Bool {
  key = value_of(field, @format)
  0 <= place < @records
    and @group_by is some(by)
    and key_at(@input(), @starts()[place], by) == key
    and every earlier in 0..place { key_at(@input(), @starts()[earlier], by) != key }
}

// Once it's all been gathered, no record has been lost, repeated or changed.
pub proof fn gives_every_record(batch: Batch) {
  require batch.chosen == batch.records, not batch.has_chosen()

  (input, output, format) = (batch.input(), batch.output(), batch.format)
  claim is_permutation(lines.records_of(output, format), lines.records_of(input, format))
  claim if format is :lines(_) { is_permutation(output.parts('\n'), input.parts('\n')) }
  claim output.size == input.size

  lines.same_records(input, batch.starts(), format)
  if format is :lines(_) { lines.same_lines(input, batch.starts(), format) }
}

// No key is on both sides of a place that isn't in the middle of a group.
pub proof fn cut_splits_no_group(batch: Batch, cut: Int, before: Int, after: Int, by: Field) {
  require batch.group_by == by, not batch.is_mid_group(cut)
  require 0 <= before < cut <= after < batch.records
  decreases after
  claim key_at(batch.input(), batch.starts()[before], by)
    != key_at(batch.input(), batch.starts()[after], by)

  if after > cut { cut_splits_no_group(batch, cut, before, after - 1, by) }
}

// Shuffles the records that `read(at, edit into)` gives, in a list that may hold anything, and that
// grows if it has to.
pub fn Batch.new<E>(
  take space: List<u8>,
  size: Size,
  records: Size,
  format: Format,
  group_by: Field?,
  seed: u64,
  read: fn(Size, edit [u8]) fails E | field.MissingField,
) -> Batch {
  require cost(size, records, group_by) <= max_bytes
  claim if succeeds {
    result.space.size <= max(old space.size, max_space(size, records, group_by))
  }

  claim if succeeds { result.input().size == size and result.records == records }
  claim if succeeds {
    (result.format, result.group_by) == (format, group_by)
      and result.chosen == 0
      and result.output() == []
  }

  // Nobody knows it in advance, so it's hard to choose keys that are slow to tell apart.
  salt: u64 = if group_by is none { 0 } else { Random.bytes(8).load_le64(0) }
  space.grow_to(size + index.min_space(records, group_by), 0)
  var known = Index.new(records, format, group_by, salt, edit space[size..])
  for at in 0..size by read_step {
    invariant known.describes(space[..at], space[size..])
    invariant known.records == records and known.format == format and known.group_by() == group_by

    end = min(at + read_step, size)
    read(at, edit space[at..end])
    while not space.edit_split(size, (bytes, rest) => known.extend(bytes[..end], edit rest)) {
      space.grow_to(max_space(size, records, group_by), 0)
    }
  }

  order = size + space.edit_split(size, (bytes, rest) => known.shuffle(bytes, seed, edit rest))
  Batch { space, size, format, group_by, order, records }
}

pub fn Batch.into_space(take self) -> List<u8> { take @space }

// Chooses the next `wanted` records to be gathered, or all that are left, and then the rest of the
// last one's group. Returns how many it chose.
pub fn Batch.choose(edit self, wanted: Size) -> Size {
  require wanted > 0, not @has_chosen()
  claim @chosen == old @chosen + result and @chosen >= min(old @chosen + wanted, @records)
  claim not @is_mid_group(@chosen)
  claim every place in old @chosen + wanted..@chosen { @is_mid_group(place) }
  claim @is_same_shuffle(old self) and @output() == (old self).output()
  claim @has_chosen() == (result > 0)
  claim never allocates

  var end = min(@chosen + wanted, @records)
  while end < @records and @is_in_same_group_as_last(end) { end += 1 }

  end - replace(edit @chosen, end)
}

// Whether any chosen record is still to be gathered.
pub fn Batch.has_chosen(self) -> Bool { @gathered.records < @chosen }

// Copies chosen records to `into`, until they run out or only its last block is left, which may be
// in the middle of one. Returns how many bytes that is.
pub fn Batch.gather(edit self, edit into: [u8]) -> Size {
  require into.size > block_size
  claim result <= into.size - block_size and @output() == (old self).output() + into[..result]
  claim result == into.size - block_size or not @has_chosen()
  claim result > 0 or not (old self).has_chosen()
  claim @is_same_shuffle(old self) and @chosen == old @chosen
  claim never allocates

  order = @space[@order..@order + word_size * @chosen]
  prove words(order) == @starts()[..@chosen]
  proof lines.starts_are_whole(@input(), @starts(), @format)
  if @format is :lines(_) {
    copy_lines(@space[..@size], order, @format, edit @gathered, edit into)
  } else {
    copy_rows(@space[..@size], order, @format, edit @gathered, edit into)
  }
}

// Where the first record with this field's key comes in the shuffled order.
pub fn Batch.position_of(self, key: [u8]) -> Size? {
  claim if result is some(found) {
    found < @records
      and every place in 0..@records { @is_first_with_key(place, key) == (place == found) }
  }

  claim never allocates

  by = try @group_by
  var start: Size = 0
  spec blanked = @format.blanked(@input())
  spec all = lines.bounds(blanked)
  spec var passed = 0
  proof lines.bounds_are_records(blanked)
  while start < @size and not value.are_equal(@field_from(start, by), key, @format) {
    invariant 0 <= passed < all.size and start == all[passed]

    prove lines.is_record(blanked, all[passed], all[passed + 1])
    proof quotes.starts_afresh(@format, :ready, @input(), start)
    start += lines.find_end(@space[start..@size], @format) + 1
    spec passed += 1
  }

  for position in 0..@records {
    if word(@space[@order..], position) == start {
      proof first_in_both(self, by, key, passed, position)
      return position
    }
  }

  none
}

fn Batch.is_in_same_group_as_last(self, position: Size) -> Bool {
  require 0 < position < @records
  claim result == @is_mid_group(position)

  @group_by is some(by)
    and value.are_equal(@field_in_place(position, by), @field_in_place(position - 1, by), @format)
}

fn Batch.field_in_place(self, position: Size, by: Field) -> [u8] {
  require position < @records
  claim key_at(@input(), @starts()[position], by) == value_of(result, by.format)

  @field_from(word(@space[@order..], position), by)
}

fn Batch.field_from(self, start: Size, by: Field) -> [u8] {
  claim key_at(@input(), start, by) == value_of(result, by.format)

  from = @space[start..@size]
  key = by.find(from[..lines.find_end(from, by.format) + 1])
    else panic("every record's key was found when the batch was shuffled")
  from[key.start..key.end]
}

// How many whole records have been gathered, and how many bytes of the next. In CSV, that one's
// size is kept once it's begun.
data Progress { records: Size = 0, bytes: Size = 0, row_size: Size = 0 }

spec fn Progress.is_within(self, bytes: [u8], order: [Int], format: Format) -> Bool {
  if @records < order.size {
    size = record_at(bytes, order[@records], format).size
    @bytes == 0 or (@bytes < size and (format is :lines(_) or @row_size == size))
  } else {
    @records == order.size and @bytes == 0
  }
}

spec fn Progress.output(self, bytes: [u8], order: [Int], format: Format) -> [u8] {
  so_far(bytes, order, @records, @bytes, format)
}

// Asks for the start of a record that will soon be copied.
inline fn prefetch_after(bytes: [u8], order: [u8], at: Size) {
  if at + lookahead < order.size / word_size {
    soon = Int(word(order, at + lookahead))
    bytes.prefetch(soon)
    bytes.prefetch(soon + block_size - 1)
  }
}

// It finds each record's end before it copies any of it, since that depends on its quotes.
simd fn copy_rows(
  bytes: [u8],
  order: [u8],
  format: Format,
  edit progress: Progress,
  edit into: [u8],
) -> Size {
  spec starts = words(order)
  spec before = (old progress).output(bytes, starts, format)
  proved require format is :csv(_)
  proved require into.size > block_size and progress.is_within(bytes, starts, format)
  proved require every start in starts { lines.starts_whole(bytes, start, format) }
  claim result <= into.size - block_size and progress.is_within(bytes, starts, format)
  claim progress.output(bytes, starts, format) == before + into[..result]
  claim result == into.size - block_size or progress.records == starts.size
  claim result > 0 or old progress.records == starts.size

  (records, limit) = (order.size / word_size, into.size - block_size)
  var size: Size = 0
  while progress.records < records and size < limit {
    invariant size <= limit and progress.is_within(bytes, starts, format)
    invariant progress.output(bytes, starts, format) == before + into[..size]
    invariant size > 0 or progress.records == old progress.records

    Progress { records: at, bytes: done, .. } = progress
    prefetch_after(bytes, order, at)
    row = bytes[word(order, at)..]
    row_size = if done == 0 { lines.find_end(row, format) + 1 } else { progress.row_size }
    more = min(row_size - done, limit - size)
    into[size..size + more].copy_from(row[done..done + more])
    proof copy_more(bytes, starts, at, done, before, into, size, more, format)
    size += more
    progress = if done + more == row_size {
      Progress { records: at + 1 }
    } else {
      Progress { records: at, bytes: done + more, row_size }
    }
  }

  size
}

// It finds each record's end as it copies it, a block at a time.
simd fn copy_lines(
  bytes: [u8],
  order: [u8],
  _format: Format,
  edit progress: Progress,
  edit into: [u8],
) -> Size {
  spec starts = words(order)
  spec before = (old progress).output(bytes, starts, _format)
  proved require _format is :lines(_)
  proved require into.size > block_size and progress.is_within(bytes, starts, _format)
  proved require every start in starts { lines.starts_whole(bytes, start, _format) }
  claim result <= into.size - block_size and progress.is_within(bytes, starts, _format)
  claim progress.output(bytes, starts, _format) == before + into[..result]
  claim result == into.size - block_size or progress.records == starts.size
  claim result > 0 or old progress.records == starts.size

  (records, limit) = (order.size / word_size, into.size - block_size)
  var size: Size = 0, at = progress.records, done = progress.bytes
  while at < records and size < limit {
    invariant is_copied(bytes, starts, at, done, before, into, size, _format)
    invariant size > 0 or at == progress.records

    prefetch_after(bytes, order, at)
    start = Size(word(order, at))
    spec record = record_at(bytes, start, _format)
    var newlines: u64 = 0
    while newlines == 0 and size < limit {
      invariant is_copied(bytes, starts, at, done, before, into, size, _format)
      invariant if newlines != 0 {
        size < limit
          and done + masks.first_set_bit(newlines) + 1 == record.size
          and into[size..size + masks.first_set_bit(newlines) + 1] == record[done..]
      }

      newlines = lines.copy_block(bytes, start + done, edit into[size..size + block_size])
      if newlines == 0 {
        bytes.prefetch(start + done + 8 * block_size)
        done += block_size
        size += block_size
      }
    }

    if newlines != 0 {
      proof copy_more(bytes, starts, at, done, before, into, size, record.size - done, _format)
      done += masks.first_set_bit(newlines) + 1
      size += masks.first_set_bit(newlines) + 1
      if size <= limit { (at, done) = (at + 1, 0) }
    }
  }

  // What went past the limit will be copied again.
  proof take_back(bytes, starts, at, done, before, into, size, _format)
  progress = Progress { records: at, bytes: done - max(size - limit, 0) }
  min(size, limit)
}
