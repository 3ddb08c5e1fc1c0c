// Finds a batch's records and groups as its bytes arrive, and then shuffles an array of their
// starts. It works in a `space` that's only lent to it, which begins with the array of starts.
import random
import ./field { Field }
import ./groups { Groups }
import ./lines { lists_bounds, starts_of }
import ./quotes { Format, Quoting }
import ./word_arrays { word, word_size, words }

// The space that it needs at first.
pub fn min_space(records: Size, group_by: Field?) -> Int {
  word_size * (records + 1) + if group_by is none { 0 } else { groups.min_space(records) }
}

// The space that's enough for any records.
pub fn max_space(records: Size, group_by: Field?) -> Int {
  word_size * (records + 1) + if group_by is none { 0 } else { groups.max_space(records) }
}

// It has `found` records in the first `scanned` bytes, of the `records` that there will be.
pub type Index {
  pub readonly records: Size,
  pub readonly format: Format,
  groups: Groups?,
  scanned: Size = 0,
  quoting: Quoting = :ready,
  found: Size = 0,
}

pub spec fn Index.group_by(self) -> Field? { @groups?.by }

// This and `space` say where the records are in `bytes`.
pub spec fn Index.describes(self, bytes: [u8], space: [u8]) -> Bool {
  starts_size = word_size * (@records + 1)
  @scanned <= bytes.size
    and starts_size <= space.size
    and lists_bounds(words(space[..starts_size]), @found, @format.blanked(bytes[..@scanned]))
    and @quoting == @format.after(:ready, bytes[..@scanned])
    and if @groups is some(known) {
      known.records == @records
        and known.by.format == @format
        and known.describes(bytes[..@scanned], space[starts_size..])
    }
}

// This order of starts has each of the records once, and any groups whole and in their old order.
pub spec fn is_shuffle(order: [Int], bytes: [u8], format: Format, group_by: Field?) -> Bool {
  is_permutation(order, starts_of(format.blanked(bytes)))
    and lines.bounds(format.blanked(bytes)).last() == bytes.size
    and if group_by is some(by) {
      by.format == format and groups.keeps_groups(bytes, order, by)
    }
}

// `salt` only decides where keys fall in a hash table.
pub fn Index.new(
  records: Size,
  format: Format,
  group_by: Field?,
  salt: u64,
  edit space: [u8],
) -> Index {
  require space.size >= min_space(records, group_by), (group_by?.format else format) == format
  claim result.format == format
  claim result.describes([], space) and result.records == records and result.group_by() == group_by
  claim never allocates

  word_arrays.set_word(edit space, 0, 0)
  Index { records, format, groups: group_by.map(by => Groups.new(records, by, salt)) }
}

// Goes on to the end of `bytes`, or returns false if that takes `max_space`.
pub fn Index.extend(edit self, bytes: [u8], edit space: [u8]) -> Bool {
  proved require @describes(bytes, space)
  claim if succeeds { @describes(bytes, space) }
  claim @records == old @records and @format == old @format and @group_by() == old @group_by()

  // The allocator keeps some of what's freed, and no budget could allow for that.
  claim never allocates

  space.edit_split(word_size * (@records + 1), (starts, scratch) => {
    proof if @groups is some(numbered) {
      groups.still_describes(numbered, bytes[..@scanned], bytes, scratch, scratch)
    }

    proof quotes.divides(@format, :ready, bytes, @scanned)
    @found = lines.find_ends(bytes, @scanned, @format, edit @quoting, edit starts, @found)
    @scanned = bytes.size
    edit known = @groups else return true
    known.number(bytes, starts, @found, edit scratch)
  })
}

// Makes an array of the records' starts in a random order, and returns where that is in `space`.
pub fn Index.shuffle(self, bytes: [u8], seed: u64, edit space: [u8]) -> Size {
  proved require @describes(bytes, space)
  claim result + word_size * @records <= space.size
  claim is_shuffle(words(space[result..result + word_size * @records]), bytes, @format, @group_by())
  claim never allocates

  // The array may hold an earlier batch's starts, and none of those can be left.
  if @found != @records or word(space, @found) != bytes.size {
    panic("a batch is the records that were counted")
  }

  starts_size = word_size * (@records + 1)
  prove words(space[..starts_size]) == lines.bounds(@format.blanked(bytes[..@scanned]))
  prove @scanned == bytes.size

  var rng = random.new(seed)
  known = @groups else {
    prove words(space[..word_size * @records]) == starts_of(@format.blanked(bytes))
    word_arrays.shuffle_words(edit space[..word_size * @records], edit rng)
    return 0
  }

  starts_size + space.edit_split(
    starts_size,
    (starts, scratch) => known.shuffle(bytes, starts, edit rng, edit scratch),
  )
}
