// Divides a chunk where its records end, and carries an unfinished one on to the next chunk.
import ./lines
import ./quotes { Format, Quoting }
import ./record { Partial }

// A chunk's bytes. `head` belongs to the record that was under way, `whole` is whole records, and
// `tail` begins another.
pub data Pieces { head: [u8], is_head_ended: Bool, whole: [u8], tail: [u8] }

pub fn Pieces.of(chunk: [u8], format: Format, quoting: Quoting) -> Pieces {
  spec blanked = format.blanked_from(quoting, chunk)
  claim result.head + result.whole + result.tail == chunk
  claim result.head.size == lines.record_at(blanked, 0, :lines(format.separator())).size
  claim result.is_head_ended == (blanked[..result.head.size].last() == '\n')
  claim result.whole.is_empty() or format.blanked(result.whole).last() == '\n'
  claim not blanked[chunk.size - result.tail.size..].has('\n')
  claim result.is_head_ended or result.head == chunk

  newline = lines.find_end(chunk, format, quoting)
  start = min(newline + 1, chunk.size)
  end = start + lines.whole_size(chunk[start..], format)
  proof if newline < chunk.size { quotes.starts_afresh(format, quoting, chunk, start) }
  proof quotes.divides(format, :ready, chunk[start..], end - start)
  Pieces {
    head: chunk[..start],
    is_head_ended: newline < chunk.size,
    whole: chunk[start..end],
    tail: chunk[end..],
  }
}

// Carries `partial` over this chunk. If its record ends there, this moves that to `finished`, and
// returns true. A last record that lacks its newline is given one, or it would run into whichever
// record came next.
pub fn Pieces.carry(
  self,
  edit partial: Partial,
  edit finished: Partial,
  temp_folder: Path,
) -> Bool {
  // No byte of the head or the tail is lost. An empty head is the end of the input.
  spec lacks_newline = @head.is_empty() and old partial.size > 0
  spec ending = if lacks_newline { "\n".bytes } else { @head }
  claim if succeeds { result == (lacks_newline or @is_head_ended) }
  claim if succeeds and not result { partial.has_added(old partial, ending) }
  claim if succeeds and result {
    finished.has_added(old partial, ending)
      and partial.size == @tail.size
      and (partial.bytes() is none or partial.bytes() == @tail)
  }

  is_cut_off = @head.is_empty() and partial.size > 0
  partial.add(if is_cut_off { "\n".bytes } else { @head }, temp_folder)
  if not is_cut_off and not @is_head_ended { return false }

  swap(edit partial, edit finished)
  partial.clear()
  partial.add(@tail, temp_folder)
  true
}
