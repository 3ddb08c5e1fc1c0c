// Sets aside the busiest group of each pile that's unusually large. A group's order is fixed, so
// its first record can stand in for it in every later shuffle or scatter, and the others need never
// be loaded. That has no effect on the order, so it's enough to guess which group is the busiest.
import cores
import file_changes
import io
import ./choices { Settings }
import ./field { Field, Place }
import ./pile { Aside, Pile }
import ./record { Record }

// Each takes another open file.
const max_asides = 32

// A group is set aside if it has an eighth of the samples.
const samples = 64
const sample_size = 16 * 1024

// An aside keeps its key in memory.
const max_key = 256

pub fn set_aside(edit piles: [Pile], settings: Settings) {
  by = settings.group_by else return
  by_size = List.filled_by(piles.size, at => at).sorted_by(at => -piles[at].size)
  var jobs = List<Job>()
  for at in by_size.first_items(max_asides) {
    usual = piles[by_size[piles.size / 2]].size
    if piles[at].size > usual + usual / 8 and busiest_key(piles[at], by) is some(key) {
      jobs.push(Job { pile: at, key, others: file_changes.create_unnamed(settings.temp_folder) })
    }
  }

  counts = if settings.plan.cores == 1 or jobs.size <= 1 {
    jobs.map(job => job.sift(piles[job.pile], by, settings))
  } else {
    cores.map(jobs, job => job.sift(piles[job.pile], by, settings))
  }

  for (size, records) in reverse counts {
    Job { pile: at, key, others } = jobs.pop() else panic("each job has a count")
    edit pile = piles[at]
    file = replace(edit pile.file, others)
    if records > 0 { pile.aside = Aside { key, file, size, records } }
    pile.size -= size
    pile.records -= records
  }
}

fn busiest_key(pile: Pile, by: Field) -> List<u8>? {
  var votes = Map<List<u8>, Int>(), buffer = List.filled(min(sample_size, pile.size), u8(0))
  for sample in 0..samples {
    start = Int(i128(pile.size) * sample / samples)
    edit bytes = buffer[..min(buffer.size, pile.size - start)]
    pile.read_at(start, edit bytes)
    (_, some(rest)) = bytes.cut('\n') else continue
    end = rest.find('\n') else continue
    key = by.find(rest[..end + 1]) else panic("a record's field is found before it's put in a pile")
    if key.end - key.start <= max_key { votes.increment(rest[key.start..key.end]) }
  }

  for key, count in votes {
    if count >= samples / 8 and votes.all((_, other) => other <= count) { return key }
  }

  none
}

data Job { pile: Int, key: List<u8>, others: io.File }

// Moves the group's first record and those of other groups to `others`, and closes up the rest in
// the pile's own file. Returns the bytes and the records that are left there.
fn Job.sift(self, pile: Pile, by: Field, settings: Settings) -> (Size, Size) {
  plan = settings.plan
  var kept = Sink.new(pile.file, plan.chunk), moved = Sink.new(@others, plan.chunk)
  var source = pile.source(), is_after_first = false
  whole_key = Place { start: 0, end: @key.size }

  // A record is written only once it's been read, and never further on than it was.
  source.each_record([], plan.chunk, plan.window, settings.temp_folder, record => {
    key = by.find_in(record) else panic("a record's field is found before it's put in a pile")
    if field.are_equal(:held(@key), whole_key, record, key) and replace(edit is_after_first, true) {
      kept.add(record)
    } else {
      moved.add(record)
    }
  })

  kept.flush()
  moved.flush()
  pile.file.resize(kept.written)
  (kept.written, kept.records)
}

// Writes records to a file, from its start.
type Sink {
  file: read io.File,
  buffer: List<u8>,
  buffered: Size = 0,
  written: Size = 0,
  records: Size = 0,
}

fn Sink.new(file: io.File, size: Size) -> Sink { Sink { file, buffer: List.filled(size, u8(0)) } }

inline fn Sink.add(edit self, record: Record) {
  record.each_piece(piece => {
    if @buffered + piece.size > @buffer.size { @flush() }
    if piece.size > @buffer.size {
      @file.write_at(@written, piece)
      @written += piece.size
    } else {
      @buffer[@buffered..@buffered + piece.size].copy_from(piece)
      @buffered += piece.size
    }
  })

  @records += 1
}

fn Sink.flush(edit self) {
  @file.write_at(@written, @buffer[..@buffered])
  @written += replace(edit @buffered, 0)
}
