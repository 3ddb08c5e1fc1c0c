// Sets aside the busiest group of each pile that's unusually large. A group's order is fixed, so
// its first record can stand in for it in every later shuffle or scatter, and the others need never
// be loaded. That has no effect on the order, so it's enough to guess which group is the busiest.
import cores
import io
import ./field { Field, Place }
import ./lines
import ./pile { Aside, Pile }
import ./quotes { Format }
import ./record { Record }
import ./settings { Settings }
import ./temp
import ./value { value_of }

// Each takes another open file.
const max_asides = 32

// A group is set aside if it has an eighth of the samples.
const samples = 64
const sample_size = 16 * 1024

// An aside keeps its key in memory.
const max_key = 256

pub fn set_aside(edit piles: [Pile], settings: Settings) {
  // What leaves a pile is counted in its aside.
  claim if succeeds { has_same_totals(piles, old piles) }

  by = settings.group_by() else return
  by_size = List.filled_by(piles.size, at => at).sorted_by(at => -piles[at].size)
  var jobs = List<Job>()
  for at in by_size.first_items(max_asides) {
    usual = piles[by_size[piles.size / 2]].size
    if piles[at].size > usual + usual / 8 and busiest_key(piles[at], by) is some(key) {
      jobs.push(Job { pile: at, key, others: temp.create(settings.temp_folder) })
    }
  }

  counts = if settings.plan.cores == 1 or jobs.size <= 1 {
    jobs.map(job => job.sift(piles[job.pile], by, settings))
  } else {
    cores.map(jobs, job => job.sift(piles[job.pile], by, settings))
  }

  for (size, records) in reverse counts {
    Job { pile: at, key, others } = jobs.pop() else panic("each job has a count")
    edit pile = piles[at]
    if pile.aside is not none or (size == 0) != (records == 0) {
      panic("a pile is sifted once, and only records are left in its file")
    }

    file = replace(edit pile.file, others)
    if records > 0 { pile.aside = Aside { key, file, size, records } }
    pile.size -= size
    pile.records -= records
  }
}

spec fn has_same_totals(piles: [Pile], before: [Pile]) -> Bool {
  piles.size == before.size and every at, pile in piles {
    was = before[at]
    pile.size + (pile.aside?.size else 0) == was.size + (was.aside?.size else 0)
      and pile.records + (pile.aside?.records else 0) == was.records + (was.aside?.records else 0)
      and pile.seed == was.seed
  }
}

fn busiest_key(pile: Pile, by: Field) -> List<u8>? {
  var votes = Map<List<u8>, Int>(), buffer = List.filled(min(sample_size, pile.size), u8(0))
  for sample in 0..samples {
    start = Int(i128(pile.size) * sample / samples)
    edit bytes = buffer[..min(buffer.size, pile.size - start)]
    pile.read_at(start, edit bytes)
    (_, some(later)) = bytes.cut('\n') else continue
    rest = later[guess_start(later, by.format)..]
    end = lines.find_end(rest, by.format)
    if end == rest.size { continue }
    key = by.find(rest[..end + 1]) else {
      if by.format is :csv(_) { continue }  // The guess was wrong.
      panic("a record's field is found before it's put in a pile")
    }

    if key.end - key.start <= max_key { votes.increment(rest[key.start..key.end]) }
  }

  for key, count in votes {
    if count >= samples / 8 and votes.all((_, other) => other <= count) { return key }
  }

  none
}

// Where a record starts, in bytes that follow a newline. In CSV that may have been inside quotes,
// so this reads on both ways until they agree. If they never do, it supposes that it wasn't.
simd fn guess_start(bytes: [u8], format: Format) -> Size {
  if format is :lines(_) { return 0 }

  var behind: Size = 0, ahead = lines.find_end(bytes, format, :quoted) + 1
  while behind != ahead {
    if ahead > bytes.size { return 0 }
    next = behind + lines.find_end(bytes[behind..], format) + 1
    (behind, ahead) = (min(next, ahead), max(next, ahead))
  }

  if ahead > bytes.size { 0 } else { ahead }
}

data Job { pile: Int, key: List<u8>, others: io.File }

// Moves the group's first record and those of other groups to `others`, and closes up the rest in
// the pile's own file. Returns the bytes and the records that are left there.
fn Job.sift(self, pile: Pile, by: Field, settings: Settings) -> (Size, Size) {
  plan = settings.plan
  var source = pile.source(by.format)
  var sieve = Sieve { kept: Sink.new(pile.file, plan.chunk), moved: Sink.new(@others, plan.chunk) }

  // A record is written only once it's been read, and never further on than it was.
  source.each_record([], plan.chunk, plan.window, settings.temp_folder, record => {
    sieve.add(record, by, @key)
  })

  sieve.kept.flush()
  sieve.moved.flush()
  pile.file.resize(sieve.kept.end.size)
  (sieve.kept.end.size, sieve.kept.records)
}

type Sieve { kept: Sink, moved: Sink, is_after_first: Bool = false }

inline fn Sieve.add(edit self, record: Record, by: Field, busy_key: [u8]) {
  // A record goes to the end of just one file, and is kept only if it's a later one of the group.
  claim if succeeds and record is :held(bytes) {
    is_busy = by.key_in(bytes) == value_of(busy_key, by.format)
    @is_after_first == (old @is_after_first or is_busy)
      and if is_busy and old @is_after_first {
        @kept.has_added(old @kept, bytes, 1) and @moved.has_added(old @moved, [], 0)
      } else {
        @moved.has_added(old @moved, bytes, 1) and @kept.has_added(old @kept, [], 0)
      }
  }

  key = by.find_in(record) else panic("a record's field is found before it's put in a pile")
  is_busy = by.are_equal(:held(busy_key), Place { start: 0, end: busy_key.size }, record, key)
  if is_busy and replace(edit @is_after_first, true) {
    @kept.add(record)
  } else {
    @moved.add(record)
  }
}

// Writes records to a file, from its start.
type Sink { end: FileEnd, buffer: List<u8>, buffered: Size = 0, records: Size = 0 }
  claim @buffered <= @buffer.size

fn Sink.new(file: io.File, size: Size) -> Sink {
  Sink { end: FileEnd { file }, buffer: List.filled(size, u8(0)) }
}

// What the file will have after a flush.
spec fn Sink.contents(self) -> [u8] { @end.written + @buffer[..@buffered] }

spec fn Sink.has_added(self, before: Sink, bytes: [u8], records: Int) -> Bool {
  @contents() == before.contents() + bytes and @records == before.records + records
}

inline fn Sink.add(edit self, record: Record) {
  claim if succeeds and record is :held(bytes) { @has_added(old self, bytes, 1) }

  record.each_piece(piece => @add_piece(piece))
  @records += 1
}

inline fn Sink.add_piece(edit self, piece: [u8]) {
  claim if succeeds { @contents() == (old self).contents() + piece }
  claim @records == old @records

  if @buffered + piece.size > @buffer.size { @flush() }
  if piece.size > @buffer.size {
    @end.write(piece)
  } else {
    @buffer[@buffered..@buffered + piece.size].copy_from(piece)
    @buffered += piece.size
  }
}

fn Sink.flush(edit self) {
  claim if succeeds { @end.written == (old self).contents() and @buffered == 0 }
  claim @records == old @records and @buffer.size == old @buffer.size

  @end.write(@buffer[..@buffered])
  @buffered = 0
}

type FileEnd { file: read io.File, size: Size = 0, written: ProofOnly<List<u8>> = proof_only([]) }
  claim @written.size == @size

fn FileEnd.write(edit self, bytes: [u8]) {
  claim if succeeds {
    @written == old @written + bytes and io.File.write_at returned _
  }

  claim before io.File.write_at(_, at, data) { at == old @size and data == bytes }

  @file.write_at(@size, bytes)
  @size += bytes.size
  @written = proof_only(@written + bytes)
}
