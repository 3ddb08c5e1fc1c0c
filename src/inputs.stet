// Reads a run's inputs as one series of records. It takes any mark and header off each, and makes
// the checks that are about how an input starts.
import cli
import ./first_record { FirstRecord }
import ./header { Header }
import ./ledger { Ledger }
import ./origin { Origin, PendingRead }
import ./quotes { Format }
import ./signals { Shield }
import ./top { Top }

// What the command line says about the inputs.
pub data Layout {
  format: Format,
  has_header: Bool,
  is_key_first: Bool,  // They're grouped by field 1, which was given by its number.
  is_separator_given: Bool,
}

fn Layout.is_table(self) -> Bool { @has_header or @format is :csv(_) }

// Only one is open at a time, since there may be thousands.
pub type Inputs {
  current: Origin,
  are_several: Bool = false,
  unopened: List<cli.FileOrDash> = [],  // The next is last.
  top: Top = :nothing,                  // What's taken from the start of each of those.
  lacks_newline: Bool = false,
  first: FirstRecord? = none,  // Until it has passed its check.
}

// Reads just these bytes, with no checks.
pub fn Inputs.only(take origin: Origin) -> Inputs { Inputs { current: origin } }

// Opens the first of `files`, or else standard input, and reads as far as the first record. Returns
// the header for the output too. A long one is stored in `temp_folder`.
pub fn open(
  take files: List<cli.FileOrDash>,
  layout: Layout,
  temp_folder: Path,
  shield: any Shield,
) -> (Inputs, Header) {
  are_several = files.size > 1
  files.reverse()
  current = Origin.open(files.pop()?.path())
  var inputs = Inputs { current, are_several, unopened: files }, header = Header.without_names()
  if layout.is_table() {
    shield.cover(() => { header = inputs.take_header(layout, temp_folder) })
    if are_several { inputs.top = Top.like(header, layout.format) }
  } else if layout.is_key_first {
    inputs.top = :no_mark
    inputs.top.skip(edit inputs.current)
  }

  // A header is the first record. Any other is checked as it's read, since it may be too long to
  // hold.
  if layout.is_key_first and not layout.is_separator_given {
    if layout.has_header {
      first_record.check_header(header, layout.format)
    } else {
      inputs.first = FirstRecord.new(layout.format)
    }
  }

  (inputs, header)
}

// Inputs that have no record are passed over, though a mark in one of those counts.
fn Inputs.take_header(edit self, layout: Layout, temp_folder: Path) -> Header {
  var has_mark = header.skip_mark(edit @current)
  while @current.is_at_end() and @open_next() {
    if header.skip_mark(edit @current) { has_mark = true }
  }

  if not layout.has_header { return Header.without_names(has_mark) }
  Header.read(edit @current, has_mark, layout.format, temp_folder)
}

// Moves on to the next input, and returns whether there was one.
fn Inputs.open_next(edit self) -> Bool {
  file = @unopened.pop() else return false
  Ledger.begin_next()
  @current = Origin.open(file.path())
  true
}

// So many bytes are known to be left, though there may be more.
pub fn Inputs.least_left(self) -> Size { @current.size_left() else 0 }

// Starts to read the records' next bytes. If there are several inputs, it calls `check_end` at the
// end of each, before it opens the next.
pub fn Inputs.start_read<E>(edit self, edit into: [u8], check_end: fn() fails E) -> PendingRead {
  bytes = if @are_several {
    PendingRead.done(@read_joined(edit into, check_end))
  } else {
    @current.start_read(edit into)
  }

  edit first = @first else return bytes
  size = bytes.finish(edit into)
  if first.check(into[..size]) { @first = none }
  PendingRead.done(size)
}

// Reads some of one input, and returns how many bytes that is. It leaves nothing for later, when
// the file might have been closed. A last record that lacks its newline is given one.
fn Inputs.read_joined<E>(edit self, edit into: [u8], check_end: fn() fails E) -> Size {
  loop {
    var size = @current.start_read(edit into).finish(edit into)
    if size == 0 {
      check_end()
      if @lacks_newline { (into[0], size) = ('\n', 1) }
    }

    if size > 0 {
      @lacks_newline = into[size - 1] != '\n'
      Ledger.add_records(into[..size].count(byte => byte == '\n'))
      return size
    }

    if not @open_next() { return 0 }
    @top.skip(edit @current)
  }
}
