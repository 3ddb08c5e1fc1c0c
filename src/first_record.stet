// Notices a forgotten separator. Field 1 is never missing, so grouping by it would otherwise make
// each whole record its own key.
import ./checker { Checker }
import ./header { Header }
import ./lines
import ./quotes { Format }

const usual_separators = ascii_set(",;\t |")

// The first record seems to have another separator than the default.
pub data OneField {}

pub OneField is Shown {
  fn text(self) -> LogLine {
    usual: Literal = "a comma, semicolon, tab, space or |"
    advice: Literal = "to say what divides its fields, give --csv or --separator"
    "the first record is all one field, though it has {usual} ({advice})"
  }
}

// A run's first record, which may be too long to hold.
pub type FirstRecord { checker: Checker, seems_divided: Bool = false }

pub fn FirstRecord.new(format: Format) -> FirstRecord {
  FirstRecord { checker: Checker.new(format) }
}

// Takes the input's next bytes, which are empty at its end, and returns whether it has seen enough.
// It refuses a record whose only field has one of the usual separators in it.
pub fn FirstRecord.check(edit self, bytes: [u8]) -> Bool {
  line = bytes[..lines.find_end(bytes, @checker.format, @checker.quoting)]
  if bytes.is_empty() { @checker.check_end() } else { @checker.check(line) }

  has_second_field = if @checker.format is :lines(separator) {
    line.has(separator)
  } else {
    @checker.fields() > 1
  }

  if has_second_field { return true }

  @seems_divided = @seems_divided or line.find_in(usual_separators) is not none
  has_ended = bytes.is_empty() or line.size < bytes.size
  if has_ended and @seems_divided { fail OneField {} }
  has_ended
}

pub fn check_header(header: Header, format: Format) {
  var first = FirstRecord.new(format), has_passed = false
  header.each_piece(piece => { has_passed = has_passed or first.check(piece) })
}
