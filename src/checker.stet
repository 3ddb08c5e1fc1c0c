// Refuses a CSV table's first record that has a bad quote or too few fields. It's given every byte
// in order, so only it has to count the lines that quotes hide.
import masks
import ./field { FieldNumber, MissingField }
import ./quotes { Format, Quoting, CsvSeparator, matches_at }

// `line` is where the record begins, counted from 1.
pub data BadQuote { line: Int, is_closed: Bool }

pub BadQuote is Shown {
  fn text(self) -> LogLine {
    if @is_closed {
      "line {@line} has more in a field after its closing quote (see --separator)"
    } else {
      "line {@line} has a quote that's never closed"
    }
  }
}

// It accepts any plain lines. A missing field in those is refused when keys are looked for.
pub type Checker {
  pub readonly format: Format,
  needed: FieldNumber,
  pub readonly quoting: Quoting = :ready,
  newlines: Size = 0,
  record: Progress = Progress { line: 1 },
  after_quote: u64 = 0,  // It's 1 if the last byte was a closing quote,
  after_cr: u64 = 0,     // and this is if it was a CR after one.
}

// The record that's under way.
data Progress { line: Int, fields: Int = 1, has_begun: Bool = false }

pub fn Checker.new(format: Format, needed: FieldNumber = 1) -> Checker {
  Checker { format, needed }
}

// How many fields of CSV the record that's under way has so far.
pub fn Checker.fields(self) -> Int { @record.fields }

pub simd fn Checker.check(edit self, bytes: [u8]) {
  :csv(separator) = @format else return

  // A local one stays in registers.
  var local = self
  for at in 0..bytes.size by 64 { local.check_block(bytes, at, separator) }
  self = local
}

inline fn Checker.check_block(edit self, bytes: [u8], at: Size, separator: CsvSeparator) {
  last = min(bytes.size - at, 64) - 1
  was_quoted = u64(@quoting is :quoted)
  quoted = quotes.quoted_at(bytes, at, separator, edit @quoting)
  newlines = matches_at(bytes, at, '\n')
  var separators = matches_at(bytes, at, separator) & ~quoted, ends = newlines & ~quoted

  // A quote may follow a closing one, since that's how `""` is read.
  closing = ((quoted <<% 1) | was_quoted) & ~quoted
  after_quote = (closing <<% 1) | replace(edit @after_quote, (closing >> last) & 1)
  crs = after_quote & matches_at(bytes, at, '\r')
  after_cr = (crs <<% 1) | replace(edit @after_cr, (crs >> last) & 1)
  faults = ((after_quote & ~(quoted | separators | ends | crs)) | (after_cr & ~ends))
    & (u64.max_value() >> (63 - last))

  @record.has_begun = ends >> last == 0
  while ends != 0 {
    so_far = ends ^ (ends - 1)
    if (faults & so_far) != 0 { break }
    @record.fields += (separators & so_far).count_ones()
    @check_fields()
    (@record.line, @record.fields) = (@newlines + (newlines & so_far).count_ones() + 1, 1)
    separators &= ~so_far
    ends = masks.clear_first_set_bit(ends)
  }

  if faults != 0 { fail BadQuote { line: @record.line, is_closed: true } }
  @record.fields += separators.count_ones()
  @newlines += newlines.count_ones()
}

inline fn Checker.check_fields(self) {
  if @record.fields < @needed { fail MissingField { line: @record.line, field: @needed } }
}

// Checks that the input may end here.
pub fn Checker.check_end(self) {
  if @quoting is :quoted or @after_cr == 1 {
    fail BadQuote { line: @record.line, is_closed: @after_cr == 1 }
  }

  if @record.has_begun { @check_fields() }
}

// An empty chunk is the input's end.
pub fn Checker.check_chunk(edit self, chunk: [u8]) {
  if chunk.is_empty() { @check_end() } else { @check(chunk) }
}
