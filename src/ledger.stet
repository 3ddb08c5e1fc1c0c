// Counts each input's lines as they're read, to tell where a refused record was. The shuffle sees
// only one run of records, and may refuse one when its input has long been closed.

// The lines of an input's header, and those of its records.
data Counts { header: Size = 0, records: Size = 0 }

// The last input's records needn't have been counted.
pub type LineCounts { ended: List<Counts> = [], open: Counts = Counts {} }

pub locked port Ledger = LineCounts { add_header, add_records, begin_next, open_input, find }
default Ledger = LineCounts {}

pub fn LineCounts.add_header(edit self, lines: Size) { @open.header += lines }

pub fn LineCounts.add_records(edit self, lines: Size) { @open.records += lines }

pub fn LineCounts.begin_next(edit self) { @ended.push(replace(edit @open, Counts {})) }

// Inputs are counted from 0.
pub fn LineCounts.open_input(self) -> Size { @ended.size }

// Given a line among all the records, returns its input and its line there. Lines count from 1.
pub fn LineCounts.find(self, line: Int) -> (Size, Int) {
  var left = line
  for input, counts in @ended {
    if left <= counts.records { return (input, counts.header + left) }
    left -= counts.records
  }

  (@ended.size, @open.header + left)
}

test "each line of each input is found" (inputs: List<(u8, u8)>) {
  var ledger = LineCounts {}, places = List<(Size, Int)>()
  for input, (header, records) in inputs {
    ledger.add_header(header % 3)
    for line in 1..=Int(records % 4) {
      ledger.add_records(1)
      places.push((input, Int(header % 3) + line))
    }

    if input + 1 < inputs.size { ledger.begin_next() }
  }

  for at, place in places { expect ledger.find(at + 1) == place }
}
