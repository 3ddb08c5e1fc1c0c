// The sizes that were asked of the output's parts, such as "80%,10%,rest", and where they end.

// A percentage, in millionths of a percent.
const whole = 100_000_000
type Fraction = Int where 0 <= it <= whole
type Percent = Decimal(6)

// One part's size. The command line gives just one of the two.
data Share { records: Size = 0, fraction: Fraction = 0 }

// With `has_rest`, one more part takes whatever the shares leave.
pub type Parts { shares: List<Share>, has_rest: Bool }

// The sizes don't add up to the number of records that the input has.
pub data WrongTotal { asked: i128, total: Size }

pub WrongTotal is Shown {
  fn text(self) -> LogLine {
    "the parts add up to {@asked} records, but the input has {@total}"
  }
}

pub Parts is Shown {
  fn text(self) -> Text {
    var words = @shares.map(share => {
      if share.fraction > 0 { "{Percent.units(share.fraction)}%" } else { "{share.records}" }
    })

    if @has_rest { words.push("rest") }
    words.join(",")
  }
}

pub Parts is FromText {
  misfit = "must be counts or percentages that cover the input, such as 80%,20% or 1000,5%,rest"

  fn read(text: Str) -> Parts? {
    // There may be thousands, and a list that grew would leave its old copies resident.
    has_rest = text.split(',').last() == "rest"
    count = text.split(',').count() - Int(has_rest)
    var shares = List<Share>()
    shares.reserve_exact(count)
    for word in text.split(',') {
      if shares.size < count { shares.push(try read_share(word)) }
    }

    // Percentages that are wrong for any input are refused now, and not after it has all been read.
    fractions = shares.sum(share => share.fraction)
    if fractions > whole { return none }
    if fractions < whole and not has_rest and text.split(',').all(word => word.ends_with("%")) {
      return none
    }

    Parts { shares, has_rest }
  }
}

fn read_share(word: Str) -> Share? {
  if word.strip_suffix("%") is some(number) {
    Share { fraction: try Fraction.of((try Percent.read(number)).units) }
  } else {
    Share { records: try Size.of(try word.parse_digits(10)) }
  }
}

// How many records these shares ask for. Rounding their sum, and not each, means that no part is
// off by a whole record, and that 100% is all of them.
spec fn asked_by(shares: [Share], total: Int) -> Int {
  shares.sum(share => share.records) + total * shares.sum(share => share.fraction) / whole
}

// Returns how many records have been written by the end of each part, if no group is in the way.
pub fn Parts.ends(self, total: Size) -> List<Size> {
  claim fails
    == if @has_rest { asked_by(@shares, total) > total } else { asked_by(@shares, total) != total }
  claim if succeeds { result.size == @shares.size + Int(@has_rest) }
  claim if succeeds {
    every i in 0..@shares.size { result[i] == asked_by(@shares[..i + 1], total) }
  }

  // No record is left without a part, and none is in two.
  claim if succeeds { (result.last() else 0) == total and result.is_sorted() }

  asked = @asked_of(total)
  if asked > total or (asked < total and not @has_rest) { fail WrongTotal { asked, total } }

  var ends = List<Size>(), records: i128 = 0, fractions: i128 = 0
  ends.reserve_exact(@shares.size + 1)
  for at, share in @shares {
    invariant records == @shares[..at].sum(done => done.records)
    invariant fractions == @shares[..at].sum(done => done.fraction)
    invariant ends.size == at and ends.is_sorted()
    invariant every i in 0..at { ends[i] == asked_by(@shares[..i + 1], total) }

    records += share.records
    fractions += share.fraction
    ends.push(Size(records + total * fractions / whole))
  }

  if @has_rest { ends.push(total) }
  ends
}

fn Parts.asked_of(self, total: Size) -> i128 {
  claim result == asked_by(@shares, total)

  var records: i128 = 0, fractions: i128 = 0
  for share in @shares {
    records += share.records
    fractions += share.fraction
  }

  records + total * fractions / whole
}

pub fn Parts.count(self) -> Int { @shares.size + Int(@has_rest) }
