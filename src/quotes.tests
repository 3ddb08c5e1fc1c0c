import random

const commas = Format.csv(',')

fn blanked(text: Str) -> Text {
  var bytes = copy text.bytes, quoting = Quoting.ready
  commas.blank(edit bytes, edit quoting)
  bytes.utf8_lossy().replace("\"", "_")
}

test blanked {
  `a,"b,c",d`      => `a,_____,d`
  `"a"",b",c`      => `_______,c`
  `5" nail,"a,b"`  => `5_ nail,_____`
  ` "a,b"`         => ` _a,b_`
  `a"",""",",b`    => `a__,_____,b`
  "\"a\nb\"\n\"\"" => "_____\n__"
  `"a,b`           => `____`
}

test "a block at a time agrees with a byte at a time, wherever the bytes are divided" (
  seed: u64,
  first: Quoting,
  letters: u8,
  cut: u8,
) {
  // The more letters there are, the longer the fields.
  var rng = random.new(seed)
  alphabet = concat(["\"\",\n", "x".repeat(letters % 40)])
  text = List.filled_by(300, _ => alphabet[rng.below(alphabet.size)])

  var expected = List<u8>(), slowly = first
  for byte in text {
    slowly = slowly.after(byte, ',')
    expected.push(if slowly is :quoted { '"' } else { byte })
  }

  var bytes = copy text, quoting = first
  commas.blank(edit bytes[..cut], edit quoting)
  commas.blank(edit bytes[cut..], edit quoting)
  expect (bytes, quoting) == (expected, slowly)
}

test "quotes hide a newline only in CSV" {
  var quoting = Quoting.ready
  expect Format.lines(',').matches_at("\"\n\"\n", 0, '\n', edit quoting) == 0b1010
  expect commas.matches_at("\"\n\"\n", 0, '\n', edit quoting) == 0b1000
}
