// What --csv does.
import server/scenarios { CommandResult, read_file, run_command }
import ../main { Delivery, mark, names_in, output_digest, refusal, run_on, with_tool }

const reviews_top = "{mark}id,review\r\n"

const reviews: List<Text> = [
  "1,\"Good,\r\nand cheap\"\r\n",
  "2,plain\r\n",
  "3,\"She said \"\"no\"\"\n\nand left\"\r\n",
  "4,a 5\" nail\r\n",
  "5,\"\"\n",
]

// A table of the reviews with these ids.
fn reviews_table(ids: [Int]) -> Text { reviews_top + ids.map(id => reviews[id - 1]).join("") }

// It has a byte-order mark, and 800 rows of 150 users.
const quoted_keys: [u8] = embed "../samples/quoted_keys.csv"

test "CSV rows stay whole, and each part is a table that can be read back" with scenarios {
  with_tool(() => {
    (input, delivery) = (reviews_table([1, 2, 3, 4, 5]).trim_end(), each(Delivery.all))
    expect run_on(input, "-s 1 --csv --header", delivery)
      == CommandResult { stdout: reviews_table([5, 1, 2, 3, 4]) }

    expect run_on(input, "-s 5 --csv --header -p 2,0,3 -o split", delivery) == CommandResult {}
    expect read_file("split/part-1") == reviews_table([1, 4])
    expect read_file("split/part-2") == reviews_top
    expect run_command("split/part-3 -s 6 --csv --header")
      == CommandResult { stdout: reviews_table([5, 3, 2]) }
  })
}

test "CSV rows are grouped by their keys' values" with scenarios {
  with_tool(() => {
    top = "name,\"user id\",note\n"
    ann = [
      "\"Lee, Ann\",ann,first\n",
      "Ann,\"ann\",\"second\nline\"\n",
      "\"Lee,\nAnn\",ann,third\n",
    ]
    nail = ["Bob,\"5\"\" nail\",first\n", "\"Day, Bob\",5\" nail,second\n"]
    empty = ["Cy,,first\n", "Cy,\"\",second\n"]
    other = "Other,Ann,alone\n"
    input = [top, ann[0], nail[0], ann[1], empty[0], nail[1], empty[1], other, ann[2]].join("")
    expect run_command("-s 2 --csv --header -g 'user id'", input: input).stdout
      == [top, other, nail.join(""), empty.join(""), ann.join("")].join("")
  })
}

test "CSV groups keep their saved order in piles, with a mark before the first key" with scenarios {
  with_tool(() => {
    expect output_digest("-s 4 --csv -t ';' -g 1 -m 64K -T .", quoted_keys.utf8_lossy())
      == "6c73d20f1d40f0eb251c13b6ecc88f0a9c9894c01674ee7a3eb32b8874db68c9"
  })
}

test "a CSV table is refused by the line where its bad record begins" with scenarios {
  with_tool(() => {
    // Many rows need piles.
    count = each(1, 5000)
    (good, line) = ("id,\"re\nview\"\n{"1,\"two\nlines\"\n".repeat(count)}", 3 + 2 * count)
    command = "-s 7 --csv --header -g 2 -m 64K -T data {each("", "-o out", "-o out -p 1,rest")}"
    expect run_command(command, input: "{good}3,\"never \"\"closed\"\"\n4,fine\n")
      == refusal(1, "line {line} has a quote that's never closed")
    expect run_command(command, input: "{good}\"3\n\",\"a\"\r")
      == refusal(1, "line {line} has more in a field after its closing quote (see --separator)")
    expect run_command(command, input: "{good}\"3,\n\"\n4,\"")
      == refusal(1, "line {line} has no field 2 (see --separator)")
    expect names_in(".") == ["data", "in"]
  })
}

test "a bad quote is refused without a header or groups too" with scenarios {
  with_tool(() => {
    expect run_command("-s 7 --csv", input: "1,\"two\nlines\"\n2,\"closed\" early\n3,fine\n")
      == refusal(1, "line 3 has more in a field after its closing quote (see --separator)")
  })
}

test "a name that's in a CSV header twice is refused, however it's quoted" with scenarios {
  with_tool(() => {
    input = "customer,total,\"customer\"\nann,1,bob\n"
    expect run_command("-s 8 --csv --header -g customer", input: input)
      == refusal(1, "the header has more than one column named `customer`")
  })
}

test "a CSV separator needs no --group-by, and can't be a quote, a CR or a newline" with scenarios {
  with_tool(() => {
    expect run_command(`-s 1 --csv -t '\t'`, input: "a\t\"b\nc\"\nd,\"e").stdout
      == "a\t\"b\nc\"\nd,\"e\n"
    expect run_command("in -s 1 --csv -t '{each("\"", "\r", "\n")}'").exit_code == 2
    expect run_command("in -s 1 -g 1 -t '\"'").exit_code == 0
  })
}
