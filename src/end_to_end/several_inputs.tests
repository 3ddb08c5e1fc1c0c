// How several inputs are read as one, and how a refusal says which it's about.
import random
import server/scenarios { CommandResult, read_file, run_command, start_command, write_file }
import ../main { five, mark, names_in, refusal, with_days, with_tool }
import ../plain_csv

data Style { is_csv: Bool, has_header: Bool, is_grouped: Bool, needs_piles: Bool }

fn Style.options(self) -> Text {
  flags = [(@is_csv, "--csv"), (@has_header, "--header"), (@is_grouped, "-g 1 -t ,")]
  "-m 64K -T data {flags.filter(flag => flag.0).map(flag => flag.1).join(" ")}"
}

fn Style.row(self, number: Int, edit rng: random.Rng) -> Text {
  values: List<Text> = ["u{rng.below(30)}", "{number}{"x".repeat(rng.below(200))}"]
  if not @is_csv { return "{values.join(",")}\n" }
  plain_csv.row_of(values + [plain_csv.any_value(8, edit rng)], edit rng)
}

// A file of these rows, which may lack its last newline. A table's may have a mark.
fn Style.file_of(self, rows: [Text], edit rng: random.Rng) -> Text {
  if rows.is_empty() and rng.below(2) == 0 { return "" }

  top = if (@is_csv or @has_header) and rng.below(2) == 0 { mark } else { "" }
  text = "{top}{if @has_header { "user,n\n" } else { "" }}{rows.join("")}"
  if rng.below(2) == 0 or text.ends_with("\r\n") { text } else { Text(text.trim_suffix("\n")) }
}

test "several inputs are shuffled together, in the order that they're named" with scenarios {
  with_days(() => {
    expect run_command("mon.txt tue.txt --seed 1") == CommandResult { stdout: "e\na\nb\nc\nd\n" }
    expect run_command("--seed 2 tue.txt empty.txt - mon.txt tue.txt", input: "x\ny\n")
      == CommandResult { stdout: "x\nd\nc\ne\ny\na\ne\nb\nd\n" }
    expect run_command("empty.txt empty.txt -s 1") == CommandResult {}

    expect run_command("mon.txt tue.txt -s 1 -o tue.txt") == CommandResult {}
    expect read_file("tue.txt") == "e\na\nb\nc\nd\n"
  })
}

test "parts count the records of all the inputs, and can be read back together" with scenarios {
  with_days(() => {
    expect run_command("mon.txt tue.txt --seed 4 --parts 3,2 --out split") == CommandResult {}
    expect ["part-1", "part-2"].map(name => read_file("split/{name}")?.count("\n")) == [3, 2]
    expect run_command("split/part-2 split/part-1 --seed 5")
      == CommandResult { stdout: "d\nc\ne\na\nb\n" }
  })
}

test "a group may have rows from several inputs" with scenarios {
  with_tool(() => {
    write_file("mon.csv", "ann,\"Good,\nand cheap\"\nbob,Fine\ncy,Bad\n")
    write_file("tue.csv", "dee,New\n\"bob\",Worse\nann,Late\n")
    expect run_command("mon.csv tue.csv --csv --group-by 1 --seed 3").stdout
      == "cy,Bad\ndee,New\nbob,Fine\n\"bob\",Worse\nann,\"Good,\nand cheap\"\nann,Late\n"
  })
}

test "however records are divided among inputs, they get the order of one file" (
  style: Style,
  seed: u64,
) with scenarios {
  set_time_limit(120s)
  with_tool(() => {
    var rng = random.new(seed)
    count = 1 + rng.below(if style.needs_piles { 600 } else { 10 })
    rows = List.filled_by(count, number => style.row(number, edit rng))
    cuts = [0] + List.filled_by(1 + rng.below(5), _ => rng.below(count + 1)).sorted() + [count]
    files =
      List.filled_by(cuts.size - 1, at => style.file_of(rows[cuts[at]..cuts[at + 1]], edit rng))
    for at, file in files { write_file("f{at}", file) }

    piped = rng.below(files.size)
    inputs = List.filled_by(files.size, at => if at == piped { "-" } else { "f{at}" }).join(" ")
    options = "-s {seed} {style.options()}"
    divided = run_command("{inputs} {options}", input: files[piped])
    whole =
      run_command(options, input: "{if style.has_header { "user,n\n" } else { "" }}{rows.join("")}")
    expect (divided.exit_code, whole.exit_code) == (0, 0)
    expect divided.stdout.trim_prefix(mark) == whole.stdout
  })
}

test "no record or quote runs on into the next input" with scenarios {
  with_days(() => {
    expect run_command("- empty.txt tue.txt -s 1", input: "a\nb\nc").stdout == "e\na\nb\nc\nd\n"

    write_file("closing", "\"\n")
    good = "a\n".repeat(each(0, 20_000))
    (last, fault) = each(
      ("\"", "has a quote that's never closed"),
      ("\"\n", "has a quote that's never closed"),
      ("\"\"\r", "has more in a field after its closing quote (see --separator)"),
    )

    result = run_command("- closing -s 1 --csv -m 64K -T .", input: good + last)
    expect result == refusal(1, "\"standard input\": line {good.count("\n") + 1} {fault}")
  })
}

test "each input has its own mark and header, and the output has the first" with scenarios {
  with_days(() => {
    top = "{each("", mark)}letter\r\n"
    write_file("mon", top + "a\nb\nc")
    write_file("tue", "{each("", mark)}letter{each("\n", "\r\n")}d\ne\n")
    write_file("no rows", "letter")
    write_file("marked", mark)
    options = "-s 1 --header {each("", "--csv")}"
    expect run_command("empty.txt mon 'no rows' marked empty.txt tue {options}")
      == CommandResult { stdout: "{top}e\na\nb\nc\nd\n" }
  })
}

test "with --csv alone, each input's mark is left out of its first key" with scenarios {
  with_days(() => {
    write_file("tue", "{mark}\"a\",2\n")
    expect run_command("- tue -s 1 --csv -g 1", input: "a,1\n").stdout == "a,1\n\"a\",2\n"
    expect run_command("empty.txt tue - -s 1 --csv -g 1", input: "a,1\n").stdout
      == "{mark}\"a\",2\na,1\n"
  })
}

test "a column is named by the first input that has a header" with scenarios {
  with_days(() => {
    write_file("tue", "\"id\",\"user\"\n3,a\n")
    options = "-s 1 --csv --header -g user"
    expect run_command("empty.txt - tue {options}", input: "id,user\n1,a\n2,b\n").stdout
      == "id,user\n1,a\n3,a\n2,b\n"
    expect run_command("empty.txt empty.txt {options}")
      == refusal(1, "the header has no column named `user` (see --separator)")
  })
}

test "tables with different marks, quotes and line endings are grouped as one" with scenarios {
  with_days(() => {
    write_file("mon.csv", "{mark}id,user\r\n1,ann\r\n2,bob")
    write_file("tue.csv", "{mark}\"id\",\"user\"\n3,\"ann\"\n4,cy\n5,bob\n")
    expect run_command("empty.txt mon.csv tue.csv -s 4 --csv --header -g user").stdout
      == "{mark}id,user\r\n1,ann\r\n3,\"ann\"\n4,cy\n2,bob\n5,bob\n"
  })
}

test "an input with another header, or none, is refused" with scenarios {
  with_tool(() => {
    write_file("tue", each("user,id\n", "id,user,more\n", "") + "3,a\n")
    first = "id,user\n{"1,a\n".repeat(each(1, 10_000))}"
    expect run_command("- tue -s 1 --header -m 64K -T . {each("", "--csv")}", input: first)
      == refusal(1, "\"tue\": its header doesn't name the same columns as the first, in that order")
  })
}

test "a refused line is given with its input's name, and is counted within that" with scenarios {
  with_tool(() => {
    write_file("mon.tsv", "1\tann\n2\tbob\n3\tann\n")
    write_file("tue.tsv", "4\tcy\n5\n6\tbob\n")
    expect run_command("mon.tsv tue.tsv --group-by 2 --seed 1")
      == refusal(1, "\"tue.tsv\": line 2 has no field 2 (see --separator)")
  })
}

test "a refused line's number counts headers and quoted line breaks, in any input" with scenarios {
  set_time_limit(120s)
  with_days(() => {
    (format, row) = each(("-t ,", "1,a\n"), ("--csv", "1,\"a\nb\"\n"))
    good = row.repeat(each(1, 3, 7000))
    write_file("good", good.trim_end())
    write_file("bad", good + each("short", "short\n{row}"))
    inputs = each("bad good", "good empty.txt bad empty.txt good", "good good bad")
    expect run_command("{inputs} -s 1 --header -g 2 {format} -m 64K -T .")
      == refusal(1, "\"bad\": line {good.count("\n") + 1} has no field 2 (see --separator)")
  })
}

test "a header's bad quote is in line 1 of its input" with scenarios {
  with_days(() => {
    write_file("bad", "\"a\n\n")
    expect run_command("{each("mon.txt", "empty.txt", "")} bad tue.txt -s 1 --csv --header")
      == refusal(1, "\"bad\": line 1 has a quote that's never closed")
  })
}

test "an input that's missing or can't be read is named, and nothing is written" with scenarios {
  with_days(() => {
    out = each("", "-o in", "-o wed.txt", "-o out -p 1,rest")
    expect run_command("mon.txt wed.txt tue.txt --seed 1 {out}")
      == refusal(1, "\"wed.txt\": no such file or folder")
    expect run_command("mon.txt data tue.txt --seed 1 {out}")
      == refusal(1, "\"data\": it's a folder")
    expect names_in(".") == ["data", "empty.txt", "in", "mon.txt", "tue.txt"]
    expect read_file("in") == five
  })
}

test "a missing input is refused without waiting for an earlier one" with scenarios {
  with_tool(() => {
    expect start_command("- wed.txt -s 1").wait_for_exit(1m) == 1
  })
}

test "standard input can be given only once" with scenarios {
  with_days(() => {
    expect run_command("- mon.txt - --seed 1", input: "x\n")
      == refusal(2, "standard input (-) can be given only once (see --help)")
  })
}
