// Helpers that run the real main on a simulated machine. The tests that use them are in
// end_to_end/, which has a file for each subject.
import codec
import file_details
import io
import random
import sha256
import tasks
import server/scenarios {
  CommandResult, check_all_or_nothing, main_host, read_file, run_command, set_disk_fault,
  start_command, write_file,
}
import ./plain_csv

pub const five = "a\nb\nc\nd\ne\n"

// Runs a test's commands on a machine whose file `in` has five records.
pub fn with_tool(scene: fn()) {
  scenarios.run(main, autostart: false, files: [("in", five)], scene)
}

// Runs a test's commands on a machine where mon.txt and tue.txt have the five records between them.
pub fn with_days(scene: fn()) {
  with_tool(() => {
    write_file("mon.txt", "a\nb\nc\n")
    write_file("tue.txt", "d\ne\n")
    write_file("empty.txt", "")
    scene()
  })
}

pub fn refusal(exit_code: Int, message: Str) -> CommandResult {
  CommandResult { exit_code, stderr: "fairshuffle: {message}\n" }
}

// The SHA-256 of what a command prints, which has to succeed.
pub fn output_digest(command: Str, input: Str = "") -> Text {
  result = run_command(command, input: input)
  expect result.exit_code == 0
  codec.hex(sha256.sha256(result.stdout))
}

pub fn names_in(folder: Path) -> List<Text> {
  main_host().run_function(() => io.list_names(folder))
}

// More than the smallest budget holds.
pub fn numbers() -> Text { List.filled_by(10_000, n => "{n}\n").join("") }

pub fn numbered_lines(count: Size, line: fn(Int) -> Text) -> Text {
  List.filled_by(count, i => "{line(i + 1)}\n").join("")
}

pub const mark = "\u{feff}"

pub fn mark_refusal(name: Str = "") -> CommandResult {
  refusal(
    1,
    "{name}the input begins with a byte-order mark, which would part the first record from its group"
      + " (to remove it, pass the input through `tail -c +4`)",
  )
}

// The user of each event in a table.
pub type Users = List<u8> where 1 <= it.size <= 40

// How a run gets its input.
pub type Delivery = file | pipe | byte_by_byte

pub fn run_on(input: Str, command: Str, delivery: Delivery) -> CommandResult {
  match delivery {
    :file => {
      write_file("table", input)
      run_command("table {command}")
    }
    :pipe => run_command(command, input: input)
    :byte_by_byte => {
      process = start_command(command)
      for byte in input.bytes {
        process.type_bytes([byte])
        _ = tasks.sleep(1ms)
      }

      process.close_input()
      exit_code = process.wait_for_exit(1m) else panic("it's still running")
      CommandResult { exit_code, stdout: process.stdout(), stderr: process.stderr() }
    }
  }
}

pub const staff = 50

// Makes an empty folder that only its owner and the staff may use.
pub fn make_shared_folder(path: Path) {
  main_host().run_function(() => {
    io.make_folders(path)
    file_details.chown(path, none, staff)
    file_details.chmod(path, 0o2770)
  })
}

pub fn group_and_mode(path: Path) -> (Int, Int)? {
  found = try main_host().run_function(() => file_details.metadata(path, false))
  (found.group, found.mode)
}

test "more than 20,000 parts are refused under 8M, before the input is opened" with scenarios {
  with_tool(() => {
    expect run_command("x -s 1 -m {each("64K", "8388607")} -o out -p {"0,".repeat(20_000)}rest")
      == refusal(2, "more than 20,000 parts need a --memory of 8M or more (see --help)")
    expect names_in(".") == ["data", "in"]
  })
}

test "more than 10,000 parts are refused if their folder's name is very long" with scenarios {
  with_tool(() => {
    limit = "more than 10,000 parts need a folder whose own name has 238 bytes or fewer"
    expect run_command("x -s 1 -o {"x".repeat(239)} -p {"0,".repeat(10_000)}rest")
      == refusal(2, "{limit} (see --help)")
    expect names_in(".") == ["data", "in"]
  })
}

test "a budget has to be a size of 64K or more" with scenarios {
  with_tool(() => {
    expect run_command("in -s 1 -m {each("512", "65535", "lots")}")
      == refusal(2, "--memory must be a size of 64K or more, such as 500M (see --help)")
  })
}

test "a missing input or seed is refused" with scenarios {
  with_tool(() => {
    expect run_command("x -s 1 -o out") == refusal(1, "\"x\": no such file or folder")
    expect read_file("out") is none
    expect run_command("in").exit_code == 2
    expect run_command("in --seed=-1").exit_code == 2
  })
}

test "several inputs are shuffled together, in the order that they're named" with scenarios {
  with_days(() => {
    expect run_command("mon.txt tue.txt --seed 1") == CommandResult { stdout: "e\na\nb\nc\nd\n" }
    expect run_command("--seed 2 tue.txt empty.txt - mon.txt tue.txt", input: "x\ny\n")
      == CommandResult { stdout: "x\nd\nc\ne\ny\na\ne\nb\nd\n" }
    expect run_command("empty.txt empty.txt -s 1") == CommandResult {}

    expect run_command("mon.txt tue.txt -s 1 -o tue.txt") == CommandResult {}
    expect read_file("tue.txt") == "e\na\nb\nc\nd\n"
  })
}

test "parts count the records of all the inputs, and can be read back together" with scenarios {
  with_days(() => {
    expect run_command("mon.txt tue.txt --seed 4 --parts 3,2 --out split") == CommandResult {}
    expect ["part-1", "part-2"].map(name => read_file("split/{name}")?.count("\n")) == [3, 2]
    expect run_command("split/part-2 split/part-1 --seed 5")
      == CommandResult { stdout: "d\nc\ne\na\nb\n" }
  })
}

test "a group may have rows from several inputs" with scenarios {
  with_tool(() => {
    write_file("mon.csv", "ann,\"Good,\nand cheap\"\nbob,Fine\ncy,Bad\n")
    write_file("tue.csv", "dee,New\n\"bob\",Worse\nann,Late\n")
    expect run_command("mon.csv tue.csv --csv --group-by 1 --seed 3").stdout
      == "cy,Bad\ndee,New\nbob,Fine\n\"bob\",Worse\nann,\"Good,\nand cheap\"\nann,Late\n"
  })
}

data Style { is_csv: Bool, has_header: Bool, is_grouped: Bool, needs_piles: Bool }

fn Style.options(self) -> Text {
  flags = [(@is_csv, "--csv"), (@has_header, "--header"), (@is_grouped, "-g 1 -t ,")]
  "-m 64K -T data {flags.filter(flag => flag.0).map(flag => flag.1).join(" ")}"
}

fn Style.row(self, number: Int, edit rng: random.Rng) -> Text {
  values: List<Text> = ["u{rng.below(30)}", "{number}{"x".repeat(rng.below(200))}"]
  if not @is_csv { return "{values.join(",")}\n" }
  plain_csv.row_of(values + [plain_csv.any_value(8, edit rng)], edit rng)
}

// A file of these rows, which may lack its last newline. A table's may have a mark.
fn Style.file_of(self, rows: [Text], edit rng: random.Rng) -> Text {
  if rows.is_empty() and rng.below(2) == 0 { return "" }

  top = if (@is_csv or @has_header) and rng.below(2) == 0 { mark } else { "" }
  text = "{top}{if @has_header { "user,n\n" } else { "" }}{rows.join("")}"
  if rng.below(2) == 0 or text.ends_with("\r\n") { text } else { Text(text.trim_suffix("\n")) }
}

test "however records are divided among inputs, they get the order of one file" (
  style: Style,
  seed: u64,
) with scenarios {
  set_time_limit(120s)
  with_tool(() => {
    var rng = random.new(seed)
    count = 1 + rng.below(if style.needs_piles { 600 } else { 10 })
    rows = List.filled_by(count, number => style.row(number, edit rng))
    cuts = [0] + List.filled_by(1 + rng.below(5), _ => rng.below(count + 1)).sorted() + [count]
    files =
      List.filled_by(cuts.size - 1, at => style.file_of(rows[cuts[at]..cuts[at + 1]], edit rng))
    for at, file in files { write_file("f{at}", file) }

    piped = rng.below(files.size)
    inputs = List.filled_by(files.size, at => if at == piped { "-" } else { "f{at}" }).join(" ")
    options = "-s {seed} {style.options()}"
    divided = run_command("{inputs} {options}", input: files[piped])
    whole =
      run_command(options, input: "{if style.has_header { "user,n\n" } else { "" }}{rows.join("")}")
    expect (divided.exit_code, whole.exit_code) == (0, 0)
    expect divided.stdout.trim_prefix(mark) == whole.stdout
  })
}

test "no record or quote runs on into the next input" with scenarios {
  with_days(() => {
    expect run_command("- empty.txt tue.txt -s 1", input: "a\nb\nc").stdout == "e\na\nb\nc\nd\n"

    write_file("closing", "\"\n")
    good = "a\n".repeat(each(0, 20_000))
    (last, fault) = each(
      ("\"", "has a quote that's never closed"),
      ("\"\n", "has a quote that's never closed"),
      ("\"\"\r", "has more in a field after its closing quote (see --separator)"),
    )

    result = run_command("- closing -s 1 --csv -m 64K -T .", input: good + last)
    expect result == refusal(1, "\"standard input\": line {good.count("\n") + 1} {fault}")
  })
}

test "each input has its own mark and header, and the output has the first" with scenarios {
  with_days(() => {
    top = "{each("", mark)}letter\r\n"
    write_file("mon", top + "a\nb\nc")
    write_file("tue", "{each("", mark)}letter{each("\n", "\r\n")}d\ne\n")
    write_file("no rows", "letter")
    write_file("marked", mark)
    options = "-s 1 --header {each("", "--csv")}"
    expect run_command("empty.txt mon 'no rows' marked empty.txt tue {options}")
      == CommandResult { stdout: "{top}e\na\nb\nc\nd\n" }
  })
}

test "with --csv alone, each input's mark is left out of its first key" with scenarios {
  with_days(() => {
    write_file("tue", "{mark}\"a\",2\n")
    expect run_command("- tue -s 1 --csv -g 1", input: "a,1\n").stdout == "a,1\n\"a\",2\n"
    expect run_command("empty.txt tue - -s 1 --csv -g 1", input: "a,1\n").stdout
      == "{mark}\"a\",2\na,1\n"
  })
}

test "a column is named by the first input that has a header" with scenarios {
  with_days(() => {
    write_file("tue", "\"id\",\"user\"\n3,a\n")
    options = "-s 1 --csv --header -g user"
    expect run_command("empty.txt - tue {options}", input: "id,user\n1,a\n2,b\n").stdout
      == "id,user\n1,a\n3,a\n2,b\n"
    expect run_command("empty.txt empty.txt {options}")
      == refusal(1, "the header has no column named `user` (see --separator)")
  })
}

test "an input with another header, or none, is refused" with scenarios {
  with_tool(() => {
    write_file("tue", each("user,id\n", "id,user,more\n", "") + "3,a\n")
    first = "id,user\n{"1,a\n".repeat(each(1, 10_000))}"
    expect run_command("- tue -s 1 --header -m 64K -T . {each("", "--csv")}", input: first)
      == refusal(1, "\"tue\": its header doesn't name the same columns as the first, in that order")
  })
}

test "a refused line is given with its input's name, and is counted within that" with scenarios {
  with_tool(() => {
    write_file("mon.tsv", "1\tann\n2\tbob\n3\tann\n")
    write_file("tue.tsv", "4\tcy\n5\n6\tbob\n")
    expect run_command("mon.tsv tue.tsv --group-by 2 --seed 1")
      == refusal(1, "\"tue.tsv\": line 2 has no field 2 (see --separator)")
  })
}

test "a refused line's number counts headers and quoted line breaks, in any input" with scenarios {
  set_time_limit(120s)
  with_days(() => {
    (format, row) = each(("-t ,", "1,a\n"), ("--csv", "1,\"a\nb\"\n"))
    good = row.repeat(each(1, 3, 7000))
    write_file("good", good.trim_end())
    write_file("bad", good + each("short", "short\n{row}"))
    inputs = each("bad good", "good empty.txt bad empty.txt good", "good good bad")
    expect run_command("{inputs} -s 1 --header -g 2 {format} -m 64K -T .")
      == refusal(1, "\"bad\": line {good.count("\n") + 1} has no field 2 (see --separator)")
  })
}

test "a header's bad quote is in line 1 of its input" with scenarios {
  with_days(() => {
    write_file("bad", "\"a\n\n")
    expect run_command("{each("mon.txt", "empty.txt", "")} bad tue.txt -s 1 --csv --header")
      == refusal(1, "\"bad\": line 1 has a quote that's never closed")
  })
}

test "an input that's missing or can't be read is named, and nothing is written" with scenarios {
  with_days(() => {
    out = each("", "-o in", "-o wed.txt", "-o out -p 1,rest")
    expect run_command("mon.txt wed.txt tue.txt --seed 1 {out}")
      == refusal(1, "\"wed.txt\": no such file or folder")
    expect run_command("mon.txt data tue.txt --seed 1 {out}")
      == refusal(1, "\"data\": it's a folder")
    expect names_in(".") == ["data", "empty.txt", "in", "mon.txt", "tue.txt"]
    expect read_file("in") == five
  })
}

test "a missing input is refused without waiting for an earlier one" with scenarios {
  with_tool(() => {
    expect start_command("- wed.txt -s 1").wait_for_exit(1m) == 1
  })
}

test "thousands of names are refused if they leave too little of the budget" with scenarios {
  with_tool(() => {
    inputs = "in ".repeat(2000)
    expect run_command("{inputs} -s 1 -m 64K -o out")
      == refusal(2, "the names of 2000 inputs need more --memory, such as 6M (see --help)")
    expect names_in(".") == ["data", "in"]

    options = "-s 1 -m {each("4M", "6M")}"
    expect run_command("{inputs} {options}") == run_command(options, input: five.repeat(2000))
  })
}

test "a few long names, or a very long --temp-dir, are refused under a small budget"
    with scenarios {
  with_tool(() => {
    long = "./".repeat(1900)
    expect run_command("{"{long}in ".repeat(64)} -s 1 -m 64K -o out")
      == refusal(2, "the names of 64 inputs need more --memory, such as 3M (see --help)")
    expect run_command("in -s 1 -m 64K -T {"x/".repeat(1900)} -o out")
      == refusal(2, "the long paths need more --memory, such as 49M (see --help)")
    expect names_in(".") == ["data", "in"]
  })
}

test "64 usual names fit in the smallest budget" with scenarios {
  with_tool(() => {
    days = List.filled_by(64, at => "days/{(at + 1).zero_pad(2)}.txt")
    for at, day in days { write_file(day, "{at + 1}\n") }
    order = [
      44, 7, 3, 50, 42, 49, 26, 8, 51, 22, 59, 46, 4, 9, 31, 30, 20, 54, 19, 33, 5, 1, 12, 17, 57,
      34, 63, 43, 40, 25, 36, 37, 15, 2, 23, 60, 16, 11, 32, 61, 29, 41, 6, 13, 21, 56, 64, 18, 55,
      45, 62, 10, 28, 48, 47, 52, 35, 27, 14, 24, 58, 38, 39, 53,
    ]
    expect run_command("{days.join(" ")} -s 8 -m 64K -T .")
      == CommandResult { stdout: order.map(day => "{day}\n").join("") }
  })
}

test "standard input can be given only once" with scenarios {
  with_days(() => {
    expect run_command("- mon.txt - --seed 1", input: "x\n")
      == refusal(2, "standard input (-) can be given only once (see --help)")
  })
}

// Long records, so that a few of them need piles and there are few operations to fail.
fn long_records() -> Text {
  List.filled_by(5, n => "{n % 3}\t{"x".repeat(4000 * n)}\n").join("")
}

test "whatever fails, the output is the old one or the whole new one" with scenarios {
  set_time_limit(120s)
  with_tool(() => {
    write_file("long", long_records())
    check_all_or_nothing("long -s 1 -m 64K -g 1 -T data -o in")
  })
}

test "whatever fails, an input that's also the output is the old one or the new" with scenarios {
  set_time_limit(120s)
  with_days(() => check_all_or_nothing("mon.txt tue.txt -s 1 -o mon.txt"))
}

test "whatever fails, there are all of the parts or none" with scenarios {
  set_time_limit(120s)
  with_tool(() => check_all_or_nothing("in -s 1 -p 2,rest -o out"))
}

test "whatever fails, an empty folder has all of the parts or is as it was" with scenarios {
  set_time_limit(120s)
  with_tool(() => {
    make_shared_folder("out")
    check_all_or_nothing("in -s 1 -p 2,rest -o out")
    expect group_and_mode("out") == (staff, 0o2770)
  })
}

test "a full disk is reported, and nothing is written" with scenarios {
  with_tool(() => {
    write_file("big", numbers())
    set_disk_fault(:full)
    result = run_command("big -s 1 -m 64K -T data")
    expect result.exit_code == 1 and result.stdout == "" and result.stderr.contains("disk is full")
  })
}

test "a reader that goes away ends the tool with 141" with scenarios {
  with_tool(() => {
    process = start_command("in -s 1")
    process.close_output()
    expect process.wait_for_exit(1m) == 141
  })
}
