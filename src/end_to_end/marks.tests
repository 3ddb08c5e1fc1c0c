// Byte-order marks in inputs that have neither --csv nor --header.
import server/scenarios { CommandResult, run_command, write_file }
import ../main { Delivery, Users, mark, mark_refusal, names_in, run_on, with_days, with_tool }

const export = "ann,1\nbob,2\nann,3\ncy,4\nbob,5\nann,6\n"

// A table of users' events, and the ways that a program may export it.
data Export { users: Users, is_user_first: Bool, has_mark: Bool, has_crs: Bool, is_ended: Bool }

fn Export.row(self, event: Int) -> Text {
  user = "u{@users[event] % 4}"
  if @is_user_first { "{user},{event}" } else { "{event},{user}" }
}

fn Export.contents(self) -> Text {
  ending = if @has_crs { "\r\n" } else { "\n" }
  rows = List.filled_by(@users.size, event => @row(event)).join(ending)
  "{if @has_mark { mark } else { "" }}{rows}{if @is_ended { ending } else { "" }}"
}

fn cell(row: Str, column: Int) -> Text { row.split(',').get(column) else panic("no such cell") }

test "a byte-order mark is refused where it would be part of the first key" with scenarios {
  with_tool(() => {
    write_file("export.csv", mark + export)
    expect run_command("export.csv -s 1 -g 1 -t , -p 50%,50% -o out") == mark_refusal()
    expect names_in(".") == ["data", "export.csv", "in"]

    long = mark + List.filled_by(1200, n => "u{n % 50},{n}\n").join("")
    expect run_command("-s 2 -g 1 -t , -m 64K -T .", input: long) == mark_refusal()
  })
}

test "a mark that isn't before a first key is ordinary, and keeps its saved order" with scenarios {
  with_tool(() => {
    expect run_command("-s 3 -g 2 -t ,", input: "{mark}1,ann\n2,bob\n3,ann\n4,cy\n5,bob\n6,ann\n")
      == CommandResult { stdout: "4,cy\n2,bob\n5,bob\n{mark}1,ann\n3,ann\n6,ann\n" }
    expect run_command("-s 4 -g 1 -t ,", input: "ann,1\n{mark}bob,2\nann,3\n{mark}bob,4\ncy,5\n")
      == CommandResult { stdout: "ann,1\nann,3\ncy,5\n{mark}bob,2\n{mark}bob,4\n" }
    expect run_command("-s 5", input: mark + export)
      == CommandResult { stdout: "{mark}ann,1\nann,6\nbob,5\nann,3\ncy,4\nbob,2\n" }
  })
}

test "a later input's mark is refused only where it would be part of a key" with scenarios {
  with_days(() => {
    write_file("tue", "{mark}d\t1\n")
    expect run_command("{each("mon.txt", "empty.txt")} tue -s 1 -g 1") == mark_refusal("\"tue\": ")
    expect run_command("tue mon.txt -s 1 -g 1") == mark_refusal("\"tue\": ")
    expect run_command("- tue -s 1 -g 2", input: "a\t1\n").stdout == "a\t1\n{mark}d\t1\n"
  })
}

test "however a table is exported, each user's rows stay together or it's refused" (
  table: Export,
  delivery: Delivery,
  seed: u64,
) with scenarios {
  with_tool(() => {
    column = if table.is_user_first { 0 } else { 1 }
    result = run_on(table.contents(), "-s {seed} -g {column + 1} -t ,", delivery)
    if result.exit_code != 0 {
      expect result == mark_refusal() and table.has_mark and table.is_user_first
      return
    }

    // The rows are judged as a spreadsheet shows them, and not by their bytes.
    shown = result.stdout.replace(mark, "").lines().map(row => Text(row))
    rows = List.filled_by(table.users.size, event => table.row(event))
    expect shown.chunks_by(row => cell(row, column)).map(run => copy run).sorted()
      == rows.group_by(row => cell(row, column)).values().sorted()
  })
}
