// The check for a forgotten separator, when the key is field 1.
import server/scenarios { CommandResult, run_command, write_file }
import ../main { Delivery, Users, mark, names_in, refusal, run_on, with_tool }

fn one_field_refusal(name: Str = "") -> CommandResult {
  refusal(
    1,
    "{name}the first record is all one field, though it has a comma, semicolon, tab, space or |"
      + " (to say what divides its fields, give --csv or --separator)",
  )
}

table Divider | text: Str {
  comma       | ","
  semicolon   | ";"
  tab         | "\t"
  space       | " "
  bar         | "|"
}

// What the user remembered to say about a table.
data Recalled { is_csv: Bool, has_header: Bool }

test "grouping by field 1 is refused if the separator seems to have been forgotten" with scenarios {
  with_tool(() => {
    expect run_command("-s 1 -g 1 -p 50%,50% -o split", input: "ann,1\nbob,2\nann,3\ncy,4\n")
      == one_field_refusal()
    expect names_in(".") == ["data", "in"]

    write_file("empty.csv", "")
    write_file("export.csv", "{mark}user;n\r\nann;1\r\nbob;2\r\nann;3\r\n")
    expect run_command("empty.csv export.csv -s 2 --csv --header -g 1")
      == one_field_refusal("\"export.csv\": ")
  })
}

test "a --separator or a later record isn't taken for a forgotten separator" with scenarios {
  with_tool(() => {
    greetings = "good morning\nhello, you\ngood morning\nbye\nhello, you\nsee you\n"
    expect run_command(`-s 3 -g 1 -t '\t'`, input: greetings).stdout
      == "bye\nsee you\nhello, you\nhello, you\ngood morning\ngood morning\n"

    write_file("mon.txt", "ann\nbob\nann\n")
    write_file("tue.txt", "Lee, Cy\nbob\nLee, Cy\n")
    expect run_command("mon.txt tue.txt -s 4 -g 1").stdout
      == "ann\nann\nLee, Cy\nLee, Cy\nbob\nbob\n"
    expect run_command("-s 5 -g 1", input: "Lee, Ann\t1\nDay, Bob\t2\nLee, Ann\t3\nCy; Jr\n").stdout
      == "Lee, Ann\t1\nLee, Ann\t3\nCy; Jr\nDay, Bob\t2\n"
  })
}

test "a first record of any length is checked for a forgotten separator" with scenarios {
  set_time_limit(120s)
  with_tool(() => {
    (flags, divider) = each(("", "\t"), ("--header", "\t"), ("--csv", ","))
    (inputs, name) = each(("", ""), ("empty - empty", "\"standard input\": "))
    write_file("empty", "")
    (command, long) = ("{inputs} -s 1 -g 1 -m 64K -T data {flags}", "a b{"x".repeat(70_000)}")
    expect run_command(command, input: long + each("", "\nc{divider}1\n"))
      == one_field_refusal(name)
    expect run_command(command, input: "{long}{divider}1\n").stdout == "{long}{divider}1\n"
  })
}

test "only field 1 by its number is checked for a forgotten separator" with scenarios {
  with_tool(() => {
    table = "user name\nann\n"
    expect run_command("-s 1 {each("-g 01", "-g +1", "--header -g 01")}", input: table)
      == one_field_refusal()
    expect run_command("-s 1 --header -g 'user name'", input: table).stdout == table
    expect run_command("-s 1 --header -g 1", input: "user\nLee, Ann\n").stdout == "user\nLee, Ann\n"
  })
}

test "whatever divides a table, a run without --separator keeps each user together or is refused" (
  users: Users,
  divider: Divider,
  recalled: Recalled,
  delivery: Delivery,
  seed: u64,
) with scenarios {
  with_tool(() => {
    rows = List.filled_by(users.size, event => "u{users[event] % 4}{divider.text}{event}\n")
    top = if recalled.has_header { "user{divider.text}event\n" } else { "" }
    flags = "{if recalled.is_csv { "--csv" } else { "" }} {if top == "" { "" } else { "--header" }}"
    result = run_on(top + rows.join(""), "-s {seed} -g 1 {flags}", delivery)
    if result.exit_code != 0 {
      expect result == one_field_refusal()
      expect divider != if recalled.is_csv { :comma } else { :tab }
      return
    }

    shown = result.stdout.trim_prefix(top).lines().map(row => "{row}\n")
    expect shown.chunks_by(row => Text(row[..2])).map(run => copy run).sorted()
      == rows.group_by(row => Text(row[..2])).values().sorted()
  })
}
