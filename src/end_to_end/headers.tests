// What --header does, and how a column is named.
import server/scenarios { CommandResult, read_file, run_command }
import ../main { Delivery, five, mark, names_in, numbers, refusal, run_on, with_tool }

test "a header and a mark begin every part, and aren't shuffled or counted" with scenarios {
  with_tool(() => {
    top = "{each("", mark)}letter\r\n"
    expect run_on(top + five, "-s 1 --header -p 0,1,40%,0,rest -o out", each(Delivery.all))
      == CommandResult {}
    expect names_in("out").filter_map(name => read_file("out/{name}"))
      == ["", "e\n", "a\nb\n", "", "c\nd\n"].map(records => top + records)
  })
}

test "records get the order that they would have with no header, in piles too" with scenarios {
  with_tool(() => {
    options = "-s 1 -m 64K -T . {each("", "-g 1")}"
    expect run_command("{options} --header", input: "{mark}n\n{numbers()}").stdout
      == "{mark}n\n{run_command(options, input: numbers()).stdout}"
  })
}

test "a header may be all that there is, and an empty input has none" with scenarios {
  with_tool(() => {
    expect run_command("-s 1 --header -g 2", input: "id") == CommandResult { stdout: "id\n" }
    expect run_command("-s 1 --header -g 1", input: mark) == CommandResult { stdout: mark }
    expect run_command("-s 1 --header", input: "") == CommandResult {}
  })
}

test "a column may be named, and a later line that looks like the header is a row" with scenarios {
  with_tool(() => {
    top = "{mark}user\tevent\n"
    rows = "ann\t\"open\n\"ann\"\tview\nbob\topen\nann\tclose\nbob\tclose\nuser\tevent\n"
    expect run_on(
      top + rows,
      "-s 3 --header -g {each("user", "1")} -t '\\t'",
      each(Delivery.all),
    ).stdout == "{top}bob\topen\nbob\tclose\nuser\tevent\n\"ann\"\tview\nann\t\"open\nann\tclose\n"
  })
}

test "a --group-by of digits is a number, and with a header any other is a name" with scenarios {
  with_tool(() => {
    (top, rows) = ("2\t+1\n", "1\ta\n2\tb\n3\ta\n")
    expect run_command("-s 1 --header -g {each("2", "02", "+1")}", input: top + rows).stdout
      == "{top}1\ta\n3\ta\n2\tb\n"
    expect run_command("-s 1 -g +2", input: rows).stdout == "1\ta\n3\ta\n2\tb\n"
    expect run_command("in -s 1 --header -g {each("0", "99999999999999999999")}").exit_code == 2
  })
}

test "a column's name is refused unless the header has it just once" with scenarios {
  with_tool(() => {
    expect run_command("-s 1 --header -g user", input: each("users\nann\n", ""))
      == refusal(1, "the header has no column named `user` (see --separator)")
    expect run_command("-s 1 --header -g '5\" nail'", input: "5\" nail\t5\" nail\n")
      == refusal(1, "the header has more than one column named `5\" nail`")
    expect run_command("in -s 1 -g {each("a", "''", "-1")}") == refusal(
      2,
      "--group-by has to be a number from 1 up, unless there's a --header (see --help)",
    )
  })
}

test "a refused table's header is counted in its lines, and isn't written" with scenarios {
  with_tool(() => {
    expect run_command("-s 1 --header -g 2", input: "id\na\t1\nb\n")
      == refusal(1, "line 3 has no field 2 (see --separator)")
  })
}
