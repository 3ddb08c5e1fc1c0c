// What --memory accepts, and how many parts and names a budget allows.
import server/scenarios { CommandResult, run_command, write_file }
import ../main { five, names_in, refusal, with_tool }

test "a budget has to be a size of 64K or more" with scenarios {
  with_tool(() => {
    expect run_command("in -s 1 -m {each("512", "65535", "lots")}")
      == refusal(2, "--memory must be a size of 64K or more, such as 500M (see --help)")
  })
}

test "more than 20,000 parts are refused under 8M, before the input is opened" with scenarios {
  with_tool(() => {
    expect run_command("x -s 1 -m {each("64K", "8388607")} -o out -p {"0,".repeat(20_000)}rest")
      == refusal(2, "more than 20,000 parts need a --memory of 8M or more (see --help)")
    expect names_in(".") == ["data", "in"]
  })
}

test "more than 10,000 parts are refused if their folder's name is very long" with scenarios {
  with_tool(() => {
    limit = "more than 10,000 parts need a folder whose own name has 238 bytes or fewer"
    expect run_command("x -s 1 -o {"x".repeat(239)} -p {"0,".repeat(10_000)}rest")
      == refusal(2, "{limit} (see --help)")
    expect names_in(".") == ["data", "in"]
  })
}

test "thousands of names are refused if they leave too little of the budget" with scenarios {
  with_tool(() => {
    inputs = "in ".repeat(2000)
    expect run_command("{inputs} -s 1 -m 64K -o out")
      == refusal(2, "the names of 2000 inputs need more --memory, such as 6M (see --help)")
    expect names_in(".") == ["data", "in"]

    options = "-s 1 -m {each("4M", "6M")}"
    expect run_command("{inputs} {options}") == run_command(options, input: five.repeat(2000))
  })
}

test "a few long names, or a very long --temp-dir, are refused under a small budget"
    with scenarios {
  with_tool(() => {
    long = "./".repeat(1900)
    expect run_command("{"{long}in ".repeat(64)} -s 1 -m 64K -o out")
      == refusal(2, "the names of 64 inputs need more --memory, such as 3M (see --help)")
    expect run_command("in -s 1 -m 64K -T {"x/".repeat(1900)} -o out")
      == refusal(2, "the long paths need more --memory, such as 49M (see --help)")
    expect names_in(".") == ["data", "in"]
  })
}

test "64 usual names fit in the smallest budget" with scenarios {
  with_tool(() => {
    days = List.filled_by(64, at => "days/{(at + 1).zero_pad(2)}.txt")
    for at, day in days { write_file(day, "{at + 1}\n") }
    order = [
      44, 7, 3, 50, 42, 49, 26, 8, 51, 22, 59, 46, 4, 9, 31, 30, 20, 54, 19, 33, 5, 1, 12, 17, 57,
      34, 63, 43, 40, 25, 36, 37, 15, 2, 23, 60, 16, 11, 32, 61, 29, 41, 6, 13, 21, 56, 64, 18, 55,
      45, 62, 10, 28, 48, 47, 52, 35, 27, 14, 24, 58, 38, 39, 53,
    ]
    expect run_command("{days.join(" ")} -s 8 -m 64K -T .")
      == CommandResult { stdout: order.map(day => "{day}\n").join("") }
  })
}
