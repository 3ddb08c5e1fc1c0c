// Helpers that run the real main on a simulated machine. The tests that use them are in
// end_to_end/, which has a file for each subject.
import codec
import file_details
import io
import sha256
import tasks
import server/scenarios { CommandResult, main_host, run_command, start_command, write_file }

pub const five = "a\nb\nc\nd\ne\n"

// Runs a test's commands on a machine whose file `in` has five records.
pub fn with_tool(scene: fn()) {
  scenarios.run(main, autostart: false, files: [("in", five)], scene)
}

// Runs a test's commands on a machine where mon.txt and tue.txt have the five records between them.
pub fn with_days(scene: fn()) {
  with_tool(() => {
    write_file("mon.txt", "a\nb\nc\n")
    write_file("tue.txt", "d\ne\n")
    write_file("empty.txt", "")
    scene()
  })
}

pub fn refusal(exit_code: Int, message: Str) -> CommandResult {
  CommandResult { exit_code, stderr: "fairshuffle: {message}\n" }
}

// The SHA-256 of what a command prints, which has to succeed.
pub fn output_digest(command: Str, input: Str = "") -> Text {
  result = run_command(command, input: input)
  expect result.exit_code == 0
  codec.hex(sha256.sha256(result.stdout))
}

pub fn names_in(folder: Path) -> List<Text> {
  main_host().run_function(() => io.list_names(folder))
}

// More than the smallest budget holds.
pub fn numbers() -> Text { List.filled_by(10_000, n => "{n}\n").join("") }

pub fn numbered_lines(count: Size, line: fn(Int) -> Text) -> Text {
  List.filled_by(count, i => "{line(i + 1)}\n").join("")
}

pub const mark = "\u{feff}"

pub fn mark_refusal(name: Str = "") -> CommandResult {
  refusal(
    1,
    "{name}the input begins with a byte-order mark, which would part the first record from its group"
      + " (to remove it, pass the input through `tail -c +4`)",
  )
}

// The user of each event in a table.
pub type Users = List<u8> where 1 <= it.size <= 40

// How a run gets its input.
pub type Delivery = file | pipe | byte_by_byte

pub fn run_on(input: Str, command: Str, delivery: Delivery) -> CommandResult {
  match delivery {
    :file => {
      write_file("table", input)
      run_command("table {command}")
    }
    :pipe => run_command(command, input: input)
    :byte_by_byte => {
      process = start_command(command)
      for byte in input.bytes {
        process.type_bytes([byte])
        _ = tasks.sleep(1ms)
      }

      process.close_input()
      exit_code = process.wait_for_exit(1m) else panic("it's still running")
      CommandResult { exit_code, stdout: process.stdout(), stderr: process.stderr() }
    }
  }
}

pub const staff = 50

// Makes an empty folder that only its owner and the staff may use.
pub fn make_shared_folder(path: Path) {
  main_host().run_function(() => {
    io.make_folders(path)
    file_details.chown(path, none, staff)
    file_details.chmod(path, 0o2770)
  })
}

pub fn group_and_mode(path: Path) -> (Int, Int)? {
  found = try main_host().run_function(() => file_details.metadata(path, false))
  (found.group, found.mode)
}
