// Says where a refused record or header is: in which input, and at which of that one's own lines.
import cli
import ./checker { BadQuote }
import ./field { MissingField }
import ./first_record { OneField }
import ./ledger { Ledger }
import ./top { BadTop }

// An input was refused for what's in it.
data Refused { message: LogLine }

Refused is Shown {
  fn text(self) -> LogLine { @message }
}

// Runs `read`, which counts the lines of all the `files` together, and leaves out their headers.
pub fn locate<E>(
  files: [cli.FileOrDash],
  read: fn() fails E | MissingField | BadQuote | BadTop | OneField,
) {
  read() catch e {
    match e {
      MissingField(missing) => {
        (input, line) = Ledger.find(missing.line)
        fail refused(files, input, MissingField { ..missing, line }.text())
      }
      BadQuote(bad) => {
        (input, line) = Ledger.find(bad.line)
        fail refused(files, input, BadQuote { ..bad, line }.text())
      }
      BadTop(bad) => fail refused(files, Ledger.open_input(), bad.text())
      OneField(bad) => fail refused(files, Ledger.open_input(), bad.text())
      else => fail e
    }
  }
}

// If there are several inputs, it begins with this one's name, as a failure to read that would.
fn refused(files: [cli.FileOrDash], input: Size, reason: LogLine) -> Refused {
  if files.size <= 1 { return Refused { message: reason } }

  name: Text = files[input].file()?.text() else "standard input"
  Refused { message: "{quoted_line(name)}: {reason}" }
}
