// The command line of fairshuffle, and where its output goes.
import cli
import cores
import error
import io
import settings
import sockets
import system
import ./checker { BadQuote }
import ./settings as choices { Settings }
import ./field { FieldNumber, MissingField }
import ./file_kinds
import ./first_record { OneField }
import ./header { Header }
import ./inputs { Layout }
import ./ledger { Ledger }
import ./names { Names }
import ./open_files
import ./outlet { Shuffled }
import ./output_file
import ./output_folder
import ./parts { Parts }
import ./plan { Budget, Plan }
import ./quotes { Format }
import ./shuffle
import ./signals { Catching, Shield }
import ./temp
import ./top { BadTop }

// Shuffles the lines of some files together, which may be far larger than memory.
data Options {
  files: List<cli.FileOrDash>,  // what to shuffle, or else standard input, which is also -
  seed: u64,  // the same seed and settings give the same order
  memory: Memory = Memory { bytes: 256 << 20 },  // the budget, such as 64M or 2G
  csv: Bool,  // read CSV's quotes, which may hold separators and line breaks
  header: Bool,  // keep the first record on top of the output, and of every part
  group_by: Column?,  // keep together the records that share this field, counted from 1 or named
  separator: TypedSeparator?,  // the character between fields, or else a tab, or with --csv a comma
  parts: Parts?,  // divide the output, as in 80%,20% or 1000,5%,rest
  out: cli.File?,  // the file to write, or a new folder for the parts
  temp_dir: cli.File?,  // where the piles go, or else $TMPDIR or /tmp
}
  where files.count(file => file.path() is none) <= 1, "standard input (-) can be given only once",
    csv or separator is none or group_by is not none, "--separator needs --group-by",
    not csv or (separator != "\"" and separator != "\r"),
    "with --csv, --separator can't be a quote or a CR",
    header or group_by is none or field_number(group_by else "") is not none,
    "--group-by has to be a number from 1 up, unless there's a --header",
    parts is none or out is not none, "--parts needs --out",
    (parts?.count() else 1) <= 20_000 or memory.bytes >= 8 << 20,
    "more than 20,000 parts need a --memory of 8M or more",
    output_folder.can_save(out?.text() else "", parts?.count() else 1),
    "more than 10,000 parts need a folder whose own name has 238 bytes or fewer"

Options is cli.Cli {
  files as "FILE",
  seed as "-s --seed N",
  memory as "-m --memory SIZE",
  group_by as "-g --group-by FIELD",
  separator as "-t --separator CHAR",
  parts as "-p --parts SIZES",
  out as "-o --out PATH",
  temp_dir as "-T --temp-dir DIR"
}

// A field's number, or with `--header`, a column's name.
type Column = Text
  where not is_digits(it) or it.to_int() is not none, "is out of range",
    not is_digits(it) or field_number(it) is not none, "must be 1 or more"

fn is_digits(text: Str) -> Bool {
  not text.is_empty() and text.bytes.all(byte => byte.is_digit())
}

fn field_number(text: Str) -> FieldNumber? { FieldNumber.of(try text.to_int()) }

type TypedSeparator = Text
  where (it.size == 1 and it != "\n") or it == `\t`,
    "must be one ASCII character, and not a newline"

data Memory { bytes: Budget }

Memory is Shown {
  fn text(self) -> Text {
    if @bytes % (1 << 20) == 0 { "{@bytes >> 20}M" } else { "{@bytes}" }
  }
}

Memory is FromText {
  misfit = "must be a size of 64K or more, such as 500M"

  fn read(text: Str) -> Memory? {
    Memory { bytes: try Budget.of(try settings.SizeBase.binary.parse_size(text)) }
  }
}

fn Options.format(self) -> Format {
  typed = @separator else return if @csv { :csv(',') } else { :lines('\t') }
  separator: u8 = if typed == `\t` { '\t' } else { typed[0] }
  if @csv { :csv(separator) } else { :lines(separator) }
}

// It's none if the column is named, or there are no groups.
fn Options.key_number(self) -> FieldNumber? {
  column = try @group_by
  if @header and not is_digits(column) { return none }
  field_number(column) else panic("the command line's numbers were checked")
}

fn Options.key(self, header: Header) -> FieldNumber? {
  column = try @group_by
  @key_number() else header.find_column(column, @format())
}

fn Options.names(self, parsing: Size) -> Names {
  // It takes more memory through a link. Only a run that uses it needs it to be there.
  folder = @temp_folder()
  real_size = if system.Disk.real_path(folder) is :ok(real) { real.size } else { 0 }
  Names {
    inputs: @files.size,
    input_bytes: @files.sum(file => file.file()?.text().size else 0),
    temp_path_bytes: max(folder.display().size, real_size),
    parsing,
  }
}

// The names come out of the budget, and a run is refused if they leave too little.
fn Options.plan(self, given: Names) -> Plan {
  part_count = @parts?.count() else 1
  cost = given.cost(output_folder.cost_of_parts(part_count))
  smaller = Plan.new(@memory.bytes).without(cost) else {
    enough = Memory { bytes: plan.budget_to_give_up(cost) }
    costly = if given.are_many_or_long() { "names of {@files.size} inputs" } else { "long paths" }
    fail cli.invalid(
      "fairshuffle",
      "the {system.unquoted_line(costly)} need more --memory, such as {enough.text()}",
    )
  }

  smaller.for_parts(part_count)
}

fn Options.settings(self, header: Header, plan: Plan) -> Settings {
  Settings { plan, format: @format(), key: @key(header), temp_folder: @temp_folder() }
}

fn Options.temp_folder(self) -> Path { @temp_dir?.path() else io.temp_folder() }

fn Options.layout(self) -> Layout {
  Layout {
    format: @format(),
    has_header: @header,
    is_key_first: @key_number() == 1,
    is_separator_given: @separator is not none,
  }
}

// Looks up every input, so that what its path takes can be measured. A wrong name among several is
// reported before any input is read.
fn Options.check_inputs(self) {
  for file in @files {
    // A named pipe isn't tried, since its writer would notice.
    if file.path() is some(path) and not file_kinds.is_stream(path) and @files.size > 1 {
      _ = io.reader(path)
    }
  }
}

// An input was refused for what's in it.
data Refused { message: LogLine }

Refused is Shown {
  fn text(self) -> LogLine { @message }
}

// If there are several inputs, it begins with this one's name, as a failure to read that would.
fn Options.refusal(self, input: Size, reason: LogLine) -> Refused {
  if @files.size <= 1 { return Refused { message: reason } }

  name: Text = @files[input].file()?.text() else "standard input"
  Refused { message: "{quoted_line(name)}: {reason}" }
}

fn send_input(options: Options, plan: Plan, shield: any Shield) {
  {
    (input, header) = inputs.open(options.files, options.layout(), options.temp_folder(), shield)
    settings = options.settings(header, plan)
    shuffle.send(header, input, options.seed, settings, shield)
  } catch e {
    // The shuffle counts the lines of all the inputs together, and leaves out their headers.
    match e {
      MissingField(missing) => {
        (at, line) = Ledger.find(missing.line)
        fail options.refusal(at, MissingField { ..missing, line }.text())
      }
      BadQuote(bad) => {
        (at, line) = Ledger.find(bad.line)
        fail options.refusal(at, BadQuote { ..bad, line }.text())
      }
      BadTop(bad) => fail options.refusal(Ledger.open_input(), bad.text())
      OneField(bad) => fail options.refusal(Ledger.open_input(), bad.text())
      else => fail e
    }
  }
}

// Both kinds of output are opened before the input is read, so that a wrong path is reported at
// once.
fn write_whole(out: Path?) {
  output_file.save_or_print(out, add => {
    var shuffled = Shuffled.new(total => [total])
    shuffled.write_until(shuffled.records, add)
  })
}

// The folder appears with all of its parts or not at all. Parts from two runs would share records,
// so they must never be mixed.
fn write_parts(parts: Parts, folder: Path) {
  output_folder.save(folder, parts.count(), (edit writer) => {
    var shuffled = Shuffled.new(total => parts.ends(total))
    ends = shuffled.ends
    for index, end in ends {
      name = output_folder.part_name(index, ends.size)
      output_folder.add_file(edit writer, folder, name, add => shuffled.write_until(end, add))
    }
  })
}

fn Options.catching(self) -> Catching {
  if @out is some(out) and not file_kinds.is_stream(out.path()) {
    :throughout
  } else {
    :only_in_steps
  }
}

// How many files a run may open if it needs no piles.
fn Options.files_at_start(self) -> Size {
  if @parts is some(parts) {
    output_folder.files_for_parts(parts.count())
  } else {
    open_files.spare
  }
}

fn run(options: Options, parsing: Size, shield: any Shield) {
  options.check_inputs()
  plan = options.plan(options.names(parsing))
  outlet.connect(
    () => send_input(options, plan, shield),
    () => {
      if options.parts is some(parts) and options.out is some(folder) {
        write_parts(parts, folder.path())
      } else {
        write_whole(options.out?.path())
      }
    },
  )
}

// A temporary file has a name for a moment, so none is made while a signal could end us at once.
claim before temp.create(_) inside sockets.until_signal { true }

fn main() -> u8 {
  at_start = names.allocated_at_start()
  options = cli.read<Options>("fairshuffle") catch e { return cli.report(e) }
  parsing = max(names.allocated() - at_start, 0)
  cores.at_most(Plan.new(options.memory.bytes).cores)

  {
    open_files.check_free(options.files_at_start())
    catching = options.catching()
    catching.run(() => run(options, parsing, catching))
  } catch e {
    if e is cli.Error(invalid) { return cli.report(invalid) }

    // A reader that has had enough, as `head` does, needs no message.
    if options.out is none and e is io.Error { reason: :closed, .. } {
      Signals.exit_with_signal(:pipe)
      return 141
    }

    if e is io.Error { reason: :too_many, .. }
        or (e is error.Error(failure) and system.fs_error_of(failure) == :too_many) {
      return io.report(1, "fairshuffle: the limit on open files is too low (see ulimit -n)")
    }

    return io.report(1, "fairshuffle: {e}")
  }

  0
}
