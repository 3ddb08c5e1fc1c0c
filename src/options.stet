// The command line of fairshuffle, and what it means.
import cli
import io
import settings
import ./field { FieldNumber }
import ./file_kinds
import ./header { Header }
import ./inputs { Layout }
import ./output_folder
import ./parts { Parts }
import ./plan { Budget }
import ./quotes { Format }
import ./signals { Catching }

// Shuffles the lines of some files together, which may be far larger than memory.
pub data Options {
  files: List<cli.FileOrDash>,  // what to shuffle, or else standard input, which is also -
  seed: u64,  // the same seed and settings give the same order
  memory: Memory = Memory { bytes: 256 << 20 },  // the budget, such as 64M or 2G
  csv: Bool,  // read CSV's quotes, which may hold separators and line breaks
  header: Bool,  // keep the first record on top of the output, and of every part
  group_by: Column?,  // keep together the records that share this field, counted from 1 or named
  separator: TypedSeparator?,  // the character between fields, or else a tab, or with --csv a comma
  parts: Parts?,  // divide the output, as in 80%,20% or 1000,5%,rest
  out: cli.File?,  // the file to write, or a new folder for the parts
  temp_dir: cli.File?,  // where the piles go, or else $TMPDIR or /tmp
}
  where files.count(file => file.path() is none) <= 1, "standard input (-) can be given only once",
    csv or separator is none or group_by is not none, "--separator needs --group-by",
    not csv or (separator != "\"" and separator != "\r"),
    "with --csv, --separator can't be a quote or a CR",
    header or group_by is none or field_number(group_by else "") is not none,
    "--group-by has to be a number from 1 up, unless there's a --header",
    parts is none or out is not none, "--parts needs --out",
    (parts?.count() else 1) <= 20_000 or memory.bytes >= 8 << 20,
    "more than 20,000 parts need a --memory of 8M or more",
    output_folder.can_save(out?.text() else "", parts?.count() else 1),
    "more than 10,000 parts need a folder whose own name has 238 bytes or fewer"

pub Options is cli.Cli {
  files as "FILE",
  seed as "-s --seed N",
  memory as "-m --memory SIZE",
  group_by as "-g --group-by FIELD",
  separator as "-t --separator CHAR",
  parts as "-p --parts SIZES",
  out as "-o --out PATH",
  temp_dir as "-T --temp-dir DIR"
}

// A field's number, or with `--header`, a column's name.
type Column = Text
  where not is_digits(it) or it.to_int() is not none, "is out of range",
    not is_digits(it) or field_number(it) is not none, "must be 1 or more"

fn is_digits(text: Str) -> Bool {
  not text.is_empty() and text.bytes.all(byte => byte.is_digit())
}

fn field_number(text: Str) -> FieldNumber? { FieldNumber.of(try text.to_int()) }

type TypedSeparator = Text
  where (it.size == 1 and it != "\n") or it == `\t`,
    "must be one ASCII character, and not a newline"

pub data Memory { bytes: Budget }

Memory is Shown {
  fn text(self) -> Text {
    if @bytes % (1 << 20) == 0 { "{@bytes >> 20}M" } else { "{@bytes}" }
  }
}

Memory is FromText {
  misfit = "must be a size of 64K or more, such as 500M"

  fn read(text: Str) -> Memory? {
    Memory { bytes: try Budget.of(try settings.SizeBase.binary.parse_size(text)) }
  }
}

pub fn Options.format(self) -> Format {
  typed = @separator else return if @csv { :csv(',') } else { :lines('\t') }
  separator: u8 = if typed == `\t` { '\t' } else { typed[0] }
  if @csv { :csv(separator) } else { :lines(separator) }
}

// It's none if the column is named, or there are no groups.
fn Options.key_number(self) -> FieldNumber? {
  column = try @group_by
  if @header and not is_digits(column) { return none }
  field_number(column) else panic("the command line's numbers were checked")
}

pub fn Options.key(self, header: Header) -> FieldNumber? {
  column = try @group_by
  @key_number() else header.find_column(column, @format())
}

pub fn Options.part_count(self) -> Int { @parts?.count() else 1 }

pub fn Options.temp_folder(self) -> Path { @temp_dir?.path() else io.temp_folder() }

pub fn Options.layout(self) -> Layout {
  Layout {
    format: @format(),
    has_header: @header,
    is_key_first: @key_number() == 1,
    is_separator_given: @separator is not none,
  }
}

pub fn Options.catching(self) -> Catching {
  if @out is some(out) and not file_kinds.is_stream(out.path()) {
    :throughout
  } else {
    :only_in_steps
  }
}
