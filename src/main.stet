// The command line of fairshuffle, and where its output goes.
import cli
import io
import settings
import ./field { Field, FieldNumber, MissingField }
import ./plan { Budget, Plan }
import ./shuffle { Settings, Shuffle }
import ./source { Source }

// Shuffles the lines of a file, which may be far larger than memory.
data Options {
  file: cli.FileOrDash?,  // what to shuffle, or else standard input
  seed: u64,  // the same seed and settings give the same order
  memory: Memory = Memory { bytes: 256 << 20 },  // the budget, such as 64M or 2G
  group_by: FieldNumber?,  // keep together the records that share this field, counted from 1
  separator: Separator?,  // the character between fields, or else a tab
  out: cli.File?,  // the file to write, or else standard output
  temp_dir: cli.File?,  // where the piles go, or else $TMPDIR or /tmp
} where separator is none or group_by is not none, "--separator needs --group-by"

Options is cli.Cli {
  file as "FILE",
  seed as "-s --seed N",
  memory as "-m --memory SIZE",
  group_by as "-g --group-by FIELD",
  separator as "-t --separator CHAR",
  out as "-o --out PATH",
  temp_dir as "-T --temp-dir DIR"
}

type Separator = Text
  where it.size == 1 and it != "\n", "must be one ASCII character, and not a newline"

data Memory { bytes: Budget }

Memory is Shown {
  fn text(self) -> Text {
    if @bytes % (1 << 20) == 0 { "{@bytes >> 20}M" } else { "{@bytes}" }
  }
}

Memory is FromText {
  misfit = "must be a size of 64K or more, such as 500M"

  fn read(text: Str) -> Memory? {
    Memory { bytes: try Budget.of(try settings.SizeBase.binary.parse_size(text)) }
  }
}

fn run(options: Options) {
  chosen = Settings {
    plan: Plan.new(options.memory.bytes),
    group_by: options.group_by.map(number => Field {
      number,
      separator: (options.separator else "\t")[0],
    }),
    temp_folder: options.temp_dir?.path() else io.temp_folder(),
  }

  // The output is opened first, so that a wrong path is reported before the long read.
  io.save_or_print(options.out?.path(), add => {
    input = Source.new(io.reader_or_stdin(options.file?.path()))
    var shuffle = Shuffle.new(input, options.seed, chosen)
    shuffle.write(add)
  })
}

fn main() -> u8 {
  options = cli.read<Options>("fairshuffle") catch e { return cli.report(e) }
  run(options) catch e { return io.report(1, "fairshuffle: {e}") }
  0
}
