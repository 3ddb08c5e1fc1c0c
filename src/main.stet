// The command line of fairshuffle, and where its output goes.
import cli
import io
import random
import ./batch { Batch }

// Shuffles the lines of a file.
data Options {
  file: cli.FileOrDash?,  // what to shuffle, or else standard input
  seed: u64,              // the same seed and settings give the same order
  out: cli.File?,         // the file to write, or else standard output
}

Options is cli.Cli {
  file as "FILE", seed as "-s --seed N", out as "-o --out PATH"
}

fn run(options: Options) {
  var bytes = io.reader_or_stdin(options.file?.path()).read_all(batch.max_bytes - 1)
  if bytes.last() is some(last) and last != '\n' { bytes.push('\n') }

  var rng = random.new(options.seed)
  var shuffled = Batch.shuffled(bytes, edit rng)
  io.save_or_print(options.out?.path(), add => shuffled.write(add))
}

fn main() -> u8 {
  options = cli.read<Options>("fairshuffle") catch e { return cli.report(e) }
  run(options) catch e { return io.report(1, "fairshuffle: {e}") }
  0
}
