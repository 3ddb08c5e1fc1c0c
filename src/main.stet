// Runs fairshuffle: joins its inputs to its output, and turns any failure into an exit code.
import cli
import cores
import error
import io
import sockets
import system
import ./inputs
import ./names { CommandLine }
import ./open_files
import ./options { Options }
import ./outlet { Shuffled }
import ./output_file
import ./output_folder
import ./parts { Parts }
import ./plan { Plan }
import ./refusal
import ./settings { Settings }
import ./shuffle
import ./signals { Shield }
import ./temp

fn send_input(options: Options, plan: Plan, shield: any Shield) {
  refusal.locate(options.files, () => {
    temp_folder = options.temp_folder()
    (input, header) = inputs.open(options.files, options.layout(), temp_folder, shield)
    settings = Settings { plan, format: options.format(), key: options.key(header), temp_folder }
    shuffle.send(header, input, options.seed, settings, shield)
  })
}

// Both kinds of output are opened before the input is read, so that a wrong path is reported at
// once.
fn write_whole(out: Path?) {
  output_file.save_or_print(out, add => {
    var shuffled = Shuffled.new(total => [total])
    shuffled.write_until(shuffled.records, add)
  })
}

// The folder appears with all of its parts or not at all. Parts from two runs would share records,
// so they must never be mixed.
fn write_parts(parts: Parts, folder: Path) {
  output_folder.save(folder, parts.count(), (edit writer) => {
    var shuffled = Shuffled.new(total => parts.ends(total))
    ends = shuffled.ends
    for index, end in ends {
      name = output_folder.part_name(index, ends.size)
      output_folder.add_file(edit writer, folder, name, add => shuffled.write_until(end, add))
    }
  })
}

// How many files a run may open if it needs no piles.
fn files_at_start(options: Options) -> Size {
  if options.parts is some(parts) {
    output_folder.files_for_parts(parts.count())
  } else {
    open_files.spare
  }
}

fn run(options: Options, plan: Plan, shield: any Shield) {
  outlet.connect(
    () => send_input(options, plan, shield),
    () => {
      if options.parts is some(parts) and options.out is some(folder) {
        write_parts(parts, folder.path())
      } else {
        write_whole(options.out?.path())
      }
    },
  )
}

// A temporary file has a name for a moment, so none is made while a signal could end us at once.
claim before temp.create(_) inside sockets.until_signal { true }

fn main() -> u8 {
  command_line = CommandLine.read() catch e { return cli.report(e) }
  options = command_line.options
  cores.at_most(Plan.new(options.memory.bytes).cores)

  {
    open_files.check_free(files_at_start(options))
    catching = options.catching()
    catching.run(() => run(options, command_line.plan(), catching))
  } catch e {
    if e is cli.Error(invalid) { return cli.report(invalid) }

    // A reader that has had enough, as `head` does, needs no message.
    if options.out is none and e is io.Error { reason: :closed, .. } {
      Signals.exit_with_signal(:pipe)
      return 141
    }

    if e is io.Error { reason: :too_many, .. }
        or (e is error.Error(failure) and system.fs_error_of(failure) == :too_many) {
      return io.report(1, "fairshuffle: the limit on open files is too low (see ulimit -n)")
    }

    return io.report(1, "fairshuffle: {e}")
  }

  0
}
