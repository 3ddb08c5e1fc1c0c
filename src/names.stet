// Takes a run's names out of its budget: its inputs', its output's and its temporary folder's. The
// runtime keeps megabytes for a path that's very deep, so this measures what it has allocated.
import cli
import io
import runtime
import system
import tasks
import ./file_kinds
import ./name_cost { Names }
import ./options { Memory, Options }
import ./output_folder
import ./plan { Plan }

// The options, and what was allocated to read them, with any list of parts.
pub type CommandLine { pub readonly options: Options, bytes: Size }

// The runtime makes about so many copies of the command line before main starts.
const copies_at_start = 6

pub fn CommandLine.read() -> CommandLine {
  others = allocated() - copies_at_start * Env.args().sum(argument => argument.size)
  options = cli.read<Options>("fairshuffle")
  CommandLine { options, bytes: max(allocated() - others, 0) }
}

// Shares out what the names leave of the budget, or refuses the run if that's too little. Call it
// before any work is done, since all that has been allocated is put down to them.
pub fn CommandLine.plan(self) -> Plan {
  names = look_up(@options)
  cost = if names.are_free(allocated() - @bytes) {
    0
  } else {
    names.cost(settled_allocation(), output_folder.cost_of_parts(@options.part_count()))
  }

  smaller = Plan.new(@options.memory.bytes).without(cost) else fail too_costly(names, cost)
  smaller.for_parts(@options.part_count())
}

// Has the runtime look up every path, so that what it keeps for those can be measured. A wrong name
// among several inputs is reported now, before any is read.
fn look_up(options: Options) -> Names {
  if options.out is some(out) { _ = file_kinds.is_stream(out.path()) }
  for file in options.files {
    // A named pipe isn't opened, since its writer would notice.
    if file.path() is some(path) and not file_kinds.is_stream(path) and options.files.size > 1 {
      _ = io.reader(path)
    }
  }

  // It takes more memory through a link. Only a run that uses it needs it to be there.
  folder = options.temp_folder()
  real_size = if system.Disk.real_path(folder) is :ok(real) { real.size } else { 0 }
  Names {
    inputs: options.files.size,
    input_bytes: options.files.sum(file => file.file()?.text().size else 0),
    temp_path_bytes: max(folder.display().size, real_size),
  }
}

// The runtime's figure may be 10 ms old, but a small run isn't made to wait for it.
fn allocated() -> Size { runtime.read(:memory) else 0 }

fn settled_allocation() -> Size? {
  _ = tasks.sleep(20ms)
  try runtime.read(:memory)
}

fn too_costly(names: Names, cost: Size) -> cli.Error {
  enough = Memory { bytes: plan.budget_to_give_up(cost) }
  costly = if names.are_many_or_long() { "names of {names.inputs} inputs" } else { "long paths" }
  cli.invalid(
    "fairshuffle",
    "the {system.unquoted_line(costly)} need more --memory, such as {enough.text()}",
  )
}
