// What a run's names take in memory: its inputs', its output's and its temporary folder's. The
// runtime keeps megabytes for a path that's very deep, so this asks it.
import runtime
import tasks

// How much of the program's own 6 MB it may have allocated before it reads any input.
const max_at_start = 1700 << 10

// So few fit in the program's own 6 MB, beside whatever else the command line has, if they take so
// little. That includes what any run starts with.
const max_free_names = 64
const max_free_bytes = 400 << 10

// What a name is supposed to take beside its copies, where the runtime doesn't say.
const usual_cost = 1500

// The copies of an input's name that reading the command line makes, and those that the runtime
// doesn't count or that come later.
const parsed_copies = 4
const unseen_copies = 4

// Each open pile keeps copies of its folder's path. The program's 6 MB allows for a usual one.
const copies_per_pile = 7
const usual_path = 200

// Four levels of scattering would fill any disk. The rest are for busy groups and long records.
const max_open_piles = 4 * 128 + 50

pub data Names {
  inputs: Size,
  input_bytes: Size,
  temp_path_bytes: Size,
  parsing: Size,  // What was allocated to read the whole command line, with any list of parts.
}

// The runtime makes about so many copies of the command line before main starts.
const copies_at_start = 6

pub fn allocated() -> Size { runtime.read(:memory) else 0 }

// What's allocated for other things than the command line. Ask before that's read.
pub fn allocated_at_start() -> Int {
  allocated() - copies_at_start * Env.args().sum(argument => argument.size)
}

// How much of the budget they take. Ask once every path has been looked up, and before any work is
// done. `to_come` is what the parts will add, since those share the program's 6 MB too.
pub fn Names.cost(self, to_come: Size) -> Size {
  parsed = parsed_copies * @input_bytes
  unseen = unseen_copies * @input_bytes
    + copies_per_pile * max_open_piles * max(@temp_path_bytes - usual_path, 0)
  if @inputs <= max_free_names and allocated() - @parsing + parsed + unseen <= max_free_bytes {
    return 0
  }

  // The runtime's figure may be 10 ms old, but a small run isn't made to wait for it.
  _ = tasks.sleep(20ms)
  seen = runtime.read(:memory) else (usual_cost * @inputs + parsed)
  max(seen + unseen + to_come - max_at_start, 0)
}

// Whether the inputs are to blame for a refusal, and not the other paths.
pub fn Names.are_many_or_long(self) -> Bool {
  @inputs > max_free_names or (parsed_copies + unseen_copies) * @input_bytes > max_free_bytes / 2
}
