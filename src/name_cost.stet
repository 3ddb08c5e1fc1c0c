// Estimates what a run's names take in memory, from their sizes and from what has been allocated.
// Its numbers were found by measuring the built program, and test/long_names.py and
// test/many_inputs.py check them.
import ./plan

// The paths of the inputs and of the temporary folder.
pub data Names { inputs: Size, input_bytes: Size, temp_path_bytes: Size }

// The copies of the inputs' names that reading the command line makes.
fn Names.parsed_bytes(self) -> Size { 4 * @input_bytes }

// Those that the runtime doesn't count, or that come later.
fn Names.unseen_bytes(self) -> Size { 4 * @input_bytes }

// Four levels of scattering would fill any disk. The rest are for busy groups and long records.
const max_open_piles = 4 * plan.max_pile_count + 50

// Each open pile keeps copies of its folder's path. The program's 6 MB allows for a usual one.
const copies_per_pile = 7
const usual_path = 200

fn Names.pile_bytes(self) -> Size {
  copies_per_pile * max_open_piles * max(@temp_path_bytes - usual_path, 0)
}

// So few fit in the program's own 6 MB, beside whatever else the command line has, if they take so
// little. That includes what any run starts with.
const max_free_names = 64
const max_free_bytes = 400 << 10

// Whether they take nothing from the budget. `others` is what has been allocated for other things
// than the command line.
pub fn Names.are_free(self, others: Int) -> Bool {
  @inputs <= max_free_names
    and others + @parsed_bytes() + @unseen_bytes() + @pile_bytes() <= max_free_bytes
}

// Whether the inputs are to blame for a refusal, and not the other paths.
pub fn Names.are_many_or_long(self) -> Bool {
  @inputs > max_free_names or @parsed_bytes() + @unseen_bytes() > max_free_bytes / 2
}

// How much of the program's own 6 MB it may have allocated before it reads any input.
const max_at_start = 1700 << 10

// What a name is supposed to take beside its copies, where the runtime doesn't say.
const usual_cost = 1500

// How much of the budget they take, if they aren't free. `allocated` is all that has been so far,
// and `to_come` is what the parts will add, since those share the program's 6 MB too.
pub fn Names.cost(self, allocated: Size?, to_come: Size) -> Size {
  seen = allocated else (usual_cost * @inputs + @parsed_bytes())
  max(seen + @unseen_bytes() + @pile_bytes() + to_come - max_at_start, 0)
}

test "a few usual names are free, and a long temporary path is counted for each pile" {
  usual = Names { inputs: 64, input_bytes: 64 * 20, temp_path_bytes: 200 }
  expect usual.are_free(200 << 10) and not usual.are_free(400 << 10)
  expect not Names { ..usual, inputs: 65 }.are_free(0)
  expect usual.cost(1700 << 10, 80) == 4 * 64 * 20 + 80
  expect Names { ..usual, temp_path_bytes: 1200 }.cost(1700 << 10, 0) == 4 * 64 * 20 + 3_934_000
}
