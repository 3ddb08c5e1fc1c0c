// What the inputs' names take in memory. The runtime keeps over 1 KB for each, and many times that
// once a path has led through a link, so this asks it.
import runtime
import tasks

// How much of the program's own 6 MB it may have allocated before it reads any input.
const max_at_start = 1700 << 10

// So few fit in the program's own 6 MB, beside whatever else the command line has.
const max_free_names = 64

// What a name is supposed to take, where the runtime doesn't say.
const usual_cost = 1500

// How much of the budget so many names take. Ask once every path has been looked up, and before any
// work is done. `to_come` is what the parts will add, since those share the program's 6 MB too.
pub fn cost(count: Size, to_come: Size) -> Size {
  if count <= max_free_names { return 0 }

  // The runtime's figure may be 10 ms old.
  _ = tasks.sleep(20ms)
  max((runtime.read(:memory) else usual_cost * count) + to_come - max_at_start, 0)
}
