// Keeps a run from reaching the limit on open files. At the limit an unfinished output can't be
// removed, and the runtime ends the program at once if it can't start a core.
import cores
import io
import runtime

// What's left free beside the piles: for the next input, for one more loader, and for writing,
// syncing or removing the output.
pub const spare = 8

const per_core = 2

// Fails as opening a file would, unless so many more can be opened.
pub fn check_free(count: Size) {
  limit = runtime.read(:handles) else return
  open = runtime.read(:handles_open) else return
  if limit - open < count { fail io.Error { path: "", reason: :too_many } }
}

// Cores keep their files once they've started, so later checks count them.
pub fn start_cores(count: Int) {
  if count <= 1 { return }

  check_free(per_core * (count - 1) + spare)
  cores.each(count, _ => {})
}
