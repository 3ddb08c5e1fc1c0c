// Lets SIGINT, SIGTERM and SIGHUP end a run with nothing left behind.
import sockets
import tasks

// Runs the steps that make temporary files, each of which has a name for a moment. No output may be
// written during a step. Tests have a shield of their own, which checks that.
pub trait Shield { cover<E>(self, step: fn() fails E) fails E }

// When a run catches signals.
pub type Catching =
  | throughout  // An unfinished output may be huge and has a hidden name, so it has to be removed.
  | only_in_steps  // A write to a stream may stall, and then it can't be canceled.

pub fn Catching.run<E>(self, work: fn() fails E) {
  match self {
    :throughout => @until_signal(work)
    :only_in_steps => work()
  }
}

pub Catching is Shield {
  fn cover<E>(self, step: fn() fails E) fails E {
    // Buffered output mustn't be written during the step either. A later write reports a failure.
    _ = Stdout.flush()
    @until_signal(step)
  }
}

// How long a run may take to clean up after a signal. Removing a huge output takes a while.
const grace_period = 30s

// Runs `work`. A signal cancels it, and ends the program once it has cleaned up.
fn Catching.until_signal<E>(self, work: fn() fails E) {
  (failure, received) = sockets.until_signal([:int, :term, :hup], grace_period, () => {
    work() catch e { return some(e) }
    none
  })

  if received is some(signal) {
    Signals.exit_with_signal(signal)

    // A stream leaves nothing to remove, and more output or a message could stall.
    if self is :only_in_steps { tasks.quit(signal.exit_code()) }
  }

  if take failure is some(e) { fail e }
}
