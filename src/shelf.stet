// Hands values from one task or core to another. Each is left under a number, such as its turn.
import tasks

pub port type Shelf<T: Owned> { items: List<(Int, T)> = [], stocked: tasks.Notify }

// The task was canceled, by a signal or by another's failure.
pub data Stopped {}

pub Stopped is Shown {
  fn text(self) -> LogLine { "it was stopped" }
}

// Lets other tasks run, and notices a signal. Work that may go on for long with no wait calls this.
pub fn stop_if_canceled() {
  if not tasks.yield_now() { fail Stopped {} }
}

pub fn new<T: Owned>(stocked: tasks.Notify) -> Shelf<T> { Shelf { stocked } }

pub fn Shelf.put<T: Owned>(edit self, number: Int, take item: T) {
  @items.push((number, item))
  @stocked.derive(number).wake_all()
}

pub fn Shelf.clear<T: Owned>(edit self) { @items.clear() }

internal fn Shelf.remove<T: Owned>(edit self, number: Int) -> T? {
  (_, item) = @items.swap_remove(try @items.find_where(entry => entry.0 == number))
  item
}

internal fn Shelf.bell<T: Owned>(self) -> tasks.Notify { @stocked }

// Waits for the item with this number, and takes it.
pub fn wait_for<T: Owned>(shelf: port Shelf<T>, number: Int) -> T {
  // A task that always finds its item would otherwise keep its core's other tasks from running.
  stop_if_canceled()

  :ok(item) = shelf.bell().derive(number).wait_for_item(() => shelf.remove(number))
    else fail Stopped {}
  item
}
