import cores
import tasks

locked port Baton = Shelf<List<Int>>

test "cores that act at once each get the baton in their turn" {
  simulate(() => with Baton = new<List<Int>>(tasks.Notify.new()) {
    Baton.put(0, [])
    cores.each(
      3,
      core => for turn in 2 - core..9 by 3 {
        var seen = wait_for(Baton, turn)
        seen.push(turn)
        Baton.put(turn + 1, seen)
      },
    )

    expect wait_for(Baton, 9) == List.filled_by(9, turn => turn)
  })
}

test "a wait ends when its task is canceled" with Baton = new<List<Int>>(tasks.Notify.new()) {
  expect tasks.limit_waits(1s, () => wait_for(Baton, 0)) fails Stopped {}
}
