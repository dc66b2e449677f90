import sim
import tasks

fn is_accepted(direction: Direction, pairs: [(Int, Int)]) -> Bool {
  pace = Pace { ..timing.same_pace, direction }
  listed = pairs.map(((number, frame)) => Pair { number, frame })
  tasks.isolated(() => Alignment(pace, listed).pairs.size == pairs.size) catch _ { false }
}

test "pairs have to run wholly one way, and use each frame and number once" {
  sim.allow_panics(3)
  expect is_accepted(:forward, [(1, 5), (2, 6), (4, 9)])
  expect is_accepted(:backward, [(1, 9), (2, 6), (4, 5)])
  expect not is_accepted(each(Direction.all), [(1, 5), (2, 7), (3, 6)])
  expect not is_accepted(each(Direction.all), [(1, 5), (2, 5)])
  expect not is_accepted(:forward, [(1, 5), (1, 6)])
}
