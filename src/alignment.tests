// The claims on order all rest on `comes_before`, so this tests that it means what they need.
fn is_accepted(direction: Direction, pairs: [(Int, Int)]) -> Bool {
  listed = pairs.map(((number, frame)) => Pair { number, frame })
  for i in 1..listed.size {
    if not comes_before(listed[i - 1], listed[i], direction) { return false }
  }

  true
}

test "pairs have to run wholly one way, and use each frame and number once" {
  expect is_accepted(:forward, [(1, 5), (2, 6), (4, 9)])
  expect is_accepted(:backward, [(1, 9), (2, 6), (4, 5)])
  expect not is_accepted(each(Direction.all), [(1, 5), (2, 7), (3, 6)])
  expect not is_accepted(each(Direction.all), [(1, 5), (2, 5)])
  expect not is_accepted(:forward, [(1, 5), (1, 6)])
}
