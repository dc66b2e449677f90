const origin = Position { x: 0, y: 0, z: 0 }

test "the distance is a straight line through all three axes" {
  corner = Position { x: 2, y: -3, z: 6 }
  expect origin.distance_to(corner) == 7.0
  expect origin.is_within(corner, 7)
  expect not origin.is_within(corner, 6.999999)
}

test "a position at exactly the tolerance is within it" {
  expect Position { x: 0.4, y: 0, z: 0 }.is_within(Position { x: 0.3, y: 0, z: 0 }, 0.1)
  expect origin.is_within(origin, 0)
}

test "the farthest positions can be compared" {
  low = Position { x: -1_000_000_000_000, y: -1_000_000_000_000, z: -1_000_000_000_000 }
  high = Position { x: 1_000_000_000_000, y: 1_000_000_000_000, z: 1_000_000_000_000 }
  expect not low.is_within(high, 1_000_000_000_000)
}

test "a coordinate is a finite number, rounded to six places" {
  expect parse_coordinate("-12.5") == -12.5
  expect parse_coordinate("0.30000000000000004") == 0.3
  expect parse_coordinate("6.1e-17") == 0
  expect parse_coordinate(each("", "nan", "inf", "1e13", "1e999", "1,5", "3mm")) is none
}
