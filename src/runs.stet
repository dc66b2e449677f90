// Writes lists of frame numbers as compositors do, as in 1-10, 14, 20-30x2.

pub spec fn is_rising(numbers: [Int]) -> Bool {
  every i in 0..numbers.size {
    every j in 0..i { numbers[j] < numbers[i] }
  }
}

// The numbers have to be rising.
pub fn text(numbers: [Int]) -> Text {
  var parts = List<Text>(), rest = numbers
  while not rest.is_empty() {
    size = first_run_size(rest)
    step = if size == 1 { 1 } else { rest[1] - rest[0] }
    parts.push(range_text(rest[0], rest[size - 1]) + if step == 1 { "" } else { "x{step}" })
    rest = rest[size..]
  }

  parts.join(", ")
}

pub fn range_text(first: Int, last: Int) -> Text {
  if first == last { "{first}" } else { "{first}-{last}" }
}

// Two numbers that aren't neighbors read better apart than as a run.
fn first_run_size(numbers: [Int]) -> Size {
  if numbers.size == 1 { return 1 }

  step = numbers[1] - numbers[0]
  var size = 2
  while size < numbers.size and numbers[size] - numbers[size - 1] == step { size += 1 }
  if size == 2 and step > 1 { 1 } else { size }
}

expect text([1, 2, 3, 7, 10, 12, 14, 20, 21]) == "1-3, 7, 10-14x2, 20-21"
expect text([-3, -2, 5]) == "-3--2, 5"
expect text([]) == ""
