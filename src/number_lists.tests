// Reads the report's lists of numbers as a person would. It shares no code with what writes them.

// Returns the numbers that a list such as "-3--1, 5, 10-14x2" names.
pub fn numbers_in(list: Str) -> List<Int> {
  var numbers = List<Int>()
  if list is "" | "none" { return numbers }

  for part in list.split_text(", ") {
    (range, step_text) = part.cut('x')
    dash = range[1..].find('-')  // One at the start is a sign.
    first = whole(if dash is some(at) { range[..at + 1] } else { range })
    last = if dash is some(at) { whole(range[at + 2..]) } else { first }
    step = whole(step_text else "1")
    expect first <= last and step > 0 and (last - first) % step == 0

    for index in 0..=(last - first) / step { numbers.push(first + index * step) }
  }

  numbers
}

fn whole(text: Str) -> Int { text.to_int() else panic("{text} isn't a number") }
