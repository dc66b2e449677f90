import ./number_lists

type Step = Int where 1 <= it <= 3

test "a list reads back as just the numbers that it was given" (start: i8, steps: List<Step>) {
  var numbers = List<Int>()
  var number = Int(start) + each(0, -999_999_999_999_800, 999_999_999_000_000)
  for step in steps {
    number += step
    numbers.push(number)
  }

  expect number_lists.numbers_in(text(numbers)) == numbers
}

test "so does every set of the numbers around zero" {
  for set in 0..1 << 11 {
    numbers = List.filled_by(11, bit => bit - 5).filter(number => ((set >> (number + 5)) & 1) == 1)
    expect number_lists.numbers_in(text(numbers)) == numbers
  }
}

test "a run is read with its signs and its step" {
  most = 999_999_999_999_999
  for (written, first, last, step) in [
    ("7", 7, 7, 1),
    ("-7", -7, -7, 1),
    ("3-8", 3, 8, 1),
    ("3-3", 3, 3, 1),
    ("-2-3", -2, 3, 1),
    ("-8--2x3", -8, -2, 3),
    ("1-9x1", 1, 9, 1),
    ("1-10x2", 1, 10, 2),
    ("0003-0008", 3, 8, 1),
    ("-999999999999999-999999999999999x999999999999999", -most, most, most),
  ] {
    expect Run.read(written) == Run { first, last, step }
  }
}

test "anything but one rising run is refused" {
  malformed = "- -- 3- --3 3---1 1-2-3 +3 1-+3 1-9x+2 7x2 x2 1-9x 1-9X2 1-9x2x2 1,3 1.0 1e3 1_0 ٣"
  not_rising = "8-3 -2--3 3--8 9-1x2 1-9x0 1-9x-2 9-1x-2"
  too_long = "1000000000000000 -1000000000000000-1 1-0000000000000002 1-9x1000000000000000"
  for written in "{malformed} {not_rising} {too_long}".words() { expect Run.read(written) is none }
  for written in ["", " 7", "7 ", "7\n", "3 - 8", "1-3, 7"] { expect Run.read(written) is none }
}

test "a run that the report writes is read back" (first: i32, step: Step, count: u8) {
  numbers = List.filled_by(Int(count) + 1, at => first + at * step)
  for run in runs_of(numbers) { expect Run.read(run.text()) == run }
}
