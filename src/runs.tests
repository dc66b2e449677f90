import ./reading

type Step = Int where 1 <= it <= 3

test "a list reads back as just the numbers that it was given" (start: i8, steps: List<Step>) {
  var numbers = List<Int>()
  var number = Int(start) + each(0, -999_999_999_999_800, 999_999_999_000_000)
  for step in steps {
    number += step
    numbers.push(number)
  }

  expect reading.numbers_in(text(numbers)) == numbers
}

test "so does every set of the numbers around zero" {
  for set in 0..1 << 11 {
    numbers = List.filled_by(11, bit => bit - 5).filter(number => ((set >> (number + 5)) & 1) == 1)
    expect reading.numbers_in(text(numbers)) == numbers
  }
}
