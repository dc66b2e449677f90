// Writes lists of frame numbers as compositors do, as in 1-10, 14, 20-30x2, and reads one run.

const max_digits = 15

pub spec fn is_rising(numbers: [Int]) -> Bool {
  every i in 0..numbers.size {
    every j in 0..i { numbers[j] < numbers[i] }
  }
}

// Its steps may pass over `last`, as those of 1-10x2 do.
pub data Run { first: Int, last: Int, step: Int } where first <= last and step > 0

// What a reader takes the run to stand for.
pub spec fn Run.names(self, number: Int) -> Bool {
  @first <= number <= @last and (number - @first) % @step == 0
}

// It takes at most a step for each of the set's numbers, however long the run is.
pub fn Run.first_not_in(self, numbers: Set<Int>) -> Int? {
  claim if result is some(found) { @names(found) and not numbers.has(found) }
  claim every number: Int {
    if @names(number) and not numbers.has(number) { result is some(found) and found <= number }
  }

  for number in @first..=@last by @step {
    if not numbers.has(number) { return number }
  }

  none
}

pub fn text(numbers: [Int]) -> Text {
  proved require is_rising(numbers)

  runs_of(numbers).map(run => run.text()).join(", ")
}

fn runs_of(numbers: [Int]) -> List<Run> {
  proved require is_rising(numbers)
  claim every number: Int {
    (any run in result { run.names(number) }) == numbers.has(number)
  }

  var runs = List<Run>(), done = 0
  while done < numbers.size {
    // The runs so far name just the numbers that are done.
    invariant every number: Int {
      (any run in runs { run.names(number) }) == numbers[..done].has(number)
    }

    rest = numbers[done..]
    size = first_run_size(rest)
    run = Run {
      first: rest[0],
      last: rest[size - 1],
      step: if size == 1 { 1 } else { rest[1] - rest[0] },
    }

    proof run_names_its_numbers(run, rest[..size])
    runs.push(run)
    done += size
  }

  runs
}

proof fn run_names_its_numbers(run: Run, numbers: [Int]) {
  require numbers.size > 0,
    run.step > 0,
    run.first == numbers[0],
    run.last == numbers[numbers.size - 1]
  require every i in 1..numbers.size { numbers[i] - numbers[i - 1] == run.step }
  claim every number: Int { run.names(number) == numbers.has(number) }

  prove every i in 0..numbers.size { numbers[i] == run.first + i * run.step }
}

pub Run is Shown {
  fn text(self) -> Text {
    range_text(@first, @last) + if @step == 1 { "" } else { "x{@step}" }
  }
}

pub Run is FromText {
  misfit = "has to be one rising run of numbers of up to 15 digits, such as 7, 3-8 or 1-9x2"

  fn read(written: Str) -> Run? {
    if read_number(written) is some(only) { return Run { first: only, last: only, step: 1 } }

    (range, step_text) = written.cut('x')
    unsigned = range.trim_prefix("-")
    dash = range.size - unsigned.size + (try unsigned.find('-'))
    first = try read_number(range[..dash])
    last = try read_number(range[dash + 1..])
    step = try read_number(step_text else "1")
    if first <= last and step > 0 { Run { first, last, step } } else { none }
  }
}

fn read_number(written: Str) -> Int? {
  digits = written.trim_prefix("-")
  if digits.size > max_digits or not digits.bytes.all(byte => byte.is_digit()) { return none }
  written.to_int()
}

pub fn range_text(first: Int, last: Int) -> Text {
  if first == last { "{first}" } else { "{first}-{last}" }
}

// Two numbers that aren't neighbors read better apart than as a run.
fn first_run_size(numbers: [Int]) -> Size {
  proved require numbers.size > 0
  claim 1 <= result <= numbers.size
  claim every i in 1..result { numbers[i] - numbers[i - 1] == numbers[1] - numbers[0] }

  if numbers.size == 1 { return 1 }

  step = numbers[1] - numbers[0]
  var size = 2
  while size < numbers.size and numbers[size] - numbers[size - 1] == step { size += 1 }
  if size == 2 and step > 1 { 1 } else { size }
}

expect text([1, 2, 3, 7, 10, 12, 14, 20, 21]) == "1-3, 7, 10-14x2, 20-21"
expect text([-3, -2, 5]) == "-3--2, 5"
expect text([]) == ""
