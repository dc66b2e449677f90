import ./geometry { Coordinate, Position, Tolerance }
import ./moves { StockMove, Take }
import ./track { Sample }

// Returns the timing that the best reading starts from.
fn timing_of(reference: Track, pass: Track, tolerance: Tolerance = 0.5) -> Timing {
  indexed = Reference(reference, tolerance)
  search = Search.of(indexed, pass) else panic("no timing fits")
  search.best_reading().start
}

// The reference's frame n has to be the one that's shot at time n.
fn expect_true_timing(reference: Take, pass: Take, tolerance: Tolerance = 0.5) {
  found = timing_of(reference.track(), pass.track(), tolerance)
  for shot in 0..12 {
    (frame, time) = (pass.first_frame + shot, pass.time_of_shot(shot))
    is_whole = (time - time.round()).abs() < 0.001
    expect found.number_of(frame) == if is_whole { time.round().to_int() } else { none }
  }
}

type Lead = Int where -30 <= it <= 30
type Term = Int where 1 <= it <= 4

test "finds the start, speed and direction of any pass" (
  move: StockMove,
  lead: Lead,
  speed: (Term, Term),
  direction: Direction,
  first_frame: i32,
  seed: u64,
) {
  // This move is the same in both directions, and has a test of its own.
  if move is :out_and_back and direction is :backward { return }

  step = F64(direction.sign * speed.0) / F64(speed.1)
  start = F64(if direction is :forward { -lead } else { 120 + lead })
  count = 130 * speed.1 / speed.0
  pass = Take { move, start, step, count, first_frame, noise: 0.002, seed }
  expect_true_timing(Take { move, noise: 0.002 }, pass)
}

test "a move that's the same in both directions is taken as forward" (seed: u64) {
  pass = Take { move: :out_and_back, start: 120.0, step: -1.0, noise: 0.05, seed }
  reference = Take { move: :out_and_back, noise: 0.05 }
  expect timing_of(reference.track(), pass.track()).pace.direction == :forward
}

test "a few exact matches outvote many rough ones" {
  pass = Take { move: :creep, start: 134.0, step: -4.0 / 3.0, count: 97, noise: 0.002, seed: 0 }
  expect_true_timing(Take { move: :creep, noise: 0.002 }, pass)
}

// The whole move is less than five tolerances long, with a stop at each end.
const short_wave: List<(Coordinate, Coordinate)> = [
  (0, 0),
  (0.06, 0.06),
  (0.21, 0.21),
  (0.44, 0.3),
  (0.72, 0.13),
  (1.04, -0.2),
  (1.36, -0.28),
  (1.68, 0),
  (1.96, 0.26),
  (2.19, 0.28),
  (2.34, 0.18),
  (2.4, 0.12),
]

fn wave_sample(frame: Int, time: Int) -> Sample {
  (x, y) = short_wave[time.clamp(0, 11)]
  Sample { frame, position: Position { x, y, z: 0 } }
}

test "a short pass with a drop keeps its speed under a loose tolerance" {
  reference = Track(List.filled_by(32, number => wave_sample(number, number - 10)))
  var pass = List.filled_by(24, frame => wave_sample(frame, 27 - 2 * frame))
  _ = pass.remove(each(9..14))
  expect timing_of(reference, Track(pass)).number_of(10) == 17
}

test "long stops at the same place don't outvote the move" {
  reference = Take { move: :orbit, count: 1200, noise: each(0.0, 0.05) }
  expect_true_timing(reference, Take { ..reference, start: -1000.0, count: 1121, seed: 2 })
}

test "the tolerance may be zero, or wider than the whole move" {
  pass = Take { move: :dolly, start: 130.0, step: -2.0, count: 50 }
  expect_true_timing(Take { move: :dolly }, pass, each(0, 1000))
}

test "the fastest and slowest speeds are found" {
  expect_true_timing(Take { move: :crane }, Take { move: :crane, step: 10.0, count: 13 })
  expect_true_timing(Take { move: :crane }, Take { move: :crane, step: 0.1, count: 1201 })
}

test "a rig that never moves is matched frame for frame" {
  still = Take { move: :crane, start: 200.0, count: each(1, 30) }
  expect timing_of(still.track(), Take { ..still, first_frame: 7 }.track())
    == Timing { pace: timing.same_pace, offset: -7 }
}

test "another move has no timing" {
  reference = Reference(Take { move: :dolly }.track(), 0.5)
  expect best_fit(reference, Take { move: :orbit }.track()) is none
}
