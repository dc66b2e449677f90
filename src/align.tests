import random
import ./aim { Aim, Allowance, Angle, Degrees }
import ./alignment { Pair }
import ./geometry { Tolerance }
import ./moves { Move, Take }
import ./routes { Filming, Handle, Leg, Step }
import ./timing { Direction }
import ./track { Sample }

fn aligned(
  reference: Track,
  pass: Track,
  tolerance: Tolerance = 0.5,
  allowance: Allowance? = none,
) -> Alignment {
  align(Reference(reference, tolerance, allowance), pass)
}

// Returns the pairs that were shot at the same time in the move.
fn true_pairs(pass: Take, samples: [Sample]) -> List<Pair> {
  pairs = samples.filter_map(sample => {
    time = pass.time_of(sample.frame)
    if time != time.round() or time < 0.0 or time > 120.0 { return none }
    Pair { number: try time.to_int(), frame: sample.frame }
  })

  pairs.sorted_by(pair => pair.number)
}

// When a pass's first frame is shot, the time between its frames, and how many there are.
table Schedule | start: F64 | step: F64 | count: Int {
  early        | -15.0      | 1.0       | 150
  late         | 20.0       | 1.0       | 80
  backward     | 130.0      | -1.0      | 140
  double       | -9.0       | 2.0       | 70
  half         | -3.5       | 0.5       | 260
  double_back  | 126.0      | -2.0      | 70
}

fn Schedule.of(self, move: Move, noise: F64 = 0.0, seed: u64 = 1) -> Take {
  Take { move, start: @start, step: @step, count: @count, first_frame: 1001, noise, seed }
}

test "rows that are missing from a log move no other frame" (
  schedule: Schedule,
  lost: Set<u8>,
  seed: u64,
) {
  pass = schedule.of(each(Move.dolly, Move.crane, Move.orbit), noise: 0.05, seed)
  samples = pass.samples().filter(sample => not lost.has(u8.wrap(sample.frame)))
  expect aligned(Take { move: pass.move }.track(), Track(samples)).pairs
    == true_pairs(pass, samples)
}

test "a bump moves no frame, even if it's to where the next frame belongs" (schedule: Schedule) {
  pass = schedule.of(:crane)
  var samples = pass.samples()
  samples[each(30, 31)].position = samples[32].position
  expect aligned(Take { move: :crane }.track(), Track(samples)).pairs == true_pairs(pass, samples)
}

test "a stretch that's pushed along the path for a moment moves no frame" (schedule: Schedule) {
  pass = schedule.of(each(Move.dolly, Move.creep))
  var samples = pass.samples()
  for at in 20..28 { samples[at].position = samples[at + 4].position }
  expect aligned(Take { move: pass.move }.track(), Track(samples)).pairs
    == true_pairs(pass, samples)
}

test "noise in a long stop opens no gap" (seed: u64) {
  reference = Take { move: :crane, count: 240, noise: 0.08 }
  pass = Take { ..reference, seed }
  pairs = aligned(reference.track(), pass.track()).pairs
  expect pairs == List.filled_by(240, frame => Pair { number: frame, frame })
}

// Numbers the samples as a camera does that doesn't count the frames it drops.
fn closed_up(samples: [Sample]) -> List<Sample> {
  List.filled_by(samples.size, frame => Sample { ..samples[frame], frame })
}

fn expect_drops_found(pass: Take, dropped: [Int]) {
  kept = pass.samples().filter(sample => not dropped.has(sample.frame - pass.first_frame))
  found = aligned(Take { move: pass.move }.track(), Track(closed_up(kept))).pairs
  expect found.map(pair => Pair { ..pair, frame: kept[pair.frame].frame }) == true_pairs(pass, kept)
}

type Percent = Int where 25 <= it <= 75
type DropSize = Int where 1 <= it <= 5

test "frames that the camera didn't count move no other frame" (
  schedule: Schedule,
  at: Percent,
  size: DropSize,
  seed: u64,
) {
  pass = schedule.of(each(Move.dolly, Move.crane, Move.orbit), noise: 0.05, seed)
  expect_drops_found(pass, List.filled_by(size, i => schedule.count * at / 100 + i))
}

test "many uncounted drops are found" (schedule: Schedule) {
  expect_drops_found(
    schedule.of(:dolly),
    [20, 27, 28, 35, 46, 53, 54, 55, 62].filter(at => at < schedule.count - 15),
  )
}

test "uncounted drops at a strict, short interval don't pass for a speed" {
  interval = each(4..=10)
  expect_drops_found(Take { move: :dolly }, List.filled_by(114 / interval, i => 3 + i * interval))
}

test "an uncounted drop is found even if its successors would be within the tolerance" {
  expect_drops_found(Take { move: :creep, count: 121 }, [30, 31, 80, 81])
  expect_drops_found(Take { move: :crane }, [each(3, 4, 116)])
}

test "a frame that the reference didn't count is left out of the others" {
  pass = Take { move: :crane }.samples()
  reference = closed_up(pass.filter(sample => sample.frame != 40))
  pairs = aligned(Track(reference), Track(pass)).pairs
  expect pairs == List.filled_by(120, number => {
    Pair { number, frame: if number < 40 { number } else { number + 1 } }
  })
}

type Place = Int where 0 <= it <= 6

fn track_through(places: [Place]) -> Track {
  Track(List.filled_by(places.size, frame => {
    Sample { frame, position: geometry.Position { x: geometry.Length(places[frame]), y: 0, z: 0 } }
  }))
}

fn expect_in_order(pairs: [Pair]) {
  frames = pairs.map(pair => pair.frame)
  expect pairs.map(pair => pair.number).is_sorted()
  expect frames.is_sorted() or frames.reversed().is_sorted()
  expect Set.of(pairs.map(pair => pair.number)).size == pairs.size
  expect Set.of(frames).size == pairs.size
}

test "however a pass is cut up, its pairs are in order" (
  places: List<Place>,
  cuts: List<(u8, u8)>,
) {
  if places.is_empty() { return }

  var pass = List<Place>()
  for (start, size) in cuts {
    pass.extend(places[Int(start) % places.size..].first_items(Int(size) % 12))
  }

  if each(true, false) { pass.reverse() }

  expect_in_order(aligned(track_through(places), track_through(pass), each(0, 1)).pairs)
}

type Term = Int where 1 <= it <= 3
type Time = Int where -5 <= it <= 125
type PieceSize = Int where 1 <= it <= 24

// A part of a pass. It starts anywhere in the move, or else near where the last one ended.
data Piece {
  start: Time,
  is_near_last: Bool,
  size: PieceSize,
  speed: (Term, Term)?,  // if it differs from the pass's
}

type Pieces = List<Piece> where it.size <= 8
type Shake = steady | slight | as_wide_as_the_tolerance

fn spliced(move: Move, pieces: [Piece], step: F64, shake: Shake, seed: u64) -> List<Sample> {
  noise = match shake {
    :steady => 0.0
    :slight => 0.05
    :as_wide_as_the_tolerance => 0.3
  }

  var samples = List<Sample>(), time = 60.0
  for piece in pieces {
    shot = Take {
      move,
      start: if piece.is_near_last { time + F64(piece.start % 9 - 4) } else { F64(piece.start) },
      step: piece.speed.map(((numbers, frames)) => F64(numbers) / F64(frames)) else step,
      count: piece.size,
      first_frame: samples.size,
      noise,
      seed: seed +% u64(samples.size),
    }

    samples += shot.samples()
    time = shot.time_of(samples.size)
  }

  samples
}

test "pairs are in order whatever the pieces' speeds, the noise and the missing rows" (
  move: Move,
  pieces: Pieces,
  speed: (Term, Term),
  direction: Direction,
  shake: Shake,
  seed: u64,
) {
  step = F64(direction.sign * speed.0) / F64(speed.1)
  var rng = random.new(seed)
  loss = each(0.0, 0.2, 0.6)
  var pass = spliced(move, pieces, step, shake, seed), logged = Take { move }.samples()
  pass.retain(_ => not rng.chance(loss))
  logged.retain(_ => not rng.chance(loss / 4.0))

  expect_in_order(aligned(Track(logged), Track(pass)).pairs)
}

test "a slower pass with missing rows can't slip back over the frames that matched" {
  shots = [(0, 10), (3, 11), (6, 9), (9, 10), (18, 13)]
  reference = Take { move: :dolly }.samples()
  var pass = shots.map(((frame, number)) => Sample { ..reference[number], frame })
  for edit sample in pass[2..] { sample.position.z = 0.2 }

  expect aligned(Track(reference), Track(pass)).pairs.map(pair => (pair.frame, pair.number))
    == [(0, 10), (3, 11), (18, 13)]
}

test "another move has no pairs" {
  expect aligned(Take { move: :dolly }.track(), Take { move: :orbit }.track()).pairs.is_empty()
}

test "an uncounted drop in a short move between two stops makes no strays" {
  reference = Filming { legs: [Leg { to: 240.0, frames: 48 }], handles: (48, 48) }
  pass = Filming { ..reference, step: :double, dropped: [24.0] }
  expect aligned(reference.track(), pass.track()).pairs == pass.true_pairs(reference)
}

type ShortLeg = Int where 32 <= it <= 64  // in frames
type Handles = (Handle, Handle)

test "an uncounted drop costs no other frame, however long the move and its stops" (
  frames: ShortLeg,
  handles: (Handles, Handles),
  at: Percent,
  seed: u64,
) {
  reference = Filming { legs: [Leg { to: 5.0 * F64(frames), frames }], handles: handles.0 }
  whole = Filming { ..reference, handles: handles.1, step: each(Step.all), noise: 0.02, seed }
  dropped = whole.times().min_by(time => (time - F64(frames * at / 100)).abs())
    else panic("a pass has frames")
  pass = Filming { ..whole, dropped: [dropped] }
  expect aligned(reference.track(), pass.track()).pairs == pass.true_pairs(reference)
}

test "an uncounted drop in a pause of a slow move is found when the rig moves on" {
  legs = [
    Leg { to: 15.0, frames: 120 },
    Leg { to: 15.0, frames: 60 },
    Leg { to: 30.0, frames: 120 },
  ]
  reference = Filming { legs }
  pass = Filming { ..reference, dropped: [150.0] }
  (found, wanted) = (aligned(reference.track(), pass.track()).pairs, pass.true_pairs(reference))
  expect found.first_items(110) == wanted.first_items(110)
  expect found.last_items(110) == wanted.last_items(110)
}

type LongLeg = Int where 60 <= it <= 240  // in frames
type Hundredths = Int where 10 <= it <= 60

test "wherever an uncounted drop falls, the frames shot at speed keep their numbers" (
  frames: LongLeg,
  pause: Handle,
  speed: Hundredths,
  turns_back: Bool,
  at: Percent,
  seed: u64,
) {
  far = F64(frames * speed) / 100.0
  legs = [
    Leg { to: far, frames },
    Leg { to: far, frames: pause + 1 },
    Leg { to: if turns_back { -0.5 * far } else { 2.0 * far }, frames },
  ]

  reference = Filming { legs }
  whole = Filming { legs, step: each(Step.all), noise: 0.001, seed }
  times = whole.times()
  pass = Filming { ..whole, dropped: [times[times.size * at / 100]] }

  middles = [frames / 2, frames + pause + frames / 2]
  expect near_numbers(aligned(reference.track(), pass.track()).pairs, middles, frames / 4)
    == near_numbers(pass.true_pairs(reference), middles, frames / 4)
}

fn near_numbers(pairs: [Pair], numbers: [Int], reach: Int) -> List<Pair> {
  pairs.filter(pair => numbers.any(number => (pair.number - number).abs() <= reach))
}

type GoodFrames = Int where 3 <= it <= 12
type KnockLength = Int where 1 <= it <= 16
type Mishap = drop | knock(size: Tenths, length: KnockLength)

// Each comes after some good frames.
type Mishaps = List<(GoodFrames, Mishap)> where it.size <= 6

// Films a steady move that's just long enough for the mishaps, and returns it without and with
// them.
fn with_mishaps(mishaps: Mishaps, step: Step, travel: F64) -> (Filming, Filming, Track) {
  var dropped = List<Int>(), knocks = Map<Int, Tenths>(), at = 4
  for (good, mishap) in mishaps {
    at += good
    match mishap {
      :drop => {
        dropped.push(at)
        at += 1
      }
      :knock(size, length) => for _ in 0..length {
        knocks[at - dropped.size] = size
        at += 1
      }
    }
  }

  frames = (F64(at + 8) * step.time.abs()).to_int() else panic("it's small")
  whole = Filming { legs: [Leg { to: travel * F64(frames), frames }], is_steady: true }
  times = Filming { ..whole, step }.times()
  flawed = Filming { ..whole, step, dropped: dropped.map(frame => times[frame]) }

  var samples = flawed.samples()
  for frame, size in knocks {
    samples[frame].position.z = moves.coordinate(F64(size) / 10.0)
  }

  (whole, flawed, Track(samples))
}

test "three good frames on each side show a drop, whatever knocks and drops are near it" (
  mishaps: Mishaps,
  step: Step,
) {
  // A drop's jump is within the tolerance, and then far beyond it.
  (reference, pass, logged) = with_mishaps(mishaps, step, travel: each(0.2, 5.0))
  expect aligned(reference.track(), logged).pairs == pass.true_pairs(reference)
}

test "three good frames on each side show the reference's drops too" (
  mishaps: Mishaps,
  is_backward: Bool,
) {
  (whole, reference, logged) = with_mishaps(mishaps, :same, travel: each(0.2, 5.0))
  pass = Filming { ..whole, step: if is_backward { :back } else { :same } }
  expect aligned(logged, pass.track()).pairs == pass.true_pairs(reference)
}

test "a slight knock doesn't make a slower pass's drops pass for a speed" {
  mishaps: Mishaps = [(4, :drop), (5, :drop), (4, :drop), (4, :knock(5, 1)), (4, :drop), (4, :drop)]
  (reference, pass, logged) = with_mishaps(mishaps, :half, travel: 0.2)
  expect aligned(reference.track(), logged).pairs == pass.true_pairs(reference)
}

const knocked_references: List<Mishaps> = [
  [(3, :knock(20, 1)), (3, :drop)],
  [(3, :drop), (4, :knock(20, 4)), (4, :knock(20, 4)), (4, :knock(20, 4))],
  [
    (3, :knock(18, 4)),
    (3, :knock(18, 4)),
    (4, :knock(18, 4)),
    (4, :drop),
    (7, :knock(18, 3)),
    (4, :knock(18, 3)),
  ],
  [(3, :knock(10, 5)), (3, :drop), (3, :knock(10, 1))],
  [
    (4, :knock(1, 1)),
    (9, :knock(1, 1)),
    (6, :drop),
    (3, :knock(1, 1)),
    (3, :knock(18, 4)),
    (4, :knock(18, 4)),
  ],
]

test "knocks in the reference hide none of its drops" {
  (whole, reference, logged) = with_mishaps(each(knocked_references), :same, travel: 0.2)
  expect aligned(logged, whole.track()).pairs == whole.true_pairs(reference)
}

type FlickerLength = Int where 1 <= it <= 5

// Where each one starts, and how many frames it lasts.
type Flickers = List<(u8, FlickerLength)> where it.size <= 8

// Adds a count of 0.1 to x, as an encoder does that's on the edge between two.
fn flickering(shot: Filming, flickers: Flickers) -> Track {
  var samples = shot.samples()
  runs = flickers.map(((spot, count)) => (Int(spot) % samples.size, count))
  for edit sample in samples {
    if runs.any(((first, count)) => first <= sample.frame < first + count) {
      sample.position.x += 0.1
    }
  }

  Track(samples)
}

test "a log that flickers by a count in a stop opens no gap" {
  pass = Filming { legs: [Leg { to: 240.0, frames: 48 }], handles: (0, 48) }
  found = aligned(flickering(pass, [(80, 3)]), flickering(pass, [(60, 3)]))
  expect found.pairs == pass.true_pairs(pass)
}

test "a pass that lost nothing has no gap, wherever the logs flicker" (
  pause: Handle,
  handles: (Handles, Handles),
  flickers: (Flickers, Flickers),
) {
  legs = [
    Leg { to: 240.0, frames: 24 },
    Leg { to: 240.0, frames: pause + 1 },
    Leg { to: 400.0, frames: 24 },
  ]

  reference = Filming { legs, handles: handles.0 }
  pass = Filming { legs, handles: handles.1, step: each(Step.all) }
  found = aligned(flickering(reference, flickers.0), flickering(pass, flickers.1))
  expect found.pairs == pass.true_pairs(reference)
}

test "a slow move's drop isn't taken for a flicker, however long it is or near the end" {
  (first, count) = each((113, 5), (20, 9), (40, 60))
  expect_drops_found(Take { move: :creep }, List.filled_by(count, i => first + i))
}

test "two flickers that end a pass open no gap" {
  reference = Filming { legs: [Leg { to: 240.0, frames: 24 }], handles: (26, 0) }
  pass = Filming { ..reference, handles: (9, 0) }
  found = aligned(flickering(reference, [(16, 2)]), flickering(pass, [(1, 2)]))
  expect found.pairs == pass.true_pairs(reference)
}

type SwaySize = Int where 0 <= it <= 24  // in hundredths, so any two rows of a rest match
type Tenths = Int where 1 <= it <= 20
type Damping = Int where 0 <= it <= 10  // in hundredths for each frame
type RestLength = Int where 10 <= it <= 120

// The two logs sway at one rate, but each by its own amount and from its own phase.
data Sway { rate: Tenths, damping: Damping, is_along_path: Bool, logs: [(SwaySize, Tenths); 2] }

type RestPlace = first | amid | at_the_turn | last

fn legs_with_rest(place: RestPlace, rest: Int) -> List<Leg> {
  (out, stay) = (Leg { to: 40.0, frames: 40 }, Leg { to: 40.0, frames: rest })
  match place {
    :first => [Leg { to: 0.0, frames: rest }, out]
    :amid => [out, stay, Leg { to: 60.0, frames: 20 }]
    :at_the_turn => [out, stay, Leg { to: 25.0, frames: 20 }]
    :last => [out, stay]
  }
}

fn swaying(shot: Filming, rest: (Int, Int), sway: Sway, log: Size) -> Track {
  (size, phase) = sway.logs[log]
  var samples = shot.samples()
  for at, time in shot.times() {
    since = time - F64(rest.0)
    if not (0.0 < since <= F64(rest.1)) { continue }

    swing = ((F64(sway.rate) * since + 3.0 * F64(phase - 1)) / 10.0).sin()
    off = moves.coordinate(F64(size) / 100.0 * (F64(-sway.damping) / 100.0 * since).exp() * swing)
    if sway.is_along_path { samples[at].position.x += off } else { samples[at].position.z += off }
  }

  Track(samples)
}

test "however the rig sways in a rest, every frame keeps its number" (
  rest: RestLength,
  sway: Sway,
  is_steady: Bool,
  step: Step,
) {
  place = each(RestPlace.all)
  reference = Filming { legs: legs_with_rest(place, rest), is_steady }
  pass = Filming { ..reference, step }
  during = (if place is :first { 0 } else { 40 }, rest)
  found = aligned(swaying(reference, during, sway, 0), swaying(pass, during, sway, 1))
  expect found.pairs == pass.true_pairs(reference)
}

test "a sway doesn't hide a drop in its rest from the move that follows" (
  rest: RestLength,
  sway: Sway,
  at: Percent,
) {
  reference = Filming { legs: legs_with_rest(:amid, rest), is_steady: true }
  pass = Filming { ..reference, dropped: [F64(40 + rest * at / 100)] }
  logged = swaying(reference, (40, rest), sway, 0)
  found = aligned(logged, swaying(pass, (40, rest), sway, 1)).pairs
  wanted = pass.true_pairs(reference)
  expect found.first_items(40) == wanted.first_items(40)
  expect found.last_items(20) == wanted.last_items(20)
}

fn out_and_back(out: Int, back: Int) -> List<Leg> {
  [Leg { to: 240.0, frames: out }, Leg { to: 0.0, frames: back }]
}

test "a row that's missing from each log doesn't reverse an out-and-back move" {
  samples = Filming { legs: out_and_back(60, 60) }.samples()
  logged = samples.filter(sample => sample.frame != 30)
  pass = samples.filter(sample => sample.frame != 90)
  expect aligned(Track(logged), Track(pass)).pace.direction == :forward
}

type Noise = Int where 0 <= it <= 15  // in hundredths

test "noise and missing rows never reverse an out-and-back move" (
  frames: LongLeg,
  handles: (Handles, Handles),
  step: Step,
  noise: Noise,
  seed: u64,
) {
  legs = out_and_back(frames, frames)
  reference = Filming { legs, handles: handles.0, noise: F64(noise) / 100.0, seed }
  var logged = reference.samples(), rng = random.new(seed +% 1)
  var pass = Filming { ..reference, handles: handles.1, step, seed: seed +% 2 }.samples()

  loss = each(0.0, 0.05)
  logged.retain(_ => not rng.chance(loss))
  pass.retain(_ => not rng.chance(loss))
  expect aligned(Track(logged), Track(pass)).pace.direction == :forward
}

test "backlash doesn't hide a backward pass of a move that comes back faster" {
  reference = Filming { legs: out_and_back(80, 40), backlash: 0.05 }
  pass = Filming { ..reference, step: :back }
  expect aligned(reference.track(), pass.track()).pairs == pass.true_pairs(reference)
}

type Backlash = Int where 0 <= it <= 15  // in hundredths

test "a move that retraces its path at another speed is found either way, despite backlash" (
  frames: ShortLeg,
  lengths: (Term, Term),
  handles: (Handles, Handles),
  backlash: Backlash,
  seed: u64,
) {
  // Legs of one length make a move that's the same in both directions, which has its own tests.
  if lengths.0 == lengths.1 { return }

  legs = out_and_back(frames * lengths.0, frames * lengths.1)
  reference = Filming { legs, handles: handles.0, backlash: F64(backlash) / 100.0 }
  pass = Filming { ..reference, handles: handles.1, step: each(Step.all), noise: 0.002, seed }
  expect aligned(reference.track(), pass.track()).pairs == pass.true_pairs(reference)
}

test "wherever an uncounted drop falls in a move that retraces its path, the pass isn't turned" (
  frames: ShortLeg,
  lengths: (Term, Term),
  is_steady: Bool,
  step: Step,
  at: Percent,
) {
  // A move that's the same in both directions is taken as forward.
  if lengths.0 == lengths.1 and step.time < 0.0 { return }

  var reference = Filming { legs: out_and_back(frames * lengths.0, frames * lengths.1), is_steady }
  var pass = Filming { ..reference, step }
  edit culprit = if each(true, false) { reference } else { pass }
  times = culprit.times()
  dropped = times[times.size * at / 100]
  culprit.dropped = [dropped]

  // Where the rig is slow, the gap may be put a few frames from the drop.
  (found, wanted) = (aligned(reference.track(), pass.track()).pairs, pass.true_pairs(reference))
  expect found.filter(pair => (F64(pair.number) - dropped).abs() > 8.0)
    == wanted.filter(pair => (F64(pair.number) - dropped).abs() > 8.0)
}

type DetourLength = Int where 1 <= it <= 5

test "a few frames that differ between the way out and the way back show the direction" (
  at: Percent,
  size: DetourLength,
  seed: u64,
) {
  reference = Filming { legs: out_and_back(100, 100), noise: 0.02 }
  var logged = reference.samples(), pass = Filming { ..reference, step: :back, seed }.samples()
  for time in at..at + size {
    logged[time].position.z += 2
    pass[200 - time].position.z += 2
  }

  expect aligned(Track(logged), Track(pass)).pace.direction == :backward
}

test "backlash of a frame's travel doesn't put a pass a frame out" {
  reference = Filming { legs: out_and_back(63, 189), backlash: 0.15 }
  pass = Filming { ..reference, step: :half_back }
  expect aligned(reference.track(), pass.track()).pairs == pass.true_pairs(reference)
}

// Five units of length are a degree, so an allowance of 0.1 is like a tolerance of 0.5.
fn angle_for(length: geometry.Length, start: Angle) -> Angle {
  aim.angle_of(start + Degrees.units(length.units / 5))
}

// Turns a move along x, y and z into one of pan, tilt and roll.
fn on_the_spot(samples: [Sample], start: Aim) -> Track {
  Track(samples.map(sample => Sample {
    frame: sample.frame,
    position: geometry.Position { x: 100, y: 200, z: 1500 },
    aim: Aim {
      pan: angle_for(sample.position.x, start.pan),
      tilt: angle_for(sample.position.y, start.tilt),
      roll: angle_for(sample.position.z, start.roll),
    },
  }))
}

const tolerances: List<Tolerance> = [0, 0.0005, 0.5, 500]

test "a move on the spot is lined up and its drops are found, whatever the tolerance" (
  schedule: Schedule,
  start: Aim,
  at: Percent,
  size: DropSize,
  choice: u8,
  seed: u64,
) {
  pass = schedule.of(each(Move.dolly, Move.crane, Move.orbit), noise: 0.05, seed)
  var kept = pass.samples()
  kept.remove_range(schedule.count * at / 100, schedule.count * at / 100 + size)

  tolerance = tolerances[Int(choice) % tolerances.size]
  reference = on_the_spot(Take { move: pass.move }.samples(), start)
  found = aligned(reference, on_the_spot(closed_up(kept), start), tolerance, 0.1).pairs
  expect found.map(pair => Pair { ..pair, frame: kept[pair.frame].frame }) == true_pairs(pass, kept)
}

test "a drop in a slow pan is found even if its successors would be within the allowance" {
  (whole, start) = (Take { move: :creep }.samples(), Aim { pan: 359.7, tilt: 359.9 })
  kept = whole.filter(sample => not [30, 31, 80].has(sample.frame))
  (reference, pass) = (on_the_spot(whole, start), on_the_spot(closed_up(kept), start))
  expect aligned(reference, pass, each(tolerances), 0.1).pairs.map(pair => pair.number)
    == kept.map(sample => sample.frame)
}

test "a steady error that's just allowed in every respect hides no start and no drop" {
  (move, dropped) = each((Move.creep, -1), (Move.dolly, 60))
  pass = Take { move, start: 20.0, count: 80 }
  var kept = pass.samples().filter(sample => sample.frame != dropped)
  for edit sample in kept {
    sample.position.z = 0.4
    sample.aim = Aim { pan: 0.1, tilt: 359.9, roll: 0.1 }
  }

  found = aligned(Take { move }.track(), Track(closed_up(kept)), allowance: 0.1).pairs
  expect found.map(pair => Pair { ..pair, frame: kept[pair.frame].frame }) == true_pairs(pass, kept)
}

// Adds a pan of 0.06 degrees a frame. The take is in millimeters, and is logged to a thousandth of
// one, which is `micron` in the log's unit.
fn panning(pass: Take, samples: [Sample], micron: geometry.Length) -> List<Sample> {
  samples.map(sample => Sample {
    frame: sample.frame,
    position: geometry.Position {
      x: micron * (sample.position.x.units / 1000),
      y: micron * (sample.position.y.units / 1000),
      z: micron * (sample.position.z.units / 1000),
    },
    aim: Aim { pan: angle_for(moves.coordinate(0.3 * pass.time_of(sample.frame)), 358) },
  })
}

test "a slow pan shows which way a move out and back ran, in millimeters or meters" (
  schedule: Schedule,
  at: Percent,
  seed: u64,
) {
  expect_slow_pan_followed(schedule, at, seed)
}

test "a drop that noise hides at the turn moves no frame away from the turn" {
  expect_slow_pan_followed(:half, at: 48, seed: 3)
}

fn expect_slow_pan_followed(schedule: Schedule, at: Percent, seed: u64) {
  micron = geometry.Length.units(each(1, 1000))
  (key, pass) = (Take { move: :out_and_back }, schedule.of(:out_and_back, noise: 0.02, seed))
  var kept = pass.samples()
  dropped = kept.remove(schedule.count * at / 100)

  reference = Track(panning(key, key.samples(), micron))
  found = aligned(reference, Track(closed_up(panning(pass, kept, micron))), micron * 500, 0.1).pairs
    .map(pair => Pair { ..pair, frame: kept[pair.frame].frame })

  // At the turn only the head moves, and at half speed its jump isn't well above the rig's noise.
  is_hidden = schedule is :half and (pass.time_of(dropped.frame) - 60.0).abs() <= 4.0
  unsure = if is_hidden { List.filled_by(9, i => 56 + i) } else { [] }
  expect found.filter(pair => not unsure.has(pair.number))
    == true_pairs(pass, kept).filter(pair => not unsure.has(pair.number))
}

type FramesPerTurn = Int where 12 <= it <= 72
type TurnCount = Int where 2 <= it <= 6
type Overrun = Int where -8 <= it <= 40  // how far a pass runs beyond an end of the reference

fn steady_pan(times: [F64], per_turn: FramesPerTurn, noise: F64, seed: u64) -> Track {
  var samples = List<Sample>(), rng = random.new(seed)
  for frame, time in times {
    turned = moves.coordinate(360.0 * time / F64(per_turn) + noise * rng.normal())
    pan = aim.angle_of(Degrees.units(turned.units))
    samples.push(Sample {
      frame,
      position: geometry.Position { x: 0, y: 0, z: 0 },
      aim: Aim { pan },
    })
  }

  Track(samples)
}

test "a pan through several turns gets the reading that links the most, despite a drop" (
  per_turn: FramesPerTurn,
  turns: TurnCount,
  overruns: (Overrun, Overrun),
  step: Step,
  at: Percent,
  is_noisy: Bool,
  seed: u64,
) {
  expect_fullest_reading(per_turn, turns, overruns, step, at, is_noisy, seed)
}

test "noise doesn't make a drop of one frame a drop of a whole turn" {
  expect_fullest_reading(70, 4, (17, 8), :half_back, at: 50, is_noisy: true, seed: 250_000)
}

test "noise doesn't cost a slower pass the frame beside a drop" {
  expect_fullest_reading(55, 5, (7, 8), :half, at: 25, is_noisy: true, seed: 51)
}

fn expect_fullest_reading(
  per_turn: FramesPerTurn,
  turns: TurnCount,
  overruns: (Overrun, Overrun),
  step: Step,
  at: Percent,
  is_noisy: Bool,
  seed: u64,
) {
  (length, noise) = (per_turn * turns + 24, if is_noisy { 0.01 } else { 0.0 })
  var logged = Filming { legs: [Leg { to: 0.0, frames: length }] }.times()
  whole = Filming { legs: [Leg { to: 0.0, frames: length + overruns.0 + overruns.1 }], step }
  var shot = whole.times().map(time => time - F64(overruns.0))

  // A double-speed frame on the reference's drop is paired with a neighbor, so it isn't drawn.
  is_in_reference = each(false, true) and step.time.abs() <= 1.0
  edit culprit = if is_in_reference { logged } else { shot }
  dropped = culprit.remove(culprit.size * at / 100)

  // A drop takes three links between it and an end to show, whichever reading is taken.
  for end in [0.0, F64(length)] {
    apart = (dropped - end).abs() % F64(per_turn)
    if not is_in_reference and min(apart, F64(per_turn) - apart) < 4.0 * max(step.time.abs(), 1.0) {
      return
    }
  }

  reference = steady_pan(logged, per_turn, noise, seed)
  found = aligned(reference, steady_pan(shot, per_turn, noise, seed +% 1), allowance: 0.1).pairs

  // Each reading moves the whole pass by some number of turns.
  readings = List.filled_by(4 * turns + 25, turn => {
    shift = F64((turn - 2 * turns - 12) * per_turn)
    pairs = List.filled_by(
      logged.size,
      number => shot.find(logged[number] + shift).map(frame => Pair { number, frame }),
    )
    pairs.filter_map(pair => pair)
  })

  most = readings.map(reading => reading.size).max() else panic("there are readings")
  expect readings.any(reading => reading.size == most and reading == found)
}
