// Tests of the whole search, which compare the pairs that it finds with how a move was filmed.
import random
import ./aim { Aim, Allowance, Angle, Degrees }
import ./alignment { Pair }
import ./geometry { Tolerance }
import ./moves { Handle, Handles, Leg, Move, Step, StockMove, Take, film }
import ./timing { Direction }
import ./track { Sample }

fn aligned(
  reference: Track,
  pass: Track,
  tolerance: Tolerance = 0.5,
  allowance: Allowance? = none,
) -> Alignment {
  align(Reference(reference, tolerance, allowance), pass)
}

fn expect_true_pairs(reference: Take, pass: Take) {
  expect aligned(reference.track(), pass.track()).pairs == pass.true_pairs(reference)
}

// When a pass's first frame is shot, the time between its frames, and how many there are.
table Schedule | start: F64 | step: F64 | count: Int {
  early        | -15.0      | 1.0       | 150
  late         | 20.0       | 1.0       | 80
  backward     | 130.0      | -1.0      | 140
  double       | -9.0       | 2.0       | 70
  half         | -3.5       | 0.5       | 260
  double_back  | 126.0      | -2.0      | 70
}

fn Schedule.of(self, move: Move, noise: F64 = 0.0, seed: u64 = 1) -> Take {
  Take { move, start: @start, step: @step, count: @count, first_frame: 1001, noise, seed }
}

test "rows that are missing from a log move no other frame" (
  schedule: Schedule,
  lost: Set<u8>,
  seed: u64,
) {
  pass = schedule.of(each(Move.dolly, Move.crane, Move.orbit), noise: 0.05, seed)
  reference = film(pass.move)
  samples = pass.samples().filter(sample => not lost.has(u8.wrap(sample.frame)))
  expect aligned(reference.track(), Track(samples)).pairs
    == pass.true_pairs(reference).filter(pair => not lost.has(u8.wrap(pair.frame)))
}

test "a bump moves no frame, even if it's to where the next frame belongs" (schedule: Schedule) {
  (reference, pass) = (film(:crane), schedule.of(:crane))
  var samples = pass.samples()
  samples[each(30, 31)].position = samples[32].position
  expect aligned(reference.track(), Track(samples)).pairs == pass.true_pairs(reference)
}

test "a stretch that's pushed along the path for a moment moves no frame" (schedule: Schedule) {
  move = each(Move.dolly, Move.creep)
  (reference, pass) = (film(move), schedule.of(move))
  var samples = pass.samples()
  for at in 20..28 { samples[at].position = samples[at + 4].position }
  expect aligned(reference.track(), Track(samples)).pairs == pass.true_pairs(reference)
}

test "noise in a long stop opens no gap" (seed: u64) {
  reference = Take { move: :crane, count: 240, noise: 0.08 }
  pass = Take { ..reference, seed }
  pairs = aligned(reference.track(), pass.track()).pairs
  expect pairs == List.filled_by(240, frame => Pair { number: frame, frame })
}

type Percent = Int where 25 <= it <= 75
type DropSize = Int where 1 <= it <= 5

test "frames that the camera didn't count move no other frame" (
  schedule: Schedule,
  at: Percent,
  size: DropSize,
  seed: u64,
) {
  pass = schedule.of(each(Move.dolly, Move.crane, Move.orbit), noise: 0.05, seed)
  expect_true_pairs(film(pass.move), pass.dropping(pass.count * at / 100, size))
}

test "many uncounted drops are found" (schedule: Schedule) {
  dropped = [20, 27, 28, 35, 46, 53, 54, 55, 62].filter(shot => shot < schedule.count - 15)
  expect_true_pairs(film(:dolly), Take { ..schedule.of(:dolly), dropped })
}

test "uncounted drops at a strict, short interval don't pass for a speed" {
  interval = each(4..=10)
  dropped = List.filled_by(114 / interval, i => 3 + i * interval)
  expect_true_pairs(film(:dolly), Take { move: :dolly, dropped })
}

test "an uncounted drop is found even if its successors would be within the tolerance" {
  expect_true_pairs(film(:creep), Take { move: :creep, dropped: [30, 31, 80, 81] })
  expect_true_pairs(film(:crane), film(:crane).dropping(each(3, 4, 116)))
}

test "a frame that the reference didn't count is left out of the others" {
  pairs = aligned(film(:crane).dropping(40).track(), film(:crane).track()).pairs
  expect pairs == List.filled_by(120, number => {
    Pair { number, frame: if number < 40 { number } else { number + 1 } }
  })
}

type Place = Int where 0 <= it <= 6

fn track_through(places: [Place]) -> Track {
  Track(List.filled_by(places.size, frame => {
    Sample { frame, position: geometry.Position { x: geometry.Length(places[frame]), y: 0, z: 0 } }
  }))
}

fn expect_in_order(pairs: [Pair]) {
  frames = pairs.map(pair => pair.frame)
  expect pairs.map(pair => pair.number).is_sorted()
  expect frames.is_sorted() or frames.reversed().is_sorted()
  expect Set.of(pairs.map(pair => pair.number)).size == pairs.size
  expect Set.of(frames).size == pairs.size
}

test "however a pass is cut up, its pairs are in order" (
  places: List<Place>,
  cuts: List<(u8, u8)>,
) {
  if places.is_empty() { return }

  var pass = List<Place>()
  for (start, size) in cuts {
    pass.extend(places[Int(start) % places.size..].first_items(Int(size) % 12))
  }

  if each(true, false) { pass.reverse() }

  expect_in_order(aligned(track_through(places), track_through(pass), each(0, 1)).pairs)
}

type Term = Int where 1 <= it <= 3
type Time = Int where -5 <= it <= 125
type PieceSize = Int where 1 <= it <= 24

// A part of a pass. It starts anywhere in the move, or else near where the last one ended.
data Piece {
  start: Time,
  is_near_last: Bool,
  size: PieceSize,
  speed: (Term, Term)?,  // if it differs from the pass's
}

type Pieces = List<Piece> where it.size <= 8
type Shake = steady | slight | as_wide_as_the_tolerance

fn spliced(move: Move, pieces: [Piece], step: F64, shake: Shake, seed: u64) -> List<Sample> {
  noise = match shake {
    :steady => 0.0
    :slight => 0.05
    :as_wide_as_the_tolerance => 0.3
  }

  var samples = List<Sample>(), time = 60.0
  for piece in pieces {
    shot = Take {
      move,
      start: if piece.is_near_last { time + F64(piece.start % 9 - 4) } else { F64(piece.start) },
      step: piece.speed.map(((numbers, frames)) => F64(numbers) / F64(frames)) else step,
      count: piece.size,
      first_frame: samples.size,
      noise,
      seed: seed +% u64(samples.size),
    }

    samples += shot.samples()
    time = shot.time_of_shot(piece.size)
  }

  samples
}

test "pairs are in order whatever the pieces' speeds, the noise and the missing rows" (
  move: StockMove,
  pieces: Pieces,
  speed: (Term, Term),
  direction: Direction,
  shake: Shake,
  seed: u64,
) {
  step = F64(direction.sign * speed.0) / F64(speed.1)
  var rng = random.new(seed)
  loss = each(0.0, 0.2, 0.6)
  var pass = spliced(move, pieces, step, shake, seed), logged = Take { move }.samples()
  pass.retain(_ => not rng.chance(loss))
  logged.retain(_ => not rng.chance(loss / 4.0))

  expect_in_order(aligned(Track(logged), Track(pass)).pairs)
}

test "a slower pass with missing rows can't slip back over the frames that matched" {
  shots = [(0, 10), (3, 11), (6, 9), (9, 10), (18, 13)]
  reference = Take { move: :dolly }.samples()
  var pass = shots.map(((frame, number)) => Sample { ..reference[number], frame })
  for edit sample in pass[2..] { sample.position.z = 0.2 }

  expect aligned(Track(reference), Track(pass)).pairs.map(pair => (pair.frame, pair.number))
    == [(0, 10), (3, 11), (18, 13)]
}

test "another move has no pairs" {
  expect aligned(Take { move: :dolly }.track(), Take { move: :orbit }.track()).pairs.is_empty()
}

test "an uncounted drop in a short move between two stops makes no strays" {
  move = Move.eased([Leg { to: 240.0, frames: 48 }])
  pass = film(move, :double, (48, 48)).dropping(36)  // That's in the middle of the move.
  expect_true_pairs(film(move, :same, (48, 48)), pass)
}

type ShortLeg = Int where 32 <= it <= 64  // in frames

test "an uncounted drop costs no other frame, however long the move and its stops" (
  frames: ShortLeg,
  handles: (Handles, Handles),
  at: Percent,
  seed: u64,
) {
  move = Move.eased([Leg { to: 5.0 * F64(frames), frames }])
  whole = film(move, each(Step.all), handles.1, noise: 0.02, seed: seed)
  dropped = whole.times().find_min_by(time => (time - F64(frames * at / 100)).abs())
    else panic("a pass has frames")
  expect_true_pairs(film(move, :same, handles.0), whole.dropping(dropped))
}

test "an uncounted drop in a pause of a slow move is found when the rig moves on" {
  legs = [
    Leg { to: 15.0, frames: 120 },
    Leg { to: 15.0, frames: 60 },
    Leg { to: 30.0, frames: 120 },
  ]
  reference = film(:eased(legs))
  pass = reference.dropping(150)
  (found, wanted) = (aligned(reference.track(), pass.track()).pairs, pass.true_pairs(reference))
  expect found.first_items(110) == wanted.first_items(110)
  expect found.last_items(110) == wanted.last_items(110)
}

type LongLeg = Int where 60 <= it <= 240  // in frames
type Hundredths = Int where 10 <= it <= 60

test "wherever an uncounted drop falls, the frames shot at speed keep their numbers" (
  frames: LongLeg,
  pause: Handle,
  speed: Hundredths,
  turns_back: Bool,
  at: Percent,
  seed: u64,
) {
  far = F64(frames * speed) / 100.0
  legs = [
    Leg { to: far, frames },
    Leg { to: far, frames: pause + 1 },
    Leg { to: if turns_back { -0.5 * far } else { 2.0 * far }, frames },
  ]

  reference = film(:eased(legs))
  whole = film(reference.move, each(Step.all), noise: 0.001, seed: seed)
  pass = whole.dropping(whole.count * at / 100)

  middles = [frames / 2, frames + pause + frames / 2]
  expect near_numbers(aligned(reference.track(), pass.track()).pairs, middles, frames / 4)
    == near_numbers(pass.true_pairs(reference), middles, frames / 4)
}

fn near_numbers(pairs: [Pair], numbers: [Int], reach: Int) -> List<Pair> {
  pairs.filter(pair => numbers.any(number => (pair.number - number).abs() <= reach))
}

type GoodFrames = Int where 3 <= it <= 12
type KnockLength = Int where 1 <= it <= 16
type Mishap = drop | knock(size: Tenths, length: KnockLength)

// Each comes after some good frames.
type Mishaps = List<(GoodFrames, Mishap)> where it.size <= 6

// Films a steady move that's just long enough for the mishaps, and returns it without and with
// them.
fn with_mishaps(mishaps: Mishaps, step: Step, travel: F64) -> (Take, Take, Track) {
  var dropped = List<Int>(), knocks = Map<Int, Tenths>(), at = 4
  for (good, mishap) in mishaps {
    at += good
    match mishap {
      :drop => {
        dropped.push(at)
        at += 1
      }
      :knock(size, length) => for _ in 0..length {
        knocks[at - dropped.size] = size
        at += 1
      }
    }
  }

  frames = (F64(at + 8) * step.time.abs()).to_int() else panic("it's small")
  whole = film(:steady([Leg { to: travel * F64(frames), frames }]))
  flawed = Take { ..film(whole.move, step), dropped }

  var samples = flawed.samples()
  for frame, size in knocks {
    samples[frame].position.z = moves.coordinate(F64(size) / 10.0)
  }

  (whole, flawed, Track(samples))
}

test "three good frames on each side show a drop, whatever knocks and drops are near it" (
  mishaps: Mishaps,
  step: Step,
) {
  // A drop's jump is within the tolerance, and then far beyond it.
  (reference, pass, logged) = with_mishaps(mishaps, step, travel: each(0.2, 5.0))
  expect aligned(reference.track(), logged).pairs == pass.true_pairs(reference)
}

test "three good frames on each side show the reference's drops too" (
  mishaps: Mishaps,
  is_backward: Bool,
) {
  (whole, reference, logged) = with_mishaps(mishaps, :same, travel: each(0.2, 5.0))
  pass = film(whole.move, if is_backward { :back } else { :same })
  expect aligned(logged, pass.track()).pairs == pass.true_pairs(reference)
}

test "a slight knock doesn't make a slower pass's drops pass for a speed" {
  mishaps: Mishaps = [(4, :drop), (5, :drop), (4, :drop), (4, :knock(5, 1)), (4, :drop), (4, :drop)]
  (reference, pass, logged) = with_mishaps(mishaps, :half, travel: 0.2)
  expect aligned(reference.track(), logged).pairs == pass.true_pairs(reference)
}

const knocked_references: List<Mishaps> = [
  [(3, :knock(20, 1)), (3, :drop)],
  [(3, :drop), (4, :knock(20, 4)), (4, :knock(20, 4)), (4, :knock(20, 4))],
  [
    (3, :knock(18, 4)),
    (3, :knock(18, 4)),
    (4, :knock(18, 4)),
    (4, :drop),
    (7, :knock(18, 3)),
    (4, :knock(18, 3)),
  ],
  [(3, :knock(10, 5)), (3, :drop), (3, :knock(10, 1))],
  [
    (4, :knock(1, 1)),
    (9, :knock(1, 1)),
    (6, :drop),
    (3, :knock(1, 1)),
    (3, :knock(18, 4)),
    (4, :knock(18, 4)),
  ],
]

test "knocks in the reference hide none of its drops" {
  (whole, reference, logged) = with_mishaps(each(knocked_references), :same, travel: 0.2)
  expect aligned(logged, whole.track()).pairs == whole.true_pairs(reference)
}

type FlickerLength = Int where 1 <= it <= 5

// Where each one starts, and how many frames it lasts.
type Flickers = List<(u8, FlickerLength)> where it.size <= 8

// Adds a count of 0.1 to x, as an encoder does that's on the edge between two.
fn flickering(shot: Take, flickers: Flickers) -> Track {
  var samples = shot.samples()
  runs = flickers.map(((spot, count)) => (Int(spot) % samples.size, count))
  for edit sample in samples {
    if runs.any(((first, count)) => first <= sample.frame < first + count) {
      sample.position.x += 0.1
    }
  }

  Track(samples)
}

test "a log that flickers by a count in a stop opens no gap" {
  pass = film(:eased([Leg { to: 240.0, frames: 48 }]), handles: (0, 48))
  found = aligned(flickering(pass, [(80, 3)]), flickering(pass, [(60, 3)]))
  expect found.pairs == pass.true_pairs(pass)
}

test "a pass that lost nothing has no gap, wherever the logs flicker" (
  pause: Handle,
  handles: (Handles, Handles),
  flickers: (Flickers, Flickers),
) {
  legs = [
    Leg { to: 240.0, frames: 24 },
    Leg { to: 240.0, frames: pause + 1 },
    Leg { to: 400.0, frames: 24 },
  ]

  reference = film(:eased(legs), :same, handles.0)
  pass = film(reference.move, each(Step.all), handles.1)
  found = aligned(flickering(reference, flickers.0), flickering(pass, flickers.1))
  expect found.pairs == pass.true_pairs(reference)
}

test "a slow move's drop isn't taken for a flicker, however long it is or near the end" {
  (first, count) = each((113, 5), (20, 9), (40, 60))
  expect_true_pairs(film(:creep), film(:creep).dropping(first, count))
}

test "two flickers that end a pass open no gap" {
  reference = film(:eased([Leg { to: 240.0, frames: 24 }]), handles: (26, 0))
  pass = film(reference.move, handles: (9, 0))
  found = aligned(flickering(reference, [(16, 2)]), flickering(pass, [(1, 2)]))
  expect found.pairs == pass.true_pairs(reference)
}

type SwaySize = Int where 0 <= it <= 24  // in hundredths, so any two rows of a rest match
type Tenths = Int where 1 <= it <= 20
type Damping = Int where 0 <= it <= 10  // in hundredths for each frame
type RestLength = Int where 10 <= it <= 120

// The two logs sway at one rate, but each by its own amount and from its own phase.
data Sway { rate: Tenths, damping: Damping, is_along_path: Bool, logs: [(SwaySize, Tenths); 2] }

type RestPlace = first | amid | at_the_turn | last

fn legs_with_rest(place: RestPlace, rest: Int) -> List<Leg> {
  (out, stay) = (Leg { to: 40.0, frames: 40 }, Leg { to: 40.0, frames: rest })
  match place {
    :first => [Leg { to: 0.0, frames: rest }, out]
    :amid => [out, stay, Leg { to: 60.0, frames: 20 }]
    :at_the_turn => [out, stay, Leg { to: 25.0, frames: 20 }]
    :last => [out, stay]
  }
}

fn swaying(shot: Take, rest: (Int, Int), sway: Sway, log: Size) -> Track {
  (size, phase) = sway.logs[log]
  var samples = shot.samples()
  for at, time in shot.times() {
    since = time - F64(rest.0)
    if not (0.0 < since <= F64(rest.1)) { continue }

    swing = ((F64(sway.rate) * since + 3.0 * F64(phase - 1)) / 10.0).sin()
    off = moves.coordinate(F64(size) / 100.0 * (F64(-sway.damping) / 100.0 * since).exp() * swing)
    if sway.is_along_path { samples[at].position.x += off } else { samples[at].position.z += off }
  }

  Track(samples)
}

test "however the rig sways in a rest, every frame keeps its number" (
  rest: RestLength,
  sway: Sway,
  is_steady: Bool,
  step: Step,
) {
  place = each(RestPlace.all)
  legs = legs_with_rest(place, rest)
  reference = film(if is_steady { :steady(legs) } else { :eased(legs) })
  pass = film(reference.move, step)
  during = (if place is :first { 0 } else { 40 }, rest)
  found = aligned(swaying(reference, during, sway, 0), swaying(pass, during, sway, 1))
  expect found.pairs == pass.true_pairs(reference)
}

test "a sway doesn't hide a drop in its rest from the move that follows" (
  rest: RestLength,
  sway: Sway,
  at: Percent,
) {
  reference = film(:steady(legs_with_rest(:amid, rest)))
  pass = reference.dropping(40 + rest * at / 100)
  logged = swaying(reference, (40, rest), sway, 0)
  found = aligned(logged, swaying(pass, (40, rest), sway, 1)).pairs
  wanted = pass.true_pairs(reference)
  expect found.first_items(40) == wanted.first_items(40)
  expect found.last_items(20) == wanted.last_items(20)
}

fn out_and_back(out: Int, back: Int) -> List<Leg> {
  [Leg { to: 240.0, frames: out }, Leg { to: 0.0, frames: back }]
}

test "a row that's missing from each log doesn't reverse an out-and-back move" {
  samples = film(:eased(out_and_back(60, 60))).samples()
  logged = samples.filter(sample => sample.frame != 30)
  pass = samples.filter(sample => sample.frame != 90)
  expect aligned(Track(logged), Track(pass)).pace.direction == :forward
}

type Noise = Int where 0 <= it <= 15  // in hundredths

test "noise and missing rows never reverse an out-and-back move" (
  frames: LongLeg,
  handles: (Handles, Handles),
  step: Step,
  noise: Noise,
  seed: u64,
) {
  (move, deviation) = (Move.eased(out_and_back(frames, frames)), F64(noise) / 100.0)
  var logged = film(move, :same, handles.0, noise: deviation, seed: seed).samples()
  var pass = film(move, step, handles.1, noise: deviation, seed: seed +% 2).samples()
  var rng = random.new(seed +% 1)

  loss = each(0.0, 0.05)
  logged.retain(_ => not rng.chance(loss))
  pass.retain(_ => not rng.chance(loss))
  expect aligned(Track(logged), Track(pass)).pace.direction == :forward
}

test "backlash doesn't hide a backward pass of a move that comes back faster" {
  move = Move.eased(out_and_back(80, 40))
  expect_true_pairs(film(move, backlash: 0.05), film(move, :back, backlash: 0.05))
}

type Backlash = Int where 0 <= it <= 15  // in hundredths

test "a move that retraces its path at another speed is found either way, despite backlash" (
  frames: ShortLeg,
  lengths: (Term, Term),
  handles: (Handles, Handles),
  backlash: Backlash,
  seed: u64,
) {
  // Legs of one length make a move that's the same in both directions, which has its own tests.
  if lengths.0 == lengths.1 { return }

  move = Move.eased(out_and_back(frames * lengths.0, frames * lengths.1))
  lag = F64(backlash) / 100.0
  reference = film(move, :same, handles.0, backlash: lag)
  pass = film(move, each(Step.all), handles.1, noise: 0.002, backlash: lag, seed)
  expect_true_pairs(reference, pass)
}

test "wherever an uncounted drop falls in a move that retraces its path, the pass isn't turned" (
  frames: ShortLeg,
  lengths: (Term, Term),
  is_steady: Bool,
  step: Step,
  at: Percent,
) {
  // A move that's the same in both directions is taken as forward.
  if lengths.0 == lengths.1 and step.time < 0.0 { return }

  legs = out_and_back(frames * lengths.0, frames * lengths.1)
  var reference = film(if is_steady { :steady(legs) } else { :eased(legs) })
  var pass = film(reference.move, step)
  edit culprit = if each(true, false) { reference } else { pass }
  shot = culprit.count * at / 100
  culprit.dropped = [shot]
  dropped = culprit.time_of_shot(shot)

  // Where the rig is slow, the gap may be put a few frames from the drop.
  (found, wanted) = (aligned(reference.track(), pass.track()).pairs, pass.true_pairs(reference))
  expect found.filter(pair => (F64(pair.number) - dropped).abs() > 8.0)
    == wanted.filter(pair => (F64(pair.number) - dropped).abs() > 8.0)
}

type DetourLength = Int where 1 <= it <= 5

test "a few frames that differ between the way out and the way back show the direction" (
  at: Percent,
  size: DetourLength,
  seed: u64,
) {
  move = Move.eased(out_and_back(100, 100))
  var logged = film(move, noise: 0.02).samples()
  var pass = film(move, :back, noise: 0.02, seed: seed).samples()
  for time in at..at + size {
    logged[time].position.z += 2
    pass[200 - time].position.z += 2
  }

  expect aligned(Track(logged), Track(pass)).pace.direction == :backward
}

test "backlash of a frame's travel doesn't put a pass a frame out" {
  move = Move.eased(out_and_back(63, 189))
  expect_true_pairs(film(move, backlash: 0.15), film(move, :half_back, backlash: 0.15))
}

// Five units of length are a degree, so an allowance of 0.1 is like a tolerance of 0.5.
fn angle_for(length: geometry.Length, start: Angle) -> Angle {
  aim.angle_of(start + Degrees.units(length.units / 5))
}

// Turns a move along x, y and z into one of pan, tilt and roll.
fn on_the_spot(shot: Take, start: Aim) -> Track {
  Track(shot.samples().map(sample => Sample {
    frame: sample.frame,
    position: geometry.Position { x: 100, y: 200, z: 1500 },
    aim: Aim {
      pan: angle_for(sample.position.x, start.pan),
      tilt: angle_for(sample.position.y, start.tilt),
      roll: angle_for(sample.position.z, start.roll),
    },
  }))
}

const tolerances: List<Tolerance> = [0, 0.0005, 0.5, 500]

test "a move on the spot is lined up and its drops are found, whatever the tolerance" (
  schedule: Schedule,
  start: Aim,
  at: Percent,
  size: DropSize,
  choice: u8,
  seed: u64,
) {
  reference = film(each(Move.dolly, Move.crane, Move.orbit))
  pass = schedule.of(reference.move, noise: 0.05, seed).dropping(schedule.count * at / 100, size)

  tolerance = tolerances[Int(choice) % tolerances.size]
  found = aligned(on_the_spot(reference, start), on_the_spot(pass, start), tolerance, 0.1)
  expect found.pairs == pass.true_pairs(reference)
}

test "a drop in a slow pan is found even if its successors would be within the allowance" {
  (reference, pass) = (film(:creep), Take { move: :creep, dropped: [30, 31, 80] })
  start = Aim { pan: 359.7, tilt: 359.9 }
  found = aligned(on_the_spot(reference, start), on_the_spot(pass, start), each(tolerances), 0.1)
  expect found.pairs == pass.true_pairs(reference)
}

test "a steady error that's just allowed in every respect hides no start and no drop" {
  whole = Take { move: :creep, start: 20.0, count: 80 }
  pass = each(whole, Take { ..whole, move: :dolly, dropped: [60] })
  var samples = pass.samples()
  for edit sample in samples {
    sample.position.z = 0.4
    sample.aim = Aim { pan: 0.1, tilt: 359.9, roll: 0.1 }
  }

  reference = film(pass.move)
  found = aligned(reference.track(), Track(samples), allowance: 0.1)
  expect found.pairs == pass.true_pairs(reference)
}

// Adds a pan of 0.06 degrees a frame. The take is in millimeters, and is logged to a thousandth of
// one, which is `micron` in the log's unit.
fn panning(pass: Take, micron: geometry.Length) -> Track {
  times = pass.times()
  Track(pass.samples().map(sample => Sample {
    frame: sample.frame,
    position: geometry.Position {
      x: micron * (sample.position.x.units / 1000),
      y: micron * (sample.position.y.units / 1000),
      z: micron * (sample.position.z.units / 1000),
    },
    aim: Aim {
      pan: angle_for(moves.coordinate(0.3 * times[sample.frame - pass.first_frame]), 358),
    },
  }))
}

test "a slow pan shows which way a move out and back ran, in millimeters or meters" (
  schedule: Schedule,
  at: Percent,
  seed: u64,
) {
  expect_slow_pan_followed(schedule, at, seed)
}

test "a drop that noise hides at the turn moves no frame away from the turn" {
  expect_slow_pan_followed(:half, at: 48, seed: 3)
}

fn expect_slow_pan_followed(schedule: Schedule, at: Percent, seed: u64) {
  micron = geometry.Length.units(each(1, 1000))
  (reference, dropped) = (film(:out_and_back), schedule.count * at / 100)
  pass = schedule.of(:out_and_back, noise: 0.02, seed).dropping(dropped)
  found = aligned(panning(reference, micron), panning(pass, micron), micron * 500, 0.1).pairs

  // At the turn only the head moves, and at half speed its jump isn't well above the rig's noise.
  is_hidden = schedule is :half and (pass.time_of_shot(dropped) - 60.0).abs() <= 4.0
  unsure = if is_hidden { List.filled_by(9, i => 56 + i) } else { [] }
  expect found.filter(pair => not unsure.has(pair.number))
    == pass.true_pairs(reference).filter(pair => not unsure.has(pair.number))
}

type FramesPerTurn = Int where 12 <= it <= 72
type TurnCount = Int where 2 <= it <= 6
type Overrun = Int where -8 <= it <= 40  // how far a pass runs beyond an end of the reference

// A Take has no angles, so this logs a pan at a take's times. The noise is in degrees.
fn steady_pan(times: [F64], per_turn: FramesPerTurn, noise: F64, seed: u64) -> Track {
  var samples = List<Sample>(), rng = random.new(seed)
  for frame, time in times {
    turned = moves.coordinate(360.0 * time / F64(per_turn) + noise * rng.normal())
    pan = aim.angle_of(Degrees.units(turned.units))
    samples.push(Sample {
      frame,
      position: geometry.Position { x: 0, y: 0, z: 0 },
      aim: Aim { pan },
    })
  }

  Track(samples)
}

test "a pan through several turns gets the reading that links the most, despite a drop" (
  per_turn: FramesPerTurn,
  turns: TurnCount,
  overruns: (Overrun, Overrun),
  step: Step,
  at: Percent,
  is_noisy: Bool,
  seed: u64,
) {
  expect_fullest_reading(per_turn, turns, overruns, step, at, is_noisy, seed)
}

test "noise doesn't make a drop of one frame a drop of a whole turn" {
  expect_fullest_reading(70, 4, (17, 8), :half_back, at: 50, is_noisy: true, seed: 250_000)
}

test "noise doesn't cost a slower pass the frame beside a drop" {
  expect_fullest_reading(55, 5, (7, 8), :half, at: 25, is_noisy: true, seed: 51)
}

fn expect_fullest_reading(
  per_turn: FramesPerTurn,
  turns: TurnCount,
  overruns: (Overrun, Overrun),
  step: Step,
  at: Percent,
  is_noisy: Bool,
  seed: u64,
) {
  (length, noise) = (per_turn * turns + 24, if is_noisy { 0.01 } else { 0.0 })
  var logged = film(:steady([Leg { to: 0.0, frames: length }])).times()
  whole = film(:steady([Leg { to: 0.0, frames: length + overruns.0 + overruns.1 }]), step)
  var shot = whole.times().map(time => time - F64(overruns.0))

  // A double-speed frame on the reference's drop is paired with a neighbor, so it isn't drawn.
  is_in_reference = each(false, true) and step.time.abs() <= 1.0
  edit culprit = if is_in_reference { logged } else { shot }
  dropped = culprit.remove(culprit.size * at / 100)

  // A drop takes three links between it and an end to show, whichever reading is taken.
  for end in [0.0, F64(length)] {
    apart = (dropped - end).abs() % F64(per_turn)
    if not is_in_reference and min(apart, F64(per_turn) - apart) < 4.0 * max(step.time.abs(), 1.0) {
      return
    }
  }

  reference = steady_pan(logged, per_turn, noise, seed)
  found = aligned(reference, steady_pan(shot, per_turn, noise, seed +% 1), allowance: 0.1).pairs

  // Each reading moves the whole pass by some number of turns.
  readings = List.filled_by(4 * turns + 25, turn => {
    shift = F64((turn - 2 * turns - 12) * per_turn)
    pairs = List.filled_by(
      logged.size,
      number => shot.find(logged[number] + shift).map(frame => Pair { number, frame }),
    )
    pairs.filter_map(pair => pair)
  })

  most = readings.map(reading => reading.size).max() else panic("there are readings")
  expect readings.any(reading => reading.size == most and reading == found)
}
