// Excuses a miss where the rig rests. A flicker in its log or a sway can look like a slip there.
part of walk

const longest_flicker = 50  // in frames

// Where the rig stands still, its log may flicker by a count, and some other part of the stop will
// match that by chance. Such a miss is within the tolerance, and ends before the rig has moved on.
fn Walk.is_flicker(self, ahead: [Sample], miss: F64) -> Bool {
  if miss > @reference.reach() { return false }

  landings = next_landings(ahead, @timing, @reference, longest_flicker)
  start = @reference.track.sample_of(landings[0].number) else panic("a landing is logged")
  for landing in landings {
    if @reference.capped_distance(landing.sample, start) > 2.0 * miss { return false }
    if landing.distance <= @limit.distance { return true }
  }

  // The pass may end before the flicker does, but then it has got no further away.
  last = landings[landings.size - 1].sample
  @reference.capped_distance(last, start) <= landings[0].distance + @limit.distance
}

// Up to this many frames after a rest are searched for a run that one timing fits clearly better,
// which means that the other is this many times as far off.
const frames_after_rest = 50
const clearly_closer = 1.5

// Some other part of a sway will match it by chance. So a miss that's within the tolerance is
// judged by the frames after the rig has moved on. If those can't tell, it has to be traveling.
fn Walk.is_sway(self, ahead: [Sample], slipped: Timing, miss: F64) -> Bool {
  landing = next_landings(ahead, @timing, @reference, frames_to_suspect)[0]
  if landing.distance > @reference.reach() { return false }

  // Such a miss is no reason to jump to another visit to the same place.
  here = @reference.track.sample_of(landing.number) else panic("a landing is logged")
  stay = stay_around(here, @reference)
  target = next_landings(ahead, slipped, @reference, frames_to_suspect)[0].number
  if not stay.any(row => row.frame == target) { return true }

  moved_on = ahead.find_where(sample => @has_left(sample, here, stay)) else ahead.size
  for at in moved_on..min(moved_on + frames_after_rest, ahead.size) {
    with_slip = @suspect_distances(ahead[at..], slipped)?.max() else F64.infinity()
    without = @suspect_distances(ahead[at..], @timing)?.max() else F64.infinity()
    if clearly_closer * with_slip < without { return false }
    if clearly_closer * without < with_slip and without < @limit.distance { return true }
  }

  // A knock may spoil the way here, so the way on will do as well if it's long enough.
  (path, back) = if @heading is :forward {
    (copy stay, stay.reversed())
  } else {
    (stay.reversed(), copy stay)
  }

  goes_on = @reference.distance(back[0], here) > @reference.reach()
  not is_traveling(path, here, landing.sample, miss / 2.0, @reference)
    and not (goes_on and is_traveling(back, here, landing.sample, miss / 2.0, @reference))
}

// A knock takes just one of the logs away, so both have to say so.
fn Walk.has_left(self, shot: Sample, here: Sample, stay: [Sample]) -> Bool {
  number = @timing.place_of(shot.frame).0
  @reference.is_away(shot, here) and not (stay[0].frame < number < stay[stay.size - 1].frame)
}

// Returns the rows from the last one before the rig came here to the first one after it left, or as
// far as the log goes.
fn stay_around(here: Sample, reference: Reference) -> [Sample] {
  rows = reference.track.samples[..]
  at = rows.partition_point(row => row.frame < here.frame)
  first = rows[..at].find_last_where(row => reference.is_away(row, here)) else 0
  end = rows[at..].find_where(row => reference.is_away(row, here)).map(last => at + last + 1)
  rows[first..(end else rows.size)]
}

// Returns true if the path and the shot are in line, and the rig heads on through here or else
// turns once and goes back by over the tolerance. It may waver by the slack.
fn is_traveling(
  path: [Sample],
  here: Sample,
  shot: Sample,
  slack: F64,
  reference: Reference,
) -> Bool {
  so_far = reference.distance(path[0], here)

  // What the rig does once it's a tolerance further on says nothing of here.
  last = path.find_where(row => reference.distance(path[0], row) > so_far + reference.reach())
  rows = path[..(last else path.size - 1) + 1]
  is_in_line = (rows + [shot]).all(sample => {
    along = (reference.distance(path[0], sample) - so_far).abs()
    reference.distance(here, sample) <= 2.0 * along + slack
  })

  gone = rows.map(row => reference.distance(path[0], row))
  turn = gone.find_max_by(far => far) else panic("here is on the path")
  back = gone[turn] - gone[gone.size - 1]
  is_in_line
    and (back <= slack or back > reference.reach())
    and never_falls(gone[..turn + 1], slack)
    and never_falls(gone[turn..].reversed(), slack)
}

fn never_falls(distances: [F64], slack: F64) -> Bool {
  var furthest = 0.0
  for distance in distances {
    if distance < furthest - slack { return false }
    furthest = max(furthest, distance)
  }

  true
}
