// Tells a rig that sways in a rest from one whose timing has slipped.
part of walk

// Some other part of a sway will match it by chance. So a miss that's within the tolerance is
// judged by the frames after the rig has moved on. If those can't tell, it has to be traveling.
fn Walk.is_sway(self, ahead: [Sample], slipped: Timing, miss: F64, limit: F64) -> Bool {
  landing = next_landings(ahead, @timing, @reference, frames_to_suspect)[0]
  if landing.distance > @reference.reach() { return false }

  // Such a miss is no reason to jump to another visit to the same place.
  here = @reference.track.sample_of(landing.number) else panic("a landing is logged")
  stay = stay_around(here, @reference)
  target = next_landings(ahead, slipped, @reference, frames_to_suspect)[0].number
  if not stay.any(row => row.frame == target) { return true }

  moved_on = ahead.find_where(sample => @has_left(sample, here, stay)) else ahead.size
  for at in moved_on..min(moved_on + frames_to_confirm, ahead.size) {
    with_slip = @suspect_distances(ahead[at..], slipped)?.max() else F64.infinity()
    without = @suspect_distances(ahead[at..], @timing)?.max() else F64.infinity()
    if 1.5 * with_slip < without { return false }
    if 1.5 * without < with_slip and without < limit { return true }
  }

  // A knock may spoil the way here, so the way on will do as well if it's long enough.
  (path, back) = if @heading is :forward {
    (copy stay, stay.reversed())
  } else {
    (stay.reversed(), copy stay)
  }

  goes_on = @reference.distance(back[0], here) > @reference.reach()
  not is_traveling(path, here, landing.sample, miss / 2.0, @reference)
    and not (goes_on and is_traveling(back, here, landing.sample, miss / 2.0, @reference))
}

// A knock takes just one of the logs away, so both have to say so.
fn Walk.has_left(self, shot: Sample, here: Sample, stay: [Sample]) -> Bool {
  number = @timing.place_of(shot.frame).0
  @reference.is_away(shot, here) and not (stay[0].frame < number < stay[stay.size - 1].frame)
}

// Returns the rows from the last one before the rig came here to the first one after it left, or as
// far as the log goes.
fn stay_around(here: Sample, reference: Reference) -> [Sample] {
  rows = reference.track.samples[..]
  at = rows.partition_point(row => row.frame < here.frame)
  first = rows[..at].find_last_where(row => reference.is_away(row, here)) else 0
  end = rows[at..].find_where(row => reference.is_away(row, here)).map(last => at + last + 1)
  rows[first..(end else rows.size)]
}

// Returns true if the path and the shot are in line, and the rig heads on through here or else
// turns once and goes back by over the tolerance. It may waver by the slack.
fn is_traveling(
  path: [Sample],
  here: Sample,
  shot: Sample,
  slack: F64,
  reference: Reference,
) -> Bool {
  so_far = reference.distance(path[0], here)

  // What the rig does once it's a tolerance further on says nothing of here.
  last = path.find_where(row => reference.distance(path[0], row) > so_far + reference.reach())
  rows = path[..(last else path.size - 1) + 1]
  is_in_line = (rows + [shot]).all(sample => {
    along = (reference.distance(path[0], sample) - so_far).abs()
    reference.distance(here, sample) <= 2.0 * along + slack
  })

  gone = rows.map(row => reference.distance(path[0], row))
  turn = gone.find_max_by(far => far) else panic("here is on the path")
  back = gone[turn] - gone[gone.size - 1]
  is_in_line
    and (back <= slack or back > reference.reach())
    and never_falls(gone[..turn + 1], slack)
    and never_falls(gone[turn..].reversed(), slack)
}

fn never_falls(distances: [F64], slack: F64) -> Bool {
  var furthest = 0.0
  for distance in distances {
    if distance < furthest - slack { return false }
    furthest = max(furthest, distance)
  }

  true
}
