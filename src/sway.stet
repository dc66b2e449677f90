// Tells a rig that sways in a rest from one whose timing has slipped.
part of align

// Some other part of a sway will match it by chance. So a miss that's within the tolerance is
// judged by the frames after the rig has moved on. If those can't tell, it has to be traveling.
fn Walk.is_sway(self, ahead: [Sample], slipped: Timing, miss: F64, limit: F64) -> Bool {
  landing = next_landings(ahead, @timing, @reference, frames_to_suspect)[0]
  if landing.distance > @reference.reach() { return false }

  // Such a miss is no reason to jump to another visit to the same place.
  here = @reference.track.sample_of(landing.number) else panic("a landing is logged")
  stay = stay_around(here, @reference)
  target = next_landings(ahead, slipped, @reference, frames_to_suspect)[0].number
  if not stay.any(row => row.frame == target) { return true }

  later = ahead[(ahead.find_where(sample => @reference.is_away(sample, here)) else ahead.size)..]
  with_slip = @suspect_distances(later, slipped)?.max() else F64.infinity()
  without = @suspect_distances(later, @timing)?.max() else F64.infinity()
  if 1.5 * with_slip < without { return false }
  if 1.5 * without < with_slip and without < limit { return true }

  path = if @heading is :forward { copy stay } else { stay.reversed() }
  not sets_off(path, here, miss / 2.0, @reference)
    and not is_traveling(path, here, landing.sample, miss / 2.0, @reference)
}

// Returns the rows from the last one before the rig came here to the first one after it left, or as
// far as the log goes.
fn stay_around(here: Sample, reference: Reference) -> [Sample] {
  rows = reference.track.samples[..]
  at = rows.partition_point(row => row.frame < here.frame)
  first = rows[..at].find_last_where(row => reference.is_away(row, here)) else 0
  end = rows[at..].find_where(row => reference.is_away(row, here)).map(last => at + last + 1)
  rows[first..(end else rows.size)]
}

// Returns true if the rig heads away from here by over the tolerance, whatever knock came before.
fn sets_off(path: [Sample], here: Sample, slack: F64, reference: Reference) -> Bool {
  onward = path[(path.find(here) else panic("here is on the path"))..]
  gone = onward.map(row => reference.distance(here, row))
  gone[gone.size - 1] > reference.reach() and never_falls(gone, slack)
}

// Returns true if the shot is off along the path, and the rig heads on through here or else turns
// once and goes back by over the tolerance. It may waver by the slack.
fn is_traveling(
  path: [Sample],
  here: Sample,
  shot: Sample,
  slack: F64,
  reference: Reference,
) -> Bool {
  so_far = reference.distance(path[0], here)
  if (reference.distance(path[0], shot) - so_far).abs() < slack { return false }

  // What the rig does once it's a tolerance further on says nothing of here.
  var gone = path.map(row => reference.distance(path[0], row))
  if gone.find_where(far => far > so_far + reference.reach()) is some(at) { gone.truncate(at + 1) }

  turn = gone.find_max_by(far => far) else panic("here is on the path")
  back = gone[turn] - gone[gone.size - 1]
  (back <= slack or back > reference.reach())
    and never_falls(gone[..turn + 1], slack)
    and never_falls(gone[turn..].reversed(), slack)
}

fn never_falls(distances: [F64], slack: F64) -> Bool {
  var furthest = 0.0
  for distance in distances {
    if distance < furthest - slack { return false }
    furthest = max(furthest, distance)
  }

  true
}
