// Decides how far a frame may be from its number's position before it counts as a miss.
//
// In a slow move a slip may stay within the tolerance. So the limit goes by how closely the rig has
// been repeating itself, which the latest frames' distances show.
import ./reference { Reference }
import ./timing { Speed }
import ./track { Sample }

pub const frames_to_suspect = 3   // Fewer frames than this that miss in a row are just strays.
pub const frames_of_history = 16  // These show how closely the rig usually repeats itself.

const frames_of_rest = 50  // A rig that stays put for this long is resting.
const far_above_noise = 4.0  // A distance stands out if it's this many times the usual one.
const tolerance_per_least_limit = 20.0  // However steady the rig is, a tiny distance is no miss.

pub type MissLimit {
  pub readonly distance: F64,  // The frame that's being placed has missed if it's further off.
  history: List<F64>,          // the distances of the frames before it
  lowest: F64,                 // the lowest limit since the rig was last fast enough to show a slip
}

// There has to be a distance to start from.
pub fn MissLimit.new(take history: List<F64>, reference: Reference) -> MissLimit {
  distance = limit_above(history.last_items(frames_of_history), reference)
  MissLimit { distance, history, lowest: distance }
}

pub fn MissLimit.record(edit self, distance: F64) { @history.push(distance) }

// Sets the limit for the first of the frames that are ahead. Two things besides noise can raise the
// latest distances and so hide a slip, and the limit leaves out both where it can.
pub fn MissLimit.move_to(edit self, ahead: [Sample], speed: Speed, reference: Reference) {
  recent = @history.last_items(frames_of_history)
  as_measured = limit_above(recent, reference)
  @distance = as_measured
  @lowest = min(@lowest, as_measured)

  // One is a drop in a slow stretch, after which the distances grow as the rig speeds up. So once
  // it's fast enough for a slip to show, it's held to the limit from before.
  if least_travel(ahead, reference) > 2.0 * @lowest {
    @distance = @lowest
    @lowest = as_measured
  }

  // The other is a knock or another drop. But in a noisy rest a few frames are often much better
  // than the others by chance, and a search there is slow.
  calm = limit_above(without_mishaps(recent, speed), reference)
  if calm < @distance and not is_resting(ahead, @distance, reference) { @distance = calm }
}

// Returns a limit that's far above most of the distances, and no more than the tolerance.
fn limit_above(distances: [F64], reference: Reference) -> F64 {
  upper_quartile = distances.sorted_by(distance => distance)[distances.size * 3 / 4]
  tolerance = reference.reach()
  (far_above_noise * upper_quartile).clamp(tolerance / tolerance_per_least_limit, tolerance)
}

// A few good frames show that a mishap is over. Leaves out the distances that are far above theirs.
fn without_mishaps(distances: [F64], speed: Speed) -> List<F64> {
  good = best_late_run(distances, size: max(frames_to_suspect / speed.frames, 1))
  distances.filter(distance => distance <= far_above_noise * good)
}

fn is_resting(ahead: [Sample], slack: F64, reference: Reference) -> Bool {
  ahead.size >= frames_of_rest
    and ahead[..frames_of_rest].all(sample => reference.distance(sample, ahead[0]) <= slack)
}

// Returns the worst distance in the best of the last few runs. The very last won't do, since the
// frames that the reference dropped have to miss before a slip can be found.
fn best_late_run(distances: [F64], size: Size) -> F64 {
  late = distances.last_items(2 * size - 1)
  runs = List.filled_by(max(late.size - size, 0) + 1, at => late[at..].first_items(size).max())
  runs.filter_map(worst => worst).min() else panic("the anchor has a distance")
}

// Returns how far the rig goes in a frame. It takes the least of a few, which a bump can't raise.
fn least_travel(ahead: [Sample], reference: Reference) -> F64 {
  next = ahead.first_items(frames_to_suspect + 1)
  travels = List.filled_by(next.size - 1, at => {
    (from, to) = (next[at], next[at + 1])
    reference.capped_distance(from, to) / F64((to.frame - from.frame).abs())
  })

  travels.min() else 0.0
}
