// Pairs a pass's frames with the reference's.
import ./alignment { Alignment, Pair }
import ./fit
import ./reference { Reference }
import ./track { Track }
import ./timing

pub fn align(reference: Reference, pass: Track) -> Alignment {
  found = fit.best_timing(reference, pass) else return Alignment(timing.same_pace, [])

  var pairs = List<Pair>()
  for sample in pass.samples {
    number = found.number_of(sample.frame) else continue
    if reference.track.position_of(number) is none { continue }
    pairs.push(Pair { number, frame: sample.frame })
  }

  Alignment(found.pace, pairs.sorted_by(pair => pair.number))
}
