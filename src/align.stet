// Pairs a pass's frames with the reference's. This is where the search begins: `fit` chooses among
// the timings that the logs suggest, and has `walk` follow the likely ones along the pass.
import ./alignment { Alignment }
import ./fit
import ./reference { Reference }
import ./timing
import ./track { Track }

pub fn align(reference: Reference, pass: Track) -> Alignment {
  claim result.is_of(pass, reference.track)

  fit.best_fit(reference, pass) else Alignment(timing.same_pace, [])
}
