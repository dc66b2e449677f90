// A pass as it was read from its folder, and the checks that its log and its files end together.
// File N is taken for the log's row N. If they end apart, the two may be out of step.
import ./frame_files { FrameFiles }
import ./runs { is_rising }
import ./track { Track }

pub data Pass { name: Text, track: Track, files: FrameFiles }

// Returns the logged frames that are numbered above every file. They're the only sign of a camera
// that closed up its numbers after a drop, so that file N is no longer the log's row N.
pub fn Pass.frames_past_files(self) -> List<Int> {
  claim every frame: Int { result.has(frame) == @is_past_files(frame) }
  claim is_rising(result)

  @track.samples.map(sample => Int(sample.frame)).filter(frame => frame > @files.highest)
}

pub spec fn Pass.is_past_files(self, frame: Int) -> Bool {
  @track.logs(frame) and every other: Int {
    if @files.has_file(other) { other < frame }
  }
}

// Returns the files that are numbered above every row, empty or not. They're the only sign of a log
// that closed up its numbers, or that counts from lower than the camera does.
pub fn Pass.frames_past_log(self) -> List<Int> {
  claim every frame: Int { result.has(frame) == @is_past_log(frame) }
  claim is_rising(result)

  // A log with no rows is refused when it's read, but a Track may be empty.
  last_row = @track.samples.last() else return @files.frames()
  @files.frames().filter(frame => frame > last_row.frame)
}

pub spec fn Pass.is_past_log(self, frame: Int) -> Bool {
  @files.has_file(frame) and every sample in @track.samples { sample.frame < frame }
}

// Says that neither the log nor the files outlast the other.
pub spec fn Pass.ends_together(self) -> Bool {
  every frame: Int { not @is_past_files(frame) and not @is_past_log(frame) }
}
