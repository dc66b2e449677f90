import ./align
import ./frame_files
import ./moves { Take }
import ./track { Sample, Track }

const dolly = Take { move: :dolly, count: 12 }

// Returns the sequence of a pass that logged these samples, and has files for these frames.
fn sequence_of(samples: [Sample], frames: [Int], key: Take = dolly) -> Sequence {
  reference = Reference(key.track(), 0.5)
  files = frame_files.find(frames.map(frame => "{frame}.exr"), none)
  pass = Pass { name: "pass", track: Track(copy samples), files }
  Sequence(pass, align.align(reference, pass.track), reference)
}

fn whole_sequence(pass: Take) -> Sequence {
  sequence_of(pass.samples(), pass.samples().map(sample => Int(sample.frame)))
}

fn Sequence.listed(self) -> Text { @links.map(link => "{link.number}={link.frame}").join(" ") }

type Loss = file | row | both

test "a dropped frame leaves a gap, and its successors keep their numbers" {
  loss = each(Loss.all)
  pass = Take { ..dolly, start: 11.0, step: -2.0, count: 6 }
  sequence = sequence_of(
    pass.samples().filter(sample => loss is :file or sample.frame != 2),
    [0, 1, 2, 3, 4, 5].filter(frame => loss is :row or frame != 2),
  )

  expect sequence.listed() == "1=5 3=4 5=3 9=1 11=0"
  expect sequence.gaps == [7] and sequence.strays.is_empty()
}

test "at every speed, a dropped frame is the only gap" {
  (loss, speed, direction) = (each(Loss.all), each(timing.speeds()), each(timing.Direction.all))
  pass = Take {
    move: :dolly,
    start: 60.0,
    step: F64(direction.sign * speed.numbers) / F64(speed.frames),
    count: 5 * speed.frames + 1,
  }

  dropped = 2 * speed.frames
  sequence = sequence_of(
    pass.samples().filter(sample => loss is :file or sample.frame != dropped),
    List
      .filled_by(pass.count, frame => Int(frame))
      .filter(frame => loss is :row or frame != dropped),
    key: Take { move: :dolly },
  )

  stride = direction.sign * speed.numbers
  expect sequence.gaps == [60 + 2 * stride]
  expect sequence.links.sorted_by(link => link.frame)
    == [0, 1, 3, 4, 5].map(step => Pair { number: 60 + step * stride, frame: step * speed.frames })
}

test "a frame beyond the tolerance is a stray, and one at the tolerance isn't" {
  var samples = Take { ..dolly, count: 5 }.samples()
  samples[1].position.z = 0.5
  samples[3].position.z = 0.500001
  sequence = sequence_of(samples, [0, 1, 2, 3, 4])

  expect sequence.listed() == "0=0 1=1 2=2 4=4" and sequence.gaps == [3]
  expect sequence.strays == [Stray { pair: Pair { number: 3, frame: 3 }, distance: 0.500001 }]
}

test "every file is linked, a stray or left out" (lost: Set<u8>, bumped: Set<u8>) {
  var samples = Take { ..dolly, start: -2.0, step: 0.5, count: 32 }.samples()
  for edit sample in samples {
    if bumped.has(u8(sample.frame)) { sample.position.z = 1 }
  }

  frames = List.filled_by(32, frame => Int(frame))
  sequence = sequence_of(samples.filter(sample => not lost.has(u8(sample.frame))), frames)

  listed = sequence.links.map(link => Int(link.frame))
    + sequence.strays.map(stray => Int(stray.pair.frame))
    + sequence.left_out.map(left => left.frame)
  expect listed.sorted() == frames
}

test "the shared span is where the sequences overlap" {
  early = whole_sequence(Take { ..dolly, start: -4.0 })
  late = whole_sequence(Take { ..dolly, start: 3.0, step: 2.0 })
  expect shared_span([early, late]) == Span { first: 3, last: 7 }
  expect shared_span([early, whole_sequence(Take { ..dolly, start: 8.0 })]) is none
  expect shared_span([early, whole_sequence(Take { move: :orbit })]) is none
}
