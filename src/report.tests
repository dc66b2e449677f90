import ./frame_files
import ./moves { Take }
import ./pass { Pass }
import ./track { Track }

const key = Take { move: :dolly, count: 20, first_frame: 1001 }
const other = Take { ..key, first_frame: 1 }

fn pass_of(
  name: Str,
  shot: Take,
  no_file: Int? = none,
  no_row: Int? = none,
  bumped: Int? = none,
) -> Pass {
  var samples = shot.samples()
  names = samples.filter(sample => sample.frame != no_file).map(sample => "f{sample.frame}.exr")
  samples.retain(sample => sample.frame != no_row)
  for edit sample in samples {
    if sample.frame == bumped { sample.position.z = 1.25 }
  }

  Pass { name, track: Track(samples), files: frame_files.find(names, none) }
}

test "passes that differ in start, speed and direction are clean" {
  result = Lineup(
    pass_of("key", key),
    [
      pass_of("early", Take { ..other, start: -3.0 }),
      pass_of("back", Take { ..other, start: 19.0, step: -2.0, count: 10 }),
      pass_of("slow", Take { ..other, step: 0.5, count: 39 }),
    ],
    0.5,
  )

  expect result.is_clean()
  expect text(result) == """
    key: the reference, 20 frames as 1001-1020
      outside the shared range: 1001, 1018-1020
    early: forward at speed 1, 17 frames as 1001-1017
      outside the shared range: 1001
      left out, outside the reference's move: its 1-3
    back: backward at speed 2, 10 frames as 1002-1020
      outside the shared range: 1018, 1020
    slow: forward at speed 1/2, 20 frames as 1001-1020
      outside the shared range: 1001, 1018-1020
      left out, between the reference's frames: 19 of its frames
    shared range: 1002-1017
    in every sequence: 1002-1016x2

    """
}

test "drops and strays are listed, in the reference too" {
  reference = pass_of("key", key, no_file: 1003, no_row: 1015)
  result = Lineup(reference, [pass_of("fill", other, no_file: 5, no_row: 6, bumped: 9)], 0.5)
  expect text(result) == """
    key: the reference, 18 frames as 1001-1020
      gaps: 1003
      left out, not in its log: its 1015
    fill: forward at speed 1, 16 frames as 1001-1020
      gaps: 1005-1006, 1009
      stray: f9.exr is 1.25 from the reference's 1009
      left out, not in its log: its 6
      left out, between the reference's frames: its 15
    gaps in every sequence, not in the reference's log: 1015
    shared range: 1001-1020
    in every sequence: 1001-1002, 1004, 1007-1008, 1010-1014, 1016-1020

    """
}

test "any one flaw makes a lineup unclean" {
  flawed = [
    pass_of("a", other, no_file: 1),
    pass_of("a", other, no_row: 20),
    pass_of("a", other, no_file: 7, no_row: 7),
    pass_of("a", other, bumped: 7),
  ][each(0..4)]
  expect not Lineup(pass_of("key", key), [flawed], 0.5).is_clean()
  expect not Lineup(flawed, [pass_of("key", key)], 0.5).is_clean()
}

test "a frame that the reference didn't count is reported, beside a slower pass too" {
  var samples = Take { ..key, count: 21 }.samples().filter(sample => sample.frame != 1011)
  for edit sample in samples[10..] { sample.frame -= 1 }
  reference = Pass { ..pass_of("key", key), track: Track(samples) }

  (slowness, is_backward) = (each(1, 2, 3), each(false, true))
  shot = Take {
    ..other,
    start: if is_backward { 20.0 } else { 0.0 },
    step: (if is_backward { -1.0 } else { 1.0 }) / F64(slowness),
    count: 20 * slowness + 1,
  }

  result = Lineup(reference, [pass_of("fill", shot)], 0.5)
  expect not result.is_clean()
  expect text(result).contains("between the reference's frames: its {1 + 10 * slowness}\n")
}

test "a pass of another move shares nothing, and its name can't reach the terminal" {
  result = Lineup(pass_of("key", key), [pass_of("a\n", Take { ..other, move: :orbit })], 0.5)
  expect not result.is_clean()
  expect text(result) == """
    key: the reference, 20 frames as 1001-1020
    a\u{fffd}: no frame matches the reference
      left out, outside the reference's move: its 1-20
    shared range: none
    in every sequence: none

    """
  expect needed_line(result, Run { first: 1001, last: 1001, step: 1 })
    == "needed frames: a\u{fffd} has no 1001\n"
}

test "the lowest needed number that's lacking is given, with the first pass that lacks it" {
  result = Lineup(
    pass_of("key", key, no_file: 1003, no_row: 1018),
    [
      pass_of("rim", other, no_file: 11, bumped: 7),
      pass_of("glow", Take { ..other, step: 2.0, count: 10 }, no_file: 6),
    ],
    0.5,
  )

  for (range, told) in [
    ("1013-1016x2", "all there"),
    ("1001-1020x4", "all there"),
    ("1019", "all there"),
    ("1003", "key has no 1003"),         // its file is missing
    ("1018", "key has no 1018"),         // its row is missing
    ("1005-1009x2", "rim has no 1007"),  // it's a stray
    ("1005-1009", "glow has no 1006"),   // a faster pass skips it
    ("1009-1011x2", "rim has no 1011"),  // two passes lack it
    ("1019-1020", "glow has no 1020"),   // a pass ends before it
    ("1013-999999999999999x4", "key has no 1021"),
    ("-999999999999999-1001", "key has no -999999999999999"),
  ] {
    needed = Run.read(range) else panic("{range} isn't a run")
    expect needed_line(result, needed) == "needed frames: {told}\n"
  }
}
