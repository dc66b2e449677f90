// Tests that frames keep their numbers despite speeds, drops, knocks and sways. The search's own
// tests try many more such shoots.
import server/scenarios { CommandResult, run_command }
import ../main { in_empty_studio, with_angles }
import ./footage { along_x, quickening_places, shoot, steady_places, with_log }
import ./results { contents_of }

// Returns the whole numbers from `first` to `last`, but for the dropped ones.
fn span_of(first: Int, last: Int, dropped: [Int] = []) -> List<Int> {
  List.filled_by(last - first + 1, at => first + at).filter(x => not dropped.has(x))
}

// Each frame of `fill` has to be linked at the number that it was shot at.
fn expect_linked_in_place(shot_at: [Int], strays: [Int] = []) {
  links = span_of(1, shot_at.size).filter(frame => not strays.has(shot_at[frame - 1]))
  expect contents_of("out/fill")
    == links.map(frame => "fill.{shot_at[frame - 1].zero_pad(4)}.exr: fill {frame}")
}

// Returns the rows of `count` frames of a move that speeds up, and is at 6 at time 1.
fn quickening_rows(start: F64, step: F64, count: Size) -> List<Text> {
  times = List.filled_by(count, at => start + step * F64(at))
  times.map(time => "{time * (time + 5.0)},0,0")
}

test "passes at speeds 1/2 and 3/2 are numbered where they land" with scenarios {
  in_empty_studio(() => {
    shoot("key", with_log("x,y,z", quickening_rows(start: 1.0, step: 1.0, count: 13)))
    shoot("slow", with_log("x,y,z", quickening_rows(start: 1.0, step: 0.5, count: 25)))
    shoot("rim", with_log("x,y,z", quickening_rows(start: 13.0, step: -1.5, count: 9)))

    stdout = """
      key: the reference, 13 frames as 1-13
      slow: forward at speed 1/2, 13 frames as 1-13
        left out, between the reference's frames: 12 of its frames
      rim: backward at speed 3/2, 5 frames as 1-13
        left out, between the reference's frames: 4 of its frames
      shared range: 1-13
      in every sequence: 1-13x3

      """
    expect run_command("key slow rim --tolerance 0.5") == CommandResult { stdout }
  })
}

test "a row that the reference's log lacks is a gap in every sequence" with scenarios {
  in_empty_studio(() => {
    shoot("key", along_x(quickening_places).without_rows([5]))
    shoot("fill", along_x(quickening_places))

    stdout = """
      key: the reference, 9 frames as 1-10
        left out, not in its log: its 5
      fill: forward at speed 1, 9 frames as 1-10
        left out, between the reference's frames: its 5
      gaps in every sequence, not in the reference's log: 5
      shared range: 1-10
      in every sequence: 1-4, 6-10

      """
    expect run_command("key fill --tolerance 0.5") == CommandResult { exit_code: 1, stdout }
  })
}

test "an uncounted drop at every tenth frame isn't a speed" with scenarios {
  in_empty_studio(() => {
    shoot("key", along_x(steady_places(50)))
    shoot("fill", along_x(steady_places(50).filter(x => x % 100 != 50)))

    stdout = """
      key: the reference, 50 frames as 1-50
      fill: forward at speed 1, 45 frames as 1-50
        gaps: 5-45x10
      shared range: 1-50
      in every sequence: 1-4, 6-14, 16-24, 26-34, 36-44, 46-50

      """
    expect run_command("key fill --tolerance 0.5") == CommandResult { exit_code: 1, stdout }
  })
}

test "frames that were pushed along the path are strays, and not a drop" with scenarios {
  in_empty_studio(() => {
    shoot("key", along_x(steady_places(30)))
    shoot("fill", along_x(steady_places(30).map(x => if 120 <= x <= 150 { x + 20 } else { x })))

    stdout = """
      key: the reference, 30 frames as 1-30
      fill: forward at speed 1, 26 frames as 1-30
        gaps: 12-15
        stray: f12.exr is 20 from the reference's 12
        stray: f13.exr is 20 from the reference's 13
        stray: f14.exr is 20 from the reference's 14
        stray: f15.exr is 20 from the reference's 15
      shared range: 1-30
      in every sequence: 1-11, 16-30

      """
    expect run_command("key fill --tolerance 0.5") == CommandResult { exit_code: 1, stdout }
  })
}

test "two uncounted drops in a short pass each leave a gap" with scenarios {
  shot_at = span_of(1, 36, dropped: [12, 25])
  in_empty_studio(() => {
    shoot("key", along_x(span_of(1, 36)))
    shoot("fill", with_log("x,y,z", shot_at.map(x => "{x},0,0")))

    stdout = """
      key: the reference, 36 frames as 1-36
      fill: forward at speed 1, 34 frames as 1-36
        gaps: 12, 25
      shared range: 1-36
      in every sequence: 1-11, 13-24, 26-36

      """
    expect run_command("key fill -t 1.5 -o out") == CommandResult { exit_code: 1, stdout }
    expect_linked_in_place(shot_at)
  })
}

test "a knock doesn't hide an uncounted drop near it" with scenarios {
  (shot_at, knocked) = (span_of(1, 100, dropped: [70]), span_of(60, 63))
  in_empty_studio(() => {
    shoot("key", along_x(span_of(1, 100)))
    shoot("fill", with_log("x,y,z", shot_at.map(x => "{x},0,{if knocked.has(x) { 5 } else { 0 }}")))

    stdout = """
      key: the reference, 100 frames as 1-100
      fill: forward at speed 1, 95 frames as 1-100
        gaps: 60-63, 70
        stray: f60.exr is 5 from the reference's 60
        stray: f61.exr is 5 from the reference's 61
        stray: f62.exr is 5 from the reference's 62
        stray: f63.exr is 5 from the reference's 63
      shared range: 1-100
      in every sequence: 1-59, 64-69, 71-100
      needed frames: fill has no 70

      """
    expect run_command("key fill -t 1.5 --need 65-90 -o out")
      == CommandResult { exit_code: 1, stdout }
    expect_linked_in_place(shot_at, strays: knocked)
  })
}

test "the reference's uncounted drop doesn't reverse a move that comes back faster" with scenarios {
  way_back = span_of(0, 29).reversed().map(x => 2 * x)
  in_empty_studio(() => {
    shoot("key", along_x(span_of(0, 60, dropped: [44]) + way_back))
    shoot("fill", along_x(span_of(0, 60) + way_back))

    stdout = """
      key: the reference, 90 frames as 1-90
      fill: forward at speed 1, 90 frames as 1-90
        left out, between the reference's frames: its 45
      shared range: 1-90
      in every sequence: 1-90
      needed frames: all there

      """
    expect run_command("key fill -t 0.1 --need 65-85") == CommandResult { stdout }
  })
}

test "a pass's uncounted drop doesn't reverse a move that comes back slower" with scenarios {
  crawl = span_of(0, 120).map(x => 2 * x) + span_of(0, 239).reversed()
  in_empty_studio(() => {
    shoot("key", along_x(List.filled_by(181, at => crawl[2 * at])))
    shoot("fill", along_x(crawl[..146] + crawl[147..]))

    expect run_command("key fill -t 0.4").stdout
      .contains("fill: forward at speed 1/2, 180 frames as 1-181\n  gaps: 74\n")
  })
}

test "an uncounted drop doesn't put a steady three-turn pan a whole turn out" with scenarios {
  shot_at = span_of(1, 73, dropped: [30])
  in_empty_studio(() => {
    shoot("key", with_log("x,y,z,pan", span_of(1, 73).map(n => "0,0,0,{15 * (n - 1)}")))
    shoot("fill", with_log("x,y,z,pan", shot_at.map(n => "0,0,0,{15 * (n - 1)}")))

    stdout = """
      key: the reference, 73 frames as 1-73
      fill: forward at speed 1, 72 frames as 1-73
        gaps: 30
      angles compared: pan
      shared range: 1-73
      in every sequence: 1-29, 31-73

      """
    expect run_command("key fill {with_angles} -o out") == CommandResult { exit_code: 1, stdout }
    expect_linked_in_place(shot_at)
  })
}

// The rig rests for 100 frames, and sways in z as it settles.
fn swaying_rows(size: F64) -> List<Text> {
  rest = span_of(1, 100).map(n => "50,0,{(size * 0.95.powi(n) * F64(n).sin()).to_fixed(3)}")
  span_of(1, 50).map(x => "{x},0,0") + rest + span_of(51, 70).map(x => "{x},0,0")
}

test "a rig that sways in a rest keeps every frame's number" with scenarios {
  in_empty_studio(() => {
    shoot("key", with_log("x,y,z", swaying_rows(0.2)))
    shoot("fill", with_log("x,y,z", swaying_rows(0.05)))

    stdout = """
      key: the reference, 170 frames as 1-170
      fill: forward at speed 1, 170 frames as 1-170
      shared range: 1-170
      in every sequence: 1-170

      """
    expect run_command("key fill -t 0.5 -o out") == CommandResult { stdout }
    expect contents_of("out/fill") == span_of(1, 170).map(n => "fill.{n.zero_pad(4)}.exr: fill {n}")
  })
}
