// Tests that drops, knocks and sways move no frame. The search's own tests try many more.
import server/scenarios { CommandResult, run_command }
import ../main { in_empty_studio, with_angles }
import ./footage { along_x, shoot, with_log }
import ./results { contents_of }

// Returns the whole numbers from `first` to `last`, but for the dropped ones.
fn span_of(first: Int, last: Int, dropped: [Int] = []) -> List<Int> {
  List.filled_by(last - first + 1, at => first + at).filter(x => not dropped.has(x))
}

// Each frame of `fill` has to be linked at the number that it was shot at.
fn expect_linked_in_place(shot_at: [Int], strays: [Int] = []) {
  links = span_of(1, shot_at.size).filter(frame => not strays.has(shot_at[frame - 1]))
  expect contents_of("out/fill")
    == links.map(frame => "fill.{shot_at[frame - 1].zero_pad(4)}.exr: fill {frame}")
}

test "two uncounted drops in a short pass each leave a gap" with scenarios {
  shot_at = span_of(1, 36, dropped: [12, 25])
  in_empty_studio(() => {
    shoot("key", along_x(span_of(1, 36)))
    shoot("fill", with_log("x,y,z", shot_at.map(x => "{x},0,0")))

    stdout = """
      key: the reference, 36 frames as 1-36
      fill: forward at speed 1, 34 frames as 1-36
        gaps: 12, 25
      shared range: 1-36
      in every sequence: 1-11, 13-24, 26-36

      """
    expect run_command("key fill -t 1.5 -o out") == CommandResult { exit_code: 1, stdout }
    expect_linked_in_place(shot_at)
  })
}

test "a knock doesn't hide an uncounted drop near it" with scenarios {
  (shot_at, knocked) = (span_of(1, 100, dropped: [70]), span_of(60, 63))
  in_empty_studio(() => {
    shoot("key", along_x(span_of(1, 100)))
    shoot("fill", with_log("x,y,z", shot_at.map(x => "{x},0,{if knocked.has(x) { 5 } else { 0 }}")))

    stdout = """
      key: the reference, 100 frames as 1-100
      fill: forward at speed 1, 95 frames as 1-100
        gaps: 60-63, 70
        stray: f60.exr is 5 from the reference's 60
        stray: f61.exr is 5 from the reference's 61
        stray: f62.exr is 5 from the reference's 62
        stray: f63.exr is 5 from the reference's 63
      shared range: 1-100
      in every sequence: 1-59, 64-69, 71-100
      needed frames: fill has no 70

      """
    expect run_command("key fill -t 1.5 --need 65-90 -o out")
      == CommandResult { exit_code: 1, stdout }
    expect_linked_in_place(shot_at, strays: knocked)
  })
}

test "the reference's uncounted drop doesn't reverse a move that comes back faster" with scenarios {
  way_back = span_of(0, 29).reversed().map(x => 2 * x)
  in_empty_studio(() => {
    shoot("key", along_x(span_of(0, 60, dropped: [44]) + way_back))
    shoot("fill", along_x(span_of(0, 60) + way_back))

    stdout = """
      key: the reference, 90 frames as 1-90
      fill: forward at speed 1, 90 frames as 1-90
        left out, between the reference's frames: its 45
      shared range: 1-90
      in every sequence: 1-90
      needed frames: all there

      """
    expect run_command("key fill -t 0.1 --need 65-85") == CommandResult { stdout }
  })
}

test "a pass's uncounted drop doesn't reverse a move that comes back slower" with scenarios {
  crawl = span_of(0, 120).map(x => 2 * x) + span_of(0, 239).reversed()
  in_empty_studio(() => {
    shoot("key", along_x(List.filled_by(181, at => crawl[2 * at])))
    shoot("fill", along_x(crawl[..146] + crawl[147..]))

    expect run_command("key fill -t 0.4").stdout
      .contains("fill: forward at speed 1/2, 180 frames as 1-181\n  gaps: 74\n")
  })
}

test "an uncounted drop doesn't put a steady three-turn pan a whole turn out" with scenarios {
  shot_at = span_of(1, 73, dropped: [30])
  in_empty_studio(() => {
    shoot("key", with_log("x,y,z,pan", span_of(1, 73).map(n => "0,0,0,{15 * (n - 1)}")))
    shoot("fill", with_log("x,y,z,pan", shot_at.map(n => "0,0,0,{15 * (n - 1)}")))

    stdout = """
      key: the reference, 73 frames as 1-73
      fill: forward at speed 1, 72 frames as 1-73
        gaps: 30
      angles compared: pan
      shared range: 1-73
      in every sequence: 1-29, 31-73

      """
    expect run_command("key fill {with_angles} -o out") == CommandResult { exit_code: 1, stdout }
    expect_linked_in_place(shot_at)
  })
}

// The rig rests for 100 frames, and sways in z as it settles.
fn swaying_rows(size: F64) -> List<Text> {
  rest = span_of(1, 100).map(n => "50,0,{(size * 0.95.powi(n) * F64(n).sin()).to_fixed(3)}")
  span_of(1, 50).map(x => "{x},0,0") + rest + span_of(51, 70).map(x => "{x},0,0")
}

test "a rig that sways in a rest keeps every frame's number" with scenarios {
  in_empty_studio(() => {
    shoot("key", with_log("x,y,z", swaying_rows(0.2)))
    shoot("fill", with_log("x,y,z", swaying_rows(0.05)))

    stdout = """
      key: the reference, 170 frames as 1-170
      fill: forward at speed 1, 170 frames as 1-170
      shared range: 1-170
      in every sequence: 1-170

      """
    expect run_command("key fill -t 0.5 -o out") == CommandResult { stdout }
    expect contents_of("out/fill") == span_of(1, 170).map(n => "fill.{n.zero_pad(4)}.exr: fill {n}")
  })
}
