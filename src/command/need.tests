// Tests of `--need`.
import server/scenarios { CommandResult, remove_file, run_command }
import ../main { in_empty_studio }
import ./footage { Footage, along_x, quickening_places, shoot, with_log }
import ./results { contents_of, failure, stands_still }
import ./shoots { Flaws, Shot, Spots, footage_of }

// Each pass is shot with every frame, and `glow` at double speed.
fn with_four_quickening_passes(scene: fn()) {
  in_empty_studio(() => {
    for name in ["key", "fill", "rim"] { shoot(name, along_x(quickening_places)) }
    shoot("glow", along_x([6, 24, 50, 84, 126]))
    scene()
  })
}

test "a gap or a stray is still listed, but only fails the run if it's needed" with scenarios {
  with_four_quickening_passes(() => {
    rows = quickening_places.map(x => "{x},{if x == 126 { 2 } else { 0 }},0")
    shoot("fill", with_log("x,y,z", rows))
    remove_file("fill/f2.exr")

    usual = """
      key: the reference, 10 frames as 1-10
      fill: forward at speed 1, 8 frames as 1-10
        gaps: 2, 9
        stray: f9.exr is 2 from the reference's 9
      shared range: 1-10
      in every sequence: 1, 3-8, 10

      """
    expect run_command("key fill --tolerance 0.5 --need 3-8 --out lined")
      == CommandResult { stdout: "{usual}needed frames: all there\n" }
    expect contents_of("lined/fill")
      == [1, 3, 4, 5, 6, 7, 8, 10].map(n => "fill.{n.zero_pad(4)}.exr: fill {n}")
    expect run_command("key fill --tolerance 0.5 --need 3-9")
      == CommandResult { exit_code: 1, stdout: "{usual}needed frames: fill has no 9\n" }
  })
}

test "a pass that began too late for the cut fails the run" with scenarios {
  in_empty_studio(() => {
    shoot("key", along_x(quickening_places))
    shoot("fill", along_x(quickening_places[3..]))

    stdout = """
      key: the reference, 10 frames as 1-10
        outside the shared range: 1-3
      fill: forward at speed 1, 7 frames as 4-10
      shared range: 4-10
      in every sequence: 4-10
      needed frames: fill has no 2

      """
    expect run_command("key fill -t 0.5 --need 2-8") == CommandResult { exit_code: 1, stdout }
  })
}

test "a cut of every second number can use a pass at double speed" with scenarios {
  with_four_quickening_passes(() => {
    remove_file("fill/f4.exr")

    stdout = """
      key: the reference, 10 frames as 1-10
        outside the shared range: 10
      fill: forward at speed 1, 9 frames as 1-10
        gaps: 4
        outside the shared range: 10
      glow: forward at speed 2, 5 frames as 1-9
      shared range: 1-9
      in every sequence: 1-9x2
      needed frames: all there

      """
    expect run_command("key fill glow -t 0.5 --need {each("1-10x2", "1-9x2")}")
      == CommandResult { stdout }
  })
}

test "the lowest lacking number is told, with the first pass that lacks it" with scenarios {
  with_four_quickening_passes(() => {
    remove_file("rim/f6.exr")
    remove_file("fill/f4.exr")

    stdout = """
      key: the reference, 10 frames as 1-10
        outside the shared range: 10
      rim: forward at speed 1, 9 frames as 1-10
        gaps: 6
        outside the shared range: 10
      glow: forward at speed 2, 5 frames as 1-9
      fill: forward at speed 1, 9 frames as 1-10
        gaps: 4
        outside the shared range: 10
      shared range: 1-9
      in every sequence: 1-9x2
      needed frames: glow has no 4

      """
    expect run_command("key rim glow fill -t 0.5 --need 3-7")
      == CommandResult { exit_code: 1, stdout }
  })
}

test "the needed numbers can be negative" with scenarios {
  in_empty_studio(() => {
    shoot("key", Footage { ..along_x(quickening_places, first: -3), prefix: "key." })
    shoot("fill", along_x(quickening_places.reversed()).without_files([2]))

    stdout = """
      key: the reference, 10 frames as -3-6
      fill: backward at speed 1, 9 frames as -3-6
        gaps: 5
      shared range: -3-6
      in every sequence: -3-4, 6
      needed frames: all there

      """
    expect run_command("key fill -t 0.5 --need {each("-2-3", "-3--1", "-3")}")
      == CommandResult { stdout }
  })
}

test "the reference lacks the numbers beyond its end" with scenarios {
  with_four_quickening_passes(() => {
    stdout = """
      key: the reference, 10 frames as 1-10
      fill: forward at speed 1, 10 frames as 1-10
      shared range: 1-10
      in every sequence: 1-10
      needed frames: key has no 11

      """
    expect run_command("key fill -t 0.5 --need 8-999999999999999")
      == CommandResult { exit_code: 1, stdout }
  })
}

test "a range that isn't one rising run is refused, and nothing is built" with scenarios {
  with_four_quickening_passes(() => {
    for range in ["8-3", "1-9x0", "1,3", "1-1000000000000000", "''", "3 --need 4", "3 --need=4"] {
      refused = run_command("key fill -t 0.5 -o lined --need {range}")
      expect refused.exit_code == 2 and refused.stdout == "" and refused.stderr.contains("--need")
    }

    expect contents_of("lined").is_empty()
  })
}

test "exit codes 2 and 3 don't depend on the needed numbers" with scenarios {
  need = each("--need 1-3", "--need 99")
  with_four_quickening_passes(() => {
    shoot("/tmp/far", along_x(quickening_places))
    expect run_command("key fill -t 200 {need}") == failure(2, stands_still)
    expect run_command("key /tmp/far -t 1 -o out {need}")
      == failure(3, "can't link /tmp/far/f1.exr: the two are on different disks")
  })
}

type CutStart = Int where -2 <= it <= 42
type CutLength = Int where 0 <= it <= 12
type CutStep = Int where 1 <= it <= 4

test "--need goes by how the passes were shot, and changes no link and no other line" (
  first_frame: i16,
  reference_flaws: Flaws,
  reference_emptied: Spots,
  fill: Shot,
  rim: Shot,
  cut: (CutStart, CutLength, CutStep),
) with scenarios {
  key = shoots.reference_shot(first_frame, reference_flaws, reference_emptied)
  (names, passes) = (["key", "fill", "rim"], [key, fill, rim].map(shot => shot.frames()))
  fates = passes.map(frames => shoots.fate_of(frames, passes[0]))

  // Few drawn cuts would be all there, so each is also tried as a single frame.
  (first, length, step) = (first_frame + cut.0, each(cut.1, 0), cut.2)
  var lacks = List<Text>()
  for number in first..=first + length by step {
    for index, name in names {
      if not fates[index].links.has(number) { lacks.push("{name} has no {number}") }
    }
  }

  is_good = lacks.is_empty() and fates.all(fate => (fate.past_files + fate.past_log).is_empty())
  in_empty_studio(() => {
    for index, name in names { shoot(name, footage_of(passes[index])) }
    usual = run_command("key fill rim -t 0.5 -o usual")
    expect run_command("key fill rim -t 0.5 -o cut --need {first}-{first + length}x{step}")
      == CommandResult {
        exit_code: if is_good { 0 } else { 1 },
        stdout: "{usual.stdout}needed frames: {lacks.first() else "all there"}\n",
      }

    expect contents_of("cut") == contents_of("usual")
  })
}
