// Tests of `--angle-tolerance`.
import server/scenarios { CommandResult, run_command }
import ../main { in_empty_studio, with_angles }
import ./footage { along_x, shoot, steady_places, with_log }
import ./results { after_label, contents_of, failure }

test "a frame that's off in angle is a stray, and its line gives those angles" with scenarios {
  in_empty_studio(() => {
    var rows = List.filled_by(12, at => "{10 * at + 10},0,0,0,20,{(352 + 2 * at) % 360}")
    shoot("key", with_log("x,y,z,roll,tilt,pan", rows))
    rows[2] = "30,0.5,0,359.9,20.1,356.1"
    rows[4] = "50,0,0,0,20,359.899999"
    rows[6] = "70,2,0,190,17,4"
    rows[8] = "90,0,1,0,20,8.05"
    rows[10] = "110,0,0,-360,380,732"
    shoot("fill", with_log("x,y,z,roll,tilt,pan", rows))

    stdout = """
      key: the reference, 12 frames as 1-12
      fill: forward at speed 1, 9 frames as 1-12
        gaps: 5-9x2
        stray: f5.exr is 0 from the reference's 5, pan off by 0.100001
        stray: f7.exr is 2 from the reference's 7, tilt off by 3, roll off by 170
        stray: f9.exr is 1 from the reference's 9
      angles compared: pan, tilt, roll
      shared range: 1-12
      in every sequence: 1-4, 6-10x2, 11-12

      """
    expect run_command("key fill {with_angles} -o lined") == CommandResult { exit_code: 1, stdout }
    expect contents_of("lined/fill")
      == [1, 2, 3, 4, 6, 8, 10, 11, 12].map(n => "fill.{n.zero_pad(4)}.exr: fill {n}")
  })
}

test "a log that lacks a compared angle, or has a bad one, is refused and named" with scenarios {
  in_empty_studio(() => {
    rows = steady_places(6).map(x => "{x},0,0,{x / 10},0")
    shoot("key", with_log("x,y,z,pan,roll", rows))
    shoot("fill", with_log("x,y,z,pan,tilt", rows))
    shoot("rim", with_log("x,y,z,pan,roll", rows + ["70,0,0,n/a,0"]))
    shoot("glow", along_x(steady_places(6)))

    expect run_command("key fill {with_angles}")
      == failure(2, "fill/rig.csv: the header has no column named roll")
    expect run_command("{each("key rim", "rim key")} {with_angles}")
      == failure(2, "rim/rig.csv: line 8: pan isn't a number from -10^12 to 10^12")
    expect run_command("glow key {with_angles}")
      == failure(2, "glow/rig.csv: the header has no column named pan, tilt or roll")
  })
}

test "without the option, the angle columns are ignored" with scenarios {
  in_empty_studio(() => {
    shoot("key", with_log("x,y,z,pan,roll", steady_places(6).map(x => "{x},0,0,{x / 10},0")))
    var rows = steady_places(6).map(x => "{x},0,0,{x / 10 + 5}")
    rows[2] = "30,0,0,n/a"
    shoot("fill", with_log("x,y,z,pan", rows))

    stdout = """
      key: the reference, 6 frames as 1-6
      fill: forward at speed 1, 6 frames as 1-6
      shared range: 1-6
      in every sequence: 1-6

      """
    expect run_command("key fill -t 0.5") == CommandResult { stdout }
    expect run_command("fill key -t 0.5").exit_code == 0
  })
}

test "the allowance is from 0 to 180, with up to six places" with scenarios {
  in_empty_studio(() => {
    for name in ["key", "fill"] {
      shoot(name, with_log("x,y,z,pan", steady_places(6).map(x => "{x},0,0,7")))
    }

    for allowance in ["0", "0.000001", "180"] {
      expect run_command("key fill -t 0.5 --angle-tolerance {allowance}").exit_code == 0
    }

    for allowance in ["-0.000001", "180.000001", "0.0000001", "wide", "nan", ""] {
      expect run_command("key fill -t 0.5 --angle-tolerance={allowance}")
        is CommandResult { exit_code: 2, stdout: "", .. }
    }
  })
}

test "a pan on the spot is lined up, whatever whole turns its logs have" with scenarios {
  in_empty_studio(() => {
    for (name, tilt, pans) in [
      ("key", -10, [340, 342, 345, 349, 354, 0, 7, 15, 24, 34][..]),
      ("fill", 350, [34, 24, 15, 7, 0, -6, -11, -15, -18, -20, -21, -22][..]),
      ("glow", -10, [698, 700, 705, 714, 727, 744][..]),
    ] {
      shoot(name, with_log("x,y,z,pan,tilt", pans.map(pan => "100,200,1500,{pan},{tilt}")))
    }

    stdout = """
      key: the reference, 10 frames as 1-10
        outside the shared range: 10
      fill: backward at speed 1, 10 frames as 1-10
        outside the shared range: 10
        left out, outside the reference's move: its 11-12
      glow: forward at speed 2, 5 frames as 1-9
        left out, outside the reference's move: its 1
      angles compared: pan, tilt
      shared range: 1-9
      in every sequence: 1-9x2

      """
    expect run_command("key fill glow {with_angles} -o lined") == CommandResult { stdout }
    expect contents_of("lined/fill")
      == List.filled_by(10, at => "fill.{(at + 1).zero_pad(4)}.exr: fill {10 - at}")
    expect contents_of("lined/glow")
      == [2, 3, 4, 5, 6].map(n => "glow.000{2 * n - 3}.exr: glow {n}")
  })
}

test "a pan shows the direction of a move that goes out and back, in meters" with scenarios {
  in_empty_studio(() => {
    places = ["0", "0.1", "0.25", "0.45", "0.7", "0.45", "0.25", "0.1", "0"]
    shoot("key", with_log("x,y,z,Pan", List.filled_by(9, at => "{places[at]},0,1.5,{5 + 5 * at}")))
    rows = List.filled_by(9, at => "n/a,{45 - 5 * at},{places[at]},0,1.5")
    shoot("fill", with_log("roll,pan,x,y,z", rows))

    stdout = """
      key: the reference, 9 frames as 1-9
      fill: backward at speed 1, 9 frames as 1-9
      angles compared: pan
      shared range: 1-9
      in every sequence: 1-9

      """
    expect run_command("key fill -t 0.0005 --angle-tolerance 0.1") == CommandResult { stdout }
  })
}

test "an uncounted drop is found where only the head is moving" with scenarios {
  in_empty_studio(() => {
    var rows = [10, 20, 30, 40].map(x => "{x},0,0,340")
      + List.filled_by(11, at => "40,0,0,{(343 + 3 * at) % 360}")
      + [50, 60, 70].map(x => "{x},0,0,13")
    shoot("key", with_log("x,y,z,pan", rows))
    _ = rows.remove(8)
    shoot("fill", with_log("x,y,z,pan", rows))

    stdout = """
      key: the reference, 18 frames as 1-18
      fill: forward at speed 1, 17 frames as 1-18
        gaps: 9
      angles compared: pan
      shared range: 1-18
      in every sequence: 1-8, 10-18

      """
    expect run_command("key fill {with_angles}") == CommandResult { exit_code: 1, stdout }
  })
}

test "a pass whose head had slipped is told how close it came" with scenarios {
  in_empty_studio(() => {
    shoot("key", with_log("x,y,z,pan,tilt", steady_places(6).map(x => "{x},0,0,30,0")))
    angles = ["35,0", "31,6", "34.9,0.05", "35,0", "25.1,0", "35,0"]
    rows = List.filled_by(6, at => "{10 * at + 10},0,0,{angles[at]}")
    shoot("fill", with_log("x,y,z,pan,tilt", rows).with_empty_files([6]))

    stdout = """
      key: the reference, 6 frames as 1-6
      fill: no frame matches the reference
        never at the reference's angles: its 3 is closest, to the reference's 3, pan off by 4.9
        left out, empty: its 6
        left out, outside the reference's move: its 1-5
      angles compared: pan, tilt
      shared range: none
      in every sequence: none

      """
    expect run_command("key fill {with_angles}") == CommandResult { exit_code: 1, stdout }
  })
}

test "a slipped head goes by the logs, and not by which rows have files" with scenarios {
  (last_row, told) =
    each(("60,0,0,31", "its 2 is closest, to the reference's 6, pan off by 1"), ("60,0,0,30", ""))

  in_empty_studio(() => {
    shoot("key", with_log("x,y,z,pan", steady_places(6).map(x => "{x},0,0,30")))
    shoot("fill", with_log("x,y,z,pan", ["10,0,0,35", last_row]).without_files([2]))
    shoot("far", with_log("x,y,z,pan", steady_places(6).map(x => "{x},0.500001,0,35")))

    ran = run_command("key fill far {with_angles}")
    expect ran.exit_code == 1 and ran.stdout.count("no frame matches the reference") == 2
    expect after_label(ran.stdout.lines(), "  never at the reference's angles: ").join("") == told
  })
}
