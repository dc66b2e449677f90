// These tests run the real main on a simulated machine. This file has its set-up, and the tests of
// the command line and of input that can't be used. Each other topic has a file in command/.
import file_details
import server/scenarios { CommandResult, main_host, remove_file, run_command, write_file }
import ./command/footage { along_x, quickening_places, shoot }
import ./command/results { failure }

// Runs the scene on a machine that has the program, and no passes yet.
pub fn in_empty_studio(scene: fn()) { scenarios.run(main, autostart: false, scene) }

// `fill` starts a frame early and runs backward.
pub fn with_two_short_passes(scene: fn()) {
  in_empty_studio(() => {
    shoot("key", along_x([0, 10, 20], first: 101))
    shoot("fill", along_x([30, 20, 10, 0]))
    scene()
  })
}

pub const short_passes_report = """
  key: the reference, 3 frames as 101-103
  fill: backward at speed 1, 3 frames as 101-103
    left out, outside the reference's move: its 1
  shared range: 101-103
  in every sequence: 101-103

  """

pub const with_angles = "--tolerance 0.5 --angle-tolerance 0.1"

test "matching passes exit with 0, and a dropped frame makes that 1" with scenarios {
  with_two_short_passes(() => {
    expect run_command("key/ ./fill -t 0.5") == CommandResult { stdout: short_passes_report }

    remove_file("fill/f3.exr")
    flawed = run_command("key fill -t 0.5")
    expect flawed.exit_code == 1 and flawed.stdout.contains("\n  gaps: 102\n")
  })
}

test "the log's name and the frames' extension can be chosen" with scenarios {
  with_two_short_passes(() => {
    write_file("key/take7.csv", along_x([30, 20, 10], first: 101).log())
    write_file("fill/take7.csv", along_x([30, 20, 10, 0]).log())
    expect run_command("key fill -t 1 --log take7.csv").stdout.contains("fill: forward")
    expect run_command("key fill -t 1").stderr.contains("are of different sequences")
    expect run_command("key fill -t 1 --extension exr")
      == CommandResult { stdout: short_passes_report }
  })
}

test "a log's rows and columns may be in any order, and its header in any case" with scenarios {
  in_empty_studio(() => {
    for (name, places) in [
      ("key", copy quickening_places[..6]),
      ("fill", quickening_places[..7].reversed()),
    ] {
      shoot(name, along_x(places))
      write_file("{name}/f1.jpg", "a preview")

      rows = List.filled_by(places.size, at => "0,ok,{at + 1},0,{places[at]}\r\n")
      write_file("{name}/take7.csv", "Z,note,Frame,Y,X\r\n{rows.reversed().join("")}")
      remove_file("{name}/rig.csv")
    }

    stdout = """
      key: the reference, 6 frames as 1-6
      fill: backward at speed 1, 6 frames as 1-6
        left out, outside the reference's move: its 1
      shared range: 1-6
      in every sequence: 1-6

      """
    expect run_command("key fill --tolerance 0.5 --log take7.csv --extension exr")
      == CommandResult { stdout }
  })
}

test "a wrong command line exits with 2" with scenarios {
  with_two_short_passes(() => {
    for arguments in ["key -t 1", "key fill", "key fill -t -1", "key fill -t wide"] {
      expect run_command(arguments) is CommandResult { exit_code: 2, stdout: "", .. }
    }

    expect run_command("key fill -t 1 --log logs/rig.csv")
      == failure(2, "--log: has to be a file's name, with no folder (see --help)")
  })
}

test "input that can't be used exits with 2, and is named" with scenarios {
  with_two_short_passes(() => {
    expect run_command("key rim -t 1") == failure(2, "rim: no such file or folder")
    expect run_command("key fill fill/ -t 1") == failure(2, "two passes are named fill")

    write_file("rim/rig.csv", "frame,x,y,z\n1,0,0,far\n")
    expect run_command("key rim -t 1") == failure(2, "rim: it has no numbered frames")

    write_file("rim/1.exr", "")
    expect run_command("key rim/ -t 1")
      == failure(2, "rim/rig.csv: line 2: z isn't a number from -10^12 to 10^12")

    remove_file("rim/rig.csv")
    expect run_command("key rim -t 1") == failure(2, "rim/rig.csv: no such file or folder")

    main_host().run_function(() => file_details.make_symlink("f1.exr", "fill/f5.exr") catch _ {})
    expect run_command("key fill -t 1") == failure(2, "fill/f5.exr: it isn't a regular file")
  })
}
