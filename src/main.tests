// These tests run the real main on a simulated machine.
import file_details
import server/scenarios { CommandResult, main_host, remove_file, run_command, write_file }

// Writes a pass whose frames count from `first`, and were shot at these places along x. Each file
// holds its pass's name and its place.
fn shoot(name: Str, first: Int, places: [Int]) {
  var log = "frame,x,y,z\n"
  for index, x in places {
    log.add("{first + index},{x},0,0\n")
    write_file("{name}/f{first + index}.exr", "{name} at {x}")
  }

  write_file("{name}/rig.csv", log)
}

fn in_studio(scene: fn()) {
  scenarios.run(main, autostart: false, () => {
    shoot("key", 101, [0, 10, 20])
    shoot("fill", 1, [30, 20, 10, 0])
    scene()
  })
}

const clean_report = """
  key: the reference, 3 frames as 101-103
  fill: backward at speed 1, 3 frames as 101-103
    left out, outside the reference's move: its 1
  shared range: 101-103
  in every sequence: 101-103

  """

fn failure(exit_code: Int, message: Str) -> CommandResult {
  CommandResult { exit_code, stderr: "lineup: {message}\n" }
}

test "matching passes exit with 0, and a dropped frame makes that 1" with scenarios {
  in_studio(() => {
    expect run_command("key/ ./fill -t 0.5") == CommandResult { stdout: clean_report }

    remove_file("fill/f3.exr")
    flawed = run_command("key fill -t 0.5")
    expect flawed.exit_code == 1 and flawed.stdout.contains("\n  gaps: 102\n")
  })
}

test "the log's name and the frames' extension can be chosen" with scenarios {
  in_studio(() => {
    write_file("key/take7.csv", "frame,x,y,z\n101,30,0,0\n102,20,0,0\n103,10,0,0\n")
    write_file("fill/take7.csv", "frame,x,y,z\n1,30,0,0\n2,20,0,0\n3,10,0,0\n4,0,0,0\n")
    expect run_command("key fill -t 1 --log take7.csv").stdout.contains("fill: forward")
    expect run_command("key fill -t 1").stderr.contains("are of different sequences")
    expect run_command("key fill -t 1 --extension exr") == CommandResult { stdout: clean_report }
  })
}

test "a wrong command line exits with 2" with scenarios {
  in_studio(() => {
    for arguments in ["key -t 1", "key fill", "key fill -t -1", "key fill -t wide"] {
      expect run_command(arguments) is CommandResult { exit_code: 2, stdout: "", .. }
    }
  })
}

test "input that can't be used exits with 2, and is named" with scenarios {
  in_studio(() => {
    expect run_command("key rim -t 1") == failure(2, "rim: no such file or folder")
    expect run_command("key fill fill/ -t 1") == failure(2, "two passes are named fill")

    write_file("rim/rig.csv", "frame,x,y,z\n1,0,0,far\n")
    expect run_command("key rim -t 1") == failure(2, "rim: it has no numbered frames")

    write_file("rim/1.exr", "")
    expect run_command("key rim/ -t 1")
      == failure(2, "rim/rig.csv: line 2: z isn't a number from -10^12 to 10^12")

    remove_file("rim/rig.csv")
    expect run_command("key rim -t 1") == failure(2, "rim/rig.csv: no such file or folder")

    main_host().run_function(() => file_details.make_symlink("f1.exr", "fill/f5.exr") catch _ {})
    expect run_command("key fill -t 1") == failure(2, "fill/f5.exr: it isn't a regular file")
  })
}
