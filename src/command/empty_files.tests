// Tests of frame files that have no bytes.
import io
import server/scenarios { CommandResult, main_host, run_command, write_file }
import ../main { in_empty_studio, with_two_short_passes }
import ./footage { along_x, shoot, steady_places }
import ./results { contents_of, failure }

test "an empty file is a dropped frame, and is left where it is" with scenarios {
  in_empty_studio(() => {
    shoot("key", along_x(steady_places(6)))
    shoot("fill", along_x(steady_places(6).reversed()).with_empty_files([2]))

    stdout = """
      key: the reference, 6 frames as 1-6
      fill: backward at speed 1, 5 frames as 1-6
        gaps: 5
        left out, empty: its 2
      shared range: 1-6
      in every sequence: 1-4, 6

      """
    before = contents_of("fill")
    expect run_command("key fill -t 0.5 -o lined") == CommandResult { exit_code: 1, stdout }
    expect contents_of("lined/fill") == [1, 2, 3, 4, 6].map(n => "fill.000{n}.exr: fill at {n}0")
    expect contents_of("fill") == before
  })
}

test "an empty file that had no number is no flaw, and the log doesn't outlast it" with scenarios {
  in_empty_studio(() => {
    shoot("key", along_x(steady_places(6)))
    shoot("fill", along_x(steady_places(8)).with_empty_files([8]))

    stdout = """
      key: the reference, 6 frames as 1-6
      fill: forward at speed 1, 6 frames as 1-6
        left out, empty: its 8
        left out, outside the reference's move: its 7
      shared range: 1-6
      in every sequence: 1-6

      """
    expect run_command("key fill -t 0.5") == CommandResult { stdout }
  })
}

test "an empty file is only listed as empty, in the reference too" with scenarios {
  in_empty_studio(() => {
    shoot("key", along_x(steady_places(10)).with_empty_files([8]))

    // With bytes, frame 3 would be a stray, and frame 6 would be missing from the log.
    var fill = along_x(steady_places(10)).with_empty_files([3, 6]).without_rows([6])
    fill.rows[3] = "30,2,0"
    shoot("fill", fill)

    stdout = """
      key: the reference, 9 frames as 1-10
        gaps: 8
        left out, empty: its 8
      fill: forward at speed 1, 8 frames as 1-10
        gaps: 3, 6
        left out, empty: its 3, 6
      shared range: 1-10
      in every sequence: 1-2, 4-5, 7, 9-10

      """
    expect run_command("key fill -t 0.5") == CommandResult { exit_code: 1, stdout }
  })
}

test "a pass with only empty frames is refused" with scenarios {
  (name, other) = each(("key", "fill"), ("fill", "key"))
  in_empty_studio(() => {
    shoot(other, along_x(steady_places(6)))
    shoot(name, along_x(steady_places(6)).with_empty_files([1, 2, 3, 4, 5, 6]))
    expect run_command("key fill -t 0.5") == failure(2, "{name}: all of its frames are empty")
  })
}

test "an earlier run's sequence that holds an empty file is refused and kept" with scenarios {
  with_two_short_passes(() => {
    _ = run_command("key fill -t 0.5 -o out")
    main_host()
      .run_function(() => io.open_to_write("fill/f3.exr").resize(0) catch e { panic("{e}") })

    before = contents_of("out")
    expect before.has("fill/fill.0102.exr: ")
    refused = run_command("key fill -t 0.5 -o out")
    expect refused.exit_code == 2 and refused.stderr.contains("isn't what this run builds")
    expect contents_of("out") == before
  })
}

test "an empty file's name can still put a pass's frames in doubt" with scenarios {
  (name, doubt) = each(("f01.exr", "have the same number"), ("g5.exr", "different sequences"))
  with_two_short_passes(() => {
    write_file("fill/{name}", "")
    refused = run_command("key fill -t 0.5")
    expect refused.exit_code == 2 and refused.stderr.contains(doubt)
  })
}
