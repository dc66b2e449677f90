// Tests of a log that outlasts its files, and of files that outlast their log.
import server/scenarios { CommandResult, run_command }
import ../main { in_empty_studio }
import ./footage { Footage, along_x, numbered, quickening_places, shoot, steady_places }
import ./results { contents_of, details_of, files_outlast_log, listed, log_outlasts_files }
import ./shoots { Shot, Spots, footage_of }

test "a log that outlasts its files is warned of, and file N is still row N" with scenarios {
  in_empty_studio(() => {
    shoot("key", along_x(steady_places(6)))
    shoot("fill", along_x(steady_places(8)).without_files([8]))

    stdout = """
      key: the reference, 6 frames as 1-6
      fill: forward at speed 1, 6 frames as 1-6
        its log outlasts its files, so a drop may be hidden: its 8
        left out, outside the reference's move: its 7
      shared range: 1-6
      in every sequence: 1-6

      """
    expect run_command("key fill -t 0.5 -o lined") == CommandResult { exit_code: 1, stdout }
    expect contents_of("lined/fill")
      == steady_places(6).map(x => "fill.000{x / 10}.exr: fill at {x}")
  })
}

test "the reference's log can outlast its files too" with scenarios {
  in_empty_studio(() => {
    shoot("key", along_x(steady_places(6)).without_files([5, 6]))
    shoot("fill", along_x(steady_places(6)))

    stdout = """
      key: the reference, 4 frames as 1-4
        its log outlasts its files, so a drop may be hidden: its 5-6
        gaps: 5-6
      fill: forward at speed 1, 6 frames as 1-6
        outside the shared range: 5-6
      shared range: 1-4
      in every sequence: 1-4

      """
    expect run_command("key fill -t 0.5") == CommandResult { exit_code: 1, stdout }
  })
}

test "a log that outlasts its files fails the run, though no needed number lacks" with scenarios {
  (culprit, other) = each(("key", "fill"), ("fill", "key"))
  in_empty_studio(() => {
    // The camera missed its second frame and closed up its numbers, so 3-8 show the wrong places.
    closed_up = along_x(quickening_places.filter(x => x != quickening_places[1]))
    shoot(culprit, Footage { ..along_x(quickening_places), pictures: closed_up.pictures })
    shoot(other, along_x(quickening_places))

    ran = run_command("key fill -t 0.5 --need 3-8")
    expect ran.exit_code == 1 and ran.stdout.ends_with("\nneeded frames: all there\n")
    expect listed(details_of(culprit, ran.stdout.lines()), log_outlasts_files) == [10]
  })
}

test "wherever a camera closes up its file numbers, its pass is warned of and the exit code is 1" (
  first_frame: i16,
  fill: Shot,
  missed: Spots,
) with scenarios {
  culprit = each("key", "fill")
  passes = [("key", shoots.reference_shot(first_frame)), ("fill", fill.without_flaws())]
  in_empty_studio(() => {
    var unused = List<Int>()
    for (name, shot) in passes {
      frames = shot.frames()
      var footage = footage_of(frames)
      if name == culprit {
        lost = missed.map(spot => frames[spot.floor_mod(frames.size)])
        taken = frames.filter(frame => not lost.has(frame))
        footage.pictures = numbered(taken.map(frame => "at {frame.x}"), frames[0].number)
        unused = frames[taken.size..].map(frame => frame.number)
      }

      shoot(name, footage)
    }

    ran = run_command("key fill -t 0.5")
    expect ran.exit_code == if missed.is_empty() { 0 } else { 1 }
    expect listed(details_of(culprit, ran.stdout.lines()).first_items(1), log_outlasts_files)
      == unused
  })
}

test "a log that counts from 0 beside files that count from 1 fails the run" with scenarios {
  in_empty_studio(() => {
    places = steady_places(10)
    shoot("key", along_x(places))
    shoot("fill", Footage { ..along_x(places), rows: along_x(places, first: 0).rows })

    stdout = """
      key: the reference, 10 frames as 1-10
        outside the shared range: 1
      fill: forward at speed 1, 9 frames as 2-10
        its files outlast its log, so they may be out of step: its 10
        gaps: 1
        left out, not in its log: its 10
      shared range: 2-10
      in every sequence: 2-10
      needed frames: all there

      """
    expect run_command("key fill -t 0.5 --need 3-8") == CommandResult { exit_code: 1, stdout }
  })
}

test "an empty file outlasts a log too, and a file past the log leaves no gap" with scenarios {
  in_empty_studio(() => {
    shoot("key", along_x(steady_places(6)).with_empty_files([7]))
    shoot("fill", along_x(steady_places(6)).without_rows([6]))

    stdout = """
      key: the reference, 6 frames as 1-6
        its files outlast its log, so they may be out of step: its 7
        outside the shared range: 6
        left out, empty: its 7
      fill: forward at speed 1, 5 frames as 1-5
        its files outlast its log, so they may be out of step: its 6
        left out, not in its log: its 6
      shared range: 1-5
      in every sequence: 1-5

      """
    expect run_command("key fill -t 0.5") == CommandResult { exit_code: 1, stdout }
  })
}

test "files below a log's lowest row, or amid its rows, don't outlast it" with scenarios {
  in_empty_studio(() => {
    shoot("key", along_x(steady_places(10)))
    shoot("fill", along_x(steady_places(10)).without_rows([1, 9]))

    stdout = """
      key: the reference, 10 frames as 1-10
        outside the shared range: 1
      fill: forward at speed 1, 8 frames as 2-10
        gaps: 9
        left out, not in its log: its 1, 9
      shared range: 2-10
      in every sequence: 2-8, 10
      needed frames: all there

      """
    expect run_command("key fill -t 0.5 --need 3-8") == CommandResult { stdout }
  })
}

test "wherever a log closes up its numbers, its pass is warned of and no cut is passed" (
  first_frame: i16,
  fill: Shot,
  missed: Spots,
  is_card_full: Bool,
) with scenarios {
  culprit = each("key", "fill")
  passes = [("key", shoots.reference_shot(first_frame)), ("fill", fill.without_flaws())]
  in_empty_studio(() => {
    var unlogged = List<Int>()
    for (name, shot) in passes {
      var frames = shot.frames()
      if name == culprit {
        lost = missed.map(spot => frames[spot.floor_mod(frames.size)])
        taken = frames.filter(frame => not lost.has(frame))
        for index, frame in taken { frames[index].x = frame.x }
        for edit frame in frames[taken.size..] {
          frame.has_row = false
          frame.is_emptied = is_card_full
          unlogged.push(frame.number)
        }
      }

      shoot(name, footage_of(frames))
    }

    usual = run_command("key fill -t 0.5")
    expect listed(details_of(culprit, usual.stdout.lines()).first_items(1), files_outlast_log)
      == unlogged

    needed = listed(usual.stdout.lines(), "in every sequence: ").first() else return
    exit_code = if missed.is_empty() { 0 } else { 1 }
    expect usual.exit_code == exit_code
    expect run_command("key fill -t 0.5 --need {needed}").exit_code == exit_code
  })
}
