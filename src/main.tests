// These tests run the real main on a simulated machine.
import file_details
import io
import server/scenarios {
  CommandResult, check_concurrent, main_host, power_loss, remove_file, run_command, write_file,
}
import ./command/footage {
  Footage, along_x, numbered, quickening_places, shoot, steady_places, with_log,
}
import ./reading { numbers_in }
import ./shoots { Fate, Flaws, Frame, Shot, Spots }

// Runs the scene on a machine that has the program, and no passes yet.
fn in_empty_studio(scene: fn()) { scenarios.run(main, autostart: false, scene) }

// `fill` starts a frame early and runs backward.
fn with_two_short_passes(scene: fn()) {
  in_empty_studio(() => {
    shoot("key", along_x([0, 10, 20], first: 101))
    shoot("fill", along_x([30, 20, 10, 0]))
    scene()
  })
}

const short_passes_report = """
  key: the reference, 3 frames as 101-103
  fill: backward at speed 1, 3 frames as 101-103
    left out, outside the reference's move: its 1
  shared range: 101-103
  in every sequence: 101-103

  """

fn failure(exit_code: Int, message: Str) -> CommandResult {
  CommandResult { exit_code, stderr: "lineup: {message}\n" }
}

test "matching passes exit with 0, and a dropped frame makes that 1" with scenarios {
  with_two_short_passes(() => {
    expect run_command("key/ ./fill -t 0.5") == CommandResult { stdout: short_passes_report }

    remove_file("fill/f3.exr")
    flawed = run_command("key fill -t 0.5")
    expect flawed.exit_code == 1 and flawed.stdout.contains("\n  gaps: 102\n")
  })
}

test "the log's name and the frames' extension can be chosen" with scenarios {
  with_two_short_passes(() => {
    write_file("key/take7.csv", along_x([30, 20, 10], first: 101).log())
    write_file("fill/take7.csv", along_x([30, 20, 10, 0]).log())
    expect run_command("key fill -t 1 --log take7.csv").stdout.contains("fill: forward")
    expect run_command("key fill -t 1").stderr.contains("are of different sequences")
    expect run_command("key fill -t 1 --extension exr")
      == CommandResult { stdout: short_passes_report }
  })
}

test "a wrong command line exits with 2" with scenarios {
  with_two_short_passes(() => {
    for arguments in ["key -t 1", "key fill", "key fill -t -1", "key fill -t wide"] {
      expect run_command(arguments) is CommandResult { exit_code: 2, stdout: "", .. }
    }

    expect run_command("key fill -t 1 --log logs/rig.csv")
      == failure(2, "--log: has to be a file's name, with no folder (see --help)")
  })
}

test "input that can't be used exits with 2, and is named" with scenarios {
  with_two_short_passes(() => {
    expect run_command("key rim -t 1") == failure(2, "rim: no such file or folder")
    expect run_command("key fill fill/ -t 1") == failure(2, "two passes are named fill")

    write_file("rim/rig.csv", "frame,x,y,z\n1,0,0,far\n")
    expect run_command("key rim -t 1") == failure(2, "rim: it has no numbered frames")

    write_file("rim/1.exr", "")
    expect run_command("key rim/ -t 1")
      == failure(2, "rim/rig.csv: line 2: z isn't a number from -10^12 to 10^12")

    remove_file("rim/rig.csv")
    expect run_command("key rim -t 1") == failure(2, "rim/rig.csv: no such file or folder")

    main_host().run_function(() => file_details.make_symlink("f1.exr", "fill/f5.exr") catch _ {})
    expect run_command("key fill -t 1") == failure(2, "fill/f5.exr: it isn't a regular file")
  })
}

// Returns a line for each file below the folder, with what it holds.
fn contents_of(folder: Path) -> List<Text> {
  main_host().run_function(() => list_files(folder) catch e { panic("{e}") })
}

fn list_files(folder: Path) -> List<Text> {
  if not io.exists(folder) { return [] }
  files = io.walk(folder, _ => true).filter(entry => entry.stat.kind is not :folder)
  files.map(file => "{file.name}: {io.read_text(file.path)}")
}

const short_passes_links: List<Text> = [
  "fill/fill.0101.exr: fill at 0",
  "fill/fill.0102.exr: fill at 10",
  "fill/fill.0103.exr: fill at 20",
  "key/key.0101.exr: key at 0",
  "key/key.0102.exr: key at 10",
  "key/key.0103.exr: key at 20",
]

test "equal numbers show the same position, and the passes are left as they were" with scenarios {
  with_two_short_passes(() => {
    before = contents_of("key") + contents_of("fill")
    expect run_command("key fill -t 0.5 -o out") == CommandResult { stdout: short_passes_report }
    expect contents_of("out") == short_passes_links
    expect contents_of("key") + contents_of("fill") == before
  })
}

const paddings: List<(Int, Text)> = [
  (-1, "-001 0000 0001"),
  (9997, "9997 9998 9999"),
  (9998, "09998 09999 10000"),
  (-10001, "-10001 -10000 -9999"),
  (999_999_999_999_997, "999999999999997 999999999999998 999999999999999"),
]

test "a link's number keeps its sign, and is as wide as the reference's last" with scenarios {
  (first, numbers) = each(paddings)
  in_empty_studio(() => {
    shoot("key", Footage { ..along_x([0, 10, 20], first), prefix: "" })
    shoot("fill", along_x([20, 10, 0]))
    expect run_command("key fill -t 0.5 -o out").exit_code == 0

    var expected = List<Text>()
    for name in ["fill", "key"] {
      for index, number in numbers.words().list() {
        expected.push("{name}/{name}.{number}.exr: {name} at {10 * index}")
      }
    }

    expect contents_of("out") == expected.sorted()
  })
}

test "a dropped frame or a stray has no link" with scenarios {
  with_two_short_passes(() => {
    if each(true, false) {
      remove_file("fill/f3.exr")
    } else {
      shoot("fill", along_x([30, 20, 11, 0]))
    }

    expect run_command("key fill -t 0.5 -o out").exit_code == 1
    expect contents_of("out") == short_passes_links.filter(line => not line.contains("fill.0102"))
  })
}

test "a log that outlasts its files is warned of, and file N is still row N" with scenarios {
  in_empty_studio(() => {
    shoot("key", along_x(steady_places(6)))
    shoot("fill", along_x(steady_places(8)).without_files([8]))

    stdout = """
      key: the reference, 6 frames as 1-6
      fill: forward at speed 1, 6 frames as 1-6
        its log outlasts its files, so a drop may be hidden: its 8
        left out, outside the reference's move: its 7
      shared range: 1-6
      in every sequence: 1-6

      """
    expect run_command("key fill -t 0.5 -o lined") == CommandResult { exit_code: 1, stdout }
    expect contents_of("lined/fill")
      == steady_places(6).map(x => "fill.000{x / 10}.exr: fill at {x}")
  })
}

test "the reference's log can outlast its files too" with scenarios {
  in_empty_studio(() => {
    shoot("key", along_x(steady_places(6)).without_files([5, 6]))
    shoot("fill", along_x(steady_places(6)))

    stdout = """
      key: the reference, 4 frames as 1-4
        its log outlasts its files, so a drop may be hidden: its 5-6
        gaps: 5-6
      fill: forward at speed 1, 6 frames as 1-6
        outside the shared range: 5-6
      shared range: 1-4
      in every sequence: 1-4

      """
    expect run_command("key fill -t 0.5") == CommandResult { exit_code: 1, stdout }
  })
}

test "an empty file is a dropped frame, and is left where it is" with scenarios {
  in_empty_studio(() => {
    shoot("key", along_x(steady_places(6)))
    shoot("fill", along_x(steady_places(6).reversed()).with_empty_files([2]))

    stdout = """
      key: the reference, 6 frames as 1-6
      fill: backward at speed 1, 5 frames as 1-6
        gaps: 5
        left out, empty: its 2
      shared range: 1-6
      in every sequence: 1-4, 6

      """
    before = contents_of("fill")
    expect run_command("key fill -t 0.5 -o lined") == CommandResult { exit_code: 1, stdout }
    expect contents_of("lined/fill") == [1, 2, 3, 4, 6].map(n => "fill.000{n}.exr: fill at {n}0")
    expect contents_of("fill") == before
  })
}

test "an empty file that had no number is no flaw, and the log doesn't outlast it" with scenarios {
  in_empty_studio(() => {
    shoot("key", along_x(steady_places(6)))
    shoot("fill", along_x(steady_places(8)).with_empty_files([8]))

    stdout = """
      key: the reference, 6 frames as 1-6
      fill: forward at speed 1, 6 frames as 1-6
        left out, empty: its 8
        left out, outside the reference's move: its 7
      shared range: 1-6
      in every sequence: 1-6

      """
    expect run_command("key fill -t 0.5") == CommandResult { stdout }
  })
}

test "an empty file is only listed as empty, in the reference too" with scenarios {
  in_empty_studio(() => {
    shoot("key", along_x(steady_places(10)).with_empty_files([8]))

    // With bytes, frame 3 would be a stray, and frame 6 would be missing from the log.
    var fill = along_x(steady_places(10)).with_empty_files([3, 6]).without_rows([6])
    fill.rows[3] = "30,2,0"
    shoot("fill", fill)

    stdout = """
      key: the reference, 9 frames as 1-10
        gaps: 8
        left out, empty: its 8
      fill: forward at speed 1, 8 frames as 1-10
        gaps: 3, 6
        left out, empty: its 3, 6
      shared range: 1-10
      in every sequence: 1-2, 4-5, 7, 9-10

      """
    expect run_command("key fill -t 0.5") == CommandResult { exit_code: 1, stdout }
  })
}

test "a pass with only empty frames is refused" with scenarios {
  (name, other) = each(("key", "fill"), ("fill", "key"))
  in_empty_studio(() => {
    shoot(other, along_x(steady_places(6)))
    shoot(name, along_x(steady_places(6)).with_empty_files([1, 2, 3, 4, 5, 6]))
    expect run_command("key fill -t 0.5") == failure(2, "{name}: all of its frames are empty")
  })
}

test "an earlier run's sequence that holds an empty file is refused and kept" with scenarios {
  with_two_short_passes(() => {
    _ = run_command("key fill -t 0.5 -o out")
    main_host()
      .run_function(() => io.open_to_write("fill/f3.exr").resize(0) catch e { panic("{e}") })

    before = contents_of("out")
    expect before.has("fill/fill.0102.exr: ")
    refused = run_command("key fill -t 0.5 -o out")
    expect refused.exit_code == 2 and refused.stderr.contains("isn't what this run builds")
    expect contents_of("out") == before
  })
}

test "an empty file's name can still put a pass's frames in doubt" with scenarios {
  (name, doubt) = each(("f01.exr", "have the same number"), ("g5.exr", "different sequences"))
  with_two_short_passes(() => {
    write_file("fill/{name}", "")
    refused = run_command("key fill -t 0.5")
    expect refused.exit_code == 2 and refused.stderr.contains(doubt)
  })
}

// The rig travels just 0.5.
const tiny_move: List<Text> = ["0.0,0,0", "0.1,0,0", "0.2,0,0", "0.3,0,0", "0.4,0,0", "0.5,0,0"]

const stands_still = "key: the reference doesn't move by more than the tolerance"

test "a reference that doesn't move is refused, and nothing is built" with scenarios {
  out = each("", " -o lined")
  unlogged: List<Int> = if each(false, true) { [2, 3, 4, 5, 6] } else { [] }
  in_empty_studio(() => {
    shoot("key", with_log("x,y,z", tiny_move).without_rows(unlogged))
    shoot("fill", with_log("x,y,z", tiny_move.reversed()))

    expect run_command("key fill -t 0.5{out}") == failure(2, stands_still)
    expect main_host().run_function(() => io.exists("lined") catch e { panic("{e}") }) == false
  })
}

test "a reference that moves by a hair more than the tolerance is lined up" with scenarios {
  in_empty_studio(() => {
    shoot("key", with_log("x,y,z", tiny_move))
    shoot("fill", with_log("x,y,z", tiny_move.reversed()))

    stdout = """
      key: the reference, 6 frames as 1-6
      fill: backward at speed 1, 6 frames as 1-6
      shared range: 1-6
      in every sequence: 1-6

      """
    expect run_command("key fill -t 0.499999") == CommandResult { stdout }
  })
}

type Jitter = Int where -2 <= it <= 2
type Wander = List<(Jitter, Jitter, Jitter)> where 1 <= it.size <= 8
type Reach = Int where 0 <= it <= 6

test "a run is refused just when the reference's log stays within reach of its lowest row" (
  places: Wander,
  reach: Reach,
  is_log_reversed: Bool,
) with scenarios {
  (x0, y0, z0) = places[0]
  is_still = places.all(((x, y, z)) => {
    (x - x0).pow(2) + (y - y0).pow(2) + (z - z0).pow(2) <= reach.pow(2)
  })

  var rows = List<(Int, Text)>()
  for frame, (x, y, z) in places { rows.push((frame, "{x},{y},{z}")) }
  if is_log_reversed { rows.reverse() }

  in_empty_studio(() => {
    // Neither the reference's files nor the other pass's move have any say.
    shoot("key", Footage { ..along_x([0], first: places.size - 1), rows: Map.of_pairs(rows) })
    shoot("fill", along_x(steady_places(6)))

    ran = run_command("key fill -t {reach} -o out")
    if is_still { expect ran == failure(2, stands_still) } else { expect ran.exit_code <= 1 }
    expect contents_of("out").is_empty() == is_still
  })
}

// The whole turns that a log adds to its angles, one after another.
type Turns = List<i32> where it.size > 0

// A rig that pans turns half a degree for each unit of x, and a bump tilts it.
type Rig = travels | pans(Turns)

fn Rig.row(self, frame: Frame) -> Text {
  :pans(turns) = self else return "{frame.x},0,{Int(frame.is_bumped)}"
  extra = List.filled_by(2, at => 360 * Int(turns[(frame.number + at).floor_mod(turns.size)]))
  "7,8,9,{F64(frame.x) / 2.0 + F64(extra[0])},{Int(frame.is_bumped) + extra[1]}"
}

fn footage_of(frames: [Frame], rig: Rig = :travels) -> Footage {
  (logged, filed) = (frames.filter(frame => frame.has_row), frames.filter(frame => frame.has_file))
  Footage {
    rows: Map.of(logged, frame => (frame.number, rig.row(frame))),
    pictures: Map.of(filed, frame => (frame.number, "at {frame.x}")),
    columns: if rig is :travels { "x,y,z" } else { "x,y,z,pan,tilt" },
    prefix: "f_",
  }.with_empty_files(filed.filter(frame => frame.is_emptied).map(frame => frame.number))
}

// Returns what follows the label on each line that begins with it.
fn after_label(lines: [Str], label: Str) -> List<Text> {
  lines.filter_map(line => line.strip_prefix(label).map(rest => copy rest))
}

fn listed(lines: [Str], label: Str) -> List<Int> {
  after_label(lines, label).flat_map(list => numbers_in(list))
}

// Returns the indented lines below the pass's own.
fn details_of(name: Str, lines: [Str]) -> [Str] {
  below =
    lines[(lines.find_where(line => line.starts_with("{name}: ")) else panic("no line")) + 1..]
  below[..below.find_where(line => not line.starts_with("  ")) else below.size]
}

const log_outlasts_files = "  its log outlasts its files, so a drop may be hidden: its "
const files_outlast_log = "  its files outlast its log, so they may be out of step: its "

// Reads a pass's fate from its folder and the report. Each link has to show its number's place.
fn observed_fate(name: Str, details: [Str], reference: [Frame]) -> Fate {
  links = contents_of("out/{name}").map(line => {
    number = line.split('.').get(1)?.to_int() else panic("{line} has no number")
    expect line.ends_with(".exr: {name} at {reference[number - reference[0].number].x}")
    number
  })

  between = "  left out, between the reference's frames: "
  Fate {
    past_files: listed(details.first_items(1), log_outlasts_files),
    past_log: listed(details.first_items(1), files_outlast_log),
    links: links.sorted(),
    gaps: listed(details, "  gaps: "),
    strays: after_label(details, "  stray: ")
      .filter_map(line => line.cut(',').0.words().last()?.to_int()),
    empty: listed(details, "  left out, empty: its "),
    unlogged: listed(details, "  left out, not in its log: its "),
    outside: listed(details, "  left out, outside the reference's move: its "),
    skipped_by_reference: listed(details, "{between}its "),
    off_step_count: after_label(details, between)
      .sum(rest => { rest.trim_suffix(" of its frames").to_int() else 0 }),
  }
}

test "the folders, the report and the exit code follow from how the passes were shot" (
  first_frame: i16,
  reference_flaws: Flaws,
  reference_emptied: Spots,
  fill: Shot,
  rim: Shot,
) with scenarios {
  key = shoots.reference_shot(first_frame, reference_flaws, reference_emptied)
  expect_fates([key, fill, rim], :travels)
}

test "so do those of a pan on the spot, whatever whole turns its logs add" (
  first_frame: i16,
  reference_flaws: Flaws,
  reference_emptied: Spots,
  fill: Shot,
  rim: Shot,
  turns: Turns,
) with scenarios {
  key = shoots.reference_shot(first_frame, reference_flaws, reference_emptied)
  expect_fates([key, fill, rim], :pans(turns))
}

fn expect_fates(shots: [Shot], rig: Rig) {
  // Few drawn shoots would be clean, so each is also tried without its flaws.
  is_flawed = each(true, false)
  passes = shots.map(shot => if is_flawed { shot.frames() } else { shot.without_flaws().frames() })

  (names, reference) = (["key", "fill", "rim"], passes[0])
  fates = passes.map(frames => shoots.fate_of(frames, reference))
  numbers = reference.map(frame => frame.number)
  logged = reference.filter(frame => frame.has_row).map(frame => frame.number)
  unlogged = numbers.filter(number => is_amid(number, logged) and not logged.has(number))
  shared = numbers.filter(number => fates.all(fate => is_amid(number, fate.links)))
  complete = numbers.filter(number => fates.all(fate => fate.links.has(number)))
  is_clean = fates.all(fate => fate.is_flawless()) and unlogged.is_empty() and complete.size > 0

  in_empty_studio(() => {
    for index, name in names { shoot(name, footage_of(passes[index], rig)) }
    ran = run_command("key fill rim {if rig is :travels { "-t 0.5" } else { with_angles }} -o out")
    expect (ran.exit_code, ran.stderr) == (if is_clean { 0 } else { 1 }, "")

    lines = ran.stdout.lines()
    expect listed(lines, "gaps in every sequence, not in the reference's log: ") == unlogged
    expect listed(lines, "shared range: ") == shared
    expect listed(lines, "in every sequence: ") == complete
    for index, name in names {
      details = details_of(name, lines)
      expect observed_fate(name, details, reference) == fates[index]
      expect listed(details, "  outside the shared range: ")
        == fates[index].links.filter(number => shared.size > 0 and not shared.has(number))
    }
  })
}

fn is_amid(number: Int, others: [Int]) -> Bool {
  others.any(other => other <= number) and others.any(other => other >= number)
}

test "wherever a camera closes up its file numbers, its pass is warned of and the exit code is 1" (
  first_frame: i16,
  fill: Shot,
  missed: Spots,
) with scenarios {
  culprit = each("key", "fill")
  passes = [("key", shoots.reference_shot(first_frame)), ("fill", fill.without_flaws())]
  in_empty_studio(() => {
    var unused = List<Int>()
    for (name, shot) in passes {
      frames = shot.frames()
      var footage = footage_of(frames)
      if name == culprit {
        lost = missed.map(spot => frames[spot.floor_mod(frames.size)])
        taken = frames.filter(frame => not lost.has(frame))
        footage.pictures = numbered(taken.map(frame => "at {frame.x}"), frames[0].number)
        unused = frames[taken.size..].map(frame => frame.number)
      }

      shoot(name, footage)
    }

    ran = run_command("key fill -t 0.5")
    expect ran.exit_code == if missed.is_empty() { 0 } else { 1 }
    expect listed(details_of(culprit, ran.stdout.lines()).first_items(1), log_outlasts_files)
      == unused
  })
}

test "wherever a log closes up its numbers, its pass is warned of and no cut is passed" (
  first_frame: i16,
  fill: Shot,
  missed: Spots,
  is_card_full: Bool,
) with scenarios {
  culprit = each("key", "fill")
  passes = [("key", shoots.reference_shot(first_frame)), ("fill", fill.without_flaws())]
  in_empty_studio(() => {
    var unlogged = List<Int>()
    for (name, shot) in passes {
      var frames = shot.frames()
      if name == culprit {
        lost = missed.map(spot => frames[spot.floor_mod(frames.size)])
        taken = frames.filter(frame => not lost.has(frame))
        for index, frame in taken { frames[index].x = frame.x }
        for edit frame in frames[taken.size..] {
          frame.has_row = false
          frame.is_emptied = is_card_full
          unlogged.push(frame.number)
        }
      }

      shoot(name, footage_of(frames))
    }

    usual = run_command("key fill -t 0.5")
    expect listed(details_of(culprit, usual.stdout.lines()).first_items(1), files_outlast_log)
      == unlogged

    needed = listed(usual.stdout.lines(), "in every sequence: ").first() else return
    exit_code = if missed.is_empty() { 0 } else { 1 }
    expect usual.exit_code == exit_code
    expect run_command("key fill -t 0.5 --need {needed}").exit_code == exit_code
  })
}

test "a run can be repeated, and can add a pass" with scenarios {
  with_two_short_passes(() => {
    _ = run_command("key fill -t 0.5 -o out")
    expect run_command("key fill -t 0.5 -o out") == CommandResult { stdout: short_passes_report }

    shoot("rim", along_x([0, 20], first: 7))
    expect run_command("key fill rim -t 0.5 -o out").exit_code == 0
    expect contents_of("out")
      == short_passes_links + ["rim/rim.0101.exr: rim at 0", "rim/rim.0103.exr: rim at 20"]
  })
}

// The scenario's `remove_file` knows a file by only one of its names.
fn unlink(path: Path) {
  main_host().run_function(() => io.remove(path) catch e { panic("{e}") })
}

type Change = another_reference | frame_replaced | frame_removed | link_removed | foreign_file

test "an output folder that holds anything else is refused and kept" with scenarios {
  change = each(Change.all)
  with_two_short_passes(() => {
    _ = run_command("key fill -t 0.5 -o out")
    var passes = "key fill"
    match change {
      :another_reference => passes = "fill key"
      :frame_replaced => {
        unlink("fill/f3.exr")
        write_file("fill/f3.exr", "fill at 10")
      }
      :frame_removed => unlink("fill/f3.exr")
      :link_removed => unlink("out/fill/fill.0102.exr")
      :foreign_file => write_file("out/notes.txt", "mine")
    }

    before = contents_of("out")
    refused = run_command("{passes} -t 0.5 -o out")
    expect refused.exit_code == 2 and refused.stderr.contains("isn't what this run builds")
    expect contents_of("out") == before
  })
}

test "a hidden pass's old links aren't taken for a file browser's leftovers" with scenarios {
  with_two_short_passes(() => {
    shoot(".rim", along_x([0, 11, 20]))
    expect run_command("key .rim -t 2 -o out").exit_code == 0

    write_file("out/.rim/.DS_Store", "")
    expect run_command("key .rim -t 2 -o out").exit_code == 0
    expect run_command("key .rim -t 0.5 -o out").exit_code == 2
  })
}

test "a pass can't have the working folder's name" with scenarios {
  with_two_short_passes(() => {
    shoot(".lineup-unfinished", along_x([0, 10, 20]))
    expect run_command("key .lineup-unfinished -t 1 -o out")
      == failure(2, "a pass can't be named .lineup-unfinished")
    expect contents_of("out").is_empty()
  })
}

test "the output can't be in a pass, or a pass in the output" with scenarios {
  with_two_short_passes(() => {
    expect run_command("key fill -t 1 -o fill/out") == failure(2, "fill/out overlaps the pass fill")
    expect run_command("key fill -t 1 -o .") == failure(2, ". overlaps the pass key")
  })
}

test "a pass on another disk builds nothing" with scenarios {
  with_two_short_passes(() => {
    shoot("/tmp/rim", along_x([0, 10, 20]))
    expect run_command("key /tmp/rim -t 1 -o out")
      == failure(3, "can't link /tmp/rim/f1.exr: the two are on different disks")
    expect contents_of("out").is_empty()
  })
}

test "whatever fails, each sequence is whole or missing, and a rerun finishes" with scenarios {
  with_two_short_passes(() => {
    before = contents_of("key") + contents_of("fill")
    first = simulate(() => run_command("key fill -t 0.5 -o out"))

    left = contents_of("out")
    for name in ["key/", "fill/"] {
      found = left.filter(line => line.starts_with(name))
      is_missing = found.is_empty() and first.exit_code != 0
      expect is_missing or found == short_passes_links.filter(line => line.starts_with(name))
    }

    expect run_command("key fill -t 0.5 -o out") == CommandResult { stdout: short_passes_report }
    power_loss()
    expect contents_of("out") == short_passes_links
    expect contents_of("key") + contents_of("fill") == before
  })
}

test "two runs at once act as if one ran after the other" with scenarios {
  second = each("key fill", "fill key")
  with_two_short_passes(() => check_concurrent("key fill -t 1 -o out", "{second} -t 1 -o out"))
}

const with_angles = "--tolerance 0.5 --angle-tolerance 0.1"

test "a frame that's off in angle is a stray, and its line gives those angles" with scenarios {
  in_empty_studio(() => {
    var rows = List.filled_by(12, at => "{10 * at + 10},0,0,0,20,{(352 + 2 * at) % 360}")
    shoot("key", with_log("x,y,z,roll,tilt,pan", rows))
    rows[2] = "30,0.5,0,359.9,20.1,356.1"
    rows[4] = "50,0,0,0,20,359.899999"
    rows[6] = "70,2,0,190,17,4"
    rows[8] = "90,0,1,0,20,8.05"
    rows[10] = "110,0,0,-360,380,732"
    shoot("fill", with_log("x,y,z,roll,tilt,pan", rows))

    stdout = """
      key: the reference, 12 frames as 1-12
      fill: forward at speed 1, 9 frames as 1-12
        gaps: 5-9x2
        stray: f5.exr is 0 from the reference's 5, pan off by 0.100001
        stray: f7.exr is 2 from the reference's 7, tilt off by 3, roll off by 170
        stray: f9.exr is 1 from the reference's 9
      angles compared: pan, tilt, roll
      shared range: 1-12
      in every sequence: 1-4, 6-10x2, 11-12

      """
    expect run_command("key fill {with_angles} -o lined") == CommandResult { exit_code: 1, stdout }
    expect contents_of("lined/fill")
      == [1, 2, 3, 4, 6, 8, 10, 11, 12].map(n => "fill.{n.zero_pad(4)}.exr: fill {n}")
  })
}

test "a reference that turns by no more than the allowance doesn't move" with scenarios {
  in_empty_studio(() => {
    rows = ["0", "359.95", "0.1", "360", "359.9", "-0.05"].map(pan => "0,0,0,{pan}")
    for name in ["key", "fill"] { shoot(name, with_log("x,y,z,pan", rows)) }

    expect run_command("key fill {with_angles} -o lined") == failure(2, stands_still)
    expect main_host().run_function(() => io.exists("lined") catch e { panic("{e}") }) == false
    expect run_command("key fill -t 0.5 --angle-tolerance 0.099999").exit_code == 0
  })
}

test "a log that lacks a compared angle, or has a bad one, is refused and named" with scenarios {
  in_empty_studio(() => {
    rows = steady_places(6).map(x => "{x},0,0,{x / 10},0")
    shoot("key", with_log("x,y,z,pan,roll", rows))
    shoot("fill", with_log("x,y,z,pan,tilt", rows))
    shoot("rim", with_log("x,y,z,pan,roll", rows + ["70,0,0,n/a,0"]))
    shoot("glow", along_x(steady_places(6)))

    expect run_command("key fill {with_angles}")
      == failure(2, "fill/rig.csv: the header has no column named roll")
    expect run_command("{each("key rim", "rim key")} {with_angles}")
      == failure(2, "rim/rig.csv: line 8: pan isn't a number from -10^12 to 10^12")
    expect run_command("glow key {with_angles}")
      == failure(2, "glow/rig.csv: the header has no column named pan, tilt or roll")
  })
}

test "without the option, the angle columns are ignored" with scenarios {
  in_empty_studio(() => {
    shoot("key", with_log("x,y,z,pan,roll", steady_places(6).map(x => "{x},0,0,{x / 10},0")))
    var rows = steady_places(6).map(x => "{x},0,0,{x / 10 + 5}")
    rows[2] = "30,0,0,n/a"
    shoot("fill", with_log("x,y,z,pan", rows))

    stdout = """
      key: the reference, 6 frames as 1-6
      fill: forward at speed 1, 6 frames as 1-6
      shared range: 1-6
      in every sequence: 1-6

      """
    expect run_command("key fill -t 0.5") == CommandResult { stdout }
    expect run_command("fill key -t 0.5").exit_code == 0
  })
}

test "the allowance is from 0 to 180, with up to six places" with scenarios {
  in_empty_studio(() => {
    for name in ["key", "fill"] {
      shoot(name, with_log("x,y,z,pan", steady_places(6).map(x => "{x},0,0,7")))
    }

    for allowance in ["0", "0.000001", "180"] {
      expect run_command("key fill -t 0.5 --angle-tolerance {allowance}").exit_code == 0
    }

    for allowance in ["-0.000001", "180.000001", "0.0000001", "wide", "nan", ""] {
      expect run_command("key fill -t 0.5 --angle-tolerance={allowance}")
        is CommandResult { exit_code: 2, stdout: "", .. }
    }
  })
}

test "a pan on the spot is lined up, whatever whole turns its logs have" with scenarios {
  in_empty_studio(() => {
    for (name, tilt, pans) in [
      ("key", -10, [340, 342, 345, 349, 354, 0, 7, 15, 24, 34][..]),
      ("fill", 350, [34, 24, 15, 7, 0, -6, -11, -15, -18, -20, -21, -22][..]),
      ("glow", -10, [698, 700, 705, 714, 727, 744][..]),
    ] {
      shoot(name, with_log("x,y,z,pan,tilt", pans.map(pan => "100,200,1500,{pan},{tilt}")))
    }

    stdout = """
      key: the reference, 10 frames as 1-10
        outside the shared range: 10
      fill: backward at speed 1, 10 frames as 1-10
        outside the shared range: 10
        left out, outside the reference's move: its 11-12
      glow: forward at speed 2, 5 frames as 1-9
        left out, outside the reference's move: its 1
      angles compared: pan, tilt
      shared range: 1-9
      in every sequence: 1-9x2

      """
    expect run_command("key fill glow {with_angles} -o lined") == CommandResult { stdout }
    expect contents_of("lined/fill")
      == List.filled_by(10, at => "fill.{(at + 1).zero_pad(4)}.exr: fill {10 - at}")
    expect contents_of("lined/glow")
      == [2, 3, 4, 5, 6].map(n => "glow.000{2 * n - 3}.exr: glow {n}")
  })
}

test "a pan shows the direction of a move that goes out and back, in meters" with scenarios {
  in_empty_studio(() => {
    places = ["0", "0.1", "0.25", "0.45", "0.7", "0.45", "0.25", "0.1", "0"]
    shoot("key", with_log("x,y,z,Pan", List.filled_by(9, at => "{places[at]},0,1.5,{5 + 5 * at}")))
    rows = List.filled_by(9, at => "n/a,{45 - 5 * at},{places[at]},0,1.5")
    shoot("fill", with_log("roll,pan,x,y,z", rows))

    stdout = """
      key: the reference, 9 frames as 1-9
      fill: backward at speed 1, 9 frames as 1-9
      angles compared: pan
      shared range: 1-9
      in every sequence: 1-9

      """
    expect run_command("key fill -t 0.0005 --angle-tolerance 0.1") == CommandResult { stdout }
  })
}

test "an uncounted drop is found where only the head is moving" with scenarios {
  in_empty_studio(() => {
    var rows = [10, 20, 30, 40].map(x => "{x},0,0,340")
      + List.filled_by(11, at => "40,0,0,{(343 + 3 * at) % 360}")
      + [50, 60, 70].map(x => "{x},0,0,13")
    shoot("key", with_log("x,y,z,pan", rows))
    _ = rows.remove(8)
    shoot("fill", with_log("x,y,z,pan", rows))

    stdout = """
      key: the reference, 18 frames as 1-18
      fill: forward at speed 1, 17 frames as 1-18
        gaps: 9
      angles compared: pan
      shared range: 1-18
      in every sequence: 1-8, 10-18

      """
    expect run_command("key fill {with_angles}") == CommandResult { exit_code: 1, stdout }
  })
}

test "a pass whose head had slipped is told how close it came" with scenarios {
  in_empty_studio(() => {
    shoot("key", with_log("x,y,z,pan,tilt", steady_places(6).map(x => "{x},0,0,30,0")))
    angles = ["35,0", "31,6", "34.9,0.05", "35,0", "25.1,0", "35,0"]
    rows = List.filled_by(6, at => "{10 * at + 10},0,0,{angles[at]}")
    shoot("fill", with_log("x,y,z,pan,tilt", rows).with_empty_files([6]))

    stdout = """
      key: the reference, 6 frames as 1-6
      fill: no frame matches the reference
        never at the reference's angles: its 3 is closest, to the reference's 3, pan off by 4.9
        left out, empty: its 6
        left out, outside the reference's move: its 1-5
      angles compared: pan, tilt
      shared range: none
      in every sequence: none

      """
    expect run_command("key fill {with_angles}") == CommandResult { exit_code: 1, stdout }
  })
}

test "a slipped head goes by the logs, and not by which rows have files" with scenarios {
  (last_row, told) =
    each(("60,0,0,31", "its 2 is closest, to the reference's 6, pan off by 1"), ("60,0,0,30", ""))

  in_empty_studio(() => {
    shoot("key", with_log("x,y,z,pan", steady_places(6).map(x => "{x},0,0,30")))
    shoot("fill", with_log("x,y,z,pan", ["10,0,0,35", last_row]).without_files([2]))
    shoot("far", with_log("x,y,z,pan", steady_places(6).map(x => "{x},0.500001,0,35")))

    ran = run_command("key fill far {with_angles}")
    expect ran.exit_code == 1 and ran.stdout.count("no frame matches the reference") == 2
    expect after_label(ran.stdout.lines(), "  never at the reference's angles: ").join("") == told
  })
}

// Each pass is shot with every frame, and `glow` at double speed.
fn with_four_quickening_passes(scene: fn()) {
  in_empty_studio(() => {
    for name in ["key", "fill", "rim"] { shoot(name, along_x(quickening_places)) }
    shoot("glow", along_x([6, 24, 50, 84, 126]))
    scene()
  })
}

test "a gap or a stray is still listed, but only fails the run if it's needed" with scenarios {
  with_four_quickening_passes(() => {
    rows = quickening_places.map(x => "{x},{if x == 126 { 2 } else { 0 }},0")
    shoot("fill", with_log("x,y,z", rows))
    remove_file("fill/f2.exr")

    usual = """
      key: the reference, 10 frames as 1-10
      fill: forward at speed 1, 8 frames as 1-10
        gaps: 2, 9
        stray: f9.exr is 2 from the reference's 9
      shared range: 1-10
      in every sequence: 1, 3-8, 10

      """
    expect run_command("key fill --tolerance 0.5 --need 3-8 --out lined")
      == CommandResult { stdout: "{usual}needed frames: all there\n" }
    expect contents_of("lined/fill")
      == [1, 3, 4, 5, 6, 7, 8, 10].map(n => "fill.{n.zero_pad(4)}.exr: fill {n}")
    expect run_command("key fill --tolerance 0.5 --need 3-9")
      == CommandResult { exit_code: 1, stdout: "{usual}needed frames: fill has no 9\n" }
  })
}

test "a pass that began too late for the cut fails the run" with scenarios {
  in_empty_studio(() => {
    shoot("key", along_x(quickening_places))
    shoot("fill", along_x(quickening_places[3..]))

    stdout = """
      key: the reference, 10 frames as 1-10
        outside the shared range: 1-3
      fill: forward at speed 1, 7 frames as 4-10
      shared range: 4-10
      in every sequence: 4-10
      needed frames: fill has no 2

      """
    expect run_command("key fill -t 0.5 --need 2-8") == CommandResult { exit_code: 1, stdout }
  })
}

test "a cut of every second number can use a pass at double speed" with scenarios {
  with_four_quickening_passes(() => {
    remove_file("fill/f4.exr")

    stdout = """
      key: the reference, 10 frames as 1-10
        outside the shared range: 10
      fill: forward at speed 1, 9 frames as 1-10
        gaps: 4
        outside the shared range: 10
      glow: forward at speed 2, 5 frames as 1-9
      shared range: 1-9
      in every sequence: 1-9x2
      needed frames: all there

      """
    expect run_command("key fill glow -t 0.5 --need {each("1-10x2", "1-9x2")}")
      == CommandResult { stdout }
  })
}

test "the lowest lacking number is told, with the first pass that lacks it" with scenarios {
  with_four_quickening_passes(() => {
    remove_file("rim/f6.exr")
    remove_file("fill/f4.exr")

    stdout = """
      key: the reference, 10 frames as 1-10
        outside the shared range: 10
      rim: forward at speed 1, 9 frames as 1-10
        gaps: 6
        outside the shared range: 10
      glow: forward at speed 2, 5 frames as 1-9
      fill: forward at speed 1, 9 frames as 1-10
        gaps: 4
        outside the shared range: 10
      shared range: 1-9
      in every sequence: 1-9x2
      needed frames: glow has no 4

      """
    expect run_command("key rim glow fill -t 0.5 --need 3-7")
      == CommandResult { exit_code: 1, stdout }
  })
}

test "the needed numbers can be negative" with scenarios {
  in_empty_studio(() => {
    shoot("key", Footage { ..along_x(quickening_places, first: -3), prefix: "key." })
    shoot("fill", along_x(quickening_places.reversed()).without_files([2]))

    stdout = """
      key: the reference, 10 frames as -3-6
      fill: backward at speed 1, 9 frames as -3-6
        gaps: 5
      shared range: -3-6
      in every sequence: -3-4, 6
      needed frames: all there

      """
    expect run_command("key fill -t 0.5 --need {each("-2-3", "-3--1", "-3")}")
      == CommandResult { stdout }
  })
}

test "the reference lacks the numbers beyond its end" with scenarios {
  with_four_quickening_passes(() => {
    stdout = """
      key: the reference, 10 frames as 1-10
      fill: forward at speed 1, 10 frames as 1-10
      shared range: 1-10
      in every sequence: 1-10
      needed frames: key has no 11

      """
    expect run_command("key fill -t 0.5 --need 8-999999999999999")
      == CommandResult { exit_code: 1, stdout }
  })
}

test "a range that isn't one rising run is refused, and nothing is built" with scenarios {
  with_four_quickening_passes(() => {
    for range in ["8-3", "1-9x0", "1,3", "1-1000000000000000", "''", "3 --need 4", "3 --need=4"] {
      refused = run_command("key fill -t 0.5 -o lined --need {range}")
      expect refused.exit_code == 2 and refused.stdout == "" and refused.stderr.contains("--need")
    }

    expect contents_of("lined").is_empty()
  })
}

test "a log that outlasts its files fails the run, though no needed number lacks" with scenarios {
  (culprit, other) = each(("key", "fill"), ("fill", "key"))
  in_empty_studio(() => {
    // The camera missed its second frame and closed up its numbers, so 3-8 show the wrong places.
    closed_up = along_x(quickening_places.filter(x => x != quickening_places[1]))
    shoot(culprit, Footage { ..along_x(quickening_places), pictures: closed_up.pictures })
    shoot(other, along_x(quickening_places))

    ran = run_command("key fill -t 0.5 --need 3-8")
    expect ran.exit_code == 1 and ran.stdout.ends_with("\nneeded frames: all there\n")
    expect listed(details_of(culprit, ran.stdout.lines()), log_outlasts_files) == [10]
  })
}

test "exit codes 2 and 3 don't depend on the needed numbers" with scenarios {
  need = each("--need 1-3", "--need 99")
  with_four_quickening_passes(() => {
    shoot("/tmp/far", along_x(quickening_places))
    expect run_command("key fill -t 200 {need}") == failure(2, stands_still)
    expect run_command("key /tmp/far -t 1 -o out {need}")
      == failure(3, "can't link /tmp/far/f1.exr: the two are on different disks")
  })
}

type CutStart = Int where -2 <= it <= 42
type CutLength = Int where 0 <= it <= 12
type CutStep = Int where 1 <= it <= 4

test "--need goes by how the passes were shot, and changes no link and no other line" (
  first_frame: i16,
  reference_flaws: Flaws,
  reference_emptied: Spots,
  fill: Shot,
  rim: Shot,
  cut: (CutStart, CutLength, CutStep),
) with scenarios {
  key = shoots.reference_shot(first_frame, reference_flaws, reference_emptied)
  (names, passes) = (["key", "fill", "rim"], [key, fill, rim].map(shot => shot.frames()))
  fates = passes.map(frames => shoots.fate_of(frames, passes[0]))

  // Few drawn cuts would be all there, so each is also tried as a single frame.
  (first, length, step) = (first_frame + cut.0, each(cut.1, 0), cut.2)
  var lacks = List<Text>()
  for number in first..=first + length by step {
    for index, name in names {
      if not fates[index].links.has(number) { lacks.push("{name} has no {number}") }
    }
  }

  is_good = lacks.is_empty() and fates.all(fate => (fate.past_files + fate.past_log).is_empty())
  in_empty_studio(() => {
    for index, name in names { shoot(name, footage_of(passes[index])) }
    usual = run_command("key fill rim -t 0.5 -o usual")
    expect run_command("key fill rim -t 0.5 -o cut --need {first}-{first + length}x{step}")
      == CommandResult {
        exit_code: if is_good { 0 } else { 1 },
        stdout: "{usual.stdout}needed frames: {lacks.first() else "all there"}\n",
      }

    expect contents_of("cut") == contents_of("usual")
  })
}

test "a log that counts from 0 beside files that count from 1 fails the run" with scenarios {
  in_empty_studio(() => {
    places = steady_places(10)
    shoot("key", along_x(places))
    shoot("fill", Footage { ..along_x(places), rows: along_x(places, first: 0).rows })

    stdout = """
      key: the reference, 10 frames as 1-10
        outside the shared range: 1
      fill: forward at speed 1, 9 frames as 2-10
        its files outlast its log, so they may be out of step: its 10
        gaps: 1
        left out, not in its log: its 10
      shared range: 2-10
      in every sequence: 2-10
      needed frames: all there

      """
    expect run_command("key fill -t 0.5 --need 3-8") == CommandResult { exit_code: 1, stdout }
  })
}

test "an empty file outlasts a log too, and a file past the log leaves no gap" with scenarios {
  in_empty_studio(() => {
    shoot("key", along_x(steady_places(6)).with_empty_files([7]))
    shoot("fill", along_x(steady_places(6)).without_rows([6]))

    stdout = """
      key: the reference, 6 frames as 1-6
        its files outlast its log, so they may be out of step: its 7
        outside the shared range: 6
        left out, empty: its 7
      fill: forward at speed 1, 5 frames as 1-5
        its files outlast its log, so they may be out of step: its 6
        left out, not in its log: its 6
      shared range: 1-5
      in every sequence: 1-5

      """
    expect run_command("key fill -t 0.5") == CommandResult { exit_code: 1, stdout }
  })
}

test "files below a log's lowest row, or amid its rows, don't outlast it" with scenarios {
  in_empty_studio(() => {
    shoot("key", along_x(steady_places(10)))
    shoot("fill", along_x(steady_places(10)).without_rows([1, 9]))

    stdout = """
      key: the reference, 10 frames as 1-10
        outside the shared range: 1
      fill: forward at speed 1, 8 frames as 2-10
        gaps: 9
        left out, not in its log: its 1, 9
      shared range: 2-10
      in every sequence: 2-8, 10
      needed frames: all there

      """
    expect run_command("key fill -t 0.5 --need 3-8") == CommandResult { stdout }
  })
}

// Returns the whole numbers from `first` to `last`, but for the dropped ones.
fn span_of(first: Int, last: Int, dropped: [Int] = []) -> List<Int> {
  List.filled_by(last - first + 1, at => first + at).filter(x => not dropped.has(x))
}

test "the reference's uncounted drop doesn't reverse a move that comes back faster" with scenarios {
  way_back = span_of(0, 29).reversed().map(x => 2 * x)
  in_empty_studio(() => {
    shoot("key", along_x(span_of(0, 60, dropped: [44]) + way_back))
    shoot("fill", along_x(span_of(0, 60) + way_back))

    stdout = """
      key: the reference, 90 frames as 1-90
      fill: forward at speed 1, 90 frames as 1-90
        left out, between the reference's frames: its 45
      shared range: 1-90
      in every sequence: 1-90
      needed frames: all there

      """
    expect run_command("key fill -t 0.1 --need 65-85") == CommandResult { stdout }
  })
}

test "a pass's uncounted drop doesn't reverse a move that comes back slower" with scenarios {
  crawl = span_of(0, 120).map(x => 2 * x) + span_of(0, 239).reversed()
  in_empty_studio(() => {
    shoot("key", along_x(List.filled_by(181, at => crawl[2 * at])))
    shoot("fill", along_x(crawl[..146] + crawl[147..]))

    expect run_command("key fill -t 0.4").stdout
      .contains("fill: forward at speed 1/2, 180 frames as 1-181\n  gaps: 74\n")
  })
}

// The rig rests for 100 frames, and sways in z as it settles.
fn swaying_rows(size: F64) -> List<Text> {
  rest = span_of(1, 100).map(n => "50,0,{(size * 0.95.powi(n) * F64(n).sin()).to_fixed(3)}")
  span_of(1, 50).map(x => "{x},0,0") + rest + span_of(51, 70).map(x => "{x},0,0")
}

test "a rig that sways in a rest keeps every frame's number" with scenarios {
  in_empty_studio(() => {
    shoot("key", with_log("x,y,z", swaying_rows(0.2)))
    shoot("fill", with_log("x,y,z", swaying_rows(0.05)))

    stdout = """
      key: the reference, 170 frames as 1-170
      fill: forward at speed 1, 170 frames as 1-170
      shared range: 1-170
      in every sequence: 1-170

      """
    expect run_command("key fill -t 0.5 -o out") == CommandResult { stdout }
    expect contents_of("out/fill") == span_of(1, 170).map(n => "fill.{n.zero_pad(4)}.exr: fill {n}")
  })
}

// Each frame of `fill` has to be linked at the number that it was shot at.
fn expect_linked_in_place(shot_at: [Int], strays: [Int] = []) {
  links = span_of(1, shot_at.size).filter(frame => not strays.has(shot_at[frame - 1]))
  expect contents_of("out/fill")
    == links.map(frame => "fill.{shot_at[frame - 1].zero_pad(4)}.exr: fill {frame}")
}

test "two uncounted drops in a short pass each leave a gap" with scenarios {
  shot_at = span_of(1, 36, dropped: [12, 25])
  in_empty_studio(() => {
    shoot("key", along_x(span_of(1, 36)))
    shoot("fill", with_log("x,y,z", shot_at.map(x => "{x},0,0")))

    stdout = """
      key: the reference, 36 frames as 1-36
      fill: forward at speed 1, 34 frames as 1-36
        gaps: 12, 25
      shared range: 1-36
      in every sequence: 1-11, 13-24, 26-36

      """
    expect run_command("key fill -t 1.5 -o out") == CommandResult { exit_code: 1, stdout }
    expect_linked_in_place(shot_at)
  })
}

test "a knock doesn't hide an uncounted drop near it" with scenarios {
  (shot_at, knocked) = (span_of(1, 100, dropped: [70]), span_of(60, 63))
  in_empty_studio(() => {
    shoot("key", along_x(span_of(1, 100)))
    shoot("fill", with_log("x,y,z", shot_at.map(x => "{x},0,{if knocked.has(x) { 5 } else { 0 }}")))

    stdout = """
      key: the reference, 100 frames as 1-100
      fill: forward at speed 1, 95 frames as 1-100
        gaps: 60-63, 70
        stray: f60.exr is 5 from the reference's 60
        stray: f61.exr is 5 from the reference's 61
        stray: f62.exr is 5 from the reference's 62
        stray: f63.exr is 5 from the reference's 63
      shared range: 1-100
      in every sequence: 1-59, 64-69, 71-100
      needed frames: fill has no 70

      """
    expect run_command("key fill -t 1.5 --need 65-90 -o out")
      == CommandResult { exit_code: 1, stdout }
    expect_linked_in_place(shot_at, strays: knocked)
  })
}

test "an uncounted drop doesn't put a steady three-turn pan a whole turn out" with scenarios {
  shot_at = span_of(1, 73, dropped: [30])
  in_empty_studio(() => {
    shoot("key", with_log("x,y,z,pan", span_of(1, 73).map(n => "0,0,0,{15 * (n - 1)}")))
    shoot("fill", with_log("x,y,z,pan", shot_at.map(n => "0,0,0,{15 * (n - 1)}")))

    stdout = """
      key: the reference, 73 frames as 1-73
      fill: forward at speed 1, 72 frames as 1-73
        gaps: 30
      angles compared: pan
      shared range: 1-73
      in every sequence: 1-29, 31-73

      """
    expect run_command("key fill {with_angles} -o out") == CommandResult { exit_code: 1, stdout }
    expect_linked_in_place(shot_at)
  })
}
