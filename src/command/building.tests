// Tests of the sequences that `--out` builds, and of what it leaves alone.
import io
import server/scenarios {
  CommandResult, check_concurrent, main_host, power_loss, remove_file, run_command, write_file,
}
import ../main { in_empty_studio, short_passes_report, with_two_short_passes }
import ./footage { Footage, along_x, shoot }
import ./results { contents_of, failure }

const short_passes_links: List<Text> = [
  "fill/fill.0101.exr: fill at 0",
  "fill/fill.0102.exr: fill at 10",
  "fill/fill.0103.exr: fill at 20",
  "key/key.0101.exr: key at 0",
  "key/key.0102.exr: key at 10",
  "key/key.0103.exr: key at 20",
]

test "equal numbers show the same position, and the passes are left as they were" with scenarios {
  with_two_short_passes(() => {
    before = contents_of("key") + contents_of("fill")
    expect run_command("key fill -t 0.5 -o out") == CommandResult { stdout: short_passes_report }
    expect contents_of("out") == short_passes_links
    expect contents_of("key") + contents_of("fill") == before
  })
}

const paddings: List<(Int, Text)> = [
  (-1, "-001 0000 0001"),
  (9997, "9997 9998 9999"),
  (9998, "09998 09999 10000"),
  (-10001, "-10001 -10000 -9999"),
  (999_999_999_999_997, "999999999999997 999999999999998 999999999999999"),
]

test "a link's number keeps its sign, and is as wide as the reference's last" with scenarios {
  (first, numbers) = each(paddings)
  in_empty_studio(() => {
    shoot("key", Footage { ..along_x([0, 10, 20], first), prefix: "" })
    shoot("fill", along_x([20, 10, 0]))
    expect run_command("key fill -t 0.5 -o out").exit_code == 0

    var expected = List<Text>()
    for name in ["fill", "key"] {
      for index, number in numbers.words().list() {
        expected.push("{name}/{name}.{number}.exr: {name} at {10 * index}")
      }
    }

    expect contents_of("out") == expected.sorted()
  })
}

test "a dropped frame or a stray has no link" with scenarios {
  with_two_short_passes(() => {
    if each(true, false) {
      remove_file("fill/f3.exr")
    } else {
      shoot("fill", along_x([30, 20, 11, 0]))
    }

    expect run_command("key fill -t 0.5 -o out").exit_code == 1
    expect contents_of("out") == short_passes_links.filter(line => not line.contains("fill.0102"))
  })
}

test "a run can be repeated, and can add a pass" with scenarios {
  with_two_short_passes(() => {
    _ = run_command("key fill -t 0.5 -o out")
    expect run_command("key fill -t 0.5 -o out") == CommandResult { stdout: short_passes_report }

    shoot("rim", along_x([0, 20], first: 7))
    expect run_command("key fill rim -t 0.5 -o out").exit_code == 0
    expect contents_of("out")
      == short_passes_links + ["rim/rim.0101.exr: rim at 0", "rim/rim.0103.exr: rim at 20"]
  })
}

test "a pass can be added to an out-and-back move, but its reference can't be changed"
    with scenarios {
  in_empty_studio(() => {
    places: List<Int> = [6, 14, 24, 36, 50, 66, 50, 36, 24, 14, 6]
    for name in ["key", "fill"] { shoot(name, along_x(places)) }
    shoot("glow", along_x([6, 24, 50, 50, 24, 6]))
    shoot("rim", along_x([0] + places))

    of_two = """
      key: the reference, 11 frames as 1-11
      fill: forward at speed 1, 11 frames as 1-11
      shared range: 1-11
      in every sequence: 1-11

      """
    expect run_command("key fill --tolerance 0.5 --out lined") == CommandResult { stdout: of_two }

    of_three = """
      key: the reference, 11 frames as 1-11
      fill: forward at speed 1, 11 frames as 1-11
      glow: forward at speed 2, 6 frames as 1-11
      shared range: 1-11
      in every sequence: 1-11x2

      """
    expect run_command("key fill glow --tolerance 0.5 --out lined")
      == CommandResult { stdout: of_three }

    var links = List<Text>()
    for (name, step) in [("fill", 1), ("glow", 2), ("key", 1)] {
      for number in 1..=11 by step {
        links.push("{name}/{name}.{number.zero_pad(4)}.exr: {name} at {places[number - 1]}")
      }
    }

    expect contents_of("lined") == links

    refused = run_command("rim key fill glow --tolerance 0.5 --out lined")
    expect refused.exit_code == 2 and refused.stdout == "" and refused.stderr.contains("builds")
    expect contents_of("lined") == links
  })
}

// The scenario's `remove_file` knows a file by only one of its names.
fn unlink(path: Path) {
  main_host().run_function(() => io.remove(path) catch e { panic("{e}") })
}

type Change = another_reference | frame_replaced | frame_removed | link_removed | foreign_file

test "an output folder that holds anything else is refused and kept" with scenarios {
  change = each(Change.all)
  with_two_short_passes(() => {
    _ = run_command("key fill -t 0.5 -o out")
    var passes = "key fill"
    match change {
      :another_reference => passes = "fill key"
      :frame_replaced => {
        unlink("fill/f3.exr")
        write_file("fill/f3.exr", "fill at 10")
      }
      :frame_removed => unlink("fill/f3.exr")
      :link_removed => unlink("out/fill/fill.0102.exr")
      :foreign_file => write_file("out/notes.txt", "mine")
    }

    before = contents_of("out")
    refused = run_command("{passes} -t 0.5 -o out")
    expect refused.exit_code == 2 and refused.stderr.contains("isn't what this run builds")
    expect contents_of("out") == before
  })
}

test "a hidden pass's old links aren't taken for a file browser's leftovers" with scenarios {
  with_two_short_passes(() => {
    shoot(".rim", along_x([0, 11, 20]))
    expect run_command("key .rim -t 2 -o out").exit_code == 0

    write_file("out/.rim/.DS_Store", "")
    expect run_command("key .rim -t 2 -o out").exit_code == 0
    expect run_command("key .rim -t 0.5 -o out").exit_code == 2
  })
}

test "a pass can't have the working folder's name" with scenarios {
  with_two_short_passes(() => {
    shoot(".lineup-unfinished", along_x([0, 10, 20]))
    expect run_command("key .lineup-unfinished -t 1 -o out")
      == failure(2, "a pass can't be named .lineup-unfinished")
    expect contents_of("out").is_empty()
  })
}

test "the output can't be in a pass, or a pass in the output" with scenarios {
  with_two_short_passes(() => {
    expect run_command("key fill -t 1 -o fill/out") == failure(2, "fill/out overlaps the pass fill")
    expect run_command("key fill -t 1 -o .") == failure(2, ". overlaps the pass key")
  })
}

test "a pass on another disk builds nothing" with scenarios {
  with_two_short_passes(() => {
    shoot("/tmp/rim", along_x([0, 10, 20]))
    expect run_command("key /tmp/rim -t 1 -o out")
      == failure(3, "can't link /tmp/rim/f1.exr: the two are on different disks")
    expect contents_of("out").is_empty()
  })
}

test "whatever fails, each sequence is whole or missing, and a rerun finishes" with scenarios {
  with_two_short_passes(() => {
    before = contents_of("key") + contents_of("fill")
    first = simulate(() => run_command("key fill -t 0.5 -o out"))

    left = contents_of("out")
    for name in ["key/", "fill/"] {
      found = left.filter(line => line.starts_with(name))
      is_missing = found.is_empty() and first.exit_code != 0
      expect is_missing or found == short_passes_links.filter(line => line.starts_with(name))
    }

    expect run_command("key fill -t 0.5 -o out") == CommandResult { stdout: short_passes_report }
    power_loss()
    expect contents_of("out") == short_passes_links
    expect contents_of("key") + contents_of("fill") == before
  })
}

test "two runs at once act as if one ran after the other" with scenarios {
  second = each("key fill", "fill key")
  with_two_short_passes(() => check_concurrent("key fill -t 1 -o out", "{second} -t 1 -o out"))
}
