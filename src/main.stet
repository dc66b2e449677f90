// The command: reads the passes, lines them up, builds their sequences and prints the report.
import cli
import file_details
import io
import system
import ./aim { Allowance }
import ./geometry { Tolerance }
import ./lineup { Lineup }
import ./output
import ./pass { Pass }
import ./pass_folder { BadInput }
import ./report
import ./rig_log { Angles }
import ./runs { Run }

// No file is written or replaced, and only `output.build` removes anything.
claim never uses files except [
  files.read,
  file_details.make_hard_link,
  io.lock,
  io.make_folders,
  io.remove_tree,
  io.rename_new,
  io.sync,
]

claim never uses io.remove_tree except [output.build]
claim never uses io.rename_new except [output.add_sequences]
claim never uses file_details.make_hard_link except [output.make_links]

// Renumbers the frames of repeated camera moves, so that equal numbers show the same position.
data Options {
  reference: cli.File,   // the folder of the pass whose numbers the others take
  passes: Folders,       // the folders of the other passes
  tolerance: Tolerance,  // how far from the reference a frame may be, in the logs' unit
  // compare pan, tilt and roll too, and allow each to be off by this much
  angle_tolerance: Allowance?,
  need: Run?,      // check just for these numbers of the reference's, such as 3-8 or 1-9x2
  out: cli.File?,  // build the sequences in this folder, and don't just report
  // the name of the log in each folder, with the columns frame, x, y and z
  log: LogName = "rig.csv",
  extension: Text?,  // take only files with this extension for frames
}

type Folders = List<cli.File> where it.size > 0
type LogName = Text where it != "" and not it.has('/'), "has to be a file's name, with no folder"

Options is cli.Cli {
  reference as "REFERENCE",
  passes as "PASS",
  tolerance as "-t --tolerance DISTANCE",
  angle_tolerance as "--angle-tolerance DEGREES",
  need as "--need RANGE",
  out as "-o --out FOLDER",
  log as "--log NAME",
  extension as "--extension EXT"
}

table Outcome | exit_code: u8 {
  clean       | 0
  flawed      | 1
  bad_input   | 2
  not_written | 3
}

fn read_passes(folders: [Path], options: Options) -> List<Pass> {
  var passes = List<Pass>()
  for folder in folders {
    pass = pass_folder.read(folder, options.log, options.extension, angles_to_read(passes, options))
    if passes.any(other => other.name == pass.name) {
      fail BadInput { message: "two passes are named {pass.name}" }
    }

    passes.push(pass)
  }

  passes
}

// The reference is read first, and its log decides which angles are compared.
fn angles_to_read(earlier: [Pass], options: Options) -> Angles {
  if options.angle_tolerance is none { return :just([]) }
  if earlier.first() is some(reference) { :just(reference.track.axes) } else { :all_logged }
}

// A repeated option takes its last value, so the first range's frames would go unchecked.
fn repeats_need(options: Options) -> Bool {
  options.need is not none and Env.args().count(arg => arg.cut('=').0 == "--need") > 1
}

fn complain(outcome: Outcome, message: Str) -> u8 {
  io.report(outcome.exit_code, "lineup: {system.unquoted_line(message)}")
}

fn main() -> u8 {
  // Once the passes have been judged, the exit code is the verdict.
  claim every Lineup.is_clean(_) returned is_clean {
    result == if is_clean { 0 } else { 1 }
  }

  claim every Lineup.is_fit_for(_, _) returned is_fit {
    result == if is_fit { 0 } else { 1 }
  }

  // With --need, the verdict is on the needed numbers, and without it on the whole move.
  claim if result <= 1 {
    after cli.read<Options>(_, _, _, _, _) returned options {
      if options.need is some(needed) {
        any Lineup.is_fit_for(_, judged) returned _ { judged == needed }
      } else {
        Lineup.is_clean called
      }
    }
  }

  // The exit code is never 0 if a sequence lacks a needed number.
  claim if result == 0 {
    every cli.read<Options>(_, _, _, _, _) returned options {
      every Lineup.new(_, _, _, _) returned built {
        if options.need is some(needed) { built.has_all(needed) }
      }
    }
  }

  // Only --help exits with 0 if the reference doesn't move, or if a pass's log and files end at
  // different numbers.
  claim if result == 0 {
    after cli.read<Options>(_, _, _, _, _) returned options {
      any read_passes(_, _) returned passes {
        passes.size > 0
          and passes[0].track.moves_beyond(options.tolerance, options.angle_tolerance)
          and every pass in passes { pass.ends_together() }
      }
    }
  }

  claim if Lineup.new failed _ { result == 2 and output.build never called }

  options = cli.read<Options>("lineup") catch e { return cli.report(e) }
  if repeats_need(options) { return complain(:bad_input, "--need was given twice") }

  folders = ([options.reference] + options.passes).map(folder => folder.path())
  passes = read_passes(folders, options) catch e { return complain(:bad_input, e.message) }
  result = Lineup(
    passes[0],
    passes[1..],
    options.tolerance,
    options.angle_tolerance,
  ) catch lineup.StillReference(_) {
    message = "{passes[0].name}: the reference doesn't move by more than the tolerance"
    return complain(:bad_input, message)
  }

  // The verdict is on the members, so this carries it back to the passes that were read.
  prove result.members.size == passes.size
    and every at, pass in passes { result.members[at].pass == pass }

  if options.out is some(out) {
    output.build(result, folders, out.path()) catch e {
      return match e {
        output.Refusal(refusal) => complain(:bad_input, refusal.message)
        output.NotLinked { cause } => complain(:not_written, "can't link {cause.unquoted()}")
        io.Error(error) => complain(:not_written, error.unquoted())
      }
    }
  }

  last_line = options.need.map(needed => report.needed_line(result, needed)) else ""
  io.with_stdout(print => print(report.text(result) + last_line)) catch e {
    return complain(:not_written, "the report is incomplete: {e.unquoted()}")
  }

  is_good = if options.need is some(needed) { result.is_fit_for(needed) } else { result.is_clean() }
  if is_good { Outcome.clean.exit_code } else { Outcome.flawed.exit_code }
}
