// Reads a rig's log: a CSV file whose header names the columns frame, x, y and z, and may
// name pan, tilt and roll.
import csv
import ./aim { Aim, Angle, Axis }
import ./geometry { Coordinate, Position }
import ./track { FrameNumber, RepeatedFrame, Sample, Track }

// Which angles to read. Any other column is ignored, whatever it holds.
pub type Angles =
  | all_logged  // of which there has to be one
  | just(List<Axis>)

pub type Problem =
  | malformed(csv.ParseError)
  | missing_column(Text)
  | no_angles
  | bad_cell(line: Int, column: Text)
  | repeated_frame(FrameNumber)
  | no_rows

pub fn Problem.message(self) -> Text {
  match self {
    :malformed(error) => "{error}"
    :missing_column(column) => "the header has no column named {column}"
    :no_angles => "the header has no column named pan, tilt or roll"
    :bad_cell(line, "frame") => "line {line}: frame isn't a whole number of up to 15 digits"
    :bad_cell(line, column) => "line {line}: {column} isn't a number from -10^12 to 10^12"
    :repeated_frame(frame) => "frame {frame} is logged twice"
    :no_rows => "no frame is logged"
  }
}

pub fn parse(text: Str, angles: Angles = :just([])) -> Track {
  (samples, axes) = read_samples(text, angles) catch csv.ParseError(error) {
    fail Problem.malformed(error)
  }

  if samples.is_empty() { fail Problem.no_rows }

  Track(samples, axes) catch RepeatedFrame { frame } { fail Problem.repeated_frame(frame) }
}

fn read_samples(text: Str, angles: Angles) -> (List<Sample>, List<Axis>) {
  var rows = csv.named_reader(text, ','), samples = List<Sample>()
  rows.rename_columns(name => name.trim().lower_ascii())
  axes = axes_in(rows, angles)
  while rows.next() {
    frame = frame_in(rows)
    position = Position {
      x: coordinate_in(rows, "x"),
      y: coordinate_in(rows, "y"),
      z: coordinate_in(rows, "z"),
    }

    samples.push(Sample { frame, position, aim: aim_in(rows, axes) })
  }

  (samples, axes)
}

fn axes_in(rows: csv.Reader, angles: Angles) -> List<Axis> {
  if angles is :just(axes) { return axes }

  logged = Axis.all.filter(axis => rows.names.has(axis.name))
  if logged.is_empty() { fail Problem.no_angles }
  logged
}

fn frame_in(rows: csv.Reader) -> FrameNumber {
  if cell_in(rows, "frame").to_int() is some(number) and FrameNumber.of(number) is some(frame) {
    return frame
  }

  fail Problem.bad_cell(rows.line, "frame")
}

fn coordinate_in(rows: csv.Reader, column: Str) -> Coordinate {
  geometry.parse_coordinate(cell_in(rows, column)) else fail Problem.bad_cell(rows.line, column)
}

fn aim_in(rows: csv.Reader, axes: [Axis]) -> Aim {
  Aim {
    pan: angle_in(rows, :pan, axes),
    tilt: angle_in(rows, :tilt, axes),
    roll: angle_in(rows, :roll, axes),
  }
}

fn angle_in(rows: csv.Reader, axis: Axis, axes: [Axis]) -> Angle {
  if not axes.has(axis) { return 0 }
  aim.parse_angle(cell_in(rows, axis.name)) else fail Problem.bad_cell(rows.line, axis.name)
}

fn cell_in(rows: csv.Reader, column: Str) -> Text {
  cell = rows.get(column) else fail Problem.missing_column(column)
  cell.trim()
}
