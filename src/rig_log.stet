// Reads a rig's log: a CSV file whose header names the columns frame, x, y and z.
import csv
import ./geometry { Coordinate, Position }
import ./track { FrameNumber, RepeatedFrame, Sample, Track }

pub type Problem =
  | malformed(csv.ParseError)
  | missing_column(Text)
  | bad_cell(line: Int, column: Text)
  | repeated_frame(FrameNumber)
  | no_rows

pub fn Problem.message(self) -> Text {
  match self {
    :malformed(error) => "{error}"
    :missing_column(column) => "the header has no column named {column}"
    :bad_cell(line, "frame") => "line {line}: frame isn't a whole number of up to 15 digits"
    :bad_cell(line, column) => "line {line}: {column} isn't a number from -10^12 to 10^12"
    :repeated_frame(frame) => "frame {frame} is logged twice"
    :no_rows => "no frame is logged"
  }
}

pub fn parse(text: Str) -> Track {
  samples = read_samples(text) catch csv.ParseError(error) { fail Problem.malformed(error) }
  if samples.is_empty() { fail Problem.no_rows }

  Track(samples) catch RepeatedFrame { frame } { fail Problem.repeated_frame(frame) }
}

fn read_samples(text: Str) -> List<Sample> {
  var rows = csv.named_reader(text, ','), samples = List<Sample>()
  rows.rename_columns(name => name.trim().lower_ascii())
  while rows.next() {
    frame = frame_in(rows)
    position = Position { x: axis_in(rows, "x"), y: axis_in(rows, "y"), z: axis_in(rows, "z") }
    samples.push(Sample { frame, position })
  }

  samples
}

fn frame_in(rows: csv.Reader) -> FrameNumber {
  if cell_in(rows, "frame").to_int() is some(number) and FrameNumber.of(number) is some(frame) {
    return frame
  }

  fail Problem.bad_cell(rows.line, "frame")
}

fn axis_in(rows: csv.Reader, column: Str) -> Coordinate {
  geometry.parse_coordinate(cell_in(rows, column)) else fail Problem.bad_cell(rows.line, column)
}

fn cell_in(rows: csv.Reader, column: Str) -> Text {
  cell = rows.get(column) else fail Problem.missing_column(column)
  cell.trim()
}
