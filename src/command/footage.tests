// What a pass's folder holds. A test describes that, flaws and all, and then `shoot` writes it.
import server/scenarios { write_file }

// Both maps go by frame number, and the log lists its rows in their map's order.
pub data Footage {
  rows: Map<Int, Text>,      // the cells after the frame's number
  pictures: Map<Int, Text>,  // what each file shows, or "" if it's empty
  columns: Text = "x,y,z",
  prefix: Text = "f",  // what comes before the number in a file's name
}

// Each file that isn't empty holds its pass's name and its picture, as in "key at 10".
pub fn shoot(name: Str, footage: Footage) {
  write_file("{name}/rig.csv", footage.log())
  for frame, picture in footage.pictures {
    contents = if picture == "" { "" } else { "{name} {picture}" }
    write_file("{name}/{footage.prefix}{frame}.exr", contents)
  }
}

pub fn Footage.log(self) -> Text {
  "frame,{@columns}\n" + @rows.map((frame, row) => "{frame},{row}\n").join("")
}

// Returns a pass whose frames count from `first`. Each picture is its place, as in "at 10".
pub fn along_x(places: [Int], first: Int = 1) -> Footage {
  Footage {
    rows: numbered(places.map(x => "{x},0,0"), first),
    pictures: numbered(places.map(x => "at {x}"), first),
  }
}

// Returns a pass whose frames count from 1. Each picture is its frame's number.
pub fn with_log(columns: Str, rows: [Text]) -> Footage {
  pictures = List.filled_by(rows.size, at => "{at + 1}")
  Footage { rows: numbered(rows, 1), pictures: numbered(pictures, 1), columns }
}

pub fn numbered(items: [Text], first: Int) -> Map<Int, Text> {
  Map.of_pairs(List.filled_by(items.size, at => (first + at, items[at])))
}

pub fn Footage.without_rows(take self, frames: [Int]) -> Footage {
  @rows.retain((frame, _) => not frames.has(frame))
  self
}

pub fn Footage.without_files(take self, frames: [Int]) -> Footage {
  @pictures.retain((frame, _) => not frames.has(frame))
  self
}

pub fn Footage.with_empty_files(take self, frames: [Int]) -> Footage {
  for frame in frames { @pictures[frame] = "" }
  self
}

// Returns 10, 20, 30 and so on.
pub fn steady_places(count: Size) -> List<Int> { List.filled_by(count, at => 10 * at + 10) }

// Each step is longer than the last, so no part of this move looks like another.
pub const quickening_places = [6, 14, 24, 36, 50, 66, 84, 104, 126, 150]
