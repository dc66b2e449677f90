// Shoots for tests, and what should come of them. The answers come from when each frame was shot,
// and not from any search. The rig moves along x, 12 units for each of the reference's frames.
import ./footage { Footage }

const reference_frames = 40

pub type Flaw = no_file | no_row | no_file_or_row | bumped

type Spot = Int where 0 <= it <= 160
type SpotFromEitherEnd = Int where -80 <= it <= 80
type Term = Int where 1 <= it <= 4
type Lead = Int where -4 <= it <= 4

// Even the fastest pass has eight frames in the move, so two are left to show its timing.
pub type Flaws = List<(Spot, Flaw)> where it.size <= 3

pub type Spots = List<SpotFromEitherEnd> where it.size <= 3

pub data Shot {
  first_frame: i16,
  speed: (Term, Term),
  is_backward: Bool,
  leads: (Lead, Lead),  // how far it runs beyond each end of the reference
  flaws: Flaws,
  emptied: Spots,  // a file here has no bytes, whatever else is wrong with its frame
}

pub data Frame {
  number: Int,
  x: Int,
  has_file: Bool,
  is_emptied: Bool,
  has_row: Bool,
  is_bumped: Bool,
}

fn Frame.has_picture(self) -> Bool { @has_file and not @is_emptied }

pub fn reference_shot(first_frame: i16, flaws: Flaws = [], emptied: Spots = []) -> Shot {
  // A bump in the reference would be part of the move.
  drops = flaws.filter(((_, flaw)) => flaw is not :bumped)
  Shot { first_frame, speed: (1, 1), is_backward: false, leads: (0, 0), flaws: drops, emptied }
}

pub fn Shot.without_flaws(self) -> Shot { Shot { ..self, flaws: [], emptied: [] } }

pub fn Shot.frames(self) -> List<Frame> {
  step = 12 * @speed.0 / @speed.1
  (low, high) = (-12 * @leads.0, 12 * (reference_frames - 1 + @leads.1))
  count = (high - low) / step + 1
  List.filled_by(count, index => {
    flaw = @flaws.first_where(((spot, _)) => spot % count == index).map(((_, kind)) => kind)
    Frame {
      number: Int(@first_frame) + index,
      x: if @is_backward { high - index * step } else { low + index * step },
      has_file: flaw != :no_file and flaw != :no_file_or_row,
      is_emptied: @emptied.any(spot => spot.floor_mod(count) == index),
      has_row: flaw != :no_row and flaw != :no_file_or_row,
      is_bumped: flaw == :bumped,
    }
  })
}

// The whole turns that a log adds to its angles, one after another.
pub type Turns = List<i32> where it.size > 0

// A rig that pans turns half a degree for each unit of x, and a bump tilts it.
pub type Rig = travels | pans(Turns)

fn Rig.row(self, frame: Frame) -> Text {
  :pans(turns) = self else return "{frame.x},0,{Int(frame.is_bumped)}"
  extra = List.filled_by(2, at => 360 * Int(turns[(frame.number + at).floor_mod(turns.size)]))
  "7,8,9,{F64(frame.x) / 2.0 + F64(extra[0])},{Int(frame.is_bumped) + extra[1]}"
}

pub fn footage_of(frames: [Frame], rig: Rig = :travels) -> Footage {
  (logged, filed) = (frames.filter(frame => frame.has_row), frames.filter(frame => frame.has_file))
  Footage {
    rows: Map.of(logged, frame => (frame.number, rig.row(frame))),
    pictures: Map.of(filed, frame => (frame.number, "at {frame.x}")),
    columns: if rig is :travels { "x,y,z" } else { "x,y,z,pan,tilt" },
    prefix: "f_",
  }.with_empty_files(filed.filter(frame => frame.is_emptied).map(frame => frame.number))
}

// The numbers are the reference's, except those of the frames that are left out or past an end.
pub data Fate {
  past_files: List<Int> = [],
  past_log: List<Int> = [],
  links: List<Int> = [],
  gaps: List<Int> = [],
  strays: List<Int> = [],
  empty: List<Int> = [],
  unlogged: List<Int> = [],
  outside: List<Int> = [],
  skipped_by_reference: List<Int> = [],
  off_step_count: Int = 0,
}

pub fn fate_of(pass: [Frame], reference: [Frame]) -> Fate {
  numbers = Map.of(reference.filter(frame => frame.has_row), frame => (frame.x, frame.number))
  matched = pass.filter(frame => frame.has_row and numbers.has(frame.x)).map(frame => frame.number)

  var fate = Fate {}
  for index, frame in pass {
    if frame.has_row and not pass[index..].any(later => later.has_file) {
      fate.past_files.push(frame.number)
    }

    if frame.has_file and not pass[index..].any(later => later.has_row) {
      fate.past_log.push(frame.number)
    }

    is_inside = matched[0] <= frame.number <= matched[matched.size - 1]
    if numbers.get(frame.x) is some(number) and is_inside {
      is_known = frame.has_picture() and frame.has_row
      if is_known and not frame.is_bumped {
        fate.links.push(number)
      } else {
        fate.gaps.push(number)
      }

      if frame.is_bumped and frame.has_picture() { fate.strays.push(number) }
    }

    if frame.has_file and frame.is_emptied { fate.empty.push(frame.number) }
    if not frame.has_picture() or matched.has(frame.number) { continue }
    if not frame.has_row {
      fate.unlogged.push(frame.number)
    } else if not is_inside {
      fate.outside.push(frame.number)
    } else if frame.x % 12 == 0 {
      fate.skipped_by_reference.push(frame.number)
    } else {
      fate.off_step_count += 1
    }
  }

  Fate {
    ..fate,
    links: fate.links.sorted(),
    gaps: fate.gaps.sorted(),
    strays: fate.strays.sorted(),
  }
}

pub fn Fate.is_flawless(self) -> Bool {
  (@past_files + @past_log + @gaps + @strays + @unlogged + @skipped_by_reference).is_empty()
}
