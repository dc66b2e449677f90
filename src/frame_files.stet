// Works out which names in a pass's folder are its frames, and what their numbers are.
import ./runs { is_rising }
import ./track { FrameNumber }

pub type FrameFiles {
  pub readonly names: Map<Int, Text>,  // by frame number
  pub readonly empty: List<Int>,       // the frames that were set aside for having no bytes
  pub readonly extension: Text,        // with its dot, or empty
  pub readonly highest: Int,           // the last number that the camera gave a file
}
  claim is_rising(@names.keys()) and is_rising(@empty)
  claim @has_file(@highest) and every frame: Int {
    if @has_file(frame) { frame <= @highest }
  }

// An empty file is no picture, but the camera did count it.
pub spec fn FrameFiles.has_file(self, frame: Int) -> Bool { @names.has(frame) or @empty.has(frame) }

pub fn FrameFiles.frames(self) -> List<Int> {
  claim every frame: Int { result.has(frame) == @has_file(frame) }
  claim is_rising(result)

  Set.of(@names.keys() + @empty).keys().sorted()
}

pub type Problem = no_frames | all_empty | several_sequences(Text, Text) | same_number(Text, Text)

pub fn Problem.message(self) -> Text {
  match self {
    :no_frames => "it has no numbered frames"
    :all_empty => "all of its frames are empty"
    :several_sequences(first, second) =>
      "{first} and {second} are of different sequences (--extension chooses one kind of file)"
    :same_number(first, second) => "{first} and {second} have the same number"
  }
}

// The parts of a name such as take2.0041.exr, whose number is the last one before the extension.
data FrameName { whole: Str, prefix: Str, frame: FrameNumber, suffix: Str, extension: Str }

// Names that are hidden, have no number or lack the wanted extension aren't frames.
pub fn find(names: [Text], wanted_extension: Str?) -> FrameFiles {
  claim if succeeds { result.empty.is_empty() }

  var frames = List<FrameName>()
  for name in names {
    parts = split_name(name) else continue
    if wanted_extension is some(wanted) and not parts.has_extension(wanted) { continue }
    frames.push(parts)
  }

  frames.sort_by_int(parts => parts.frame)
  first = frames.first() else fail Problem.no_frames

  var by_number = Map<Int, Text>()
  for at, parts in frames {
    invariant by_number.keys() == frames[..at].map(done => Int(done.frame))

    if not parts.is_named_like(first) { fail Problem.several_sequences(first.whole, parts.whole) }
    if by_number.get(parts.frame) is some(other) { fail Problem.same_number(other, parts.whole) }
    by_number[parts.frame] = parts.whole
  }

  highest = frames[frames.size - 1].frame
  FrameFiles { names: by_number, empty: [], extension: first.extension, highest }
}

// A frame whose file is empty was dropped, so from here on it has no name to be linked by.
pub fn FrameFiles.set_aside_empty(edit self, with_bytes: Set<Text>) {
  proved require @empty.is_empty()

  // Just those frames are set aside, and every other file keeps its number.
  claim every frame: Int {
    if (old @names).get(frame) is some(name) and not with_bytes.has(name) {
      @empty.has(frame) and not @names.has(frame)
    } else {
      @names.get(frame) == (old @names).get(frame) and not @empty.has(frame)
    }
  }

  claim every _, name in @names { with_bytes.has(name) }
  claim fails == @names.is_empty()

  @empty = @names.keys().filter(frame => not with_bytes.has(@names[frame]))
  @names.retain((_, name) => with_bytes.has(name))
  if @names.is_empty() { fail Problem.all_empty }
}

fn FrameName.has_extension(self, wanted: Str) -> Bool {
  @extension.trim_prefix(".").equals_no_case_ascii(wanted.trim_prefix("."))
}

fn FrameName.is_named_like(self, other: FrameName) -> Bool {
  (@prefix, @suffix, @extension) == (other.prefix, other.suffix, other.extension)
}

fn split_name(name: Str) -> FrameName? {
  if name.starts_with(".") { return none }

  stem = name[..extension_start(name)]
  end = (try stem.bytes.find_last_where(byte => byte.is_digit())) + 1
  var start = end
  while start > 0 and stem[start - 1].is_digit() { start -= 1 }
  if ends_with_minus_sign(stem[..start]) { start -= 1 }

  FrameName {
    whole: name,
    prefix: stem[..start],
    frame: try FrameNumber.of(try stem[start..end].to_int()),
    suffix: stem[end..],
    extension: name[stem.size..],
  }
}

// An extension may have digits, as .cr2 does, but it also has a letter, which .0041 doesn't.
fn extension_start(name: Str) -> Size {
  dot = name.find_last('.') else return name.size
  if name[dot..].bytes.any(byte => byte.is_letter()) { dot } else { name.size }
}

// The dash in take.-004.exr is a sign, and the one in take-0004.exr isn't.
fn ends_with_minus_sign(prefix: Str) -> Bool {
  prefix == "-" or prefix.ends_with(".-") or prefix.ends_with("_-")
}
