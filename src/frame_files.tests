fn frames_in(names: [Text], extension: Str? = none) -> List<Int> {
  find(names, extension).names.keys()
}

test "a frame's number is the last one before its extension" {
  name = each("0041.exr", "take2.0041.exr", "IMG_41.CR2", "a-41.dpx", "é41_left.jp2", "a.0041")
  expect frames_in([name]) == [41]
  expect frames_in([each("-004.exr", "take.-004.exr", "take_-4.exr")]) == [-4]
}

test "frames are ordered by number, whatever their padding" {
  files = find(["f10.exr", "f9.exr", "f-.txt", "._f9.exr", "notes.mp4"], none)
  expect files.names.values() == ["f9.exr", "f10.exr"]
  expect files.extension == ".exr"
}

test "a folder whose frames are in doubt is refused" {
  expect frames_in(["notes.txt"]) fails :no_frames
  expect frames_in(["a.01.exr", "a.1.exr"]) fails :same_number("a.01.exr", "a.1.exr")
  expect frames_in(["a.1.exr", "b.2.exr"]) fails :several_sequences("a.1.exr", "b.2.exr")
  expect frames_in(["a.1.CR2", "a.1.jpg"]) fails :several_sequences("a.1.CR2", "a.1.jpg")
}

test "an extension chooses among sequences" {
  expect frames_in(["a.1.CR2", "a.1.jpg", "a.2.jpg"], each("cr2", ".CR2")) == [1]
}

test "any name can be split" (name: Text) {
  if split_name(name) is some(parts) {
    expect name.starts_with(parts.prefix) and name.ends_with("{parts.suffix}{parts.extension}")
  }
}
