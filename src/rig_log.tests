fn problem_in(text: Str, angles: Angles = :just([])) -> Text {
  _ = parse(text, angles) catch problem { return problem.message() }
  "none"
}

test "columns are found by name, and rows are put in order" {
  log = parse("\u{feff}Z, Frame ,time,x,y\r\n3, 12,10:00,1,2\r\n\r\n6,-1,10:01,4,5.5\r\n")
  expect log.samples == [
    Sample { frame: -1, position: Position { x: 4, y: 5.5, z: 6 } },
    Sample { frame: 12, position: Position { x: 1, y: 2, z: 3 } },
  ]
  expect log.sample_of(12)?.position == Position { x: 1, y: 2, z: 3 }
  expect log.sample_of(each(-2, 0, 13)) is none
}

test "a log that can't be trusted is refused, with the reason" {
  expect problem_in(each("", "frame,x,y,z\n")) == "no frame is logged"
  expect problem_in("frame,x,y\n1,0,0\n") == "the header has no column named z"
  expect problem_in("frame,x,y,z\n1,0,0,0\n01,1,0,0\n") == "frame 1 is logged twice"
  expect problem_in("frame,x,y,z\n1,0,0,0\n2,0,nan,0\n")
    == "line 3: y isn't a number from -10^12 to 10^12"
  expect problem_in("frame,x,y,z\n{each("1.5", "", "1000000000000000")},0,0,0\n")
    == "line 2: frame isn't a whole number of up to 15 digits"
  expect problem_in("frame,x,y,z\n1,0,0,0\n2,0").contains("line 3")
}

test "the logged angles are found by name, and listed in their own order" {
  log = parse("frame,x,y,z, Roll ,PAN\n1,0,0,0,-90, 725.5\n", :all_logged)
  expect log.axes == [:pan, :roll] and log.samples[0].aim == Aim { pan: 5.5, roll: 270 }
}

test "an angle that isn't asked for is ignored, whatever it holds" {
  text = "frame,x,y,z,pan,tilt,roll\n1,0,0,0,n/a,20,30\n"
  expect parse(text).samples[0].aim == Aim {}
  expect parse(text, :just([:tilt])).samples[0].aim == Aim { tilt: 20 }
}

test "an angle that's asked for has to be there, and be a number" {
  expect problem_in("frame,x,y,z,yaw\n1,0,0,0,0\n", :all_logged)
    == "the header has no column named pan, tilt or roll"
  expect problem_in("frame,x,y,z,pan\n1,0,0,0,0\n", :just([:pan, :roll]))
    == "the header has no column named roll"
  expect problem_in("frame,x,y,z,tilt\n1,0,0,0,0\n2,0,0,0,{each("", "up", "1e13")}\n", :all_logged)
    == "line 3: tilt isn't a number from -10^12 to 10^12"
}

test "a damaged log is read or refused" (at: u8, byte: u8?) {
  var bytes = copy "frame,x,y,z\n1,0.5,-2,3e2\n2,\"1\",2,3\n".bytes
  index = Int(at) % bytes.size
  if byte is some(changed) { bytes[index] = changed } else { bytes.truncate(index) }
  _ = problem_in(bytes.utf8_lossy())
}
