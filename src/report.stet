// Words what became of each pass, and what they all share.
import printf
import ./aim { Turn }
import ./lineup { Lineup, Member }
import ./near_miss { NearMiss }
import ./runs { Run }
import ./sequence { Omission, Sequence, Span }

pub fn text(result: Lineup) -> Text {
  shared = result.shared_span()
  var lines = List<Text>()
  for index, member in result.members {
    lines.push("{member.pass.name}: {summary(member.sequence, is_reference: index == 0)}")
    lines += details(member, shared, result.near_miss_of(member)).map(line => "  {line}")
  }

  unlogged = result.unlogged_spans().map(span_text).join(", ")
  if unlogged != "" {
    lines.push("gaps in every sequence, not in the reference's log: {unlogged}")
  }

  axes = result.reference.track.axes
  if not axes.is_empty() {
    lines.push("angles compared: {axes.map(axis => axis.name).join(", ")}")
  }

  lines.push("shared range: {shared.map(span_text) else "none"}")

  complete = result.complete_numbers()
  lines.push("in every sequence: {if complete.is_empty() { "none" } else { runs.text(complete) }}")
  lines.map(line => "{printf.replace_control_chars(line)}\n").join("")
}

// Returns the line that `--need` adds to the end of the report.
pub fn needed_line(result: Lineup, needed: Run) -> Text {
  lack = result.first_lack(needed) else return "needed frames: all there\n"
  name = printf.replace_control_chars(result.members[lack.member].pass.name)
  "needed frames: {name} has no {lack.number}\n"
}

fn summary(described: Sequence, is_reference: Bool) -> Text {
  span = described.span() else return "no frame matches the reference"
  pace = "{described.pace.direction.name} at speed {described.pace.speed.text()}"
  count = described.links.size.with_noun("frame", "frames")
  "{if is_reference { "the reference" } else { pace }}, {count} as {span_text(span)}"
}

fn details(member: Member, shared: Span?, closest: NearMiss?) -> List<Text> {
  Member { pass, sequence: described } = member
  var lines = List<Text>()
  past_files = pass.frames_past_files()
  if not past_files.is_empty() {
    lines.push("its log outlasts its files, so a drop may be hidden: its {runs.text(past_files)}")
  }

  past_log = pass.frames_past_log()
  if not past_log.is_empty() {
    lines.push("its files outlast its log, so they may be out of step: its {runs.text(past_log)}")
  }

  if not described.gaps.is_empty() { lines.push("gaps: {runs.text(described.gaps)}") }

  for stray in described.strays {
    name = pass.files.names.get(stray.pair.frame) else panic("a stray has a file")
    distance = stray.distance.to_fixed(6).without_trailing_zeros()
    turns = turns_text(stray.turns)
    lines.push("stray: {name} is {distance} from the reference's {stray.pair.number}{turns}")
  }

  if shared is some(span) {
    unshared = described.links.map(link => Int(link.number)).filter(number => not span.has(number))
    if not unshared.is_empty() {
      lines.push("outside the shared range: {runs.text(unshared)}")
    }
  }

  if closest is some(NearMiss { pair, turns }) {
    which = "its {pair.frame} is closest, to the reference's {pair.number}"
    lines.push("never at the reference's angles: {which}{turns_text(turns)}")
  }

  if not pass.files.empty.is_empty() {
    lines.push("left out, empty: its {runs.text(pass.files.empty)}")
  }

  lines + Omission.all.filter_map(why => left_out_line(described, why))
}

fn turns_text(turns: [Turn]) -> Text {
  turns
    .map(turn => ", {turn.axis.name} off by {turn.size.text().without_trailing_zeros()}")
    .join("")
}

fn left_out_line(described: Sequence, why: Omission) -> Text? {
  frames = described.left_out.filter(left => left.why == why).map(left => left.frame)
  if frames.is_empty() { return none }

  // A slower pass has such frames all along, and a list of them would bury the rest.
  which = if why is :off_step { "{frames.size} of its frames" } else { "its {runs.text(frames)}" }
  "left out, {omission_text(why)}: {which}"
}

table omission_text(why: Omission) -> Str {
  :unlogged             => "not in its log"
  :outside              => "outside the reference's move"
  :between or :off_step => "between the reference's frames"
}

fn span_text(span: Span) -> Text { runs.range_text(span.first, span.last) }
