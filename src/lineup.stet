// Lines up a set of passes against the first of them.
import ./align
import ./alignment { Alignment }
import ./geometry { Tolerance }
import ./reference { Reference }
import ./sequence { Pass, Sequence, is_in_place }

pub data Member { pass: Pass, sequence: Sequence }

// The first member is the reference.
pub type Lineup { pub readonly reference: Reference, pub readonly members: List<Member> }
  claim @members.size > 0
  claim every member in @members {
    every link in member.sequence.links { is_in_place(link, member.pass, @reference) }
  }

pub fn Lineup.new(first: Pass, others: [Pass], tolerance: Tolerance) -> Lineup {
  claim result.reference.track == first.track and result.reference.tolerance == tolerance
  claim result.members.map(member => member.pass) == [first] + others

  reference = Reference(first.track, tolerance)
  var members: List<Member> = [member_of(first, Alignment.with_itself(first.track), reference)]
  for pass in others {
    members.push(member_of(pass, align.align(reference, pass.track), reference))
  }

  Lineup { reference, members }
}

fn member_of(pass: Pass, aligned: Alignment, reference: Reference) -> Member {
  proved require aligned.is_of(pass.track, reference.track)

  Member { pass, sequence: Sequence(pass, aligned, reference) }
}

pub fn Lineup.shared_span(self) -> sequence.Span? {
  sequence.shared_span(@members.map(member => member.sequence))
}

// Returns the numbers at which every sequence has a frame.
pub fn Lineup.complete_numbers(self) -> List<Int> {
  claim every number in result {
    every member in @members { member.sequence.links.any(link => link.number == number) }
  }

  var numbers = @reference.track.samples.map(sample => Int(sample.frame))
  for member in @members {
    linked = Set.of(member.sequence.links.map(link => Int(link.number)))
    numbers.retain(number => linked.has(number))
  }

  numbers
}

// Returns the numbers that the reference's log skips. They have no position, so no frame is linked.
pub fn Lineup.unlogged_spans(self) -> List<sequence.Span> {
  samples = @reference.track.samples
  var spans = List<sequence.Span>()
  for i in 1..samples.size {
    span = sequence.Span { first: samples[i - 1].frame + 1, last: samples[i].frame - 1 }
    if span.first <= span.last { spans.push(span) }
  }

  spans
}

// Returns true if nothing was dropped or strayed. Passes may still differ in their start and speed.
pub fn Lineup.is_clean(self) -> Bool {
  @members.all(member => is_clean_sequence(member.sequence))
    and @unlogged_spans().is_empty()
    and not @complete_numbers().is_empty()
}

// A stray leaves a gap, so it needs no test of its own.
fn is_clean_sequence(checked: Sequence) -> Bool {
  checked.gaps.is_empty() and checked.left_out.all(left => match left.why {
    :unlogged | :between => false
    :outside | :off_step => true
  })
}
