// Lines up a set of passes against the first of them.
import ./aim { Allowance }
import ./align
import ./alignment { Alignment }
import ./geometry { Tolerance }
import ./near_miss { NearMiss }
import ./pass { Pass }
import ./reference { Reference }
import ./runs { Run, is_rising }
import ./sequence {
  Sequence, hides_no_jump, is_flawless, is_in_place, loses_no_file, skips_no_file,
}

pub data Member { pass: Pass, sequence: Sequence }

// The first member is the reference.
pub type Lineup { pub readonly reference: Reference, pub readonly members: List<Member> }
  claim @members.size > 0
  claim every member in @members { is_sound(member, @reference) }

  // Otherwise there's nothing to line up by.
  claim @reference.track.moves_beyond(@reference.tolerance, @reference.allowance)

spec fn is_sound(member: Member, reference: Reference) -> Bool {
  Member { pass, sequence: built } = member
  (every link in built.links {
    is_in_place(link, pass, reference) and pass.files.names.has(link.frame)
  })
    and hides_no_jump(built, reference)
    and loses_no_file(built, pass)
    and if is_flawless(built) { skips_no_file(built, pass) }
}

pub data StillReference {}

pub fn Lineup.new(
  first: Pass,
  others: [Pass],
  tolerance: Tolerance,
  allowance: Allowance? = none,
) -> Lineup {
  claim succeeds == first.track.moves_beyond(tolerance, allowance)
  claim if succeeds {
    result.reference.track == first.track
      and result.reference.tolerance == tolerance
      and result.reference.allowance == allowance
  }

  claim if succeeds {
    result.members.map(member => member.pass) == [first] + others
  }

  // The reference's frames keep their numbers.
  claim if succeeds {
    identical(
      result.members[0].sequence,
      Sequence(first, Alignment.with_itself(first.track), result.reference),
    )
  }

  // The others' come from the two whole logs, so no missing file can change them.
  claim before align.align(reference, _) { reference.track == first.track }
  claim before Sequence.new(pass, aligned, _) {
    align.align never called
      or (last align.align(_, log) returned found and log == pass.track and found == aligned)
  }

  claim if succeeds { align.align.calls.size == others.size }

  samples = first.track.samples
  if samples.all(sample => sample.matches(samples[0], tolerance, allowance)) {
    fail StillReference {}
  }

  reference = Reference(first.track, tolerance, allowance)
  var members: List<Member> = [member_of(first, Alignment.with_itself(first.track), reference)]
  for pass in others {
    members.push(member_of(pass, align.align(reference, pass.track), reference))
  }

  Lineup { reference, members }
}

fn member_of(pass: Pass, aligned: Alignment, reference: Reference) -> Member {
  proved require aligned.is_of(pass.track, reference.track)
  claim is_sound(result, reference)

  Member { pass, sequence: Sequence(pass, aligned, reference) }
}

// Returns none unless the member's log reaches the reference's positions, and never its angles.
pub fn Lineup.near_miss_of(self, member: Member) -> NearMiss? {
  // A link is a pair that matches, so most passes need no search.
  if member.sequence.links.is_empty() {
    near_miss.find(@reference, member.pass.track)
  } else {
    none
  }
}

pub fn Lineup.shared_span(self) -> sequence.Span? {
  claim every number: Int {
    (result is some(shared) and shared.has(number))
      == every member in @members { sequence.covers(member.sequence, number) }
  }

  sequence.shared_span(@members.map(member => member.sequence))
}

spec fn Lineup.is_complete_at(self, number: Int) -> Bool {
  every member in @members { member.sequence.has_link(number) }
}

// Returns the numbers at which every sequence has a frame.
pub fn Lineup.complete_numbers(self) -> List<Int> {
  claim every number: Int { result.has(number) == @is_complete_at(number) }
  claim is_rising(result)

  var numbers = @reference.track.samples.map(sample => Int(sample.frame))
  for at, member in @members {
    invariant every number: Int {
      numbers.has(number)
        == (@reference.track.logs(number)
          and every done in @members[..at] { done.sequence.has_link(number) })
    }

    linked = Set.of(member.sequence.links.map(link => Int(link.number)))
    numbers.retain(number => linked.has(number))
  }

  numbers
}

// A needed number, and the index of a member whose sequence has no frame there.
pub data Lack { number: Int, member: Size }

// Returns the lowest needed number that some sequence lacks, and the first member that lacks it.
pub fn Lineup.first_lack(self, needed: Run) -> Lack? {
  claim (result is none) == @has_all(needed)
  claim if result is some(lack) {
    needed.names(lack.number) and every lower: Int {
      if lower < lack.number and needed.names(lower) { @is_complete_at(lower) }
    }
  }

  claim if result is some(lack) {
    lack.member < @members.size
      and not @members[lack.member].sequence.has_link(lack.number)
      and every earlier in @members[..lack.member] { earlier.sequence.has_link(lack.number) }
  }

  number = try needed.first_not_in(Set.of(@complete_numbers()))
  member = @members.find_where(each => each.sequence.links.all(link => link.number != number))
  Lack { number, member: member else panic("some sequence lacks a number that isn't complete") }
}

pub spec fn Lineup.has_all(self, needed: Run) -> Bool {
  every number: Int {
    if needed.names(number) { @is_complete_at(number) }
  }
}

spec fn Lineup.is_unlogged(self, number: Int) -> Bool {
  samples = @reference.track.samples
  samples.size > 0
    and samples[0].frame < number < samples[samples.size - 1].frame
    and not @reference.track.logs(number)
}

// Returns the numbers that the reference's log skips. They have no position, so no frame is linked.
pub fn Lineup.unlogged_spans(self) -> List<sequence.Span> {
  claim every number: Int {
    (any span in result { span.first <= number <= span.last }) == @is_unlogged(number)
  }

  claim every span in result { span.first <= span.last }

  samples = @reference.track.samples
  var spans = List<sequence.Span>()
  for i in 1..samples.size {
    span = sequence.Span { first: samples[i - 1].frame + 1, last: samples[i].frame - 1 }
    if span.first <= span.last { spans.push(span) }
  }

  spans
}

// Returns true if all of these hold, though the passes may differ in start, speed and direction.
// - No sequence has a gap or a stray, or leaves out a frame that's unlogged or was due a number.
// - Each pass's log and files end together.
// - The reference's log skips no number.
// - Some number is in every sequence.
pub fn Lineup.is_clean(self) -> Bool {
  claim result
    == ((every member in @members { is_flawless(member.sequence) })
      and (every member in @members { member.pass.ends_together() })
      and (every number: Int { not @is_unlogged(number) })
      and any number: Int { @is_complete_at(number) })

  // A clean sequence never jumps by more than its speed, and has no file in between that it skips.
  claim if result {
    every member in @members {
      links = member.sequence.links
      skips_no_file(member.sequence, member.pass) and every i in 1..links.size {
        links[i].number - links[i - 1].number <= member.sequence.pace.speed.numbers
      }
    }
  }

  // If either list isn't empty, its first item is the example that the first claim needs.
  prove if @unlogged_spans().first() is some(span) { @is_unlogged(span.first) }
  prove if @complete_numbers().first() is some(number) { @is_complete_at(number) }
  @members.all(member => is_clean_sequence(member.sequence))
    and not @may_be_out_of_step()
    and @unlogged_spans().is_empty()
    and not @complete_numbers().is_empty()
}

// Returns true if a cut can use the needed numbers, whatever became of the others. A log and its
// files could have fallen out of step anywhere, so that puts the needed frames in doubt too.
pub fn Lineup.is_fit_for(self, needed: Run) -> Bool {
  claim result == (@has_all(needed) and every member in @members { member.pass.ends_together() })

  @first_lack(needed) is none and not @may_be_out_of_step()
}

fn Lineup.may_be_out_of_step(self) -> Bool {
  @members.any(member => {
    not member.pass.frames_past_files().is_empty() or not member.pass.frames_past_log().is_empty()
  })
}

// A stray leaves a gap, so it needs no test of its own.
fn is_clean_sequence(checked: Sequence) -> Bool {
  claim result == is_flawless(checked)

  checked.gaps.is_empty() and checked.left_out.all(left => match left.why {
    :unlogged | :between => false
    :outside | :off_step => true
  })
}
