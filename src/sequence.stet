// Decides which of a pass's frames go into its sequence, and accounts for the rest.
part proofs/sequence

import ./aim { Turn }
import ./alignment { Alignment, Pair, is_in_order }
import ./pass { Pass }
import ./reference { Reference }
import ./runs { is_rising }
import ./timing { Pace }
import ./track { is_match }

pub data Stray { pair: Pair, distance: F64, turns: List<Turn> = [] }

// Why a frame has no number in the reference.
pub type Omission =
  | unlogged  // the log has no row for it
  | outside   // it was shot before or after the reference's part of the move
  | between   // its pass's speed should have given it one, but the reference has none there
  | off_step  // it's one of those that a slower pass shoots between the reference's all along

pub data LeftOut { frame: Int, why: Omission }

pub type Sequence {
  pub readonly pace: Pace,
  pub readonly links: List<Pair>,
  pub readonly gaps: List<Int>,  // the numbers at which a frame was due, and none is linked
  pub readonly strays: List<Stray>,
  pub readonly left_out: List<LeftOut>,
}
  // A sequence is wholly forward or wholly reversed, and uses no frame or number twice.
  claim is_in_order(@links, @pace.direction)
  claim is_rising(@gaps) and is_rising(@left_out.map(left => left.frame))
  claim every stray in @strays { @gaps.has(stray.pair.number) }

pub spec fn is_in_place(pair: Pair, pass: Pass, reference: Reference) -> Bool {
  any shot in pass.track.samples {
    any wanted in reference.track.samples {
      shot.frame == pair.frame
        and wanted.frame == pair.number
        and is_match(shot, wanted, reference.tolerance, reference.allowance)
    }
  }
}

pub spec fn Sequence.has_link(self, number: Int) -> Bool {
  any link in @links { link.number == number }
}

// A frame is due where the logs put one, and then at each step of the pass's speed until the next.
spec fn is_due(number: Int, aligned: Alignment) -> Bool {
  pairs = aligned.pairs
  (any pair in pairs { pair.number == number }) or any i in 1..pairs.size {
    pairs[i - 1].number < number < pairs[i].number
      and (number - pairs[i - 1].number) % aligned.pace.speed.numbers == 0
  }
}

// Wherever a sequence jumps by more than its speed, there's a gap to say so, or else a number that
// the reference didn't log.
pub spec fn hides_no_jump(sequence: Sequence, reference: Reference) -> Bool {
  links = sequence.links
  every i in 1..links.size {
    if links[i].number - links[i - 1].number > sequence.pace.speed.numbers {
      any number in links[i - 1].number + 1..links[i].number {
        sequence.gaps.has(number) or not reference.track.logs(number)
      }
    }
  }
}

// Says that the frame has a file and no pair, and that this is the reason.
spec fn is_left_out(left: LeftOut, pass: Pass, aligned: Alignment) -> Bool {
  LeftOut { frame, why } = left
  is_inside = (any pair in aligned.pairs { pair.frame < frame })
    and (any pair in aligned.pairs { pair.frame > frame })

  // It's a whole number of the speed's steps after the last paired frame before it.
  is_due_a_number = any pair in aligned.pairs {
    pair.frame < frame
      and (frame - pair.frame) % aligned.pace.speed.frames == 0
      and every other in aligned.pairs { other.frame <= pair.frame or other.frame > frame }
  }

  pass.files.names.has(frame)
    and (every pair in aligned.pairs { pair.frame != frame })
    and match why {
      :unlogged => not pass.track.logs(frame)
      :outside => pass.track.logs(frame) and not is_inside
      :between => pass.track.logs(frame) and is_inside and is_due_a_number
      :off_step => pass.track.logs(frame) and is_inside and not is_due_a_number
    }
}

// Every file is linked, a stray or left out.
pub spec fn loses_no_file(sequence: Sequence, pass: Pass) -> Bool {
  every frame, _ in pass.files.names {
    (any link in sequence.links { link.frame == frame })
      or (any stray in sequence.strays { stray.pair.frame == frame })
      or any left in sequence.left_out { left.frame == frame }
  }
}

pub spec fn is_flawless(sequence: Sequence) -> Bool {
  sequence.gaps.is_empty()
    and sequence.strays.is_empty()
    and every left in sequence.left_out { left.why is :outside | :off_step }
}

// The log has every file, and from each link to the next the sequence passes over no file that's a
// whole number of its pass's steps along. At speed 1 or 2, that's no file at all.
pub spec fn skips_no_file(sequence: Sequence, pass: Pass) -> Bool {
  links = sequence.links
  every frame, _ in pass.files.names {
    pass.track.logs(frame) and every i in 1..links.size {
      not is_step_between(frame, links[i - 1], links[i], sequence.pace)
    }
  }
}

spec fn is_step_between(frame: Int, a: Pair, b: Pair, pace: Pace) -> Bool {
  low = min(a.frame, b.frame)
  low < frame < max(a.frame, b.frame) and (frame - low) % pace.speed.frames == 0
}

pub fn Sequence.new(pass: Pass, aligned: Alignment, reference: Reference) -> Sequence {
  proved require aligned.is_of(pass.track, reference.track)

  // No frame is linked unless it was shot within the tolerance of the reference's position,
  // and within the allowance of its angles.
  claim every link in result.links { is_in_place(link, pass, reference) }

  // Whether a frame is linked, and as which number, doesn't depend on any other frame's file.
  claim result.links == aligned.pairs.filter(pair => {
    pass.files.names.has(pair.frame) and is_in_place(pair, pass, reference)
  })

  // The gaps are just the logged numbers where a frame is due and none is linked.
  claim every number: Int {
    result.gaps.has(number)
      == (reference.track.logs(number) and is_due(number, aligned) and not result.has_link(number))
  } by {
    // The gaps are worked out from the pairs, and not from the links.
    prove result.has_link(number)
      == any pair in aligned.pairs { pair.number == number and can_link(pair, pass, reference) }
  }

  claim result.pace == aligned.pace
  claim hides_no_jump(result, reference) by {
    prove every i in 1..result.links.size {
      if result.links[i].number - result.links[i - 1].number > aligned.pace.speed.numbers {
        any number in result.links[i - 1].number + 1..result.links[i].number {
          is_due(number, aligned) and not result.has_link(number)
        }
      }
    } by {
      jump_has_due_number(aligned, result.links[i - 1], result.links[i])
    }
  }

  // The strays are the paired frames that have a file and don't match.
  claim every pair: Pair {
    (any stray in result.strays { stray.pair == pair })
      == (aligned.pairs.has(pair)
        and pass.files.names.has(pair.frame)
        and not is_in_place(pair, pass, reference))
  }

  claim every left in result.left_out { is_left_out(left, pass, aligned) }
  claim loses_no_file(result, pass)
  claim if is_flawless(result) { skips_no_file(result, pass) } by {
    prove every pair in aligned.pairs { result.links.has(pair) }
    prove every pair in aligned.pairs { can_link(pair, pass, reference) }
    prove result.links == aligned.pairs
    flawless_skips_no_file(result, pass, aligned)
  }

  numbers = reference.track.samples.map(sample => Int(sample.frame))
  Sequence {
    pace: aligned.pace,
    links: aligned.pairs.filter(pair => can_link(pair, pass, reference)),
    gaps: numbers.filter(number => is_gap(number, pass, aligned, reference)),
    strays: aligned.pairs.filter_map(pair => stray_at(pair, pass, reference)),
    left_out: unpaired_frames(pass, aligned),
  }
}

fn can_link(pair: Pair, pass: Pass, reference: Reference) -> Bool {
  claim result == (pass.files.names.has(pair.frame) and is_in_place(pair, pass, reference))

  shot = pass.track.sample_of(pair.frame) else return false
  wanted = reference.track.sample_of(pair.number) else return false
  pass.files.names.has(pair.frame) and reference.is_matched(shot, wanted)
}

// The numbers that a faster pass skips aren't gaps.
fn is_gap(number: Int, pass: Pass, aligned: Alignment, reference: Reference) -> Bool {
  claim result
    == (is_due(number, aligned) and every pair in aligned.pairs {
      pair.number != number or not can_link(pair, pass, reference)
    })

  previous = aligned.last_pair_up_to(number) else return false
  if previous.number == number { return not can_link(previous, pass, reference) }
  (number - previous.number) % aligned.pace.speed.numbers == 0
}

fn stray_at(pair: Pair, pass: Pass, reference: Reference) -> Stray? {
  if not pass.files.names.has(pair.frame) or can_link(pair, pass, reference) { return none }

  shot = try pass.track.sample_of(pair.frame)
  wanted = try reference.track.sample_of(pair.number)
  distance = shot.position.distance_to(wanted.position)
  Stray { pair, distance, turns: reference.turns_between(shot, wanted) }
}

fn unpaired_frames(pass: Pass, aligned: Alignment) -> List<LeftOut> {
  claim is_rising(result.map(left => left.frame))
  claim every left in result { is_left_out(left, pass, aligned) }
  claim every frame, _ in pass.files.names {
    (any pair in aligned.pairs { pair.frame == frame })
      or any left in result { left.frame == frame }
  }

  paired = aligned.pairs.map(pair => Int(pair.frame)).sorted()
  var left_out = List<LeftOut>()
  frames = pass.files.names.keys()
  for at, frame in frames {
    invariant is_rising(left_out.map(left => left.frame))
    invariant every left in left_out {
      every later in frames[at..] { left.frame < later }
    }

    invariant every left in left_out { is_left_out(left, pass, aligned) }
    invariant every done in frames[..at] {
      (any pair in aligned.pairs { pair.frame == done })
        or any left in left_out { left.frame == done }
    }

    if omission_of(frame, pass, aligned, paired) is some(why) {
      left_out.push(LeftOut { frame, why })
    }
  }

  left_out
}

// `paired` has the alignment's frames in rising order.
fn omission_of(frame: Int, pass: Pass, aligned: Alignment, paired: [Int]) -> Omission? {
  proved require paired == aligned.pairs.map(pair => Int(pair.frame)).sorted()
  claim (result is none) == any pair in aligned.pairs { pair.frame == frame }
  claim if result is some(why) and pass.files.names.has(frame) {
    is_left_out(LeftOut { frame, why }, pass, aligned)
  }

  earlier = paired.partition_point(each => each < frame)
  if paired.get(earlier) == frame { return none }
  if pass.track.sample_of(frame) is none { return :unlogged }
  if earlier == 0 or earlier == paired.size { return :outside }
  if (frame - paired[earlier - 1]) % aligned.pace.speed.frames == 0 { :between } else { :off_step }
}

pub data Span { first: Int, last: Int }

pub fn Span.has(self, number: Int) -> Bool { @first <= number <= @last }

pub fn Sequence.span(self) -> Span? {
  Span { first: (try @links.first()).number, last: (try @links.last()).number }
}

pub spec fn covers(sequence: Sequence, number: Int) -> Bool {
  (any link in sequence.links { link.number <= number })
    and (any link in sequence.links { link.number >= number })
}

// Returns the part of the move that every sequence covers, though some may have gaps in it.
pub fn shared_span(sequences: [Sequence]) -> Span? {
  require sequences.size > 0
  claim every number: Int {
    (result is some(shared) and shared.first <= number <= shared.last)
      == every sequence in sequences { covers(sequence, number) }
  }

  var shared = Span { first: Int.min_value(), last: Int.max_value() }
  for sequence in sequences {
    span = try sequence.span()
    shared = Span { first: max(shared.first, span.first), last: min(shared.last, span.last) }
  }

  if shared.first <= shared.last { shared } else { none }
}
