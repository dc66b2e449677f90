// Lemmas for the claims of Sequence.new.
part of sequence

// If every pair is linked, a file that's due a number between two links is left out as `between`.
proof fn flawless_skips_no_file(sequence: Sequence, pass: Pass, aligned: Alignment) {
  require is_flawless(sequence), loses_no_file(sequence, pass)
  require sequence.links == aligned.pairs, sequence.pace == aligned.pace
  require every pair in aligned.pairs { pass.track.logs(pair.frame) }
  require every left in sequence.left_out { is_left_out(left, pass, aligned) }
  claim skips_no_file(sequence, pass)
}

// One step after a pair a frame is due, unless the next pair comes sooner.
proof fn jump_has_due_number(aligned: Alignment, from: Pair, to: Pair) {
  require aligned.pairs.has(from), aligned.pairs.has(to)
  require to.number - from.number > aligned.pace.speed.numbers
  claim any number in from.number + 1..to.number { is_due(number, aligned) }

  if aligned.pairs.find(from) is some(at) {
    prove is_due(
      min(aligned.pairs[at + 1].number, from.number + aligned.pace.speed.numbers),
      aligned,
    )
  }
}
