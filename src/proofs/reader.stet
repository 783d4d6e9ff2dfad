// Lemmas about the plain version of the reader.
part of reader

// Inverting a tape changes none of the blocks that are read from it, however worn it is.
pub proof fn polarity_changes_nothing(tape: [i16], inverted: [i16]) {
  require crossings.is_inverse(tape, inverted)
  claim blocks_from(blank(), inverted) == blocks_from(blank(), tape)

  crossings.inverse_has_same_gaps(tape, inverted)
}

// It makes no difference where the tape is cut.
pub proof fn tapes_join(state: State, first: [i16], second: [i16]) {
  spec middle = state_after(state, first)
  claim state_after(state, first + second) == state_after(middle, second)
  claim blocks_from(state, first + second)
    == blocks_from(state, first) + blocks_from(middle, second)

  spec gaps = crossings.gaps_from(middle.sound, second)
  crossings.samples_join(state.sound, first, second)
  clock.gaps_join(state.clock, crossings.gaps_from(state.sound, first), gaps)
  prove bits_from(state, first + second)
    == bits_from(state, first) + clock.bits_from(middle.clock, gaps)
  bits_join(bits_from(state, first), clock.bits_from(middle.clock, gaps))
}

proof fn bits_join(first: [Bool], second: [Bool]) {
  claim good_blocks(first + second)
    == good_blocks(first) + good_blocks(framing.rest_of(first) + second)
  claim framing.rest_of(first + second) == framing.rest_of(framing.rest_of(first) + second)

  framing.frames_join(first, second)
}

proof fn hears_more(
  history: History,
  sound: crossings.State,
  now: BitClock,
  gaps: [Gap],
  pending: [Bool],
  samples: [i16],
) {
  require is_true(history, sound, now, gaps, pending)
  claim is_true(
    History { ..history, heard: history.heard + samples },
    crossings.state_after(sound, samples),
    now,
    gaps + crossings.gaps_from(sound, samples),
    pending,
  )

  spec more = crossings.gaps_from(sound, samples)
  spec (bits, new_bits) =
    (pending + clock.bits_from(now, gaps), clock.bits_from(clock.clock_after(now, gaps), more))
  tapes_join(history.start, history.heard, samples)
  clock.gaps_join(now, gaps, more)
  bits_join(bits, new_bits)
}
