// Lemmas about the plain version of the detector, and about how a batch follows it.
part of crossings

// It makes no difference where the samples are cut.
pub proof fn samples_join(state: State, first: [i16], second: [i16]) {
  decreases second.size
  claim state_after(state, first + second) == state_after(state_after(state, first), second)
  claim gaps_from(state, first + second)
    == gaps_from(state, first) + gaps_from(state_after(state, first), second)

  if second.size > 0 { samples_join(state, first, second[..second.size - 1]) }
}

spec fn State.is_silent(self) -> Bool {
  every at in 0..long_window { @window[at] == 0 }
}

proof fn silence_goes_on(state: State, samples: [i16]) {
  require state.is_silent(), every at in 0..samples.size { samples[at] == 0 }

  spec quiet = i32(min(state.quiet + samples.size * ticks_per_sample, longest_gap))
  claim state_after(state, samples) == State { ..state, quiet } and gaps_from(state, samples) == []

  if samples.size > 0 {
    silence_goes_on(state, samples[..samples.size - 1])
    silence_is_zero(state.window, 0)
  }
}

// Before the first sound, having no side is the same as being on the side that it will leave.
proof fn first_sound_crosses(state: State, samples: [i16], at: Int) {
  require state.is_silent(), state.is_above is none, 0 <= at < samples.size, samples[at] != 0
  require every earlier in 0..at { samples[earlier] == 0 }

  spec sided = State { ..state, is_above: samples[at] < 0 }
  claim state_after(state, samples) == state_after(sided, samples)
  claim gaps_from(state, samples) == gaps_from(sided, samples)

  spec (head, tail) = (samples[..at + 1], samples[at + 1..])
  spec sound = state.window + [clipped(samples[at])]
  silence_goes_on(state, samples[..at])
  silence_goes_on(sided, samples[..at])
  silence_is_zero(sound, 0)
  output_steps(sound, 0)
  same_output(sound, 1, state.window[1..] + [clipped(samples[at])], 0)
  prove state_after(state, head) == state_after(sided, head)
  prove gaps_from(state, head) == gaps_from(sided, head)
  samples_join(state, head, tail)
  samples_join(sided, head, tail)
}

proof fn batch_is_heard(
  state: State,
  samples: [i16],
  batch: Batch,
  found: Found,
  times: Times,
  gaps: [Gap],
  done: Int,
) {
  require 0 <= done <= batch.size, batch.size == samples.size, found.has(batch, batch.size)
  require state.window == batch.sound[..long_window], state.is_above == batch.was_above
  require every at in 0..batch.size { batch.sound[long_window + at] == clipped(samples[at]) }
  require times[15] == -state.quiet, gaps.size >= room_for_gaps
  require every at in 0..batch.count(batch.size) {
    times[16 + at] == found.get(at).time() and gaps[at] == gap_before(times, at)
  }

  spec after = state_after(state, samples[..done])
  spec last_time = times[15 + batch.count(done)]
  claim after.window == batch.sound[done..done + long_window]
    and after.is_above == batch.is_above(done)
  claim -longest_gap <= last_time <= done * ticks_per_sample
  claim after.quiet == min(done * ticks_per_sample - last_time, longest_gap)
  claim gaps_from(state, samples[..done]) == gaps[..batch.count(done)]

  if done > 0 {
    spec place = done - 1
    spec before = state_after(state, samples[..place])
    spec window = before.window[1..] + [clipped(samples[place])]
    batch_is_heard(state, samples, batch, found, times, gaps, place)
    same_output(before.window, 0, batch.sound, place)
    same_output(window, 0, batch.sound, done)
    if batch.crosses(place) {
      spec at = batch.count(place)
      spec (from, to) = (output_at(batch.sound, place), output_at(batch.sound, done))
      spec ticks = ticks_to_zero(i32(from.abs()), i32((from - to).abs()))
      prove times[16 + at] == place * ticks_per_sample + ticks
    }
  }
}

// One sound is the other upside down. The lowest sample has no opposite, so it becomes the highest.
pub spec fn is_inverse(sound: [i16], inverted: [i16]) -> Bool {
  sound.size == inverted.size
    and every at in 0..sound.size { max(inverted[at], -32_767) == -Int(max(sound[at], -32_767)) }
}

spec fn State.is_opposite(self, other: State) -> Bool {
  @quiet == other.quiet
    and (if @is_above is some(side) {
      other.is_above == (not side)
    } else {
      other.is_above is none
    })
    and every at in 0..long_window { other.window[at] == -Int(@window[at]) }
}

pub proof fn inverse_has_same_gaps(sound: [i16], inverted: [i16]) {
  require is_inverse(sound, inverted)
  claim gaps_from(blank(), inverted) == gaps_from(blank(), sound)

  stays_opposite(sound, inverted)
}

proof fn stays_opposite(sound: [i16], inverted: [i16]) {
  require is_inverse(sound, inverted)
  claim state_after(blank(), sound).is_opposite(state_after(blank(), inverted))
  claim gaps_from(blank(), inverted) == gaps_from(blank(), sound)

  if sound.size > 0 {
    spec last = sound.size - 1
    stays_opposite(sound[..last], inverted[..last])
    hears_opposite(
      state_after(blank(), sound[..last]),
      state_after(blank(), inverted[..last]),
      sound[last],
      inverted[last],
    )
  }
}

proof fn hears_opposite(state: State, other: State, sample: i16, inverted: i16) {
  require state.is_opposite(other), clipped(inverted) == -Int(clipped(sample))
  claim state.hear(sample).0.is_opposite(other.hear(inverted).0)
  claim state.hear(sample).1 == other.hear(inverted).1

  outputs_match(other.window, 0, state.window, 0, -1)
  outputs_match(
    other.window[1..] + [clipped(inverted)],
    0,
    state.window[1..] + [clipped(sample)],
    0,
    -1,
  )
}
