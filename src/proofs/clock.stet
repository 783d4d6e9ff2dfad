// Lemmas about the plain version of the clock, and about how a lane follows it.
part of clock

// It makes no difference where the crossings are cut.
pub proof fn gaps_join(clock: BitClock, first: [Gap], second: [Gap]) {
  decreases second.size
  claim clock_after(clock, first + second) == clock_after(clock_after(clock, first), second)
  claim bits_from(clock, first + second)
    == bits_from(clock, first) + bits_from(clock_after(clock, first), second)

  if second.size > 0 { gaps_join(clock, first, second[..second.size - 1]) }
}

proof fn taken_in_parts(clock: BitClock, gaps: [Gap], at: Int, to: Int) {
  require 0 <= at <= to <= gaps.size

  spec middle = clock_after(clock, gaps[..at])
  claim clock_after(clock, gaps[..to]) == clock_after(middle, gaps[at..to])
  claim bits_from(clock, gaps[..to])
    == bits_from(clock, gaps[..at]) + bits_from(middle, gaps[at..to])
  claim bits_from(clock, gaps[..to]).size <= bits_from(clock, gaps).size
}

proof fn next_leg(clock: BitClock, gaps: [Gap], from: Int, at: Int, to: Int) {
  require 0 <= from <= at, at + leg_size <= to <= gaps.size

  spec middle = clock_after(clock, gaps[from..at])
  spec bits = bits_from(clock, gaps[from..at + leg_size])
  claim clock_after(clock, gaps[from..at + leg_size]) == clock_after(middle, leg_at(gaps, at))
  claim bits == bits_from(clock, gaps[from..at]) + bits_from(middle, leg_at(gaps, at))
  claim bits.size <= bits_from(clock, gaps[from..to]).size

  taken_in_parts(clock, gaps[from..to], at - from, at + leg_size - from)
}

proof fn haul_is_bits(haul: Haul, bits: [Bool]) {
  claim if haul.has(bits) {
    Bits { value: haul.bits, count: haul.next_bit.trailing_zeros() }.list() == bits
  }
}
