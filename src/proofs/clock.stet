// Lemmas about the plain version of the clock, and about how a lane follows it.
part of clock

// It makes no difference where the crossings are cut.
pub proof fn gaps_join(clock: BitClock, first: [Gap], second: [Gap]) {
  decreases second.size
  claim clock_after(clock, first + second) == clock_after(clock_after(clock, first), second)
  claim bits_from(clock, first + second)
    == bits_from(clock, first) + bits_from(clock_after(clock, first), second)

  if second.size > 0 {
    gaps_join(clock, first, second[..second.size - 1])
    prove (first + second)[..first.size + second.size - 1] == first + second[..second.size - 1]
  }
}

proof fn taken_in_parts(clock: BitClock, gaps: [Gap], at: Int, to: Int) {
  require 0 <= at <= to <= gaps.size

  spec middle = clock_after(clock, gaps[..at])
  claim clock_after(clock, gaps[..to]) == clock_after(middle, gaps[at..to])
  claim bits_from(clock, gaps[..to])
    == bits_from(clock, gaps[..at]) + bits_from(middle, gaps[at..to])
  claim bits_from(clock, gaps[..to]).size <= bits_from(clock, gaps).size

  gaps_join(clock, gaps[..at], gaps[at..to])
  gaps_join(clock, gaps[..to], gaps[to..])
  prove gaps[..at] + gaps[at..to] == gaps[..to] and gaps[..to] + gaps[to..] == gaps
}

proof fn next_leg(clock: BitClock, gaps: [Gap], from: Int, at: Int, to: Int) {
  require 0 <= from <= at, at + leg_size <= to <= gaps.size

  spec middle = clock_after(clock, gaps[from..at])
  spec bits = bits_from(clock, gaps[from..at + leg_size])
  claim clock_after(clock, gaps[from..at + leg_size]) == clock_after(middle, leg_at(gaps, at))
  claim bits == bits_from(clock, gaps[from..at]) + bits_from(middle, leg_at(gaps, at))
  claim bits.size <= bits_from(clock, gaps[from..to]).size

  taken_in_parts(clock, gaps[from..to], at - from, at + leg_size - from)
}

proof fn lane_keeps_up(lane: Lane, haul: Haul, start: BitClock, gaps: [Gap], at: Int) {
  require 0 <= at < gaps.size <= leg_size, lane.follows(haul, start, gaps[..at])
  claim lane.cross(haul, gaps[at]).0.follows(lane.cross(haul, gaps[at]).1, start, gaps[..at + 1])

  spec more = lane.cross(haul, gaps[at]).1
  prove gaps[..at + 1][..at] == gaps[..at]
  if more.upset >= 0 and lane.is_locked != 0 {
    haul_grows(haul, more, bits_from(start, gaps[..at]), lane.clock().cross(gaps[at]).1)
  }
}

proof fn haul_grows(haul: Haul, more: Haul, had: [Bool], bits: Bits) {
  require haul.has(had), had.size < 32, is_one_step(haul, more, bits, true)
  claim more.has(had + bits.list())

  prove every k in 0..32 {
    has_bit32(haul.next_bit +% haul.next_bit, k) == has_bit32(haul.next_bit, k - 1)
  } by bits
}

proof fn haul_is_bits(haul: Haul, bits: [Bool]) {
  claim if haul.has(bits) {
    Bits { value: haul.bits, count: haul.next_bit.trailing_zeros() }.list() == bits
  }

  prove every k in 0..32 {
    if has_bit32(haul.next_bit, k) { haul.next_bit.trailing_zeros() <= k }
  } by bits

  prove haul.next_bit.trailing_zeros() == 32
    or has_bit32(haul.next_bit, haul.next_bit.trailing_zeros()) by bits
}
