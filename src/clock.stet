// Turns the gaps between zero crossings into bits. It never sees which way the signal crossed.
//
// A lead-in sets the clock going. From then on, each crossing is taken for whichever is nearer, a
// bit's boundary or its middle, and how early or late it came corrects the clock's phase and speed.
must not panic

part lanes, proofs/clock

import ./crossings { Gap, longest_gap, ticks_per_sample }
import ./framing { Bits, Deframer }

// This many evenly spaced crossings are a lead-in. Data never has so many zeros in a row.
const lock_intervals = 16

// A bit is recorded as 20 samples. The longest that we lock on to is less than twice the shortest,
// so a run of ones on a slow tape can't pass for a lead-in on a fast one.
const min_lock_period = 15 * ticks_per_sample
const max_lock_period = 29 * ticks_per_sample

// Once it's locked, the clock follows the tape further, but not to where ones would be a lead-in.
const min_period = 10 * ticks_per_sample
const max_period = 2 * min_lock_period

// A crossing's error is divided by these. Smaller ones follow more wow, and let in more hiss.
const phase_damping = 4
const period_damping = 32

// A boundary with no flip adds strain, and a good one takes 1 away. Too much loses the lock.
const strain_of_a_miss = 4
const max_strain = 16

// A clock that has read this many zeros in a row is reading a lead-in.
const settled_zeros = lock_intervals * 3 / 4

// The latest run of evenly spaced crossings. The span is from its first to its last.
type Tone { span: Int = 0, intervals: Int where 0 <= it < lock_intervals = 0 }
  where 0 <= span <= intervals * longest_gap

// Also returns the mean interval, each time that the run gets long enough for a lead-in.
inline fn Tone.extended(self, gap: Gap) -> (Tone, Int?) {
  is_within_a_quarter_of_the_mean = 4 * (Int(gap) * @intervals - @span).abs() <= @span
  if not is_within_a_quarter_of_the_mean { return (Tone { span: gap, intervals: 1 }, none) }
  if @intervals + 1 == lock_intervals { return (Tone {}, (@span + gap) / lock_intervals) }
  (Tone { span: @span + gap, intervals: @intervals + 1 }, none)
}

// Where the clock believes that the current bit is, and what it has seen of it.
type Lock {
  // How far the last crossing was after the bit's start.
  offset: Int where -max_period <= it <= max_period = 0,
  period: Int where min_period <= it <= max_period,
  // These count crossings as odd or even, so hiss that crosses and comes back cancels out.
  flipped_at_boundary: Bool = true,
  flipped_in_middle: Bool = false,
  // Zeros in a row with a good boundary, up to `settled_zeros`.
  clean_zeros: Int where 0 <= it <= settled_zeros = 0,
  strain: Int where 0 <= it <= max_strain = 0,
}

// Counts the bits that had no crossing at all, until the lock can't bear any more. They're zeros.
inline fn silent_bits(offset: Int, period: Int, strain: Int) -> Int {
  require -max_period <= offset <= 2 * longest_gap, min_period <= period <= max_period
  require 0 <= strain <= max_strain + strain_of_a_miss
  claim 0 <= result and strain + strain_of_a_miss * result <= max_strain + strain_of_a_miss
  claim -max_period <= offset - result * period
  claim if 4 * offset < 3 * period { result == 0 }
  claim 4 * (offset - result * period) < 3 * period
    or strain + strain_of_a_miss * result > max_strain

  var count = 0
  while strain + strain_of_a_miss * count <= max_strain
      and 4 * (offset - count * period) >= 3 * period {
    count += 1
  }

  count
}

// A lock can bear only so many bits that no crossing paid for. This is four times as many.
spec fn credit(lock: Lock?) -> Int {
  if lock is some(held) { max_strain + strain_of_a_miss - held.strain } else { 0 }
}

// Returns the lock, unless it's lost, and the bits that ended before this crossing.
inline fn Lock.followed(self, gap: Gap) -> (Lock?, Bits) {
  claim result.1.count <= 6 and result.1.value <= 1
  claim 4 * result.1.count + credit(result.0) <= credit(self) + 5

  var lock = copy self, offset = @offset + gap, bits = Bits { value: 0, count: 0 }
  if 4 * offset >= 3 * @period {
    first_strain = if @flipped_at_boundary {
      max(@strain - 1, 0)
    } else {
      @strain + strain_of_a_miss
    }

    missed = silent_bits(offset - @period, @period, first_strain)
    (count, strain) = (1 + missed, first_strain + strain_of_a_miss * missed)
    offset -= count * @period
    bits = Bits { value: u32(@flipped_in_middle), count }
    if strain > max_strain { return (none, bits) }
    is_clean_zero = @flipped_at_boundary and not @flipped_in_middle and count == 1
    clean_zeros = if is_clean_zero { min(@clean_zeros + 1, settled_zeros) } else { 0 }
    lock = Lock { period: @period, flipped_at_boundary: false, clean_zeros, strain }
  }

  is_middle = 4 * offset >= @period
  lock.flipped_in_middle = lock.flipped_in_middle != is_middle
  lock.flipped_at_boundary = lock.flipped_at_boundary == is_middle

  error = offset - if is_middle { @period / 2 } else { 0 }
  period = @period + error / period_damping
  if not (min_period <= period <= max_period) { return (none, bits) }
  (Lock { ..lock, offset: offset - error / phase_damping, period }, bits)
}

pub type BitClock { tone: Tone = Tone {}, lock: Lock? = none }

pub fn BitClock.new() -> BitClock { BitClock {} }

// Takes the gap before the next crossing. Returns the clock after it, and any bits that it
// completes.
pub fn BitClock.cross(self, gap: Gap) -> (BitClock, Bits) {
  claim never panics
  claim terminates
  claim 4 * result.1.count + result.0.credit() <= @credit() + 4 * bits_per_crossing

  (lock, bits) = if @lock is some(held) {
    held.followed(gap)
  } else {
    (none, Bits { value: 0, count: 0 })
  }

  (tone, mean) = @tone.extended(gap)

  // A clock that already reads this lead-in knows the speed better than one run of crossings does.
  // Any other is replaced, so damage to one block can't throw the clock off for the next.
  is_settled = lock is some(kept) and kept.clean_zeros >= settled_zeros
  if mean is some(period) and min_lock_period <= period <= max_lock_period and not is_settled {
    return (
      BitClock { tone, lock: Lock { period } },
      Bits { ..bits, count: bits.count + lock_intervals },
    )
  }

  (BitClock { tone, lock }, bits)
}

// A run of crossings also saves up for the zeros of a lead-in, and for a new lock's credit.
spec fn BitClock.credit(self) -> Int { credit(@lock) + 6 * @tone.intervals }

// The plain version, for claims, takes one crossing at a time.
pub spec fn clock_after(clock: BitClock, gaps: [Gap]) -> BitClock {
  last = gaps.last() else return clock
  clock_after(clock, gaps[..gaps.size - 1]).cross(last).0
}

pub spec fn bits_from(clock: BitClock, gaps: [Gap]) -> [Bool] {
  // No sound gives more bits than this.
  claim 4 * result.size + clock_after(clock, gaps).credit()
    <= clock.credit() + 4 * bits_per_crossing * gaps.size

  last = gaps.last() else return []
  earlier = gaps[..gaps.size - 1]
  bits_from(clock, earlier) + clock_after(clock, earlier).cross(last).1.list()
}

// However they're spaced, crossings give at most this many bits each, plus `spare_bits` in all.
pub const bits_per_crossing = 3
pub const spare_bits = 28

// Both have come from `start` and `held` through these crossings.
spec fn has_taken(
  clock: BitClock,
  deframer: Deframer,
  start: BitClock,
  held: Deframer,
  gaps: [Gap],
) -> Bool {
  clock == clock_after(start, gaps) and deframer.is_longer(held, bits_from(start, gaps))
}

fn BitClock.cross_all(edit self, gaps: [Gap], edit deframer: Deframer) {
  proved require deframer.size + bits_from(self, gaps).size <= framing.capacity
  claim has_taken(self, deframer, old self, old deframer, gaps)

  for at, gap in gaps {
    invariant has_taken(self, deframer, old self, old deframer, gaps[..at])

    proof taken_in_parts(old self, gaps, at + 1, gaps.size)
    (clock, bits) = @cross(gap)
    deframer.push(bits)
    self = clock
  }
}

// Does the same, but drops the bits.
fn BitClock.skip_all(edit self, gaps: [Gap]) {
  claim self == clock_after(old self, gaps)

  for gap in gaps { self = @cross(gap).0 }
}
