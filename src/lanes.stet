// Runs the clock over a long list of crossings, with the very result of taking them one at a time.
//
// Each crossing depends on the one before, but the clock soon forgets how it started. So the list
// is cut into 16 parts, and each gets a lane of a vector, which starts from a guess and warms up on
// the end of the part before. A lane's bits are used only from where its clock is seen to equal the
// true one. Everything else is left to `BitClock.cross`, so a bad guess costs only time.
part of clock

import masks
import ./framing { Bits }

const lane_count = 16

// The lanes' clocks are noted after each leg, which is this many crossings.
const leg_size = 32
const warm_up_legs = 6
const max_legs = warm_up_legs + 32

// `Lanes.run` is at its best with this many crossings, or a few more.
pub const round_size = leg_size * (warm_up_legs + lane_count * (max_legs - warm_up_legs))

// Times have to be below this, which leaves an i32 room for the end of their bit.
pub const max_time = (1 << 31) - (1 << 20)

// Lanes aren't used across a silence of this long. That keeps the span of a tone within an i32.
const max_gap = 1 << 26

type Row = [i32; lane_count]
type Stride = Int where 0 <= it <= leg_size * max_legs  // How far apart the lanes' parts begin.

// A `BitClock` in each lane. A flag is 0 or -1, and a lane with no lock has junk in its lock's
// fields.
type Clocks {
  span: Row = [0; lane_count],  // From the tone's start to its last crossing.
  last: Row = [0; lane_count],
  intervals: Row = [0; lane_count],
  is_locked: Row = [0; lane_count],
  boundary: Row = [0; lane_count],
  period: Row = [0; lane_count],
  flipped_at_boundary: Row = [0; lane_count],
  flipped_in_middle: Row = [0; lane_count],
  clean_zeros: Row = [0; lane_count],
  strain: Row = [0; lane_count],
}

fn Clocks.get(self, lane: Int) -> BitClock {
  last = Int(@last[lane])
  tone = Tone { start: last - @span[lane], last, intervals: @intervals[lane] }
  if @is_locked[lane] == 0 { return BitClock { tone } }
  lock = Lock {
    boundary: @boundary[lane],
    period: @period[lane],
    flipped_at_boundary: @flipped_at_boundary[lane] != 0,
    flipped_in_middle: @flipped_in_middle[lane] != 0,
    clean_zeros: min(Int(@clean_zeros[lane]), settled_zeros),
    strain: @strain[lane],
  }

  BitClock { tone, lock }
}

fn Clocks.set(edit self, lane: Int, clock: BitClock) {
  @span[lane] = i32(clock.tone.last - clock.tone.start)
  @last[lane] = i32(clock.tone.last)
  @intervals[lane] = i32(clock.tone.intervals)
  @is_locked[lane] = -i32(clock.lock is not none)
  lock = clock.lock else return
  @boundary[lane] = i32(lock.boundary)
  @period[lane] = i32(lock.period)
  @flipped_at_boundary[lane] = -i32(lock.flipped_at_boundary)
  @flipped_in_middle[lane] = -i32(lock.flipped_in_middle)
  @clean_zeros[lane] = i32(lock.clean_zeros)
  @strain[lane] = i32(lock.strain)
}

// What the lanes made of one leg.
type Leg {
  bits: [u32; lane_count] = [0; lane_count],
  // This has a 1 where the next would go, if it fits.
  next_bit: [u32; lane_count] = [1; lane_count],
  // A lane is upset if its lock was lost or replaced, or if one crossing ended several bits. What
  // it made of the leg is then junk.
  is_upset: Row = [0; lane_count],
}

// Does what `BitClock.cross` does, in each lane that this doesn't upset. With `max_time` and
// `max_gap`, only junk can wrap.
inline fn Clocks.cross(edit self, times: Row, edit leg: Leg) {
  for k in 0..lane_count {
    period = @period[k]
    last_moment = (period +% period +% period -% 1) >> 2  // The bit has ended after this.
    has_ended = times[k] -% @boundary[k] > last_moment
    was_good = @flipped_at_boundary[k]
    was_one = @flipped_in_middle[k]
    strain = max(@strain[k] +% ((was_good & -(strain_of_a_miss + 1)) +% strain_of_a_miss), 0)
    clean_zeros = (@clean_zeros[k] +% 1) & was_good & ~was_one
    bit = leg.next_bit[k]
    leg.bits[k] = if has_ended { leg.bits[k] | (bit & u32.wrap(was_one)) } else { leg.bits[k] }
    leg.next_bit[k] = if has_ended { bit +% bit } else { bit }
    @strain[k] = if has_ended { strain } else { @strain[k] }
    @clean_zeros[k] = if has_ended { clean_zeros } else { @clean_zeros[k] }
    boundary = if has_ended { @boundary[k] +% period } else { @boundary[k] }

    offset = times[k] -% boundary
    is_middle = -i32(offset *% 4 >= period)
    @flipped_in_middle[k] = (if has_ended { 0 } else { was_one }) ^ is_middle
    @flipped_at_boundary[k] = (if has_ended { 0 } else { was_good }) ^ ~is_middle
    error = offset -% (is_middle & (period >> 1))
    @boundary[k] = boundary +% error / phase_damping
    @period[k] = period +% error / period_damping

    // Each of these is negative if it's past its limit.
    room = (last_moment -% offset)
      | (max_strain -% @strain[k])
      | (@period[k] -% min_period)
      | (max_period -% @period[k])

    gap = times[k] -% @last[k]
    drift = gap *% @intervals[k] -% @span[k]
    is_even = max(drift, 0 -% drift) <= @span[k] >> 2
    span = (if is_even { @span[k] } else { 0 }) +% gap
    intervals = (if is_even { @intervals[k] } else { 0 }) +% 1
    is_run = intervals == lock_intervals
    @last[k] = times[k]
    @span[k] = if is_run { 0 } else { span }
    @intervals[k] = intervals & (lock_intervals - 1)

    is_lead_in = is_run
      & (span >= lock_intervals * min_lock_period)
      & (span < lock_intervals * (max_lock_period + 1))
    relocks = is_lead_in & ((@clean_zeros[k] & @is_locked[k]) < settled_zeros)
    leg.is_upset[k] = if relocks { -1 } else { leg.is_upset[k] | (room & @is_locked[k]) }
  }
}

// Makes a row for each of the lanes' next 16 times.
simd fn transpose(times: [i32], stride: Stride, edit steps: [Row]) {
  require times.size >= (lane_count - 1) * stride + lane_count, steps.size >= lane_count

  var rows = [[i32(0); lane_count]; lane_count]
  for lane in 0..lane_count {
    for k in 0..lane_count { rows[lane][k] = times[lane * stride + k] }
  }

  // That takes four perfect shuffles.
  for _ in 0..4 {
    var mixed = [[i32(0); lane_count]; lane_count]
    for row in 0..lane_count {
      for k in 0..lane_count {
        mixed[row][k] = rows[row / 2 + 8 * (k % 2)][8 * (row % 2) + k / 2]
      }
    }

    rows = copy mixed
  }

  for row in 0..lane_count {
    for k in 0..lane_count { steps[row][k] = rows[row][k] }
  }
}

// The notes on a round. Nothing is kept from one to the next.
pub type Lanes {
  // Before each leg, and after the last.
  clocks: [Clocks; max_legs + 1] = [Clocks {}; max_legs + 1],
  bits: [[u32; lane_count]; max_legs] = [[0; lane_count]; max_legs],
  next_bits: [[u32; lane_count]; max_legs] = [[0; lane_count]; max_legs],
  upset: [u16; max_legs] = [0; max_legs],
}

pub inline fn Lanes.new() -> Lanes { Lanes {} }

// Takes `clock` through these crossings, and passes `emit` the bits.
// This isn't a `simd fn`, so that those that it calls aren't inlined, and keep their AVX-512
// versions.
pub fn Lanes.run(edit self, edit clock: BitClock, times: [i32], emit: fn(Bits)) {
  legs = min(warm_up_legs + (times.size / leg_size - warm_up_legs) / lane_count, max_legs)
  if legs <= warm_up_legs or not fits_in_lanes(clock, times) {
    clock.cross_all(times, emit)
    return
  }

  stride = leg_size * (legs - warm_up_legs)
  @clocks[0].set(0, clock)
  for lane in 1..lane_count { @clocks[0].set(lane, guess_after(times[..lane * stride])) }
  var steps = [[i32(0); lane_count]; leg_size]
  for leg in 0..legs {
    for at in 0..leg_size by lane_count {
      transpose(times[leg_size * leg + at..], stride, edit steps[at..])
    }

    @run_leg(leg, steps)
    @mend_leg(leg, times[leg_size * leg..], stride)
  }

  for lane in 0..lane_count { @join(edit clock, lane, legs, times[lane * stride..], emit) }
  clock.cross_all(times[lane_count * stride + leg_size * warm_up_legs..], emit)
}

simd fn fits_in_lanes(clock: BitClock, times: [i32]) -> Bool {
  require times.size > 0

  var widest = i32(0)
  for i in 1..times.size { widest = max(widest, times[i] -% times[i - 1]) }
  widest < max_gap and Int(times[0]) - clock.tone.start < max_gap
}

// Guesses the clock that has taken these crossings, from the last zero that follows a one.
fn guess_after(times: [i32]) -> BitClock {
  recent = times.last_items(256)
  for at in reverse 2..recent.size {
    time = Int(recent[at])
    period = time - recent[at - 1]
    half = Int(recent[at - 1]) - recent[at - 2]
    if min_period <= period <= max_period and 3 * half <= 2 * period <= 5 * half {
      var clock = BitClock {
        tone: Tone { start: time, last: time },
        lock: Lock { boundary: time, period },
      }

      clock.cross_all(recent[at + 1..], _ => {})
      return clock
    }
  }

  last = Int(recent[recent.size - 1])
  BitClock { tone: Tone { start: last, last } }
}

simd fn Lanes.run_leg(edit self, number: Int, steps: [Row]) {
  var clocks = copy @clocks[number], leg = Leg {}
  for step in steps { clocks.cross(step, edit leg) }

  // A lane with no lock has no bits.
  var bits = [u32(0); lane_count], next_bits = [u32(0); lane_count]
  for k in 0..lane_count {
    bits[k] = if clocks.is_locked[k] == 0 { 0 } else { leg.bits[k] }
    next_bits[k] = if clocks.is_locked[k] == 0 { 1 } else { leg.next_bit[k] }
  }

  (@clocks[number + 1], @bits[number], @next_bits[number]) = (clocks, bits, next_bits)
  @upset[number] = masks.bitmask_x16(k => leg.is_upset[k] < 0)
}

// Gives each upset lane the clock that it should have after this leg.
inline fn Lanes.mend_leg(edit self, number: Int, times: [i32], stride: Stride) {
  var upset = u64(@upset[number])
  while upset != 0 {
    lane = masks.first_set_bit(upset)
    var clock = @clocks[number].get(lane)
    clock.cross_all(times[lane * stride..][..leg_size], _ => {})
    @clocks[number + 1].set(lane, clock)
    upset = masks.clear_first_set_bit(upset)
  }
}

// Takes the true clock through one lane's part, whose warm-up the lane before has dealt with.
inline fn Lanes.join(
  self,
  edit clock: BitClock,
  lane: Int,
  legs: Int,
  times: [i32],
  emit: fn(Bits),
) {
  var first = if lane == 0 { 0 } else { warm_up_legs }
  while clock != @clocks[first].get(lane) {
    if first == legs { return }
    clock.cross_all(times[leg_size * first..][..leg_size], emit)
    first += 1
  }

  for leg in first..legs {
    if (@upset[leg] >> lane) & 1 == 0 {
      emit(Bits { value: @bits[leg][lane], count: @next_bits[leg][lane].trailing_zeros() })
    } else {
      clock = @clocks[leg].get(lane)
      clock.cross_all(times[leg_size * leg..][..leg_size], emit)
    }
  }

  clock = @clocks[legs].get(lane)
}

fn BitClock.cross_all(edit self, times: [i32], emit: fn(Bits)) {
  for time in times {
    @cross(time, bit => emit(Bits { value: u32(bit), count: 1 }))
  }
}
