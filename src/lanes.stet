// Runs the clock over a long list of crossings, with the very result of taking them one at a time.
//
// Each crossing depends on the one before, but the clock soon forgets how it started. So the list
// is cut into 16 parts, and each gets a lane of a vector, which starts from a guess and warms up on
// the end of the part before. A lane's bits are used only from where its clock is seen to equal the
// true one. Everything else is left to `BitClock.cross`, so a bad guess costs only time.
part of clock

import masks

const lane_count = 16

// The lanes' clocks are noted after each leg, which is this many crossings.
const leg_size = 32
const warm_up_legs = 6
const max_legs = warm_up_legs + 32

// `Lanes.run` is at its best with this many crossings, or a few more.
pub const round_size = leg_size * (warm_up_legs + lane_count * (max_legs - warm_up_legs))

type Row = [i32; lane_count]
type Gaps = [Gap; lane_count]
type Stride = Int where 0 <= it <= leg_size * max_legs  // How far apart the lanes' parts begin.
type LaneNumber = Int where 0 <= it < lane_count

// A `BitClock`, as a lane has it. A flag is 0 or -1, and with no lock, the lock's fields are junk.
data Lane {
  span: i32,
  intervals: i32,
  is_locked: i32 = 0,
  offset: i32 = 0,
  period: i32 = 0,
  flipped_at_boundary: i32 = 0,
  flipped_in_middle: i32 = 0,
  clean_zeros: i32 = 0,
  strain: i32 = 0,
}

fn Lane.of(clock: BitClock) -> Lane {
  (span, intervals) = (i32(clock.tone.span), i32(clock.tone.intervals))
  lock = clock.lock else return Lane { span, intervals }
  Lane {
    span,
    intervals,
    is_locked: -1,
    offset: i32(lock.offset),
    period: i32(lock.period),
    flipped_at_boundary: -i32(lock.flipped_at_boundary),
    flipped_in_middle: -i32(lock.flipped_in_middle),
    clean_zeros: i32(lock.clean_zeros),
    strain: i32(lock.strain),
  }
}

fn Lane.clock(self) -> BitClock {
  tone = Tone { span: @span, intervals: @intervals }
  if @is_locked == 0 { return BitClock { tone } }
  lock = Lock {
    offset: @offset,
    period: @period,
    flipped_at_boundary: @flipped_at_boundary != 0,
    flipped_in_middle: @flipped_in_middle != 0,
    clean_zeros: @clean_zeros,
    strain: @strain,
  }

  BitClock { tone, lock }
}

// What a lane has made of a leg so far.
data Haul {
  bits: u32 = 0,
  next_bit: u32 = 1,  // This has a 1 where the next would go, if it fits.
  // This is negative once the lock is lost or replaced, or one crossing ends several bits. The lane
  // and its bits are then junk.
  upset: i32 = 0,
}

// Does what `BitClock.cross` does, with no branches, unless that upsets the lane. Only junk wraps.
inline fn Lane.cross(self, haul: Haul, gap: Gap) -> (Lane, Haul) {
  last_moment = (@period +% @period +% @period -% 1) >> 2  // The bit has ended after this.
  reached = @offset +% gap
  has_ended = reached > last_moment
  (was_good, was_one) = (@flipped_at_boundary, @flipped_in_middle)
  next_strain = max(@strain +% ((was_good & -(strain_of_a_miss + 1)) +% strain_of_a_miss), 0)
  next_zeros = min(@clean_zeros +% 1, settled_zeros) & was_good & ~was_one
  strain = if has_ended { next_strain } else { @strain }
  clean_zeros = if has_ended { next_zeros } else { @clean_zeros }
  offset = if has_ended { reached -% @period } else { reached }

  is_middle = -i32(offset *% 4 >= @period)
  error = offset -% (is_middle & (@period >> 1))
  period = @period +% error / period_damping

  // Each of these is negative if it's past its limit.
  room = (last_moment -% offset)
    | (max_strain -% strain)
    | (period -% min_period)
    | (max_period -% period)

  drift = gap *% @intervals -% @span
  is_even = max(drift, 0 -% drift) <= @span >> 2
  span = (if is_even { @span } else { 0 }) +% gap
  intervals = (if is_even { @intervals } else { 0 }) +% 1
  is_run = intervals == lock_intervals
  is_lead_in = is_run
    & (span >= lock_intervals * min_lock_period)
    & (span < lock_intervals * (max_lock_period + 1))
  relocks = is_lead_in & ((clean_zeros & @is_locked) < settled_zeros)

  lane = Lane {
    span: if is_run { 0 } else { span },
    intervals: intervals & (lock_intervals - 1),
    is_locked: @is_locked,
    offset: offset -% error / phase_damping,
    period,
    flipped_at_boundary: (if has_ended { 0 } else { was_good }) ^ ~is_middle,
    flipped_in_middle: (if has_ended { 0 } else { was_one }) ^ is_middle,
    clean_zeros,
    strain,
  }

  more = Haul {
    bits: if has_ended { haul.bits | (haul.next_bit & u32.wrap(was_one)) } else { haul.bits },
    next_bit: if has_ended { haul.next_bit +% haul.next_bit } else { haul.next_bit },
    upset: if relocks { -1 } else { haul.upset | (room & @is_locked) },
  }

  (lane, more)
}

// A vector for each field of a `Lane`.
type Clocks {
  span: Row = [0; lane_count],
  intervals: Row = [0; lane_count],
  is_locked: Row = [0; lane_count],
  offset: Row = [0; lane_count],
  period: Row = [0; lane_count],
  flipped_at_boundary: Row = [0; lane_count],
  flipped_in_middle: Row = [0; lane_count],
  clean_zeros: Row = [0; lane_count],
  strain: Row = [0; lane_count],
}

inline fn Clocks.get(self, k: LaneNumber) -> Lane {
  Lane {
    span: @span[k],
    intervals: @intervals[k],
    is_locked: @is_locked[k],
    offset: @offset[k],
    period: @period[k],
    flipped_at_boundary: @flipped_at_boundary[k],
    flipped_in_middle: @flipped_in_middle[k],
    clean_zeros: @clean_zeros[k],
    strain: @strain[k],
  }
}

inline fn Clocks.set(edit self, k: LaneNumber, lane: Lane) {
  @span[k] = lane.span
  @intervals[k] = lane.intervals
  @is_locked[k] = lane.is_locked
  @offset[k] = lane.offset
  @period[k] = lane.period
  @flipped_at_boundary[k] = lane.flipped_at_boundary
  @flipped_in_middle[k] = lane.flipped_in_middle
  @clean_zeros[k] = lane.clean_zeros
  @strain[k] = lane.strain
}

// A vector for each field of a `Haul`.
type Hauls {
  bits: [u32; lane_count] = [0; lane_count],
  next_bit: [u32; lane_count] = [1; lane_count],
  upset: Row = [0; lane_count],
}

inline fn Hauls.get(self, k: LaneNumber) -> Haul {
  Haul { bits: @bits[k], next_bit: @next_bit[k], upset: @upset[k] }
}

inline fn Clocks.cross(edit self, edit hauls: Hauls, gaps: Gaps) {
  for k in 0..lane_count {
    (lane, haul) = @get(k).cross(hauls.get(k), gaps[k])
    @set(k, lane)
    (hauls.bits[k], hauls.next_bit[k], hauls.upset[k]) = (haul.bits, haul.next_bit, haul.upset)
  }
}

// Makes a row for each of the lanes' next 16 gaps.
simd fn transpose(gaps: [Gap], stride: Stride, edit steps: [Gaps]) {
  require gaps.size >= (lane_count - 1) * stride + lane_count, steps.size >= lane_count

  var rows: [Gaps; lane_count] = [[0; lane_count]; lane_count]
  for lane in 0..lane_count {
    for k in 0..lane_count { rows[lane][k] = gaps[lane * stride + k] }
  }

  // That takes four perfect shuffles.
  rows = shuffled(shuffled(shuffled(shuffled(rows))))
  for row in 0..lane_count {
    for k in 0..lane_count { steps[row][k] = rows[row][k] }
  }
}

inline fn shuffled(rows: [Gaps; lane_count]) -> [Gaps; lane_count] {
  var mixed: [Gaps; lane_count] = [[0; lane_count]; lane_count]
  for row in 0..lane_count {
    for k in 0..lane_count {
      mixed[row][k] = rows[row / 2 + 8 * (k % 2)][8 * (row % 2) + k / 2]
    }
  }

  mixed
}

// The notes on one leg.
type Leg {
  after: Clocks = Clocks {},
  bits: [u32; lane_count] = [0; lane_count],
  next_bits: [u32; lane_count] = [0; lane_count],
  upset: u16 = 0,  // The lanes whose bits are junk.
}

// The notes on a round. Nothing is kept from one to the next.
pub type Lanes { legs: [Leg; max_legs + 1] = [Leg {}; max_legs + 1] }  // The first is the guesses.

pub inline fn Lanes.new() -> Lanes { Lanes {} }

// Takes `clock` through these crossings, and gives the deframer the bits. Returns how many legs'
// bits came from the lanes, so that a test can see that they're of use.
// This isn't a `simd fn`, so that those that it calls aren't inlined, and keep their AVX-512
// versions.
pub fn Lanes.run(edit self, edit clock: BitClock, gaps: [Gap], edit deframer: Deframer) -> Size {
  legs = min(warm_up_legs + (gaps.size / leg_size - warm_up_legs) / lane_count, max_legs)
  if legs <= warm_up_legs {
    clock.cross_all(gaps, edit deframer)
    return 0
  }

  stride = leg_size * (legs - warm_up_legs)
  @take_notes(clock, gaps, legs, stride)
  var used = 0
  for lane in 0..lane_count {
    used += @join(edit clock, lane, legs, gaps[lane * stride..], edit deframer)
  }

  clock.cross_all(gaps[lane_count * stride + leg_size * warm_up_legs..], edit deframer)
  used
}

inline fn Lanes.take_notes(edit self, clock: BitClock, gaps: [Gap], legs: Size, stride: Stride) {
  for lane in 0..lane_count {
    guess = if lane == 0 { clock } else { guess_after(gaps[..lane * stride]) }
    @legs[0].after.set(lane, Lane.of(guess))
  }

  var steps: [Gaps; leg_size] = [[0; lane_count]; leg_size]
  for leg in 0..legs {
    ahead = gaps[leg_size * leg..]
    transpose(ahead, stride, edit steps[..lane_count])
    transpose(ahead[lane_count..], stride, edit steps[lane_count..])
    @legs[leg + 1].run(@legs[leg].after, steps)
    @legs[leg + 1].mend(@legs[leg].after, ahead, stride)
  }
}

// Guesses the clock that has taken these crossings, from the last zero that follows a one.
fn guess_after(gaps: [Gap]) -> BitClock {
  recent = gaps.last_items(256)
  for at in reverse 1..recent.size {
    (period, half) = (Int(recent[at]), Int(recent[at - 1]))
    if min_period <= period <= max_period and 3 * half <= 2 * period <= 5 * half {
      var clock = BitClock { lock: Lock { period } }
      clock.skip_all(recent[at + 1..])
      return clock
    }
  }

  BitClock {}
}

simd fn Leg.run(edit self, before: Clocks, steps: [Gaps]) {
  var clocks = copy before, hauls = Hauls {}
  for step in steps { clocks.cross(edit hauls, step) }

  // A lane with no lock has no bits.
  var bits = [u32(0); lane_count], next_bits = [u32(0); lane_count]
  for k in 0..lane_count {
    bits[k] = if clocks.is_locked[k] == 0 { 0 } else { hauls.bits[k] }
    next_bits[k] = if clocks.is_locked[k] == 0 { 1 } else { hauls.next_bit[k] }
  }

  (@after, @bits, @next_bits) = (clocks, bits, next_bits)
  @upset = masks.bitmask_x16(k => hauls.upset[k] < 0)
}

// Gives each upset lane the clock that it should have after this leg.
inline fn Leg.mend(edit self, before: Clocks, gaps: [Gap], stride: Stride) {
  var upset = u64(@upset)
  while upset != 0 {
    lane = masks.first_set_bit(upset)
    var clock = before.get(lane).clock()
    clock.skip_all(gaps[lane * stride..][..leg_size])
    @after.set(lane, Lane.of(clock))
    upset = masks.clear_first_set_bit(upset)
  }
}

inline fn Leg.bits_in(self, lane: LaneNumber) -> Bits {
  Bits { value: @bits[lane], count: @next_bits[lane].trailing_zeros() }
}

inline fn Lanes.clock_before(self, leg: Size, lane: LaneNumber) -> BitClock {
  @legs[leg].after.get(lane).clock()
}

// Takes the true clock through one lane's part, whose warm-up the lane before has dealt with.
inline fn Lanes.join(
  self,
  edit clock: BitClock,
  lane: LaneNumber,
  legs: Size,
  gaps: [Gap],
  edit deframer: Deframer,
) -> Size {
  var first = if lane == 0 { 0 } else { warm_up_legs }
  while clock != @clock_before(first, lane) {
    if first == legs { return 0 }
    clock.cross_all(gaps[leg_size * first..][..leg_size], edit deframer)
    first += 1
  }

  var used = 0
  for leg in first..legs {
    notes = @legs[leg + 1]
    if (notes.upset >> lane) & 1 == 0 {
      deframer.push(notes.bits_in(lane))
      used += 1
    } else {
      clock = @clock_before(leg, lane)
      clock.cross_all(gaps[leg_size * leg..][..leg_size], edit deframer)
    }
  }

  clock = @clock_before(legs, lane)
  used
}
