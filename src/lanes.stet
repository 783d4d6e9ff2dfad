// Runs the clock over a long list of crossings, with the very result of taking them one at a time.
//
// Each crossing depends on the one before, but the clock soon forgets how it started. So the list
// is cut into 16 parts, and each gets a lane of a vector, which starts from a guess and warms up on
// the end of the part before. A lane's bits are used only from where its clock is seen to equal the
// true one. Everything else is left to `BitClock.cross`, so a bad guess costs only time.
part of clock

import masks

const lane_count = 16

// The lanes' clocks are noted after each leg, which is this many crossings.
const leg_size = 32
const warm_up_legs = 6
const max_legs = warm_up_legs + 32

// `Lanes.run` is at its best with this many crossings, or a few more.
pub const round_size = leg_size * (warm_up_legs + lane_count * (max_legs - warm_up_legs))

type Row = [i32; lane_count]
type Gaps = [Gap; lane_count]
type Stride = Int where 0 <= it <= leg_size * max_legs  // How far apart the lanes' parts begin.
type LaneNumber = Int where 0 <= it < lane_count

// A `BitClock`, as a lane has it. A flag is 0 or -1, and with no lock, the lock's fields are junk.
data Lane {
  span: i32,
  intervals: i32,
  is_locked: i32 = 0,
  offset: i32 = 0,
  period: i32 = 0,
  flipped_at_boundary: i32 = 0,
  flipped_in_middle: i32 = 0,
  clean_zeros: i32 = 0,
  strain: i32 = 0,
}

spec fn is_flag(flag: i32) -> Bool { flag == 0 or flag == -1 }

spec fn Lane.has_valid_tone(self) -> Bool {
  0 <= @intervals < lock_intervals and 0 <= @span <= @intervals * longest_gap
}

spec fn Lane.has_valid_lock(self) -> Bool {
  -max_period <= @offset <= max_period
    and min_period <= @period <= max_period
    and is_flag(@flipped_at_boundary)
    and is_flag(@flipped_in_middle)
    and 0 <= @clean_zeros <= settled_zeros
    and 0 <= @strain <= max_strain
}

spec fn Lane.is_valid(self) -> Bool {
  @has_valid_tone() and (@is_locked == 0 or (@is_locked == -1 and @has_valid_lock()))
}

spec fn Lane.has(self, clock: BitClock) -> Bool { @is_valid() and @clock() == clock }

fn Lane.of(clock: BitClock) -> Lane {
  claim result.has(clock)

  (span, intervals) = (i32(clock.tone.span), i32(clock.tone.intervals))
  lock = clock.lock else return Lane { span, intervals }
  Lane {
    span,
    intervals,
    is_locked: -1,
    offset: i32(lock.offset),
    period: i32(lock.period),
    flipped_at_boundary: -i32(lock.flipped_at_boundary),
    flipped_in_middle: -i32(lock.flipped_in_middle),
    clean_zeros: i32(lock.clean_zeros),
    strain: i32(lock.strain),
  }
}

inline fn Lane.tone(self) -> Tone {
  proved require @has_valid_tone()

  Tone { span: @span, intervals: @intervals }
}

inline fn Lane.lock(self) -> Lock {
  proved require @has_valid_lock()

  Lock {
    offset: @offset,
    period: @period,
    flipped_at_boundary: @flipped_at_boundary != 0,
    flipped_in_middle: @flipped_in_middle != 0,
    clean_zeros: @clean_zeros,
    strain: @strain,
  }
}

fn Lane.clock(self) -> BitClock {
  proved require @is_valid()

  BitClock { tone: @tone(), lock: if @is_locked == 0 { none } else { @lock() } }
}

// What a lane has made of a leg so far.
data Haul {
  bits: u32 = 0,
  next_bit: u32 = 1,  // This has a 1 where the next would go, if it fits.
  // This is negative once the lock is lost or replaced, or one crossing ends several bits. The lane
  // and its bits are then junk.
  upset: i32 = 0,
}

spec fn Haul.has(self, bits: [Bool]) -> Bool {
  bits.size <= 32 and every k in 0..32 {
    has_bit32(@next_bit, k) == (k == bits.size)
      and has_bit32(@bits, k) == (k < bits.size and bits[k])
  }
}

// Unless it's upset, the lane has just what `start` makes of these crossings.
spec fn Lane.follows(self, haul: Haul, start: BitClock, gaps: [Gap]) -> Bool {
  bits = bits_from(start, gaps)
  haul.upset < 0
    or (@has(clock_after(start, gaps))
      and bits.size <= gaps.size
      and if @is_locked == 0 { bits.size == 0 } else { haul.has(bits) })
}

// Does what `BitClock.cross` does, with no branches, unless that upsets the lane. Only junk wraps.
inline fn Lane.cross(self, haul: Haul, gap: Gap) -> (Lane, Haul) {
  claim if haul.upset < 0 { result.1.upset < 0 }
  claim result.0.is_locked == @is_locked
  claim if @is_valid() and result.1.upset >= 0 {
    result.0.has(@clock().cross(gap).0)
      and is_one_step(haul, result.1, @clock().cross(gap).1, @is_locked != 0)
  }

  (followed, has_ended, room) = @followed(gap)
  (span, intervals, is_lead_in) = @extended(gap)
  relocks = is_lead_in & ((followed.clean_zeros & @is_locked) < settled_zeros)
  one = haul.next_bit & u32.wrap(@flipped_in_middle)
  more = Haul {
    bits: if has_ended { haul.bits | one } else { haul.bits },
    next_bit: if has_ended { haul.next_bit +% haul.next_bit } else { haul.next_bit },
    upset: if relocks { -1 } else { haul.upset | (room & @is_locked) },
  }

  prove if more.upset >= 0 {
    not relocks and haul.upset >= 0 and (@is_locked != -1 or room >= 0)
  } by bits

  prove if is_flag(@flipped_in_middle) {
    one == if @flipped_in_middle == 0 { 0 } else { haul.next_bit }
  } by bits

  prove if is_flag(@is_locked) {
    (followed.clean_zeros & @is_locked) == if @is_locked == 0 { 0 } else { followed.clean_zeros }
  } by bits

  (Lane { ..followed, span, intervals }, more)
}

// Does what `Lock.followed` does. Also returns whether a bit ended, and a number that's negative if
// the lock was lost or several bits ended.
inline fn Lane.followed(self, gap: Gap) -> (Lane, Bool, i32) {
  claim result.0.is_locked == @is_locked
  claim if @has_valid_lock() and result.2 >= 0 {
    result.0.has_valid_lock()
      and @lock().followed(gap).0 == result.0.lock()
      and @lock().followed(gap).1.count == Int(result.1)
      and @lock().followed(gap).1.value == u32(result.1 and @flipped_in_middle != 0)
  }

  last_moment = (@period +% @period +% @period -% 1) >> 2  // The bit has ended after this.
  reached = @offset +% gap
  has_ended = reached > last_moment
  (was_good, was_one) = (@flipped_at_boundary, @flipped_in_middle)
  next_strain = max(@strain +% choose(was_good, -1, strain_of_a_miss), 0)
  next_zeros = choose(was_one, 0, choose(was_good, min(@clean_zeros +% 1, settled_zeros), 0))
  strain = if has_ended { next_strain } else { @strain }
  offset = if has_ended { reached -% @period } else { reached }

  is_middle = -i32(offset *% 4 >= @period)
  error = offset -% choose(is_middle, @period >> 1, 0)
  period = @period +% error / period_damping
  lane = Lane {
    ..self,
    offset: offset -% error / phase_damping,
    period,
    flipped_at_boundary: toggled(if has_ended { -1 } else { toggled(was_good, -1) }, is_middle),
    flipped_in_middle: toggled(if has_ended { 0 } else { was_one }, is_middle),
    clean_zeros: if has_ended { next_zeros } else { @clean_zeros },
    strain,
  }

  room = any_negative(
    last_moment -% offset,
    max_strain -% strain,
    period -% min_period,
    max_period -% period,
  )
  proof if @has_valid_lock() and room >= 0 {
    prove reached == @offset + gap and has_ended == (4 * reached >= 3 * @period)
    prove offset == if has_ended { reached - @period } else { reached }
    prove -max_period <= offset and 4 * offset < 3 * @period and 0 <= strain <= max_strain
    prove error == offset - if is_middle == -1 { @period / 2 } else { 0 }
    prove period == @period + error / period_damping and min_period <= period <= max_period
    prove lane.offset == offset - error / phase_damping
    prove lane.has_valid_lock()
    unfold Lock.followed
  }

  (lane, has_ended, room)
}

inline fn choose(flag: i32, if_set: i32, if_clear: i32) -> i32 {
  claim if is_flag(flag) {
    result == if flag == 0 { if_clear } else { if_set }
  }

  if_clear ^ (flag & (if_set ^ if_clear))
}

inline fn toggled(flag: i32, other: i32) -> i32 {
  claim if is_flag(flag) and is_flag(other) {
    result == if flag == other { 0 } else { -1 }
  }

  flag ^ other
}

// The result is negative if any of them is.
inline fn any_negative(a: i32, b: i32, c: i32, d: i32) -> i32 {
  claim (result < 0) == (a < 0 or b < 0 or c < 0 or d < 0)

  a | b | c | d
}

// Does what `Tone.extended` does. Returns the span, the intervals, and whether a lead-in ends here.
inline fn Lane.extended(self, gap: Gap) -> (i32, i32, Bool) {
  claim if @has_valid_tone() {
    (tone, mean) = @tone().extended(gap)
    result.0 == tone.span
      and result.1 == tone.intervals
      and result.2 == (mean is some(period) and min_lock_period <= period <= max_lock_period)
  }

  drift = gap *% @intervals -% @span
  is_even = max(drift, 0 -% drift) <= @span >> 2
  span = (if is_even { @span } else { 0 }) +% gap
  intervals = (if is_even { @intervals } else { 0 }) +% 1
  is_run = intervals == lock_intervals
  is_lead_in = is_run
    & (span >= lock_intervals * min_lock_period)
    & (span < lock_intervals * (max_lock_period + 1))

  (if is_run { 0 } else { span }, intervals & (lock_intervals - 1), is_lead_in)
}

spec fn is_one_step(haul: Haul, more: Haul, bits: Bits, is_locked: Bool) -> Bool {
  if bits.count == 0 {
    return not is_locked or (more.bits == haul.bits and more.next_bit == haul.next_bit)
  }

  is_locked
    and bits.count == 1
    and more.next_bit == haul.next_bit +% haul.next_bit
    and more.bits == if has_bit32(bits.value, 0) { haul.bits | haul.next_bit } else { haul.bits }
}

// A vector for each field of a `Lane`.
type Clocks {
  span: Row = [0; lane_count],
  intervals: Row = [0; lane_count],
  is_locked: Row = [0; lane_count],
  offset: Row = [0; lane_count],
  period: Row = [0; lane_count],
  flipped_at_boundary: Row = [0; lane_count],
  flipped_in_middle: Row = [0; lane_count],
  clean_zeros: Row = [0; lane_count],
  strain: Row = [0; lane_count],
}

inline fn Clocks.get(self, k: LaneNumber) -> Lane {
  Lane {
    span: @span[k],
    intervals: @intervals[k],
    is_locked: @is_locked[k],
    offset: @offset[k],
    period: @period[k],
    flipped_at_boundary: @flipped_at_boundary[k],
    flipped_in_middle: @flipped_in_middle[k],
    clean_zeros: @clean_zeros[k],
    strain: @strain[k],
  }
}

inline fn Clocks.set(edit self, k: LaneNumber, lane: Lane) {
  claim every other in 0..lane_count {
    @get(other) == if other == k { lane } else { (old self).get(other) }
  }

  @span[k] = lane.span
  @intervals[k] = lane.intervals
  @is_locked[k] = lane.is_locked
  @offset[k] = lane.offset
  @period[k] = lane.period
  @flipped_at_boundary[k] = lane.flipped_at_boundary
  @flipped_in_middle[k] = lane.flipped_in_middle
  @clean_zeros[k] = lane.clean_zeros
  @strain[k] = lane.strain
}

// A vector for each field of a `Haul`.
type Hauls {
  bits: [u32; lane_count] = [0; lane_count],
  next_bit: [u32; lane_count] = [1; lane_count],
  upset: Row = [0; lane_count],
}

inline fn Hauls.get(self, k: LaneNumber) -> Haul {
  Haul { bits: @bits[k], next_bit: @next_bit[k], upset: @upset[k] }
}

inline fn Clocks.cross(edit self, edit hauls: Hauls, gaps: Gaps) {
  claim every k in 0..lane_count {
    (@get(k), hauls.get(k)) == (old self).get(k).cross((old hauls).get(k), gaps[k])
  }

  for k in 0..lane_count {
    invariant every j in 0..k {
      (@get(j), hauls.get(j)) == (old self).get(j).cross((old hauls).get(j), gaps[j])
    }

    invariant every j in k..lane_count {
      @get(j) == (old self).get(j) and hauls.get(j) == (old hauls).get(j)
    }

    (lane, haul) = @get(k).cross(hauls.get(k), gaps[k])
    @set(k, lane)
    (hauls.bits[k], hauls.next_bit[k], hauls.upset[k]) = (haul.bits, haul.next_bit, haul.upset)
  }
}

// Makes a row for each of the lanes' next 16 gaps.
simd fn transpose(gaps: [Gap], stride: Stride, edit steps: [Gaps]) {
  require gaps.size >= (lane_count - 1) * stride + lane_count, steps.size >= lane_count
  claim every row in 0..lane_count {
    every lane in 0..lane_count { steps[row][lane] == gaps[lane * stride + row] }
  }

  var rows: [Gaps; lane_count] = [[0; lane_count]; lane_count]
  for lane in 0..lane_count {
    for k in 0..lane_count { rows[lane][k] = gaps[lane * stride + k] }
  }

  // That takes four perfect shuffles.
  rows = shuffled(shuffled(shuffled(shuffled(rows))))
  for row in 0..lane_count {
    for k in 0..lane_count { steps[row][k] = rows[row][k] }
  }
}

inline fn shuffled(rows: [Gaps; lane_count]) -> [Gaps; lane_count] {
  claim every row in 0..lane_count {
    every k in 0..lane_count {
      result[row][k] == rows[row / 2 + 8 * (k % 2)][8 * (row % 2) + k / 2]
    }
  }

  var mixed: [Gaps; lane_count] = [[0; lane_count]; lane_count]
  for row in 0..lane_count {
    for k in 0..lane_count {
      mixed[row][k] = rows[row / 2 + 8 * (k % 2)][8 * (row % 2) + k / 2]
    }
  }

  mixed
}

// The notes on one leg.
type Leg {
  after: Clocks = Clocks {},
  bits: [u32; lane_count] = [0; lane_count],
  next_bits: [u32; lane_count] = [0; lane_count],
  upset: u16 = 0,  // The lanes whose bits are junk.
}

// The notes on this lane are true of `start` and these crossings.
spec fn Leg.is_true(self, lane: LaneNumber, start: BitClock, gaps: [Gap]) -> Bool {
  @after.get(lane).has(clock_after(start, gaps))
    and (has_bit(@upset, lane) or @bits_in(lane).list() == bits_from(start, gaps))
}

spec fn Clocks.is_valid(self) -> Bool {
  every lane in 0..lane_count { @get(lane).is_valid() }
}

// The crossings of the leg that starts here.
spec fn leg_at(gaps: [Gap], at: Int) -> [Gap] {
  if 0 <= at <= gaps.size - leg_size { gaps[at..at + leg_size] } else { [] }
}

spec fn Leg.is_after(self, before: Clocks, gaps: [Gap], at: Int, stride: Stride) -> Bool {
  before.is_valid() and every lane in 0..lane_count {
    @is_true(lane, before.get(lane).clock(), leg_at(gaps, lane * stride + at))
  }
}

// The notes on a round. Nothing is kept from one to the next.
pub type Lanes { legs: [Leg; max_legs + 1] = [Leg {}; max_legs + 1] }  // The first is the guesses.

// Each of this many legs' notes follows from the one before, whatever the first guessed.
spec fn Lanes.are_true(self, legs: Int, gaps: [Gap], stride: Stride) -> Bool {
  0 <= legs <= max_legs and @legs[legs].after.is_valid() and every leg in 0..legs {
    @legs[leg + 1].is_after(@legs[leg].after, gaps, leg_size * leg, stride)
  }
}

pub inline fn Lanes.new() -> Lanes { Lanes {} }

// Takes `clock` through these crossings, and gives the deframer the bits. Returns how many legs'
// bits came from the lanes, so that a test can see that they're of use.
// This isn't a `simd fn`, so that those that it calls aren't inlined, and keep their AVX-512
// versions.
pub fn Lanes.run(edit self, edit clock: BitClock, gaps: [Gap], edit deframer: Deframer) -> Size {
  proved require deframer.size + bits_per_crossing * gaps.size + spare_bits <= framing.capacity

  // Whatever the lanes guess, the result is that of one crossing at a time.
  claim clock == clock_after(old clock, gaps)
  claim deframer.is_longer(old deframer, bits_from(old clock, gaps))

  legs = min(warm_up_legs + (gaps.size / leg_size - warm_up_legs) / lane_count, max_legs)
  if legs <= warm_up_legs {
    clock.cross_all(gaps, edit deframer)
    return 0
  }

  stride = leg_size * (legs - warm_up_legs)
  @take_notes(clock, gaps, legs, stride)
  var used = 0, done = 0
  for lane in 0..lane_count {
    invariant done == if lane == 0 { 0 } else { lane * stride + leg_size * warm_up_legs }
    invariant has_taken(clock, deframer, old clock, old deframer, gaps[..done])

    end = lane * stride + leg_size * legs
    proof taken_in_parts(old clock, gaps, done, end)
    used += @join(edit clock, lane, legs, stride, gaps, edit deframer)
    done = end
  }

  proof taken_in_parts(old clock, gaps, done, gaps.size)
  clock.cross_all(gaps[done..], edit deframer)
  used
}

inline fn Lanes.take_notes(edit self, clock: BitClock, gaps: [Gap], legs: Size, stride: Stride) {
  require legs <= max_legs, (lane_count - 1) * stride + leg_size * legs <= gaps.size
  claim @are_true(legs, gaps, stride)

  for lane in 0..lane_count {
    invariant every earlier in 0..lane { @legs[0].after.get(earlier).is_valid() }

    guess = if lane == 0 { clock } else { guess_after(gaps[..lane * stride]) }
    @legs[0].after.set(lane, Lane.of(guess))
  }

  var steps: [Gaps; leg_size] = [[0; lane_count]; leg_size]
  for leg in 0..legs {
    invariant @are_true(leg, gaps, stride)

    at = leg_size * leg
    transpose(gaps[at..], stride, edit steps[..lane_count])
    transpose(gaps[at + lane_count..], stride, edit steps[lane_count..])
    prove every lane in 0..lane_count { column(steps, lane) == leg_at(gaps, lane * stride + at) }
    @legs[leg + 1].run(@legs[leg].after, steps)
    @legs[leg + 1].mend(@legs[leg].after, gaps, at, stride)
  }
}

// Guesses the clock that has taken these crossings, from the last zero that follows a one.
fn guess_after(gaps: [Gap]) -> BitClock {
  recent = gaps.last_items(256)
  for at in reverse 1..recent.size {
    (period, half) = (Int(recent[at]), Int(recent[at - 1]))
    if min_period <= period <= max_period and 3 * half <= 2 * period <= 5 * half {
      var clock = BitClock { lock: Lock { period } }
      clock.skip_all(recent[at + 1..])
      return clock
    }
  }

  BitClock {}
}

spec fn column(steps: [Gaps], lane: LaneNumber) -> [Gap] {
  claim result.size == steps.size and every at in 0..steps.size { result[at] == steps[at][lane] }

  steps.map(step => step[lane])
}

simd fn Leg.run(edit self, before: Clocks, steps: [Gaps; leg_size]) {
  proved require before.is_valid()
  claim every lane in 0..lane_count {
    has_bit(@upset, lane) or @is_true(lane, before.get(lane).clock(), column(steps, lane))
  }

  var clocks = copy before, hauls = Hauls {}
  for at in 0..leg_size {
    invariant every k in 0..lane_count {
      clocks.get(k).follows(hauls.get(k), before.get(k).clock(), column(steps, k)[..at])
    }

    clocks.cross(edit hauls, steps[at])
  }

  // A lane with no lock has no bits.
  var bits = [u32(0); lane_count], next_bits = [u32(0); lane_count]
  for k in 0..lane_count {
    bits[k] = if clocks.is_locked[k] == 0 { 0 } else { hauls.bits[k] }
    next_bits[k] = if clocks.is_locked[k] == 0 { 1 } else { hauls.next_bit[k] }
  }

  (@after, @bits, @next_bits) = (clocks, bits, next_bits)
  @upset = masks.bitmask_x16(k => hauls.upset[k] < 0)
  prove every k in 0..lane_count {
    has_bit(@upset, k) or @is_true(k, before.get(k).clock(), column(steps, k))
  } by {
    haul_is_bits(
      Haul { bits: @bits[k], next_bit: @next_bits[k] },
      bits_from(before.get(k).clock(), column(steps, k)),
    )
  }
}

// Gives each upset lane the clock that it should have after this leg.
inline fn Leg.mend(edit self, before: Clocks, gaps: [Gap], at: Size, stride: Stride) {
  require (lane_count - 1) * stride + at + leg_size <= gaps.size
  proved require before.is_valid() and every lane in 0..lane_count {
    has_bit(@upset, lane)
      or @is_true(lane, before.get(lane).clock(), leg_at(gaps, lane * stride + at))
  }

  claim @is_after(before, gaps, at, stride)

  var upset = u64(@upset)
  while upset != 0 {
    invariant every k in 0..lane_count {
      has_bit(upset, k) or @is_true(k, before.get(k).clock(), leg_at(gaps, k * stride + at))
    }

    lane = masks.first_set_bit(upset)
    var clock = before.get(lane).clock()
    clock.skip_all(gaps[lane * stride + at..][..leg_size])
    @after.set(lane, Lane.of(clock))
    upset = masks.clear_first_set_bit(upset)
  }
}

inline fn Leg.bits_in(self, lane: LaneNumber) -> Bits {
  Bits { value: @bits[lane], count: @next_bits[lane].trailing_zeros() }
}

inline fn Lanes.clock_before(self, leg: Size, lane: LaneNumber) -> BitClock {
  proved require leg <= max_legs and @legs[leg].after.is_valid()

  @legs[leg].after.get(lane).clock()
}

// Takes the true clock through one lane's part, whose warm-up the lane before has dealt with.
inline fn Lanes.join(
  self,
  edit clock: BitClock,
  lane: LaneNumber,
  legs: Size,
  stride: Stride,
  gaps: [Gap],
  edit deframer: Deframer,
) -> Size {
  spec from = lane * stride + if lane == 0 { 0 } else { leg_size * warm_up_legs }
  spec to = lane * stride + leg_size * legs
  require warm_up_legs <= legs <= max_legs, lane * stride + leg_size * legs <= gaps.size
  proved require @are_true(legs, gaps, stride)
  proved require deframer.size + bits_from(clock, gaps[from..to]).size <= framing.capacity
  claim has_taken(clock, deframer, old clock, old deframer, gaps[from..to]) and result <= legs

  start = lane * stride
  var first = if lane == 0 { 0 } else { warm_up_legs }
  while clock != @clock_before(first, lane) {
    invariant from <= start + leg_size * first and first <= legs
    invariant has_taken(
      clock,
      deframer,
      old clock,
      old deframer,
      gaps[from..start + leg_size * first],
    )

    if first == legs { return 0 }
    proof next_leg(old clock, gaps, from, start + leg_size * first, to)
    clock.cross_all(gaps[start + leg_size * first..][..leg_size], edit deframer)
    first += 1
  }

  var used = 0
  for leg in first..legs {
    invariant 0 <= used <= leg and @legs[leg].after.is_valid()
    invariant has_taken(
      @clock_before(leg, lane),
      deframer,
      old clock,
      old deframer,
      gaps[from..start + leg_size * leg],
    )

    proof next_leg(old clock, gaps, from, start + leg_size * leg, to)
    prove @legs[leg + 1].is_true(
      lane,
      @clock_before(leg, lane),
      leg_at(gaps, start + leg_size * leg),
    )
    notes = @legs[leg + 1]
    if (notes.upset >> lane) & 1 == 0 {
      deframer.push(notes.bits_in(lane))
      used += 1
    } else {
      clock = @clock_before(leg, lane)
      clock.cross_all(gaps[start + leg_size * leg..][..leg_size], edit deframer)
    }
  }

  clock = @clock_before(legs, lane)
  used
}
