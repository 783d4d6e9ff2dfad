// Turns the times of zero crossings into bits. It never sees which way the signal crossed.
//
// A lead-in sets the clock going. From then on, each crossing is taken for whichever is nearer, a
// bit's boundary or its middle, and how early or late it came corrects the clock's phase and speed.
part lanes

import ./crossings { ticks_per_sample }

// This many evenly spaced crossings are a lead-in. Data never has so many zeros in a row.
const lock_intervals = 16

// A bit is recorded as 20 samples. The longest that we lock on to is less than twice the shortest,
// so a run of ones on a slow tape can't pass for a lead-in on a fast one.
const min_lock_period = 15 * ticks_per_sample
const max_lock_period = 29 * ticks_per_sample

// Once it's locked, the clock follows the tape further, but not to where ones would be a lead-in.
const min_period = 10 * ticks_per_sample
const max_period = 2 * min_lock_period

// A crossing's error is divided by these. Smaller ones follow more wow, and let in more hiss.
const phase_damping = 4
const period_damping = 32

// A boundary with no flip adds strain, and a good one takes 1 away. Too much loses the lock.
const strain_of_a_miss = 4
const max_strain = 16

// A clock that has read this many zeros in a row is reading a lead-in.
const settled_zeros = lock_intervals * 3 / 4

// The latest run of evenly spaced crossings.
type Tone { start: Int = 0, last: Int = 0, intervals: Int = 0 }

// Returns the mean interval each time that the run gets long enough for a lead-in.
fn Tone.extend(edit self, time: Int) -> Int? {
  span = @last - @start
  is_within_a_quarter_of_the_mean = 4 * ((time - @last) * @intervals - span).abs() <= span
  if not is_within_a_quarter_of_the_mean { (@start, @intervals) = (@last, 0) }
  @last = time
  @intervals += 1
  if @intervals < lock_intervals { return none }

  mean = (time - @start) / lock_intervals
  (@start, @intervals) = (time, 0)
  mean
}

// Where the clock believes that the current bit is, and what it has seen of it.
type Lock {
  boundary: Int,
  period: Int,
  // These count crossings as odd or even, so hiss that crosses and comes back cancels out.
  flipped_at_boundary: Bool = true,
  flipped_in_middle: Bool = false,
  clean_zeros: Int = 0,  // Zeros in a row with a good boundary, up to `settled_zeros`.
  strain: Int = 0,
}

// Emits the bits that ended before this crossing. Returns false if the lock is lost.
fn Lock.follow<E>(edit self, time: Int, emit: fn(Bool) fails E) -> Bool {
  while 4 * (time - @boundary) >= 3 * @period {
    emit(@flipped_in_middle)
    @next_bit()
    if @strain > max_strain { return false }
  }

  offset = time - @boundary
  is_middle = 4 * offset >= @period
  @flipped_in_middle = @flipped_in_middle != is_middle
  @flipped_at_boundary = @flipped_at_boundary == is_middle

  error = offset - Int(is_middle) * (@period / 2)
  @boundary += error / phase_damping
  @period += error / period_damping
  min_period <= @period <= max_period
}

fn Lock.next_bit(edit self) {
  @strain = if @flipped_at_boundary { max(@strain - 1, 0) } else { @strain + strain_of_a_miss }
  is_clean_zero = @flipped_at_boundary and not @flipped_in_middle
  @clean_zeros = if is_clean_zero { min(@clean_zeros + 1, settled_zeros) } else { 0 }
  @boundary += @period
  @flipped_at_boundary = false
  @flipped_in_middle = false
}

pub type BitClock { tone: Tone = Tone {}, lock: Lock? = none }

pub fn BitClock.new() -> BitClock { BitClock {} }

// From now on, times will be counted from this one.
pub fn BitClock.count_from(edit self, time: Int) {
  @tone.start -= time
  @tone.last -= time
  if edit @lock is some(lock) { lock.boundary -= time }
}

// Takes the time of the next crossing, and passes `emit` any bits that it completes.
pub fn BitClock.cross<E>(edit self, time: Int, emit: fn(Bool) fails E) {
  if edit @lock is some(lock) and not lock.follow(time, emit) { @lock = none }

  period = @tone.extend(time) else return
  if not (min_lock_period <= period <= max_lock_period) { return }

  // A clock that already reads this lead-in knows the speed better than one run of crossings does.
  // Any other is replaced, so damage to one block can't throw the clock off for the next.
  if @lock is some(lock) and lock.clean_zeros >= settled_zeros { return }
  @lock = Lock { boundary: time, period }
  for _ in 0..lock_intervals { emit(false) }
}
