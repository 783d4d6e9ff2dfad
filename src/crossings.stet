// Filters the sound, and times its zero crossings.
//
// The filter is the mean of the last 10 samples, which is half a bit and evens out hiss, less the
// mean of the last 320, which takes away any steady offset. It's worked out exactly, in integers,
// and no step favors one sign. So an inverted tape has its crossings at the very same times.
must not panic

part filter, flips, proofs/crossings

// Times are in ticks.
pub const ticks_per_sample = 4096

// The time from one crossing to the next. A silence of over a third of a second counts as that.
pub const longest_gap = 1 << 26

pub type Gap = i32 where 0 <= it <= longest_gap

const short_window = 10
const long_window = 320
pub const batch_size = 2048  // in samples

// A group has as many samples as a mask has bits.
const group_size = 64
const groups_per_batch = batch_size / group_size

// Rows of 16 gaps are written whole, so a batch needs this much room for its own.
pub const room_for_gaps = batch_size + 16

// This is where a batch's outputs begin in `filtered`, which keeps its rows aligned.
const first_output = 16

type Row = [i32; 16]
type Sound = [i16; long_window + batch_size]
type Outputs = [u8; 4 * (first_output + room_for_gaps)]
type Times = [i32; 16 + room_for_gaps]
type Count = Int where 0 <= it <= batch_size

// The plain version, for claims, takes one sample at a time. This is all that it keeps.
pub spec data State { window: List<i16>, is_above: Bool?, quiet: Gap }
  where window.size == long_window

pub spec fn blank() -> State {
  claim every sample in result.window { sample == 0 }

  State { window: range_list(0, long_window).map(_ => i16(0)), is_above: none, quiet: 0 }
}

spec fn State.hear(self, sample: i16) -> (State, [Gap]) {
  window = @window[1..] + [clipped(sample)]
  (before, after) = (output_at(@window, 0), output_at(window, 0))
  if after == 0 or @is_above == (after > 0) {
    quiet = i32(min(@quiet + ticks_per_sample, longest_gap))
    return (State { window, is_above: @is_above, quiet }, [])
  }

  ticks = ticks_to_zero(i32(before.abs()), i32((before - after).abs()))
  next = State { window, is_above: after > 0, quiet: i32(ticks_per_sample - ticks) }
  (next, [i32(min(@quiet + ticks, longest_gap))])
}

pub spec fn state_after(state: State, samples: [i16]) -> State {
  last = samples.last() else return state
  state_after(state, samples[..samples.size - 1]).hear(last).0
}

pub spec fn gaps_from(state: State, samples: [i16]) -> [Gap] {
  last = samples.last() else return []
  earlier = samples[..samples.size - 1]
  gaps_from(state, earlier) + state_after(state, earlier).hear(last).1
}

pub spec fn samples_in(bytes: [u8]) -> [i16] {
  claim result.size == bytes.size / 2
  claim every at in 0..result.size {
    result[at] == i16.wrap(bytes[2 * at] + 256 * Int(bytes[2 * at + 1]))
  }

  range_list(0, bytes.size / 2)
    .map(at => i16.wrap(Int(bytes.get(2 * at) else 0) + 256 * Int(bytes.get(2 * at + 1) else 0)))
}

pub type Detector {
  // The long window before this batch, and then the batch.
  sound: Sound = [0; long_window + batch_size],
  // The batch's outputs, behind the last one before it. They're i32s, but are kept as bytes so that
  // two can be copied at once.
  filtered: Outputs = [0; 4 * (first_output + room_for_gaps)],
  found: Found = Found {},
  // The time of the last crossing before this batch, and then those of the batch's own.
  times: Times = [0; 16 + room_for_gaps],
  quiet: Gap = 0,  // How long it's been since the last crossing.
  // Whether the last output that wasn't zero was positive.
  is_above: Bool? = none,
}
  claim is_consistent(@sound, stored_output(@filtered, 0), @is_above)

// The output is that of the long window, which is silent until the tape's first sound.
spec fn is_consistent(sound: [i16], output: i32, is_above: Bool?) -> Bool {
  output == output_at(sound, 0)
    and (is_above is not none or every at in 0..long_window { sample_at(sound, at) == 0 })
}

pub spec fn Detector.state(self) -> State {
  State { window: @sound[..long_window], is_above: @is_above, quiet: @quiet }
}

pub inline fn Detector.new() -> Detector {
  claim result.state() == blank()

  Detector {}
}

// Takes the tape's next samples, as a WAV file has them, and returns how many crossings they have.
// The gap before each goes in `gaps`. How the tape is cut into calls makes no difference.
pub fn Detector.feed(edit self, batch: [u8], edit gaps: [Gap]) -> Count {
  require batch.size <= 2 * batch_size, gaps.size >= room_for_gaps

  // It gives just what the plain version does, so nothing but its state carries over.
  claim @state() == state_after((old self).state(), samples_in(batch))
  claim gaps[..result] == gaps_from((old self).state(), samples_in(batch))

  spec (start, samples) = (@state(), samples_in(batch))
  size = batch.size / 2
  spec earlier = @sound
  load(batch, edit @sound)
  proof same_output(earlier, 0, @sound, 0)

  // The tape's first sound is a crossing, whichever way it goes.
  first = @sound[long_window..][..size].find_where(sample => sample != 0)
  was_above = (@is_above else first.map(at => @sound[long_window + at] < 0)) else {
    proof silence_goes_on(start, samples)
    @quiet = i32(min(Int(@quiet) + size * ticks_per_sample, longest_gap))
    return 0
  }

  proof if @is_above is none and first is some(at) { first_sound_crosses(start, samples, at) }

  (count, is_above) = @found.find(@sound, size, was_above, edit @filtered)
  @times[15] = -@quiet
  @found.time(count, edit @times)
  subtract(@times, count, edit gaps)
  proof batch_is_heard(
    State { ..start, is_above: was_above },
    samples,
    Batch { sound: @sound, size, was_above },
    @found,
    @times,
    gaps,
    size,
  )
  @quiet = i32(min(size * ticks_per_sample - Int(@times[15 + count]), longest_gap))
  @is_above = is_above

  spec heard = @sound
  @sound.copy_items(size, 0, long_window)
  proof same_output(heard, size, @sound, 0)
  store_first_output(stored_output(@filtered, size), edit @filtered)
  count
}

// All that a detector keeps from one batch to the next.
pub type Memory { sound: [i16; long_window], output: i32, quiet: Gap, is_above: Bool? }
  claim is_consistent(@sound, @output, @is_above)

pub spec fn Memory.state(self) -> State {
  State { window: @sound[..], is_above: @is_above, quiet: @quiet }
}

pub fn Detector.memory(self) -> Memory {
  claim result.state() == @state()

  var sound = [i16(0); long_window]
  sound.copy_from(@sound[..long_window])
  Memory { sound, output: stored_output(@filtered, 0), quiet: @quiet, is_above: @is_above }
}

pub fn Detector.resume(edit self, memory: Memory) {
  claim @state() == memory.state()

  @sound[..long_window].copy_from(memory.sound)
  store_first_output(memory.output, edit @filtered)
  (@quiet, @is_above) = (memory.quiet, memory.is_above)
}

// A WAV file has two bytes for each sample.
inline fn sample_in(bytes: [u8], at: Size) -> i16 {
  require 2 * at + 2 <= bytes.size

  i16.wrap(bytes.load_le16(2 * at))
}

// The lowest sample has no opposite, so it counts as the one that has.
inline fn clipped(sample: i16) -> i16 { max(sample, -32_767) }

spec fn has_loaded(sound: Sound, earlier: Sound, batch: [u8], done: Int) -> Bool {
  2 * done <= batch.size <= 2 * batch_size
    and (every at in 0..long_window { sound[at] == earlier[at] })
    and every at in 0..done { sound[long_window + at] == clipped(sample_in(batch, at)) }
}

simd fn load(batch: [u8], edit sound: Sound) {
  require batch.size <= 2 * batch_size
  claim has_loaded(sound, old sound, batch, batch.size / 2)

  var done = 0
  while 2 * done + 64 <= batch.size {
    var row = [i16(0); 32]
    for k in 0..32 { row[k] = clipped(sample_in(batch, done + k)) }
    for k in 0..32 { sound[long_window + done + k] = row[k] }

    done += 32
  }

  for at in done..batch.size / 2 { sound[long_window + at] = clipped(sample_in(batch, at)) }
}

// A crossing is where the straight line between its two outputs is zero, rounded down to a tick.
// The first is `near` from zero, and `step` from the second.
inline fn ticks_to_zero(near: i32, step: i32) -> i32 {
  claim 0 <= result <= ticks_per_sample

  // A step is under 2^21, so these floats are exact. The quotient may be rounded up to a whole
  // number, which the remainder shows. Only junk can clamp.
  part = F32(near) * F32(ticks_per_sample)
  ticks = i32((part / F32(step)).to_int_clamped(0, ticks_per_sample))
  is_over = F32(ticks).mul_add(-F32(step), part) < 0.0
  max(ticks - i32(is_over), 0)
}

// Only the junk in a row's spare slots can wrap.
inline fn Crossing.time(self) -> i32 {
  step = @before -% @after
  @place *% ticks_per_sample +% ticks_to_zero(max(@before, 0 -% @before), max(step, 0 -% step))
}

simd fn Found.time(self, count: Count, edit times: Times) {
  claim times[15] == (old times)[15] and every at in 0..count { times[16 + at] == @get(at).time() }

  for row in 0..count.ceil_div(16) {
    var sides = [i32(0); 32], found = [i32(0); 16]
    for k in 0..32 { sides[k] = i32.wrap(@sides.load_le32(128 * row + 4 * k)) }
    for k in 0..16 {
      crossing = Crossing {
        place: @places[16 * row + k],
        before: sides[2 * k],
        after: sides[2 * k + 1],
      }

      found[k] = crossing.time()
    }

    for k in 0..16 {
      invariant times[15] == (old times)[15]
        and every at in 0..16 * row + k { times[16 + at] == @get(at).time() }

      times[16 + 16 * row + k] = found[k]
    }
  }
}

inline fn gap_before(times: Times, at: Int) -> Gap {
  require 0 <= at < room_for_gaps

  (times[16 + at] -% times[15 + at]).clamp(0, longest_gap)
}

simd fn subtract(times: Times, count: Count, edit gaps: [Gap]) {
  require gaps.size >= room_for_gaps
  claim every at in 0..count { gaps[at] == gap_before(times, at) }

  for row in 0..count.ceil_div(16) {
    var found: [Gap; 16] = [0; 16]
    for k in 0..16 { found[k] = gap_before(times, 16 * row + k) }
    for k in 0..16 { gaps[16 * row + k] = found[k] }
  }
}
