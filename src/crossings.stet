// Filters the sound, and times its zero crossings.
//
// The filter is the mean of the last 10 samples, which is half a bit and evens out hiss, less the
// mean of the last 320, which takes away any steady offset. It's worked out exactly, in integers,
// and no step favors one sign. So an inverted tape has its crossings at the very same times.
part filter

import masks

// Times are in ticks.
pub const ticks_per_sample = 4096

// The time from one crossing to the next. A silence of over a third of a second counts as that.
pub const longest_gap = 1 << 26

pub type Gap = i32 where 0 <= it <= longest_gap

const short_window = 10
const long_window = 320
pub const batch_size = 2048  // in samples

// A group has as many samples as a mask has bits.
const group_size = 64
const groups_per_batch = batch_size / group_size

// Crossings are copied out this many at a time, without asking how many there are. That's all that
// a group of a good tape has.
const slots = 7

// Rows of 16 gaps are written whole, so a batch needs this much room for its own.
pub const room_for_gaps = batch_size + 16

// This is where a batch's outputs begin in `filtered`, which keeps its rows aligned.
const first_output = 16

type Row = [i32; 16]
type Sound = [i16; long_window + batch_size]
type Outputs = [u8; 4 * (first_output + room_for_gaps)]
type Count = Int where 0 <= it <= batch_size

pub type Detector {
  // The long window before this batch, and then the batch.
  sound: Sound = [0; long_window + batch_size],
  // The batch's outputs, behind the last one before it. They're i32s, but are kept as bytes so that
  // two can be copied at once.
  filtered: Outputs = [0; 4 * (first_output + room_for_gaps)],
  // For each crossing, the outputs on both sides of it, and the place in the batch of the second.
  sides: [u8; 8 * room_for_gaps] = [0; 8 * room_for_gaps],
  places: [i32; room_for_gaps] = [0; room_for_gaps],
  // The time of the last crossing before this batch, and then those of the batch's own.
  times: [i32; 16 + room_for_gaps] = [0; 16 + room_for_gaps],
  quiet: Gap = 0,  // How long it's been since the last crossing.
  // Whether the last output that wasn't zero was positive.
  is_above: Bool? = none,
}

pub inline fn Detector.new() -> Detector { Detector {} }

// Takes the tape's next samples, as a WAV file has them, and returns how many crossings they have.
// The gap before each goes in `gaps`. How the tape is cut into calls makes no difference.
pub fn Detector.feed(edit self, batch: [u8], edit gaps: [Gap]) -> Count {
  require batch.size <= 2 * batch_size, gaps.size >= room_for_gaps

  size = batch.size / 2
  @load(batch)

  // The tape's first sound is a crossing, whichever way it goes.
  if @is_above is none
      and @sound[long_window..][..size].first_where(sample => sample != 0) is some(first) {
    @is_above = first < 0
  }

  count = if @is_above is none { 0 } else { @find_crossings(size) }
  @times[15] = -@quiet
  @time_crossings(count, edit gaps)
  @quiet = i32((size * ticks_per_sample - Int(@times[15 + count])).clamp(0, longest_gap))
  if @is_above is not none {
    @sound.copy_items(size, 0, long_window)
    @filtered.copy_items(4 * (first_output - 1 + size), 4 * (first_output - 1), 4)
  }

  count
}

// All that a detector keeps from one batch to the next.
pub data Memory { sound: [i16; long_window], output: u32, quiet: Gap, is_above: Bool? }

pub fn Detector.memory(self) -> Memory {
  var sound = [i16(0); long_window]
  sound.copy_from(@sound[..long_window])
  Memory {
    sound,
    output: @filtered.load_le32(4 * (first_output - 1)),
    quiet: @quiet,
    is_above: @is_above,
  }
}

pub fn Detector.resume(edit self, memory: Memory) {
  @sound[..long_window].copy_from(memory.sound)
  @filtered.store_le32(4 * (first_output - 1), memory.output)
  (@quiet, @is_above) = (memory.quiet, memory.is_above)
}

simd fn Detector.load(edit self, batch: [u8]) {
  require batch.size <= 2 * batch_size

  // The lowest sample has no opposite, so it counts as the one that has.
  var done = 0
  while 2 * done + 64 <= batch.size {
    var row = [i16(0); 32]
    for k in 0..32 {
      row[k] = max(i16.wrap(batch.load_le16(2 * done + 2 * k)), -32_767)
    }

    for k in 0..32 { @sound[long_window + done + k] = row[k] }
    done += 32
  }

  for i in done..batch.size / 2 {
    @sound[long_window + i] = max(i16.wrap(batch.load_le16(2 * i)), -32_767)
  }
}

// Filters each group with vectors, and meanwhile copies out the crossings of an earlier one, which
// keeps the rest of the processor busy.
simd fn Detector.find_crossings(edit self, size: Count) -> Count {
  lag = 2
  groups = size.ceil_div(group_size)
  var filter = Filter { odd: [i32.wrap(@filtered.load_le32(4 * (first_output - 1))); 16] }
  var above = [u64(0); groups_per_batch], below = [u64(0); groups_per_batch]
  var side = u64(@is_above == true), count = 0
  for next in 0..groups + lag {
    if next < groups {
      start = group_size * next
      signs = filter.run_group(@sound, start, edit @filtered)
      in_batch = ~u64(0) >> max(start + group_size - size, 0)
      above[next] = masks.bitmask_x64(k => signs[k] > 0) & in_batch
      below[next] = masks.bitmask_x64(k => signs[k] < 0) & in_batch
    }

    if next >= lag {
      group = next - lag
      high = stays_above(above[group], below[group], side)
      flips = high ^ ((high <<% 1) | side)
      side = high >> 63
      @copy_out(flips, group_size * group, count)
      count += flips.count_ones()
    }
  }

  @is_above = side == 1
  count
}

// Returns `above`, along with each zero whose last output that wasn't zero was positive. `before`
// is 1 if that's so of the group's start. Adding 1 at the start of a run of zeros clears the whole
// run.
inline fn stays_above(above: u64, below: u64, before: u64) -> u64 {
  zeros = ~(above | below)
  above | (zeros & ~(zeros +% ((above <<% 1) | before)))
}

inline fn Detector.copy_out(edit self, flips: u64, start: Int, count: Int) {
  outputs = @filtered[4 * (first_output - 1 + start)..][..4 * (group_size + 2)]
  var left = flips, at = count
  loop {
    edit sides = @sides[8 * at..][..8 * slots]
    edit places = @places[at..][..slots]
    for slot in 0..slots {
      k = masks.first_set_bit(left)
      sides.store_le64(8 * slot, outputs.load_le64(4 * k))
      places[slot] = i32(start + k)
      left = masks.clear_first_set_bit(left)
    }

    if left == 0 { break }
    at += slots
  }
}

// A crossing is where the straight line between its two outputs is zero, rounded down to a tick.
simd fn Detector.time_crossings(edit self, count: Count, edit gaps: [Gap]) {
  require gaps.size >= room_for_gaps

  for row in 0..count.ceil_div(16) {
    var sides = [i32(0); 32], before = [F32(0); 16], after = [F32(0); 16], found = [i32(0); 16]
    for k in 0..32 { sides[k] = i32.wrap(@sides.load_le32(128 * row + 4 * k)) }
    for k in 0..16 { before[k] = F32(sides[2 * k]) }
    for k in 0..16 { after[k] = F32(sides[2 * k + 1]) }

    // A step is under 2^21, so these floats are exact. The quotient may be rounded up to a whole
    // number, which the remainder shows. Only the spare slots after `count` can clamp or wrap.
    for k in 0..16 {
      part = before[k].abs() * F32(ticks_per_sample)
      step = (before[k] - after[k]).abs()
      ticks = i32((part / step).to_int_clamped(0, ticks_per_sample))
      is_over = F32(ticks).mul_add(-step, part) < 0.0
      found[k] = @places[16 * row + k] *% ticks_per_sample +% ticks -% i32(is_over)
    }

    for k in 0..16 { @times[16 + 16 * row + k] = found[k] }
  }

  for row in 0..count.ceil_div(16) {
    var found: [Gap; 16] = [0; 16]
    for k in 0..16 {
      found[k] = (@times[16 + 16 * row + k] -% @times[15 + 16 * row + k]).clamp(0, longest_gap)
    }

    for k in 0..16 { gaps[16 * row + k] = found[k] }
  }
}
