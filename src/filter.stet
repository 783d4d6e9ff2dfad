// Works out the filter's outputs with vectors. Times 320, each output is the one before it plus a
// step, which depends on just three samples:
//
//   step[n] = 31 * sound[n] - 32 * sound[n - 10] + sound[n - 320]
part of crossings

// The plain version, for claims. This is the output for the long window that starts here.
spec fn output_at(sound: [i16], at: Int) -> Int {
  opaque

  claim result.abs() < 1 << 25 by {
    sum_is_small(sound, at, long_window)
    sum_is_small(sound, at + long_window - short_window, short_window)
  }

  32 * sum_of(sound, at + long_window - short_window, short_window) - sum_of(sound, at, long_window)
}

spec fn sample_at(sound: [i16], at: Int) -> Int { Int(sound.get(at) else 0) }

spec fn sum_of(sound: [i16], from: Int, count: Int) -> Int {
  if count <= 0 {
    0
  } else {
    sum_of(sound, from, count - 1) + sample_at(sound, from + count - 1)
  }
}

spec fn step_at(sound: [i16], at: Int) -> Int {
  sample_at(sound, at)
    - 32 * sample_at(sound, at + long_window - short_window)
    + 31 * sample_at(sound, at + long_window)
}

// The output after this many of a batch's samples, as `filtered` has it.
inline fn stored_output(outputs: Outputs, done: Int) -> i32 {
  require 0 <= done <= batch_size

  i32.wrap(outputs.load_le32(4 * (first_output - 1 + done)))
}

inline fn store_first_output(output: i32, edit outputs: Outputs) {
  claim stored_output(outputs, 0) == output

  outputs.store_le32(4 * (first_output - 1), u32.wrap(output))
}

spec fn has_outputs(outputs: Outputs, sound: Sound, done: Int) -> Bool {
  done <= batch_size and every n in 0..done + 1 { stored_output(outputs, n) == output_at(sound, n) }
}

// Adds up the steps, with a pair of samples in each lane. Outputs fit in 26 bits, so nothing wraps.
type Filter {
  odd: Row,  // The last row's outputs at its odd samples.
  // The last row's sums of 1, 2, 4 and 8 pairs of steps. They're zero at the start of a batch,
  // where `odd` is all the last output.
  sums: [Row; 4] = [[0; 16]; 4],
}

spec fn output_by(sound: Sound, done: Int) -> Int { output_at(sound, max(done, 0)) }

// Each lane has the sum of this many pairs of steps, up to its own in the row that starts here.
spec fn has_sums(row: Row, sound: Sound, start: Int, pairs: Int) -> Bool {
  every k in 0..16 {
    row[k] == output_by(sound, start + 2 * k + 2) - output_by(sound, start + 2 * k + 2 - 2 * pairs)
  }
}

spec fn Filter.has_done(self, sound: Sound, done: Int) -> Bool {
  (every k in 0..16 { @odd[k] == output_by(sound, done - 30 + 2 * k) })
    and has_sums(@sums[0], sound, done - 32, 1)
    and has_sums(@sums[1], sound, done - 32, 2)
    and has_sums(@sums[2], sound, done - 32, 4)
    and has_sums(@sums[3], sound, done - 32, 8)
}

// Stores the outputs of the group that starts here. Returns a number with the sign of each.
inline fn Filter.run_group(
  edit self,
  sound: Sound,
  start: Int,
  edit outputs: Outputs,
) -> [i8; group_size] {
  require 0 <= start <= batch_size - group_size
  claim if (old self).has_done(sound, start) and has_outputs(old outputs, sound, start) {
    @has_done(sound, start + group_size)
      and has_outputs(outputs, sound, start + group_size)
      and every k in 0..group_size {
        result[k] == output_at(sound, start + k + 1).clamp(-128, 127)
      }
  }

  spec is_right = @has_done(sound, start)
  var rows = [[i32(0); 16]; 4], signs = [i8(0); group_size]
  for half in 0..2 {
    invariant if is_right { @has_done(sound, start + 32 * half) }
    invariant if is_right {
      every n in 0..32 * half { rows[n / 16][n % 16] == output_at(sound, start + n + 1) }
    }

    even = @run_row(sound, start + 32 * half)
    rows[2 * half] = interleaved(even, @odd, 0)
    rows[2 * half + 1] = interleaved(even, @odd, 8)
  }

  for row in 0..4 {
    invariant if is_right and has_outputs(old outputs, sound, start) {
      has_outputs(outputs, sound, start + 16 * row)
    }

    store_row(rows[row], start + 16 * row, edit outputs)
  }

  for k in 0..group_size { signs[k] = i8(rows[k / 16][k % 16].clamp(-128, 127)) }

  signs
}

inline fn interleaved(even: Row, odd: Row, first: Int) -> Row {
  require 0 <= first <= 8
  claim every k in 0..16 {
    result[k] == if k % 2 == 0 { even[first + k / 2] } else { odd[first + k / 2] }
  }

  var row = [i32(0); 16]
  for k in 0..16 {
    row[k] = if k % 2 == 0 { even[first + k / 2] } else { odd[first + k / 2] }
  }

  row
}

inline fn store_row(row: Row, done: Int, edit outputs: Outputs) {
  require 0 <= done <= batch_size - 16
  claim every n in 0..done + 17 {
    stored_output(outputs, n)
      == if n <= done { stored_output(old outputs, n) } else { row[n - done - 1] }
  }

  for k in 0..16 {
    invariant every n in 0..done + k + 1 {
      stored_output(outputs, n)
        == if n <= done { stored_output(old outputs, n) } else { row[n - done - 1] }
    }

    outputs.store_le32(4 * (first_output + done + k), u32.wrap(row[k]))
  }
}

// Moves `odd` on by 32 samples, and returns the outputs at the even ones.
inline fn Filter.run_row(edit self, sound: Sound, start: Int) -> Row {
  require 0 <= start <= batch_size - 32
  claim if (old self).has_done(sound, start) {
    @has_done(sound, start + 32)
      and every k in 0..16 { result[k] == output_at(sound, start + 2 * k + 1) }
  }

  spec is_right = @has_done(sound, start)
  prove every k in 0..16 {
    step_at(sound, start + 2 * k)
        == output_at(sound, start + 2 * k + 1) - output_at(sound, start + 2 * k)
      and step_at(sound, start + 2 * k + 1)
        == output_at(sound, start + 2 * k + 2) - output_at(sound, start + 2 * k + 1)
  }

  ones = plus_steps([0; 16], sound, start, both_steps)
  twos = plus_lanes_before(ones, @sums[0], 1)
  proof if is_right { sums_double(ones, @sums[0], sound, start, 1) }
  fours = plus_lanes_before(twos, @sums[1], 2)

  // Sums of two pairs make sums of four.
  proof if is_right { sums_double(twos, @sums[1], sound, start, 2) }
  eights = plus_lanes_before(fours, @sums[2], 4)
  proof if is_right { sums_double(fours, @sums[2], sound, start, 4) }
  sum = plus_lanes_before(eights, @sums[3], 8)

  // Sixteen pairs reach back to the same lane of the row before.
  proof if is_right { sums_double(eights, @sums[3], sound, start, 8) }
  @sums = [ones, twos, fours, eights]
  @odd = plus_lanes_before(sum, @odd, 16)

  plus_steps(@odd, sound, start, less_odd_step)
}

inline fn plus_lanes_before(row: Row, earlier: Row, by: Int) -> Row {
  require 0 <= by <= 16
  claim every k in 0..16 {
    result[k] == row[k] +% if k >= by { row[k - by] } else { earlier[16 + k - by] }
  }

  var sum = [i32(0); 16]
  for k in 0..16 {
    sum[k] = row[k] +% if k >= by { row[k - by] } else { earlier[16 + k - by] }
  }

  sum
}

// Where a step's three samples are, counting from the oldest, and their weights in each lane.
const taps = [0, long_window - short_window, long_window]
type Weights = [[i16; 32]; 3]
type Share = i16 where -1 <= it <= 1
const both_steps = weights(1, 1)
const less_odd_step = weights(0, -1)

fn weights(even: Share, odd: Share) -> Weights {
  ratio = i16(long_window / short_window)
  var rows = [[i16(0); 32]; 3]
  for tap, weight in [1, -ratio, ratio - 1] {
    for k in 0..32 {
      rows[tap][k] = weight * if k % 2 == 0 { even } else { odd }
    }
  }

  rows
}

spec fn are_weights(by: Weights, even: Int, odd: Int) -> Bool {
  every k in 0..16 {
    by[0][2 * k] == even
      and by[1][2 * k] == -32 * even
      and by[2][2 * k] == 31 * even
      and by[0][2 * k + 1] == odd
      and by[1][2 * k + 1] == -32 * odd
      and by[2][2 * k + 1] == 31 * odd
  }
}

inline fn plus_steps(row: Row, sound: Sound, start: Int, by: Weights) -> Row {
  require 0 <= start <= batch_size - 32
  claim every k in 0..16 {
    if are_weights(by, 1, 1) and row[k] == 0 {
      result[k] == step_at(sound, start + 2 * k) + step_at(sound, start + 2 * k + 1)
    }
  }

  claim every k in 0..16 {
    if are_weights(by, 0, -1) and Int(row[k]).abs() < 1 << 25 {
      result[k] == row[k] - step_at(sound, start + 2 * k + 1)
    }
  }

  oldest = plus_pairs(row, sound, start + taps[0], by[0])
  middle = plus_pairs(oldest, sound, start + taps[1], by[1])
  plus_pairs(middle, sound, start + taps[2], by[2])
}

inline fn plus_pairs(row: Row, sound: Sound, at: Int, by: [i16; 32]) -> Row {
  require 0 <= at <= sound.size - 32
  claim every k in 0..16 {
    result[k] == i32.wrap(
      row[k] + Int(sound[at + 2 * k]) * by[2 * k] + Int(sound[at + 2 * k + 1]) * by[2 * k + 1]
    )
  }

  var samples = [i16(0); 32], sum = [i32(0); 16]
  for k in 0..32 { samples[k] = sound[at + k] }
  for k in 0..16 {
    even = i32(samples[2 * k]) * i32(by[2 * k])
    odd = i32(samples[2 * k + 1]) * i32(by[2 * k + 1])
    sum[k] = row[k] +% (even +% odd)
  }

  sum
}

proof fn sum_is_small(sound: [i16], from: Int, count: Int) {
  require count >= 0
  claim -32_768 * count <= sum_of(sound, from, count) <= 32_768 * count
}

proof fn sum_slides(sound: [i16], from: Int, count: Int) {
  require count >= 0
  claim sum_of(sound, from + 1, count)
    == sum_of(sound, from, count) + sample_at(sound, from + count) - sample_at(sound, from)

  if count > 0 { sum_slides(sound, from, count - 1) }
}

proof fn output_steps(sound: [i16], at: Int) {
  claim output_at(sound, at + 1) == output_at(sound, at) + step_at(sound, at)

  sum_slides(sound, at, long_window)
}

proof fn sums_double(row: Row, earlier: Row, sound: Sound, start: Int, pairs: Int) {
  require 1 <= pairs <= 8,
    has_sums(row, sound, start, pairs),
    has_sums(earlier, sound, start - 32, pairs)
  claim has_sums(plus_lanes_before(row, earlier, pairs), sound, start, 2 * pairs)
}

// Two windows with the same samples, or with opposite ones, have sums to match.
proof fn sums_match(these: [i16], from: Int, those: [i16], other: Int, count: Int, sign: Int) {
  require sign == 1 or sign == -1 or sign == 0
  require every at in from..from + count {
    sample_at(these, at) == sign * sample_at(those, at - from + other)
  }

  claim sum_of(these, from, count) == sign * sum_of(those, other, count)

  if count > 0 { sums_match(these, from, those, other, count - 1, sign) }
}

proof fn outputs_match(these: [i16], from: Int, those: [i16], other: Int, sign: Int) {
  require sign == 1 or sign == -1 or sign == 0
  require every at in from..from + long_window {
    sample_at(these, at) == sign * sample_at(those, at - from + other)
  }

  claim output_at(these, from) == sign * output_at(those, other)

  sums_match(these, from, those, other, long_window, sign)
}

proof fn same_output(these: [i16], from: Int, those: [i16], other: Int) {
  require 0 <= from <= these.size - long_window, 0 <= other <= those.size - long_window
  require these[from..from + long_window] == those[other..other + long_window]
  claim output_at(these, from) == output_at(those, other)
}

proof fn silence_is_zero(sound: [i16], from: Int) {
  require every at in from..from + long_window { sample_at(sound, at) == 0 }
  claim output_at(sound, from) == 0
}
