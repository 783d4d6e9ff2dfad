// Finds where the filter's output changes sides, with a bit for each sample of a group.
part of crossings

import masks

// Crossings are copied out this many at a time, without asking how many there are. That's all that
// a group of a good tape has.
const slots = 7

// The plain version, for claims. `was_above` is the side that the output was last on.
spec data Batch { sound: Sound, size: Int, was_above: Bool }

// An output of zero stays on the side that it was.
spec fn Batch.is_above(self, done: Int) -> Bool {
  if done <= 0 { return @was_above }
  output = if done <= @size { output_at(@sound, done) } else { 0 }
  if output == 0 { @is_above(done - 1) } else { output > 0 }
}

spec fn Batch.crosses(self, place: Int) -> Bool { @is_above(place + 1) != @is_above(place) }

spec fn Batch.count(self, done: Int) -> Int {
  claim 0 <= result <= max(done, 0)

  if done <= 0 { 0 } else { @count(done - 1) + Int(@crosses(done - 1)) }
}

// For each crossing, the outputs on both sides of it, and the place in the batch of the second.
type Found {
  sides: [u8; 8 * room_for_gaps] = [0; 8 * room_for_gaps],
  places: [i32; room_for_gaps] = [0; room_for_gaps],
}

data Crossing { place: i32, before: i32, after: i32 }

inline fn Found.get(self, at: Int) -> Crossing {
  require 0 <= at < room_for_gaps

  Crossing {
    place: @places[at],
    before: i32.wrap(@sides.load_le32(8 * at)),
    after: i32.wrap(@sides.load_le32(8 * at + 4)),
  }
}

spec fn Crossing.is_at(self, place: Int, sound: Sound) -> Bool {
  @place == place and @before == output_at(sound, place) and @after == output_at(sound, place + 1)
}

// It has the crossings of this many samples, in order.
spec fn Found.has(self, batch: Batch, done: Int) -> Bool {
  done <= batch_size and every place in 0..done {
    if batch.crosses(place) {
      batch.count(place) < batch.count(done) and @get(batch.count(place)).is_at(place, batch.sound)
    }
  }
}

// The masks have the signs of the outputs in the group that starts here.
spec fn are_signs(above: u64, below: u64, batch: Batch, start: Int) -> Bool {
  every k in 0..group_size {
    has_bit(above, k) == (start + k < batch.size and output_at(batch.sound, start + k + 1) > 0)
      and has_bit(below, k)
        == (start + k < batch.size and output_at(batch.sound, start + k + 1) < 0)
  }
}

// Filters each group with vectors, and meanwhile copies out the crossings of an earlier one, which
// keeps the rest of the processor busy. Returns their count, and the side that it ends on.
simd fn Found.find(
  edit self,
  sound: Sound,
  size: Count,
  was_above: Bool,
  edit outputs: Outputs,
) -> (Count, Bool) {
  spec batch = Batch { sound, size, was_above }
  proved require has_outputs(outputs, sound, 0)
  claim has_outputs(outputs, sound, size) and @has(batch, size)
  claim result.0 == batch.count(size) and result.1 == batch.is_above(size)

  lag = 2
  groups = size.ceil_div(group_size)
  var filter = Filter { odd: [stored_output(outputs, 0); 16] }
  var above = [u64(0); groups_per_batch], below = [u64(0); groups_per_batch]
  var side = u64(was_above), count = 0
  for next in 0..groups + lag {
    spec filtered = min(next, groups)
    spec done = group_size * max(next - lag, 0)

    invariant filter.has_done(sound, group_size * filtered)
      and has_outputs(outputs, sound, group_size * filtered)
    invariant every group in 0..filtered {
      are_signs(above[group], below[group], batch, group_size * group)
    }

    invariant 0 <= count <= done
    invariant side == u64(batch.is_above(done)) and count == batch.count(done) and @has(batch, done)

    if next < groups {
      start = group_size * next
      signs = filter.run_group(sound, start, edit outputs)
      (above[next], below[next]) = masks_of(signs, min(size - start, group_size))
    }

    if next >= lag {
      group = next - lag
      high = stays_above(above[group], below[group], side)
      flips = changes(high, side)
      proof group_flips(batch, done, above[group], below[group], side)
      spec earlier = self
      @copy_out(outputs, flips, group_size * group, count)
      proof group_found(earlier, self, batch, done, flips, outputs)
      proof ones_are_counted(flips, 64)
      side = high >> 63
      count += flips.count_ones()
    }
  }

  proof nothing_past_the_end(batch, group_size * groups)
  (count, side == 1)
}

// Returns masks of the first `size` signs that are positive, and of those that are negative.
inline fn masks_of(signs: [i8; group_size], size: Int) -> (u64, u64) {
  require 1 <= size <= group_size
  claim every k in 0..group_size {
    has_bit(result.0, k) == (k < size and signs[k] > 0)
      and has_bit(result.1, k) == (k < size and signs[k] < 0)
  }

  (
    lowest(masks.bitmask_x64(k => signs[k] > 0), size),
    lowest(masks.bitmask_x64(k => signs[k] < 0), size),
  )
}

inline fn lowest(mask: u64, count: Int) -> u64 {
  require 1 <= count <= 64
  claim every k in 0..64 { has_bit(result, k) == (k < count and has_bit(mask, k)) } by bits

  mask & (~u64(0) >> (64 - count))
}

// Returns `above`, along with each zero whose last output that wasn't zero was positive. `before`
// is 1 if that's so of the group's start. Adding 1 at the start of a run of zeros clears the whole
// run.
inline fn stays_above(above: u64, below: u64, before: u64) -> u64 {
  claim every k in 0..64 {
    if before <= 1 {
      has_bit(result, k)
        == (has_bit(above, k)
          or (not has_bit(below, k) and if k == 0 { before == 1 } else { has_bit(result, k - 1) }))
    }
  } by bits

  zeros = ~(above | below)
  above | (zeros & ~(zeros +% ((above <<% 1) | before)))
}

// Has a one for each bit that differs from the one before it.
inline fn changes(mask: u64, before: u64) -> u64 {
  claim every k in 0..64 {
    if before <= 1 {
      has_bit(result, k)
        == (has_bit(mask, k) != if k == 0 { before == 1 } else { has_bit(mask, k - 1) })
    }
  } by bits

  mask ^ ((mask <<% 1) | before)
}

spec fn ones_below(mask: u64, end: Int) -> Int {
  claim 0 <= result <= max(end, 0)

  if end <= 0 { 0 } else { ones_below(mask, end - 1) + Int(has_bit(mask, end - 1)) }
}

spec fn is_copy(crossing: Crossing, outputs: Outputs, place: Int) -> Bool {
  0 <= place < batch_size
    and crossing.place == place
    and crossing.before == stored_output(outputs, place)
    and crossing.after == stored_output(outputs, place + 1)
}

// Behind the `count` crossings of `earlier`, it has one for each of the flips below `end`.
spec fn Found.has_copied(
  self,
  earlier: Found,
  count: Int,
  outputs: Outputs,
  flips: u64,
  start: Int,
  end: Int,
) -> Bool {
  0 <= count <= batch_size - group_size
    and end <= 64
    and (every at in 0..count { @get(at) == earlier.get(at) })
    and every k in 0..end {
      if has_bit(flips, k) {
        ones_below(flips, k) < ones_below(flips, end)
          and is_copy(@get(count + ones_below(flips, k)), outputs, start + k)
      }
    }
}

inline fn Found.copy_out(edit self, outputs: Outputs, flips: u64, start: Int, count: Int) {
  require 0 <= count <= start <= batch_size - group_size
  claim @has_copied(old self, count, outputs, flips, start, 64)

  spec var end = 0
  var left = flips, at = count
  loop {
    invariant 0 <= end <= 64 and at == count + ones_below(flips, end)
    invariant every k in 0..64 { has_bit(left, k) == (k >= end and has_bit(flips, k)) }
    invariant @has_copied(old self, count, outputs, flips, start, end)

    for slot in 0..slots {
      invariant 0 <= end <= 64 and at + slot >= count + ones_below(flips, end)
      invariant left == 0 or at + slot == count + ones_below(flips, end)
      invariant every k in 0..64 { has_bit(left, k) == (k >= end and has_bit(flips, k)) }
      invariant @has_copied(old self, count, outputs, flips, start, end)

      k = masks.first_set_bit(left)
      proof no_ones_between(flips, end, k)
      @put(at + slot, outputs, start + k)
      left = masks.clear_first_set_bit(left)
      spec end = min(k + 1, 64)
    }

    if left == 0 { break }
    at += slots
  }

  proof no_ones_between(flips, end, 64)
}

inline fn Found.put(edit self, at: Int, outputs: Outputs, place: Int) {
  require 0 <= at < room_for_gaps, 0 <= place <= batch_size
  claim place == batch_size or is_copy(@get(at), outputs, place)
  claim every earlier in 0..at { @get(earlier) == (old self).get(earlier) }

  @sides.store_le64(8 * at, outputs.load_le64(4 * (first_output - 1 + place)))
  @places[at] = i32(place)
}

proof fn no_ones_between(mask: u64, from: Int, to: Int) {
  require 0 <= from <= to, every k in from..to { not has_bit(mask, k) }
  decreases to - from
  claim ones_below(mask, to) == ones_below(mask, from)

  if from < to { no_ones_between(mask, from, to - 1) }
}

proof fn ones_are_counted(mask: u64, end: Int) {
  require 1 <= end <= 64
  claim ones_below(mask, end) == (mask & (~u64(0) >> (64 - end))).count_ones()

  if end > 1 {
    ones_are_counted(mask, end - 1)
    prove (mask & (~u64(0) >> (64 - end))).count_ones()
      == (mask & (~u64(0) >> (65 - end))).count_ones() + Int(has_bit(mask, end - 1)) by bits
  }
}

proof fn group_flips(batch: Batch, start: Int, above: u64, below: u64, side: u64) {
  require start >= 0, are_signs(above, below, batch, start), side == u64(batch.is_above(start))

  spec high = stays_above(above, below, side)
  claim high >> 63 == u64(batch.is_above(start + 64))
  claim every k in 0..64 { has_bit(changes(high, side), k) == batch.crosses(start + k) }

  prove every k in 0..64 { has_bit(high, k) == batch.is_above(start + k + 1) }
}

proof fn group_found(
  earlier: Found,
  found: Found,
  batch: Batch,
  start: Int,
  flips: u64,
  outputs: Outputs,
) {
  require 0 <= start <= batch_size - group_size,
    earlier.has(batch, start),
    has_outputs(outputs, batch.sound, start + 64)
  require every k in 0..64 { has_bit(flips, k) == batch.crosses(start + k) }
  require found.has_copied(earlier, batch.count(start), outputs, flips, start, 64)
  claim found.has(batch, start + 64)
    and batch.count(start + 64) == batch.count(start) + ones_below(flips, 64)

  prove every k in 0..65 {
    batch.count(start + k) == batch.count(start) + ones_below(flips, k)
  }
}

proof fn nothing_past_the_end(batch: Batch, done: Int) {
  require 0 <= batch.size <= done
  claim batch.count(done) == batch.count(batch.size)
    and batch.is_above(done) == batch.is_above(batch.size)

  if done > batch.size { nothing_past_the_end(batch, done - 1) }
}
