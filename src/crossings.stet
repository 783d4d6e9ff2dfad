// Filters the sound, and times its zero crossings.
//
// The filter is the mean of the last 10 samples, which is half a bit and evens out hiss, less the
// mean of the last 320, which takes away any steady offset. It's worked out exactly, in integers,
// and no step favors one sign. So an inverted tape has its crossings at the very same times.
import masks

// Times are in ticks since the start of the tape.
pub const ticks_per_sample = 4096

const short_window = 10
const long_window = 320
pub const batch_size = 2048

pub type Detector {
  // Running totals of the samples: those of the long window before this batch, and then its own.
  // They wrap, which leaves the differences between them right.
  totals: [i32; long_window + batch_size] = [0; long_window + batch_size],
  // The filter's last output before this batch, and then one for each of its samples.
  filtered: [i32; 1 + batch_size] = [0; 1 + batch_size],
  // Whether the last output that wasn't zero was positive.
  is_above: Bool? = none,
  samples_seen: Size = 0,
}

pub fn Detector.new() -> Detector { Detector {} }

// Passes `crossed` the time of each crossing. How the tape is cut into calls makes no difference.
pub fn Detector.feed<E>(edit self, samples: [i16], crossed: fn(Int) fails E) {
  for batch in samples.chunks(batch_size) {
    @filter(batch)
    @find_crossings(batch.size, crossed)
    @totals.copy_items(batch.size, 0, long_window)
    @filtered[0] = @filtered[batch.size]
    @samples_seen += batch.size
  }
}

simd fn Detector.filter(edit self, batch: [i16]) {
  require batch.size <= batch_size

  var total = @totals[long_window - 1]
  for i, sample in batch {
    // The lowest sample has no opposite, so it counts as the one that has.
    total = total +% i32(max(sample, -32_767))
    @totals[long_window + i] = total
  }

  // Both sums fit in 25 bits, so only the totals really wrap.
  for i in 0..batch.size {
    short_sum = @totals[long_window + i] -% @totals[long_window - short_window + i]
    long_sum = @totals[long_window + i] -% @totals[i]
    @filtered[1 + i] = short_sum *% (long_window / short_window) -% long_sum
  }
}

// Takes the signs of 64 outputs at once, and then jumps from one change of sign to the next.
simd fn Detector.find_crossings<E>(edit self, count: Size, crossed: fn(Int) fails E) {
  require count <= batch_size

  for group in 0..count.ceil_div(64) {
    start = 64 * group
    in_batch = ~u64(0) >> max(start + 64 - count, 0)
    above = masks.bitmask_x64(k => @filtered[1 + start + k] > 0) & in_batch
    below = masks.bitmask_x64(k => @filtered[1 + start + k] < 0) & in_batch
    if above | below == 0 { continue }

    // The tape's first sound is a crossing, whichever way it goes.
    var is_above = @is_above else (below.trailing_zeros() < above.trailing_zeros())
    var other_side = if is_above { below } else { above }
    var this_side = if is_above { above } else { below }
    while other_side != 0 {
      k = other_side.trailing_zeros()
      before = Int(@filtered[start + k]).abs()
      after = Int(@filtered[start + k + 1]).abs()
      whole_samples = @samples_seen + start + k
      crossed(whole_samples * ticks_per_sample + before * ticks_per_sample / (before + after))

      from_here = ~u64(0) <<% k
      (other_side, this_side) = (this_side & from_here, other_side & from_here)
      is_above = not is_above
    }

    @is_above = is_above
  }
}
