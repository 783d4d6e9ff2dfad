// Wears a tape. The faults come in this order:
//
//   stretch   The tape is longer, and so plays slower. The amount varies by a quarter every 7 s.
//   wow       The speed swings this much either way at 1.5 Hz, with a fifth as much flutter at 12 Hz.
//   dropouts  The signal vanishes for 5 to 50 ms, at random.
//   hiss      White noise is added. Its RMS is a percentage of the level that tapes are recorded at.
//   invert    The polarity is reversed.
//
// wear.tests has the plain version, which takes a sample at a time.
import math { tau }
import random
import ./recorder
import ./wav

// The limits on wow and stretch keep the tape moving forward.
pub type Wow = F64 where 0.0 <= it <= 50.0, "has to be a percentage from 0 to 50"
pub type Stretch = F64 where 0.0 <= it <= 100.0, "has to be a percentage from 0 to 100"
pub type Hiss = F64 where 0.0 <= it <= 400.0, "has to be a percentage from 0 to 400"
pub type Dropouts = F64 where 0.0 <= it <= 6000.0, "has to be a number a minute, from 0 to 6000"
pub type Years = F64 where 0.0 <= it <= 200.0, "has to be a number from 0 to 200"

pub data Wear {
  wow: Wow = 0.0,
  hiss: Hiss = 0.0,
  stretch: Stretch = 0.0,
  dropouts: Dropouts = 0.0,
  invert: Bool = false,
}

// What time in a drawer does.
pub fn after_years(years: Years) -> Wear {
  Wear { wow: years / 4.0, hiss: years, stretch: years / 2.0 }
}

// A regular swing in speed, whose depth is a share of the mean speed.
type Wobble { depth: F64, radians_per_sample: F64, phase: F64 }

fn Wobble.new(depth: F64, hertz: F64, edit rng: random.Rng) -> Wobble {
  Wobble { depth, radians_per_sample: tau * hertz / F64(wav.sample_rate), phase: tau * rng.float() }
}

// How many samples ahead of a steady tape this has put the tape by a given time.
fn Wobble.lead(self, time: F64) -> F64 {
  if @depth == 0.0 { return 0.0 }
  @depth / @radians_per_sample * (@radians_per_sample.mul_add(time, @phase).sin() - @phase.sin())
}

fn Wobble.worst_lag(self) -> F64 { 2.0 * @depth / @radians_per_sample }

// How the worn tape moves past the head.
type Transport { length_ratio: F64, wobbles: [Wobble; 3] }

fn Transport.new(wear: Wear, edit rng: random.Rng) -> Transport {
  stretch = wear.stretch / 100.0
  wow = wear.wow / 100.0
  unevenness = Wobble(stretch / 4.0 / (1.0 + stretch), 1.0 / 7.0, edit rng)
  Transport {
    length_ratio: 1.0 + stretch,
    wobbles: [unevenness, Wobble(wow, 1.5, edit rng), Wobble(wow / 5.0, 12.0, edit rng)],
  }
}

// Positions on the fresh tape are in samples, with this many bits of fraction.
const fraction_bits = 16
const fraction_mask = (1 << fraction_bits) - 1

// Returns the position on the fresh tape that's heard at this sample of the worn one.
fn Transport.position(self, sample: Size) -> Int {
  var steady = F64(sample)
  for wobble in @wobbles { steady += wobble.lead(F64(sample)) }
  (steady / @length_ratio * F64(1 << fraction_bits)).to_int() else panic("a tape isn't endless")
}

// Does the same for the starts of many segments, from this sample on, 8 at a time.
simd fn Transport.positions(self, start: Size, edit positions: [Int]) {
  require positions.size % 8 == 0

  var scales = [0.0; 3], at_first = [0.0; 3]
  for i, wobble in @wobbles {
    scales[i] = wobble.depth / wobble.radians_per_sample
    at_first[i] = wobble.phase.sin()
  }

  for row in 0..positions.size by 8 {
    var times = [0.0; 8], steady = [0.0; 8]
    for k in 0..8 {
      times[k] = F64(start + row * segment_size) + F64(k * segment_size)
    }

    steady = copy times
    for i, wobble in @wobbles {
      if wobble.depth == 0.0 { continue }
      for k in 0..8 {
        angle = wobble.radians_per_sample.mul_add(times[k], wobble.phase)
        steady[k] += scales[i] * (angle.sin() - at_first[i])
      }
    }

    for k in 0..8 {
      steady[k] = steady[k] / @length_ratio * F64(1 << fraction_bits)
    }

    for k in 0..8 {
      positions[row + k] = steady[k].to_int() else panic("a tape isn't endless")
    }
  }
}

// The speed is taken as steady for this many samples, which is 1.5 ms.
const segment_size = 64

// A tape is worn this many segments at a time.
const run_segments = 256
const run_size = run_segments * segment_size

// Each run is worked in slices, which fit in the processor's nearest cache.
const slice_segments = 16
const slice_size = slice_segments * segment_size
type Signal = [F32; slice_size]

// The fresh tape never goes by at twice its speed, so 16 worn samples come from a window of 32.
const window_size = 34
const max_fresh_run = 2 * run_size + 96 + window_size

// Gives the dropouts in order. It starts with an empty one.
pub type DropoutPlan { per_minute: Dropouts, rng: random.Rng, start: Int = 0, end: Int = 0 }

// Each dropout comes an exponentially distributed time after the last, as chance events do.
fn DropoutPlan.advance(edit self) {
  minutes = -(1.0 - @rng.float()).ln() / @per_minute

  // At a tiny rate the wait could overflow, and one that outlasts any tape is as good.
  @start = @end + (minutes * F64(60 * wav.sample_rate)).to_int_clamped(0, 1 << 60)
  @end = @start + @rng.between(wav.sample_rate / 200, wav.sample_rate / 20)
}

// Passes `drop` the part of each dropout that's in this range, which can't begin before the last
// ended.
fn DropoutPlan.each_in(edit self, from: Size, to: Size, drop: fn(Size, Size)) {
  if @per_minute == 0.0 { return }
  while @start < to {
    if @end > from { drop(max(@start, from), min(@end, to)) }
    if @end > to { return }
    @advance()
  }
}

// Hiss is nearly normal noise, from adding up the four bytes of a hash of each sample's number.
// Unlike a generator, a hash lets any part of the tape be worked out by itself.
type Finish { hiss: F32, hiss_key: u32, polarity: F32 }

inline fn hash(key: u32) -> u32 {
  first = (key ^ (key >> 16)) *% 0x7feb_352d
  second = (first ^ (first >> 15)) *% 0x846c_a68b
  second ^ (second >> 16)
}

// Dividing the sum, less its mean, by this gives it an RMS of 1.
const spread = F32(147.8)
const inverse = 1.0 / spread
const inverse_error = F32(1.0 / F64(spread) - F64(inverse))

// For any such sum, this is exactly `sum / spread`, and quicker.
inline fn scaled(sum: F32) -> F32 { sum.mul_add(inverse, sum * inverse_error) }

// All the faults of one tape. It can wear any part, given a plan that hasn't gone past its start.
pub type Faults { transport: Transport, finish: Finish, pub readonly dropouts: DropoutPlan }

// The same wear and seed always do the same to a tape.
pub fn Faults.new(wear: Wear, seed: Int) -> Faults {
  var rng = random.new(seed)
  transport = Transport(wear, edit rng)
  finish = Finish {
    hiss: F32(wear.hiss / 100.0 * F64(recorder.level)),
    hiss_key: u32.wrap(rng.next()),
    polarity: if wear.invert { -1.0 } else { 1.0 },
  }

  Faults { transport, finish, dropouts: DropoutPlan { per_minute: wear.dropouts, rng } }
}

// Returns how many samples a tape will have once it's worn. That's enough to reach its end, however
// far behind the wobbles have left it.
pub fn Faults.worn_size(self, fresh_size: Size) -> Size {
  var size = F64(fresh_size) * @transport.length_ratio
  for wobble in @transport.wobbles { size += wobble.worst_lag() }
  size.ceil().to_int() else panic("a tape isn't endless")
}

// Adds the worn samples in `from..to` to `worn`. `load` fills its bytes with the fresh samples from
// a place on, and the fresh tape, which has `fresh_size` of them, is followed by silence.
pub fn Faults.play<E>(
  self,
  from: Size,
  to: Size,
  edit dropouts: DropoutPlan,
  fresh_size: Size,
  load: fn(Size, edit [u8]) fails E,
  edit worn: List<u8>,
) {
  var positions = [0; run_segments + 8]
  var fresh = [u8(0); 2 * max_fresh_run]
  var signal = [F32(0); slice_size], sound = [u8(0); 2 * slice_size]
  for start in from.round_down(segment_size)..to by run_size {
    segments = min(run_size, to - start).ceil_div(segment_size)
    @transport.positions(start, edit positions[..(segments + 1).round_up(8)])

    fresh_start = positions[0] >> fraction_bits
    needed = (positions[segments] >> fraction_bits) + 2 - fresh_start
    present = (fresh_size - fresh_start).clamp(0, needed)
    if present > 0 { load(fresh_start, edit fresh[..2 * present]) }
    fresh[2 * present..2 * needed].fill(0)

    for segment in 0..segments by slice_segments {
      count = min(slice_segments, segments - segment)
      slice_start = start + segment * segment_size
      (first, end) = (max(slice_start, from), min(slice_start + count * segment_size, to))
      resample(fresh, fresh_start, positions[segment..=segment + count], edit signal)
      dropouts.each_in(first, end, (a, b) => signal[a - slice_start..b - slice_start].fill(0.0))
      @finish.apply(signal, slice_start, count, edit sound)
      worn.extend(sound[2 * (first - slice_start)..2 * (end - slice_start)])
    }
  }
}

// For each segment, takes evenly spaced values from between two positions, on straight lines
// between the fresh samples.
simd fn resample(fresh: [u8], fresh_start: Size, positions: [Int], edit signal: Signal) {
  require positions.size <= slice_segments + 1

  for segment in 0..positions.size - 1 {
    start = positions[segment] - (fresh_start << fraction_bits)
    step = Step((positions[segment + 1] - positions[segment]) / segment_size)
    heard = fresh[2 * (start >> fraction_bits)..][..2 * (96 + window_size)]
    for row in 0..segment_size / 16 {
      position = (start & fraction_mask) + 16 * row * step
      window = heard[2 * (position >> fraction_bits)..][..2 * window_size]
      values = interpolate(window, position & fraction_mask, step)
      for k in 0..16 { signal[segment_size * segment + 16 * row + k] = values[k] }
    }
  }
}

type Step = Int where 0 <= it < 2 << fraction_bits

inline fn interpolate(window: [u8], first: Int, step: Step) -> [F32; 16] {
  require window.size == 2 * window_size, 0 <= first <= fraction_mask

  // Each of these has a sample and the one after it.
  var from_even = [u32(0); 16], from_odd = [u32(0); 16], signal = [F32(0); 16]
  for k in 0..16 { from_even[k] = window.load_le32(4 * k) }
  for k in 0..16 { from_odd[k] = window.load_le32(4 * k + 2) }
  var places = [i32(0); 16], evens = [u32(0); 16], odds = [u32(0); 16]
  for k in 0..16 { places[k] = i32(first) + i32(k) * i32(step) }
  for k in 0..16 {
    evens[k] = from_even[Int((places[k] >> (fraction_bits + 1)) & 15)]
  }

  for k in 0..16 {
    odds[k] = from_odd[Int((places[k] >> (fraction_bits + 1)) & 15)]
  }

  for k in 0..16 {
    pair = i32.wrap(if places[k] & (1 << fraction_bits) == 0 { evens[k] } else { odds[k] })
    (before, after) = (F32((pair <<% 16) >> 16), F32(pair >> 16))
    fraction = F32(places[k] & fraction_mask) * (1.0 / F32(1 << fraction_bits))
    signal[k] = before + fraction * (after - before)
  }

  signal
}

// Adds hiss to this many segments, which begin at the sample `start`, and makes samples of them.
simd fn Finish.apply(
  self,
  signal: Signal,
  start: Size,
  segments: Size,
  edit sound: [u8; 2 * slice_size],
) {
  require segments <= slice_segments

  // The hashes go through memory, from where their bytes can be added up at once.
  var hashes = [u8(0); 4 * slice_size]
  for at in 0..segments * segment_size by 16 {
    var row = [u32(0); 16]
    for k in 0..16 { row[k] = hash(@hiss_key +% u32.wrap(start + at) +% u32(k)) }
    for k in 0..16 { hashes.store_le32(4 * (at + k), row[k]) }
  }

  for at in 0..segments * segment_size by 32 {
    var values = [i32(0); 32]
    for half in 0..2 {
      var bytes = [u8(0); 64], sums = [i32(0); 16]
      for k in 0..64 { bytes[k] = hashes[4 * (at + 16 * half) + k] }
      for k in 0..16 {
        sums[k] =
          i32(bytes[4 * k]) + i32(bytes[4 * k + 1]) + i32(bytes[4 * k + 2]) + i32(bytes[4 * k + 3])
      }

      for k in 0..16 {
        value = @polarity * (signal[at + 16 * half + k] + @hiss * scaled(F32(sums[k] - 510)))

        // Loud sound clips.
        values[16 * half + k] = i32(value.round_half_even().to_int_clamped(-32_768, 32_767))
      }
    }

    for k in 0..32 { sound.store_le16(2 * (at + k), u16.wrap(values[k])) }
  }
}

// Wears a tape that comes as a stream.
pub type Ager {
  pub readonly faults: Faults,
  dropouts: DropoutPlan,
  fresh: List<u8> = [],   // The input that's still needed.
  fresh_start: Size = 0,  // The sample of the fresh tape that it begins with.
  written: Size = 0,
  worn: List<u8> = [],
}

pub fn Ager.new(wear: Wear, seed: Int) -> Ager {
  faults = Faults(wear, seed)
  Ager { faults, dropouts: faults.dropouts }
}

// Takes the fresh tape's next samples, and passes `emit` the runs of worn ones that they settle.
pub fn Ager.feed<E>(edit self, sound: [u8], emit: fn([u8]) fails E) {
  @fresh.extend(sound)
  var end = @written
  while @heard_at(end + run_size) + 2 <= @fresh_size() { end += run_size }
  if end == @written { return }

  @play_until(end, emit)
  used = @heard_at(end) - @fresh_start
  @fresh.remove_range(0, 2 * used)
  @fresh_start += used
}

// Passes `emit` the rest of the worn tape.
pub fn Ager.finish<E>(take self, emit: fn([u8]) fails E) {
  @play_until(@faults.worn_size(@fresh_size()), emit)
}

fn Ager.fresh_size(self) -> Size { @fresh_start + @fresh.size / 2 }

fn Ager.heard_at(self, sample: Size) -> Size { @faults.transport.position(sample) >> fraction_bits }

fn Ager.play_until<E>(edit self, end: Size, emit: fn([u8]) fails E) {
  @worn.clear()
  @faults.play(@written, end, edit @dropouts, @fresh_size(), (at, edit sound) => {
    sound.copy_from(@fresh[2 * (at - @fresh_start)..][..sound.size])
  }, edit @worn)

  @written = end
  emit(@worn)
}
