// Wears a tape. The faults come in this order:
//
//   stretch   The tape is longer, and so plays slower. The amount varies by a quarter every 7 s.
//   wow       The speed swings this much either way at 1.5 Hz, with a fifth as much flutter at 12 Hz.
//   dropouts  The signal vanishes for 5 to 50 ms, at random.
//   hiss      White noise is added. Its RMS is a percentage of the level that tapes are recorded at.
//   invert    The polarity is reversed.
//
// wear.tests has the plain version, which takes a sample at a time.
import math { tau }
import parallel
import random
import ./recorder
import ./wav

// The limits on wow and stretch keep the tape moving forward.
pub type Wow = F64 where 0.0 <= it <= 50.0, "has to be a percentage from 0 to 50"
pub type Stretch = F64 where 0.0 <= it <= 100.0, "has to be a percentage from 0 to 100"
pub type Hiss = F64 where 0.0 <= it <= 400.0, "has to be a percentage from 0 to 400"
pub type Dropouts = F64 where 0.0 <= it <= 6000.0, "has to be a number a minute, from 0 to 6000"
pub type Years = F64 where 0.0 <= it <= 200.0, "has to be a number from 0 to 200"

pub data Wear {
  wow: Wow = 0.0,
  hiss: Hiss = 0.0,
  stretch: Stretch = 0.0,
  dropouts: Dropouts = 0.0,
  invert: Bool = false,
}

// What time in a drawer does.
pub fn after_years(years: Years) -> Wear {
  Wear { wow: years / 4.0, hiss: years, stretch: years / 2.0 }
}

// A regular swing in speed, whose depth is a share of the mean speed.
type Wobble { depth: F64, radians_per_sample: F64, phase: F64 }

fn Wobble.new(depth: F64, hertz: F64, edit rng: random.Rng) -> Wobble {
  Wobble { depth, radians_per_sample: tau * hertz / F64(wav.sample_rate), phase: tau * rng.float() }
}

// How many samples ahead of a steady tape this has put the tape by a given time.
fn Wobble.lead(self, time: F64) -> F64 {
  if @depth == 0.0 { return 0.0 }
  @depth / @radians_per_sample * (@radians_per_sample.mul_add(time, @phase).sin() - @phase.sin())
}

fn Wobble.worst_lag(self) -> F64 { 2.0 * @depth / @radians_per_sample }

// How the worn tape moves past the head.
type Transport { length_ratio: F64, wobbles: [Wobble; 3] }

fn Transport.new(wear: Wear, edit rng: random.Rng) -> Transport {
  stretch = wear.stretch / 100.0
  wow = wear.wow / 100.0
  unevenness = Wobble(stretch / 4.0 / (1.0 + stretch), 1.0 / 7.0, edit rng)
  Transport {
    length_ratio: 1.0 + stretch,
    wobbles: [unevenness, Wobble(wow, 1.5, edit rng), Wobble(wow / 5.0, 12.0, edit rng)],
  }
}

// Positions on the fresh tape are in samples, with this many bits of fraction.
const fraction_bits = 16
const fraction_mask = (1 << fraction_bits) - 1

// Returns the position on the fresh tape that's heard at this sample of the worn one.
fn Transport.position(self, sample: Size) -> Int {
  var steady = F64(sample)
  for wobble in @wobbles { steady += wobble.lead(F64(sample)) }
  (steady / @length_ratio * F64(1 << fraction_bits)).to_int() else panic("a tape isn't endless")
}

// Does the same for the starts of many segments, from this sample on, 8 at a time.
simd fn Transport.positions(self, start: Size, edit positions: [Int]) {
  require positions.size % 8 == 0

  var scales = [0.0; 3], at_first = [0.0; 3]
  for i, wobble in @wobbles {
    scales[i] = wobble.depth / wobble.radians_per_sample
    at_first[i] = wobble.phase.sin()
  }

  for row in 0..positions.size by 8 {
    var times = [0.0; 8], steady = [0.0; 8]
    for k in 0..8 {
      times[k] = F64(start + row * segment_size) + F64(k * segment_size)
    }

    steady = copy times
    for i, wobble in @wobbles {
      if wobble.depth == 0.0 { continue }
      for k in 0..8 {
        angle = wobble.radians_per_sample.mul_add(times[k], wobble.phase)
        steady[k] += scales[i] * (angle.sin() - at_first[i])
      }
    }

    for k in 0..8 {
      steady[k] = steady[k] / @length_ratio * F64(1 << fraction_bits)
    }

    for k in 0..8 {
      positions[row + k] = steady[k].to_int() else panic("a tape isn't endless")
    }
  }
}

// The speed is taken as steady for this many samples, which is 1.5 ms.
const segment_size = 64

// A tape is worn this many segments at a time.
const run_segments = 256
const run_size = run_segments * segment_size

// Each run is worked in slices, which fit in the processor's nearest cache.
const slice_segments = 16
const slice_size = slice_segments * segment_size
type Signal = [F32; slice_size]

// The fresh tape never goes by at twice its speed, so 16 worn samples come from a window of 32.
const window_size = 34

// A segment's windows reach no further than this from its start.
const reach = 2 * (segment_size - 16) + window_size

// Gives the dropouts in order. It starts with an empty one.
type DropoutPlan { per_minute: Dropouts, rng: random.Rng, start: Int = 0, end: Int = 0 }

// Each dropout comes an exponentially distributed time after the last, as chance events do.
fn DropoutPlan.advance(edit self) {
  minutes = -(1.0 - @rng.float()).ln() / @per_minute

  // At a tiny rate the wait could overflow, and one that outlasts any tape is as good.
  @start = @end + (minutes * F64(60 * wav.sample_rate)).to_int_clamped(0, 1 << 60)
  @end = @start + @rng.between(wav.sample_rate / 200, wav.sample_rate / 20)
}

// Passes `drop` the part of each dropout that's in this range, which can't begin before the last
// ended.
fn DropoutPlan.each_in(edit self, from: Size, to: Size, drop: fn(Size, Size)) {
  if @per_minute == 0.0 { return }
  while @start < to {
    if @end > from { drop(max(@start, from), min(@end, to)) }
    if @end > to { return }
    @advance()
  }
}

// Hiss is nearly normal noise, from adding up the four bytes of a hash of each sample's number.
// Unlike a generator, a hash lets any part of the tape be worked out by itself.
type Finish { hiss: F32, hiss_key: u32, polarity: F32 }

inline fn hash(key: u32) -> u32 {
  first = (key ^ (key >> 16)) *% 0x7feb_352d
  second = (first ^ (first >> 15)) *% 0x846c_a68b
  second ^ (second >> 16)
}

// Dividing the sum, less its mean, by this gives it an RMS of 1.
const spread = F32(147.8)
const inverse = 1.0 / spread
const inverse_error = F32(1.0 / F64(spread) - F64(inverse))

// For any such sum, this is exactly `sum / spread`, and quicker.
inline fn scaled(sum: F32) -> F32 { sum.mul_add(inverse, sum * inverse_error) }

// All the faults of one tape. It can wear any part, given a plan that hasn't gone past its start.
pub type Faults { transport: Transport, finish: Finish, dropouts: DropoutPlan }

// The same wear and seed always do the same to a tape.
pub fn Faults.new(wear: Wear, seed: Int) -> Faults {
  var rng = random.new(seed)
  transport = Transport(wear, edit rng)
  finish = Finish {
    hiss: F32(wear.hiss / 100.0 * F64(recorder.level)),
    hiss_key: u32.wrap(rng.next()),
    polarity: if wear.invert { -1.0 } else { 1.0 },
  }

  Faults { transport, finish, dropouts: DropoutPlan { per_minute: wear.dropouts, rng } }
}

// Returns how many samples a tape will have once it's worn. That's enough to reach its end, however
// far behind the wobbles have left it.
pub fn Faults.worn_size(self, fresh_size: Size) -> Size {
  var size = F64(fresh_size) * @transport.length_ratio
  for wobble in @transport.wobbles { size += wobble.worst_lag() }
  size.ceil().to_int() else panic("a tape isn't endless")
}

// Fills `worn` with the run that begins at the sample `start`. `fresh` begins at `fresh_start`.
fn Faults.play(
  self,
  start: Size,
  plan: DropoutPlan,
  fresh: [u8],
  fresh_start: Size,
  edit worn: [u8],
) {
  require worn.size % (2 * slice_size) == 0, worn.size <= 2 * run_size

  var positions = [0; run_segments + 8], signal = [F32(0); slice_size], dropouts = copy plan
  @transport.positions(start, edit positions[..worn.size / 2 / segment_size + 8])
  for at in 0..worn.size / 2 by slice_size {
    from = start + at
    resample(fresh, fresh_start, positions[at / segment_size..][..slice_segments + 1], edit signal)
    dropouts.each_in(from, from + slice_size, (a, b) => signal[a - from..b - from].fill(0.0))
    @finish.apply(signal, from, edit worn[2 * at..][..2 * slice_size])
  }
}

// For each segment, takes evenly spaced values from between two positions, on straight lines
// between the fresh samples.
simd fn resample(fresh: [u8], fresh_start: Size, positions: [Int], edit signal: Signal) {
  require positions.size <= slice_segments + 1

  for segment in 0..positions.size - 1 {
    start = positions[segment] - (fresh_start << fraction_bits)
    step = Step((positions[segment + 1] - positions[segment]) / segment_size)
    heard = fresh[2 * (start >> fraction_bits)..][..2 * reach]
    for row in 0..segment_size / 16 {
      position = (start & fraction_mask) + 16 * row * step
      window = heard[2 * (position >> fraction_bits)..][..2 * window_size]
      values = interpolate(window, position & fraction_mask, step)
      for k in 0..16 { signal[segment_size * segment + 16 * row + k] = values[k] }
    }
  }
}

type Step = Int where 0 <= it < 2 << fraction_bits

inline fn interpolate(window: [u8], first: Int, step: Step) -> [F32; 16] {
  require window.size == 2 * window_size, 0 <= first <= fraction_mask

  // Each of these has a sample and the one after it.
  var from_even = [u32(0); 16], from_odd = [u32(0); 16], signal = [F32(0); 16]
  for k in 0..16 { from_even[k] = window.load_le32(4 * k) }
  for k in 0..16 { from_odd[k] = window.load_le32(4 * k + 2) }
  var places = [i32(0); 16], evens = [u32(0); 16], odds = [u32(0); 16]
  for k in 0..16 { places[k] = i32(first) + i32(k) * i32(step) }
  for k in 0..16 {
    evens[k] = from_even[Int((places[k] >> (fraction_bits + 1)) & 15)]
  }

  for k in 0..16 {
    odds[k] = from_odd[Int((places[k] >> (fraction_bits + 1)) & 15)]
  }

  for k in 0..16 {
    pair = i32.wrap(if places[k] & (1 << fraction_bits) == 0 { evens[k] } else { odds[k] })
    (before, after) = (F32((pair <<% 16) >> 16), F32(pair >> 16))
    fraction = F32(places[k] & fraction_mask) * (1.0 / F32(1 << fraction_bits))
    signal[k] = before + fraction * (after - before)
  }

  signal
}

// Adds hiss to a slice that begins at the sample `start`, and makes samples of it.
simd fn Finish.apply(self, signal: Signal, start: Size, edit sound: [u8]) {
  require sound.size == 2 * slice_size

  // The hashes go through memory, from where their bytes can be added up at once.
  var hashes = [u8(0); 4 * slice_size]
  for at in 0..slice_size by 16 {
    var row = [u32(0); 16]
    for k in 0..16 { row[k] = hash(@hiss_key +% u32.wrap(start + at) +% u32(k)) }
    for k in 0..16 { hashes.store_le32(4 * (at + k), row[k]) }
  }

  for at in 0..slice_size by 32 {
    var values = [i32(0); 32]
    for half in 0..2 {
      var bytes = [u8(0); 64], sums = [i32(0); 16]
      for k in 0..64 { bytes[k] = hashes[4 * (at + 16 * half) + k] }
      for k in 0..16 {
        sums[k] =
          i32(bytes[4 * k]) + i32(bytes[4 * k + 1]) + i32(bytes[4 * k + 2]) + i32(bytes[4 * k + 3])
      }

      for k in 0..16 {
        value = @polarity * (signal[at + 16 * half + k] + @hiss * scaled(F32(sums[k] - 510)))

        // Loud sound clips.
        values[16 * half + k] = i32(value.round_half_even().to_int_clamped(-32_768, 32_767))
      }
    }

    for k in 0..32 { sound.store_le16(2 * (at + k), u16.wrap(values[k])) }
  }
}

// Wears a tape as a stream, in batches. Other cores work on one while this one emits the last.
pub type Ager {
  pub readonly faults: Faults,
  batch_size: Size where it > 0,
  dropouts: DropoutPlan,
  fresh: List<u8> = [],   // This begins with the input that's still needed.
  fresh_start: Size = 0,  // Those are these samples of the fresh tape.
  fresh_end: Size = 0,
  played: Size = 0,
  ready: List<u8> = [],  // The last batch, which hasn't been emitted.
  spare: List<u8> = [],
}

// A batch has this many runs, each of which can go to a core of its own.
pub fn Ager.new(wear: Wear, seed: Int, runs: Size = 1) -> Ager {
  require 1 <= runs <= 1024

  faults = Faults(wear, seed)
  Ager { faults, batch_size: runs * run_size, dropouts: faults.dropouts }
}

// Takes the fresh tape's next samples, and passes `emit` some worn ones, as a WAV file has them.
pub fn Ager.feed<E>(edit self, sound: [u8], emit: nonblocking fn([u8]) fails E) {
  start = @fresh_end
  @feed_until(
    start + sound.size / 2,
    (at, edit room) => room.copy_from(sound[2 * (at - start)..][..room.size]),
    emit,
  )
}

// Does the same for the samples before `end`. `load` fills its bytes with those from a place on.
pub fn Ager.feed_until<E>(
  edit self,
  end: Size,
  load: fn(Size, edit [u8]) fails E,
  emit: nonblocking fn([u8]) fails E,
) {
  while @fresh_end < end {
    needed = @needed_for(@batch_size)
    @load_until(min(needed, end), load)
    if needed <= end { @play(@batch_size, emit) }
  }
}

// Passes `emit` the rest of the worn tape, for which the fresh one is followed by silence.
pub fn Ager.finish<E>(take self, emit: nonblocking fn([u8]) fails E) {
  end = @faults.worn_size(@fresh_end)
  while @played < end {
    size = min((end - @played).round_up(slice_size), @batch_size)
    @load_until(max(@needed_for(size), @fresh_end), (_, edit room) => room.fill(0))
    @play(size, emit)
  }

  emit(@ready[..@ready.size - 2 * (@played - end)])
}

fn Ager.load_until<E>(edit self, end: Size, load: fn(Size, edit [u8]) fails E) {
  @fresh.grow_to(2 * (end - @fresh_start), 0)
  load(@fresh_end, edit @fresh[2 * (@fresh_end - @fresh_start)..2 * (end - @fresh_start)])
  @fresh_end = end
}

fn Ager.heard_at(self, sample: Size) -> Size { @faults.transport.position(sample) >> fraction_bits }

// Returns how much of the fresh tape has to be there, for this many more worn samples.
fn Ager.needed_for(self, size: Size) -> Size { @heard_at(@played + size) + reach }

// Emits the batch that's ready, and meanwhile makes the next.
fn Ager.play<E>(edit self, size: Size, emit: nonblocking fn([u8]) fails E) {
  plans = List.filled_by(size.ceil_div(run_size), run => {
    plan = copy @dropouts
    @dropouts.each_in(@played, @played + min((run + 1) * run_size, size), (_, _) => {})
    plan
  })

  var next = @spare.take()
  next.grow_to(2 * size, 0)
  next.truncate(2 * size)
  _ = parallel.both_complete(
    () => emit(@ready),
    () => next.parallel_chunks(2 * run_size, (at, edit run) => {
      @faults.play(@played + at / 2, plans[at / 2 / run_size], @fresh, @fresh_start, edit run)
    }),
  )

  @spare = replace(edit @ready, next)
  @played += size
  start = @heard_at(@played)
  @fresh.copy_items(2 * (start - @fresh_start), 0, 2 * (@fresh_end - start))
  @fresh_start = start
}
