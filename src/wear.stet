// Wears a tape, as a stream. The faults come in this order:
//
//   stretch   The tape is longer, and so plays slower. The amount varies by a quarter every 7 s.
//   wow       The speed swings this much either way at 1.5 Hz, with a fifth as much flutter at 12 Hz.
//   dropouts  The signal vanishes for 5 to 50 ms, at random.
//   hiss      White noise is added. Its RMS is a percentage of the level that tapes are recorded at.
//   invert    The polarity is reversed.
import math { tau }
import random
import ./recorder
import ./wav

// The limits on wow and stretch keep the tape moving forward.
pub type Wow = F64 where 0.0 <= it <= 50.0, "has to be a percentage from 0 to 50"
pub type Stretch = F64 where 0.0 <= it <= 100.0, "has to be a percentage from 0 to 100"
pub type Hiss = F64 where 0.0 <= it <= 400.0, "has to be a percentage from 0 to 400"
pub type Dropouts = F64 where 0.0 <= it <= 6000.0, "has to be a number a minute, from 0 to 6000"
pub type Years = F64 where 0.0 <= it <= 200.0, "has to be a number from 0 to 200"

pub data Wear {
  wow: Wow = 0.0,
  hiss: Hiss = 0.0,
  stretch: Stretch = 0.0,
  dropouts: Dropouts = 0.0,
  invert: Bool = false,
}

// What time in a drawer does.
pub fn after_years(years: Years) -> Wear {
  Wear { wow: years / 4.0, hiss: years, stretch: years / 2.0 }
}

// A regular swing in speed, whose depth is a share of the mean speed.
type Wobble { depth: F64, radians_per_sample: F64, phase: F64 }

fn Wobble.new(depth: F64, hertz: F64, edit rng: random.Rng) -> Wobble {
  Wobble { depth, radians_per_sample: tau * hertz / F64(wav.sample_rate), phase: tau * rng.float() }
}

// How many samples ahead of a steady tape this has put the tape by a given time.
fn Wobble.lead(self, time: F64) -> F64 {
  if @depth == 0.0 { return 0.0 }
  @depth / @radians_per_sample * (@radians_per_sample.mul_add(time, @phase).sin() - @phase.sin())
}

fn Wobble.worst_lag(self) -> F64 { 2.0 * @depth / @radians_per_sample }

// How the worn tape moves past the head.
type Transport { length_ratio: F64, wobbles: [Wobble; 3] }

fn Transport.new(wear: Wear, edit rng: random.Rng) -> Transport {
  stretch = wear.stretch / 100.0
  wow = wear.wow / 100.0
  unevenness = Wobble(stretch / 4.0 / (1.0 + stretch), 1.0 / 7.0, edit rng)
  Transport {
    length_ratio: 1.0 + stretch,
    wobbles: [unevenness, Wobble(wow, 1.5, edit rng), Wobble(wow / 5.0, 12.0, edit rng)],
  }
}

// Positions on the fresh tape are in samples, with this many bits of fraction.
const fraction_bits = 16

// Returns the position on the fresh tape that's heard at this sample of the worn one.
fn Transport.position(self, sample: Size) -> Int {
  var steady = F64(sample)
  for wobble in @wobbles { steady += wobble.lead(F64(sample)) }
  (steady / @length_ratio * F64(1 << fraction_bits)).to_int() else panic("a tape isn't endless")
}

// The speed is taken as steady for this many samples, which is 1.5 ms.
const segment_size = 64
type Segment = [F32; segment_size]

pub type Ager {
  wear: Wear,
  transport: Transport,
  rng: random.Rng,
  hiss_key: u32,
  fresh: List<i16> = [],  // The input that's still needed.
  fresh_start: Size = 0,  // Where on the fresh tape that begins.
  position: Int = 0,      // Where on the fresh tape the next segment begins.
  written: Size = 0,
  dropout_start: Int = 0,
  dropout_end: Int = 0,
}

// The same wear and seed always do the same to a tape.
pub fn Ager.new(wear: Wear, seed: Int) -> Ager {
  var rng = random.new(seed)
  transport = Transport(wear, edit rng)
  hiss_key = u32.wrap(rng.next())
  Ager { wear, transport, rng, hiss_key }
}

// Returns how many samples a tape will have once it's worn. That's enough to reach its end, however
// far behind the wobbles have left it.
pub fn Ager.worn_size(self, fresh_size: Size) -> Size {
  var size = F64(fresh_size) * @transport.length_ratio
  for wobble in @transport.wobbles { size += wobble.worst_lag() }
  size.ceil().to_int() else panic("a tape isn't endless")
}

// Takes the fresh tape's next samples, and returns as many worn ones as they settle.
pub fn Ager.feed(edit self, samples: [i16]) -> List<i16> {
  @fresh.extend(samples)
  var worn = List<i16>()
  while @play_segment(edit worn) {}

  used = (@position >> fraction_bits) - @fresh_start
  @fresh.remove_range(0, used)
  @fresh_start += used
  worn
}

// Returns the rest of the worn tape, for which the fresh one is followed by silence.
pub fn Ager.finish(take self) -> List<i16> {
  missing = @worn_size(@fresh_start + @fresh.size) - @written
  var worn = List<i16>()
  while worn.size < missing { worn.append(@feed([i16(0); 1024])) }
  worn.truncate(missing)
  worn
}

// Returns false if the next segment needs more input.
simd fn Ager.play_segment(edit self, edit worn: List<i16>) -> Bool {
  end = @transport.position(@written + segment_size)
  if (end >> fraction_bits) + 2 > @fresh_start + @fresh.size { return false }

  var segment = resample(@fresh, @position - (@fresh_start << fraction_bits), end - @position)
  if @wear.dropouts > 0.0 { @drop_out(edit segment) }

  hiss = F32(@wear.hiss / 100.0 * F64(recorder.level))
  polarity = F32(if @wear.invert { -1.0 } else { 1.0 })
  first_key = @hiss_key +% u32.wrap(@written)
  var samples = [i16(0); segment_size]
  for k in 0..segment_size {
    value = polarity * (segment[k] + hiss * noise(first_key +% u32(k)))
    samples[k] = i16(value.round_half_even().to_int_clamped(-32_768, 32_767))  // Loud sound clips.
  }

  worn.extend(samples)
  @position = end
  @written += segment_size
  true
}

// Returns evenly spaced values from a span of the tape, on straight lines between its samples.
inline fn resample(fresh: [i16], start: Int, span: Int) -> Segment {
  var segment = [F32(0); segment_size], position = start
  step = span / segment_size
  for k in 0..segment_size {
    at = position >> fraction_bits
    fraction = F32(position & ((1 << fraction_bits) - 1)) / F32(1 << fraction_bits)
    segment[k] = F32(fresh[at]) + fraction * F32(Int(fresh[at + 1]) - Int(fresh[at]))
    position += step
  }

  segment
}

fn Ager.drop_out(edit self, edit segment: Segment) {
  if @written + segment_size <= @dropout_start { return }
  for k in 0..segment_size {
    if @written + k >= @dropout_end { @plan_dropout() }
    if @written + k >= @dropout_start { segment[k] = 0.0 }
  }
}

// Each dropout comes an exponentially distributed time after the last, as chance events do.
fn Ager.plan_dropout(edit self) {
  minutes = -(1.0 - @rng.float()).ln() / @wear.dropouts

  // At a tiny rate the wait could overflow, and one that outlasts any tape is as good.
  @dropout_start = @dropout_end + (minutes * F64(60 * wav.sample_rate)).to_int_clamped(0, 1 << 60)
  @dropout_end = @dropout_start + @rng.between(wav.sample_rate / 200, wav.sample_rate / 20)
}

// Returns nearly normal noise with an RMS of 1, by adding up the four bytes of the key's hash.
// Unlike a generator, a hash lets a whole segment be worked out at once.
inline fn noise(key: u32) -> F32 {
  var hash = (key ^ (key >> 16)) *% 0x7feb_352d
  hash = (hash ^ (hash >> 15)) *% 0x846c_a68b
  hash ^= hash >> 16
  total = (hash & 255) + ((hash >> 8) & 255) + ((hash >> 16) & 255) + (hash >> 24)
  (F32(i32(total)) - 510.0) / 147.8
}
