import ./helpers { worn }

// The plain version takes a sample at a time.
fn plain_worn(tape: [i16], wear: Wear, seed: Int) -> List<i16> {
  var rng = random.new(seed), samples = List<i16>(), dropout_start = 0, dropout_end = 0
  transport = Transport(wear, edit rng)
  hiss_key = u32.wrap(rng.next())
  hiss = F32(wear.hiss / 100.0 * 8192.0)
  var position = 0, step = 0
  for sample in 0..Faults(wear, seed).worn_size(tape.size) {
    if sample % 64 == 0 {
      position = transport.position(sample)
      step = (transport.position(sample + 64) - position) / 64
    }

    before = Int(tape.get(position >> 16) else 0)
    after = Int(tape.get((position >> 16) + 1) else 0)
    var signal = F32(before) + F32(position & 0xffff) / 65_536.0 * F32(after - before)
    position += step

    if wear.dropouts > 0.0 and sample >= dropout_end {
      minutes = -(1.0 - rng.float()).ln() / wear.dropouts
      dropout_start = dropout_end + (minutes * 2_646_000.0).to_int_clamped(0, 1 << 60)
      dropout_end = dropout_start + rng.between(220, 2205)
    }

    if dropout_start <= sample < dropout_end { signal = 0.0 }
    signal += hiss * plain_noise(hiss_key +% u32.wrap(sample))
    if wear.invert { signal = -signal }
    samples.push(i16(signal.round_half_even().to_int_clamped(-32_768, 32_767)))
  }

  samples
}

fn plain_noise(key: u32) -> F32 {
  var hash = (key ^ (key >> 16)) *% 0x7feb_352d
  hash = (hash ^ (hash >> 15)) *% 0x846c_a68b
  total = (hash ^ (hash >> 16)).le_bytes().sum(byte => Int(byte))
  (F32(total) - 510.0) / 147.8
}

fn loud_noise(seed: Int, size: Size) -> List<i16> {
  var rng = random.new(seed)
  List.filled_by(size, _ => i16.wrap(rng.next()))
}

test "matches the plain version on any wear" (faults: Wear, seed: u32, size: u16) {
  tape = loud_noise(seed, size)
  expect worn(tape, faults, seed) == plain_worn(tape, faults, seed)
}

test "matches the plain version at the limits of each fault" {
  tape = loud_noise(1, 70_000)
  faults = each(
    Wear { wow: 50.0 },
    Wear { wow: 50.0, stretch: 100.0, hiss: 400.0, dropouts: 6000.0, invert: true },
    Wear { ..after_years(45.0), dropouts: 100.0 },
  )

  (seed, runs) = each((1, 1), (2, 3), (3, 16))
  expect worn(tape, faults, seed, runs: runs) == plain_worn(tape, faults, seed)
}

test "no wear changes nothing, and inverting only negates" (samples: List<i16>, seed: u32) {
  expect worn(samples, Wear {}, seed) == samples
  expect worn(samples, Wear { invert: true }, seed)
    == samples.map(sample => i16(min(-Int(sample), 32_767)))
}

test "any wear gives the promised length, however the tape is cut up" (
  samples: List<i16>,
  faults: Wear,
  seed: u32,
  piece_size: u8,
) {
  tape = List.filled(300, samples).join([])
  whole = worn(tape, faults, seed)
  expect whole.size == Faults(faults, seed).worn_size(tape.size)
  expect worn(tape, faults, seed, Int(piece_size) + 1) == whole
}

test "the end of the tape is never cut off" (faults: Wear, seed: u32, size: u16) {
  planned = Faults(faults, seed)
  expect planned.transport.position(planned.worn_size(size) + 1) >= Int(size) << fraction_bits
}

test "another seed gives other wear" {
  tape = List.filled_by(5000, i => i16(i))
  faults =
    each(Wear { wow: 5.0 }, Wear { hiss: 5.0 }, Wear { stretch: 5.0 }, Wear { dropouts: 6000.0 })
  expect worn(tape, faults, seed: 1) != worn(tape, faults, seed: 2)
}

// A ramp that rises by 1 a sample shows the position that's being played.
test "wow swings the speed by its percentage, and flutter by a fifth more" {
  played = worn(List.filled_by(60_000, i => i16(i - 30_000)), Wear { wow: 10.0 })
  speeds = List.filled_by(290, i => Int(played[200 * i + 200]) - Int(played[200 * i]))
  expect speeds.min() is some(slowest) and 175 <= slowest <= 178
  expect speeds.max() is some(fastest) and 222 <= fastest <= 225
}

test "stretch lengthens the tape by its percentage, over a whole swing" {
  transport = Faults(Wear { stretch: 25.0 }, each(1, 2)).transport
  expect ((transport.position(7 * 44_100) >> fraction_bits) - 7 * 44_100 * 4 / 5).abs() <= 1
}

test "hiss has the RMS that was asked for, no offset and no memory" {
  hiss = worn(List.filled(200_000, i16(0)), Wear { hiss: 50.0 }).map(sample => Int(sample))
  power = hiss.sum(sample => sample * sample) / hiss.size
  expect (power.isqrt() - 4096).abs() < 40
  expect (hiss.sum() / hiss.size).abs() < 40
  for lag in [1, 2, 10, 64] {
    var product = 0
    for i in lag..hiss.size { product += hiss[i] * hiss[i - lag] }
    expect (product / hiss.size).abs() < power / 100
  }
}

test "dropouts have the rate and the lengths that were asked for" {
  played = worn(List.filled(20 * 44_100, i16(1000)), Wear { dropouts: 300.0 })
  var lengths = List<Int>(), length = 0
  for sample in played {
    if sample != 0 and length > 0 { lengths.push(length) }
    length = if sample == 0 { length + 1 } else { 0 }
  }

  expect 65 <= lengths.size <= 115
  expect lengths.all(samples => 220 <= samples <= 2205)
}

test "scaling a sum of four bytes is exactly dividing it" {
  for sum in -510..=510 { expect scaled(F32(sum)) == F32(sum) / 147.8 }
}
