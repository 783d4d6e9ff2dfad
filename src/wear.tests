import ./helpers { worn }

test "no wear changes nothing, and inverting only negates" (samples: List<i16>, seed: u32) {
  expect worn(samples, Wear {}, seed) == samples
  expect worn(samples, Wear { invert: true }, seed)
    == samples.map(sample => i16(min(-Int(sample), 32_767)))
}

test "any wear gives the promised length, however the tape is cut up" (
  samples: List<i16>,
  faults: Wear,
  seed: u32,
  piece_size: u8,
) {
  tape = List.filled(300, samples).join([])
  whole = worn(tape, faults, seed)
  expect whole.size == Ager(faults, seed).worn_size(tape.size)
  expect worn(tape, faults, seed, Int(piece_size) + 1) == whole
}

test "the end of the tape is never cut off" (faults: Wear, seed: u32, size: u16) {
  ager = Ager(faults, seed)
  expect ager.transport.position(ager.worn_size(size) + 1) >= Int(size) << fraction_bits
}

test "another seed gives other wear" {
  tape = List.filled_by(5000, i => i16(i))
  faults =
    each(Wear { wow: 5.0 }, Wear { hiss: 5.0 }, Wear { stretch: 5.0 }, Wear { dropouts: 6000.0 })
  expect worn(tape, faults, seed: 1) != worn(tape, faults, seed: 2)
}

// A ramp that rises by 1 a sample shows the position that's being played.
test "wow swings the speed by its percentage, and flutter by a fifth more" {
  played = worn(List.filled_by(60_000, i => i16(i - 30_000)), Wear { wow: 10.0 })
  speeds = List.filled_by(290, i => Int(played[200 * i + 200]) - Int(played[200 * i]))
  expect speeds.min() is some(slowest) and 175 <= slowest <= 178
  expect speeds.max() is some(fastest) and 222 <= fastest <= 225
}

test "stretch lengthens the tape by its percentage, over a whole swing" {
  transport = Ager(Wear { stretch: 25.0 }, each(1, 2)).transport
  expect ((transport.position(7 * 44_100) >> fraction_bits) - 7 * 44_100 * 4 / 5).abs() <= 1
}

test "hiss has the RMS that was asked for, no offset and no memory" {
  hiss = worn(List.filled(200_000, i16(0)), Wear { hiss: 50.0 }).map(sample => Int(sample))
  power = hiss.sum(sample => sample * sample) / hiss.size
  expect (power.isqrt() - 4096).abs() < 40
  expect (hiss.sum() / hiss.size).abs() < 40
  for lag in [1, 2, 10, 64] {
    var product = 0
    for i in lag..hiss.size { product += hiss[i] * hiss[i - lag] }
    expect (product / hiss.size).abs() < power / 100
  }
}

test "dropouts have the rate and the lengths that were asked for" {
  played = worn(List.filled(20 * 44_100, i16(1000)), Wear { dropouts: 300.0 })
  var lengths = List<Int>(), length = 0
  for sample in played {
    if sample != 0 and length > 0 { lengths.push(length) }
    length = if sample == 0 { length + 1 } else { 0 }
  }

  expect 65 <= lengths.size <= 115
  expect lengths.all(samples => 220 <= samples <= 2205)
}
