import random
import ./helpers { sound_of }

// Returns the gap before each crossing.
fn crossings_in(samples: [i16], piece_size: Size = 10_000) -> List<Int> {
  var detector = Detector(), gaps = List<Int>(), found: [Gap; room_for_gaps] = [0; room_for_gaps]
  for piece in samples.chunks(piece_size) {
    for batch in piece.chunks(batch_size) {
      count = detector.feed(sound_of(batch), edit found)
      for gap in found[..count] { gaps.push(gap) }
    }
  }

  gaps
}

// The plain version adds up both windows afresh for every sample.
fn plain_crossings(samples: [i16]) -> List<Int> {
  var gaps = List<Int>(), previous = 0, side = 0, last_time = 0
  for end in 1..=samples.size {
    short = samples[..end].last_items(10).sum(sample => max(Int(sample), -32_767))
    long = samples[..end].last_items(320).sum(sample => max(Int(sample), -32_767))
    output = 32 * short - long
    if output != 0 and output.sign() != side {
      time = (end - 1) * 4096 + 4096 * previous / (previous - output)
      gaps.push(min(time - last_time, 16_384 * 4096))
      (side, last_time) = (output.sign(), time)
    }

    previous = output
  }

  gaps
}

// Runs of silence, of faint sound and of the loudest samples, which give ties and large sums.
fn awkward_sound(seed: Int, size: Size) -> List<i16> {
  var rng = random.new(seed), samples = List<i16>()
  while samples.size < size {
    sample = [0, 0, 1, -1, 32_767, -32_768, rng.between(-32_768, 32_767)][rng.below(7)]
    samples.grow_by([1, 1, 1, 3, 10, 20, 400][rng.below(7)], i16(sample))
  }

  samples.truncate(size)
  samples
}

test "a square wave's crossings are as far apart as its edges" {
  gaps = crossings_in(List.filled_by(2000, i => i16(if i / 20 % 2 == 0 { 900 } else { 100 })))
  expect gaps.size > 80
  for i in gaps.size - 70..gaps.size { expect gaps[i] == 20 * ticks_per_sample }
}

test "matches the plain version, however the sound is cut up" {
  samples = awkward_sound(each(0..12), 5000)
  expected = plain_crossings(samples)
  for piece_size in [1, 63, 64, 65, 2047, 2049, 5000] {
    expect crossings_in(samples, piece_size) == expected
  }
}

test "matches the plain version on any samples" (samples: List<i16>) {
  expect crossings_in(samples) == plain_crossings(samples)
}

test "matches the plain version when nearly every sample is a crossing" {
  samples = List.filled_by(5000, i => i16((i % 320 - 160).abs() * (i % 2 * 400 - 200)))
  expect crossings_in(samples).size > 4500
  expect crossings_in(samples) == plain_crossings(samples)
}

test "matches the plain version on loud noise, where a quotient can round up" {
  var rng = random.new(each(0..4))
  samples = List.filled_by(40_000, _ => i16.wrap(rng.next()))
  expect crossings_in(samples) == plain_crossings(samples)
}

test "matches the plain version across a silence that's about as long as a gap can be" {
  silence = List.filled(each(16_370, 16_384, 16_700, 40_000), i16(0))
  samples = silence + awkward_sound(1, 900) + silence + awkward_sound(2, 900)
  expect crossings_in(samples) == plain_crossings(samples)
}

test "a long, loud offset doesn't build up" {
  loud = List.filled_by(80_000, i => i16(if i / 20 % 2 == 0 { 32_767 } else { 30_000 }))
  gaps = crossings_in(loud)
  for i in gaps.size - 3900..gaps.size { expect gaps[i] == 20 * ticks_per_sample }
}

test "inverting any sound leaves its crossings where they were" (seed: u32) {
  samples = awkward_sound(seed, 5000)
  expect crossings_in(samples.map(sample => i16(min(-Int(sample), 32_767))))
    == crossings_in(samples)
}
