import random
import ./helpers { blocks_on, some_blocks, tape_of }
import ./recorder { leader_samples, samples_per_block }

fn start_of(number: Int) -> Int { leader_samples + (number - 1) * samples_per_block }

test "a clean tape gives back what was saved, either way up" (seed: u32, piece_size: u16) {
  saved = some_blocks(2, seed)
  tape = tape_of(saved)
  expect blocks_on(tape, Int(piece_size) + 1) == saved
  expect blocks_on(tape.map(sample => -sample)) == saved
}

test "the volume and a steady offset don't matter" {
  saved = some_blocks(3)
  (divisor, offset) = each((8192, 0), (100, 20_000), (1, -24_000))
  expect blocks_on(tape_of(saved).map(sample => i16(Int(sample) / divisor + offset))) == saved
}

test "silence and noise hold no blocks" {
  var rng = random.new(1)
  expect blocks_on(List.filled(50_000, i16(0))).is_empty()
  expect blocks_on(List.filled_by(500_000, _ => i16.wrap(rng.next()))).is_empty()
}

type Damage = silence | noise | invert | cut | repeat | tone(u8) | stuck(i16)

// Returns what takes the place of a stretch of tape.
fn damaged(samples: [i16], damage: Damage, edit rng: random.Rng) -> List<i16> {
  match damage {
    :silence => samples.map(_ => i16(0))
    :noise => samples.map(_ => i16.wrap(rng.next()))
    :invert => samples.map(sample => -sample)
    :cut => []
    :repeat => samples + samples
    :tone(n) => List.filled_by(samples.size, i => i16(i / (Int(n) % 64 + 1) % 2 * 20_000 - 10_000))
    :stuck(level) => samples.map(_ => level)
  }
}

test "damage to one block costs that block at most, and never changes it" (
  damage: Damage,
  seed: u32,
  from_its_start: Bool,
  to_its_end: Bool,
) {
  var rng = random.new(seed)
  saved = some_blocks(3, seed)
  tape = tape_of(saved)
  from = if from_its_start { start_of(2) } else { rng.between(start_of(2), start_of(3)) }
  to = if to_its_end { start_of(3) } else { rng.between(from, start_of(3)) }
  found = blocks_on(tape[..from] + damaged(tape[from..to], damage, edit rng) + tape[to..])

  // A repeat can hold the whole block twice.
  expect found.first() == saved[0] and found.last() == saved[2]
  expect found[1..found.size - 1].all(good => good == saved[1])
}

test "one wrong bit loses its block, and only that one" {
  saved = some_blocks(3)
  var tape = tape_of(saved)

  // Inverting all that follows the middle of a bit changes just that bit.
  position = framing.lead_in_bits + each(0, 1, 9, 100, 301, 575)
  for edit sample in tape[start_of(2) + 20 * position + 10..] { sample = -sample }
  expect blocks_on(tape) == [saved[0], saved[2]]
}

test "a tape can start and stop anywhere" {
  saved = some_blocks(3)
  expect blocks_on(tape_of(saved)[start_of(1) + 3000..start_of(3) + 9000]) == [saved[1]]
  expect blocks_on(tape_of(saved)[start_of(2)..start_of(3)]) == [saved[1]]
}
