import random
import ./helpers { blocks_on, some_blocks, tape_of, worn }
import ./recorder { leader_samples, samples_per_block }
import ./spare
import ./wear { Wear }

fn start_of(number: Int) -> Int { leader_samples + (number - 1) * samples_per_block }

test "a clean tape gives back what was saved, either way up" (seed: u32, piece_size: u16) {
  saved = some_blocks(2, seed)
  tape = tape_of(saved)
  expect blocks_on(tape, Int(piece_size) + 1) == saved
  expect blocks_on(tape.map(sample => -sample)) == saved
}

test "the volume and a steady offset don't matter" {
  saved = some_blocks(3)
  (divisor, offset) = each((8192, 0), (100, 20_000), (1, -24_000))
  expect blocks_on(tape_of(saved).map(sample => i16(Int(sample) / divisor + offset))) == saved
}

test "silence and noise hold no blocks" {
  var rng = random.new(1)
  expect blocks_on(List.filled(50_000, i16(0))).is_empty()
  expect blocks_on(List.filled_by(500_000, _ => i16.wrap(rng.next()))).is_empty()
}

type Damage = silence | noise | invert | cut | repeat | tone(u8) | stuck(i16)

// Returns what takes the place of a stretch of tape.
fn damaged(samples: [i16], damage: Damage, edit rng: random.Rng) -> List<i16> {
  match damage {
    :silence => samples.map(_ => i16(0))
    :noise => samples.map(_ => i16.wrap(rng.next()))
    :invert => samples.map(sample => -sample)
    :cut => []
    :repeat => samples + samples
    :tone(n) => List.filled_by(samples.size, i => i16(i / (Int(n) % 64 + 1) % 2 * 20_000 - 10_000))
    :stuck(level) => samples.map(_ => level)
  }
}

test "damage to one block costs that block at most, and never changes it" (
  damage: Damage,
  seed: u32,
  from_its_start: Bool,
  to_its_end: Bool,
) {
  var rng = random.new(seed)
  saved = some_blocks(3, seed)
  tape = tape_of(saved)
  from = if from_its_start { start_of(2) } else { rng.between(start_of(2), start_of(3)) }
  to = if to_its_end { start_of(3) } else { rng.between(from, start_of(3)) }
  found = blocks_on(tape[..from] + damaged(tape[from..to], damage, edit rng) + tape[to..])

  // A repeat can hold the whole block twice.
  expect found.first() == saved[0] and found.last() == saved[2]
  expect found[1..found.size - 1].all(good => good == saved[1])
}

test "one wrong bit loses its block, and only that one" {
  saved = some_blocks(3)
  var tape = tape_of(saved)

  // Inverting all that follows the middle of a bit changes just that bit.
  position = framing.lead_in_bits + each(0, 1, 9, 100, 301, 575)
  for edit sample in tape[start_of(2) + 20 * position + 10..] { sample = -sample }
  expect blocks_on(tape) == [saved[0], saved[2]]
}

test "a tape can start and stop anywhere" {
  saved = some_blocks(3)
  expect blocks_on(tape_of(saved)[start_of(1) + 3000..start_of(3) + 9000]) == [saved[1]]
  expect blocks_on(tape_of(saved)[start_of(2)..start_of(3)]) == [saved[1]]
}

type Tenths = Int where 0 <= it <= 10

test "any mix of faults up to 20 years' worth loses nothing" (
  wow: Tenths,
  hiss: Tenths,
  stretch: Tenths,
  invert: Bool,
  seed: u32,
) {
  saved = some_blocks(4, seed)
  mild = Wear { wow: F64(wow) / 2.0, hiss: 2.0 * F64(hiss), stretch: F64(stretch), invert }
  expect blocks_on(worn(tape_of(saved), mild, seed)) == saved
}

test "however worn a tape is, it gives no wrong block, and the same ones inverted" {
  saved = some_blocks(20)
  tape = tape_of(saved)
  var partly_read = 0
  for years in 20..=120 by 4 {
    faults = Wear { ..wear.after_years(F64(years)), dropouts: F64(years) }
    found = blocks_on(worn(tape, faults, seed: years))
    expect found.all(good => good == saved[good.number - 1])
    expect blocks_on(worn(tape, Wear { ..faults, invert: true }, seed: years)) == found
    if 0 < found.size < saved.size { partly_read += 1 }
  }

  expect partly_read >= 5
}

test "dropouts cost only the blocks that they land on" (seed: u32) {
  saved = some_blocks(6, seed)
  tape = tape_of(saved)
  played = worn(tape, Wear { dropouts: 150.0 }, seed)
  found = blocks_on(played)
  for good in saved {
    from = start_of(good.number)
    to = from + samples_per_block
    if played[from..to] == tape[from..to] { expect found.has(good) }
  }
}

test "reading resumes after damage on a tape that's worn as well" (damage: Damage, seed: u32) {
  var rng = random.new(seed)
  saved = some_blocks(3, seed)
  tape = tape_of(saved)
  from = rng.between(start_of(2), start_of(3))
  spoiled = tape[..from] + damaged(tape[from..start_of(3)], damage, edit rng) + tape[start_of(3)..]
  found = blocks_on(worn(spoiled, wear.after_years(20.0), seed))
  expect found.first() == saved[0] and found.last() == saved[2]
}

test "a tape of several rounds reads back, across a silence that's longer than one" {
  saved = some_blocks(45)
  tape = worn(tape_of(saved), Wear { hiss: 10.0 })
  expect blocks_on(tape[..start_of(23)] + List.filled(600_000, i16(0)) + tape[start_of(23)..])
    == saved
}

test "the most crossings that a round can have leave room for their bits" {
  busy = List.filled_by(60_000, i => i16((i % 320 - 160).abs() * (i % 2 * 400 - 200)))
  saved = some_blocks(2)
  expect blocks_on(busy + tape_of(saved)) == saved
}

test "a mildly worn tape gives its spares too, each in its place" (seed: u32) {
  saved = some_blocks(2, seed)
  patterns = saved.map(good => good.pattern)
  spares = [0, 1].map(i => Packet.spare(spare.made_for(patterns, saved[0].recording, 0, i)))
  tape = worn(tape_of(saved, spares: 2), wear.after_years(20.0), seed)
  expect helpers.packets_on(tape) == saved.map(good => Packet.block(good)) + spares
}
