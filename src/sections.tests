import random
import ./helpers { blocks_on, some_blocks, sound_of, tape_of, worn }
import ./wear { Wear }

// Returns the blocks, and how many sections had to be read again.
fn read_in_sections(tape: [i16], size: Size) -> (List<Block>, Int) {
  sound = sound_of(tape)
  var joiner = Joiner(), blocks = List<Block>(), wrong_guesses = 0
  for index in 0..tape.size.ceil_div(size) {
    section = nth(index, size, tape.size)
    ahead = read_ahead(section, (at, edit piece) => piece.copy_from(sound[2 * at..][..piece.size]))
    if joiner.bookmark != ahead.before { wrong_guesses += 1 }
    joiner.join(
      ahead,
      (at, edit piece) => piece.copy_from(sound[2 * at..][..piece.size]),
      good => blocks.push(good),
    )
  }

  (blocks, wrong_guesses)
}

test "sections give what reading in order does, whatever the wear" (seed: u32) {
  var rng = random.new(seed)
  faults = Wear { ..wear.after_years(F64(rng.below(70))), dropouts: F64(rng.below(200)) }
  tape = worn(tape_of(some_blocks(8, seed)), faults, seed)
  expect read_in_sections(tape, rng.between(10_000, 60_000)).0 == blocks_on(tape)
}

test "a good tape's sections are read only once" {
  saved = some_blocks(20)
  tape = worn(tape_of(saved), wear.after_years(each(0.0, 20.0)))
  expect read_in_sections(tape, 50_001) == (saved, 0)
}

// A reader that warms up on silence can't know when the last crossing was.
test "a section whose reader guessed wrong is read again" {
  saved = some_blocks(2)
  clean = tape_of(saved)
  tape = clean[..16_890] + List.filled(70_000, i16(0)) + clean[16_890..]
  (blocks, wrong_guesses) = read_in_sections(tape, each(20_000, 43_445))
  expect blocks == saved and wrong_guesses > 0
}

test "a section with more blocks than it has room for loses none" {
  saved = some_blocks(each(max_blocks, max_blocks + 1))
  tape = tape_of(saved)
  expect read_in_sections(tape, tape.size) == (saved, 0)
}

test "a reader that resumes from a bookmark reads on as the first would have" (at: u16, seed: u32) {
  saved = some_blocks(5, seed)
  sound = sound_of(worn(tape_of(saved), wear.after_years(20.0), seed))
  var first = Reader(), second = Reader(), blocks = List<Block>()
  first.feed(sound[..2 * Int(at)], good => blocks.push(good))
  first.flush(good => blocks.push(good))
  second.resume(first.bookmark())
  second.feed(sound[2 * Int(at)..], good => blocks.push(good))
  second.flush(good => blocks.push(good))
  expect blocks == saved
}
