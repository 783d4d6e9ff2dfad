import cores
import random
import ./block { Block }
import ./helpers { block_in, blocks_on, some_blocks, sound_of, tape_of, worn }
import ./wear { Wear }

// Returns the blocks, and how many sections had to be read again.
fn read_in_sections(tape: [i16], size: Size) -> (List<Block>, Int) {
  sound = sound_of(tape)
  var joiner = Joiner(), blocks = List<Block>(), wrong_guesses = 0
  for index in 0..tape.size.ceil_div(size) {
    section = nth(index, size, tape.size)
    ahead = read_ahead(section, (at, edit piece) => piece.copy_from(sound[2 * at..][..piece.size]))
    if joiner.bookmark != ahead.before { wrong_guesses += 1 }
    joiner.join(
      ahead,
      (at, edit piece) => piece.copy_from(sound[2 * at..][..piece.size]),
      good => blocks.push(block_in(good)),
    )
  }

  (blocks, wrong_guesses)
}

test "sections give what reading in order does, whatever the wear" (seed: u32) {
  var rng = random.new(seed)
  faults = Wear { ..wear.after_years(F64(rng.below(70))), dropouts: F64(rng.below(200)) }
  tape = worn(tape_of(some_blocks(8, seed)), faults, seed)
  expect read_in_sections(tape, rng.between(10_000, 60_000)).0 == blocks_on(tape)
}

test "a good tape's sections are read only once" {
  saved = some_blocks(20)
  tape = worn(tape_of(saved), wear.after_years(each(0.0, 20.0)))
  expect read_in_sections(tape, 50_001) == (saved, 0)
}

// A reader that warms up on silence can't know when the last crossing was.
test "a section whose reader guessed wrong is read again" {
  saved = some_blocks(2)
  clean = tape_of(saved)
  tape = clean[..16_890] + List.filled(70_000, i16(0)) + clean[16_890..]
  (blocks, wrong_guesses) = read_in_sections(tape, each(20_000, 43_445))
  expect blocks == saved and wrong_guesses > 0
}

test "a section with more blocks than it has room for loses none" {
  saved = some_blocks(each(max_blocks, max_blocks + 1))
  tape = tape_of(saved)
  expect read_in_sections(tape, tape.size) == (saved, 0)
}

test "a reader that resumes from a bookmark reads on as the first would have" (at: u16, seed: u32) {
  saved = some_blocks(5, seed)
  sound = sound_of(worn(tape_of(saved), wear.after_years(20.0), seed))
  var first = Reader(), second = Reader(), blocks = List<Block>()
  first.feed(sound[..2 * Int(at)], good => blocks.push(block_in(good)))
  first.flush(good => blocks.push(block_in(good)))
  second.resume(first.bookmark())
  second.feed(sound[2 * Int(at)..], good => blocks.push(block_in(good)))
  second.flush(good => blocks.push(block_in(good)))
  expect blocks == saved
}

test "a reader that resumes keeps nothing of what it heard before" (at: u16, seed: u32) {
  var rng = random.new(seed)
  faults = Wear { ..wear.after_years(F64(rng.below(70))), dropouts: 100.0 }
  sound = sound_of(worn(tape_of(some_blocks(6, seed)), faults, seed))
  var first = Reader(), second = Reader(), expected = List<Block>(), blocks = List<Block>()
  first.feed(sound[..2 * Int(at)], _ => {})
  first.flush(_ => {})
  second.feed(sound_of(tape_of(some_blocks(3))[..rng.below(40_000)]), _ => {})
  second.resume(first.bookmark())

  // A slip could soon be forgotten, so they're compared after each of a few longer stretches.
  var from = 2 * Int(at)
  for size in [2, 20, 700, 5000, sound.size] {
    stretch = sound[from..].first_items(size)
    first.feed(stretch, good => expected.push(block_in(good)))
    first.flush(good => expected.push(block_in(good)))
    second.feed(stretch, good => blocks.push(block_in(good)))
    second.flush(good => blocks.push(block_in(good)))
    expect blocks == expected and second.bookmark() == first.bookmark()
    from += stretch.size
  }
}

type Lie = silence | inverted | one_bit | last_sample | late

// The second section starts inside block 3, and its reader warms up on a sound that's a little off.
test "a wrong guess isn't taken for a right one, however close it is" {
  saved = some_blocks(5)
  tape = tape_of(saved)
  start = recorder.leader_samples + 2 * recorder.samples_per_block
  cut = start + 20 * 300 + 5
  var misheard = copy tape
  match each(Lie.all) {
    :silence => misheard[..cut].fill(0)
    :inverted => for edit sample in misheard[..cut] { sample = -sample }
    :one_bit => for edit sample in misheard[..start + 20 * 100 + 10] { sample = -sample }
    :last_sample => misheard[cut - 1] += 1
    :late => misheard[1..cut].copy_from(tape[..cut - 1])
  }

  (sound, lie) = (sound_of(tape), sound_of(misheard))
  var joiner = Joiner(), blocks = List<Block>(), loads = 0
  for section in [Section { from: 0, to: cut }, Section { from: cut, to: tape.size }] {
    heard = if section.from == 0 { sound[..] } else { lie[..] }
    joiner.join(
      read_ahead(section, (at, edit piece) => piece.copy_from(heard[2 * at..][..piece.size])),
      (at, edit piece) => {
        piece.copy_from(sound[2 * at..][..piece.size])
        loads += 1
      },
      good => blocks.push(block_in(good)),
    )
  }

  expect blocks == saved and loads > 0
}

test "a section's samples are each played once, in order" {
  from = each(0, 1, 50_001)
  to = from + each(0, 1, batch_size, piece_samples - 1, piece_samples, 2 * piece_samples + 1)
  var rng = random.new(to)
  sound = sound_of(List.filled_by(to, _ => i16.wrap(rng.next())))
  var next = max(from - warm_up_samples, 0), in_order = Reader()
  in_order.feed(sound[2 * next..], _ => {})
  in_order.flush(_ => {})
  ahead = read_ahead(Section { from, to }, (at, edit piece) => {
    expect at == next
    piece.copy_from(sound[2 * at..][..piece.size])
    next += piece.size / 2
  })

  expect next == to and ahead.after == in_order.bookmark()
}

test "cores that share a shelf get each reading back in its turn, however they race" {
  blank_reading = read_ahead(Section { from: 0, to: 0 }, (_, edit _) => {})
  simulate(only: [], () => {
    count = 3 * 4 * cores.count()
    with Shelf = Slots(cores.count()) {
      taken = cores.fold(
        List.filled_by(count, index => index),
        :in_order,
        List<Int>(),
        index => {
          Shelf.put(index, Reading { ..blank_reading, section: Section { from: index, to: index } })
          index
        },
        (edit so_far, take index) => so_far.push(Shelf.take_out(index).section.from),
      )

      expect taken == List.filled_by(count, index => index)
    }
  })
}
