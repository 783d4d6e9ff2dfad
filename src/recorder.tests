import ./helpers { some_blocks, tape_of }

test "the signal flips at every bit boundary, in the middle of each one, and nowhere else" {
  blocks = some_blocks(3, seed: each(1, 2, 3))
  tape = tape_of(blocks)
  expect tape.size == sample_count(3)
  expect (tape[..4410] + tape[tape.size - 4410..]).all(sample => sample == 0)

  frames = blocks.map(saved => block.encode(saved))
  for at in 0..3 * 624 * 20 {
    bit = framing.bit_at(frames[at / 20 / 624], at / 20 % 624)
    expect tape[4410 + at].abs() == 8192
    expect (tape[4410 + at] != tape[4409 + at]) == (at % 20 == 0 or (bit and at % 20 == 10))
  }
}
