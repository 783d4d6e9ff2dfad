import ./helpers { some_blocks, tape_of }

test "the signal flips at every bit boundary, in the middle of each one, and nowhere else" {
  blocks = some_blocks(3, seed: each(1, 2, 3))
  tape = tape_of(blocks)
  expect tape[4410] > 0
  expect tape.size == sample_count(3)
  expect (tape[..4410] + tape[tape.size - 4410..]).all(sample => sample == 0)

  frames = blocks.map(saved => block.encode(saved))
  for at in 0..3 * 624 * 20 {
    bit = framing.bit_at(frames[at / 20 / 624], at / 20 % 624)
    expect tape[4410 + at].abs() == 8192
    expect (tape[4410 + at] != tape[4409 + at]) == (at % 20 == 0 or (bit and at % 20 == 10))
  }
}

test "matches a plain version, with the signal carried from one block to the next" {
  (blocks, spares) = (some_blocks(each(16, 21)), each(0, 1, 8))
  patterns = blocks.map(saved => saved.pattern)
  var frames = List<Frame>()
  for group, members in blocks.chunks(16).list() {
    frames += members.map(saved => block.encode(saved))
    for index in 0..spares {
      frames.push(spare.encode(spare.made_for(patterns, blocks[0].recording, group, index)))
    }
  }

  var expected = List.filled(leader_samples, i16(0)), signal = i16(-level)
  for frame in frames {
    for position in 0..framing.bits_per_block {
      signal = -signal
      expected.grow_by(half_bit, signal)
      if framing.bit_at(frame, position) { signal = -signal }
      expected.grow_by(half_bit, signal)
    }
  }

  expected.grow_by(leader_samples, 0)
  expect tape_of(blocks, spares) == expected and sample_count(blocks.size, spares) == expected.size
}

test "samples are little-endian" {
  var sound = List<u8>()
  record([some_blocks(1)[0].pattern], 0, piece => sound.extend(piece))
  expect sound[2 * (leader_samples + 19)..][..4] == [0x00, 0x20, 0x00, 0xe0]
}
