import codec
import ./helpers { some_blocks, some_patterns }
import ./notation

// The checksum here was worked out by zlib.
test "the layout, worked by hand" {
  hi = notation.parse("pattern Hi\ntempo 300\nswing 66\nkick X...x\ncrash .o...")[0]
  frame =
    encode(Block { recording: Recording { id: 0x0a0b_0c0d, count: 259 }, number: 2, pattern: hi })
  expect codec.hex(frame[..8]) == "020003010d0c0b0a"
  expect frame[8..24] == "Hi              "
  expect codec.hex(frame[24..28]) == "2c014205"
  expect codec.hex(frame[28..60]) == "03020000" + "00".repeat(24) + "04000000"
  expect codec.hex(frame[60..]) == "8d590dd1"
}

test "a block reads back" (seed: u32) {
  for saved in some_blocks(3, seed) { expect decode(encode(saved)) == saved }
}

test "any one or two flipped bits are caught" {
  good = encode(some_blocks(1)[0])
  for first in 0..8 * size {
    var once = copy good
    once[first / 8] ^= u8(1) << (first % 8)
    expect decode(once) is none
    for second in 0..first {
      var twice = copy once
      twice[second / 8] ^= u8(1) << (second % 8)
      expect decode(twice) is none
    }
  }
}

test "a right checksum doesn't excuse an impossible field" {
  var frame = encode(numbered(notation.parse("pattern a\ntempo 90\nkick x."))[0])
  (at, byte) =
    each((0, 0), (0, 2), (2, 0), (8, 32), (9, 27), (24, 29), (26, 76), (27, 17), (28, 16))
  frame[at] = u8(byte)
  frame.store_le32(60, crc.crc32(0, frame[..60]))
  expect decode(frame) is none
}

test "blocks are numbered in order, and other patterns get another id" {
  patterns = some_patterns(3)
  blocks = numbered(patterns)
  expect blocks.map(saved => saved.number) == [1, 2, 3]
  expect blocks.map(saved => saved.pattern) == patterns
  expect blocks.all(saved => saved.recording == blocks[0].recording and saved.recording.count == 3)
  expect numbered(patterns.reversed())[0].recording.id != blocks[0].recording.id
}
