import codec
import ./helpers { some_patterns }
import ./notation

fn some_spare(seed: Int, index: Index = 0) -> Spare {
  patterns = some_patterns(18, seed)
  made_for(patterns, block.recording_of(patterns), 1, index)
}

// A separate program worked these bytes out. If they change, old tapes' spares stop working.
test "the layout, for the sixth spare of a second group of two" {
  last_two = notation.parse(
    "pattern Hi\ntempo 300\nswing 66\nkick X...x\ncrash .o...\npattern Lo\ntempo 30\nsnare x"
  )
  recording = Recording { id: 0x0a0b_0c0d, count: 18 }
  frame = encode(made_for(some_patterns(16) + last_two, recording, 1, 5))
  expect codec.hex(frame[..8]) == "0d0012000d0c0b0a"
  expect codec.hex(frame[8..28]) == "8041c2c2c2c2c2c2c2c2c2c2c2c2c2c209726d00"
  expect codec.hex(frame[28..60])
    == "427c0000dd0000000000000000000000000000000000000000000000f8000000"
  expect codec.hex(frame[60..]) == "631da607"
}

test "a pattern reads back from its shard" (seed: u32) {
  for saved in some_patterns(3, seed) { expect pattern_in(shard_of(saved)) == saved }
}

test "a shard with an impossible field holds no pattern" {
  var shard = shard_of(notation.parse("pattern a\ntempo 90\nkick x.")[0])
  (at, byte) = each((0, 32), (1, 27), (16, 29), (17, 0), (17, 34), (18, 76), (19, 1), (20, 16))
  shard[at] = u8(byte)
  expect pattern_in(shard) is none
}

test "a spare reads back, and neither it nor a block is taken for the other" (
  seed: u32,
  index: Index,
) {
  made = some_spare(seed, index)
  expect decode(encode(made)) == made and block.decode(encode(made)) is none
  expect decode(block.encode(helpers.some_blocks(1, seed)[0])) is none
}

test "any one or two flipped bits are caught" {
  good = encode(some_spare(1))
  for first in 0..8 * block.size {
    for second in 0..=first {
      var damaged = copy good
      damaged[first / 8] ^= u8(1) << (first % 8)
      if second != first { damaged[second / 8] ^= u8(1) << (second % 8) }
      expect decode(damaged) is none and block.decode(damaged) is none
    }
  }
}

test "a right checksum doesn't excuse a group that the recording can't have" {
  var frame = encode(some_spare(1))
  (at, byte) = each((0, 16), (1, 128), (2, 16), (2, 0))
  frame[at] = u8(byte)
  frame.store_le32(60, crc.crc32(0, frame[..60]))
  expect decode(frame) is none
}
