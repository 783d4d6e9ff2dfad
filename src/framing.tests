fn bits_of(frame: Frame) -> List<Bool> { List.filled_by(bits_per_block, at => bit_at(frame, at)) }

fn frames_in(bits: [Bool]) -> List<Frame> {
  var deframer = Deframer(), frames = List<Frame>()
  for bit in bits {
    if deframer.push(bit) { frames.push(deframer.frame) }
  }

  frames
}

test "the bits, worked by hand" {
  var frame = [u8(0); 64]
  frame[0] = 0b0000_0110
  frame[63] = 0b1000_0001
  digits = bits_of(frame).map(bit => if bit { "1" } else { "0" }).join("")
  expect digits == "0".repeat(44) + "101100000" + "100000000".repeat(62) + "110000001" + "0000"
}

test "frames come out as they went in" (frames: List<Frame>) {
  expect frames_in(frames.flat_map(frame => bits_of(frame))) == frames
}

test "a frame is found whatever came before it" (junk: List<Bool>, frame: Frame) {
  expect frames_in(junk + bits_of(frame)).last() == frame
}

test "a frame that's cut short anywhere doesn't swallow the next" {
  first = bits_of([each(u8(0), 0xff, 0xa5); 64])
  next = [u8(0x3c); 64]
  for size in 0..first.size {
    expect frames_in(first[..size] + bits_of(next)).last() == next
  }
}

test "a frame with a missing start bit is dropped" {
  var bits = bits_of([0xff; 64])
  bits[lead_in_bits + 9 * 30] = false
  expect frames_in(bits).is_empty()
}
