import random

fn tape_bits(frame: Frame) -> List<Bool> { List.filled_by(bits_per_block, at => bit_at(frame, at)) }

// The plain version takes a bit at a time.
fn plain_frames(bits: [Bool]) -> List<Frame> {
  var frames = List<Frame>(), frame = [u8(0); 64], zeros = 0
  var at = 576  // Between frames, it stays at the end of one.
  for bit in bits {
    if bit and zeros >= 12 { at = 0 }
    zeros = if bit { 0 } else { zeros + 1 }
    if at == 576 { continue }

    if at % 9 != 0 {
      frame[at / 9] = (frame[at / 9] >> 1) | if bit { 0x80 } else { 0 }
    } else if not bit {
      at = 576
      continue
    }

    at += 1
    if at == 576 { frames.push(frame) }
  }

  frames
}

// Pushes the bits in random runs, and looks for frames at random times. Checks them against the
// plain version's.
fn deframed(bits: [Bool], seed: Int = 1) -> List<Frame> {
  var deframer = Deframer(), frames = List<Frame>(), rng = random.new(seed), at = 0
  while at < bits.size {
    run = bits[at..].first_items(rng.between(0, 32))
    var value = u32(0)
    for i, bit in run { value |= u32(bit) << i }
    deframer.push(Bits { value, count: run.size })
    at += run.size
    if at == bits.size or rng.below(20) == 0 {
      while deframer.next() is some(frame) { frames.push(frame) }
      expect deframer.size < 12 + 576
    }
  }

  expect frames == plain_frames(bits)
  frames
}

test "the bits, worked by hand" {
  var frame = [u8(0); 64]
  frame[0] = 0b0000_0110
  frame[63] = 0b1000_0001
  digits = tape_bits(frame).map(bit => if bit { "1" } else { "0" }).join("")
  expect digits == "0".repeat(44) + "101100000" + "100000000".repeat(62) + "110000001" + "0000"
}

test "frames come out as they went in" (frames: List<Frame>) {
  expect deframed(frames.flat_map(frame => tape_bits(frame))) == frames
}

test "a frame is found whatever came before it" (junk: List<Bool>, frame: Frame) {
  expect deframed(junk + tape_bits(frame)).last() == frame
}

test "a frame that's cut short anywhere doesn't swallow the next" {
  first = tape_bits([each(u8(0), 0xff, 0xa5); 64])
  next = [u8(0x3c); 64]
  for size in 0..first.size {
    expect deframed(first[..size] + tape_bits(next)).last() == next
  }
}

test "a frame with a missing start bit is dropped" {
  var bits = tape_bits([0xff; 64])
  bits[lead_in_bits + 9 * 30] = false
  expect deframed(bits).is_empty()
}

test "matches the plain version on short lead-ins, and on cut and damaged frames" (seed: u32) {
  var rng = random.new(seed), bits = List<Bool>()
  for _ in 0..20 {
    var frame = [u8(0); 64]
    for edit byte in frame { byte = [u8(0), 0xff, u8.wrap(rng.next())][rng.below(3)] }
    var body = copy tape_bits(frame)[lead_in_bits..][..576]
    if rng.below(4) == 0 { body.truncate(rng.below(576)) }
    if rng.below(4) == 0 and body.size > 0 { body[rng.below(body.size)] = false }
    bits.grow_by([0, 3, 4, 11, 12, 13, 200][rng.below(7)], false)
    bits.append(body)
  }

  _ = deframed(bits, seed)
}
