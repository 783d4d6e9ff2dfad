// Lemmas about the plain version of the deframer.
part of framing

// Whatever comes before a block's bits or after them, its frame is found, just as it went in.
pub proof fn frame_is_found(before: [Bool], frame: Frame, after: [Bool]) {
  claim frames_in(before + bits_of(frame) + after).has(frame)

  spec bits = before + bits_of(frame) + after
  frame_reads_back(frame, bits, before.size)
  is_reached(bits, 0, before.size + lead_in_bits - enough_zeros)
}

spec fn bits_of_all(frames: [Frame]) -> [Bool] {
  first = frames.first() else return []
  bits_of(first) + bits_of_all(frames[1..])
}

// Blocks in a row give their own frames, in order, and no others.
pub proof fn frames_read_back(frames: [Frame]) {
  claim frames_in(bits_of_all(frames)) == frames

  if frames.size > 0 {
    spec bits = bits_of_all(frames)
    spec rest = bits_of_all(frames[1..])
    spec at = lead_in_bits - enough_zeros
    frames_read_back(frames[1..])
    frame_reads_back(frames[0], bits, 0)
    skip(bits, 0, at)
    skip_frame(bits, at)
    if frames.size == 1 {
      skip(bits, at + body_bits, bits_per_block - enough_zeros)
    } else {
      prove every i in 0..enough_zeros { not rest[i] }
      skip(bits, at + body_bits, bits_per_block)
      shifted(bits, bits_per_block, 0)
    }
  }
}

proof fn is_reached(bits: [Bool], from: Int, at: Int) {
  require 0 <= from <= at, is_frame(bits, at)
  decreases at - from
  claim frames_from(bits, from).has(frame_in(bits, at + enough_zeros))

  if from < at { is_reached(bits, from + 1, at) }
}

proof fn frame_reads_back(frame: Frame, bits: [Bool], from: Int) {
  require 0 <= from <= bits.size - bits_per_block
  require every at in 0..bits_per_block { bits[from + at] == bit_at(frame, at) }
  claim every at in from..from + lead_in_bits { not bits[at] }
  claim is_frame(bits, from + lead_in_bits - enough_zeros)
  claim frame_in(bits, from + lead_in_bits) == frame
}

// It makes no difference where the bits are cut, as long as the rest of the first part is kept.
pub proof fn frames_join(first: [Bool], second: [Bool]) {
  claim frames_in(first + second) == frames_in(first) + frames_in(rest_of(first) + second)
  claim rest_of(first + second) == rest_of(rest_of(first) + second)

  spec open = first_open(first, 0)
  extended(first, second, 0)
  shifted(first + second, open, 0)
}

// A few bits hold no frame, and searching their rest again changes nothing.
pub proof fn rest_is_idle(bits: [Bool]) {
  claim rest_of(rest_of(bits)) == rest_of(bits) and frames_in(rest_of(bits)) == []
  claim if bits.size < max_rest { frames_in(bits) == [] }

  if bits.size < max_rest { too_short(bits, 0) }
}

proof fn too_short(bits: [Bool], at: Int) {
  require bits.size < max_rest
  decreases bits.size - at
  claim frames_from(bits, at) == []

  if not is_open(bits, at) { too_short(bits, at + 1) }
}

proof fn extended(first: [Bool], second: [Bool], at: Int) {
  require 0 <= at <= first.size
  decreases first.size - at
  claim frames_from(first + second, at)
    == frames_from(first, at) + frames_from(first + second, first_open(first, at))
  claim first_open(first + second, at) == first_open(first + second, first_open(first, at))

  if not is_open(first, at) {
    extended(first, second, at + 1)
    if is_frame(first, at) {
      same_frame(first, at + enough_zeros, first + second, at + enough_zeros)
    }
  }
}

proof fn shifted(bits: [Bool], by: Int, at: Int) {
  require 0 <= by, 0 <= at, by + at <= bits.size
  decreases bits.size - at
  claim frames_from(bits[by..], at) == frames_from(bits, by + at)
  claim by + first_open(bits[by..], at) == first_open(bits, by + at)

  if not is_open(bits, by + at) { shifted(bits, by, at + 1) }
}

proof fn same_frame(these: [Bool], start: Int, those: [Bool], other: Int) {
  require 0 <= start <= these.size - body_bits, 0 <= other <= those.size - body_bits
  require every at in start..start + body_bits { these[at] == those[at - start + other] }
  claim frame_in(these, start) == frame_in(those, other)
}

// The plain version passes over places with no lead-in.
proof fn skip(bits: [Bool], from: Int, to: Int) {
  require 0 <= from <= to, from == to or to + enough_zeros <= bits.size
  require every at in from..to { not is_lead_in(bits, at) }
  decreases to - from
  claim frames_from(bits, from) == frames_from(bits, to)
    and first_open(bits, from) == first_open(bits, to)

  if from < to { skip(bits, from + 1, to) }
}

// No frame starts inside another.
proof fn skip_frame(bits: [Bool], at: Int) {
  require is_frame(bits, at)
  claim frames_from(bits, at)
    == [frame_in(bits, at + enough_zeros)] + frames_from(bits, at + body_bits)
  claim first_open(bits, at) == first_open(bits, at + body_bits)

  // Any twelve bits in a row there have one of the body's ones.
  prove every inside in at + 1..at + body_bits { not is_lead_in(bits, inside) } by {
    prove bits[at + enough_zeros + 9 * max((inside - at - 4) / 9, 0)]
  }

  skip(bits, at + 1, at + body_bits)
}

proof fn unpacked(word: u64, ones: u64, bits: [Bool], start: Int, quad: Int) {
  require 0 <= quad < 16, 0 <= start <= bits.size - body_bits
  require every k in 0..36 { has_bit(word, k) == bits[start + 36 * quad + k] }
  claim every i in 4 * quad..4 * quad + 4 {
    four_bytes(word).le_bytes()[i - 4 * quad] == byte_in(bits, start + 9 * i + 1)
  }

  claim has_four_ones(ones & word)
    == (has_four_ones(ones) and every i in 4 * quad..4 * quad + 4 { bits[start + 9 * i] })
}
