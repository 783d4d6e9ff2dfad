// The bits that carry a block on tape:
//
//   44 zeros  the lead-in, a steady tone for the reader's clock to lock on to
//   64 bytes  each as a one and then its eight bits, lowest first
//    4 zeros  the tail, so that the last bit doesn't depend on what follows the block
//
// The ones keep a block from having more than eight zeros in a row. So no pattern can look like a
// lead-in, and a lead-in always starts a new block, whatever the reader was in the middle of.
must not panic

import ./block { Frame }

pub const lead_in_bits = 44
const body_bits = 9 * block.size
pub const tail_bits = 4
pub const bits_per_block = lead_in_bits + body_bits + tail_bits

// This much of a lead-in is enough. It's more than a byte's eight zeros.
const enough_zeros = 12

pub fn bit_at(frame: Frame, position: Size) -> Bool {
  at = position - lead_in_bits
  if not (0 <= at < body_bits) { return false }
  at % 9 == 0 or (frame[at / 9] >> (at % 9 - 1)) & 1 == 1
}

// Every ninth bit of a block's body is a one, whatever the block holds.
pub proof fn no_lead_in_inside(frame: Frame, start: Size) {
  require lead_in_bits <= start, start + 9 <= lead_in_bits + body_bits
  claim any at in start..start + 9 { bit_at(frame, at) }

  prove bit_at(frame, lead_in_bits + (start - lead_in_bits + 8) / 9 * 9)
}

// Finds frames in a stream of bits.
pub type Deframer {
  pub readonly frame: Frame = [0; block.size],
  zeros: Int where 0 <= it <= enough_zeros = 0,
  at: Int where 0 <= it <= body_bits = body_bits,  // Between frames, this is body_bits.
}

pub fn Deframer.new() -> Deframer { Deframer {} }

// Returns true if this bit completes `frame`, whose checksum is still to be tested.
pub fn Deframer.push(edit self, bit: Bool) -> Bool {
  if bit and @zeros == enough_zeros { @at = 0 }
  @zeros = if bit { 0 } else { min(@zeros + 1, enough_zeros) }
  if @at == body_bits { return false }

  if @at % 9 != 0 {
    edit byte = @frame[@at / 9]
    byte = (byte >> 1) | if bit { 0x80 } else { 0 }
  } else if not bit {
    @at = body_bits
    return false
  }

  @at += 1
  @at == body_bits
}
