// The bits that carry a block on tape:
//
//   44 zeros  the lead-in, a steady tone for the reader's clock to lock on to
//   64 bytes  each as a one and then its eight bits, lowest first
//    4 zeros  the tail, so that the last bit doesn't depend on what follows the block
//
// The ones keep a block from having more than eight zeros in a row. So no pattern can look like a
// lead-in, and a lead-in always starts a new block, whatever the reader was in the middle of.
must not panic

import ./block { Frame }

pub const lead_in_bits = 44
const body_bits = 9 * block.size
pub const tail_bits = 4
pub const bits_per_block = lead_in_bits + body_bits + tail_bits

// This much of a lead-in is enough. It's more than a byte's eight zeros.
const enough_zeros = 12

// Returns one of the nine bits that carry a byte.
pub inline fn byte_bit(byte: u8, k: Int) -> Bool {
  require 0 <= k < 9

  ((2 * Int(byte) + 1) >> k) & 1 == 1
}

pub fn bit_at(frame: Frame, position: Size) -> Bool {
  at = position - lead_in_bits
  if not (0 <= at < body_bits) { return false }
  byte_bit(frame[at / 9], at % 9)
}

// Every ninth bit of a block's body is a one, whatever the block holds.
pub proof fn no_lead_in_inside(frame: Frame, start: Size) {
  require lead_in_bits <= start, start + 9 <= lead_in_bits + body_bits
  claim any at in start..start + 9 { bit_at(frame, at) }

  prove bit_at(frame, lead_in_bits + (start - lead_in_bits + 8) / 9 * 9)
}

// Some bits from the tape, with the first lowest.
pub data Bits { value: u32, count: Int where 0 <= it <= 32 }

// A deframer holds this many bits.
pub const capacity = 96 * 1024
const word_count = capacity / 64 + 2

type Place = Int where 0 <= it <= capacity

// Collects bits, and then finds the frames in them. A frame is wherever enough zeros are followed
// by a body with all of its ones. framing.tests has the plain version, which takes a bit at a time.
pub type Deframer {
  words: [u64; word_count] = [0; word_count],
  last_word: u64 = 0,  // A copy of the word that's being filled.
  pub readonly size: Place = 0,
  searched: Place = 0,  // No frame that's still to be found has zeros that count before this.
}

pub inline fn Deframer.new() -> Deframer { Deframer {} }

pub inline fn Deframer.push(edit self, bits: Bits) {
  require @size + bits.count <= capacity

  used = @size % 64
  word = @last_word | (u64(bits.value) <<% used)
  @words[@size / 64] = word
  @last_word = if used + bits.count >= 64 { u64(bits.value) >> (64 - used) } else { word }
  @size += bits.count
}

// Returns the next whole frame, whose checksum is still to be tested. If there's none, it makes
// room by dropping the bits that can't be part of one.
pub simd fn Deframer.next(edit self) -> Frame? {
  @words[@size / 64] = @last_word
  @words[@size / 64 + 1] = 0
  while @next_start() is some(start) {
    if start + body_bits > @size {
      @keep_from(start - enough_zeros)
      return none
    }

    @searched = start
    if @frame_at(start) is some(frame) {
      @searched = start + body_bits - 9  // The last byte's zeros count toward a lead-in.
      return frame
    }
  }

  @keep_from(max(@size - enough_zeros, 0))
  none
}

// The few bits that are left once `next` has returned none.
pub data Leftover { words: [u64; leftover_words], size: Int where 0 <= it < 64 * leftover_words }

const leftover_words = (enough_zeros + body_bits) / 64 + 1

pub fn Deframer.leftover(self) -> Leftover {
  require @size < enough_zeros + body_bits

  var words = [u64(0); leftover_words]
  for word in 0..@size / 64 { words[word] = @words[word] }
  words[@size / 64] = @last_word
  Leftover { words, size: @size }
}

pub fn Deframer.resume(edit self, leftover: Leftover) {
  @words[..leftover_words].copy_from(leftover.words)
  (@size, @searched, @last_word) = (leftover.size, 0, leftover.words[leftover.size / 64])
}

// Returns the 64 bits from this place on.
inline fn Deframer.window(self, at: Place) -> u64 {
  (@words[at / 64] >> (at % 64)) | (@words[at / 64 + 1] <<% 1 <<% (63 - at % 64))
}

// Finds the next one that follows enough zeros.
inline fn Deframer.next_start(self) -> Int? {
  claim if result is some(start) { @searched + enough_zeros <= start < @size }

  for at in @searched..@size by 64 - enough_zeros {
    bits = @window(at)
    two = ~bits & (~bits >> 1)
    four = two & (two >> 2)
    starts = four & (four >> 4) & (four >> 8) & (bits >> enough_zeros)
    start = at + starts.trailing_zeros() + enough_zeros
    if starts != 0 and start < @size { return start }
  }

  none
}

// Returns none if a byte's leading one is missing.
inline fn Deframer.frame_at(self, start: Size) -> Frame? {
  require start + body_bits <= capacity

  var frame = [u8(0); block.size], ones = ~u64(0)
  for quad in 0..block.size / 4 {
    bits = @window(start + 36 * quad)
    ones &= bits
    bytes = (bits >> 1 & 0xff)
      | (bits >> 2 & 0xff00)
      | (bits >> 3 & 0xff_0000)
      | (bits >> 4 & 0xff00_0000)
    frame.store_le32(4 * quad, u32.wrap(bytes))
  }

  if ones & ones >> 9 & ones >> 18 & ones >> 27 & 1 == 1 { frame } else { none }
}

fn Deframer.keep_from(edit self, from: Place) {
  require from <= @size

  size = @size - from
  for word in 0..=size / 64 { @words[word] = @window(from + 64 * word) }
  (@size, @searched, @last_word) = (size, 0, @words[size / 64])
}
