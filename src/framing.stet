// The bits that carry a block on tape:
//
//   44 zeros  the lead-in, a steady tone for the reader's clock to lock on to
//   64 bytes  each as a one and then its eight bits, lowest first
//    4 zeros  the tail, so that the last bit doesn't depend on what follows the block
//
// The ones keep a block from having more than eight zeros in a row. So no pattern can look like a
// lead-in, and a lead-in always starts a new block, whatever the reader was in the middle of.
must not panic

part proofs/framing

import masks
import ./block { Frame }

pub const lead_in_bits = 44
const body_bits = 9 * block.size
pub const tail_bits = 4
pub const bits_per_block = lead_in_bits + body_bits + tail_bits

// This much of a lead-in is enough. It's more than a byte's eight zeros.
const enough_zeros = 12

// Returns one of the nine bits that carry a byte.
pub inline fn byte_bit(byte: u8, k: Int) -> Bool {
  require 0 <= k < 9

  ((2 * Int(byte) + 1) >> k) & 1 == 1
}

pub fn bit_at(frame: Frame, position: Size) -> Bool {
  at = position - lead_in_bits
  if not (0 <= at < body_bits) { return false }
  byte_bit(frame[at / 9], at % 9)
}

// Every ninth bit of a block's body is a one, whatever the block holds.
pub proof fn no_lead_in_inside(frame: Frame, start: Size) {
  require lead_in_bits <= start, start + 9 <= lead_in_bits + body_bits
  claim any at in start..start + 9 { bit_at(frame, at) }

  prove bit_at(frame, lead_in_bits + (start - lead_in_bits + 8) / 9 * 9)
}

pub spec fn bits_of(frame: Frame) -> [Bool] {
  range_list(0, bits_per_block).map(at => 0 <= at < bits_per_block and bit_at(frame, at))
}

// What follows is the plain version of the deframer, for claims. It tries every place in turn, and
// finds a frame wherever enough zeros are followed by a body with all of its ones.
spec fn is_lead_in(bits: [Bool], at: Int) -> Bool {
  0 <= at < bits.size - enough_zeros
    and bits[at + enough_zeros]
    and every i in at..at + enough_zeros { not bits[i] }
}

spec fn has_ones(bits: [Bool], start: Int) -> Bool {
  0 <= start <= bits.size - body_bits and every i in 0..block.size { bits[start + 9 * i] }
}

spec fn byte_in(bits: [Bool], at: Int) -> u8 {
  require 0 <= at <= bits.size - 8

  low = Int(bits[at]) + 2 * Int(bits[at + 1]) + 4 * Int(bits[at + 2]) + 8 * Int(bits[at + 3])
  high = Int(bits[at + 4]) + 2 * Int(bits[at + 5]) + 4 * Int(bits[at + 6]) + 8 * Int(bits[at + 7])
  u8(low + 16 * high)
}

spec fn frame_in(bits: [Bool], start: Int) -> Frame {
  opaque

  require 0 <= start <= bits.size - body_bits
  claim every i in 0..block.size { result[i] == byte_in(bits, start + 9 * i + 1) }

  var frame = [u8(0); block.size]
  for i in 0..block.size {
    invariant every j in 0..i { frame[j] == byte_in(bits, start + 9 * j + 1) }

    frame[i] = byte_in(bits, start + 9 * i + 1)
  }

  frame
}

// It takes more bits to tell whether there's a frame here.
spec fn is_open(bits: [Bool], at: Int) -> Bool {
  not (0 <= at < bits.size - enough_zeros)
    or (is_lead_in(bits, at) and at + enough_zeros + body_bits > bits.size)
}

spec fn is_frame(bits: [Bool], at: Int) -> Bool {
  is_lead_in(bits, at) and has_ones(bits, at + enough_zeros)
}

spec fn frames_from(bits: [Bool], at: Int) -> [Frame] {
  decreases bits.size - at

  if is_open(bits, at) { return [] }
  later = frames_from(bits, at + 1)
  if is_frame(bits, at) { [frame_in(bits, at + enough_zeros)] + later } else { later }
}

pub spec fn frames_in(bits: [Bool]) -> [Frame] { frames_from(bits, 0) }

spec fn first_open(bits: [Bool], at: Int) -> Int {
  decreases bits.size - at
  claim if 0 <= at <= bits.size { at <= result <= bits.size }
  claim is_open(bits, result)

  if is_open(bits, at) { at } else { first_open(bits, at + 1) }
}

// The bits that may yet turn out to be part of a frame.
pub spec fn rest_of(bits: [Bool]) -> [Bool] { bits[first_open(bits, 0)..] }

// Some bits from the tape, with the first lowest.
pub data Bits { value: u32, count: Int where 0 <= it <= 32 }

pub spec fn Bits.list(self) -> [Bool] {
  claim result.size == @count and every k in 0..@count { result[k] == has_bit32(@value, k) }

  range_list(0, @count).map(k => has_bit32(@value, k))
}

// A deframer holds this many bits.
pub const capacity = 96 * 1024
const word_count = capacity / 64 + 2

// It keeps fewer than this once `next` has returned none.
pub const max_rest = enough_zeros + body_bits

type Place = Int where 0 <= it <= capacity

spec fn bit_in(words: [u64], at: Int) -> Bool {
  0 <= at < 64 * words.size and has_bit(words[at / 64], at % 64)
}

spec fn is_one(bits: [Bool], at: Int) -> Bool { 0 <= at < bits.size and bits[at] }

// This many of the words have the bits, and then zeros.
spec fn holds(words: [u64], count: Int, bits: [Bool]) -> Bool {
  every at in 0..64 * count { bit_in(words, at) == is_one(bits, at) }
}

// Collects bits, and then finds the frames in them.
pub type Deframer {
  words: [u64; word_count] = [0; word_count],
  last_word: u64 = 0,  // A copy of the word that's being filled.
  pub readonly size: Place = 0,
  searched: Place = 0,  // No frame that's still to be found has zeros that count before this.
  bits: ProofOnly<List<Bool>> = proof_only([]),
}
  claim @bits.size == @size
    and (@searched == 0 or (@searched + enough_zeros <= @size and @size >= max_rest))
  claim holds(@words, @size / 64, @bits)
  claim every k in 0..64 { has_bit(@last_word, k) == is_one(@bits, @size / 64 * 64 + k) }

// The bits that are still to be searched.
pub spec fn Deframer.pending(self) -> [Bool] { @bits[@searched..] }

// It has these bits behind those of `earlier`.
pub spec fn Deframer.is_longer(self, earlier: Deframer, bits: [Bool]) -> Bool {
  @size == earlier.size + bits.size and @pending() == earlier.pending() + bits
}

pub inline fn Deframer.new() -> Deframer {
  claim result.size == 0 and result.pending() == []

  Deframer {}
}

// Returns one of the bits that it holds.
pub fn Deframer.bit(self, at: Size) -> Bool {
  require at < @size

  word = if at / 64 == @size / 64 { @last_word } else { @words[at / 64] }
  (word >> (at % 64)) & 1 == 1
}

pub inline fn Deframer.push(edit self, bits: Bits) {
  require @size + bits.count <= capacity
  proved require @size + bits.count <= capacity
  claim @is_longer(old self, bits.list())

  used = @size % 64
  value = u64(bits.value) & ((u64(1) << bits.count) - 1)
  word = @last_word | (value <<% used)

  carried = value >> 1 >> (63 - used)

  @words[@size / 64] = word
  @last_word = if used + bits.count >= 64 { carried } else { word }
  @size += bits.count
  @bits = proof_only(@bits + bits.list())
}

// Returns the next whole frame, whose checksum is still to be tested. If there's none, it makes
// room by dropping the bits that can't be part of one.
pub simd fn Deframer.next(edit self) -> Frame? {
  spec before = (old self).pending()

  // It gives the plain version's frames, each once and in order.
  claim if result is some(frame) {
    frames_in(before) == [frame] + frames_in(@pending())
      and rest_of(@pending()) == rest_of(before)
      and @pending().size < before.size
  } else {
    frames_in(before) == []
      and @pending() == rest_of(before)
      and @size == @pending().size < max_rest
  }

  spec first = @searched
  @words[@size / 64] = @last_word
  @words[@size / 64 + 1] = 0
  proof shifted(@bits, first, 0)
  while @next_start() is some(start) {
    invariant holds(@words, @size / 64 + 2, @bits) and first <= @searched
    invariant frames_from(@bits, first) == frames_from(@bits, @searched)
    invariant first_open(@bits, first) == first_open(@bits, @searched)

    proof skip(@bits, @searched, start - enough_zeros)
    if start + body_bits > @size {
      @keep_from(start - enough_zeros)
      return none
    }

    if @frame_at(start) is some(frame) {
      // The last byte's zeros count toward a lead-in.
      @searched = start + body_bits - enough_zeros
      proof skip_frame(@bits, start - enough_zeros)
      proof shifted(@bits, @searched, 0)
      return frame
    }

    proof skip(@bits, start - enough_zeros + 1, start)
    @searched = start
  }

  proof skip(@bits, @searched, max(@size - enough_zeros, 0))
  @keep_from(max(@size - enough_zeros, 0))
  none
}

// The few bits that are left once `next` has returned none.
pub type Leftover { words: [u64; leftover_words], size: Int where 0 <= it < max_rest }
  claim every at in @size..(@size / 64 + 1) * 64 { not bit_in(@words, at) }

const leftover_words = max_rest / 64 + 1

pub spec fn Leftover.bits(self) -> [Bool] {
  claim result.size == @size and every at in 0..@size { result[at] == bit_in(@words, at) }

  range_list(0, @size).map(at => bit_in(@words, at))
}

pub fn Deframer.leftover(self) -> Leftover {
  require @size < max_rest
  claim result.bits() == @pending()

  var words = [u64(0); leftover_words]
  for word in 0..@size / 64 { words[word] = @words[word] }
  words[@size / 64] = @last_word
  Leftover { words, size: @size }
}

pub fn Deframer.resume(edit self, leftover: Leftover) {
  claim @pending() == leftover.bits() and @size < max_rest

  @words[..leftover_words].copy_from(leftover.words)
  (@size, @searched, @last_word) = (leftover.size, 0, leftover.words[leftover.size / 64])
  @bits = proof_only(leftover.bits())
}

// Returns the 64 bits from this place on.
inline fn window(words: [u64; word_count], at: Place) -> u64 {
  claim every k in 0..64 { has_bit(result, k) == bit_in(words, at + k) }

  joined(words[at / 64], words[at / 64 + 1], at % 64)
}

inline fn joined(low: u64, high: u64, shift: Int) -> u64 {
  require 0 <= shift < 64
  claim every k in 0..64 {
    has_bit(result, k) == (has_bit(low, shift + k) or has_bit(high, shift + k - 64))
  } by bits

  (low >> shift) | (high <<% 1 <<% (63 - shift))
}

// Has a one wherever twelve zeros and a one begin.
inline fn lead_ins(bits: u64) -> u64 {
  claim every k in 0..64 {
    has_bit(result, k) == (has_bit(bits, k + 12) and every i in 0..12 { not has_bit(bits, k + i) })
  } by bits

  two = ~bits & (~bits >> 1)
  four = two & (two >> 2)
  four & (four >> 4) & (four >> 8) & (bits >> enough_zeros)
}

// Finds the next one that follows enough zeros.
inline fn Deframer.next_start(self) -> Int? {
  proved require holds(@words, @size / 64 + 2, @bits)
  claim if result is some(start) {
    @searched + enough_zeros <= start < @size and is_lead_in(@bits, start - enough_zeros)
  }

  claim every at in @searched..(result else @size) - enough_zeros { not is_lead_in(@bits, at) }

  var at = @searched
  while at < @size {
    invariant @searched <= at and every earlier in @searched..at { not is_lead_in(@bits, earlier) }

    bits = window(@words, at)
    starts = lead_ins(bits)
    prove every k in 0..64 { has_bit(bits, k) == is_one(@bits, at + k) }
    prove every place in at..at + 64 - enough_zeros {
      has_bit(starts, place - at) == is_lead_in(@bits, place)
    }

    start = at + masks.first_set_bit(starts) + enough_zeros
    if starts != 0 and start < @size { return start }
    at += 64 - enough_zeros
  }

  none
}

// Takes four bytes from the low 36 bits, which have a one before each.
inline fn four_bytes(bits: u64) -> u32 {
  bytes =
    (bits >> 1 & 0xff) | (bits >> 2 & 0xff00) | (bits >> 3 & 0xff_0000) | (bits >> 4 & 0xff00_0000)
  u32.wrap(bytes)
}

// Returns none if a byte's leading one is missing.
inline fn Deframer.frame_at(self, start: Size) -> Frame? {
  require start + body_bits <= @size
  proved require holds(@words, @size / 64 + 2, @bits)
  claim (result is not none) == has_ones(@bits, start)
  claim if result is some(frame) { frame == frame_in(@bits, start) }

  var frame = [u8(0); block.size], ones = ~u64(0)
  for quad in 0..block.size / 4 {
    invariant has_four_ones(ones) == every i in 0..4 * quad { @bits[start + 9 * i] }

    bits = window(@words, start + 36 * quad)
    proof unpacked(bits, ones, @bits, start, quad)
    ones &= bits
    frame.store_le32(4 * quad, four_bytes(bits))
  }

  if has_four_ones(ones) { frame } else { none }
}

inline fn has_four_ones(bits: u64) -> Bool { bits & bits >> 9 & bits >> 18 & bits >> 27 & 1 == 1 }

fn Deframer.keep_from(edit self, from: Place) {
  require from <= @size
  proved require holds(@words, @size / 64 + 2, @bits)
  claim @bits == (old @bits)[from..] and @searched == 0

  size = @size - from
  for word in 0..size / 64 + 1 {
    invariant holds(@words, word, @bits[from..])

    @words[word] = window(@words, from + 64 * word)
  }

  (@size, @searched, @last_word) = (size, 0, @words[size / 64])
  @bits = proof_only(@bits[from..])
}
