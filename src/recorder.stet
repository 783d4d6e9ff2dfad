// Records blocks in biphase-mark code: the signal flips at the start of every bit, and again in the
// middle of a one. At 2,205 bits a second, zeros are a tone of 1,102.5 Hz, and ones are an octave
// up.
import ./block { Block, Frame }
import ./framing
import ./parity { group_size }
import ./pattern { Pattern }
import ./spare { Spare }
import ./wav

pub const samples_per_bit = 20
const half_bit = samples_per_bit / 2
pub const samples_per_block = framing.bits_per_block * samples_per_bit

// A quarter of full scale leaves room for hiss.
pub const level = 8192

// A tape begins and ends with this much silence.
pub const leader_samples = wav.sample_rate / 10

pub fn sample_count(blocks: block.Number, spares: spare.Count = 0) -> Size {
  (blocks + spares * spare.group_count(blocks)) * samples_per_block + 2 * leader_samples
}

// The sound of a zero and a one that start high, and then of those that start low. Each is padded
// to a whole vector, whose excess the next bit overwrites.
const shape_size = 64

const shapes: List<u8> = List.filled_by(4 * shape_size, at => {
  (shape, sample) = (at / shape_size, at % shape_size / 2)
  is_low = (shape >= 2) != (shape % 2 == 1 and sample >= half_bit)
  u16.wrap(if is_low { -level } else { level }).le_bytes()[at % 2]
})

const bit_bytes = 2 * samples_per_bit
const block_bytes = 2 * samples_per_block

spec fn sample_at(sound: [u8], at: Int) -> Int {
  require 0 <= at, 2 * at + 2 <= sound.size

  Int(sound[2 * at])
    + 256 * Int(sound[2 * at + 1])
    - if sound[2 * at + 1] >= 128 { 65_536 } else { 0 }
}

// The code, for claims. A bit has one level throughout if it's a zero, and flips halfway if not.
spec fn is_bit(sound: [u8], position: Int, bit: Bool, starts_high: Bool) -> Bool {
  0 <= position and bit_bytes * (position + 1) <= sound.size and every k in 0..samples_per_bit {
    sample_at(sound, samples_per_bit * position + k)
      == if starts_high != (bit and k >= half_bit) { level } else { -level }
  }
}

// Each bit starts with a flip, so after a one, which flipped twice, the next starts as it did.
spec fn starts_high(frame: Frame, position: Int, first_is_high: Bool) -> Bool {
  require position <= framing.bits_per_block

  if position <= 0 { return first_is_high }
  starts_high(frame, position - 1, first_is_high) == framing.bit_at(frame, position - 1)
}

// The sound begins with this many of the frame's bits, as `framing.bit_at` gives them.
spec fn has_bits(sound: [u8], frame: Frame, count: Int, first_is_high: Bool) -> Bool {
  0 <= count <= framing.bits_per_block and every position in 0..count {
    is_bit(
      sound,
      position,
      framing.bit_at(frame, position),
      starts_high(frame, position, first_is_high),
    )
  }
}

// Passes the whole tape to `emit`, as a WAV file has it, a block at a time.
pub fn record<E>(patterns: [Pattern], spares: spare.Count, emit: fn([u8]) fails E) {
  require 1 <= patterns.size <= block.max_count

  // Each pattern is recorded once, in order, with its number from 1 and the count of them all.
  claim before Signal.record_block(_, saved, _, _) {
    saved.number == Signal.record_block.calls.size + 1
      and saved.recording == block.recording_of(patterns)
      and saved.recording.count == patterns.size
      and saved.pattern == patterns[saved.number - 1]
  }

  claim if succeeds { Signal.record_block.calls.size == patterns.size }

  // A group's spares come after all of its blocks, in order, and before the next group's.
  claim before Signal.record_spare(_, made, _, _) {
    made.recording == block.recording_of(patterns)
      and made.sum == parity.spare_of(spare.shards_of(patterns, made.group), made.index)
      and Signal.record_block.calls.size == min(16 * (made.group + 1), patterns.size)
      and Signal.record_spare.calls.size == spares * made.group + made.index
      and made.index < spares
  }

  claim before Signal.record_block(_, saved, _, _) {
    Signal.record_spare.calls.size == spares * ((saved.number - 1) / 16)
  }

  claim if succeeds {
    Signal.record_spare.calls.size == spares * ((patterns.size + 15) / 16)
  }

  leader = [u8(0); 2 * leader_samples]
  emit(leader)

  recording = block.recording_of(patterns)
  var room = [u8(0); block_bytes + shape_size], signal = Signal {}
  for i, saved in patterns {
    invariant Signal.record_block.calls.size == i
    invariant Signal.record_spare.calls.size
      == spares * if i == patterns.size { (i + 15) / 16 } else { i / 16 }

    signal.record_block(Block { recording, number: i + 1, pattern: saved }, edit room, emit)
    if (i + 1) % group_size == 0 or i + 1 == patterns.size {
      for index in 0..spares {
        invariant Signal.record_spare.calls.size == spares * (i / 16) + index

        made = spare.made_for(patterns, recording, i / group_size, index)
        signal.record_spare(made, edit room, emit)
      }
    }
  }

  emit(leader)
}

// `shape` is that of the next bit, if it's a zero.
type Signal { shape: u8 where it == 0 or it == 2 = 0 }

spec fn Signal.is_high(self) -> Bool { @shape == 0 }

fn Signal.record_block<E>(edit self, saved: Block, edit room: [u8], emit: fn([u8]) fails E) {
  require room.size >= block_bytes + shape_size

  // What goes on the tape is all of the block's bits, and they carry on from the block before.
  claim before pass_on(sound, _) {
    sound.size == block_bytes
      and has_bits(sound, block.encode(saved), framing.bits_per_block, (old self).is_high())
  }

  claim pass_on.calls.size == 1
  claim @is_high() == starts_high(block.encode(saved), framing.bits_per_block, (old self).is_high())

  @write_frame(block.encode(saved), edit room)
  pass_on(room[..block_bytes], emit)
}

fn Signal.record_spare<E>(edit self, made: Spare, edit room: [u8], emit: fn([u8]) fails E) {
  require room.size >= block_bytes + shape_size
  claim before pass_on(sound, _) {
    sound.size == block_bytes
      and has_bits(sound, spare.encode(made), framing.bits_per_block, (old self).is_high())
  }

  claim pass_on.calls.size == 1
  claim @is_high() == starts_high(spare.encode(made), framing.bits_per_block, (old self).is_high())

  @write_frame(spare.encode(made), edit room)
  pass_on(room[..block_bytes], emit)
}

// A claim can name this function's calls, as it can't a closure's.
fn pass_on<E>(sound: [u8], emit: fn([u8]) fails E) { emit(sound) }

simd fn Signal.write_frame(edit self, frame: Frame, edit sound: [u8]) {
  require sound.size >= block_bytes + shape_size
  claim has_bits(sound, frame, framing.bits_per_block, (old self).is_high())
  claim @is_high() == starts_high(frame, framing.bits_per_block, (old self).is_high())

  spec first = @is_high()
  var signal = copy self
  for at in 0..framing.lead_in_bits {
    invariant has_bits(sound, frame, at, first)
      and signal.is_high() == starts_high(frame, at, first)

    signal.write_bit(0, at, edit sound)
  }

  for i, byte in frame {
    invariant signal.is_high() == starts_high(frame, framing.lead_in_bits + 9 * i, first)

    start = framing.lead_in_bits + 9 * i
    for k in 0..9 {
      invariant has_bits(sound, frame, start + k, first)
      invariant signal.is_high() == starts_high(frame, start + k, first)

      prove framing.bit_at(frame, start + k) == framing.byte_bit(byte, k)
      signal.write_bit(u8(framing.byte_bit(byte, k)), start + k, edit sound)
    }
  }

  for at in framing.bits_per_block - framing.tail_bits..framing.bits_per_block {
    invariant has_bits(sound, frame, at, first)
      and signal.is_high() == starts_high(frame, at, first)

    signal.write_bit(0, at, edit sound)
  }

  self = signal
}

inline fn Signal.write_bit(edit self, bit: u8, position: Size, edit sound: [u8]) {
  require bit <= 1
  claim is_bit(sound, position, bit == 1, (old self).is_high())
  claim every at in 0..bit_bytes * position { sound[at] == (old sound)[at] }
  claim @is_high() == ((old self).is_high() == (bit == 1))

  shape = shapes[shape_size * Int(@shape + bit)..][..shape_size]
  sound[bit_bytes * position..][..shape_size].copy_from(shape)

  // A one flips twice, and so leaves the signal as it was.
  @shape ^= 2 - 2 * bit
}
