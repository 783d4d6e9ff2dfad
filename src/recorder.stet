// Records blocks in biphase-mark code: the signal flips at the start of every bit, and again in the
// middle of a one. At 2,205 bits a second, zeros are a tone of 1,102.5 Hz, and ones are an octave
// up.
import ./block { Block, Frame }
import ./framing
import ./pattern { Pattern }
import ./wav

pub const samples_per_bit = 20
const half_bit = samples_per_bit / 2
pub const samples_per_block = framing.bits_per_block * samples_per_bit

// A quarter of full scale leaves room for hiss.
pub const level = 8192

// A tape begins and ends with this much silence.
pub const leader_samples = wav.sample_rate / 10

pub fn sample_count(blocks: block.Number) -> Size {
  blocks * samples_per_block + 2 * leader_samples
}

// The sound of a zero and a one that start high, and then of those that start low. Each is padded
// to a whole vector, whose excess the next bit overwrites.
const shape_size = 64

const shapes: List<u8> = List.filled_by(4 * shape_size, at => {
  (shape, sample) = (at / shape_size, at % shape_size / 2)
  is_low = (shape >= 2) != (shape % 2 == 1 and sample >= half_bit)
  u16.wrap(if is_low { -level } else { level }).le_bytes()[at % 2]
})

const bit_bytes = 2 * samples_per_bit
const block_bytes = 2 * samples_per_block

// Passes the whole tape to `emit`, as a WAV file has it, a block at a time.
pub fn record<E>(patterns: [Pattern], emit: fn([u8]) fails E) {
  require 1 <= patterns.size <= block.max_count

  leader = [u8(0); 2 * leader_samples]
  emit(leader)

  recording = block.recording_of(patterns)
  var sound = [u8(0); block_bytes + shape_size], signal = Signal {}
  for i, saved in patterns {
    signal.write_frame(block.encode(Block { recording, number: i + 1, pattern: saved }), edit sound)
    emit(sound[..block_bytes])
  }

  emit(leader)
}

// `shape` is that of the next bit, if it's a zero.
type Signal { shape: u8 where it == 0 or it == 2 = 0 }

// Writes the bits that `framing.bit_at` gives.
simd fn Signal.write_frame(edit self, frame: Frame, edit sound: [u8]) {
  require sound.size >= block_bytes + shape_size

  var signal = copy self
  for at in 0..framing.lead_in_bits { signal.write_bit(0, at, edit sound) }
  for i, byte in frame {
    start = framing.lead_in_bits + 9 * i
    for k in 0..9 {
      signal.write_bit(u8(framing.byte_bit(byte, k)), start + k, edit sound)
    }
  }

  for at in framing.bits_per_block - framing.tail_bits..framing.bits_per_block {
    signal.write_bit(0, at, edit sound)
  }

  self = signal
}

inline fn Signal.write_bit(edit self, bit: u8, position: Size, edit sound: [u8]) {
  require bit <= 1

  shape = shapes[shape_size * Int(@shape + bit)..][..shape_size]
  sound[bit_bytes * position..][..shape_size].copy_from(shape)

  // A one flips twice, and so leaves the signal as it was.
  @shape ^= 2 - 2 * bit
}
