// Records blocks in biphase-mark code: the signal flips at the start of every bit, and again in the
// middle of a one. At 2,205 bits a second, zeros are a tone of 1,102.5 Hz, and ones are an octave
// up.
import ./block { Block }
import ./framing
import ./wav

pub const samples_per_bit = 20
const half_bit = samples_per_bit / 2
pub const samples_per_block = framing.bits_per_block * samples_per_bit

// A quarter of full scale leaves room for hiss.
pub const level = 8192

// A tape begins and ends with this much silence.
pub const leader_samples = wav.sample_rate / 10

pub fn sample_count(blocks: block.Number) -> Size {
  blocks * samples_per_block + 2 * leader_samples
}

// Passes the whole tape to `emit`, a piece at a time.
pub fn record<E>(blocks: [Block], emit: fn([i16]) fails E) {
  leader = [i16(0); leader_samples]
  emit(leader)

  var samples = [i16(0); samples_per_block], signal = i16(-level)
  for saved in blocks {
    frame = block.encode(saved)
    for position in 0..framing.bits_per_block {
      at = position * samples_per_bit
      signal = -signal
      samples[at..at + half_bit].fill(signal)
      if framing.bit_at(frame, position) { signal = -signal }
      samples[at + half_bit..at + samples_per_bit].fill(signal)
    }

    emit(samples)
  }

  emit(leader)
}
