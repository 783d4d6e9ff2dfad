// Tapes are WAV files: mono, 16 bits, 44,100 samples a second.

pub const sample_rate = 44_100

// A WAV's sizes have 32 bits. By custom, the largest means "until the input ends".
const unknown_size = u32(0xffff_ffff)
const max_samples = (Int(unknown_size) - 37) / 2

// The count is none if it isn't known.
pub fn header(sample_count: Size?) -> List<u8> {
  data_size = if sample_count is some(n) and n <= max_samples { u32(2 * n) } else { unknown_size }
  var bytes = copy "RIFF".bytes
  bytes.put_le32(if data_size == unknown_size { unknown_size } else { data_size + 36 })
  bytes.extend("WAVEfmt ")
  bytes.put_le32(16)
  bytes.put_le16(1)  // PCM
  bytes.put_le16(1)  // channels
  bytes.put_le32(sample_rate)
  bytes.put_le32(2 * sample_rate)  // bytes a second
  bytes.put_le16(2)                // bytes a sample
  bytes.put_le16(16)               // bits a sample
  bytes.extend("data")
  bytes.put_le32(data_size)
  bytes
}

// Replaces `bytes` with the samples' bytes.
pub fn encode_samples(samples: [i16], edit bytes: List<u8>) {
  bytes.grow_to(2 * samples.size, 0)
  bytes.truncate(2 * samples.size)
  for i, sample in samples { bytes.store_le16(2 * i, u16.wrap(sample)) }
}
