// A block is one pattern with its number and a checksum, in 64 bytes. Numbers are little-endian.
//
//   offset  size
//        0     2  the block's number, from 1
//        2     2  how many blocks the recording has
//        4     4  the recording's id, which is the same in all of its blocks
//        8    16  the pattern's name
//       24     2  tempo
//       26     1  swing
//       27     1  length
//       28    32  eight tracks
//       60     4  CRC-32 of all the bytes above
//
// Every block has the count, so any one of them shows how many are missing from a tape's end.
must not panic

import crc
import ./pattern { Length, Pattern, Swing, Tempo }

pub const size = 64
const checksum_at = 60
const tracks_at = 28

pub const max_count = 65_535

pub type Number = Int where 1 <= it <= max_count
pub type Frame = [u8; size]

// The id tells a recording's blocks from those that are left over from one that it was taped over.
pub data Recording { id: u32, count: Number }

pub data Block { recording: Recording, number: Number, pattern: Pattern }
  where number <= recording.count

// The layout above, for claims.
spec fn holds(frame: Frame, block: Block) -> Bool {
  frame.load_le16(0) == block.number
    and frame.load_le16(2) == block.recording.count
    and frame.load_le32(4) == block.recording.id
    and every i in 0..16 { frame[8 + i] == block.pattern.name[i] }
    and frame.load_le16(24) == block.pattern.tempo
    and frame[26] == block.pattern.swing
    and frame[27] == block.pattern.length
    and every i in 0..8 { frame.load_le32(28 + 4 * i) == block.pattern.tracks[i] }
}

spec fn passes_check(frame: Frame) -> Bool { frame.load_le32(60) == crc.crc32_of(0, frame[..60]) }

pub fn encode(block: Block) -> Frame {
  claim holds(result, block) and passes_check(result)

  var frame = [u8(0); size]
  frame.store_le16(0, u16(block.number))
  frame.store_le16(2, u16(block.recording.count))
  frame.store_le32(4, block.recording.id)
  frame[8..24].copy_from(block.pattern.name)
  frame.store_le16(24, u16(block.pattern.tempo))
  frame[26] = u8(block.pattern.swing)
  frame[27] = u8(block.pattern.length)
  for voice, track in block.pattern.tracks { frame.store_le32(tracks_at + 4 * voice, track) }
  frame.store_le32(checksum_at, crc.crc32(0, frame[..checksum_at]))
  frame
}

// Returns none if the checksum is wrong, or if a field holds what no recorder would write.
pub fn decode(frame: Frame) -> Block? {
  claim never panics
  claim terminates
  claim if result is some(block) { holds(frame, block) and passes_check(frame) }
  claim every block: Block {
    if holds(frame, block) and passes_check(frame) { result == block }
  }

  if frame.load_le32(checksum_at) != crc.crc32(0, frame[..checksum_at]) { return none }

  number = try Number.of(frame.load_le16(0))
  count = try Number.of(frame.load_le16(2))
  tempo = try Tempo.of(frame.load_le16(24))
  swing = try Swing.of(frame[26])
  length = try Length.of(frame[27])
  var name = [u8(0); pattern.name_size], tracks = [u32(0); pattern.voice_count]
  name.copy_from(frame[8..24])
  for voice in 0..pattern.voice_count { tracks[voice] = frame.load_le32(tracks_at + 4 * voice) }
  if number > count or not pattern.is_name(name) or not pattern.ends_by(tracks, length) {
    return none
  }

  Block {
    recording: Recording { id: frame.load_le32(4), count },
    number,
    pattern: Pattern { name, tempo, swing, length, tracks },
  }
}

// A block that isn't damaged gives back just what was put in it.
pub proof fn reads_back(block: Block) { claim decode(encode(block)) == block }

// Whatever happens to one byte of a good block, it's no longer taken for a pattern.
pub proof fn damaged_byte_is_caught(good: Frame, damaged: Frame, at: Int) {
  require 0 <= at < size, damaged[at] != good[at]
  require every i in 0..size { i == at or damaged[i] == good[i] }
  claim decode(good) is none or decode(damaged) is none

  if at < checksum_at { crc.crc32_shows_change(0, good[..60], at, damaged[at]) }
}

// The id is a hash of all the patterns, so the same patterns give the same tape.
pub fn recording_of(patterns: [Pattern]) -> Recording {
  require 1 <= patterns.size <= max_count
  claim result.count == patterns.size

  var id = u32(0)
  for saved in patterns {
    alone = encode(Block { recording: Recording { id: 0, count: 1 }, number: 1, pattern: saved })

    // This leaves out the checksum, since any bytes that end with their own CRC have the same CRC.
    id = crc.crc32(id, alone[..checksum_at])
  }

  Recording { id, count: patterns.size }
}

// Returns the blocks that a recording of these patterns has.
pub fn numbered(patterns: [Pattern]) -> List<Block> {
  require 1 <= patterns.size <= max_count

  recording = recording_of(patterns)
  List.filled_by(patterns.size, i => Block { recording, number: i + 1, pattern: patterns[i] })
}
