// A spare can stand in for any one block of its group. Its 64 bytes are laid out like a block's.
//
//   offset  size
//        0     2  8 times its group, plus its index in the group, both from 0
//        2     2  how many blocks the recording has
//        4     4  the recording's id
//        8    52  a weighted sum of its group's shards (parity.stet)
//       60     4  CRC-32 of all the bytes above
//
// A shard is a pattern as its block has it, but with the length moved to the unused bits of the
// tempo. So every sum has a 0 where a block has its length, and that tells a spare from a block.
// Nothing says how many spares were recorded, so they're the same on every tape that has them.
must only panic explicitly

import crc
import ./block { Frame, Number, Recording }
import ./parity { Index, Position, Shard, Shards, group_size, max_spares }
import ./pattern { Length, Pattern, Swing, Tempo }

const shard_at = 8
const checksum_at = 60

// These are offsets in a shard.
const tempo_at = 16
const swing_at = 18
const mark_at = 19
const tracks_at = 20

const tempo_limit = 512

pub const max_groups = (block.max_count + group_size - 1) / group_size

pub type Group = Int where 0 <= it < max_groups
pub type Count = Int where 0 <= it <= max_spares  // in each group

pub data Spare { recording: Recording, group: Group, index: Index, sum: Shard }
  where group * group_size < recording.count, sum[mark_at] == 0

pub fn group_count(blocks: Number) -> Size { (blocks + group_size - 1) / group_size }
pub fn group_of(number: Number) -> Group { (number - 1) / group_size }
pub fn position_of(number: Number) -> Position { (number - 1) % group_size }

// How many patterns the group has.
pub fn size_of(group: Group, blocks: Number) -> Int { min(blocks - group * group_size, group_size) }

// A shard's layout, for claims.
spec fn packs(shard: Shard, saved: Pattern) -> Bool {
  (every i in 0..16 { shard[i] == saved.name[i] })
    and shard.load_le16(16) == saved.tempo + 512 * saved.length
    and shard[18] == saved.swing
    and shard[19] == 0
    and every i in 0..8 { shard.load_le32(20 + 4 * i) == saved.tracks[i] }
}

pub fn shard_of(saved: Pattern) -> Shard {
  claim packs(result, saved)

  var shard = copy parity.blank
  shard[..tempo_at].copy_from(saved.name)
  shard.store_le16(tempo_at, u16(saved.tempo + tempo_limit * saved.length))
  shard[swing_at] = u8(saved.swing)
  for voice, track in saved.tracks { shard.store_le32(tracks_at + 4 * voice, track) }
  shard
}

// Returns none if no pattern has this shard.
pub fn pattern_in(shard: Shard) -> Pattern? {
  claim every saved: Pattern {
    if packs(shard, saved) { result == saved }
  }

  tempo = try Tempo.of(Int(shard.load_le16(tempo_at)) % tempo_limit)
  length = try Length.of(Int(shard.load_le16(tempo_at)) / tempo_limit)
  swing = try Swing.of(shard[swing_at])
  var name = [u8(0); pattern.name_size], tracks = [u32(0); pattern.voice_count]
  name.copy_from(shard[..tempo_at])
  for voice in 0..pattern.voice_count { tracks[voice] = shard.load_le32(tracks_at + 4 * voice) }
  if shard[mark_at] != 0 or not pattern.is_name(name) or not pattern.ends_by(tracks, length) {
    return none
  }

  Pattern { name, tempo, swing, length, tracks }
}

pub proof fn shard_reads_back(saved: Pattern) { claim pattern_in(shard_of(saved)) == saved }

// Returns the shards of one group of a recording's patterns.
pub fn shards_of(patterns: [Pattern], group: Group) -> Shards {
  claim every at in 0..group_size {
    result[at]
      == if patterns.get(16 * group + at) is some(saved) { shard_of(saved) } else { parity.blank }
  }

  var shards = [parity.blank; group_size]
  for at in 0..group_size {
    if patterns.get(group * group_size + at) is some(saved) { shards[at] = shard_of(saved) }
  }

  shards
}

// Returns one of the spares that a recording of these patterns can have.
pub fn made_for(patterns: [Pattern], recording: Recording, group: Group, index: Index) -> Spare {
  require group * group_size < recording.count
  claim result.recording == recording and result.group == group and result.index == index
  claim result.sum == parity.spare_of(shards_of(patterns, group), index)

  sum = parity.spare_of(shards_of(patterns, group), index)
  if sum[mark_at] != 0 { panic("a sum of zeros is zero") }
  Spare { recording, group, index, sum }
}

// The layout above, for claims.
spec fn holds(frame: Frame, spare: Spare) -> Bool {
  frame.load_le16(0) == 8 * spare.group + spare.index
    and frame.load_le16(2) == spare.recording.count
    and frame.load_le32(4) == spare.recording.id
    and (every i in 0..52 { frame[8 + i] == spare.sum[i] })
    and frame.load_le32(60) == crc.crc32_of(0, frame[..60])
}

pub fn encode(spare: Spare) -> Frame {
  claim holds(result, spare)

  var frame = [u8(0); block.size]
  frame.store_le16(0, u16(max_spares * spare.group + spare.index))
  frame.store_le16(2, u16(spare.recording.count))
  frame.store_le32(4, spare.recording.id)
  frame[shard_at..checksum_at].copy_from(spare.sum)
  frame.store_le32(checksum_at, crc.crc32(0, frame[..checksum_at]))
  frame
}

// Returns none if the checksum is wrong, or if a field holds what no recorder would write.
pub fn decode(frame: Frame) -> Spare? {
  claim never panics
  claim terminates
  claim if result is some(spare) { holds(frame, spare) }
  claim every spare: Spare {
    if holds(frame, spare) { result == spare }
  }

  if frame[shard_at + mark_at] != 0 { return none }
  if frame.load_le32(checksum_at) != crc.crc32(0, frame[..checksum_at]) { return none }

  group = try Group.of(Int(frame.load_le16(0)) / max_spares)
  count = try Number.of(frame.load_le16(2))
  if group * group_size >= count { return none }
  var sum = copy parity.blank
  sum.copy_from(frame[shard_at..checksum_at])
  Spare {
    recording: Recording { id: frame.load_le32(4), count },
    group,
    index: Int(frame.load_le16(0)) % max_spares,
    sum,
  }
}
