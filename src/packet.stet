// What a good frame holds: a pattern's own block, or a spare.
must only panic explicitly

import crc
import ./block { Block, Frame, Recording }
import ./parity { Shards, group_size, max_spares }
import ./pattern { Pattern }
import ./spare { Spare }

pub type Packet = block(Block) | spare(Spare)

// Within a group, the blocks have the first 16 places, and the spares have the rest.
pub const place_count = group_size + max_spares
pub type Place = Int where 0 <= it < place_count

pub fn decode(frame: Frame) -> Packet? {
  claim never panics
  claim terminates

  if block.decode(frame) is some(good) { :block(good) } else { :spare(try spare.decode(frame)) }
}

// Each kind gives back just what was put in it, so neither is taken for the other.
pub proof fn block_reads_back(saved: Block) { claim decode(block.encode(saved)) == :block(saved) }
pub proof fn spare_reads_back(made: Spare) { claim decode(spare.encode(made)) == :spare(made) }

// Whatever happens to one byte of a good block or spare, it's no longer taken for either.
pub proof fn damaged_byte_is_caught(good: Frame, damaged: Frame, at: Int) {
  require 0 <= at < block.size, damaged[at] != good[at]
  require every i in 0..block.size { i == at or damaged[i] == good[i] }
  claim decode(good) is none or decode(damaged) is none

  if at < 60 { crc.crc32_shows_change(0, good[..60], at, damaged[at]) }
}

pub fn Packet.recording(self) -> Recording {
  match self {
    :block(good) => good.recording
    :spare(good) => good.recording
  }
}

pub fn Packet.group(self) -> spare.Group {
  match self {
    :block(good) => spare.group_of(good.number)
    :spare(good) => good.group
  }
}

pub fn Packet.place(self) -> Place {
  match self {
    :block(good) => spare.position_of(good.number)
    :spare(good) => group_size + good.index
  }
}

// Whether this is what the recorder writes in its place, for these patterns.
pub spec fn Packet.is_made_from(self, patterns: List<Pattern>) -> Bool {
  patterns.size == @recording().count and match self {
    :block(good) => good.pattern == patterns[good.number - 1]
    :spare(good) => good.sum == parity.spare_of(spare.shards_of(patterns, good.group), good.index)
  }
}

// Whether its group could have these shards.
pub spec fn Packet.is_true_of(self, shards: Shards) -> Bool {
  opaque

  size = spare.size_of(@group(), @recording().count)
  (every at in size..group_size { shards[at] == parity.blank }) and match self {
    :block(good) => spare.shard_of(good.pattern) == shards[spare.position_of(good.number)]
    :spare(good) => parity.from_spare(good.index, good.sum).is_true_of(shards)
  }
}

pub proof fn recorded_is_true(found: Packet, patterns: List<Pattern>) {
  require found.is_made_from(patterns)
  claim found.is_true_of(spare.shards_of(patterns, found.group()))
}
