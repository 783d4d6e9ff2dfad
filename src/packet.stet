// What a good frame holds: a pattern's own block, or a spare.
must not panic

import ./block { Block, Frame, Recording }
import ./parity { group_size, max_spares }
import ./spare { Spare }

pub type Packet = block(Block) | spare(Spare)

// Within a group, the blocks have the first 16 places, and the spares have the rest.
pub type Place = Int where 0 <= it < group_size + max_spares

pub fn decode(frame: Frame) -> Packet? {
  claim never panics
  claim terminates

  if block.decode(frame) is some(good) { :block(good) } else { :spare(try spare.decode(frame)) }
}

pub fn Packet.recording(self) -> Recording {
  match self {
    :block(good) => good.recording
    :spare(good) => good.recording
  }
}

pub fn Packet.group(self) -> spare.Group {
  match self {
    :block(good) => spare.group_of(good.number)
    :spare(good) => good.group
  }
}

pub fn Packet.place(self) -> Place {
  match self {
    :block(good) => spare.position_of(good.number)
    :spare(good) => group_size + good.index
  }
}
