// What a good frame holds: a pattern's own block, or a spare.
must not panic

import ./block { Block, Frame, Recording }
import ./spare { Spare }

pub type Packet = block(Block) | spare(Spare)

pub fn decode(frame: Frame) -> Packet? {
  claim never panics
  claim terminates

  if block.decode(frame) is some(good) { :block(good) } else { :spare(try spare.decode(frame)) }
}

pub fn Packet.recording(self) -> Recording {
  match self {
    :block(good) => good.recording
    :spare(good) => good.recording
  }
}
