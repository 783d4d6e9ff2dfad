// Reads a tape: samples to crossings, crossings to bits, bits to frames, and frames to blocks.
import ./block { Block }
import ./clock { BitClock }
import ./crossings { Detector }
import ./framing { Deframer }

pub type Reader { detector: Detector, clock: BitClock, deframer: Deframer }

pub fn Reader.new() -> Reader {
  Reader { detector: Detector(), clock: BitClock(), deframer: Deframer() }
}

// Takes the tape's next samples, and passes `found` each good block that they complete.
pub fn Reader.feed<E>(edit self, samples: [i16], found: fn(Block) fails E) {
  // Apart from what `found` does, the reader's fixed arrays are all the memory that a tape needs.
  claim never allocates

  @detector.feed(samples, time => {
    @clock.cross(time, bit => {
      if @deframer.push(bit) and block.decode(@deframer.frame) is some(good) { found(good) }
    })
  })
}
