// Reads a tape: samples to crossings, crossings to bits, bits to frames, and frames to blocks.
import ./block { Block }
import ./clock { BitClock }
import ./crossings { Detector }
import ./framing { Deframer }

pub type Reader { detector: Detector, clock: BitClock, deframer: Deframer }

pub fn Reader.new() -> Reader {
  Reader { detector: Detector(), clock: BitClock(), deframer: Deframer() }
}

// Takes the tape's next samples, and passes `found` each good block that they complete.
pub fn Reader.feed<E>(edit self, samples: [i16], found: fn(Block) fails E) {
  for batch in samples.chunks(crossings.batch_size) {
    if @read_batch(batch) is some(good) { found(good) }
  }
}

fn Reader.read_batch(edit self, batch: [i16]) -> Block? {
  // The reader's fixed arrays are all the memory that decoding needs.
  claim never allocates

  var found: Block? = none
  @detector.feed(batch, time => {
    @clock.cross(time, bit => {
      if @deframer.push(bit) and block.decode(@deframer.frame) is some(good) {
        if found is not none {
          panic("a batch is shorter than a block, even at the top speed")
        }

        found = good
      }
    })
  })

  found
}
