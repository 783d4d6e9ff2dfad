// Reads a tape: samples to crossings, crossings to bits, bits to frames, and frames to blocks.
import ./block { Block }
import ./clock { BitClock }
import ./crossings { Detector }
import ./framing { Bits, Deframer }

pub type Reader {
  detector: Detector,
  clock: BitClock,
  deframer: Deframer,
  times: [i32; crossings.room_for_times] = [0; crossings.room_for_times],
  batch_start: Int = 0,  // in ticks
}

pub fn Reader.new() -> Reader {
  Reader { detector: Detector(), clock: BitClock(), deframer: Deframer() }
}

// Takes the tape's next samples, and passes `found` each good block that they complete.
pub fn Reader.feed<E>(edit self, sound: [u8], found: fn(Block) fails E) {
  for batch in sound.chunks(2 * crossings.batch_size) {
    @read_batch(batch)
    while @next_block() is some(good) { found(good) }
  }
}

fn Reader.read_batch(edit self, batch: [u8]) {
  // The reader's fixed arrays are all the memory that decoding needs.
  claim never allocates

  count = @detector.feed(batch, 0, edit @times)
  for time in @times[..count] {
    @clock.cross(@batch_start + time, bit => @deframer.push(Bits { value: u32(bit), count: 1 }))
  }

  @batch_start += batch.size / 2 * crossings.ticks_per_sample
}

fn Reader.next_block(edit self) -> Block? {
  claim never allocates

  while @deframer.next() is some(frame) {
    if block.decode(frame) is some(good) { return good }
  }

  none
}
