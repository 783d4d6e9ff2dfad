// Reads a tape: samples to crossings, crossings to bits, bits to frames, and frames to blocks.
//
// The clock is quickest on many crossings at once, so they're collected in rounds of a few seconds.
import ./block { Block }
import ./clock { BitClock, Lanes }
import ./crossings { Detector, Gap, batch_size }
import ./framing { Deframer }

const max_crossings = clock.round_size + crossings.room_for_gaps

// A round with few crossings ends after this long, so that its blocks aren't kept waiting.
const max_round_samples = 512 * 1024

pub type Reader {
  gaps: [Gap; max_crossings] = [0; max_crossings],  // The round's.
  detector: Detector,
  lanes: Lanes,
  deframer: Deframer,
  clock: BitClock,
  count: Size = 0,
  pub readonly elapsed: Size = 0,  // in samples
}

pub inline fn Reader.new() -> Reader {
  Reader { detector: Detector(), lanes: Lanes(), deframer: Deframer(), clock: BitClock() }
}

// Takes the tape's next samples, and passes `found` good blocks. The latest wait for a `flush`.
pub fn Reader.feed<E>(edit self, sound: [u8], found: fn(Block) fails E) {
  for batch in sound.chunks(2 * batch_size) {
    @add_batch(batch)
    if @count >= clock.round_size or @elapsed >= max_round_samples { @flush(found) }
  }
}

// Passes `found` the rest of the good blocks in the samples so far.
pub fn Reader.flush<E>(edit self, found: fn(Block) fails E) {
  @end_round()
  while @next_block() is some(good) { found(good) }
}

// All that a reader keeps after a `flush`. Two with the same bookmark go on to read the same
// blocks.
pub type Bookmark { memory: crossings.Memory, clock: BitClock, leftover: framing.Leftover }

pub fn Reader.bookmark(self) -> Bookmark {
  require @elapsed == 0

  Bookmark { memory: @detector.memory(), clock: @clock, leftover: @deframer.leftover() }
}

pub fn Reader.resume(edit self, bookmark: Bookmark) {
  require @elapsed == 0

  @detector.resume(bookmark.memory)
  @clock = bookmark.clock
  @deframer.resume(bookmark.leftover)
}

// The reader's fixed arrays are all the memory that these three need.
fn Reader.add_batch(edit self, batch: [u8]) {
  claim never allocates

  @count += @detector.feed(batch, edit @gaps[@count..])
  @elapsed += batch.size / 2
}

fn Reader.end_round(edit self) {
  claim never allocates

  _ = @lanes.run(edit @clock, @gaps[..@count], edit @deframer)
  (@count, @elapsed) = (0, 0)
}

fn Reader.next_block(edit self) -> Block? {
  claim never allocates

  while @deframer.next() is some(frame) {
    if block.decode(frame) is some(good) { return good }
  }

  none
}
