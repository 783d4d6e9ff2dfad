// Reads a tape: samples to crossings, crossings to bits, bits to frames, and frames to blocks.
//
// The clock is quickest on many crossings at once, so they're collected in rounds of a few seconds.
import ./block { Block }
import ./clock { BitClock, Lanes }
import ./crossings { Detector, Gap, batch_size }
import ./framing { Deframer }

const max_crossings = clock.round_size + crossings.room_for_gaps

// A round with few crossings ends after this long, so that its blocks aren't kept waiting.
const max_round_samples = 512 * 1024

pub type Reader {
  gaps: [Gap; max_crossings] = [0; max_crossings],  // The round's.
  detector: Detector,
  lanes: Lanes,
  deframer: Deframer,
  clock: BitClock,
  count: Int where 0 <= it <= max_crossings = 0,
  elapsed: Size = 0,  // in samples
}
  // The deframer is emptied before a round begins, so it has room for the round's bits.
  claim @count == 0 or @deframer.size < framing.max_rest

pub inline fn Reader.new() -> Reader {
  Reader { detector: Detector(), lanes: Lanes(), deframer: Deframer(), clock: BitClock() }
}

// Takes the tape's next samples, and passes `found` good blocks. The latest wait for a `flush`.
pub fn Reader.feed<E>(edit self, sound: [u8], found: fn(Block) fails E) {
  for batch in sound.chunks(2 * batch_size) {
    if @is_full() { @flush(found) }
    @add_batch(batch)
  }
}

// Passes `found` the rest of the good blocks in the samples so far.
pub fn Reader.flush<E>(edit self, found: fn(Block) fails E) {
  claim if succeeds { @is_empty() }

  while @next_block() is some(good) { found(good) }
}

// Whether its blocks have to be taken before it can take more samples.
pub fn Reader.is_full(self) -> Bool {
  @count >= clock.round_size or @elapsed >= max_round_samples or @deframer.size >= framing.max_rest
}

// Whether it has no blocks waiting, as after a `flush`.
pub fn Reader.is_empty(self) -> Bool {
  @count == 0 and @elapsed == 0 and @deframer.size < framing.max_rest
}

// All that a reader keeps after a `flush`. Two with the same bookmark go on to read the same
// blocks.
pub type Bookmark { memory: crossings.Memory, clock: BitClock, leftover: framing.Leftover }

pub fn Reader.bookmark(self) -> Bookmark {
  require @is_empty()

  Bookmark { memory: @detector.memory(), clock: @clock, leftover: @deframer.leftover() }
}

pub fn Reader.resume(edit self, bookmark: Bookmark) {
  require @is_empty()

  @detector.resume(bookmark.memory)
  @clock = bookmark.clock
  @deframer.resume(bookmark.leftover)
}

// The reader's fixed arrays are all the memory that these two need.
pub fn Reader.add_batch(edit self, batch: [u8]) {
  require batch.size <= 2 * batch_size
  proved require not @is_full()
  claim never allocates

  @count += @detector.feed(batch, edit @gaps[@count..])
  @elapsed += batch.size / 2
}

// Returns the next good block in the samples so far.
pub fn Reader.next_block(edit self) -> Block? {
  claim never allocates
  claim if result is none { @is_empty() }

  if @count > 0 { _ = @lanes.run(edit @clock, @gaps[..@count], edit @deframer) }
  (@count, @elapsed) = (0, 0)
  while @deframer.next() is some(frame) {
    if block.decode(frame) is some(good) { return good }
  }

  none
}
