// Reads a tape: samples to crossings, crossings to bits, bits to frames, and frames to blocks.
// Here a spare counts as a block too.
//
// The clock is quickest on many crossings at once, so they're collected in rounds of a few seconds.
must only panic explicitly

part proofs/reader

import ./block { Frame }
import ./clock { BitClock, Lanes }
import ./crossings { Detector, Gap, batch_size, samples_in }
import ./framing { Deframer }
import ./packet { Packet }

const max_crossings = clock.round_size + crossings.room_for_gaps

// A round with few crossings ends after this long, so that its blocks aren't kept waiting.
const max_round_samples = 512 * 1024

// The plain version, for claims, has no batches, rounds or lanes. This is all that it keeps.
pub spec data State { sound: crossings.State, clock: BitClock, rest: List<Bool> }

pub spec fn blank() -> State {
  State { sound: crossings.blank(), clock: BitClock(), rest: [] }
}

spec fn bits_from(state: State, samples: [i16]) -> [Bool] {
  state.rest + clock.bits_from(state.clock, crossings.gaps_from(state.sound, samples))
}

// A frame counts only if `packet.decode` accepts it.
spec fn good_blocks(bits: [Bool]) -> [Packet] { framing.frames_in(bits).flat_map(accepted) }

spec fn accepted(frame: Frame) -> [Packet] {
  if packet.decode(frame) is some(good) { [good] } else { [] }
}

pub spec fn blocks_from(state: State, samples: [i16]) -> [Packet] {
  good_blocks(bits_from(state, samples))
}

pub spec fn state_after(state: State, samples: [i16]) -> State {
  State {
    sound: crossings.state_after(state.sound, samples),
    clock: clock.clock_after(state.clock, crossings.gaps_from(state.sound, samples)),
    rest: framing.rest_of(bits_from(state, samples)),
  }
}

// Where a reader started, the samples that it has taken since, and the blocks that it has given.
pub spec data History { start: State, heard: List<i16>, given: List<Packet> }

pub type Reader {
  gaps: [Gap; max_crossings] = [0; max_crossings],  // The round's.
  detector: Detector,
  lanes: Lanes,
  deframer: Deframer,
  clock: BitClock,
  count: Int where 0 <= it <= max_crossings = 0,
  elapsed: Int where 0 <= it < max_round_samples + batch_size = 0,  // in samples
  pub readonly history: ProofOnly<History>,
}
  // The deframer is emptied before a round begins, so it has room for the round's bits.
  claim @count == 0 or @deframer.size < framing.max_rest
  // The blocks that it has given, and then those that are waiting, are the plain version's.
  claim is_true(@history, @detector.state(), @clock, @gaps[..@count], @deframer.pending())

spec fn is_true(
  history: History,
  sound: crossings.State,
  now: BitClock,
  gaps: [Gap],
  pending: [Bool],
) -> Bool {
  bits = pending + clock.bits_from(now, gaps)
  history.given + good_blocks(bits) == blocks_from(history.start, history.heard)
    and state_after(history.start, history.heard)
      == State { sound, clock: clock.clock_after(now, gaps), rest: framing.rest_of(bits) }
}

pub inline fn Reader.new() -> Reader {
  claim result.history == History { start: blank(), heard: [], given: [] } and result.is_empty()

  Reader {
    detector: Detector(),
    lanes: Lanes(),
    deframer: Deframer(),
    clock: BitClock(),
    history: proof_only(History { start: blank(), heard: [], given: [] }),
  }
}

// Takes the tape's next samples, and passes `found` good blocks. The latest wait for a `flush`.
pub fn Reader.feed<E>(edit self, sound: [u8], found: fn(Packet) fails E) {
  claim @history.start == (old @history).start
  claim if succeeds { @history.heard == (old @history).heard + samples_in(sound) }

  var done = 0
  while done < sound.size / 2 {
    invariant @history.heard == (old @history).heard + samples_in(sound)[..done]

    if @is_full() { @flush(found) }
    end = min(done + batch_size, sound.size / 2)
    @add_batch(sound[2 * done..2 * end])
    done = end
  }
}

// Passes `found` the rest of the good blocks in the samples so far.
pub fn Reader.flush<E>(edit self, found: fn(Packet) fails E) {
  claim @history.start == (old @history).start and @history.heard == (old @history).heard
  claim if succeeds {
    @is_empty() and @history.given == blocks_from(@history.start, @history.heard)
  }

  // `found` gets each block that the reader gives, and no other.
  claim before hand_over(good, _) { last Reader.next_block returned given and given == good }
  claim hand_over.calls.size == @history.given.size - (old @history).given.size

  while @next_block() is some(good) {
    invariant hand_over.calls.size == @history.given.size - (old @history).given.size

    hand_over(good, found)
  }
}

// A claim can name this function's calls, as it can't a closure's.
fn hand_over<E>(good: Packet, found: fn(Packet) fails E) { found(good) }

// Whether its blocks have to be taken before it can take more samples.
pub fn Reader.is_full(self) -> Bool {
  @count >= clock.round_size or @elapsed >= max_round_samples or @deframer.size >= framing.max_rest
}

// Whether it has no blocks waiting, as after a `flush`.
pub fn Reader.is_empty(self) -> Bool {
  @count == 0 and @elapsed == 0 and @deframer.size < framing.max_rest
}

// All that a reader keeps after a `flush`. Two with the same bookmark go on to read the same
// blocks.
pub type Bookmark { memory: crossings.Memory, clock: BitClock, leftover: framing.Leftover }

pub spec fn Bookmark.state(self) -> State {
  State { sound: @memory.state(), clock: @clock, rest: framing.rest_of(@leftover.bits()) }
}

pub fn Reader.bookmark(self) -> Bookmark {
  require @is_empty()

  // It leaves out nothing that the plain version keeps.
  claim result.state() == state_after(@history.start, @history.heard)

  Bookmark { memory: @detector.memory(), clock: @clock, leftover: @deframer.leftover() }
}

// Forgets all that it has heard, and carries on from the bookmark.
pub fn Reader.resume(edit self, bookmark: Bookmark) {
  claim @history == History { start: bookmark.state(), heard: [], given: [] } and @is_empty()

  @detector.resume(bookmark.memory)
  @deframer.resume(bookmark.leftover)
  (@clock, @count, @elapsed) = (bookmark.clock, 0, 0)
  @history = proof_only(History { start: bookmark.state(), heard: [], given: [] })
  proof framing.rest_is_idle(bookmark.leftover.bits())
}

// No sound can make these two panic, and the reader's fixed arrays are all the memory that they
// need.
pub fn Reader.add_batch(edit self, batch: [u8]) {
  require batch.size <= 2 * batch_size, not @is_full()
  claim never allocates
  claim never panics
  claim @history == History { ..old @history, heard: (old @history).heard + samples_in(batch) }

  spec earlier = @gaps[..@count]
  proof hears_more(
    @history,
    @detector.state(),
    @clock,
    earlier,
    @deframer.pending(),
    samples_in(batch),
  )
  @count += @detector.feed(batch, edit @gaps[@count..])
  @elapsed += batch.size / 2
  @history = proof_only(History { ..@history, heard: @history.heard + samples_in(batch) })
}

// Returns the next good block in the samples so far.
pub fn Reader.next_block(edit self) -> Packet? {
  claim never allocates
  claim never panics
  claim terminates
  claim if result is some(good) {
    @history == History { ..old @history, given: (old @history).given + [good] }
  } else {
    @history == old @history
      and @is_empty()
      and @history.given == blocks_from(@history.start, @history.heard)
  }

  if @count > 0 { _ = @lanes.run(edit @clock, @gaps[..@count], edit @deframer) }
  (@count, @elapsed) = (0, 0)
  loop {
    invariant is_true(@history, @detector.state(), @clock, [], @deframer.pending())
    decreases @deframer.pending().size

    spec pending = @deframer.pending()
    proof framing.rest_is_idle(pending)
    frame = try @deframer.next()
    prove good_blocks(pending) == accepted(frame) + good_blocks(@deframer.pending())
    if packet.decode(frame) is some(good) {
      @history = proof_only(History { ..@history, given: @history.given + [good] })
      return good
    }
  }
}
