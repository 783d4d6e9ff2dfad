// Reads a tape that's in a file on several cores, with the very result of reading it in order.
//
// The tape is cut into sections. Each gets a new reader, which warms up on the end of the section
// before. That nearly always leaves it just as the true reader would be, and if it doesn't, the
// section is read again.
import ./crossings { batch_size }
import ./packet { Packet }
import ./reader { Bookmark, History, Reader, blank, blocks_from, state_after }
import ./recorder

// This is over a block of even a slow tape, so it has a lead-in.
const warm_up_samples = 32 * 1024
const piece_samples = 16 * batch_size

// A longer section wastes less on warming up, and takes more room while it waits for its turn.
pub const min_size = 256 * 1024
const max_size = 1024 * 1024

// This is enough for a tape that plays a tenth too fast. A section with more is read again.
const max_blocks = 11 * max_size / (10 * recorder.samples_per_block) + 2

// A minute of tape has a section for each of these, so that a longer one needs no more readers.
pub const max_cores = 8

pub fn best_size(sample_count: Size) -> Size {
  (sample_count / (4 * max_cores)).clamp(min_size, max_size)
}

pub data Section { from: Size, to: Size } where from <= to

// Returns one of the sections that a tape is cut into, counting from 0.
pub fn nth(index: Size, size: Size, sample_count: Size) -> Section {
  require index * size <= sample_count

  Section { from: index * size, to: min((index + 1) * size, sample_count) }
}

// Plays a section to a reader, and loads it a piece at a time.
type Player {
  piece: [u8; 2 * piece_samples] = [0; 2 * piece_samples],
  used: Size = piece_samples,  // How much of the piece has been played.
  left: Section = Section { from: 0, to: 0 },
}

fn Player.seek(edit self, section: Section) { (@left, @used) = (section, piece_samples) }

// `load` fills its bytes with the samples from a place on.
fn Player.next_block<E>(
  edit self,
  edit reader: Reader,
  load: fn(Size, edit [u8]) fails E,
) -> Packet? {
  spec was = old reader.history
  claim reader.history.start == was.start and @left.to == old @left.to
  claim reader.history.heard.size - was.heard.size == @left.from - old @left.from
  claim if succeeds {
    if result is some(good) {
      reader.history.given == was.given + [good]
    } else {
      reader.history.given == was.given
        and reader.history.given == blocks_from(reader.history.start, reader.history.heard)
        and reader.is_empty()
        and @left.from == @left.to
    }
  }

  loop {
    invariant reader.history.start == was.start
      and reader.history.given == was.given
      and @left.to == old @left.to

    if @left.from == @left.to { return reader.next_block() }
    if reader.is_full() and reader.next_block() is some(good) { return good }
    if @used == piece_samples {
      load(@left.from, edit @piece.first_items(2 * (@left.to - @left.from)))
      @used = 0
    }

    size = min(batch_size, @left.to - @left.from)
    reader.add_batch(@piece[2 * @used..][..2 * size])
    @used += size
    @left.from += size
  }
}

// What a reader found in a section, and how it was before and after. It owns no memory.
pub type Reading {
  section: Section,
  before: Bookmark,
  blocks: [Packet?; max_blocks],
  count: Size,  // This includes any blocks that there was no room for.
  after: Bookmark,
  heard: ProofOnly<List<i16>>,
}
  // It's true of a reader that was at `before`, whether or not that's a good guess.
  claim @heard.size == @section.to - @section.from
  claim @after.state() == state_after(@before.state(), @heard)
  claim are_kept(blocks_from(@before.state(), @heard), @blocks, @count)

spec fn are_kept(found: [Packet], slots: [Packet?; max_blocks], count: Int) -> Bool {
  count == found.size and every at in 0..min(count, max_blocks) { slots[at] == found[at] }
}

// Reads a section without waiting for those before it. Its buffers are boxed, as `read_again`'s
// are, so that a core uses the same memory for both. On the stack they took twice as much.
pub fn read_ahead<E>(section: Section, load: fn(Size, edit [u8]) fails E) -> Reading {
  var reader = Box.of(Reader()), player = Box.of(Player {})
  player.seek(Section { from: max(section.from - warm_up_samples, 0), to: section.from })
  while player.next_block(edit reader.value, load) is not none {}

  before = reader.bookmark()
  reader.resume(before)
  player.seek(section)
  var blocks: [Packet?; max_blocks] = [none; max_blocks], count = 0
  while player.next_block(edit reader.value, load) is some(good) {
    invariant reader.history.start == before.state()
      and are_kept(reader.history.given, blocks, count)
    invariant player.left.to == section.to
      and reader.history.heard.size == player.left.from - section.from

    if count < max_blocks { blocks[count] = good }
    count += 1
  }

  Reading {
    section,
    before,
    blocks,
    count,
    after: reader.bookmark(),
    heard: proof_only(reader.history.heard),
  }
}

// Readings wait here for their turn. If the cores returned them instead, each core would go on
// holding as much memory as it had ever had waiting, which creeps up as a tape gets longer.
pub locked port Shelf = Slots { put, take_out }

pub type Slots { readings: List<Reading?> }

// A fold has at most four jobs waiting for each core.
pub fn Slots.new(cores: Size) -> Slots { Slots { readings: List.filled(4 * cores, none) } }

pub fn Slots.put(edit self, index: Size, reading: Reading) {
  edit slot = @readings[index % @readings.size]
  if slot is not none { panic("a slot is emptied before its next turn") }
  slot = reading
}

pub fn Slots.take_out(edit self, index: Size) -> Reading {
  @readings[index % @readings.size].take() else panic("a reading is put before it's taken out")
}

// Has the true bookmark after the sections so far.
pub type Joiner { bookmark: Bookmark, pub readonly position: Size = 0, history: ProofOnly<History> }
  // However good or bad the guesses were, it has given just what reading in order would have.
  claim @history.given == blocks_from(blank(), @history.heard)
  claim @bookmark.state() == state_after(blank(), @history.heard)
  claim @history.heard.size == @position

pub fn Joiner.new() -> Joiner {
  Joiner {
    bookmark: Reader().bookmark(),
    history: proof_only(History { start: blank(), heard: [], given: [] }),
  }
}

// Takes the next section's reading, and passes `found` its good blocks.
pub fn Joiner.join<E>(
  edit self,
  ahead: Reading,
  load: fn(Size, edit [u8]) fails E,
  found: fn(Packet) fails E,
) {
  require ahead.section.from == @position
  claim if succeeds { @position == ahead.section.to }

  var part: ProofOnly<History> =
    proof_only(History { start: @bookmark.state(), heard: ahead.heard, given: [] })
  var after = copy ahead.after
  if ahead.before == @bookmark and ahead.count <= max_blocks {
    for at in 0..ahead.count {
      invariant part == History {
        start: @bookmark.state(),
        heard: ahead.heard,
        given: blocks_from(@bookmark.state(), ahead.heard)[..at],
      }

      // Every block of a reading that's used was kept.
      prove at < max_blocks and ahead.blocks[at] is not none
      give(ahead.blocks[at] else panic("a block was kept"), edit part, found)
    }
  } else {
    after = read_again(ahead.section, @bookmark, edit part, load, found)
  }

  proof reader.tapes_join(blank(), @history.heard, part.heard)
  (@bookmark, @position) = (after, ahead.section.to)
  @history = proof_only(
    History { ..@history, heard: @history.heard + part.heard, given: @history.given + part.given }
  )
}

// Returns the bookmark after the section.
fn read_again<E>(
  section: Section,
  before: Bookmark,
  edit part: ProofOnly<History>,
  load: fn(Size, edit [u8]) fails E,
  found: fn(Packet) fails E,
) -> Bookmark {
  proved require part.given == []
  claim if succeeds {
    part.heard.size == section.to - section.from
      and part.given == blocks_from(before.state(), part.heard)
      and result.state() == state_after(before.state(), part.heard)
  }

  var reader = Box.of(Reader()), player = Box.of(Player {})
  reader.resume(before)
  player.seek(section)
  while player.next_block(edit reader.value, load) is some(good) {
    invariant reader.history.start == before.state() and reader.history.given == part.given

    give(good, edit part, found)
  }

  part = proof_only(History { ..part, heard: reader.history.heard })
  reader.bookmark()
}

// This is the only call of `found`, so a history's `given` is just what it was passed.
fn give<E>(good: Packet, edit history: ProofOnly<History>, found: fn(Packet) fails E) {
  found(good)
  history = proof_only(History { ..history, given: history.given + [good] })
}
