// Reads a tape that's in a file on several cores, with the very result of reading it in order.
//
// The tape is cut into sections. Each gets a new reader, which warms up on the end of the section
// before. That nearly always leaves it just as the true reader would be, and if it doesn't, the
// section is read again.
import ./block { Block }
import ./reader { Bookmark, Reader }
import ./recorder

// This is over a block of even a slow tape, so it has a lead-in.
const warm_up_samples = 32 * 1024
const piece_samples = 32 * 1024

// A longer section wastes less on warming up, and holds more blocks while it waits for its turn.
pub const min_size = 256 * 1024
const max_size = 2048 * 1024

// A minute of tape has a section for each of these, so that a longer one needs no more readers.
pub const max_cores = 8

pub fn best_size(sample_count: Size) -> Size {
  (sample_count / (4 * max_cores)).clamp(min_size, max_size)
}

pub data Section { from: Size, to: Size }

// What a reader found in a section, and how it was before and after.
pub type Reading { section: Section, before: Bookmark, blocks: List<Block>, after: Bookmark }

// `load` fills its bytes with the samples from a place on. If the bookmark isn't known, it's
// guessed.
fn read_section<E>(
  section: Section,
  known: Bookmark?,
  load: fn(Size, edit [u8]) fails E,
) -> Reading {
  var reader = Reader()
  var piece = [u8(0); 2 * piece_samples]
  var blocks = List<Block>()
  if known is some(bookmark) {
    reader.resume(bookmark)
  } else {
    warm_up = Section { from: max(section.from - warm_up_samples, 0), to: section.from }
    play(warm_up, edit reader, edit piece, load, _ => {})
  }

  // Growing the list bit by bit would leave each core holding memory of every size.
  blocks.reserve_exact((section.to - section.from) / recorder.samples_per_block + 2)
  before = reader.bookmark()
  play(section, edit reader, edit piece, load, good => blocks.push(good))
  Reading { section, before, blocks, after: reader.bookmark() }
}

fn play<E>(
  section: Section,
  edit reader: Reader,
  edit piece: [u8],
  load: fn(Size, edit [u8]) fails E,
  found: fn(Block),
) {
  for at in section.from..section.to by piece_samples {
    edit sound = piece.first_items(2 * (section.to - at))
    load(at, edit sound)
    reader.feed(sound, found)
  }

  reader.flush(found)
}

pub fn cut(sample_count: Size, size: Size) -> List<Section> {
  require size > 0

  List.filled_by(sample_count.ceil_div(size), i => {
    Section { from: i * size, to: min((i + 1) * size, sample_count) }
  })
}

// Reads a section without waiting for those before it.
pub fn read_ahead<E>(section: Section, load: fn(Size, edit [u8]) fails E) -> Reading {
  read_section(section, none, load)
}

// Has the true bookmark after the sections so far. The first section needs none.
pub type Joiner { bookmark: Bookmark? = none }

pub fn Joiner.new() -> Joiner { Joiner {} }

// Takes the next section's reading, and returns its good blocks.
pub fn Joiner.join<E>(
  edit self,
  take ahead: Reading,
  load: fn(Size, edit [u8]) fails E,
) -> List<Block> {
  is_right = @bookmark is none or @bookmark == ahead.before
  reading = if is_right { ahead } else { read_section(ahead.section, @bookmark, load) }
  @bookmark = reading.after
  take reading.blocks
}
