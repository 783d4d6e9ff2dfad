// Reads a tape that's in a file on several cores, with the very result of reading it in order.
//
// The tape is cut into sections. Each gets a new reader, which warms up on the end of the section
// before. That nearly always leaves it just as the true reader would be, and if it doesn't, the
// section is read again.
import ./block { Block }
import ./reader { Bookmark, Reader }
import ./recorder

// This is over a block of even a slow tape, so it has a lead-in.
const warm_up_samples = 32 * 1024
const piece_samples = 32 * 1024

// A longer section wastes less on warming up, and takes more room while it waits for its turn.
pub const min_size = 256 * 1024
const max_size = 1024 * 1024

// This is enough for a tape that plays a tenth too fast. A section with more is read again.
const max_blocks = 11 * max_size / (10 * recorder.samples_per_block) + 2

// A minute of tape has a section for each of these, so that a longer one needs no more readers.
pub const max_cores = 8

pub fn best_size(sample_count: Size) -> Size {
  (sample_count / (4 * max_cores)).clamp(min_size, max_size)
}

pub data Section { from: Size, to: Size }

// Returns one of the sections that a tape is cut into, counting from 0.
pub fn nth(index: Size, size: Size, sample_count: Size) -> Section {
  Section { from: index * size, to: min((index + 1) * size, sample_count) }
}

// What a reader found in a section, and how it was before and after. It owns no memory.
pub type Reading {
  section: Section,
  before: Bookmark,
  blocks: [Block?; max_blocks],
  count: Size,  // This includes any blocks that there was no room for.
  after: Bookmark,
}

// Reads a section without waiting for those before it. `load` fills its bytes with the samples from
// a place on.
pub fn read_ahead<E>(section: Section, load: fn(Size, edit [u8]) fails E) -> Reading {
  var reader = Reader(), blocks: [Block?; max_blocks] = [none; max_blocks], count = 0
  warm_up = Section { from: max(section.from - warm_up_samples, 0), to: section.from }
  play(warm_up, edit reader, load, _ => {})
  before = reader.bookmark()
  play(section, edit reader, load, good => {
    if count < max_blocks { blocks[count] = good }
    count += 1
  })

  Reading { section, before, blocks, count, after: reader.bookmark() }
}

fn play<E>(
  section: Section,
  edit reader: Reader,
  load: fn(Size, edit [u8]) fails E,
  found: fn(Block) fails E,
) {
  var piece = [u8(0); 2 * piece_samples]
  for at in section.from..section.to by piece_samples {
    edit sound = piece.first_items(2 * (section.to - at))
    load(at, edit sound)
    reader.feed(sound, found)
  }

  reader.flush(found)
}

// Readings wait here for their turn. If the cores returned them instead, each core would go on
// holding as much memory as it had ever had waiting, which creeps up as a tape gets longer.
pub locked port Shelf = Slots { put, take_out }

pub type Slots { readings: List<Reading?> }

// A fold has at most four jobs waiting for each core.
pub fn Slots.new(cores: Size) -> Slots { Slots { readings: List.filled(4 * cores, none) } }

pub fn Slots.put(edit self, index: Size, reading: Reading) {
  edit slot = @readings[index % @readings.size]
  if slot is not none { panic("a slot is emptied before its next turn") }
  slot = reading
}

pub fn Slots.take_out(edit self, index: Size) -> Reading {
  @readings[index % @readings.size].take() else panic("a reading is put before it's taken out")
}

// Has the true bookmark after the sections so far.
pub type Joiner { bookmark: Bookmark }

const start_of_tape = Reader().bookmark()

pub fn Joiner.new() -> Joiner { Joiner { bookmark: start_of_tape } }

// Takes the next section's reading, and passes `found` its good blocks.
pub fn Joiner.join<E>(
  edit self,
  ahead: Reading,
  load: fn(Size, edit [u8]) fails E,
  found: fn(Block) fails E,
) {
  if ahead.before != @bookmark or ahead.count > max_blocks {
    @read_again(ahead.section, load, found)
    return
  }

  for slot in ahead.blocks {
    if slot is some(good) { found(good) }
  }

  @bookmark = ahead.after
}

fn Joiner.read_again<E>(
  edit self,
  section: Section,
  load: fn(Size, edit [u8]) fails E,
  found: fn(Block) fails E,
) {
  var reader = Reader()
  reader.resume(@bookmark)
  play(section, edit reader, load, found)
  @bookmark = reader.bookmark()
}
