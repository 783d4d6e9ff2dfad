// Tapes are WAV files: mono, 16 bits, 44,100 samples a second.
import io

pub const sample_rate = 44_100

// A WAV's sizes have 32 bits. By custom, the largest means "until the input ends".
const unknown_size = u32(0xffff_ffff)
const max_samples = (Int(unknown_size) - 37) / 2

// The count is none if it isn't known.
pub fn header(sample_count: Size?) -> List<u8> {
  data_size = if sample_count is some(n) and n <= max_samples { u32(2 * n) } else { unknown_size }
  var bytes = copy "RIFF".bytes
  bytes.put_le32(if data_size == unknown_size { unknown_size } else { data_size + 36 })
  bytes.extend("WAVEfmt ")
  bytes.put_le32(16)
  bytes.put_le16(1)  // PCM
  bytes.put_le16(1)  // channels
  bytes.put_le32(sample_rate)
  bytes.put_le32(2 * sample_rate)  // bytes a second
  bytes.put_le16(2)                // bytes a sample
  bytes.put_le16(16)               // bits a sample
  bytes.extend("data")
  bytes.put_le32(data_size)
  bytes
}

pub table Problem | message: Str {
  not_wav         | "the tape isn't a WAV file"
  bad_header      | "the tape's WAV header is damaged or incomplete"
  other_format    | "a tape has to be mono 16-bit PCM, at 44,100 samples a second"
}

// A WAV file whose header has been read. That may leave both of its measures open.
pub type Source {
  input: io.Reader,
  file: io.File?,
  pub readonly sample_count: Size?,
  end: Size?,  // Where the sound or the whole file should end, whichever is later.
}

// Opens standard input if there's no path.
pub fn open(path: Path?) -> Source {
  file = if path is some(named) { io.open(named) } else { io.open_stdin() }
  var input = if file is some(opened) { opened.reader() } else { io.stdin() }
  if input.fill(12) < 12 or input.buffered()[..4] != "RIFF" or input.buffered()[8..12] != "WAVE" {
    fail Problem.not_wav
  }

  file_end = 8 + Int(input.buffered().load_le32(4))
  input.skip(12)
  var has_format = false
  loop {
    size = if input.fill(8) >= 8 { input.buffered().load_le32(4) } else { fail Problem.bad_header }
    is_format = input.buffered().starts_with("fmt ")
    is_data = input.buffered().starts_with("data")
    input.skip(8)
    if is_data {
      if not has_format { fail Problem.bad_header }

      // A capture that was never finished has a size of 0.
      if size == unknown_size or size == 0 {
        return Source { input, file, sample_count: none, end: none }
      }

      end = max(input.position() + Int(size), file_end)
      return Source { input, file, sample_count: Int(size) / 2, end }
    }

    if is_format {
      _ = input.fill(longest_format)
      check_format(input.buffered().first_items(min(Int(size), longest_format)))
      has_format = true
    }

    discard(edit input, Int(size).round_up(2))
  }
}

const longest_format = 40

fn check_format(format: [u8]) {
  if format.size < 16 { fail Problem.bad_header }

  // The "extensible" format keeps the real code further on.
  code = if format.le16(0) == 0xfffe { format.le16(24) } else { format.le16(0) }
  is_ours =
    code == 1 and format.le16(2) == 1 and format.le32(4) == sample_rate and format.le16(14) == 16
  if not is_ours { fail Problem.other_format }
}

// Passes over a chunk without holding it, since its size may be anything.
fn discard(edit input: io.Reader, size: Size) {
  var left = size
  while left > 0 {
    available = min(input.fill(1), left)
    if available == 0 { fail Problem.bad_header }
    input.skip(available)
    left -= available
  }
}

// Passes `play` the samples, as bytes, a piece at a time. With no limit, it plays to the end of the
// input. Returns false if there were fewer than the header promised.
pub fn Source.play<E>(edit self, limit: Size?, play: fn([u8]) fails E) -> Bool {
  var played = 0
  while played != limit {
    available = @input.fill(2) / 2
    count = if limit is some(most) { min(available, most - played) } else { available }
    if count == 0 { break }
    play(@input.buffered()[..2 * count])
    @input.skip(2 * count)
    played += count
  }

  played >= (@sample_count else 0)
}

// Whether the input goes on past all that its header measures. This passes over the rest of it.
pub fn Source.goes_on(edit self) -> Bool { @end is some(end) and @input.seek(end + 1) }

// Samples that are in a regular file, and so can be read in any order and by several cores.
pub type Stored {
  file: read io.File,
  start: Size,
  pub readonly sample_count: Size,
  pub readonly is_whole: Bool,  // This is false if the header promised more.
}

// Returns none for a pipe or the like. It's only for a source that hasn't been played.
pub fn Source.stored(self, limit: Size?) -> Stored? {
  read_file = try @file
  start = @input.position()
  present = max(try @input.size() - start, 0) / 2
  Stored {
    file: read_file,
    start,
    sample_count: min(present, limit else present),
    is_whole: present >= (@sample_count else 0),
  }
}

// Fills `sound` with the samples from this one on. Like an `io.Reader`, it fails if the file
// shrank.
pub fn Stored.load(self, sample: Size, edit sound: [u8]) {
  if @file.read_at(@start + 2 * sample, edit sound) < sound.size { fail @file.error(:busy) }
}
