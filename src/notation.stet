// Patterns as text, for people to read and write:
//
//   pattern Backbeat
//   tempo 112
//   swing 50
//   kick  X.....x.X.......
//   snare ....X..o....X...
import ./pattern { Hit, Length, Pattern, Swing, Tempo, Track, Voice }

const straight: Swing = 50

pub table Problem | message: Str {
  no_pattern      | "expected a line such as \"pattern Backbeat\" first"
  bad_name        | "a name has 1 to 16 printable ASCII characters"
  bad_tempo       | "the tempo is a whole number from 30 to 300"
  bad_swing       | "the swing is a whole number from 50 to 75"
  bad_steps       | "a voice has 1 to 16 steps, and each is one of . o x X"
  uneven_steps    | "every voice in a pattern needs the same number of steps"
  unknown_word    | "expected pattern, tempo, swing, kick, snare, clap, rim, tom, hat, open or crash"
  repeated        | "this pattern already has such a line"
  no_tempo        | "this pattern has no tempo"
  no_voices       | "this pattern has no voices"
}

pub data Mistake { line_number: Int, problem: Problem }

// A pattern whose lines are still being read.
type Draft {
  line_number: Int,
  name: [u8; pattern.name_size],
  tempo: Tempo? = none,
  swing: Swing? = none,
  length: Length? = none,
  tracks: [Track?; pattern.voice_count] = [none; pattern.voice_count],
}

// Reads a file of patterns, a line at a time.
pub type Parser { patterns: List<Pattern> = [], draft: Draft? = none, line_number: Size = 0 }

pub fn Parser.new() -> Parser { Parser {} }

pub fn Parser.add_line(edit self, line: [u8]) {
  @line_number += 1
  line_number = @line_number
  word = line.words().first() else return
  value = line.trim().strip_prefix(word)?.trim() else panic("a line starts with its first word")
  if word == "pattern" {
    @end_pattern()
    name = parse_name(value) else fail Mistake { line_number, problem: :bad_name }
    @draft = Draft { line_number, name }
  } else if edit @draft is some(current) {
    current.set(word, value) catch problem { fail Mistake { line_number, problem } }
  } else {
    fail Mistake { line_number, problem: :no_pattern }
  }
}

fn Parser.end_pattern(edit self) {
  if @draft is some(done) { @patterns.push(done.finish()) }
}

pub fn Parser.finish(take self) -> List<Pattern> {
  @end_pattern()
  take @patterns
}

pub fn parse(text: [u8]) -> List<Pattern> {
  var parser = Parser()
  for line in text.lines() { parser.add_line(line) }
  parser.finish()
}

fn parse_name(text: [u8]) -> [u8; pattern.name_size]? {
  if text.size > pattern.name_size { return none }
  var name = [u8(' '); pattern.name_size]
  name[..text.size].copy_from(text)
  if pattern.is_name(name) { name } else { none }
}

fn Draft.set(edit self, word: [u8], value: [u8]) {
  if word == "tempo" {
    if @tempo is not none { fail Problem.repeated }
    number = value.parse_digits(10) else fail Problem.bad_tempo
    @tempo = Tempo.of(number) else fail Problem.bad_tempo
  } else if word == "swing" {
    if @swing is not none { fail Problem.repeated }
    number = value.parse_digits(10) else fail Problem.bad_swing
    @swing = Swing.of(number) else fail Problem.bad_swing
  } else {
    voice = Voice.all.first_where(voice => word == voice.name) else fail Problem.unknown_word
    @set_track(voice, value)
  }
}

fn Draft.set_track(edit self, voice: Voice, symbols: [u8]) {
  if @tracks[Int(voice)] is not none { fail Problem.repeated }
  length = Length.of(symbols.size) else fail Problem.bad_steps
  var track: Track = 0
  for step, symbol in symbols {
    hit = Hit.all.first_where(hit => hit.symbol == symbol) else fail Problem.bad_steps
    track = pattern.with_hit(track, step, hit)
  }

  if @length is some(earlier) and earlier != length { fail Problem.uneven_steps }
  @length = length
  @tracks[Int(voice)] = track
}

fn Draft.finish(self) -> Pattern {
  tempo = @tempo else fail Mistake { line_number: @line_number, problem: :no_tempo }
  length = @length else fail Mistake { line_number: @line_number, problem: :no_voices }
  var tracks = [Track(0); pattern.voice_count]
  for voice, track in @tracks { tracks[voice] = track else 0 }
  Pattern { name: @name, tempo, swing: @swing else straight, length, tracks }
}

// This has room for the longest pattern.
pub const page_size = 256
pub type Page = [u8; page_size]

const label_size = 6

// Each voice's name, padded to 8 bytes.
const labels: List<u64> = Voice.all.map(voice => voice.name.pad_end(8).bytes.load_le64(0))

// The symbols of the four steps in each byte of a track.
const four_symbols: List<u32> = List.filled_by(256, byte => {
  List.filled_by(4, step => pattern.hit_at(u32(byte), step).symbol).load_le32(0)
})

// Writes the pattern in the standard layout, which leaves out the silent voices, and returns its
// size. Names and steps are written at their full width, and what follows overwrites the excess.
pub fn write(shown: Pattern, edit page: Page) -> Size {
  page[..8].copy_from("pattern ")
  page[8..24].copy_from(shown.name)
  var at = 8 + shown.name.trim_end().size
  at = write_setting("\ntempo ", shown.tempo, edit page, at)
  at = write_setting("\nswing ", shown.swing, edit page, at)

  // A silent pattern still needs one voice, to show how long it is.
  is_silent = shown.tracks.all(track => track == 0)
  for voice, track in shown.tracks {
    page[at] = '\n'
    page.store_le64(at + 1, labels[voice])
    for i, byte in track.le_bytes() {
      page.store_le32(at + 1 + label_size + 4 * i, four_symbols[byte])
    }

    is_shown = (track != 0) | (is_silent & (voice == Int(Voice.kick)))
    at += Int(is_shown) * (1 + label_size + shown.length)
  }

  page[at] = '\n'
  at + 1
}

// Returns where it ends.
inline fn write_setting(label: Str, value: Int, edit page: Page, at: Size) -> Size {
  require 10 <= value <= 999

  page[at..][..label.size].copy_from(label)
  end = at + label.size + 2 + Int(value >= 100)
  page[at + label.size] = '0' + u8(value / 100)
  page[end - 2] = '0' + u8(value / 10 % 10)
  page[end - 1] = '0' + u8(value % 10)
  end
}
