// Patterns as text, for people to read and write:
//
//   pattern Backbeat
//   tempo 112
//   swing 50
//   kick  X.....x.X.......
//   snare ....X..o....X...
import ./pattern { Hit, Length, Pattern, Swing, Tempo, Track, Voice }

const straight: Swing = 50

pub table Problem | message: Str {
  no_pattern      | "expected a line such as \"pattern Backbeat\" first"
  bad_name        | "a name has 1 to 16 printable ASCII characters"
  bad_tempo       | "the tempo is a whole number from 30 to 300"
  bad_swing       | "the swing is a whole number from 50 to 75"
  bad_steps       | "a voice has 1 to 16 steps, and each is one of . o x X"
  uneven_steps    | "every voice in a pattern needs the same number of steps"
  unknown_word    | "expected pattern, tempo, swing, kick, snare, clap, rim, tom, hat, open or crash"
  repeated        | "this pattern already has such a line"
  no_tempo        | "this pattern has no tempo"
  no_voices       | "this pattern has no voices"
}

pub data Mistake { line_number: Int, problem: Problem }

// A pattern whose lines are still being read.
type Draft {
  line_number: Int,
  name: [u8; pattern.name_size],
  tempo: Tempo? = none,
  swing: Swing? = none,
  length: Length? = none,
  tracks: [Track?; pattern.voice_count] = [none; pattern.voice_count],
}

pub fn parse(text: [u8]) -> List<Pattern> {
  var patterns = List<Pattern>()
  var draft: Draft? = none
  for index, line in text.lines() {
    line_number = index + 1
    word = line.words().first() else continue
    value = line.trim().strip_prefix(word)?.trim() else panic("a line starts with its first word")
    if word == "pattern" {
      if draft is some(done) { patterns.push(done.finish()) }
      name = parse_name(value) else fail Mistake { line_number, problem: :bad_name }
      draft = Draft { line_number, name }
    } else if edit draft is some(current) {
      current.set(word, value) catch problem { fail Mistake { line_number, problem } }
    } else {
      fail Mistake { line_number, problem: :no_pattern }
    }
  }

  if draft is some(done) { patterns.push(done.finish()) }
  patterns
}

fn parse_name(text: [u8]) -> [u8; pattern.name_size]? {
  if text.size > pattern.name_size { return none }
  var name = [u8(' '); pattern.name_size]
  name[..text.size].copy_from(text)
  if pattern.is_name(name) { name } else { none }
}

fn Draft.set(edit self, word: [u8], value: [u8]) {
  if word == "tempo" {
    if @tempo is not none { fail Problem.repeated }
    number = value.parse_digits(10) else fail Problem.bad_tempo
    @tempo = Tempo.of(number) else fail Problem.bad_tempo
  } else if word == "swing" {
    if @swing is not none { fail Problem.repeated }
    number = value.parse_digits(10) else fail Problem.bad_swing
    @swing = Swing.of(number) else fail Problem.bad_swing
  } else {
    voice = Voice.all.first_where(voice => word == voice.name) else fail Problem.unknown_word
    @set_track(voice, value)
  }
}

fn Draft.set_track(edit self, voice: Voice, symbols: [u8]) {
  if @tracks[Int(voice)] is not none { fail Problem.repeated }
  length = Length.of(symbols.size) else fail Problem.bad_steps
  var track: Track = 0
  for step, symbol in symbols {
    hit = Hit.all.first_where(hit => hit.symbol == symbol) else fail Problem.bad_steps
    track = pattern.with_hit(track, step, hit)
  }

  if @length is some(earlier) and earlier != length { fail Problem.uneven_steps }
  @length = length
  @tracks[Int(voice)] = track
}

fn Draft.finish(self) -> Pattern {
  tempo = @tempo else fail Mistake { line_number: @line_number, problem: :no_tempo }
  length = @length else fail Mistake { line_number: @line_number, problem: :no_voices }
  var tracks = [Track(0); pattern.voice_count]
  for voice, track in @tracks { tracks[voice] = track else 0 }
  Pattern { name: @name, tempo, swing: @swing else straight, length, tracks }
}

// Returns the pattern in the standard layout, which leaves out the silent voices.
pub fn format(shown: Pattern) -> Text {
  var text = "pattern {shown.name.trim_end().utf8_lossy()}\n"
  text.add("tempo {shown.tempo}\nswing {shown.swing}\n")

  // A silent pattern still needs one voice, to show how long it is.
  is_silent = shown.tracks.all(track => track == 0)
  for voice in Voice.all {
    track = shown.tracks[Int(voice)]
    if track == 0 and not (is_silent and voice is :kick) { continue }
    text.add(voice.name.pad_end(6))
    for step in 0..shown.length { text.push_char(Char(pattern.hit_at(track, step).symbol)) }
    text.add("\n")
  }

  text
}
