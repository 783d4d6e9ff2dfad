// A drum pattern, as the machine holds it.
import random

pub const name_size = 16
pub const max_steps = 16
pub const voice_count = 8

pub type Tempo = Int where 30 <= it <= 300  // Beats a minute.
pub type Swing = Int where 50 <= it <= 75   // The first step's share of each pair, in percent.
pub type Length = Int where 1 <= it <= max_steps
pub type Step = Int where 0 <= it < max_steps

pub type Voice = kick | snare | clap | rim | tom | hat | open | crash

pub table Hit | symbol: u8 {
  rest        | '.'
  ghost       | 'o'
  normal      | 'x'
  accent      | 'X'
}

// One voice's hits, at two bits a step, with the first step lowest.
pub type Track = u32

// The name is padded with spaces, as it is on the machine's display.
pub data Pattern {
  name: [u8; name_size],
  tempo: Tempo,
  swing: Swing,
  length: Length,
  tracks: [Track; voice_count],
} where is_name(name), ends_by(tracks, length)

// A name is printable ASCII, and doesn't begin with a space.
pub fn is_name(name: [u8; name_size]) -> Bool {
  name[0] != ' ' and name.all(letter => ' ' <= letter <= '~')
}

// Returns whether every step from `length` on is a rest.
pub fn ends_by(tracks: [Track; voice_count], length: Length) -> Bool {
  tracks.all(track => u64(track) >> (2 * length) == 0)
}

pub fn hit_at(track: Track, step: Step) -> Hit { Hit.all[Int((track >> (2 * step)) & 3)] }

pub fn with_hit(track: Track, step: Step, hit: Hit) -> Track {
  (track & ~(u32(3) << (2 * step))) | (u32(Int(hit)) << (2 * step))
}

// Makes up a pattern, for trying out a tape. Empty and full tracks are common, since they give the
// longest runs of one tone.
pub fn made_up(edit rng: random.Rng) -> Pattern {
  var name = [u8(' '); name_size]
  for i in 0..rng.between(1, name_size) { name[i] = u8(rng.between(33, 126)) }
  length: Length = rng.between(1, max_steps)
  all_accents = u32((u64(1) << (2 * length)) - 1)
  var tracks = [Track(0); voice_count]
  for edit track in tracks {
    track = match rng.below(4) {
      0 => 0
      1 => all_accents
      else => u32.wrap(rng.next()) & all_accents
    }
  }

  Pattern { name, tempo: rng.between(30, 300), swing: rng.between(50, 75), length, tracks }
}

test "setting a step changes that step alone" (track: Track, step: Step, hit: Hit) {
  changed = with_hit(track, step, hit)
  for other in 0..max_steps {
    expect hit_at(changed, other) == if other == step { hit } else { hit_at(track, other) }
  }
}
