import random

fn mistake_in(text: Str) -> (Int, Problem)? {
  _ = parse(text) catch e { return (e.line_number, e.problem) }
  none
}

// The plain version of `write`.
fn plain_format(shown: Pattern) -> Text {
  var text = "pattern {shown.name.trim_end().utf8_lossy()}\n"
  text.add("tempo {shown.tempo}\nswing {shown.swing}\n")

  // A silent pattern still needs one voice, to show how long it is.
  is_silent = shown.tracks.all(track => track == 0)
  for voice in Voice.all {
    track = shown.tracks[Int(voice)]
    if track == 0 and not (is_silent and voice is :kick) { continue }
    text.add(voice.name.pad_end(6))
    for step in 0..shown.length { text.push_char(Char(pattern.hit_at(track, step).symbol)) }
    text.add("\n")
  }

  text
}

fn format(shown: Pattern) -> Text {
  var page = [u8('?'); 256]
  size = write(shown, edit page)
  expect page[..size] == plain_format(shown)
  page[..size].utf8_lossy()
}

test "the longest pattern fits on a page" {
  voices = Voice.all.map(voice => "{voice.name.pad_end(6)}oxX.oxX.oxX.oxX.\n").join("")
  longest = "pattern 1234567890123456\ntempo {each(30, 99, 100, 300)}\nswing 75\n{voices}"
  expect format(parse(longest)[0]) == longest
}

test "a pattern, worked by hand" {
  [waltz] =
    parse("pattern Slow waltz\ntempo 84\nswing 60\nkick  X..\ncrash .ox\n") else panic("one")
  expect waltz.name[..] == "Slow waltz      "
  expect waltz.tempo == 84 and waltz.swing == 60 and waltz.length == 3
  expect waltz.tracks == [0b00_00_11, 0, 0, 0, 0, 0, 0, 0b10_01_00]
}

test "what's printed reads back the same" (seed: u32) {
  var rng = random.new(seed)
  patterns = [pattern.made_up(edit rng), pattern.made_up(edit rng)]
  expect parse(patterns.map(each_one => format(each_one)).join("\n")) == patterns
}

test "loose text comes back in the standard layout" {
  loose = "\r\n  pattern   a  b \r\nhat\tx.\r\n\r\nrim ..\r\nkick .X\r\ntempo 030"
  expect format(parse(loose)[0]) == "pattern a  b\ntempo 30\nswing 50\nkick  .X\nhat   x.\n"
}

test "a silent pattern keeps its length" {
  silent = parse("pattern Break\ntempo 300\ntom ....")[0]
  expect format(silent) == "pattern Break\ntempo 300\nswing 50\nkick  ....\n"
}

test "each mistake is found on its line" {
  expect mistake_in("\ntempo 90") == (2, :no_pattern)
  expect mistake_in(each("pattern", "pattern 12345678901234567", "pattern café")) == (1, :bad_name)
  expect mistake_in("pattern a\ntempo {each("29", "301", "", "9x")}") == (2, :bad_tempo)
  expect mistake_in("pattern a\nswing {each(49, 76)}") == (2, :bad_swing)
  expect mistake_in("pattern a\nhat {each("", "x x", "xxxxxxxxxxxxxxxxx")}") == (2, :bad_steps)
  expect mistake_in("pattern a\nhat x.\ntom x") == (3, :uneven_steps)
  expect mistake_in("pattern a\ncowbell x") == (2, :unknown_word)
  expect mistake_in("pattern a\n" + each("hat x\n", "tempo 90\n", "swing 50\n").repeat(2))
    == (3, :repeated)
  expect mistake_in("pattern a\nhat x\npattern b") == (1, :no_tempo)
  expect mistake_in("pattern a\ntempo 90") == (1, :no_voices)
}

test "a damaged file is refused, or holds patterns that print" (position: u8, byte: u8) {
  var text = copy "pattern a\ntempo 90\nswing 55\nhat x.\ntom Xo\n".bytes
  text[Int(position) % text.size] = byte
  patterns = parse(text) catch _ { return }
  for parsed in patterns { expect parse(format(parsed)) == [parsed] }
}
