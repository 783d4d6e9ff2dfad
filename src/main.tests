// These tests run the real main on a simulated machine.
import server/scenarios {
  CommandResult, becomes_true, check_all_or_nothing, main_host, read_file, read_file_bytes,
  run_command, start_command, write_file,
}

import ./helpers

const beats = """
  pattern One
  tempo 120
  swing 50
  kick  X...x...

  pattern Two
  tempo 90
  swing 62
  snare .o.X
  hat   xxxx

  pattern Three
  tempo 300
  swing 75
  crash X

  """

fn with_tool(scene: fn()) {
  scenarios.run(main, autostart: false, files: [("beats", beats)], scene)
}

fn refused(message: Str) -> CommandResult {
  CommandResult { exit_code: 2, stderr: "cassette: {message}\n" }
}

fn bytes_of(path: Str) -> List<u8> { read_file_bytes(path) else panic("the file was written") }

test "record writes as many samples as its header says" with scenarios {
  with_tool(() => {
    expect run_command("record beats -o tape") == CommandResult {}
    tape = bytes_of("tape")
    expect tape.size == 44 + 2 * (3 * 12_480 + 2 * 4410)
    expect tape.load_le32(40) == tape.size - 44
  })
}

test "record refuses bad input, and writes nothing" with scenarios {
  with_tool(() => {
    expect run_command("record x -o tape") == refused("\"x\": no such file or folder")
    expect run_command("record - -o tape", input: "\n")
      == refused("a tape holds 1 to 65,535 patterns, not 0")
    expect run_command("record - -o tape", input: "pattern a\ntempo 5")
      == refused("line 2: the tempo is a whole number from 30 to 300")
    expect read_file_bytes("tape") is none

    expect run_command("record beats -o ./beats") == refused("the output would overwrite the input")
    expect read_file("beats") == beats
  })
}

test "record reads a long file, whatever its lines are like" with scenarios {
  with_tool(() => {
    padding = each("\n".repeat(70_000), " \r\n".repeat(70_000), " ".repeat(200_000) + "\n")
    write_file("padded", padding + beats.replace("\n\n", "\n" + padding).trim())
    expect run_command("record padded -o padded_tape") == CommandResult {}
    expect bytes_of("padded_tape") == recorded(beats)

    write_file("padded", padding + "pattern a\n" + padding + "tempo 5")
    line_number = 2 * padding.count("\n") + 2
    expect run_command("record padded -o tape")
      == refused("line {line_number}: the tempo is a whole number from 30 to 300")
  })
}

test "record reads a file as a Windows editor saves it" with scenarios {
  with_tool(() => {
    text = "\u{feff}" + beats.replace("\n", "\r\n")
    write_file("windows", text)
    expect run_command("record {each("windows", "-")} -o copy", input: text) == CommandResult {}
    expect bytes_of("copy") == recorded(beats)
  })
}

test "whatever fails, record leaves the old tape or the whole new one" with scenarios {
  with_tool(() => {
    write_file("tape", "the old tape")
    check_all_or_nothing("record beats -o tape")
  })
}

fn recorded(patterns: Str) -> List<u8> {
  expect run_command("record - -o tape", input: patterns) == CommandResult {}
  bytes_of("tape")
}

fn read_tape(tape: [u8]) -> CommandResult { run_command("read -", input: tape) }

// The offset of a block in a WAV file.
fn start_of(number: Int) -> Int { 44 + 2 * (4410 + (number - 1) * 12_480) }

// Those of the three patterns that have these numbers.
fn only(numbers: [Int]) -> Text {
  numbers.map(n => "{beats.split_text("\n\n").get(n - 1)?.trim() else ""}\n").join("\n")
}

const perfect = CommandResult { stdout: beats, stderr: "recovered 3 of 3, lost 0\n" }

const blank = CommandResult {
  exit_code: 1,
  stderr: "no block could be read: the tape is blank, or all of its blocks are lost\n",
}

test "read gives back the file that was recorded" with scenarios {
  with_tool(() => {
    expect read_tape(recorded(beats)) == perfect
    expect run_command("read tape -o again") == CommandResult { ..perfect, stdout: "" }
    expect read_file("again") == beats
    expect run_command("read tape -o tape") == refused("the output would overwrite the input")
  })
}

test "read names each lost block, and gives back the rest" with scenarios {
  (lost, report) = each(
    ([1] + List<Int>(), "lost block 1\n"),
    ([2] + List<Int>(), "lost block 2\n"),
    ([3] + List<Int>(), "lost block 3\n"),
    ([1, 2] + List<Int>(), "lost blocks 1 to 2\n"),
    ([2, 3] + List<Int>(), "lost blocks 2 to 3\n"),
    ([1, 3] + List<Int>(), "lost block 1\nlost block 3\n"),
  )

  with_tool(() => {
    var tape = recorded(beats)
    for number in lost {
      tape[start_of(number) + 9000..start_of(number) + 9400].fill(0)
    }

    expect read_tape(tape) == CommandResult {
      exit_code: 1,
      stdout: only([1, 2, 3].filter(number => not lost.has(number))),
      stderr: "{report}recovered {3 - lost.size} of 3, lost {lost.size}\n",
    }
  })
}

fn block_of(tape: [u8], number: Int) -> [u8] { tape[start_of(number)..start_of(number + 1)] }

// A WAV file that has just this sound.
fn tape_with(sound: [u8]) -> List<u8> { wav.header(sound.size / 2) + sound }

test "a block that's spliced in early costs none of those that it jumped" with scenarios {
  with_tool(() => {
    tape = recorded(beats)
    expect read_tape(tape_with([1, 3, 2].flat_map(number => block_of(tape, number)))) == perfect
  })
}

test "a second copy makes up for a block that's damaged in the first" with scenarios {
  with_tool(() => {
    tape = recorded(beats)
    var twice = tape_with(tape[44..] + tape[44..])
    twice[start_of(2) + 9000..start_of(2) + 9400].fill(0)
    expect read_tape(twice) == perfect
  })
}

// A tape is spliced from the blocks of these. Two have the same count, and differ in every block.
type Song = beats | remix | single

fn Song.patterns(self) -> List<Text> {
  all = [1, 2, 3].map(number => only([number]))
  match self {
    :beats => all
    :remix => all.map(text => text.replace("pattern ", "pattern Re"))
    :single => [all[0]]
  }
}

type Place = Int where 1 <= it <= 3

data Piece { song: Song, number: Place, is_damaged: Bool } where song != :single or number == 1

fn spliced(pieces: [Piece]) -> List<u8> {
  tapes = Song.all.map(song => recorded(song.patterns().join("\n")))
  var sound = List<u8>()
  for piece in pieces {
    sound.extend(block_of(tapes[Int(piece.song)], piece.number))
    if piece.is_damaged { sound.last_items(9000)[..400].fill(0) }
  }

  tape_with(sound)
}

// What `read` has to answer, worked out from the whole tape at once.
fn model_reading(pieces: [Piece], choice: Int?) -> CommandResult {
  good = pieces.filter(piece => not piece.is_damaged)
  if good.is_empty() { return blank }
  songs = Set.of(good.map(piece => piece.song)).keys()
  nth = choice else 1
  var others = ""
  for index, other in songs {
    size = if other == :single { "1 pattern" } else { "3 patterns" }
    if index + 1 != nth {
      others += "also on this tape: recording {index + 1}, saved with {size}\n"
    }
  }

  song = songs.get(nth - 1)
    else return CommandResult { exit_code: 1, stderr: "{others}no recording {nth} on this tape\n" }

  count = song.patterns().size
  numbers = List.filled_by(count, i => i + 1)
  found = numbers.filter(n => good.any(piece => piece.song == song and piece.number == n))

  var report = ""
  for run in numbers.chunks_by(n => found.has(n)) {
    if found.has(run[0]) { continue }
    report += if run.size == 1 {
      "lost block {run[0]}\n"
    } else {
      "lost blocks {run[0]} to {run[run.size - 1]}\n"
    }
  }

  CommandResult {
    exit_code: if found.size < count or (songs.size > 1 and choice is none) { 1 } else { 0 },
    stdout: found.map(n => song.patterns()[n - 1]).join("\n"),
    stderr: "{report}{others}recovered {found.size} of {count}, lost {count - found.size}\n",
  }
}

test "however a tape is spliced, each recording gives just its blocks that have a good copy" (
  pieces: List<Piece>,
) with scenarios {
  set_time_limit(120s)
  with_tool(() => {
    write_file("tape", spliced(pieces))
    expect run_command("read tape") == model_reading(pieces, none)
    for nth in 1..=Song.all.size + 1 {
      expect run_command("read tape --recording {nth}") == model_reading(pieces, nth)
    }
  })
}

test "a tape with nothing readable doesn't replace an earlier reading" with scenarios {
  with_tool(() => {
    var tape = recorded(beats)
    tape[44..].fill(0)
    expect run_command("read - -o beats", input: tape) == blank
    expect read_file("beats") == beats
  })
}

const kept = "kept the old file: give -o a new name to save this reading\n"

type OldFile = missing | empty | filled
type Nth = Int where 1 <= it <= 4

test "however a reading ends, it replaces a file that has anything in it only if it exits with 0" (
  pieces: List<Piece>,
  choice: Nth?,
  old_file: OldFile,
) with scenarios {
  with_tool(() => {
    write_file("tape", spliced(pieces))
    if old_file != :missing {
      write_file("out", if old_file == :filled { "\n" } else { "" })
    }

    (before, names) = (read_file("out"), file_names())
    option = if choice is some(nth) { " --recording {nth}" } else { "" }
    result = run_command("read tape -o out{option}")

    printed = model_reading(pieces, choice)
    has_patterns = not printed.stdout.is_empty()
    is_kept = has_patterns and printed.exit_code == 1 and old_file == :filled
    if has_patterns and not is_kept {
      expect read_file("out") == printed.stdout
    } else {
      expect read_file("out") == before and file_names() == names
    }

    expect result == CommandResult {
      exit_code: printed.exit_code,
      stderr: if is_kept { printed.stderr + kept } else { printed.stderr },
    }
  })
}

test "a partial reading keeps a whole one that was saved while it listened" with scenarios {
  with_tool(() => {
    tape = recorded(beats)
    partial = start_command("read - -o out")
    before = file_names()
    partial.type_bytes(wav.header(none) + block_of(tape, 1))
    expect becomes_true(1s, () => file_names() != before)
    expect run_command("read tape -o out").exit_code == 0

    partial.close_input()
    expect partial.wait_for_exit(1s) == 1
    expect read_file("out") == beats and partial.stderr().ends_with(kept)
  })
}

test "whatever fails, a partial reading leaves the old file" with scenarios {
  with_tool(() => {
    write_file("tape", tape_with(block_of(recorded(beats), 1)))
    simulate(() => { _ = run_command("read tape -o beats") })
    expect read_file("beats") == beats
  })
}

test "a partial reading doesn't replace a whole one" with scenarios {
  with_tool(() => {
    var tape = recorded(beats)
    tape[start_of(2) + 9000..start_of(2) + 9400].fill(0)
    result = run_command("read - -o beats", input: tape)
    expect read_file("beats") == beats
    expect result
      == CommandResult { exit_code: 1, stderr: "lost block 2\nrecovered 2 of 3, lost 1\n{kept}" }
  })
}

test "what's left of a recording that was taped over isn't passed off as the new one"
    with scenarios {
  with_tool(() => {
    older = recorded(beats.replace("tempo 300", "tempo 299"))
    expect read_tape(recorded(beats)[..start_of(3)] + older[start_of(3)..]) == CommandResult {
      exit_code: 1,
      stdout: only([1, 2]),
      stderr: "lost block 3\nalso on this tape: recording 2, saved with 3 patterns\n"
        + "recovered 2 of 3, lost 1\n",
    }
  })
}

test "a leftover block at the start doesn't put a recording out of reach" with scenarios {
  with_tool(() => {
    older = recorded(only([3]))
    write_file("tape", tape_with(block_of(older, 1) + recorded(beats)[44..]))
    expect run_command("read tape") == CommandResult {
      exit_code: 1,
      stdout: only([3]),
      stderr: "also on this tape: recording 2, saved with 3 patterns\nrecovered 1 of 1, lost 0\n",
    }

    expect run_command("read tape --recording 2") == CommandResult {
      stdout: beats,
      stderr: "also on this tape: recording 1, saved with 1 pattern\nrecovered 3 of 3, lost 0\n",
    }
  })
}

test "a whole recording and one block of another exit with 1, unless one was chosen"
    with scenarios {
  with_tool(() => {
    other = recorded(only([1, 2]))
    write_file("tape", tape_with(recorded(beats)[44..] + block_of(other, 2)))
    whole = CommandResult {
      stdout: beats,
      stderr: "also on this tape: recording 2, saved with 2 patterns\nrecovered 3 of 3, lost 0\n",
    }

    expect run_command("read tape") == CommandResult { ..whole, exit_code: 1 }
    expect run_command("read tape --recording 1") == whole
  })
}

test "a recording that isn't on the tape saves nothing" with scenarios {
  with_tool(() => {
    _ = recorded(beats)
    expect run_command("read tape --recording 99 -o {each("beats", "new")}") == CommandResult {
      exit_code: 1,
      stderr: "also on this tape: recording 1, saved with 3 patterns\nno recording 99 on this tape\n",
    }

    expect read_file("beats") == beats and read_file("new") is none
  })
}

test "read refuses a recording's number that isn't 1 to 99" with scenarios {
  with_tool(() => {
    _ = recorded(beats)
    result = run_command("read tape --recording={each("0", "100", "-1", "two")}")
    expect result.exit_code == 2 and result.stdout == "" and result.stderr.contains("--recording")
  })
}

test "a file that's cut short is read as far as it goes" with scenarios {
  with_tool(() => {
    expect read_tape(recorded(beats)[..start_of(2) + 1]) == CommandResult {
      exit_code: 1,
      stdout: only([1]),
      stderr: "the file ends before its header says that it should\nlost blocks 2 to 3\n"
        + "recovered 1 of 3, lost 2\n",
    }
  })
}

test "read accepts the headers that other programs write" with scenarios {
  with_tool(() => {
    tape = recorded(beats)
    odd_chunk = concat(["LIST", u32(3).le_bytes(), "abc", [u8(0)]])
    expect read_tape(tape[..36] + odd_chunk + tape[36..] + odd_chunk) == perfect
    expect read_tape(wav.header(none) + tape[44..]) == perfect

    var extensible = tape[..36] + List.filled(24, u8(0)) + tape[36..]
    extensible.store_le32(16, 40)
    extensible.store_le16(20, 0xfffe)
    extensible.store_le16(44, 1)
    expect read_tape(extensible) == perfect
  })
}

// The tape, with these as its header's sizes for the whole file and for the sound.
fn with_sizes(tape: [u8], file_size: u32, data_size: u32) -> List<u8> {
  var changed = copy tape
  changed.store_le32(4, file_size)
  changed.store_le32(40, data_size)
  changed
}

fn halved(tape: [u8]) -> List<u8> {
  with_sizes(tape, tape.load_le32(4) / 2, tape.load_le32(40) / 2)
}

const too_long = "the file goes on after its header says that it should end"

test "read hears the sound that's past its header's sizes" with scenarios {
  with_tool(() => {
    tape = recorded(beats)
    joined = tape_with(tape[44..start_of(3)]) + tape_with(tape[start_of(3)..])
    expect read_tape(each(with_sizes(tape, 36, 0), halved(tape), joined)) == perfect
  })
}

test "age copies a capture whose size is 0, and refuses one whose sizes are halved" with scenarios {
  with_tool(() => {
    tape = recorded(beats)
    expect run_command("age - -o worn", input: with_sizes(tape, 36, 0)) == CommandResult {}
    expect bytes_of("worn") == wav.header(none) + tape[44..]
    expect run_command("age - -o half", input: halved(tape)) == refused(too_long)
    expect read_file_bytes("half") is none
  })
}

// Sizes that a header might give for something of this size.
fn sizes_near(size: Int) -> List<u32> {
  [0, 1, size / 2, size - 2, size - 1, size, size + 1, size + 2, 0xffff_ffff].map(n => u32(n))
}

test "whatever a header's sizes are, read hears it all, and age drops only other chunks"
    with scenarios {
  with_tool(() => {
    fresh = recorded(only([1]))
    sound = fresh[44..]
    (file_size, data_size) = (each(sizes_near(fresh.size - 8)), each(sizes_near(sound.size)))
    tape = with_sizes(fresh, file_size, data_size)
    write_file("tape", tape)
    is_open = data_size == 0 or data_size == 0xffff_ffff
    is_short = not is_open and data_size / 2 > sound.size / 2
    is_long = not is_open and sound.size > data_size and tape.size - 8 > file_size
    warning = if is_short { "{cut_short}\n" } else { "" }
    for name in ["tape", "-"] {
      expect run_command("read {name}", input: tape)
        == CommandResult { stdout: only([1]), stderr: "{warning}recovered 1 of 1, lost 0\n" }

      write_file("worn", "old")
      result = run_command("age {name} -o worn", input: tape)
      if is_short or is_long {
        expect result == refused(if is_short { cut_short } else { too_long })
        expect read_file("worn") == "old"
      } else {
        expect result == CommandResult {}
        expect bytes_of("worn")
          == if is_open {
            wav.header(none) + sound
          } else {
            tape_with(sound[..Int(data_size) / 2 * 2])
          }
      }
    }
  })
}

test "read refuses a file that isn't a tape" with scenarios {
  with_tool(() => {
    header = wav.header(0)
    expect run_command("read beats") == refused("the tape isn't a WAV file")
    damaged = refused("the tape's WAV header is damaged or incomplete")
    for size in 12..44 { expect read_tape(header[..size]) == damaged }
    expect read_tape(header[..12] + header[36..]) == damaged
    expect read_tape(header[..36] + concat(["JUNK", u32(0xffff_ffff).le_bytes()])) == damaged

    // These are the format's code, the channels, the rate and the bits in a sample.
    for at in [20, 22, 24, 34] {
      var other = copy header
      other[at] += 2
      expect read_tape(other)
        == refused("a tape has to be mono 16-bit PCM, at 44,100 samples a second")
    }

    expect read_tape(header) == blank
  })
}

test "an aged tape has a true header, and reads back" with scenarios {
  with_tool(() => {
    fresh = recorded(beats)
    expect run_command("age tape -o worn --years 20 --invert") == CommandResult {}
    worn = bytes_of("worn")
    expect worn.size > fresh.size and worn.load_le32(40) == worn.size - 44
    expect read_tape(worn) == perfect

    expect run_command("age - -o open --years 20 --invert", input: wav.header(none) + fresh[44..])
      == CommandResult {}
    expect bytes_of("open") == wav.header(none) + worn[44..]

    expect run_command("age tape -o ruined --years 200") == CommandResult {}
    expect run_command("read ruined") == blank
  })
}

const intro = "pattern Intro\ntempo 100\nswing 50\nkick  X...x...\n"
const verse = "pattern Verse\ntempo 104\nswing 58\nkick  X..x\nsnare ..X.\n"
const outro = "pattern Outro\ntempo 96\nswing 50\ncrash X...\n"

test "a song outlives a reading of its worn tape, and can be recorded again" with scenarios {
  with_tool(() => {
    song = "{intro}\n{verse}\n{outro}"
    losses = "lost block 2\nrecovered 2 of 3, lost 1\n"
    write_file("song", song)
    expect run_command("record song -o tape") == CommandResult {}
    expect run_command("age tape -o worn --dropouts 60 --seed 8") == CommandResult {}
    expect run_command("read worn -o song") == CommandResult { exit_code: 1, stderr: losses + kept }

    expect run_command("record song -o again") == CommandResult {}
    expect run_command("read again --recording 1") == CommandResult { ..perfect, stdout: song }
    expect run_command("read worn --recording 1")
      == CommandResult { exit_code: 1, stdout: "{intro}\n{outro}", stderr: losses }
  })
}

test "each of age's options reaches the model, and overrides the years" with scenarios {
  with_tool(() => {
    fresh = recorded(beats)
    _ = run_command("age tape -o same --years 50 --wow 0 --hiss 0 --stretch 0")
    expect bytes_of("same") == fresh

    _ = run_command(
      "age tape -o worn --wow 1 --hiss 2 --stretch 3 --dropouts 400 --invert --seed 5"
    )
    faults = Wear { wow: 1.0, hiss: 2.0, stretch: 3.0, dropouts: 400.0, invert: true }
    expect bytes_of("worn")[44..].load_le16s(n => i16.wrap(n))
      == helpers.worn(fresh[44..].load_le16s(n => i16.wrap(n)), faults, seed: 5)
  })
}

test "age refuses bad options and bad tapes, and writes nothing" with scenarios {
  with_tool(() => {
    fresh = recorded(beats)
    for option in ["wow=51", "hiss=-1", "stretch=nan", "dropouts=inf", "years=201"] {
      expect run_command("age tape -o worn --{option}").exit_code == 2
    }

    expect run_command("age - -o worn", input: fresh[..9000]) == refused(cut_short)
    write_file("short", fresh[..9000])
    expect run_command("age short -o worn") == refused(cut_short)
    expect run_command("age tape -o tape") == refused("the output would overwrite the input")
    expect read_file_bytes("worn") is none and bytes_of("tape") == fresh
  })
}

test "whatever fails, age and read leave the old file or the whole new one" with scenarios {
  with_tool(() => {
    _ = recorded(only([1]))
    check_all_or_nothing(each("age tape -o beats --years 5", "read tape -o beats"))
  })
}

fn file_names() -> List<Text> { main_host().edit_disk(disk => disk.files.keys()) }

test "Ctrl-C leaves no part of the output behind" with scenarios {
  with_tool(() => {
    fresh = recorded(beats)
    before = file_names()
    command = start_command("age - -o worn")
    command.type_bytes(fresh[..9000])
    expect becomes_true(1s, () => file_names() != before)

    command.signal(:int)
    expect command.wait_for_exit(1s) == 130
    expect file_names() == before and command.stderr() == ""
  })
}

test "survey charts every fault" with scenarios {
  with_tool(() => {
    result = run_command("survey --blocks 2")
    expect result.exit_code == 0 and result.stdout.starts_with("Blocks recovered, out of 2\n")
    expect result.stdout.lines().count(line => line.contains(":")) == 5 + 1
    expect result.stdout.ends_with("passed off as patterns: 0\n")
    expect run_command("survey --blocks 0").exit_code == 2
  })
}

// This is long enough to be read on several cores, when it's in a file.
fn long_tape() -> List<u8> { recorded(List.filled(15, beats).join("\n")) }

test "a file is read just as a pipe is, though it's damaged or cut short" with scenarios {
  with_tool(() => {
    var tape = long_tape()
    tape[start_of(21) + 9000..start_of(23)].fill(0)
    tape.truncate(each(tape.size, start_of(44) + 1))
    write_file("tape", tape)
    piped = read_tape(tape)
    expect piped.stderr.contains("lost blocks 21 to 22\n") and piped.exit_code == 1
    expect run_command("read tape") == piped
    expect run_command("read tape -o found") == CommandResult { ..piped, stdout: "" }
    expect read_file("found") == piped.stdout
    expect run_command("read tape -o no/found") == run_command("read - -o no/found", input: tape)

    tape[44..].fill(0)
    write_file("tape", tape)
    expect run_command("read tape -o found") == read_tape(tape)
    expect read_file("found") == piped.stdout
  })
}

test "a file whose halves are swapped is read in order on several cores" with scenarios {
  with_tool(() => {
    tape = long_tape()
    write_file("tape", tape[..44] + tape[start_of(23)..] + tape[44..start_of(23)])
    expect run_command("read tape") == read_tape(tape)
  })
}

test "a file is read to its end on several cores, whatever its header says" with scenarios {
  with_tool(() => {
    tape = long_tape()
    write_file("tape", with_sizes(tape, 36, each(0, 2, tape.load_le32(40) / 2)))
    expect run_command("read tape") == read_tape(tape)
  })
}

test "from a pipe, patterns come back before the tape ends, and losses only then" with scenarios {
  with_tool(() => {
    tape = recorded(List.filled(2, beats).join("\n"))
    command = start_command("read -")
    command.type_bytes(wav.header(none) + [1, 3, 2, 5].flat_map(number => block_of(tape, number)))
    command.type_bytes(List.filled(2 * 13 * wav.sample_rate, u8(0)))
    expect becomes_true(1s, () => command.stdout() == beats)
    expect command.stderr() == ""

    command.close_input()
    expect command.wait_for_exit(1s) == 1
    expect command.stdout() == "{beats}\n{only([2])}"
    expect command.stderr() == "lost block 4\nlost block 6\nrecovered 4 of 6, lost 2\n"
  })
}

test "whatever fails, a read on several cores leaves the old file or the whole new one"
    with scenarios {
  with_tool(() => {
    write_file("tape", wav.header(none) + recorded(List.filled(7, beats).join("\n"))[44..])
    check_all_or_nothing("read tape -o beats")
  })
}

// This has a group of 16 patterns, and a group of 2.
const song_bytes: [u8] = embed "../examples/song.txt"

fn song_text() -> Text { song_bytes.utf8() else panic("it's ASCII") }

fn with_spares(patterns: Str, spares: Int) -> List<u8> {
  expect run_command("record - -o tape --spares {spares}", input: patterns) == CommandResult {}
  bytes_of("tape")
}

test "each spare makes a tape a block longer, and none leave it as it was" with scenarios {
  with_tool(() => {
    tape = with_spares(song_text(), 2)
    expect tape.size == 566_804 and tape.load_le32(40) == tape.size - 44
    expect with_spares(song_text(), 0) == recorded(song_text())
  })
}

test "record refuses a number of spares that isn't 0 to 8" with scenarios {
  with_tool(() => {
    result = run_command("record beats -o tape --spares={each("9", "-1", "two")}")
    expect result.exit_code == 2 and result.stdout == "" and result.stderr.contains("--spares")
    expect read_file_bytes("tape") is none
  })
}

test "a spare alone shows that its recording was there, and saves nothing" with scenarios {
  with_tool(() => {
    lone = copy block_of(with_spares(beats, 1), 4)
    expect run_command("read - -o {each("beats", "new")}", input: tape_with(lone))
      == CommandResult { exit_code: 1, stderr: "lost blocks 1 to 3\nrecovered 0 of 3, lost 3\n" }
    expect read_file("beats") == beats and read_file("new") is none

    expect run_command("read - --recording 2", input: tape_with(lone + recorded(only([1]))[44..]))
      == CommandResult {
        stdout: only([1]),
        stderr: "also on this tape: recording 1, saved with 3 patterns\nrecovered 1 of 1, lost 0\n",
      }
  })
}

fn weakest(margin: Str) -> Text { "the weakest group could lose {margin}\n" }

test "from a pipe, the patterns after a gap wait only until it can be rebuilt" with scenarios {
  with_tool(() => {
    tape = with_spares(beats, 1)
    silence = List.filled(2 * 13 * wav.sample_rate, u8(0))
    command = start_command("read -")
    command.type_bytes(wav.header(none) + block_of(tape, 1) + block_of(tape, 3) + silence)
    expect becomes_true(1s, () => command.stdout() == only([1]))

    command.type_bytes(block_of(tape, 4) + silence)
    expect becomes_true(1s, () => command.stdout() == beats)
    expect command.stderr() == ""

    command.close_input()
    expect command.wait_for_exit(1s) == 0
    expect command.stderr()
      == "rebuilt block 2\n{weakest("0 more blocks")}recovered 3 of 3, lost 0\n"
  })
}

const whole_song = "recovered 18 of 18, lost 0\n"

test "spares bring a song back from dropouts, until a group has too few" with scenarios {
  with_tool(() => {
    song = song_text()
    _ = with_spares(song, 2)
    expect run_command("read tape")
      == CommandResult { stdout: song, stderr: weakest("2 more blocks") + whole_song }

    expect run_command("age tape -o worn --dropouts 40 --seed 606") == CommandResult {}
    report = "rebuilt block 8\nrebuilt block 14\nrebuilt blocks 17 to 18\n"
      + weakest("0 more blocks")
      + whole_song
    expect run_command("read worn") == CommandResult { stdout: song, stderr: report }
    expect run_command("read worn -o beats") == CommandResult { stderr: report }
    expect read_file("beats") == song

    expect run_command("age tape -o worse --dropouts 40 --seed 818") == CommandResult {}
    losses = "lost block 10\nlost block 14\nrebuilt block 17\nrecovered 16 of 18, lost 2\n"
    rest =
      song.split_text("\n\n").filter(text => not (text.contains("Bridge") or text.contains("Solo")))
    expect run_command("read worse")
      == CommandResult { exit_code: 1, stdout: rest.join("\n\n"), stderr: losses }
    expect run_command("read worse -o beats")
      == CommandResult { exit_code: 1, stderr: losses + kept }
    expect read_file("beats") == song
  })
}

// The tape's blocks and spares, counted from 1 as they lie, in this order.
fn sound_at(tape: [u8], places: [Int]) -> List<u8> { places.flat_map(at => block_of(tape, at)) }

test "rebuilt neighbours are joined across groups, and come before other recordings"
    with scenarios {
  with_tool(() => {
    tape = with_spares(song_text(), 2)
    places = List.filled_by(22, i => i + 1).filter(at => at != 16 and at != 19)
    write_file("spliced", tape_with(sound_at(tape, places) + recorded(beats)[44..]))
    expect run_command("read spliced") == CommandResult {
      exit_code: 1,
      stdout: song_text(),
      stderr: "rebuilt blocks 16 to 17\n{weakest("1 more block")}"
        + "also on this tape: recording 2, saved with 3 patterns\n{whole_song}",
    }
  })
}

test "a spare counts once, wherever it lies and whichever copy it's from" with scenarios {
  with_tool(() => {
    (few, many) = (with_spares(beats, 1), with_spares(beats, 8))
    expect read_tape(tape_with(sound_at(few, [4, 4]) + sound_at(many, [4, 1]))) == CommandResult {
      exit_code: 1,
      stdout: only([1]),
      stderr: "lost blocks 2 to 3\nrecovered 1 of 3, lost 2\n",
    }

    spares = sound_at(many, [11, 6]) + sound_at(few, [4])
    expect read_tape(tape_with(spares)) == CommandResult {
      stdout: beats,
      stderr: "rebuilt blocks 1 to 3\n{weakest("0 more blocks")}{perfect.stderr}",
    }

    // Block 2 is rebuilt before its own copy comes.
    expect read_tape(tape_with(spares + spares + sound_at(few, [2]))) == CommandResult {
      stdout: beats,
      stderr: "rebuilt block 1\nrebuilt block 3\n{weakest("1 more block")}{perfect.stderr}",
    }
  })
}

test "another recording's spares rebuild nothing, and give no margin" with scenarios {
  with_tool(() => {
    theirs = sound_at(with_spares(beats.replace("tempo 90", "tempo 91"), 2), [4, 5])
    other = "also on this tape: recording 2, saved with 3 patterns\n"
    expect read_tape(tape_with(sound_at(recorded(beats), [1, 3]) + theirs)) == CommandResult {
      exit_code: 1,
      stdout: only([1, 3]),
      stderr: "lost block 2\n{other}recovered 2 of 3, lost 1\n",
    }

    expect read_tape(tape_with(recorded(beats)[44..] + theirs))
      == CommandResult { exit_code: 1, stdout: beats, stderr: other + perfect.stderr }
  })
}

test "survey says how many spares its tapes have, and takes 0 to 8" with scenarios {
  with_tool(() => {
    (spares, words) = each((0, ""), (1, ", with 1 spare a group"), (4, ", with 4 spares a group"))
    result = run_command("survey --blocks 1 --spares {spares}")
    expect result.exit_code == 0
      and result.stdout.starts_with("Blocks recovered, out of 1{words}\n")
    expect result.stdout.ends_with("passed off as patterns: 0\n")
    expect run_command("survey --spares 9").exit_code == 2
  })
}

test "a file with spares is rebuilt on several cores just as a pipe is" with scenarios {
  with_tool(() => {
    patterns = List.filled(15, beats).join("\n")
    var tape = with_spares(patterns, 2)
    tape[start_of(21) + 9000..start_of(23)].fill(0)
    write_file("tape", tape)
    expect run_command("read tape") == read_tape(tape)
    expect run_command("read tape") == CommandResult {
      stdout: patterns,
      stderr: "rebuilt blocks 19 to 20\n{weakest("0 more blocks")}recovered 45 of 45, lost 0\n",
    }
  })
}

test "refresh records a worn song afresh, or as much of it as comes back" with scenarios {
  with_tool(() => {
    song = "{intro}\n{verse}\n{outro}"
    write_file("fresh", "Last year's tape\n")
    _ = with_spares(song, 1)
    expect run_command("age tape -o worn --dropouts 60 --seed 32") == CommandResult {}
    expect run_command("refresh worn -o fresh --spares 4")
      == CommandResult { stderr: "rebuilt block 2\n{weakest("0 more blocks")}{perfect.stderr}" }
    expect run_command("read fresh")
      == CommandResult { stdout: song, stderr: weakest("4 more blocks") + perfect.stderr }

    expect run_command("age tape -o worse --dropouts 60 --seed 8") == CommandResult {}
    expect run_command("refresh worse -o rescued --spares 0")
      == CommandResult { exit_code: 1, stderr: "lost block 2\nrecovered 2 of 3, lost 1\n" }
    expect run_command("read rescued")
      == CommandResult { stdout: "{intro}\n{outro}", stderr: "recovered 2 of 2, lost 0\n" }

    expect bytes_of("fresh").size == 192_404 and bytes_of("fresh") == with_spares(song, 4)
    expect bytes_of("rescued").size == 67_604
    expect bytes_of("rescued") == recorded("{intro}\n{outro}")
  })
}

test "refresh needs -o and 0 to 8 spares, and writes nothing without them" with scenarios {
  (options, named) = each(
    ("-o other", "--spares"),
    ("--spares 4", "--out"),
    ("-o other --spares 9", "--spares"),
    ("-o other --spares=-1", "--spares"),
    ("-o other --spares 4 --recording 0", "--recording"),
    ("-o other --spares 4 --recording 100", "--recording"),
  )

  with_tool(() => {
    _ = recorded(beats)
    result = run_command("refresh tape {options}")
    expect result.exit_code == 2 and result.stdout == "" and result.stderr.contains(named)
    expect read_file_bytes("other") is none
  })
}

test "refresh refuses what read does, and never writes over the worn tape" with scenarios {
  with_tool(() => {
    tape = recorded(beats)
    files = each("tape -o ./tape", "beats -o tape", "missing -o tape", "tape -o no/fresh")
    result = run_command("refresh {files} --spares 4")
    expect result.exit_code == 2 and result == run_command("read {files}")
    expect bytes_of("tape") == tape
  })
}

test "however a tape is spliced, refresh reports as read does, and saves what record would" (
  pieces: List<Piece>,
  choice: Nth?,
  spares: spare.Count,
  old_file: OldFile,
) with scenarios {
  set_time_limit(120s)
  with_tool(() => {
    write_file("worn", spliced(pieces))
    if old_file != :missing {
      write_file("out", if old_file == :filled { "\n" } else { "" })
    }

    (before, names) = (read_file_bytes("out"), file_names())
    option = if choice is some(nth) { " --recording {nth}" } else { "" }
    result = run_command("refresh worn -o out --spares {spares}{option}")

    printed = model_reading(pieces, choice)
    has_patterns = not printed.stdout.is_empty()
    is_kept = has_patterns and printed.exit_code == 1 and old_file == :filled
    if has_patterns and not is_kept {
      expect bytes_of("out") == with_spares(printed.stdout, spares)
    } else {
      expect read_file_bytes("out") == before and file_names() == names
    }

    expect result == CommandResult {
      exit_code: printed.exit_code,
      stderr: if is_kept { printed.stderr + kept } else { printed.stderr },
    }
  })
}

test "a refresh that loses a pattern keeps last year's tape, which still has it" with scenarios {
  with_tool(() => {
    last_year = with_spares(beats, 4)
    write_file("worn", tape_with(sound_at(last_year, [1, 3])))
    expect run_command("refresh worn -o tape --spares 4")
      == CommandResult { exit_code: 1, stderr: "lost block 2\nrecovered 2 of 3, lost 1\n{kept}" }
    expect bytes_of("tape") == last_year
  })
}

test "refresh writes no tape if only a spare comes back, even to standard output" with scenarios {
  with_tool(() => {
    lone = tape_with(block_of(with_spares(beats, 1), 4))
    expect run_command("refresh - -o {each("new", "-")} --spares 1", input: lone) == read_tape(lone)
    expect read_file_bytes("new") is none
  })
}

test "refresh takes a file on several cores as it does a pipe, whatever is left of it"
    with scenarios {
  with_tool(() => {
    var tape = with_spares(List.filled(15, beats).join("\n"), 2)
    tape[start_of(21) + 9000..start_of(each(23, 24))].fill(0)
    tape.truncate(each(tape.size, start_of(44) + 1))
    write_file("worn", tape)
    printed = read_tape(tape)
    expect run_command("refresh {each("worn", "-")} -o fresh --spares 3", input: tape)
      == CommandResult { ..printed, stdout: "" }
    expect bytes_of("fresh") == with_spares(printed.stdout, 3)
  })
}

test "whatever fails, refresh leaves last year's tape or the whole fresh one" with scenarios {
  with_tool(() => {
    _ = recorded(only([1]))
    check_all_or_nothing("refresh tape -o beats --spares 1")
  })
}

test "whatever fails, refresh exits with 0 only if the fresh tape has every pattern"
    with scenarios {
  with_tool(() => {
    (tape, fresh) = (with_spares(only([1, 2]), 1), recorded(only([1, 2])))
    is_whole = each(true, false)
    write_file("worn", tape_with(sound_at(tape, if is_whole { [1, 3] } else { [1, 1] })))
    var exit_code = 0
    simulate(() => {
      exit_code = run_command("refresh worn -o beats --spares 0").exit_code
    })

    if exit_code == 0 { expect bytes_of("beats") == fresh }
    if not is_whole { expect read_file("beats") == beats }
  })
}

test "a partial refresh keeps a whole tape that was saved while it listened" with scenarios {
  with_tool(() => {
    tape = recorded(beats)
    partial = start_command("refresh - -o fresh --spares 0")
    before = file_names()
    partial.type_bytes(wav.header(none) + block_of(tape, 1))
    expect becomes_true(1s, () => file_names() != before)
    expect run_command("refresh tape -o fresh --spares 0").exit_code == 0

    partial.close_input()
    expect partial.wait_for_exit(1s) == 1
    expect bytes_of("fresh") == tape and partial.stderr().ends_with(kept)
  })
}
