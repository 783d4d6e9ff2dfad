// The command line. Only this module, wav and output touch files.
import cli
import cores
import file_changes
import io
import system
import ./block
import ./notation
import ./output { Output }
import ./packet { Packet }
import ./pattern { Pattern }
import ./reader { Reader }
import ./recorder
import ./sections { Joiner, Shelf }
import ./spare
import ./survey
import ./tally { Choice, Gap, Tally }
import ./wav
import ./wear { Ager, Wear }

// Keeps a drum machine's patterns on a simulated cassette.
type Command =
  | record(patterns: cli.FileOrDash, Record)  // record a file of patterns as a tape
  | age(tape: cli.FileOrDash, Age)  // make a worn copy of a tape
  | read(tape: cli.FileOrDash, Read)  // print a tape's patterns, and report any that are lost
  | refresh(tape: cli.FileOrDash, Refresh)  // read a worn tape, and record its patterns afresh
  | survey(Survey)  // show how much wear a tape can survive

data Record {
  out: cli.FileOrDash,      // the WAV file to write
  spares: spare.Count = 0,  // how many spare blocks follow each group of 16 patterns
}

data Age {
  out: cli.FileOrDash,  // the WAV file to write
  years: wear.Years = 0.0,  // time in a drawer, which sets the next three unless they're given
  wow: wear.Wow?,  // how far the speed swings (0.25 a year)
  hiss: wear.Hiss?,  // the noise's level against the recording's (1 a year)
  stretch: wear.Stretch?,  // how much longer the tape gets (0.5 a year)
  dropouts: wear.Dropouts = 0.0,  // brief losses of signal, a minute
  invert: Bool,  // reverse the polarity
  seed: Int = 1,  // the same seed gives the same wear
}

data Read {
  out: cli.FileOrDash?,  // save the patterns here instead of printing them
  recording: Choice?,    // which of the tape's recordings to read, if not the first
}

data Refresh {
  out: cli.FileOrDash,  // the WAV file to write
  spares: spare.Count,  // how many spare blocks follow each group of 16 patterns
  recording: Choice?,   // which of the tape's recordings to copy, if not the first
}

data Survey {
  blocks: block.Number = 200,  // how many made-up patterns to record
  spares: spare.Count = 0,     // how many spare blocks follow each group of 16 patterns
  seed: Int = 1,               // the same seed gives the same patterns and wear
}

Command is cli.Cli
Record is cli.Cli { out as "-o --out TAPE", spares as "--spares N" }

Age is cli.Cli {
  out as "-o --out WORN",
  wow as "--wow PERCENT",
  hiss as "--hiss PERCENT",
  stretch as "--stretch PERCENT"
}

Read is cli.Cli { out as "-o --out PATTERNS", recording as "--recording N" }

Refresh is cli.Cli {
  out as "-o --out FRESH", spares as "--spares N", recording as "--recording N"
}

Survey is cli.Cli { spares as "--spares N" }

// Every output goes through `save_or_print`, and only after it's been told apart from the input.
claim before output.save_or_print(out, _) {
  any refuse_to_overwrite(_, checked) returned _ { checked == out }
}

// That input is the one that's opened.
claim before wav.open(input) {
  any refuse_to_overwrite(checked, _) returned _ { checked == input }
}

claim before io.reader_or_stdin(input) {
  any refuse_to_overwrite(checked, _) returned _ { checked == input }
}

claim never uses files except [
  files.read,
  output.save_or_print,
  file_changes.Writer.add,
  file_changes.Writer.flush,
]

// Something is wrong with what the user asked for, so the command can't run.
type Refusal { message: Text }

const standard_input: Path = "/dev/stdin"
const standard_output: Path = "/dev/stdout"

// A terminal or a socket is often both the input and the output, and has nothing to overwrite.
fn is_two_way(path: Path) -> Bool { io.stat(path)?.kind is some(:char_device | :socket) }

// The shell may have redirected a standard stream to the file, so those are compared too.
fn refuse_to_overwrite(input: Path?, out: Path?) {
  claim if succeeds {
    io.is_same_file(input else standard_input, out else standard_output) returned false
      or is_two_way(input else standard_input) returned true
  }

  (from, to) = (input else standard_input, out else standard_output)
  if io.is_same_file(from, to) and not is_two_way(from) {
    fail Refusal { message: "the output would overwrite the input" }
  }
}

fn read_patterns(take input: io.Reader) -> List<Pattern> {
  var parser = notation.Parser()
  input.each_line(line => parser.add_line(line))
  parser.finish()
}

fn write_tape(
  patterns: [Pattern],
  spares: spare.Count,
  edit tape: Output,
  add: fn([u8]) fails io.Error,
) {
  require 1 <= patterns.size <= block.max_count
  claim if succeeds { recorder.record(patterns, spares) returned _ }
  claim recorder.record.calls.size <= 1

  tape.write(wav.header(recorder.sample_count(patterns.size, spares)))
  recorder.record(patterns, spares, sound => {
    tape.write(sound)
    tape.pass_on(add)
  })
}

fn record(input: Path?, out: Path?, spares: spare.Count) {
  refuse_to_overwrite(input, out)
  patterns = read_patterns(io.reader_or_stdin(input)) catch notation.Mistake(e) {
    fail Refusal { message: "line {e.line_number}: {e.problem.message}" }
  }

  if block.Number.of(patterns.size) is none {
    fail Refusal { message: "a tape holds 1 to 65,535 patterns, not {patterns.size.with_commas()}" }
  }

  output.save_or_print(out, (edit tape, add) => write_tape(patterns, spares, edit tape, add))
}

fn Age.faults(self) -> Wear {
  by_age = wear.after_years(@years)
  Wear {
    wow: @wow else by_age.wow,
    hiss: @hiss else by_age.hiss,
    stretch: @stretch else by_age.stretch,
    dropouts: @dropouts,
    invert: @invert,
  }
}

const cut_short = "the file ends before its header says that it should"
const goes_on = "the file goes on after its header says that it should end"

// With fewer, the cores wait for each other too often. More only take more memory.
const runs_per_batch = 16

// What's worn is passed on after this much of a file.
const part_samples = 1 << 20

fn age(input: Path?, out: Path?, faults: Wear, seed: Int) {
  refuse_to_overwrite(input, out)
  var tape = wav.open(input)
  output.save_or_print(out, (edit worn, add) => {
    var ager = Ager(faults, seed, runs: runs_per_batch)
    worn.write(wav.header(tape.sample_count.map(count => ager.faults.worn_size(count))))
    is_whole = if tape.stored(limit: tape.sample_count) is some(stored) {
      // A file is read straight to where it's needed.
      for from in 0..stored.sample_count by part_samples {
        ager.feed_until(
          min(from + part_samples, stored.sample_count),
          (at, edit room) => stored.load(at, edit room),
          sound => worn.write(sound),
        )
        worn.pass_on(add)
      }

      stored.is_whole
    } else {
      tape.play(limit: tape.sample_count, fresh => {
        ager.feed(fresh, sound => worn.write(sound))
        worn.pass_on(add)
      })
    }

    if not is_whole { fail Refusal { message: cut_short } }
    if tape.goes_on() { fail Refusal { message: goes_on } }
    ager.finish(sound => worn.write(sound))
  })
}

// Why a reading wasn't saved.
type Unsaved = no_patterns | kept_old_file

fn blocks_in(gap: Gap) -> Text {
  if gap.first == gap.last { "block {gap.first}" } else { "blocks {gap.first} to {gap.last}" }
}

fn report_lost(gap: Gap?) {
  if gap is some(lost) { io.print_error("lost {blocks_in(lost)}") }
}

fn report_spares(tally: Tally) {
  var reported = 0
  while tally.rebuilt_after(reported) is some(rebuilt) {
    io.print_error("rebuilt {blocks_in(rebuilt)}")
    reported = rebuilt.last
  }

  if tally.margin() is some(margin) {
    io.print_error("the weakest group could lose {margin.with_noun("more block", "more blocks")}")
  }
}

// Prints each pattern whose turn has come, unless the tally collects them. A whole tape's may come
// at once, so `spill` is called after each.
fn give_back(edit tally: Tally, edit text: Output, spill: fn(edit Output) fails io.Error) {
  // A pattern is printed just when the tally gives its block, and the gap before it is reported.
  claim before notation.write(shown, _) {
    last Tally.next returned some(turn) and shown == turn.good.pattern
  }

  claim if succeeds {
    notation.write.calls.size
        == (if tally.is_collecting { 0 } else { tally.recovered - old tally.recovered })
      and last Tally.next returned none
  }

  claim after Tally.next(_) returned some(turn) { report_lost(turn.lost_before) called }

  while tally.next() is some(turn) {
    report_lost(turn.lost_before)
    if tally.is_collecting { continue }
    if tally.recovered > 1 { text.write("\n") }
    var page = [u8(0); notation.page_size]
    size = notation.write(turn.good.pattern, edit page)
    text.write(page[..size])
    spill(edit text)
  }
}

fn hear(good: Packet, edit tally: Tally, edit text: Output, spill: fn(edit Output) fails io.Error) {
  tally.admit(good)
  give_back(edit tally, edit text, spill)
}

// Returns false if the tape was cut short.
fn read_in_order(
  edit tape: wav.Source,
  edit tally: Tally,
  edit text: Output,
  add: fn([u8]) fails io.Error,
) -> Bool {
  var reader = Reader()
  is_whole = tape.play(limit: none, sound => {
    reader.feed(sound, good => hear(good, edit tally, edit text, (edit held) => held.spill(add)))
    text.flush()
    text.pass_on(add)
  })

  reader.flush(good => hear(good, edit tally, edit text, (edit held) => held.spill(add)))
  is_whole
}

type Progress { joiner: Joiner, tally: Tally }

fn read_on_cores(tape: wav.Stored, edit tally: Tally, edit text: Output) {
  cores.at_most(sections.max_cores)
  size = sections.best_size(tape.sample_count)
  var done = Progress { joiner: Joiner(), tally }
  with Shelf = sections.Slots(cores.count()) {
    text.fold(
      tape.sample_count.ceil_div(size),
      edit done,
      work: index => {
        section = sections.nth(index, size, tape.sample_count)
        ahead = sections.read_ahead(section, (at, edit sound) => tape.load(at, edit sound))
        Shelf.put(index, ahead)
      },
      write: (edit progress, index, edit output) => progress.joiner.join(
        Shelf.take_out(index),
        (at, edit sound) => tape.load(at, edit sound),
        good => hear(good, edit progress.tally, edit output, (edit _) => {}),
      ),
    )
  }

  if done.joiner.position != tape.sample_count { panic("the sections cover the tape") }
  tally = done.tally
}

fn give_back_all(
  edit tape: wav.Source,
  edit tally: Tally,
  edit text: Output,
  add: fn([u8]) fails io.Error,
) {
  is_whole = if tape.stored(limit: none) is some(stored)
      and stored.sample_count > sections.min_size
      and not text.is_held() {
    read_on_cores(stored, edit tally, edit text)
    stored.is_whole
  } else {
    read_in_order(edit tape, edit tally, edit text, add)
  }

  if not is_whole { io.print_error(cut_short) }
  tally.end()
  give_back(edit tally, edit text, (edit held) => held.spill(add))
}

// Failing leaves the old file as it was.
fn check_worth_saving(tally: Tally, unfinished: Output, out: Path?) {
  if tally.recovered == 0 { fail Unsaved.no_patterns }
  if not tally.is_perfect() and unfinished.would_replace(out) { fail Unsaved.kept_old_file }
}

fn save_patterns(edit tape: wav.Source, edit tally: Tally, out: Path?) {
  output.save_or_print(out, (edit text, add) => {
    // A reading that isn't perfect goes on to be saved only if there was nothing to replace.
    claim if succeeds {
      tally.is_perfect() or last Output.would_replace(_, out) returned false
    }

    give_back_all(edit tape, edit tally, edit text, add)

    // The old file is looked at last, as a tape can take hours.
    check_worth_saving(tally, text, out)
  })
}

// Every block has the count and the id of all the patterns, so recording waits for the tape's end.
fn save_fresh_tape(edit worn: wav.Source, edit tally: Tally, out: Path?, spares: spare.Count) {
  output.save_or_print(out, (edit fresh, add) => {
    // The tape that's saved is recorded once, from what came back, with the spares asked for.
    claim if succeeds {
      write_tape.calls.size == 1 and write_tape(tally.collected, spares) returned _
    }

    // After a perfect reading, it has every pattern of the chosen recording, as first saved.
    claim if succeeds and tally.is_perfect() {
      every saved: List<Pattern> {
        if tally.was_saved_as(saved) { tally.collected == saved }
      }
    }

    // After any other, it goes on to be saved only if there was nothing to replace by then.
    claim if succeeds and not tally.is_perfect() {
      last Output.would_replace(_, out) returned false
    }

    claim if succeeds and not tally.is_perfect() {
      after write_tape returned _ { Output.would_replace(_, out) returned false }
    }

    give_back_all(edit worn, edit tally, edit fresh, add)
    check_worth_saving(tally, fresh, out)
    write_tape(tally.collected, spares, edit fresh, add)

    // Recording takes a while, and a better tape may have been saved meanwhile.
    check_worth_saving(tally, fresh, out)
  })
}

fn report_other_recordings(tally: Tally) {
  for index, other in tally.recordings {
    if index + 1 == tally.wanted() { continue }
    patterns = other.count.with_noun("pattern", "patterns")
    io.print_error("also on this tape: recording {index + 1}, saved with {patterns}")
  }
}

// Ends a reading's report, and returns its exit code.
fn report(tally: Tally, unsaved: Unsaved?) -> u8 {
  if tally.recordings.is_empty() {
    io.print_error("no block could be read: the tape is blank, or all of its blocks are lost")
    return 1
  }

  report_lost(tally.lost_at_end())
  report_spares(tally)
  report_other_recordings(tally)
  count = tally.chosen()?.count else {
    io.print_error("no recording {tally.wanted()} on this tape")
    return 1
  }

  io.print_error("recovered {tally.recovered} of {count}, lost {count - tally.recovered}")
  if unsaved == :kept_old_file {
    io.print_error("kept the old file: give -o a new name to save this reading")
  }

  if tally.is_perfect() { 0 } else { 1 }
}

// Returns the exit code, which is 0 only if nothing was left behind.
fn read(input: Path?, out: Path?, choice: Choice?) -> u8 {
  claim if succeeds { result != 0 or last Tally.is_perfect returned true }

  refuse_to_overwrite(input, out)
  var tape = wav.open(input), tally = Tally(choice), unsaved: Unsaved? = none
  save_patterns(edit tape, edit tally, out) catch Unsaved(reason) { unsaved = reason }
  report(tally, unsaved)
}

// Returns the exit code that `read` would.
fn refresh(input: Path?, out: Path?, choice: Choice?, spares: spare.Count) -> u8 {
  claim if succeeds { result != 0 or last Tally.is_perfect returned true }

  refuse_to_overwrite(input, out)
  var worn = wav.open(input), tally = Tally(choice, is_collecting: true), unsaved: Unsaved? = none
  save_fresh_tape(edit worn, edit tally, out, spares) catch Unsaved(reason) { unsaved = reason }
  report(tally, unsaved)
}

// Returns the exit code.
fn run(command: Command) -> u8 {
  match command {
    :record(patterns, options) => record(patterns.path(), options.out.path(), options.spares)
    :age(tape, options) => age(tape.path(), options.out.path(), options.faults(), options.seed)
    :read(tape, options) => return read(tape.path(), options.out?.path(), options.recording)
    :refresh(tape, options) => {
      return refresh(tape.path(), options.out.path(), options.recording, options.spares)
    }
    :survey(options) => io.write_stdout(survey.report(options.blocks, options.spares, options.seed))
  }

  0
}

fn main() -> u8 {
  command = cli.read<Command>("cassette") catch e { return cli.report(e) }
  run(command) catch e {
    message = match e {
      Refusal(refusal) => refusal.message
      wav.Problem(problem) => problem.message
      io.Error(error) => "{error}"
    }

    io.report(2, "cassette: {system.unquoted_line(message)}")
  }
}
