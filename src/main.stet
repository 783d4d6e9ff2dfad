// The command line. Only this module opens files.
import cli
import io
import system
import ./block
import ./notation
import ./recorder
import ./wav

// Keeps a drum machine's patterns on a simulated cassette.
type Command =
  | record(patterns: cli.FileOrDash, Record)  // record a file of patterns as a tape

data Record {
  out: cli.FileOrDash,  // the WAV file to write, or - for standard output
}

Command is cli.Cli
Record is cli.Cli { out as "-o --out TAPE" }

// Something is wrong with what the user asked for, so the command can't run.
type Refusal { message: Text }

fn refuse_to_overwrite(input: Path?, out: Path?) {
  if input is some(from) and out is some(to) and io.is_same_file(from, to) {
    fail Refusal { message: "the output would overwrite the input" }
  }
}

fn record(input: Path?, out: Path?) {
  refuse_to_overwrite(input, out)
  text = io.reader_or_stdin(input).read_all()
  patterns = notation.parse(text) catch e {
    fail Refusal { message: "line {e.line_number}: {e.problem.message}" }
  }

  count = block.Number.of(patterns.size) else fail Refusal {
    message: "a tape holds 1 to 65,535 patterns, not {patterns.size.with_commas()}",
  }

  io.save_or_print(out, add => {
    add(wav.header(recorder.sample_count(count)))
    var bytes = List<u8>()
    recorder.record(block.numbered(patterns), samples => {
      wav.encode_samples(samples, edit bytes)
      add(bytes)
    })
  })
}

// Returns the exit code.
fn run(command: Command) -> u8 {
  match command {
    :record(patterns, options) => record(patterns.path(), options.out.path())
  }

  0
}

fn main() -> u8 {
  command = cli.read<Command>("cassette") catch e { return cli.report(e) }
  run(command) catch e {
    message = match e {
      Refusal(refusal) => refusal.message
      io.Error(error) => "{error}"
    }

    io.report(2, "cassette: {system.unquoted_line(message)}")
  }
}
