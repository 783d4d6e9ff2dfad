// An output that can be written while other cores are at work, as `io.save_or_print`'s can't.
import cores
import file_changes { Writer }
import io

// A file is written quickest in pieces of this size, each of which starts at a multiple of it.
const piece_bytes = 256 * 1024

// What's meant for a named pipe or a device is held until the cores pause.
type Place = file(Writer) | stdout | held(List<u8>)

pub type Output { place: Place, room_in_piece: Size = piece_bytes }

// Saves or prints as `io.save_or_print` does. Now and then, `fill` has to call `Output.pass_on`
// with the function that it's given.
pub inline fn save_or_print<E>(
  out: Path?,
  fill: fn(edit Output, fn([u8]) fails io.Error) fails E | io.Error,
) {
  if out is some(path) {
    var has_begun = false
    file_changes.save_by_writer(path, (edit writer) => {
      has_begun = true
      var output = Output { place: :file(writer.take()) }
      fill(edit output, _ => {})
      :file(used) = take output.place else panic("an output keeps its place")
      writer = used
    }) catch io.Error(error) {
      if has_begun { fail error }
    }

    if has_begun { return }
  }

  // If a file couldn't be begun, this reports why.
  io.save_or_print(out, add => {
    var output = Output { place: if out is none { :stdout } else { :held([]) } }
    fill(edit output, add)
    output.pass_on(add)
  })
}

pub fn Output.write(edit self, bytes: [u8]) {
  match edit @place {
    :stdout => Stdout.write(bytes)
    :held(held) => held.extend(bytes)
    :file(writer) => {
      var at = 0
      while bytes.size - at >= @room_in_piece {
        writer.add(bytes[at..][..@room_in_piece])
        writer.flush()
        (at, @room_in_piece) = (at + @room_in_piece, piece_bytes)
      }

      writer.add(bytes[at..])
      @room_in_piece -= bytes.size - at
    }
  }
}

pub fn Output.pass_on(edit self, add: fn([u8]) fails io.Error) {
  match edit @place {
    :file(_) => {}
    :stdout => add([])  // This fails if any output has been lost.
    :held(held) => {
      add(held)
      held.clear()
    }
  }
}

type Progress<S> { state: S, output: Output }

// Runs `work` on each job, on all cores, and passes the results in order to `write`.
pub inline fn Output.fold<J, R: Copy + Owned, S: Copy + Owned, E: Copy>(
  edit self,
  add: fn([u8]) fails io.Error,
  jobs: [J],
  edit state: S,
  work: concurrent fn(J) -> R fails E | io.Error,
  write: concurrent fn(edit S, take R, edit Output) fails E | io.Error,
) {
  for batch in jobs.chunks(if @place is :held(_) { 16 } else { max(jobs.size, 1) }) {
    start = Progress { state, output: replace(edit self, Output { place: :held([]) }) }
    done = cores.fold(batch, :in_order, start, work, (edit so_far, take result) => {
      write(edit so_far.state, result, edit so_far.output)
    })

    (state, self) = (done.state, take done.output)
    @pass_on(add)
  }
}
