// An output that can be written while other cores are at work, as `io.save_or_print`'s can't.
import cores
import file_changes { Writer }
import io
import sockets
import tasks

// A file is written quickest in pieces of this size, each of which starts at a multiple of it.
const piece_bytes = 256 * 1024

// What's meant for a named pipe or a device is held until the cores pause.
type Place = file(Writer) | stdout | held(List<u8>)

pub type Output { place: Place, room_in_piece: Size = piece_bytes }

// Saves or prints as `io.save_or_print` does. Now and then, `fill` has to call `Output.pass_on`
// with the function that it's given. A signal to stop ends the program, but leaves no part of a
// file.
pub inline fn save_or_print<E>(
  out: Path?,
  fill: fn(edit Output, fn([u8]) fails io.Error) fails E | io.Error,
) {
  if out is some(path) {
    var has_begun = false
    clean_up_at_signal(() => file_changes.save_by_writer(path, (edit writer) => {
      has_begun = true
      var output = Output { place: :file(writer.take()) }
      fill(edit output, _ => {})
      :file(used) = take output.place else panic("an output keeps its place")
      writer = used
    })) catch io.Error(error) {
      // A stream is refused in one of these ways. A file mustn't get a second try below, where
      // `would_replace` would take it for one.
      if has_begun or error.reason is not (:not_file | :invalid | :denied) { fail error }
    }

    if has_begun { return }
  }

  // If a file was refused, this reports why.
  io.save_or_print(out, add => {
    var output = Output { place: if out is none { :stdout } else { :held([]) } }
    fill(edit output, add)
    output.pass_on(add)
  })
}

// A signal would end the program at once, and leave the unfinished file behind. So it cancels the
// save instead, which removes that file, and ends the program afterward.
inline fn clean_up_at_signal<E>(save: fn() fails E | io.Error) {
  (_, received) = sockets.until_signal([:int, :term, :hup], 5s, () => {
    save() catch io.Error(error) {
      if not tasks.is_canceled() { fail error }
    }
  })

  if received is some(signal) {
    Signals.exit_with_signal(signal)
    tasks.quit(signal.exit_code())
  }
}

// Files are read and written with no waits, so a signal is noticed only here.
fn stop_if_canceled() {
  if not tasks.yield_now() { fail io.Error { path: "the output", reason: :canceled } }
}

pub fn Output.write(edit self, bytes: [u8]) {
  match edit @place {
    :stdout => Stdout.write(bytes)
    :held(held) => held.extend(bytes)
    :file(writer) => {
      var at = 0
      while bytes.size - at >= @room_in_piece {
        writer.add(bytes[at..][..@room_in_piece])
        writer.flush()
        (at, @room_in_piece) = (at + @room_in_piece, piece_bytes)
      }

      writer.add(bytes[at..])
      @room_in_piece -= bytes.size - at
    }
  }
}

pub fn Output.pass_on(edit self, add: fn([u8]) fails io.Error) {
  match edit @place {
    :file(_) => stop_if_canceled()
    :stdout => add([])  // This fails if any output has been lost.
    :held(held) => {
      add(held)
      held.clear()
    }
  }
}

// Passes on what's held in memory. A file and standard output limit their own buffers.
pub fn Output.spill(edit self, add: fn([u8]) fails io.Error) {
  if @is_held() { @pass_on(add) }
}

// Empties the buffers, so that they don't grow. `pass_on` reports any printing that was lost.
pub fn Output.flush(edit self) {
  match edit @place {
    :file(writer) => writer.flush()
    :stdout => _ = Stdout.flush()
    :held(_) => {}
  }
}

// Whether all that's written stays in memory until `pass_on`, which `fold` can't call.
pub fn Output.is_held(self) -> Bool { @place is :held(_) }

// Whether this, the output for `out`, would now replace a file that has anything in it. A stream
// replaces nothing, even if it's been redirected to a file.
pub fn Output.would_replace(self, out: Path?) -> Bool {
  @place is :file(_) and out is some(path) and io.stat(path) is some(found) and found.size > 0
}

type Progress<S> { state: S, output: Output }
type Jobs { next: Size, end: Size }

fn Jobs.take_next(edit self) -> Size? {
  if @next == @end { return none }
  @next += 1
  @next - 1
}

// Runs `work` on each number below `count`, on all cores, and then `write` on each in order. The
// memory that it takes doesn't depend on the count.
pub inline fn Output.fold<S: Copy + Owned, E: Copy>(
  edit self,
  count: Size,
  edit state: S,
  work: concurrent fn(Size) fails E | io.Error,
  write: concurrent fn(edit S, Size, edit Output) fails E | io.Error,
) {
  require not @is_held()

  (done, _) = cores.fold_stream(
    Jobs { next: 0, end: count },
    Jobs.take_next,
    :in_order,
    Progress { state, output: replace(edit self, Output { place: :held([]) }) },
    (take job) => {
      stop_if_canceled()
      work(job)
      job
    },
    (edit so_far, take job) => {
      write(edit so_far.state, job, edit so_far.output)
      so_far.output.flush()
    },
  )

  (state, self) = (done.state, take done.output)
}
