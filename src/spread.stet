// Spreads jobs over the cores, and writes what comes of them to one output, in order.
import cores
import file_changes { Writer }
import io

// These are the outputs that any core can write to.
type Sink = file(Writer) | stdout

fn Sink.write(edit self, bytes: [u8]) {
  if edit self is :file(writer) { writer.add(bytes) } else { Stdout.write(bytes) }
}

type Progress<S> { state: S, sink: Sink }

// Saves or prints as `io.save_or_print` does. It runs `work` on each job, and passes the results in
// order to `add`, which returns the bytes to write. `finish` gets the last state, and may still
// fail.
pub inline fn save_or_print<J, R: Copy + Owned, S: Copy + Owned, E: Copy>(
  out: Path?,
  jobs: [J],
  edit state: S,
  work: concurrent fn(J) -> R fails E | io.Error,
  add: concurrent fn(edit S, take R) -> List<u8> fails E | io.Error,
  finish: fn(S) fails E | io.Error,
) {
  path = out else {
    io.with_stdout(_ => {
      _ = fold(jobs, edit state, :stdout, work, add)
      finish(state)
    })

    return
  }

  var has_begun = false
  file_changes.save_by_writer(path, (edit writer) => {
    has_begun = true
    :file(used) = fold(jobs, edit state, :file(writer.take()), work, add) else panic("it's a file")
    writer = used
    finish(state)
  }) catch io.Error(error) {
    if has_begun { fail error }

    // It may be a pipe or a device, which only this task can write to, between batches of work.
    io.save_or_print(path, write => {
      for batch in jobs.chunks(4 * cores.count()) {
        for result in take cores.map(batch, work) { write(add(edit state, result)) }
      }

      finish(state)
    })
  }
}

inline fn fold<J, R: Copy + Owned, S: Copy + Owned, E: Copy>(
  jobs: [J],
  edit state: S,
  take sink: Sink,
  work: concurrent fn(J) -> R fails E | io.Error,
  add: concurrent fn(edit S, take R) -> List<u8> fails E | io.Error,
) -> Sink {
  done = cores.fold(jobs, :in_order, Progress { state, sink }, work, (edit so_far, take result) => {
    so_far.sink.write(add(edit so_far.state, result))
  })

  state = done.state
  take done.sink
}
