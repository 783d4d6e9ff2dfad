import sockets { FakeSignals }
import system { FakeDisk }

with Fs, Disk, FileInfo, FileControl = FakeDisk.new(), Signals = FakeSignals.new()

test "a file is written in whole pieces, however its bytes come" {
  bytes = List.filled_by(3 * piece_bytes + 5, i => u8(i % 251))
  size = each(24_960, piece_bytes, 600_000)
  save_or_print("out", (edit output, _) => {
    output.write(bytes[..44])
    for part in bytes[44..].chunks(size) { output.write(part) }
  })

  expect io.read("out") == bytes
  expect Disk.write_at.calls.map(call => call.args.at) == List.filled_by(4, i => i * piece_bytes)
}
