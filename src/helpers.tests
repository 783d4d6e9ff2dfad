import random
import ./block { Block }
import ./packet { Packet }
import ./pattern { Pattern }
import ./reader { Reader }
import ./recorder
import ./spare
import ./wear { Ager, Wear }

pub fn some_patterns(count: Size, seed: Int = 1) -> List<Pattern> {
  var rng = random.new(seed)
  List.filled_by(count, _ => pattern.made_up(edit rng))
}

pub fn some_blocks(count: Size, seed: Int = 1) -> List<Block> {
  block.numbered(some_patterns(count, seed))
}

// The samples as a WAV file has them.
pub fn sound_of(samples: [i16]) -> List<u8> {
  var sound = List<u8>()
  sound.put_le16s(samples, sample => u16.wrap(sample))
  sound
}

pub fn samples_of(sound: [u8]) -> List<i16> { sound.load_le16s(n => i16.wrap(n)) }

pub fn tape_of(blocks: [Block], spares: spare.Count = 0) -> List<i16> {
  var tape = List<i16>()
  recorder.record(blocks.map(good => good.pattern), spares, sound => tape.append(samples_of(sound)))
  tape
}

pub fn packets_on(tape: [i16], piece_size: Size = 10_000) -> List<Packet> {
  var reader = Reader(), packets = List<Packet>()
  for piece in tape.chunks(piece_size) { reader.feed(sound_of(piece), good => packets.push(good)) }
  reader.flush(good => packets.push(good))
  packets
}

pub fn block_in(found: Packet) -> Block {
  :block(good) = found else panic("no spare was recorded")
  good
}

pub fn blocks_on(tape: [i16], piece_size: Size = 10_000) -> List<Block> {
  packets_on(tape, piece_size).map(block_in)
}

pub fn worn(
  tape: [i16],
  faults: Wear,
  seed: Int = 1,
  piece_size: Size = 10_000,
  runs: Size = 1,
) -> List<i16> {
  var ager = Ager(faults, seed, runs), sound = List<u8>()
  for piece in tape.chunks(piece_size) { ager.feed(sound_of(piece), more => sound.extend(more)) }
  ager.finish(more => sound.extend(more))
  samples_of(sound)
}

// All that a tape of these blocks has, in order.
pub fn packets_of(blocks: [Block], spares: spare.Count) -> List<Packet> {
  patterns = blocks.map(good => good.pattern)
  var packets = List<Packet>()
  for group, members in blocks.chunks(16).list() {
    packets += members.map(good => Packet.block(good))
    for index in 0..spares {
      packets.push(:spare(spare.made_for(patterns, blocks[0].recording, group, index)))
    }
  }

  packets
}
