import random
import ./block { Block }
import ./pattern { Pattern }
import ./recorder

pub fn some_patterns(count: Size, seed: Int = 1) -> List<Pattern> {
  var rng = random.new(seed)
  List.filled_by(count, _ => pattern.made_up(edit rng))
}

pub fn some_blocks(count: Size, seed: Int = 1) -> List<Block> {
  block.numbered(some_patterns(count, seed))
}

pub fn tape_of(blocks: [Block]) -> List<i16> {
  var tape = List<i16>()
  recorder.record(blocks, samples => tape.extend(samples))
  tape
}
