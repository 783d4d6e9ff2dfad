import random
import ./block { Block }
import ./pattern { Pattern }

pub fn some_patterns(count: Size, seed: Int = 1) -> List<Pattern> {
  var rng = random.new(seed)
  List.filled_by(count, _ => pattern.made_up(edit rng))
}

pub fn some_blocks(count: Size, seed: Int = 1) -> List<Block> {
  block.numbered(some_patterns(count, seed))
}
