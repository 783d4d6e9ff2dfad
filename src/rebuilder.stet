// Keeps one group's good blocks and spares, and rebuilds the other blocks as soon as it has enough.
//
// A spare waits in the slot of a block that's missing. So a group takes the same room however many
// spares it has, and it has enough just when its slots are full.
must only panic explicitly

import ./packet { Packet }
import ./parity { Equation, Position, Shard, Shards, group_size, max_spares }
import ./pattern { Pattern }
import ./spare

// A spare's index takes one byte, as a full tape has 65,536 slots.
type SmallIndex = u8 where it < max_spares
type Slot = empty | block(Shard) | spare(SmallIndex, Shard)

pub type Rebuilder { slots: [Slot; group_size] = [:empty; group_size] }

// Whether all that it holds, or has rebuilt, is true of a group with these shards.
pub spec fn Rebuilder.is_true_of(self, shards: Shards) -> Bool {
  opaque

  every at in 0..group_size { @slots[at].is_true_of(at, shards) }
}

spec fn Slot.is_true_of(self, at: Position, shards: Shards) -> Bool {
  match self {
    :empty => true
    :block(shard) => shard == shards[at]
    :spare(index, sum) => parity.from_spare(index, sum).is_true_of(shards)
  }
}

spec fn is_padded(shards: Shards, size: Size) -> Bool {
  every at in size..group_size { shards[at] == parity.blank }
}

pub fn Rebuilder.new() -> Rebuilder {
  claim every shards: Shards { result.is_true_of(shards) }

  Rebuilder {}
}

// Returns a pattern whose block it was given, or has rebuilt.
pub fn Rebuilder.pattern_at(self, at: Position) -> Pattern? {
  claim every shards: Shards {
    if result is not none and @is_true_of(shards) { result == spare.pattern_in(shards[at]) }
  }

  :block(shard) = @slots[at] else return none
  spare.pattern_in(shard)
}

// Takes one of the group's blocks or spares, which mustn't be a copy of one that it was given.
pub fn Rebuilder.add(edit self, found: Packet) {
  // A block always takes its own slot, and nothing else displaces a pattern.
  claim every at in 0..group_size {
    if found is :block(good) and at == spare.position_of(good.number) {
      @pattern_at(at) == good.pattern
    } else if (old self).pattern_at(at) is some(saved) {
      @pattern_at(at) == saved
    }
  }

  claim every shards: Shards {
    if (old self).is_true_of(shards) and found.is_true_of(shards) { @is_true_of(shards) }
  }

  if found is :block(own) {
    proof spare.shard_reads_back(own.pattern)
  }

  size = spare.size_of(found.group(), found.recording().count)
  waiting: Slot = match found {
    :block(good) =>
      replace(edit @slots[spare.position_of(good.number)], :block(spare.shard_of(good.pattern)))
    :spare(good) => :spare(u8(good.index), good.sum)
  }

  if waiting is :spare(_, _) and @first_empty(size) is some(at) { @slots[at] = waiting }
  if @first_empty(size) is none and @slots.any(slot => slot is :spare(_, _)) { @rebuild(size) }
}

fn Rebuilder.first_empty(self, size: Size) -> Position? {
  require size <= group_size
  claim if result is some(at) { @slots[at] is :empty }
  claim if result is none {
    every at in 0..size { @slots[at] is not :empty }
  }

  for at in 0..size {
    if @slots[at] is :empty { return at }
  }

  none
}

// Only a slot that's past the end of a smaller group is still empty.
fn Slot.equation(self, at: Position) -> Equation {
  match self {
    :empty => parity.from_block(at, parity.blank)
    :block(shard) => parity.from_block(at, shard)
    :spare(index, sum) => parity.from_spare(index, sum)
  }
}

// Puts a block in the place of each spare. If any of those isn't a pattern, something passed its
// check that shouldn't have, so the spares are just dropped.
fn Rebuilder.rebuild(edit self, size: Size) {
  require size <= group_size
  proved require every at in 0..size { @slots[at] is not :empty }
  claim every at in 0..group_size {
    (old @slots)[at] is :spare(_, _) or @slots[at] == (old @slots)[at]
  }

  claim every shards: Shards {
    if (old self).is_true_of(shards) and is_padded(shards, size) { @is_true_of(shards) }
  }

  var equations = [Slot.empty.equation(0); group_size]
  for at in 0..group_size { equations[at] = @slots[at].equation(at) }

  solved = parity.solve(equations)

  are_patterns = solved[..size].all(shard => spare.pattern_in(shard) is not none)
  for at in 0..size {
    if @slots[at] is :spare(_, _) {
      @slots[at] = if are_patterns { :block(solved[at]) } else { :empty }
    }
  }
}
