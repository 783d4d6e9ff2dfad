// The arithmetic of spares, which is a Reed-Solomon erasure code.
//
// Bytes are taken as the field GF(256), where adding is xor. A spare holds a weighted sum of its
// group's shards, so each good block or spare gives one equation, and 16 of those give the shards.
must only panic explicitly

part proofs/parity

pub const group_size = 16
pub const max_spares = 8
pub const shard_size = 52

pub type Position = Int where 0 <= it < group_size  // of a block in its group
pub type Index = Int where 0 <= it < max_spares     // of a spare in its group

// What one pattern, or one spare, adds to its group.
pub type Shard = [u8; shard_size]

// A smaller group is padded with blanks.
pub type Shards = [Shard; group_size]
pub const blank: Shard = [0; shard_size]

type Weights = [u8; group_size]

// The field's polynomial is x^8 + x^4 + x^3 + x^2 + 1.
inline fn doubled(a: u8) -> u8 { (a <<% 1) ^ ((a >> 7) * 0x1d) }

inline fn times(a: u8, b: u8) -> u8 {
  var product = u8(0)
  for bit in reverse 0..8 { product = doubled(product) ^ (((a >> bit) & 1) * b) }
  product
}

fn inverse(a: u8) -> u8? {
  claim if result is some(b) { times(b, a) == 1 }

  for b in 1..256 {
    if times(u8(b), a) == 1 { return u8(b) }
  }

  none
}

// This is a Cauchy matrix, so every square part of it can be inverted, and any spare can stand in
// for any block. Tapes depend on it, so it can never change.
const spare_weights: [Weights; max_spares] = cauchy_matrix()

fn cauchy_matrix() -> [Weights; max_spares] {
  var matrix = [[u8(0); group_size]; max_spares]
  for index in 0..max_spares {
    for at in 0..group_size {
      matrix[index][at] = inverse(u8(group_size + index) ^ u8(at)) else panic("the two differ")
    }
  }

  matrix
}

fn add_multiple(edit sum: [u8], factor: u8, term: [u8]) {
  require sum.size == term.size
  claim every i in 0..sum.size { sum[i] == (old sum)[i] ^ times(factor, term[i]) }

  for i in 0..sum.size { sum[i] ^= times(factor, term[i]) }
}

// One byte of the weighted sum of the first `count` shards, for claims.
spec fn weighted(weights: Weights, shards: Shards, i: Int, count: Int) -> u8 {
  if not (0 <= i < shard_size and 0 < count <= group_size) { return 0 }
  weighted(weights, shards, i, count - 1) ^ times(weights[count - 1], shards[count - 1][i])
}

// Returns what one of the group's spares holds.
pub fn spare_of(shards: Shards, index: Index) -> Shard {
  claim from_spare(index, result).is_true_of(shards)

  var sum = copy blank
  for at in 0..group_size {
    invariant every i in 0..shard_size { sum[i] == weighted(spare_weights[index], shards, i, at) }

    add_multiple(edit sum, spare_weights[index][at], shards[at])
  }

  sum
}

// Says that a group's shards, with these weights, add up to `sum`.
pub type Equation { weights: Weights, sum: Shard }

pub spec fn Equation.is_true_of(self, shards: Shards) -> Bool {
  opaque

  every i in 0..shard_size { @sum[i] == weighted(@weights, shards, i, group_size) }
}

pub fn from_block(at: Position, shard: Shard) -> Equation {
  claim every shards: Shards { result.is_true_of(shards) == (shard == shards[at]) } by {
    equation_picks(result, at, shards)
  }

  var weights = [u8(0); group_size]
  weights[at] = 1
  Equation { weights, sum: shard }
}

pub fn from_spare(index: Index, sum: Shard) -> Equation {
  Equation { weights: spare_weights[index], sum }
}

const trivial = Equation { weights: [0; group_size], sum: blank }

fn Equation.plus(self, factor: u8, other: Equation) -> Equation {
  claim every at in 0..group_size {
    result.weights[at] == @weights[at] ^ times(factor, other.weights[at])
  }

  claim every shards: Shards {
    if @is_true_of(shards) and other.is_true_of(shards) { result.is_true_of(shards) }
  }

  var total = copy self
  add_multiple(edit total.weights, factor, other.weights)
  add_multiple(edit total.sum, factor, other.sum)
  prove every shards: Shards {
    if @is_true_of(shards) and other.is_true_of(shards) { total.is_true_of(shards) }
  } by {
    equations_add(total, self, factor, other, shards)
  }

  total
}

pub spec fn are_true_of(equations: [Equation; group_size], shards: Shards) -> Bool {
  every at in 0..group_size { equations[at].is_true_of(shards) }
}

// The row's first `count` weights are those of the identity matrix.
spec fn is_reduced(equation: Equation, row: Int, count: Int) -> Bool {
  every at in 0..min(count, group_size) {
    equation.weights[at] == if at == row { 1 } else { 0 }
  }
}

// Finds the shards by Gauss-Jordan elimination. Each position needs its own block's equation, or
// else that of a spare that no other position has. No pivot is then 0, so rows are never swapped.
pub fn solve(given: [Equation; group_size]) -> Shards {
  claim every shards: Shards {
    if are_true_of(given, shards) { result == shards }
  }

  prove every shards: Shards { trivial.is_true_of(shards) } by {
    equation_picks(trivial, -1, shards)
  }

  prove every a: u8 { times(a, 0) == 0 and times(a, 1) == a } by { times_0_and_1(a) }
  var rows = copy given
  for at in 0..group_size {
    // The rows stay true, and one more column becomes the identity matrix's each time.
    invariant every shards: Shards {
      if are_true_of(given, shards) { are_true_of(rows, shards) }
    }

    invariant every row in 0..group_size { is_reduced(rows[row], row, at) }

    scale = inverse(rows[at].weights[at]) else panic("any spare can stand in for any block")
    pivot = trivial.plus(scale, rows[at])
    prove is_reduced(pivot, at, at + 1)
    for row in 0..group_size {
      invariant every shards: Shards {
        if are_true_of(given, shards) { are_true_of(rows, shards) }
      }

      invariant every other in 0..group_size { is_reduced(rows[other], other, at) }
      invariant every done in 0..row { done == at or rows[done].weights[at] == 0 }

      factor = rows[row].weights[at]
      if row != at and factor != 0 { rows[row] = rows[row].plus(factor, pivot) }
    }

    rows[at] = pivot
  }

  prove every shards: Shards {
    every at in 0..group_size { rows[at].is_true_of(shards) == (rows[at].sum == shards[at]) }
  } by {
    identity_picks(rows, shards)
  }

  var solved = [blank; group_size]
  for at in 0..group_size { solved[at] = rows[at].sum }
  solved
}
