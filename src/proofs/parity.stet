// Lemmas about the field, and about weighted sums in it.
part of parity

proof fn times_0_and_1(a: u8) {
  claim times(0, a) == 0 and times(a, 0) == 0 and times(1, a) == a and times(a, 1) == a by bits
}

proof fn times_by_halves(a: u8, b: u8) {
  claim times(a, b) == doubled(times(a >> 1, b)) ^ times(a & 1, b) by bits
}

proof fn doubling_commutes(a: u8, b: u8) {
  claim times(doubled(a), b) == doubled(times(a, b)) by bits
}

proof fn left_distributes(a: u8, b: u8, c: u8) {
  claim times(a ^ b, c) == times(a, c) ^ times(b, c) by bits
}

proof fn right_distributes(a: u8, b: u8, c: u8) {
  claim times(a, b ^ c) == times(a, b) ^ times(a, c) by bits
}

proof fn associates(a: u8, b: u8, c: u8) {
  decreases Int(a)
  claim times(times(a, b), c) == times(a, times(b, c))

  times_0_and_1(b)
  times_0_and_1(c)
  times_0_and_1(times(b, c))
  if a > 1 {
    associates(a >> 1, b, c)
    times_by_halves(a, b)
    times_by_halves(a, times(b, c))
    left_distributes(doubled(times(a >> 1, b)), times(a & 1, b), c)
    doubling_commutes(times(a >> 1, b), c)
  }
}

proof fn xor_regroups(a: u8, b: u8, c: u8, d: u8) {
  claim (a ^ b) ^ (c ^ d) == (a ^ c) ^ (b ^ d) by bits
}

proof fn sums_are_linear(
  total: Weights,
  first: Weights,
  factor: u8,
  second: Weights,
  shards: Shards,
  i: Int,
  count: Int,
) {
  require 0 <= i < shard_size, 0 <= count <= group_size
  require every at in 0..group_size { total[at] == first[at] ^ times(factor, second[at]) }
  claim weighted(total, shards, i, count)
    == weighted(first, shards, i, count) ^ times(factor, weighted(second, shards, i, count))

  if count > 0 {
    at = count - 1
    byte = shards[at][i]
    sums_are_linear(total, first, factor, second, shards, i, at)
    left_distributes(first[at], times(factor, second[at]), byte)
    associates(factor, second[at], byte)
    right_distributes(factor, weighted(second, shards, i, at), times(second[at], byte))
    xor_regroups(
      weighted(first, shards, i, at),
      times(factor, weighted(second, shards, i, at)),
      times(first[at], byte),
      times(factor, times(second[at], byte)),
    )
  }
}

// With a weight of 1 for the chosen shard and 0 for the rest, the sum is that shard, if there is
// one.
proof fn sum_picks(weights: Weights, chosen: Int, shards: Shards, i: Int, count: Int) {
  require 0 <= i < shard_size, 0 <= count <= group_size
  require every at in 0..group_size {
    weights[at] == if at == chosen { 1 } else { 0 }
  }

  claim weighted(weights, shards, i, count)
    == if 0 <= chosen < count { shards[chosen][i] } else { 0 }

  if count > 0 {
    sum_picks(weights, chosen, shards, i, count - 1)
    times_0_and_1(shards[count - 1][i])
  }
}

proof fn equation_picks(equation: Equation, chosen: Int, shards: Shards) {
  require every at in 0..group_size {
    equation.weights[at] == if at == chosen { 1 } else { 0 }
  }

  claim equation.is_true_of(shards)
    == (equation.sum == if 0 <= chosen < group_size { shards[chosen] } else { blank })

  prove every i in 0..shard_size {
    weighted(equation.weights, shards, i, group_size)
      == if 0 <= chosen < group_size { shards[chosen][i] } else { 0 }
  } by {
    sum_picks(equation.weights, chosen, shards, i, group_size)
  }
}

proof fn equations_add(
  total: Equation,
  first: Equation,
  factor: u8,
  second: Equation,
  shards: Shards,
) {
  require every at in 0..group_size {
    total.weights[at] == first.weights[at] ^ times(factor, second.weights[at])
  }

  require every i in 0..shard_size { total.sum[i] == first.sum[i] ^ times(factor, second.sum[i]) }
  require first.is_true_of(shards), second.is_true_of(shards)
  claim total.is_true_of(shards)

  prove every i in 0..shard_size {
    total.sum[i] == weighted(total.weights, shards, i, group_size)
  } by {
    sums_are_linear(total.weights, first.weights, factor, second.weights, shards, i, group_size)
  }
}

proof fn identity_picks(rows: [Equation; group_size], shards: Shards) {
  require every at in 0..group_size { is_reduced(rows[at], at, group_size) }
  claim every at in 0..group_size {
    rows[at].is_true_of(shards) == (rows[at].sum == shards[at])
  } by {
    equation_picks(rows[at], at, shards)
  }
}
