import random

test "multiplying agrees with the logarithms of the field" {
  var powers: List<u8> = [1]
  for i in 0..254 {
    twice = 2 * Int(powers[i])
    powers.push(u8(if twice < 256 { twice } else { twice ^ 0x11d }))
  }

  expect Set.of(powers).size == 255 and inverse(0) is none
  for i, a in powers {
    expect times(a, 0) == 0 and times(0, a) == 0 and inverse(a) == powers[(255 - i) % 255]
    for j, b in powers { expect times(a, b) == powers[(i + j) % 255] }
  }
}

// Eliminates with each entry from here on in turn, and then with each below and to the right of
// that. So there's one pivot for each square part of the matrix, which is 0 if it's the first that
// can't be inverted. Returns how many there were.
fn pivots_in(matrix: [Weights; max_spares], top: Int, left: Int, inverses: [u8?]) -> Int {
  var count = 0
  for index in top..max_spares {
    for at in left..group_size {
      scale = inverses[matrix[index][at]] else panic("spare {index} can't stand in for block {at}")
      var rest = copy matrix
      for below in index + 1..max_spares {
        factor = times(matrix[below][at], scale)
        add_multiple(edit rest[below][at + 1..], factor, matrix[index][at + 1..])
      }

      count += 1 + pivots_in(rest, index + 1, at + 1, inverses)
    }
  }

  count
}

// There are 735,471 ways to choose 16 of 24, and one of them has no spare.
test "every set of spares can stand in for every set of as many blocks" {
  set_time_limit(120s)
  expect pivots_in(spare_weights, 0, 0, List.filled_by(256, a => inverse(u8(a)))) == 735_470
}

test "spares in any order give back the shards that they stand in for" (seed: u32, last: Index) {
  var rng = random.new(seed), shards = [blank; group_size]
  for edit shard in shards {
    for edit byte in shard { byte = u8.wrap(rng.next()) }
  }

  var positions = List.filled_by(group_size, at => at), indexes = List.filled_by(max_spares, i => i)
  rng.shuffle(edit positions)
  rng.shuffle(edit indexes)
  var given = [trivial; group_size]
  for turn, at in positions {
    given[at] = if turn <= last {
      from_spare(indexes[turn], spare_of(shards, indexes[turn]))
    } else {
      from_block(at, shards[at])
    }
  }

  expect solve(given) == shards
}
