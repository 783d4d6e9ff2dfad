import ./helpers { some_blocks }

type Index = Int where 0 <= it < 6

test "every block is given back or reported lost, once and in order" (
  first: Index,
  later: List<(Index, Bool)>,
) {
  ours = some_blocks(6, seed: 1)
  theirs = some_blocks(6, seed: 2)
  arrivals = [ours[first]] + later.map(((i, is_ours)) => if is_ours { ours[i] } else { theirs[i] })

  var tally = Tally(), accounted = List<Int>(), given_back = 0
  for arrival in arrivals {
    :next(gap) = tally.admit(arrival) else continue
    if gap is some(lost) {
      for number in lost.first..=lost.last { accounted.push(number) }
    }

    expect arrival == ours[arrival.number - 1]
    accounted.push(arrival.number)
    given_back += 1
  }

  if tally.lost_at_end() is some(lost) {
    for number in lost.first..=lost.last { accounted.push(number) }
  }

  expect accounted == [1, 2, 3, 4, 5, 6]
  expect tally.recovered == given_back and tally.strays == arrivals.size - given_back
  expect tally.is_perfect() == (arrivals == ours)
}

test "a tally is perfect from its last block until a stray" {
  blocks = some_blocks(2)
  var tally = Tally()
  for saved in blocks {
    expect not tally.is_perfect()
    expect tally.admit(saved) == :next(none)
  }

  expect tally.is_perfect()
  expect tally.admit(blocks[1]) == :stray
  expect not tally.is_perfect()
}
