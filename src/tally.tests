import ./helpers { some_blocks }

type Index = Int where 0 <= it < 6

// Returns what the tally gives once it has admitted these blocks.
fn Tally.turns_after(edit self, arrivals: [Block]) -> List<Turn> {
  for arrival in arrivals { @admit(:block(arrival)) }
  var turns = List<Turn>()
  while @next() is some(turn) { turns.push(turn) }
  turns
}

fn numbers_in(gap: Gap?) -> List<Int> {
  Gap { first, last } = gap else return []
  List.filled_by(last - first + 1, i => first + i)
}

test "every block is given back or reported lost, once and in order" (
  first: Index,
  later: List<(Index, Bool)>,
) {
  ours = some_blocks(6, seed: 1)
  theirs = some_blocks(6, seed: 2)
  arrivals = [ours[first]] + later.map(((i, is_ours)) => if is_ours { ours[i] } else { theirs[i] })

  var tally = Tally(none), turns = List<Turn>()
  for at, arrival in arrivals {
    turns += tally.turns_after([arrival])

    // Only a gap keeps a block waiting.
    in_order = ours.find_where(saved => not arrivals[..at + 1].has(saved)) else ours.size
    expect turns == ours[..in_order].map(good => Turn { lost_before: none, good })
  }

  tally.end()
  turns += tally.turns_after([])
  accounted = turns.flat_map(turn => numbers_in(turn.lost_before) + [turn.good.number])
  expect accounted + numbers_in(tally.lost_at_end()) == [1, 2, 3, 4, 5, 6]
  expect turns.map(turn => turn.good) == ours.filter(saved => arrivals.has(saved))
  expect tally.recovered == turns.size
  is_alone = arrivals.all(arrival => ours.has(arrival))
  expect tally.recordings.size == if is_alone { 1 } else { 2 }
  expect tally.is_perfect() == (turns.size == 6 and is_alone)
}

test "a tally is perfect from its last block until one of another recording" {
  blocks = some_blocks(2)
  var tally = Tally(none)
  for good in blocks {
    expect not tally.is_perfect()
    expect tally.turns_after([good]) == [Turn { lost_before: none, good }]
  }

  expect tally.turns_after(blocks).is_empty() and tally.is_perfect()
  expect tally.turns_after(some_blocks(1)).is_empty() and not tally.is_perfect()
}

test "of two good copies that differ, the first is used" {
  [one, two, three] = some_blocks(3) else panic("there are three")
  (forged, is_early) = (Block { ..two, pattern: three.pattern }, each(false, true))
  var tally = Tally(none)
  if not is_early { expect tally.turns_after([one]).size == 1 }
  expect tally.turns_after([two, forged, one, forged]).last()?.good == two
}

test "the first 99 recordings are numbered, and a later one is never mixed in" {
  singles = List.filled_by(101, seed => some_blocks(1, seed)[0])
  choice = each(1, 98, 99)
  var tally = Tally(choice)
  expect tally.turns_after(singles + singles.reversed())
    == [Turn { lost_before: none, good: singles[choice - 1] }]
  expect tally.recordings == singles[..99].map(good => good.recording) and tally.is_perfect()
}
