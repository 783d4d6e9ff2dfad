import random
import ./helpers { packets_of, some_blocks }

type Index = Int where 0 <= it < 6

// Returns what the tally gives once it has admitted these blocks.
fn Tally.turns_after(edit self, arrivals: [Block]) -> List<Turn> {
  @turns_after_packets(arrivals.map(arrival => Packet.block(arrival)))
}

fn Tally.turns_after_packets(edit self, arrivals: [Packet]) -> List<Turn> {
  for arrival in arrivals { @admit(arrival) }
  var turns = List<Turn>()
  while @next() is some(turn) { turns.push(turn) }
  turns
}

fn numbers_in(gap: Gap?) -> List<Int> {
  Gap { first, last } = gap else return []
  List.filled_by(last - first + 1, i => first + i)
}

test "every block is given back or reported lost, once and in order" (
  first: Index,
  later: List<(Index, Bool)>,
) {
  ours = some_blocks(6, seed: 1)
  theirs = some_blocks(6, seed: 2)
  arrivals = [ours[first]] + later.map(((i, is_ours)) => if is_ours { ours[i] } else { theirs[i] })

  var tally = Tally(none), turns = List<Turn>()
  for at, arrival in arrivals {
    turns += tally.turns_after([arrival])

    // Only a gap keeps a block waiting.
    in_order = ours.find_where(saved => not arrivals[..at + 1].has(saved)) else ours.size
    expect turns == ours[..in_order].map(good => Turn { lost_before: none, good })
  }

  tally.end()
  turns += tally.turns_after([])
  accounted = turns.flat_map(turn => numbers_in(turn.lost_before) + [turn.good.number])
  expect accounted + numbers_in(tally.lost_at_end()) == [1, 2, 3, 4, 5, 6]
  expect turns.map(turn => turn.good) == ours.filter(saved => arrivals.has(saved))
  expect tally.recovered == turns.size
  is_alone = arrivals.all(arrival => ours.has(arrival))
  expect tally.recordings.size == if is_alone { 1 } else { 2 }
  expect tally.is_perfect() == (turns.size == 6 and is_alone)
}

test "a tally is perfect from its last block until one of another recording" {
  blocks = some_blocks(2)
  var tally = Tally(none)
  for good in blocks {
    expect not tally.is_perfect()
    expect tally.turns_after([good]) == [Turn { lost_before: none, good }]
  }

  expect tally.turns_after(blocks).is_empty() and tally.is_perfect()
  expect tally.turns_after(some_blocks(1)).is_empty() and not tally.is_perfect()
}

test "of two good copies that differ, the first is used" {
  [one, two, three] = some_blocks(3) else panic("there are three")
  (forged, is_early) = (Block { ..two, pattern: three.pattern }, each(false, true))
  var tally = Tally(none)
  if not is_early { expect tally.turns_after([one]).size == 1 }
  expect tally.turns_after([two, forged, one, forged]).last()?.good == two
}

test "the first 99 recordings are numbered, and a later one is never mixed in" {
  singles = List.filled_by(101, seed => some_blocks(1, seed)[0])
  choice = each(1, 98, 99)
  var tally = Tally(choice)
  expect tally.turns_after(singles + singles.reversed())
    == [Turn { lost_before: none, good: singles[choice - 1] }]
  expect tally.recordings == singles[..99].map(good => good.recording) and tally.is_perfect()
}

// Returns all the blocks that a reading of these gives back.
fn blocks_given(arrivals: [Packet]) -> List<Block> {
  var tally = Tally(none), turns = List<Turn>()
  for arrival in arrivals { turns += tally.turns_after_packets([arrival]) }
  tally.end()
  (turns + tally.turns_after([])).map(turn => turn.good)
}

test "whichever are damaged, as many spares make up for them, and one fewer cost nothing" {
  (count, spares) = each((1, 8), (3, 8), (5, 4), (16, 2))
  saved = some_blocks(count)
  tape = packets_of(saved, spares)
  for damaged in 0..1 << tape.size {
    if u32(damaged).count_ones() > spares + 1 { continue }
    var good = List<Packet>()
    for at, found in tape {
      if (damaged >> at) & 1 == 0 { good.push(found) }
    }

    expect blocks_given(good) == saved.filter(one => good.size >= count or good.has(:block(one)))
  }
}

// The blocks that have to come back from a tape that has had these, by the ticket's rule.
fn model_blocks(saved: [Block], arrivals: [Packet]) -> List<Block> {
  saved.chunks(16).list().flat_map(members => {
    blocks = members.filter(good => arrivals.has(:block(good)))
    spares = arrivals.filter_map(found => match found {
      :spare(good)
        if good.recording == saved[0].recording and 16 * good.group + 1 == members[0].number =>
          some(good.index)
      else => none
    })

    if blocks.size + Set.of(spares).size >= members.size { copy members } else { blocks }
  })
}

type Count = Int where 1 <= it <= 50

// Two copies of a recording, each with its own number of spares, and a recording of as many other
// patterns. Some of it is damaged, and some is out of place. It starts with one of the first two.
fn spliced(saved: [Block], spares: (spare.Count, spare.Count), seed: Int) -> List<Packet> {
  var rng = random.new(seed)
  ours = packets_of(saved, spares.0) + packets_of(saved, spares.1)
  percent = rng.between(10, 90)
  var tape =
    (ours + packets_of(some_blocks(saved.size, seed + 1), 8)).filter(_ => rng.below(100) < percent)
  for _ in 0..rng.below(3) * rng.below(tape.size + 1) {
    tape.swap(rng.below(tape.size), rng.below(tape.size))
  }

  [ours[rng.below(ours.size)]] + tape
}

test "however spares are spliced, each block comes back as soon as the rule allows" (
  count: Count,
  spares: (spare.Count, spare.Count),
  seed: u32,
) {
  set_time_limit(120s)
  saved = some_blocks(count, seed)
  tape = spliced(saved, spares, seed)
  var tally = Tally(none), turns = List<Turn>()
  for at, arrival in tape {
    turns += tally.turns_after_packets([arrival])
    known = model_blocks(saved, tape[..at + 1])
    in_order = saved.find_where(good => not known.has(good)) else count
    expect turns == saved[..in_order].map(good => Turn { lost_before: none, good })
  }

  tally.end()
  turns += tally.turns_after([])
  expect turns.map(turn => turn.good) == model_blocks(saved, tape) and tally.recovered == turns.size
  accounted = turns.flat_map(turn => numbers_in(turn.lost_before) + [turn.good.number])
  expect accounted + numbers_in(tally.lost_at_end()) == saved.map(good => good.number)

  rebuilt = model_blocks(saved, tape).filter(good => not tape.has(:block(good)))
  expect saved.filter(good => tally.is_rebuilt(good.number)) == rebuilt

  // With all 8 spares, a group has 8 more than its patterns.
  margins =
    packets_of(saved, 8).chunks(24).map(all => all.count(one => tape.has(one)) + 8 - all.size)
  has_spare = tape.any(one => one is :spare(good) and good.recording == saved[0].recording)
  expect tally.margin() == if has_spare and turns.size == count { margins.min() } else { none }
}

test "however spares are spliced, a tally that's asked to collects just what comes back" (
  count: Count,
  spares: (spare.Count, spare.Count),
  seed: u32,
  is_collecting: Bool,
) {
  saved = some_blocks(count, seed)
  tape = spliced(saved, spares, seed)
  var tally = Tally(none, is_collecting)
  for arrival in tape { _ = tally.turns_after_packets([arrival]) }
  tally.end()
  _ = tally.turns_after([])
  patterns = model_blocks(saved, tape).map(good => good.pattern)
  expect tally.collected == if is_collecting { patterns } else { [] }
}

test "a false spare that rebuilds no pattern costs no good block, and a true one still helps" {
  saved = some_blocks(3)
  [one, two, three, :spare(first), second] = packets_of(saved, 2) else panic("there are five")
  forged = Packet.spare(spare.Spare { ..first, sum: parity.blank })
  expect blocks_given([one, forged, three]) == [saved[0], saved[2]]
  expect blocks_given([forged, three, one, each(two, second)]) == saved
}

test "a block's own copy takes the place of a rebuilt one that's still waiting" {
  saved = some_blocks(17)
  tape = packets_of(saved, 1)
  other = saved[..16].map(good => good.pattern) + [saved[0].pattern]
  forged = Packet.spare(spare.made_for(other, saved[0].recording, 1, 0))
  expect blocks_given([forged, tape[17]] + tape[..16]) == saved
}
