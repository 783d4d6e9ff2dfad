import ./helpers { blocks_on, some_blocks, tape_of, worn }

test "a trial counts what the reader finds on the same worn tape" {
  saved = some_blocks(10)
  faults = Wear { hiss: 40.0, dropouts: 150.0 }
  found = blocks_on(worn(tape_of(saved), faults, seed: 3))
  expect 0 < found.size < 10
  expect trial(saved, 0, faults, seed: 3) == Outcome { recovered: found.size }
}

test "a block that wasn't saved counts as wrong" {
  var outcome = Outcome {}
  for found in some_blocks(3, seed: 2) { outcome.count(found, some_blocks(2, seed: 1)) }
  expect outcome == Outcome { wrong: 3 }
}

test "a chart's verdict stops at the first loss" {
  outcomes = [100, 99, 100, 0].map(recovered => Outcome { recovered })
  expect chart(:hiss, outcomes, 100) == """
    Hiss alone: nothing lost up to 10%
               10%  ########################################  100
               20%  #######################################.  99
               30%  ########################################  100
               40%  ........................................  0

    """
  expect chart(:hiss, outcomes[1..], 100).starts_with("Hiss alone: blocks were lost even at 10%\n")
}

test "a trial counts the blocks that are rebuilt, even after a loss" {
  saved = some_blocks(40)
  faults = Wear { dropouts: 40.0 }
  var helped = 0
  for seed in 1..=16 {
    found = helpers.packets_on(worn(tape_of(saved, spares: 3), faults, seed))
    var recovered = 0
    for group, size in [16, 16, 8] {
      good = found.filter(one => one.group() == group)
      recovered += if good.size >= size { size } else { good.count(one => one is :block(_)) }
    }

    expect trial(saved, 3, faults, seed) == Outcome { recovered }
    if found.count(one => one is :block(_)) < recovered < 40 { helped += 1 }
  }

  expect helped >= 2
}

test "a rebuilt block that wasn't saved counts as wrong" {
  saved = some_blocks(1)
  forged = spare.made_for(helpers.some_patterns(1, seed: 2), saved[0].recording, 0, 0)
  var outcome = Outcome {}, tally = Tally(none)
  outcome.hear(:spare(forged), edit tally, saved)
  expect outcome == Outcome { wrong: 1 }
}
