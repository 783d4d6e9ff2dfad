import ./helpers { blocks_on, some_blocks, tape_of, worn }

test "a trial counts what the reader finds on the same worn tape" {
  saved = some_blocks(10)
  faults = Wear { hiss: 40.0, dropouts: 150.0 }
  found = blocks_on(worn(tape_of(saved), faults, seed: 3))
  expect 0 < found.size < 10
  expect trial(saved, faults, seed: 3) == Outcome { recovered: found.size }
}

test "a block that wasn't saved counts as wrong" {
  var outcome = Outcome {}
  for found in some_blocks(3, seed: 2) { outcome.count(:block(found), some_blocks(2, seed: 1)) }
  expect outcome == Outcome { wrong: 3 }
}

test "a chart's verdict stops at the first loss" {
  outcomes = [100, 99, 100, 0].map(recovered => Outcome { recovered })
  expect chart(:hiss, outcomes, 100) == """
    Hiss alone: nothing lost up to 10%
               10%  ########################################  100
               20%  #######################################.  99
               30%  ########################################  100
               40%  ........................................  0

    """
  expect chart(:hiss, outcomes[1..], 100).starts_with("Hiss alone: blocks were lost even at 10%\n")
}
