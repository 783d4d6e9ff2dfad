// Accounts for every block of a recording, as good blocks turn up.
//
// Nothing in a damaged block can be trusted, not even its number. So the lost blocks are worked out
// from the numbers that the good ones skip.
must only panic explicitly

import ./block { Block, Number, Recording }

// A run of blocks that were lost, including both ends.
pub data Gap { first: Number, last: Number } where first <= last

pub type Verdict =
  | next(lost_before: Gap?)  // Give this block back.
  | stray                    // It's from another recording, or it's out of order.

pub type Tally {
  pub readonly recording: Recording? = none,  // The one that the first good block belongs to.
  pub readonly last: Size = 0,                // The number of the last block given back.
  pub readonly recovered: Size = 0,
  pub readonly strays: Size = 0,
}
  claim @recovered <= @last <= (@recording?.count else 0)

pub fn Tally.new() -> Tally { Tally {} }

// Whether the gap has just the numbers that are above `after` and below `before`.
spec fn is_all_between(gap: Gap?, after: Int, before: Int) -> Bool {
  if gap is some(lost) {
    lost.first == after + 1 and lost.last == before - 1
  } else {
    before == after + 1
  }
}

pub fn Tally.admit(edit self, good: Block) -> Verdict {
  claim @recording == (old @recording else good.recording)
  claim (result is :next(_)) == (@recording == good.recording and good.number > old @last)
  claim match result {
    :next(gap) => is_all_between(gap, old @last, good.number)
      and @last == good.number
      and @recovered == old @recovered + 1
    :stray => @last == old @last and @recovered == old @recovered and @strays == old @strays + 1
  }

  if @recording is none { @recording = good.recording }
  if @recording != good.recording or good.number <= @last {
    @strays += 1
    return :stray
  }

  gap = if good.number > @last + 1 { Gap { first: @last + 1, last: good.number - 1 } } else { none }
  @last = good.number
  @recovered += 1
  :next(gap)
}

// Returns the blocks that are lost if the tape ends here.
pub fn Tally.lost_at_end(self) -> Gap? {
  claim if @recording is some(known) { is_all_between(result, @last, known.count + 1) }

  count = try @recording?.count
  if @last < count { Gap { first: @last + 1, last: count } } else { none }
}

pub fn Tally.is_perfect(self) -> Bool {
  // A tape isn't called perfect while a block is missing, and nor is a blank one.
  claim if result {
    @recovered > 0 and @last == @recovered and @lost_at_end() is none
  }

  @recording?.count == @recovered and @strays == 0
}
