// Accounts for every block of the chosen recording, as good blocks turn up in any order.
//
// Nothing in a damaged block can be trusted, not even its number. So the lost blocks are those that
// have had no good copy when the tape ends, and haven't been rebuilt. Until then, the blocks after
// a gap wait.
must only panic explicitly

import bitset { BitSet }
import ./block { Block, Number, Recording }
import ./packet { Packet, Place }
import ./parity { Shards, group_size }
import ./pattern { Pattern }
import ./rebuilder { Rebuilder }
import ./spare { Group }

const max_recordings = 99

// Recordings are numbered by where their first good blocks or spares lie.
pub type Choice = Int where 1 <= it <= max_recordings

// A run of blocks that were lost or rebuilt, including both ends.
pub data Gap { first: Number, last: Number } where first <= last

// A block to give back.
pub data Turn { lost_before: Gap?, good: Block }

pub type Tally {
  pub readonly choice: Choice?,  // This is none if the user made none.
  pub readonly recordings: List<Recording> = [],
  pub readonly last: Size = 0,  // The number of the last block given back.
  pub readonly recovered: Size = 0,
  pub readonly has_ended: Bool = false,
  pub readonly is_collecting: Bool,
  pub readonly collected: List<Pattern> = [],  // If so, this has each pattern that was given back.
  seen: BitSet = empty_set(),  // Has the key of each block and spare that has had a good copy.
  has_spare: Bool = false,
  unheard: BitSet = empty_set(),     // The blocks that were given back before they had a good copy.
  current: Rebuilder = Rebuilder(),  // For the group of the next block to give back.
  // There are none of these until something comes for a later group, and then there's one for each
  // group. A full tape's take 3.5 MB.
  early: List<Rebuilder> = [],
  heard: ProofOnly<List<Packet>> = proof_only([]),  // All that it has admitted.
}
  claim @recordings == recordings_in(@heard).first_items(max_recordings)
  claim @recovered <= @last <= (@chosen()?.count else 0)
  claim @early.size == 0
    or (@chosen() is some(known) and @early.size == spare.group_count(known.count))
  claim every number in 1..block.max_count + 1 {
    @seen.has(block_key(number)) == (@copy_of(number) is not none)
  }
  // Until the tape ends, nothing is given up for lost, and every first copy that's to come is kept.
  claim @has_ended or @recovered == @last
  claim if @chosen() is some(known) {
    every number in @last + 1..known.count + 1 {
      if first_copy(@heard, known, number) is some(good) { @kept(number) == good.pattern }
    }
  }
  // What's kept for a group comes from that group's good blocks and spares alone.
  claim every shards: Shards {
    if are_true_of(@heard, @chosen(), @last / group_size, shards) { @current.is_true_of(shards) }
  }
  claim every group in @last / group_size + 1..@early.size {
    every shards: Shards {
      if are_true_of(@heard, @chosen(), group, shards) { @early[group].is_true_of(shards) }
    }
  }
  // What's collected is all that was given back. If none was skipped, it's what was saved, in
  // order.
  claim @collected.size == if @is_collecting { @recovered } else { 0 }
  claim every patterns: List<Pattern> {
    if @recovered == @last and is_all_made_from(@heard, @chosen(), patterns) {
      every at in 0..@collected.size { @collected[at] == patterns[at] }
    }
  }

// A set has room for a full tape from the start, so that a long tape takes no more memory.
fn empty_set() -> BitSet {
  claim every i: Int { not result.has(i) }

  BitSet.of_words(List.filled(key(spare.max_groups - 1, 0) / 64 + 1, 0))
}

fn key(group: Group, place: Place) -> Size { packet.place_count * group + place }
fn block_key(number: Number) -> Size { key(spare.group_of(number), spare.position_of(number)) }

spec fn recordings_in(heard: [Packet]) -> [Recording] {
  claim every good in heard { result.has(good.recording()) }

  latest = heard.last() else return []
  earlier = recordings_in(heard[..heard.size - 1])
  if earlier.has(latest.recording()) { earlier } else { earlier + [latest.recording()] }
}

spec fn first_copy(heard: [Packet], recording: Recording, number: Int) -> Block? {
  claim if result is some(good) { good.recording == recording and good.number == number }
  claim (result is none) == every one in heard {
    not (one is :block(good) and good.recording == recording and good.number == number)
  }

  latest = heard.last() else return none
  earlier = first_copy(heard[..heard.size - 1], recording, number)
  if earlier is none
      and latest is :block(good)
      and good.recording == recording
      and good.number == number {
    good
  } else {
    earlier
  }
}

spec fn are_true_of(heard: [Packet], recording: Recording?, group: Int, shards: Shards) -> Bool {
  every one in heard {
    if one.recording() == recording and one.group() == group { one.is_true_of(shards) }
  }
}

// Whether all that was heard of this block's group is as it was recorded from these patterns.
spec fn is_made_from(heard: [Packet], good: Block, patterns: List<Pattern>) -> Bool {
  patterns.size == good.recording.count and every one in heard {
    if one.recording() == good.recording and one.group() == (good.number - 1) / 16 {
      one.is_made_from(patterns)
    }
  }
}

// The same, of all that was heard of a recording.
spec fn is_all_made_from(heard: [Packet], recording: Recording?, patterns: List<Pattern>) -> Bool {
  patterns.size == recording?.count and every one in heard {
    if one.recording() == recording { one.is_made_from(patterns) }
  }
}

proof fn is_as_saved(heard: [Packet], good: Block, patterns: List<Pattern>) {
  require is_made_from(heard, good, patterns)

  spec group = spare.group_of(good.number)
  spec shards = spare.shards_of(patterns, group)
  claim are_true_of(heard, good.recording, group, shards)
  claim spare.pattern_in(shards[spare.position_of(good.number)]) == patterns[good.number - 1]

  // A shard gives its pattern back, and all that the recorder writes is true of the shards.
  spare.shard_reads_back(patterns[good.number - 1])
  prove every one in heard {
    if one.recording() == good.recording and one.group() == group { one.is_true_of(shards) }
  } by {
    packet.recorded_is_true(one, patterns)
  }
}

// The first good copy of one of the chosen recording's blocks, on the tape so far.
spec fn Tally.copy_of(self, number: Int) -> Block? { first_copy(@heard, try @chosen(), number) }

// Whether the chosen recording's good blocks and spares are as `record` made them from these.
pub spec fn Tally.was_saved_as(self, patterns: List<Pattern>) -> Bool {
  is_all_made_from(@heard, @chosen(), patterns)
}

pub fn Tally.new(choice: Choice?, is_collecting: Bool = false) -> Tally {
  Tally { choice, is_collecting }
}

// The number of the recording that's being read.
pub fn Tally.wanted(self) -> Choice { @choice else 1 }

// Returns none until one of its blocks has turned up.
pub fn Tally.chosen(self) -> Recording? { @recordings.get(@wanted() - 1) }

// Returns the pattern with this number, if it's waiting to be given back.
fn Tally.kept(self, number: Number) -> Pattern? {
  (group, at) = (spare.group_of(number), spare.position_of(number))
  if group == @last / group_size {
    @current.pattern_at(at)
  } else {
    @early.get(group)?.pattern_at(at)
  }
}

// Whether the gap has just the numbers that are above `after` and below `before`.
spec fn is_all_between(gap: Gap?, after: Int, before: Int) -> Bool {
  if gap is some(lost) {
    lost.first == after + 1 and lost.last == before - 1
  } else {
    before == after + 1
  }
}

// Takes the tape's next good block or spare.
pub fn Tally.admit(edit self, found: Packet) {
  require not @has_ended
  claim @heard == old @heard + [found] and @last == old @last and not @has_ended

  wanted = @wanted()
  @heard = proof_only(@heard + [found])
  if @recordings.size < max_recordings and not @recordings.has(found.recording()) {
    @recordings.push(found.recording())
  }

  if found.recording() != @recordings.get(wanted - 1) { return }
  group = found.group()
  if not @seen.add(key(group, found.place())) { return }
  if found is :spare(_) { @has_spare = true }
  if group == @last / group_size {
    @current.add(found)
  } else if group > @last / group_size {
    @early.grow_to(spare.group_count(found.recording().count), Rebuilder())
    @early[group].add(found)
  }
}

// No more blocks will come, so `next` stops waiting for those that are missing.
pub fn Tally.end(edit self) { @has_ended = true }

// Returns the next block to give back, if it's known yet.
pub fn Tally.next(edit self) -> Turn? {
  claim @heard == old @heard and @has_ended == old @has_ended
  claim if @is_collecting and result is some(Turn { good, .. }) {
    @collected == old @collected + [good.pattern]
  } else {
    @collected == old @collected
  }

  claim if result is some(Turn { lost_before, good }) {
    (good == @copy_of(@last) or @copy_of(@last) is none)
      and good.recording == @chosen()
      and good.number == @last
      and is_all_between(lost_before, old @last, @last)
      and (@has_ended or lost_before is none)
      and @recovered == old @recovered + 1
  } else {
    @last == old @last and @recovered == old @recovered and @copy_of(@last + 1) is none
  }

  // A pattern is the one that was saved, even if it's rebuilt, whatever else is on the tape.
  claim if result is some(Turn { good, .. }) {
    every patterns: List<Pattern> {
      if is_made_from(@heard, good, patterns) { good.pattern == patterns[good.number - 1] }
    }
  }

  // No block that has a good copy is passed over, or left behind when the tape has ended.
  claim every number in old @last + 1..@last { @copy_of(number) is none }
  claim if result is none and @has_ended {
    every number in @last + 1..block.max_count + 1 { @copy_of(number) is none }
  }

  recording = try @chosen()
  for number in @last + 1..recording.count + 1 {
    if @kept(number) is some(saved) {
      good = Block { recording, number, pattern: saved }
      prove every patterns: List<Pattern> {
        if is_made_from(@heard, good, patterns) { saved == patterns[number - 1] }
      } by {
        is_as_saved(@heard, good, patterns)
      }

      lost_before = if number > @last + 1 {
        Gap { first: @last + 1, last: number - 1 }
      } else {
        none
      }

      if number / group_size != @last / group_size {
        @current = @early.get(number / group_size) else Rebuilder()
      }

      if not @seen.has(block_key(number)) { @unheard.add(number) }
      @last = number
      @recovered += 1
      if @is_collecting { @collected.push(saved) }
      return Turn { lost_before, good }
    }

    if not @has_ended { break }
  }

  none
}

// Returns the blocks after the last one given back.
pub fn Tally.lost_at_end(self) -> Gap? {
  claim if @chosen() is some(known) { is_all_between(result, @last, known.count + 1) }

  count = try @chosen()?.count
  if @last < count { Gap { first: @last + 1, last: count } } else { none }
}

// Whether this block was given back, though it has had no good copy.
pub fn Tally.is_rebuilt(self, number: Number) -> Bool {
  claim if result { @copy_of(number) is none }

  @unheard.has(number) and not @seen.has(block_key(number))
}

// Returns the first run of rebuilt blocks that are above this number.
pub fn Tally.rebuilt_after(self, number: Size) -> Gap? {
  // The run is all rebuilt, it's as long as it can be, and none comes before it.
  claim if result is some(Gap { first, last }) {
    number < first
      and (every one in first..last + 1 { @is_rebuilt(one) })
      and (last >= @last or not @is_rebuilt(last + 1))
  }

  claim every one in number + 1..(result?.first else @last + 1) { not @is_rebuilt(one) }

  for first in number + 1..@last + 1 {
    if @is_rebuilt(first) {
      var last = first
      while last < @last and @is_rebuilt(last + 1) { last += 1 }
      return Gap { first, last }
    }
  }

  none
}

// Returns how many more blocks the weakest group could lose. It's none if a block is lost, or if no
// spare is good.
pub fn Tally.margin(self) -> Int? {
  count = try @chosen()?.count
  if @recovered < count or not @has_spare { return none }
  var least = parity.max_spares
  for group in 0..spare.group_count(count) {
    var good = 0
    for place in 0..packet.place_count { good += Int(@seen.has(key(group, place))) }
    least = min(least, good - spare.size_of(group, count))
  }

  least
}

// Whether nothing is left behind that the user didn't choose to leave.
pub fn Tally.is_perfect(self) -> Bool {
  // A tape isn't called perfect while a block is missing, and nor is a blank one.
  claim if result {
    @recovered > 0 and @last == @recovered and @lost_at_end() is none
  }

  // Nor is one that has a block of another recording, unless the user chose between them.
  claim if result and @choice is none {
    every good in @heard { good.recording() == @chosen() }
  }

  // A perfect reading has collected every pattern, just as it was saved.
  claim every patterns: List<Pattern> {
    if result and @is_collecting and @was_saved_as(patterns) { @collected == patterns }
  }

  @chosen()?.count == @recovered and (@choice is not none or @recordings.size == 1)
}
