import random

// The crossings of these digits, where `period` gives each bit's length in samples.
fn crossings_of(digits: Str, start: Int = 100_000, period: fn(Int) -> F64) -> List<Int> {
  var times = [start] + List<Int>(), time = start
  for position, digit in digits.bytes {
    ticks = (period(position) * 4096.0).to_int() else panic("a period is small")
    if digit == '1' { times.push(time + ticks / 2) }
    time += ticks
    times.push(time)
  }

  times
}

fn gaps_of(times: [Int]) -> List<Gap> {
  List.filled_by(times.size, i => i32(min(times[i] - (times.get(i - 1) else 0), longest_gap)))
}

// Takes one crossing at a time.
fn plain_bits(edit clock: BitClock, gaps: [Gap]) -> List<Bool> {
  var found = List<Bool>()
  for gap in gaps {
    (next, bits) = clock.cross(gap)
    for i in 0..bits.count { found.push((bits.value >> i) & 1 == 1) }
    clock = next
  }

  found
}

fn digits_from(times: [Int]) -> Text {
  var clock = BitClock()
  plain_bits(edit clock, gaps_of(times)).map(bit => if bit { "1" } else { "0" }).join("")
}

const lead_in = "0".repeat(44)
const message = "1101001000100001111111111111111111111111000000001".repeat(8)

// The message, behind enough of its lead-in for it to be framed.
const framed = "0".repeat(12) + message

test "locks on at any speed in its range" {
  period = F64(each(15..=29))
  expect digits_from(crossings_of(lead_in + message, period: _ => period)).ends_with(framed)
}

test "gives no bits without a lead-in" {
  expect digits_from(crossings_of(message, period: _ => 20.0)) == ""
}

test "follows a speed that drifts far from the lead-in's" {
  drift = each(-0.02, 0.022)  // A bit ends up as 11.3 or 29.6 samples, near the clock's limits.
  times = crossings_of(lead_in + message, period: position => 20.0 + drift * F64(position))
  expect digits_from(times).ends_with(framed)
}

test "a spike that crosses and comes back changes no bit" {
  times = crossings_of(lead_in + message, period: _ => 20.0)
  for at in 50..times.size - 2 {
    spike = [times[at] + 4096, times[at] + 2 * 4096]
    expect digits_from(times[..at + 1] + spike + times[at + 1..]).ends_with(framed)
  }
}

test "a long silence loses the lock, and isn't read as bits" {
  times = crossings_of(lead_in, period: _ => 20.0)
  expect digits_from(times + [1 << 40]).size < 60
}

test "locks on again whatever came before" (gaps: List<u16>, was_fast: Bool, is_fast: Bool) {
  var times = crossings_of(lead_in + "11", period: _ => if was_fast { 15.0 } else { 29.0 })
  for gap in gaps { times.push(times[times.size - 1] + 4 * Int(gap)) }
  next = crossings_of(lead_in + message, start: times[times.size - 1], period: _ => if is_fast {
    15.0
  } else {
    29.0
  })

  expect digits_from(times + next[1..]).ends_with(framed)
}

// Runs the crossings through the lanes, in these two rounds, and checks that they give the bits and
// the clock of one crossing at a time. Returns how many legs' bits came from the lanes.
fn check_lanes(times: [Int], cut: Size = 0) -> Int {
  gaps = gaps_of(times)
  var plain = BitClock(), lanes = Lanes(), clock = BitClock(), deframer = Deframer(), used = 0
  expected = plain_bits(edit plain, gaps)
  for round in [gaps[..cut], gaps[cut..]] { used += lanes.run(edit clock, round, edit deframer) }
  expect List.filled_by(deframer.size, at => deframer.bit(at)) == expected and clock == plain
  used
}

// Blocks at a wandering speed, with jitter. About one crossing in `trouble` brings a spike, a gap,
// noise, a tone at the edge of what's a lead-in, or a silence.
fn rough_crossings(seed: Int, count: Size, trouble: Int) -> List<Int> {
  var rng = random.new(seed), gaps = List<Int>(), period = rng.between(16, 28) * 4096
  while gaps.size < count {
    for position in 0..200 {
      period = (period + rng.between(-200, 200)).clamp(14 * 4096, 31 * 4096)
      halves = if position >= 44 and rng.below(2) == 0 { 2 } else { 1 }
      for _ in 0..halves { gaps.push(period / halves + rng.between(-2000, 2000)) }
      if rng.below(trouble) > 0 { continue }
      match rng.below(6) {
        0 => gaps.grow_by(2, rng.below(3000))
        1 => gaps.push(rng.below(8 * period))
        2 => for _ in 0..rng.below(200) { gaps.push(rng.below(period)) }
        3 => gaps.grow_by(rng.below(80), [15, 29][rng.below(2)] * 4096 + rng.between(-1, 1))
        4 => gaps.grow_by(rng.below(300), rng.between(5, 40) * 4096)
        else => gaps.push(rng.below(1 << 22))
      }
    }
  }

  var time = 0
  gaps[..count].map(gap => {
    time += gap
    time
  })
}

test "lanes match one crossing at a time, whatever the trouble" (seed: u32) {
  var rng = random.new(seed)
  count = [100, 703, 704, 3000, 9000, round_size + 900][rng.below(6)]
  times = rough_crossings(seed, count, [10, 100, 1000, 100_000][rng.below(4)])
  _ = check_lanes(times, cut: [0, rng.below(count)][rng.below(2)])
}

test "lanes match across a silence, or a tone, that's as slow as they can take or slower" {
  var times = rough_crossings(1, 4000, 1000)
  (at, count, gap) =
    (each(0, 1, 1500), each(1, 17), each(longest_gap - 1, longest_gap, 100_000_000))
  for i in at..times.size { times[i] += gap * min(i - at + 1, count) }
  _ = check_lanes(times)
  _ = check_lanes(times, cut: at + count)
}

test "on a good tape, nearly all bits come a leg at a time" {
  used = check_lanes(rough_crossings(each(1, 2, 3), round_size, 1_000_000))
  expect used > round_size / leg_size * 92 / 100
}
