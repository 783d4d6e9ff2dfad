// The crossings of these digits, where `period` gives each bit's length in samples.
fn crossings_of(digits: Str, start: Int = 100_000, period: fn(Int) -> F64) -> List<Int> {
  var times = [start] + List<Int>(), time = start
  for position, digit in digits.bytes {
    ticks = (period(position) * 4096.0).to_int() else panic("a period is small")
    if digit == '1' { times.push(time + ticks / 2) }
    time += ticks
    times.push(time)
  }

  times
}

fn digits_from(times: [Int]) -> Text {
  var clock = BitClock(), digits = ""
  for time in times {
    clock.cross(time, bit => digits.push(if bit { '1' } else { '0' }))
  }

  digits
}

const lead_in = "0".repeat(44)
const message = "1101001000100001111111111111111111111111000000001".repeat(8)

// The message, behind enough of its lead-in for it to be framed.
const framed = "0".repeat(12) + message

test "locks on at any speed in its range" {
  period = F64(each(15..=29))
  expect digits_from(crossings_of(lead_in + message, period: _ => period)).ends_with(framed)
}

test "gives no bits without a lead-in" {
  expect digits_from(crossings_of(message, period: _ => 20.0)) == ""
}

test "follows a speed that drifts far from the lead-in's" {
  drift = each(-0.02, 0.022)  // A bit ends up as 11.3 or 29.6 samples, near the clock's limits.
  times = crossings_of(lead_in + message, period: position => 20.0 + drift * F64(position))
  expect digits_from(times).ends_with(framed)
}

test "a spike that crosses and comes back changes no bit" {
  times = crossings_of(lead_in + message, period: _ => 20.0)
  for at in 50..times.size - 2 {
    spike = [times[at] + 4096, times[at] + 2 * 4096]
    expect digits_from(times[..at + 1] + spike + times[at + 1..]).ends_with(framed)
  }
}

test "a long silence loses the lock, and isn't read as bits" {
  times = crossings_of(lead_in, period: _ => 20.0)
  expect digits_from(times + [1 << 40]).size < 60
}

test "locks on again whatever came before" (gaps: List<u16>, was_fast: Bool, is_fast: Bool) {
  var times = crossings_of(lead_in + "11", period: _ => if was_fast { 15.0 } else { 29.0 })
  for gap in gaps { times.push(times[times.size - 1] + 4 * Int(gap)) }
  next = crossings_of(lead_in + message, start: times[times.size - 1], period: _ => if is_fast {
    15.0
  } else {
    29.0
  })

  expect digits_from(times + next[1..]).ends_with(framed)
}
