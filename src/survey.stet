// Shows how much wear is survivable, by reading one tape back at rising levels of each fault.
import parallel
import random
import ./block { Block }
import ./packet { Packet }
import ./pattern
import ./reader { Reader }
import ./recorder
import ./spare
import ./tally { Tally }
import ./wear { Ager, Wear }

// Each fault is tried at 1 to `levels` times its step.
table Fault | title: Str       | unit: Str   | step: Int {
  years     | "Years in a drawer (wow, hiss and stretch together)" | " years" | 10
  wow       | "Wow alone"      | "%"         | 4
  hiss      | "Hiss alone"     | "%"         | 10
  stretch   | "Stretch alone"  | "%"         | 6
  dropouts  | "Dropouts alone" | " a minute" | 15
}

const levels = 10
const bar_width = 40

fn Fault.wear(self, amount: F64) -> Wear {
  match self {
    :years => wear.after_years(amount)
    :wow => Wear { wow: amount }
    :hiss => Wear { hiss: amount }
    :stretch => Wear { stretch: amount }
    :dropouts => Wear { dropouts: amount }
  }
}

// A wrong block is one that passed its check or was rebuilt, and yet isn't what was saved.
data Outcome { recovered: Int = 0, wrong: Int = 0 }

// Records, ages and reads the tape in one stream, so that it's never held in memory.
fn trial(saved: [Block], spares: spare.Count, faults: Wear, seed: Int) -> Outcome {
  var ager = Ager(faults, seed), reader = Reader(), tally = Tally(none), outcome = Outcome {}
  recorder.record(saved.map(good => good.pattern), spares, fresh => {
    ager.feed(fresh, worn => reader.feed(worn, good => outcome.hear(good, edit tally, saved)))
  })

  ager.finish(worn => reader.feed(worn, good => outcome.hear(good, edit tally, saved)))
  reader.flush(good => outcome.hear(good, edit tally, saved))
  tally.end()
  outcome.count_rebuilt(edit tally, saved)
  outcome
}

fn Outcome.hear(edit self, found: Packet, edit tally: Tally, saved: [Block]) {
  if found is :block(good) { @count(good, saved) }
  tally.admit(found)
  @count_rebuilt(edit tally, saved)
}

// Spares follow their group here, so a block that's rebuilt won't be heard later and counted twice.
fn Outcome.count_rebuilt(edit self, edit tally: Tally, saved: [Block]) {
  while tally.next() is some(turn) {
    if tally.is_rebuilt(turn.good.number) { @count(turn.good, saved) }
  }
}

fn Outcome.count(edit self, found: Block, saved: [Block]) {
  if saved.get(found.number - 1) == found { @recovered += 1 } else { @wrong += 1 }
}

// The outcomes are in order of level.
fn chart(fault: Fault, outcomes: [Outcome], count: block.Number) -> Text {
  survived = outcomes.find_where(outcome => outcome.recovered < count) else outcomes.size
  verdict = if survived == 0 {
    "blocks were lost even at {fault.step}{fault.unit}"
  } else {
    "nothing lost up to {survived * fault.step}{fault.unit}"
  }

  var text = "{fault.title}: {verdict}\n"
  for index, outcome in outcomes {
    // This rounds down, so that a bar is full only if every block came back.
    bar = "#".repeat(bar_width * outcome.recovered / count).pad_end(bar_width, '.')
    amount = "{(index + 1) * fault.step}{fault.unit}".pad_start(14)
    text.add("{amount}  {bar}  {outcome.recovered}\n")
  }

  text
}

pub fn report(count: block.Number, spares: spare.Count, seed: Int) -> Text {
  var rng = random.new(seed)
  saved = block.numbered(List.filled_by(count, _ => pattern.made_up(edit rng)))

  with_spares = if spares == 0 {
    ""
  } else {
    ", with {spares.with_noun("spare", "spares")} a group"
  }

  var text = "Blocks recovered, out of {count}{with_spares}\n\n", wrong = 0
  for fault in Fault.all {
    outcomes = parallel.filled_by(levels, index => {
      trial(saved, spares, fault.wear(F64((index + 1) * fault.step)), seed)
    })

    text.add("{chart(fault, outcomes, count)}\n")
    wrong += outcomes.sum(outcome => outcome.wrong)
  }

  "{text}Damaged blocks that were passed off as patterns: {wrong}\n"
}
