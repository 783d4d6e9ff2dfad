// Shows how much wear is survivable, by reading one tape back at rising levels of each fault.
import parallel
import random
import ./block { Block }
import ./packet { Packet }
import ./pattern
import ./reader { Reader }
import ./recorder
import ./wear { Ager, Wear }

// Each fault is tried at 1 to `levels` times its step.
table Fault | title: Str       | unit: Str   | step: Int {
  years     | "Years in a drawer (wow, hiss and stretch together)" | " years" | 10
  wow       | "Wow alone"      | "%"         | 4
  hiss      | "Hiss alone"     | "%"         | 10
  stretch   | "Stretch alone"  | "%"         | 6
  dropouts  | "Dropouts alone" | " a minute" | 15
}

const levels = 10
const bar_width = 40

fn Fault.wear(self, amount: F64) -> Wear {
  match self {
    :years => wear.after_years(amount)
    :wow => Wear { wow: amount }
    :hiss => Wear { hiss: amount }
    :stretch => Wear { stretch: amount }
    :dropouts => Wear { dropouts: amount }
  }
}

// A wrong block is one that passed its check, and yet isn't what was saved.
data Outcome { recovered: Int = 0, wrong: Int = 0 }

// Records, ages and reads the tape in one stream, so that it's never held in memory.
fn trial(saved: [Block], faults: Wear, seed: Int) -> Outcome {
  var ager = Ager(faults, seed), reader = Reader(), outcome = Outcome {}
  recorder.record(saved.map(good => good.pattern), 0, fresh => {
    ager.feed(fresh, worn => reader.feed(worn, good => outcome.count(good, saved)))
  })

  ager.finish(worn => reader.feed(worn, good => outcome.count(good, saved)))
  reader.flush(good => outcome.count(good, saved))
  outcome
}

fn Outcome.count(edit self, heard: Packet, saved: [Block]) {
  :block(found) = heard else return
  if saved.get(found.number - 1) == found { @recovered += 1 } else { @wrong += 1 }
}

// The outcomes are in order of level.
fn chart(fault: Fault, outcomes: [Outcome], count: block.Number) -> Text {
  survived = outcomes.find_where(outcome => outcome.recovered < count) else outcomes.size
  verdict = if survived == 0 {
    "blocks were lost even at {fault.step}{fault.unit}"
  } else {
    "nothing lost up to {survived * fault.step}{fault.unit}"
  }

  var text = "{fault.title}: {verdict}\n"
  for index, outcome in outcomes {
    // This rounds down, so that a bar is full only if every block came back.
    bar = "#".repeat(bar_width * outcome.recovered / count).pad_end(bar_width, '.')
    amount = "{(index + 1) * fault.step}{fault.unit}".pad_start(14)
    text.add("{amount}  {bar}  {outcome.recovered}\n")
  }

  text
}

pub fn report(count: block.Number, seed: Int) -> Text {
  var rng = random.new(seed)
  saved = block.numbered(List.filled_by(count, _ => pattern.made_up(edit rng)))

  var text = "Blocks recovered, out of {count}\n\n", wrong = 0
  for fault in Fault.all {
    outcomes = parallel.filled_by(levels, index => {
      trial(saved, fault.wear(F64((index + 1) * fault.step)), seed)
    })

    text.add("{chart(fault, outcomes, count)}\n")
    wrong += outcomes.sum(outcome => outcome.wrong)
  }

  "{text}Damaged blocks that were passed off as patterns: {wrong}\n"
}
