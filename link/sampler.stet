// Pairs a head's reading with how many triggers were due when the head took it. The ledger is asked
// as soon as that tick has been transmitted, since it may have forgotten it by the time that the
// reading is heard.

import ./ledger { Ledger }
import ./reading { Reading }
import ./tally { Sample }

// `tick` is the first that the latest reading leaves out, and `due` counts the triggers before it.
pub type Sampler { pub readonly tick: Int = 0, due: Int = 0 }

// Whether its tick has come, and it has the true number of the promised ticks before that.
pub spec fn Sampler.has_counted(self, promised: [Int], now: Int) -> Bool {
  @tick <= now and @due == promised.count(each => each < @tick)
}

pub fn Sampler.new() -> Sampler { Sampler {} }

pub fn Sampler.note_due(edit self, ledger: Ledger, tick: Int) {
  (@tick, @due) = (tick, ledger.due_before(tick))
}

pub fn Sampler.sample(self, answer: Reading) -> Sample {
  Sample { tick: @tick, due: @due, life: answer.life, counts: answer.counts }
}
