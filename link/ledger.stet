// Counts the accepted triggers by the ticks that they were promised, in memory that's allocated
// once. It keeps the ticks of those that are still to come, and just the number of the others.

import ./timing { Delay }
import ./trigger { frame_size, queue_depth }

pub type Ledger {
  ticks: List<Int>,
  filled: Size = 0,
  forgotten: Int = 0,

  // Every tick that it has been given. Those that it has forgotten came before the horizon.
  pub readonly promised: ProofOnly<List<Int>> = proof_only([]),
  pub readonly horizon: ProofOnly<Int> = proof_only(0),
}
  claim @filled <= @ticks.size and 0 <= @forgotten and @forgotten + @filled == @promised.size
  claim @promised[@forgotten..] == @ticks[..@filled]
  claim every later in 0..@filled {
    every earlier in 0..later { @ticks[earlier] <= @ticks[later] }
  }
  claim every tick in @promised[..@forgotten] { tick < @horizon }

// It has room for twice the triggers that can be on their way, so that it seldom has to forget.
pub fn Ledger.new(delay: Delay) -> Ledger {
  claim result.promised.is_empty() and result.horizon == 0

  Ledger { ticks: List.filled(2 * (delay / frame_size + queue_depth), 0) }
}

// Notes a trigger that was accepted `now`, and promised for a later tick.
internal fn Ledger.add(edit self, now: Int, tick: Int) {
  proved require @horizon <= now and every earlier in @promised { earlier <= tick }

  claim @promised == old @promised + [tick] and @horizon <= now

  if @filled == @ticks.size {
    past = @ticks.partition_point(earlier => earlier < now)
    @ticks.copy_items(past, 0, @filled - past)
    (@filled, @forgotten, @horizon) = (@filled - past, @forgotten + past, proof_only(now))
  }

  @ticks[@filled] = tick
  @filled += 1
  @promised = proof_only(@promised + [tick])
}

// The tick can't be before the one on which the last trigger was accepted.
pub fn Ledger.due_before(self, tick: Int) -> Int {
  claim if tick >= @horizon { result == @promised.count(earlier => earlier < tick) }

  @forgotten + @ticks[..@filled].partition_point(earlier => earlier < tick)
}
