// The root of the tree, which decides what goes on the fiber in each tick.

import ./queue { Queue }
import ./symbol { Symbol, idle }
import ./timing { Delay }
import ./trigger { Trigger, frame_size, max_wait, queue_depth }

pub type Source {
  // The ticks from accepting a trigger to firing it.
  pub readonly delay: Delay,

  // The tick of the next symbol to be transmitted, counted from 0.
  pub readonly now: Int,
  triggers: Queue,
}
  claim @triggers.capacity == 4 * frame_size

// A trigger was refused, and will never fire. One that's offered at `retry_at` will be accepted.
pub data TooDense { retry_at: Int }

TooDense is Shown {
  fn text(self) -> Text { "no trigger can meet the fixed delay until tick {@retry_at}" }
}

pub fn Source.new(delay: Delay) -> Source {
  Source { delay, now: 0, triggers: Queue(queue_depth * frame_size) }
}

// Offers a trigger at the current tick, and returns the tick at which the heads will fire it.
pub fn Source.trigger(edit self, code: u8) -> Int fails TooDense {
  spec ahead = (old @triggers).waiting()

  claim fails == (ahead.size > 15)
  claim if fails { identical(self, old self) }

  // The tag is the number of symbols that will leave before this frame does.
  claim if succeeds {
    result == @now + @delay
      and @triggers.waiting() == ahead + trigger.encode(Trigger { code, wait: ahead.size })[..]
  }

  claim never allocates

  backlog = @triggers.size()
  wait = trigger.Wait.of(backlog) else fail TooDense { retry_at: @now + backlog - max_wait }
  @triggers.push(trigger.encode(Trigger { code, wait }))
  @now + @delay
}

// Writes the symbols of the next ticks, one for each place in the output.
pub fn Source.transmit(edit self, edit output: [Symbol]) {
  claim never allocates

  frames = @triggers.drain(edit output)
  output[frames..].fill(idle)
  @now += output.size
}
