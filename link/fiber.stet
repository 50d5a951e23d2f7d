// A simulated fiber, which takes the same time in each direction.

import ./delay_line { DelayLine }
import ./timing { max_ticks }

// A fiber's length in ticks. At 125 million symbols a second, a tick is about 1.6 meters.
pub type Length = Int where 1 <= it <= max_ticks

pub data Fiber { down: DelayLine, up: DelayLine }

pub fn Fiber.new(length: Length) -> Fiber {
  Fiber { down: DelayLine(length), up: DelayLine(length) }
}
