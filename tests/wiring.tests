// Helpers that drive a source and a head by hand, for tests that have to see every event or symbol.

import ../link/fiber { Fiber }
import ../link/message { Kind }
import ../link/packet { Channel }
import ../link/symbol { packet_start }
import ../simulation { Direction }
import ../triglink { Address, Event, Head, Outcome, Source, Symbol, idle }

// A symbol that comes out of a fiber in place of the true one.
pub data Wrong { direction: Direction, symbol: Symbol }

// Carries what a source has transmitted from the tick `start` to a head, and returns what comes
// back in the same ticks. A wrong symbol is the first tick's.
pub fn there_and_back(
  edit fiber: Fiber,
  edit head: Head,
  start: Int,
  sent: [Symbol],
  wrong: Wrong?,
  report: fn(Int, Event),
) -> List<Symbol> {
  var arrived = List.filled(sent.size, idle), answers = List.filled(sent.size, idle)
  fiber.down.carry(start, sent, edit arrived)
  if wrong is some(Wrong { direction: :down, symbol }) { arrived[0] = symbol }
  head.run(arrived, edit answers, report)
  fiber.up.carry(start, answers, edit arrived)
  if wrong is some(Wrong { direction: :up, symbol }) { arrived[0] = symbol }
  arrived
}

// A source and one head, at the ends of a fiber.
pub data Link {
  source: Source = Source(100, reach: 30),
  head: Head = Head(1, 100, 100),
  fiber: Fiber = Fiber(10),

  // `run` logs each symbol that leaves, the address of each probe and each of the head's events.
  sent: List<Symbol> = [],
  probed: List<Address> = [],
  events: List<Text> = [],
}

// Runs the ticks in one call of each device, and returns what the source transmitted.
pub fn Link.run_slice(
  edit self,
  ticks: Size,
  wrong: Wrong?,
  report: fn(Int, Event),
) -> List<Symbol> {
  start = @source.now
  var leaving = List.filled(ticks, idle)
  @source.transmit(edit leaving)
  @source.listen(there_and_back(edit @fiber, edit @head, start, leaving, wrong, report))
  leaving
}

// Runs a tick at a time, and keeps the logs.
pub fn Link.run(edit self, ticks: Size) {
  for _ in 0..ticks {
    var events = List<Text>()
    leaving = @run_slice(1, none, (_, event) => events.push("{event}"))
    @sent += leaving
    @events += events
    if @just_addressed(:probe) is some(head) { @probed.push(head) }
  }
}

// If the last symbol sent gave a message this kind, returns the head that the message is for.
pub fn Link.just_addressed(self, kind: Kind) -> Address? {
  [start, high, low, channel, last] = @sent.last_items(5) else return none
  is_message = start == packet_start and channel == Int(Channel.calibration)
  if is_message and last == Int(kind) { 256 * high + low } else { none }
}

// Runs until a calibration of the head has ended.
pub fn Link.calibrate(edit self, head: Address) -> Outcome {
  @source.calibrate(head)
  loop {
    @run(1)
    if @source.outcome() is some(outcome) { return outcome }
  }
}
