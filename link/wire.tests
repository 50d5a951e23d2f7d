// Helpers that spell out what goes over a fiber.

import ./packet { Address, Channel }
import ./queue { Queue }
import ./symbol { Symbol }
import ./trigger { Trigger, Wait }

pub fn frame(code: u8, wait: Wait) -> List<Symbol> { trigger.encode(Trigger { code, wait }).list() }

pub fn framed(to: Address, payload: [u8], channel: Channel = :bulk) -> List<Symbol> {
  var line = Queue(payload.size + packet.overhead)
  packet.write(edit line, to, channel, payload)
  line.waiting().list()
}

pub fn inserted(line: [Symbol], at: Size, extra: [Symbol]) -> List<Symbol> {
  line[..at].list() + extra.list() + line[at..].list()
}
