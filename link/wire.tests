// Helpers that spell out what goes over a fiber.

import ./message { Kind, Message }
import ./packet { Address, Channel }
import ./queue { Queue }
import ./symbol { Symbol }
import ./trigger { Trigger, Wait }

pub fn frame(code: u8, wait: Wait) -> List<Symbol> { trigger.encode(Trigger { code, wait }).list() }

pub fn framed(to: Address, payload: [u8], channel: Channel = :bulk) -> List<Symbol> {
  var line = Queue(payload.size + packet.overhead)
  packet.write(edit line, to, channel, payload)
  line.waiting().list()
}

// A calibration message to or from head 7.
pub fn said(kind: Kind, serial: u32 = 1, pad: u16 = 0) -> List<Symbol> {
  framed(7, message.encode(Message { kind, serial, pad }), :calibration)
}

pub fn quiet(ticks: Size) -> List<Symbol> { List.filled(ticks, symbol.idle) }

pub fn inserted(line: [Symbol], at: Size, extra: [Symbol]) -> List<Symbol> {
  line[..at].list() + extra.list() + line[at..].list()
}
