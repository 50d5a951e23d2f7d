// Helpers that spell out what goes over a fiber.

import ./message { Kind, Message }
import ./packet { Address, Channel }
import ./queue { Queue }
import ./reading { Counts, Reading }
import ./symbol { Symbol }
import ./trigger { Trigger, Wait }

pub fn frame(code: u8, wait: Wait) -> List<Symbol> { trigger.encode(Trigger { code, wait }).list() }

pub fn framed(to: Address, payload: [u8], channel: Channel = :bulk) -> List<Symbol> {
  var line = Queue(payload.size + packet.overhead)
  packet.write(edit line, to, channel, payload)
  line.waiting().list()
}

// A calibration message to or from head 7.
pub fn said(kind: Kind, serial: u32 = 1, value: u16 = 0) -> List<Symbol> {
  framed(7, message.encode(Message { kind, serial, value }), :calibration)
}

// Head 7's answer to read_counts.
pub fn read_out(serial: u32, life: u16, counts: Counts = Counts {}) -> List<Symbol> {
  framed(7, reading.encode(Reading { serial, life, counts }), :calibration)
}

pub fn quiet(ticks: Size) -> List<Symbol> { List.filled(ticks, symbol.idle) }

pub fn inserted(line: [Symbol], at: Size, extra: [Symbol]) -> List<Symbol> {
  line[..at].list() + extra.list() + line[at..].list()
}
