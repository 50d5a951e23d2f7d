// Says which packets a stream of symbols holds, once its triggers are taken out. The source and the
// reader are both proved against this.

import crc
import ../packet { Address, Channel }
import ../symbol { Symbol, dark, packet_end, packet_start, trigger_start }
import ../trigger { Frame }

pub spec data Packet { to: Int, channel: Channel, payload: List<u8> }

// Every intact packet that has ended, in order.
pub spec fn packets_in(line: [Symbol]) -> [Packet] {
  last = line.last() else return []
  front = line[..line.size - 1]
  if last == packet_end
      and to_skip(front) == 0
      and open_bytes(front) is some(bytes)
      and parse(bytes) is some(intact) {
    return packets_in(front) + [intact]
  }

  packets_in(front)
}

// The same, without the messages of calibration.
pub spec fn bulk_in(line: [Symbol]) -> [Packet] {
  packets_in(line).filter(each => each.channel is :bulk)
}

pub spec fn bulk_payloads(packets: [Packet]) -> [List<u8>] {
  packets.filter(each => each.channel is :bulk).map(each => each.payload)
}

// The packets that are for one address, and not too large.
pub spec fn share(packets: [Packet], address: Int, max_payload: Int) -> [Packet] {
  packets.filter(each => each.to == address and each.payload.size <= max_payload)
}

// The bytes of the packet that's under way, without the triggers that have cut into it.
pub spec fn open_bytes(line: [Symbol]) -> [u8]? {
  last = try line.last()
  front = line[..line.size - 1]
  if last == packet_start { return some([]) }
  if last == dark { return none }
  bytes = try open_bytes(front)
  if to_skip(front) > 0 or last == trigger_start { return bytes }
  if last <= 0xff { bytes + [u8(last)] } else { none }
}

// How many symbols are still to come of a trigger.
pub spec fn to_skip(line: [Symbol]) -> Int {
  claim 0 <= result <= 4

  last = line.last() else return 0
  earlier = to_skip(line[..line.size - 1])
  if last == packet_start or last == dark { return 0 }
  if earlier > 0 { earlier - 1 } else if last == trigger_start { 4 } else { 0 }
}

// The packet that the bytes between a start and an end make, if they pass the check.
pub spec fn parse(bytes: [u8]) -> Packet? {
  end = bytes.size - 4
  if end < 3 or bytes[2] > 1 or little_endian(bytes[end..]) != crc.crc32c_of(0, bytes[..end]) {
    return none
  }

  channel: Channel = if bytes[2] == 0 { :bulk } else { :calibration }
  Packet { to: 256 * Int(bytes[0]) + bytes[1], channel, payload: bytes[3..end] }
}

// A packet reads back as it was sent, whatever came before it.
pub proof fn packet_reads_back(line: [Symbol], to: Address, channel: Channel, payload: [u8]) {
  require payload.size <= Size.max_items()

  claim packets_in(line + packet.framed(to, channel, payload))
    == packets_in(line) + [Packet { to, channel, payload }]

  header = [u8(to >> 8), u8.wrap(to), u8(Int(channel))][..]
  bytes = header + payload + crc.crc32c_of(0, header + payload).le_bytes()[..]
  prove packet.framed(to, channel, payload)
    == [packet_start] + symbol.of_bytes(bytes) + [packet_end]
  prove parse(bytes) == Packet { to, channel, payload }
  bytes_are_added(line + [packet_start], bytes)
}

// A trigger can go anywhere but inside another, and changes no packet. Nor does one whose last four
// symbols are damaged, unless that makes a packet's start or puts out the light.
pub proof fn trigger_changes_nothing(front: [Symbol], frame: Frame, rest: [Symbol]) {
  require to_skip(front) == 0, frame[0] == trigger_start
  require every at in 1..5 { frame[at] != packet_start and frame[at] != dark }

  spec cut = front + frame[..] + rest
  claim packets_in(cut) == packets_in(front + rest)
  claim open_bytes(cut) == open_bytes(front + rest) and to_skip(cut) == to_skip(front + rest)

  if rest.size > 0 {
    trigger_changes_nothing(front, frame, rest[..rest.size - 1])
  } else {
    trigger_is_skipped(front, frame[..])
  }
}

proof fn trigger_is_skipped(line: [Symbol], part: [Symbol]) {
  require to_skip(line) == 0, 1 <= part.size <= 5, part[0] == trigger_start
  require every next in part { next != packet_start and next != dark }

  claim to_skip(line + part) == 5 - part.size
  claim packets_in(line + part) == packets_in(line) and open_bytes(line + part) == open_bytes(line)

  if part.size > 1 { trigger_is_skipped(line, part[..part.size - 1]) }
}

pub proof fn bytes_are_added(line: [Symbol], more: [u8]) {
  require to_skip(line) == 0

  spec longer = line + symbol.of_bytes(more)
  claim to_skip(longer) == 0 and packets_in(longer) == packets_in(line)
  claim if open_bytes(line) is some(bytes) { open_bytes(longer) == bytes + more }

  if more.size > 0 { bytes_are_added(line, more[..more.size - 1]) }
}

pub proof fn later_symbols_only_add(line: [Symbol], more: [Symbol]) {
  claim packets_in(line).is_prefix_of(packets_in(line + more))
  claim if not more.has(packet_end) { packets_in(line + more) == packets_in(line) }

  if more.size > 0 { later_symbols_only_add(line, more[..more.size - 1]) }
}

// No packet spans a dark tick.
pub proof fn darkness_divides(front: [Symbol], rest: [Symbol]) {
  require rest.first() == dark

  spec line = front + rest
  claim packets_in(line) == packets_in(front) + packets_in(rest)
  claim open_bytes(line) == open_bytes(rest) and to_skip(line) == to_skip(rest)

  if rest.size > 1 { darkness_divides(front, rest[..rest.size - 1]) }
}

pub proof fn nothing_to_skip(line: [Symbol], more: [Symbol]) {
  require to_skip(line) == 0, every next in more { next != trigger_start }

  claim to_skip(line + more) == 0

  if more.size > 0 { nothing_to_skip(line, more[..more.size - 1]) }
}
