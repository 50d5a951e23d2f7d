// Says how many of the caller's packets are still to leave, which a cancel works out by counting
// their ends.

import ../message { Message }
import ../packet { Address, Channel }
import ../symbol { Symbol, dark, packet_end, packet_start, trigger_start }
import ../trigger { Frame }
import ./contents { bulk_in }

// What's left of the source's own message. Its `end` is how many of the waiting symbols have to
// leave before it's out, or 0 if it isn't among them.
pub spec data Own { rest: List<Symbol>, end: Int }

// Whether the ends that are waiting to follow the line are those of the caller's packets and of the
// source's message.
pub spec fn is_countable(line: [Symbol], waiting: [Symbol], own: Own) -> Bool {
  opaque
  ends_are_bulk(line, waiting, own.end)
    and if own.end == 0 {
      own.rest.is_empty()
    } else {
      0 < own.rest.size <= own.end <= waiting.size
        and waiting[own.end - own.rest.size..own.end] == own.rest
        and own.rest.last() == packet_end
    }
}

// Whether each end adds one of the caller's packets to the line, apart from that of the message.
spec fn ends_are_bulk(line: [Symbol], more: [Symbol], own_end: Int) -> Bool {
  opaque
  every count in 1..more.size + 1 { is_bulk_end(line, more, own_end, count) }
}

spec fn is_bulk_end(line: [Symbol], more: [Symbol], own_end: Int, count: Int) -> Bool {
  if not (1 <= count <= more.size) or more[count - 1] != packet_end { return true }
  bulk_in(line + more[..count]).size
    == bulk_in(line + more[..count - 1]).size + if count == own_end { 0 } else { 1 }
}

pub proof fn nothing_waits(line: [Symbol]) {
  claim is_countable(line, [], Own { rest: [], end: 0 })
}

pub proof fn ends_give_the_count(line: [Symbol], waiting: [Symbol], own: Own) {
  require is_countable(line, waiting, own)

  claim bulk_in(line).is_prefix_of(bulk_in(line + waiting))
  claim bulk_in(line + waiting).size - bulk_in(line).size
    == waiting.count(next => next == packet_end) - if own.end > 0 { 1 } else { 0 }

  counting(line, waiting, own.end, waiting.size)
}

proof fn counting(line: [Symbol], more: [Symbol], own_end: Int, count: Int) {
  require ends_are_bulk(line, more, own_end), 0 <= count <= more.size
  require own_end == 0 or (0 < own_end <= more.size and more[own_end - 1] == packet_end)

  claim bulk_in(line).is_prefix_of(bulk_in(line + more[..count]))
  claim bulk_in(line + more[..count]).size - bulk_in(line).size
    == more[..count].count(next => next == packet_end) - if 0 < own_end <= count { 1 } else { 0 }

  if count > 0 { counting(line, more, own_end, count - 1) }
}

pub proof fn packet_joins(line: [Symbol], waiting: [Symbol], own: Own, to: Address, payload: [u8]) {
  require is_countable(line, waiting, own), payload.size <= Size.max_items()

  claim is_countable(line, waiting + packet.framed(to, :bulk, payload), own)

  joining(line, waiting, own.end, to, :bulk, payload)
}

pub proof fn message_joins(
  line: [Symbol],
  waiting: [Symbol],
  was: Own,
  to: Address,
  order: Message,
) {
  require is_countable(line, waiting, was), was.end == 0

  spec longer = waiting + message.framed(to, order)
  claim is_countable(line, longer, Own { rest: message.framed(to, order), end: longer.size })
  claim bulk_in(line + longer) == bulk_in(line + waiting)

  joining(line, waiting, 0, to, :calibration, message.encode(order))
  contents.packet_reads_back(line + waiting, to, :calibration, message.encode(order))
}

proof fn joining(
  line: [Symbol],
  waiting: [Symbol],
  own_end: Int,
  to: Address,
  channel: Channel,
  payload: [u8],
) {
  require ends_are_bulk(line, waiting, own_end), payload.size <= Size.max_items()
  require 0 <= own_end <= waiting.size, channel is :bulk or own_end == 0

  spec added = packet.framed(to, channel, payload)
  spec longer = waiting + added
  spec end = if channel is :bulk { own_end } else { longer.size }
  claim ends_are_bulk(line, longer, end)

  contents.packet_reads_back(line + waiting, to, channel, payload)
  contents.later_symbols_only_add(line + waiting, added[..added.size - 1])
  prove every count in 1..longer.size + 1 { is_bulk_end(line, longer, end, count) } by {
    if count <= waiting.size {
      prove longer[..count] == waiting[..count] and longer[..count - 1] == waiting[..count - 1]
    } else if count == longer.size {
      prove line + longer[..count - 1] == line + waiting + added[..added.size - 1]
    }
  }
}

pub proof fn trigger_cuts_in(line: [Symbol], frame: Frame, waiting: [Symbol], own: Own) {
  require is_countable(line, waiting, own), contents.to_skip(line) == 0, frame[0] == trigger_start
  require every at in 1..5 { frame[at] != packet_start and frame[at] != dark }

  claim is_countable(line + frame[..], waiting, own)

  prove every count in 1..waiting.size + 1 {
    is_bulk_end(line + frame[..], waiting, own.end, count)
  } by {
    contents.trigger_changes_nothing(line, frame, waiting[..count])
    contents.trigger_changes_nothing(line, frame, waiting[..count - 1])
  }
}

pub proof fn symbols_leave(line: [Symbol], waiting: [Symbol], own: Own, gone: Int) {
  require is_countable(line, waiting, own), 0 <= gone <= waiting.size

  spec end = max(own.end - gone, 0)
  spec rest = own.rest[max(own.rest.size - end, 0)..]
  claim is_countable(line + waiting[..gone], waiting[gone..], Own { rest, end })

  spec later = line + waiting[..gone]
  prove every count in 1..waiting.size - gone + 1 {
    is_bulk_end(later, waiting[gone..], end, count)
  }
}

pub proof fn message_stays(
  line: [Symbol],
  waiting: [Symbol],
  own: Own,
  to: Address,
  order: Message,
) {
  require is_countable(line, waiting, own)
  require own.end == own.rest.size or own.rest == message.framed(to, order)
  require every at in 0..own.rest.size - 1 { own.rest[at] != packet_end }

  claim is_countable(line, own.rest, Own { ..own, end: own.rest.size })
  claim own.rest == waiting[own.end - own.rest.size..own.end]
  claim bulk_in(line + own.rest) == bulk_in(line)

  if own.end > own.rest.size {
    joining(line, [], 0, to, :calibration, message.encode(order))
  } else {
    prove every count in 1..own.end + 1 { is_bulk_end(line, own.rest, own.end, count) }
  }

  counting(line, own.rest, own.rest.size, own.rest.size)
}
