// The symbols that wait for the ticks that no trigger needs: the caller's packets, and at most one
// message of the source's own. Room for that message is kept apart, so it takes none of the
// caller's, and is never refused.

import ./message { Message }
import ./packet { Address }
import ./proofs/contents { bulk_in }
import ./proofs/outbound { Own }
import ./queue { Queue }
import ./symbol { Symbol, packet_end }

pub type Outbox {
  queue: Queue,

  // The source's latest message, and the head that it's for.
  pub readonly latest: Message = Message { kind: :probe, serial: 0 },
  pub readonly to: ProofOnly<Address> = proof_only(0),

  // How many symbols have to leave before that message is out, and the tick on which it was.
  pub readonly unsent: Size = 0,
  pub readonly sent_at: Int = 0,
}
  claim @unsent <= @queue.size()
  claim @queue.room() + min(@unsent, message.framed_size) >= message.framed_size

// What's left of the latest message, and where that is among the waiting symbols.
pub spec fn Outbox.own(self) -> Own {
  rest = message.framed(@to, @latest)[max(message.framed_size - @unsent, 0)..]
  Own { rest, end: @unsent }
}

// Whether it has just what it had, and then one whole message, which came after the last had left.
pub spec fn Outbox.has_new_message(self, was: Outbox) -> Bool {
  was.unsent == 0
    and @unsent == @waiting().size
    and @waiting() == was.waiting() + message.framed(@to, @latest)
    and @capacity() == was.capacity()
}

pub spec fn Outbox.has_at_most_a_new_message(self, was: Outbox) -> Bool {
  identical(self, was) or @has_new_message(was)
}

// `capacity` is the room for the caller's packets, in symbols.
pub fn Outbox.new(capacity: Size) -> Outbox {
  Outbox { queue: Queue(capacity + message.framed_size) }
}

pub fn Outbox.waiting(self) -> [Symbol] { @queue.waiting() }

pub fn Outbox.capacity(self) -> Int { @queue.capacity - message.framed_size }

// The caller has the queue's room, less what's kept for a message and isn't in use.
pub fn Outbox.room(self) -> Int { @queue.room() - max(message.framed_size - @unsent, 0) }

pub fn Outbox.add_packet(edit self, to: Address, payload: [u8]) {
  require payload.size + packet.overhead <= @room()

  packet.write(edit @queue, to, :bulk, payload)
}

internal fn Outbox.add_message(edit self, to: Address, next: Message) {
  proved require @unsent == 0

  claim @has_new_message(old self) and @to == to and @latest == next

  message.write(edit @queue, to, next)
  (@latest, @to, @unsent) = (next, proof_only(to), @queue.size())
}

// Moves as many symbols as fit to the front of the output, and returns how many that was. The first
// leaves on the tick `start`.
pub fn Outbox.drain(edit self, start: Int, edit output: [Symbol]) -> Size {
  claim result == min(output.size, (old self).waiting().size)

  count = @queue.drain(edit output)
  if @unsent == 0 { return count }
  if @unsent <= count { @sent_at = start + @unsent - 1 }
  @unsent -= min(@unsent, count)
  count
}

// Throws away all but what's left of the message, and returns how many packets that was. Each has
// one end among the waiting symbols, and so has the message.
pub fn Outbox.cancel_packets(edit self) -> Int {
  ends = @queue.waiting().count(next => next == packet_end)
  kept = min(@unsent, message.framed_size)
  @queue.keep(@unsent - kept, @unsent)
  @unsent = kept
  if kept > 0 { ends - 1 } else { ends }
}

// A message isn't taken for a packet of the caller's, whatever has gone ahead of it on the line.
pub proof fn message_is_not_bulk(line: [Symbol], was: Outbox, now: Outbox) {
  require now.has_at_most_a_new_message(was), outbound.is_countable(line, was.waiting(), was.own())

  claim bulk_in(line + now.waiting()) == bulk_in(line + was.waiting())
  claim outbound.is_countable(line, now.waiting(), now.own())

  if now.unsent != was.unsent {
    outbound.message_joins(line, was.waiting(), was.own(), now.to, now.latest)
  }
}
