// The payloads of the calibration channel, apart from a reading. Numbers are written low byte
// first.
//
//   1 byte    the kind, counted from 0 in the order below
//   4 bytes   the serial number of the calibration, which an answer repeats
//   2 bytes   the pad in ticks for set_pad, a number for the head's life for read_counts, or else 0

import ./packet { Address }
import ./queue { Queue }
import ./symbol { Symbol }

// All messages have one size, so a head has always finished one when the next answer is called for.
pub const size = 7
pub const framed_size = size + packet.overhead

// The source sends the first three, and a head answers with the next three. It answers read_counts
// with a reading.
pub type Kind = probe | set_pad | clear_pad | echo | pad_is_set | pad_is_clear | read_counts

pub data Message { kind: Kind, serial: u32, value: u16 = 0 }

pub fn write(edit queue: Queue, address: Address, message: Message) {
  require framed_size <= queue.room()

  claim queue.waiting() == (old queue).waiting() + framed(address, message)
  claim queue.capacity == old queue.capacity

  packet.write(edit queue, address, :calibration, encode(message))
}

// A message's symbols on the fiber.
pub spec fn framed(address: Address, message: Message) -> [Symbol] {
  claim result.size == framed_size

  packet.framed(address, :calibration, encode(message))
}

pub fn encode(message: Message) -> [u8; size] {
  serial = message.serial.le_bytes()
  value = message.value.le_bytes()
  [u8(Int(message.kind)), serial[0], serial[1], serial[2], serial[3], value[0], value[1]]
}

pub fn decode(bytes: [u8]) -> Message? {
  if bytes.size != size { return none }
  Message { kind: try Kind.all.get(bytes[0]), serial: try bytes.le32(1), value: try bytes.le16(5) }
}

expect encode(Message { kind: :set_pad, serial: 0x0102, value: 3 }) == [1, 2, 1, 0, 0, 3, 0]
expect decode([7, 0, 0, 0, 0, 0, 0]) is none
expect decode([0, 0, 0, 0, 0, 0, 0, 0]) is none

test "decoding undoes encoding" (message: Message) { expect decode(encode(message)) == message }
