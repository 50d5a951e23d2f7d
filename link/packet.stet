// A packet as it's sent. A trigger's frame may come between any two of its symbols.
//
//   packet_start
//   2 bytes       the head's address, high byte first
//   1 byte        the channel: 0 for the caller's data, and 1 for calibration
//   any bytes     the payload
//   4 bytes       the CRC-32C of the bytes above, low byte first
//   packet_end

import crc
import ./queue { Queue }
import ./symbol { Symbol, packet_end, packet_start }

pub const address_size = 2
pub const header_size = address_size + 1
pub const checksum_size = 4

// The symbols that a packet takes besides its payload.
pub const overhead = header_size + checksum_size + 2

pub const default_buffer_size: u32 = 65_536

// Every head in a tree needs one of its own.
pub type Address = u16

pub type Channel = bulk | calibration

pub fn write(edit queue: Queue, address: Address, channel: Channel, payload: [u8]) {
  require payload.size + overhead <= queue.room()

  claim queue.waiting() == (old queue).waiting() + framed(address, channel, payload)
  claim queue.capacity == old queue.capacity

  queue.push(opening(address, channel))
  queue.push_bytes(payload)
  queue.push(closing(address, channel, payload))
}

pub spec fn framed(address: Address, channel: Channel, payload: [u8]) -> [Symbol] {
  opening(address, channel)[..] + symbol.of_bytes(payload) + closing(address, channel, payload)[..]
}

fn header(address: Address, channel: Channel) -> [u8; header_size] {
  [u8(address >> 8), u8.wrap(address), u8(Int(channel))]
}

fn opening(address: Address, channel: Channel) -> [Symbol; 4] {
  bytes = header(address, channel)
  [packet_start, bytes[0], bytes[1], bytes[2]]
}

fn closing(address: Address, channel: Channel, payload: [u8]) -> [Symbol; 5] {
  bytes = crc.crc32c(crc.crc32c(0, header(address, channel)), payload).le_bytes()
  [bytes[0], bytes[1], bytes[2], bytes[3], packet_end]
}

// `bytes` are those that came between a packet's start and its end.
pub fn address_of(bytes: [u8]) -> Address? { bytes.be16(0) }

// Returns none if the bytes aren't those of an intact packet.
pub fn check(bytes: [u8]) -> Channel? {
  end = bytes.size - checksum_size
  if end < header_size or bytes.le32(end) != crc.crc32c(0, bytes[..end]) { return none }
  try Channel.all.get(bytes[address_size])
}
