// A head's answer to read_counts, on the calibration channel. Numbers are written low byte first.
//
//   4 bytes       the serial number of the calibration
//   2 bytes       the number of the head's life
//   4 * 8 bytes   its counts, in the order below
//
// The counts are totals since the head started, and reading doesn't clear them, so a lost answer
// costs nothing. A head can't tell one start from another, so the first read_counts that it gets
// gives its life a number, which it keeps until it restarts.

import ./packet { Address }
import ./queue { Queue }

pub const size = 38
pub const framed_size = size + packet.overhead

pub type Count = Int where it >= 0

// How many times a head has reported each of these events.
pub data Counts {
  fired: Count = 0,
  rejected_triggers: Count = 0,
  dropped_packets: Count = 0,
  lost_calibrations: Count = 0,
}

pub data Reading { serial: u32, life: u16, counts: Counts }

pub fn write(edit queue: Queue, address: Address, reading: Reading) {
  require framed_size <= queue.room()

  packet.write(edit queue, address, :calibration, encode(reading))
}

pub fn encode(reading: Reading) -> [u8; size] {
  var bytes = [u8(0); size]
  bytes[..4].copy_from(reading.serial.le_bytes())
  bytes[4..6].copy_from(reading.life.le_bytes())
  bytes[6..14].copy_from(u64(reading.counts.fired).le_bytes())
  bytes[14..22].copy_from(u64(reading.counts.rejected_triggers).le_bytes())
  bytes[22..30].copy_from(u64(reading.counts.dropped_packets).le_bytes())
  bytes[30..].copy_from(u64(reading.counts.lost_calibrations).le_bytes())
  bytes
}

pub fn decode(bytes: [u8]) -> Reading? {
  if bytes.size != size { return none }
  counts = Counts {
    fired: try count_at(bytes, 6),
    rejected_triggers: try count_at(bytes, 14),
    dropped_packets: try count_at(bytes, 22),
    lost_calibrations: try count_at(bytes, 30),
  }

  Reading { serial: try bytes.le32(0), life: try bytes.le16(4), counts }
}

fn count_at(bytes: [u8], at: Size) -> Count? { Count.of(try bytes.le64(at)) }

expect decode([0; size + 1]) is none
expect decode([0xff; size]) is none

test "decoding undoes encoding" (reading: Reading) { expect decode(encode(reading)) == reading }
