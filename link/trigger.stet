// A trigger as it's sent, in a frame of five symbols:
//
//   trigger_start
//   3 bytes        8 bits of code, 4 bits of wait and 12 bits of check, highest first
//   trigger_end
//
// The three bytes are a word of the extended Golay code, so any two frames differ in at least eight
// bits. There's a control code at each end so that one damaged symbol can't turn a packet's bytes
// into a trigger, even if the packet holds a trigger's three bytes.

must not panic

import ./symbol { Symbol, is_byte, trigger_end, trigger_start }

pub const frame_size = 5

// The most ticks that a trigger can wait for the fiber. The fixed delay sets this much aside.
pub const max_wait = 15

// The most triggers that the source or a head has to hold at once.
pub const queue_depth = max_wait / frame_size + 1

pub type Wait = Int where 0 <= it <= max_wait
pub type Frame = [Symbol; frame_size]

// The code is the caller's, and the wait is how many ticks the frame was held up at the source.
pub data Trigger { code: u8, wait: Wait }

pub fn encode(trigger: Trigger) -> Frame {
  word = with_check(u32(trigger.code) * 16 + u32(trigger.wait)) ^ check_mask
  [trigger_start, u8.wrap(word >> 16), u8.wrap(word >> 8), u8.wrap(word), trigger_end]
}

// Returns none if the frame fails its check.
pub fn decode(frame: Frame) -> Trigger? {
  if frame[0] != trigger_start or frame[4] != trigger_end { return none }
  if not is_codeword(frame[1], frame[2], frame[3]) { return none }
  Trigger { code: u8(frame[1]), wait: Int(frame[2] >> 4) }
}

fn is_codeword(high: Symbol, middle: Symbol, low: Symbol) -> Bool {
  is_byte(high) and is_byte(middle) and is_byte(low) and syndrome(high, middle, low) == check_mask
}

// Returns the bits in which the check that came differs from the one that its tag calls for.
fn syndrome(high: Symbol, middle: Symbol, low: Symbol) -> u32 {
  word = (u32(high & 0xff) << 16) | (u32(middle & 0xff) << 8) | u32(low & 0xff)
  word ^ with_check(word >> 12)
}

// The check for each bit of a tag alone: its remainder by the polynomial 0xc75, and then a parity
// bit.
const golay_rows: [u32; 12] = [
  0x8eb, 0x93e, 0xa97, 0xdc6, 0x367, 0x6cd, 0xd99, 0x3da, 0x7b4, 0xf68, 0x63b, 0xc75,
]

// This is mixed into the check, so that a line that's stuck at all zeros or all ones fails it.
const check_mask: u32 = 0xa5c

// Appends the check to the low 12 bits of the tag.
fn with_check(tag: u32) -> u32 {
  var word = (tag & 0xfff) << 12
  for bit in 0..12 { word ^= ((tag >> bit) & 1) * golay_rows[bit] }
  word
}

pub proof fn intact_frame_passes(trigger: Trigger) {
  claim decode(encode(trigger)) == trigger

  tag_is_kept(u32(trigger.code) * 16 + u32(trigger.wait))
}

proof fn tag_is_kept(tag: u32) {
  require tag <= 0xfff

  spec word = with_check(tag) ^ check_mask
  claim is_codeword(u8.wrap(word >> 16), u8.wrap(word >> 8), u8.wrap(word)) by bits
  claim u32(u8.wrap(word >> 16)) * 16 + u32(u8.wrap(word >> 8) >> 4) == tag by bits
}

pub proof fn seven_flipped_bits_are_caught(sent: Frame, got: Frame) {
  require decode(sent) is not none

  spec flipped = (sent[0] ^ got[0]).count_ones()
    + (sent[4] ^ got[4]).count_ones()
    + (sent[1] ^ got[1]).count_ones()
    + (sent[2] ^ got[2]).count_ones()
    + (sent[3] ^ got[3]).count_ones()
  claim if 1 <= flipped <= 7 { decode(got) is none }

  codewords_are_far_apart(sent[1], sent[2], sent[3], got[1], got[2], got[3])
}

// On an 8b/10b line, one flipped bit can change a whole symbol.
pub proof fn one_wrong_symbol_is_caught(sent: Frame, got: Frame) {
  require decode(sent) is not none

  spec wrong = Int(sent[0] != got[0])
    + Int(sent[1] != got[1])
    + Int(sent[2] != got[2])
    + Int(sent[3] != got[3])
    + Int(sent[4] != got[4])
  claim if wrong == 1 { decode(got) is none }

  codewords_are_far_apart(sent[1], sent[2], sent[3], got[1], got[2], got[3])
}

proof fn codewords_are_far_apart(a: Symbol, b: Symbol, c: Symbol, x: Symbol, y: Symbol, z: Symbol) {
  spec flipped = (a ^ x).count_ones() + (b ^ y).count_ones() + (c ^ z).count_ones()
  spec wrong = Int(a != x) + Int(b != y) + Int(c != z)

  claim if is_codeword(a, b, c) and is_codeword(x, y, z) {
    wrong == 0 or (wrong >= 2 and flipped >= 8)
  }

  // The code is linear, so two of its words differ by a third.
  prove syndrome(a ^ x, b ^ y, c ^ z) == syndrome(a, b, c) ^ syndrome(x, y, z) by bits
  codewords_are_heavy(a ^ x, b ^ y, c ^ z)
}

proof fn codewords_are_heavy(a: Symbol, b: Symbol, c: Symbol) {
  spec ones = a.count_ones() + b.count_ones() + c.count_ones()
  spec used = Int(a != 0) + Int(b != 0) + Int(c != 0)

  claim if is_byte(a) and is_byte(b) and is_byte(c) and syndrome(a, b, c) == 0 {
    used == 0 or (used >= 2 and ones >= 8)
  } by bits
}
