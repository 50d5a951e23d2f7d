test "the format, worked by hand" {
  // A tag of 0 has only the mask. A tag of 1 gives the polynomial, whose seven ones need a parity
  // bit: 0x18eb, which the mask makes 0x12b7.
  expect encode(Trigger { code: 0, wait: 0 }) == [0x15c, 0x00, 0x0a, 0x5c, 0x1f7]
  expect encode(Trigger { code: 0, wait: 1 }) == [0x15c, 0x00, 0x12, 0xb7, 0x1f7]
}

test "a stuck line fails the check" {
  level: Symbol = each(0x00, 0xff)
  expect decode([trigger_start, level, level, level, trigger_end]) is none
}

test "a frame passes only if it's untouched" (trigger: Trigger, flips: u16) {
  var frame = encode(trigger)
  frame[each(0..frame_size)] ^= flips
  expect decode(frame) == if flips == 0 { some(trigger) } else { none }
}
