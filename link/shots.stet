// A head's trigger queue: four slots that are packed into two words, so that they all count down at
// once. Slot 0 is in the lowest bits, and has the newest trigger.

import ./trigger { Trigger, max_wait, queue_depth }

const lowest_bits: u64 = 0x0001_0001_0001_0001

// A slot has 16 bits of `fuses` and 8 of `codes`. Bit n of its fuse is set if it fires n ticks from
// now, and the fuse is 0 if the slot is empty.
pub data Shots { fuses: u64 = 0, codes: u32 = 0 }

type Slot = Int where 0 <= it < queue_depth

pub fn Shots.fuse(self, slot: Slot) -> u16 { u16.wrap(@fuses >> (16 * slot)) }

pub fn Shots.code(self, slot: Slot) -> u8 { u8.wrap(@codes >> (8 * slot)) }

pub fn Shots.is_empty(self) -> Bool { @fuses == 0 }

pub fn Shots.pushed(self, arrived: Trigger) -> Shots {
  proved require @fuse(3) == 0

  claim result.fuse(0) == u16(1) << (15 - arrived.wait) and result.code(0) == arrived.code by bits
  claim every slot in 0..3 {
    result.fuse(slot + 1) == @fuse(slot) and result.code(slot + 1) == @code(slot)
  } by bits

  Shots {
    fuses: (@fuses << 16) | (u64(1) << (max_wait - arrived.wait)),
    codes: (@codes <<% 8) | u32(arrived.code),
  }
}

// Visits the codes of the shots that fire now, oldest first.
pub inline fn Shots.each_due(self, visit: fn(u8)) {
  if @fuses & lowest_bits == 0 { return }
  for slot in reverse 0..queue_depth {
    if @fuse(slot) & 1 == 1 { visit(@code(slot)) }
  }
}

// Returns the queue as it is one tick later.
pub fn Shots.burned(self) -> Shots {
  claim every slot in 0..4 { result.fuse(slot) == @fuse(slot) / 2 } by bits
  claim result.codes == @codes

  Shots { fuses: (@fuses & ~lowest_bits) >> 1, codes: @codes }
}
