// A head's trigger queue: four slots that are packed into two words, so that they all count down at
// once. Slot 0 is in the lowest bits, and has the newest trigger.

import ./trigger { Trigger, Wait, max_wait, queue_depth }

const lowest_bits: u64 = 0x0001_0001_0001_0001

// A slot has 16 bits of `fuses` and 8 of `codes`. Bit n of its fuse is set if it fires n ticks from
// now, and the fuse is 0 if the slot is empty.
pub data Shots { fuses: u64 = 0, codes: u32 = 0 }

type Slot = Int where 0 <= it < queue_depth

pub fn Shots.fuse(self, slot: Slot) -> u16 { u16.wrap(@fuses >> (16 * slot)) }

pub fn Shots.code(self, slot: Slot) -> u8 { u8.wrap(@codes >> (8 * slot)) }

pub fn Shots.is_empty(self) -> Bool { @fuses == 0 }

// The codes of the shots that fire so many ticks from now, oldest first.
pub spec fn Shots.due_in(self, ticks: Wait) -> [u8] {
  @code_if_due(3, ticks) + @code_if_due(2, ticks) + @code_if_due(1, ticks) + @code_if_due(0, ticks)
}

spec fn Shots.code_if_due(self, slot: Slot, ticks: Wait) -> [u8] {
  if is_lit(@fuse(slot), ticks) { [@code(slot)] } else { [] }
}

spec fn is_lit(fuse: u16, ticks: Wait) -> Bool { (fuse >> ticks) & 1 == 1 }

internal fn Shots.pushed(self, arrived: Trigger) -> Shots {
  proved require @fuse(3) == 0

  claim result.fuse(0) == u16(1) << (15 - arrived.wait) and result.code(0) == arrived.code by bits
  claim every slot in 0..3 {
    result.fuse(slot + 1) == @fuse(slot) and result.code(slot + 1) == @code(slot)
  } by bits

  claim every ticks in 0..16 {
    result.due_in(ticks)
      == @due_in(ticks) + if ticks == 15 - arrived.wait { [arrived.code] } else { [] }
  }

  Shots {
    fuses: (@fuses << 16) | (u64(1) << (max_wait - arrived.wait)),
    codes: (@codes <<% 8) | u32(arrived.code),
  }
}

// Visits the codes of the shots that fire now, oldest first.
pub inline fn Shots.each_due(self, visit: fn(u8)) {
  if @fuses & lowest_bits == 0 { return }

  // In a loop, proofs would need an invariant for each closure that's passed in.
  @visit_if_due(3, visit)
  @visit_if_due(2, visit)
  @visit_if_due(1, visit)
  @visit_if_due(0, visit)
}

inline fn Shots.visit_if_due(self, slot: Slot, visit: fn(u8)) {
  if @fuse(slot) & 1 == 1 { visit(@code(slot)) }
}

// Returns the queue as it is one tick later.
pub fn Shots.burned(self) -> Shots {
  claim every slot in 0..4 { result.fuse(slot) == @fuse(slot) / 2 } by bits
  claim result.codes == @codes
  claim every ticks in 0..15 { result.due_in(ticks) == @due_in(ticks + 1) }
  claim result.due_in(15).is_empty()

  Shots { fuses: (@fuses & ~lowest_bits) >> 1, codes: @codes }
}
