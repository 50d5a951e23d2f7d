// Says how much damage it takes to make a trigger that was never sent. One wrong symbol in any five
// can't, and damage.tests shows that two can.

import ../symbol { Symbol, trigger_end, trigger_start }
import ../trigger { Frame, Trigger }
import ./schedule { announced }

// Whether a trigger's start and end are only found in intact triggers.
pub spec fn is_well_framed(line: [Symbol]) -> Bool {
  opaque
  every at in 0..line.size {
    (line[at] != trigger_start or is_trigger_at(line, at))
      and (line[at] != trigger_end or is_trigger_at(line, at - 4))
  }
}

spec fn is_trigger_at(line: [Symbol], at: Int) -> Bool {
  0 <= at <= line.size - 5 and trigger.decode(frame_at(line, at)) is not none
}

spec fn frame_at(line: [Symbol], at: Int) -> Frame {
  require 0 <= at <= line.size - 5

  [line[at], line[at + 1], line[at + 2], line[at + 3], line[at + 4]]
}

// Wrong symbols that are at least five ticks apart can lose triggers, but not invent or alter one,
// whatever the packets hold.
pub proof fn scattered_damage_invents_nothing(sent: [Symbol], got: [Symbol]) {
  require is_well_framed(sent), got.size <= sent.size
  require every later in 0..got.size {
    every earlier in max(later - 4, 0)..later {
      got[earlier] == sent[earlier] or got[later] == sent[later]
    }
  }

  claim every shot in announced(got) { announced(sent[..got.size]).has(shot) }

  if got.size > 0 { scattered_damage_invents_nothing(sent, got[..got.size - 1]) }
  if schedule.last_trigger(got) is not none {
    at = got.size - 5
    trigger.one_wrong_symbol_is_caught(frame_at(sent, at), frame_at(got, at))
  }
}

pub proof fn frame_keeps_framing(line: [Symbol], sent: Trigger) {
  require is_well_framed(line)

  claim is_well_framed(line + trigger.encode(sent)[..])

  trigger.intact_frame_passes(sent)
}

pub proof fn ordinary_keeps_framing(line: [Symbol], more: [Symbol]) {
  require is_well_framed(line), schedule.is_ordinary(more)

  claim is_well_framed(line + more)
}
