// Decides when a message is worth sending again.
//
// A head beyond the reach answers after the source has given up on it, and can garble another
// head's answer. So a message whose answer was garbled is sent again, once for each earlier message
// that the source gave up on. That's enough for every late answer, and noise can't keep it asking
// forever.

import ./message
import ./timing { Ticks, max_ticks }

pub type Repeats {
  limit: Size,

  // How many of the messages that were given up on may yet have a late answer to make up for.
  earned: Size = 0,

  // Whether anything has come back garbled since the latest message was queued.
  is_garbled: Bool = false,
}

// The limit is how many answers can be on their way from the longest path, if the source gives up
// on one message after another.
pub fn Repeats.new(reach: Ticks) -> Repeats {
  Repeats { limit: max_ticks / (reach + message.framed_size) + 1 }
}

pub fn Repeats.note_queued(edit self) { @is_garbled = false }

pub fn Repeats.note_garbled(edit self) { @is_garbled = true }

pub fn Repeats.note_given_up(edit self) { @earned = min(@earned + 1, @limit) }

// Returns whether the latest message, which had no answer, is to be sent again. That uses one up.
pub fn Repeats.spend(edit self) -> Bool {
  if not @is_garbled or @earned == 0 { return false }
  @earned -= 1
  true
}
