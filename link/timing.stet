// How the fixed delay is spent. For every trigger and every head, it's the sum of:
//
//   wait              at the source, behind other triggers
//   frame_size - 1    from the frame's first symbol to its last
//   path              in fibers and repeaters
//   pad               in the head's delay line, which makes up for a short path
//   max_wait - wait   in the head's queue, which makes up for a short wait
//
// Claims spell these sizes out as numbers, which proofs/numbers.stet explains.

import ./trigger { frame_size, max_wait }

// A pad is sent to its head in 16 bits.
pub const max_ticks = 0xffff

// The part of the fixed delay that isn't left for the path and the pad.
pub const overhead = max_wait + frame_size - 1

pub type Ticks = Int where 0 <= it <= max_ticks
pub type Delay = Int where overhead <= it <= max_ticks

// Returns the pad that brings a path up to the fixed delay, or none if the path is too long.
pub fn pad_for(path: Ticks, delay: Delay) -> Ticks? {
  claim if result is some(pad) { 19 + path + pad == delay } else { 19 + path > delay }

  Ticks.of(delay - overhead - path)
}
