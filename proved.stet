// This file is only here for its proofs.

import ./link/proofs/observer { Observer }
import ./link/proofs/rig
import ./triglink { Address, Head, Source, Symbol, Ticks, idle }

// On Head.run itself, this claim would also bind the closure that its caller passes.
pub fn run_head(edit head: Head, input: [Symbol], edit output: [Symbol]) {
  require output.size == input.size

  claim never allocates

  head.run(input, edit output, (_, _) => {})
}

// Whatever arrives, a head only fires after `calibrated`, and before the next `calibration_lost`.
pub fn observe_new_head(
  address: Address,
  max_pad: Ticks,
  buffer_size: u32,
  blocks: [List<Symbol>],
) -> Observer {
  claim not result.has_fired_uncalibrated

  var head = Head(address, max_pad, buffer_size), told = Observer()
  for input in blocks {
    invariant told.agrees_with(head)

    var output = List.filled(input.size, idle)
    told.run(edit head, input, edit output)
  }

  told
}

// After a refusal, the next trigger is accepted exactly if it's offered at `retry_at` or later.
pub fn retry_at_is_exact(edit source: Source, code: u8, edit meanwhile: [Symbol]) -> Bool {
  claim result

  _ = source.trigger(code) catch refusal {
    source.transmit(edit meanwhile)
    _ = source.trigger(code) catch _ { return source.now < refusal.retry_at }
    return source.now >= refusal.retry_at
  }

  true
}

// Its first claim is the main promise: a calibrated head fires on the tick that the source gave.
pub type Rig = rig.Rig
