// This file is only here for its proofs.

import ./triglink { Head, Symbol }

// On Head.run itself, this claim would also bind the closure that its caller passes.
pub fn run_head(edit head: Head, input: [Symbol], edit output: [Symbol]) {
  require output.size == input.size

  claim never allocates

  head.run(input, edit output, (_, _) => {})
}
