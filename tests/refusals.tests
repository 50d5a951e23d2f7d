// The words in which refusals are shown. demo/main.tests has those of TooDense.

import ../simulation { Network }
import ../triglink { Head, Source }

// Returns the text of the call's failure, or none if it succeeds.
fn refusal<E: Shown>(call: fn() fails E) -> Text? {
  call() catch e { return "{e}" }
  none
}

test "each refusal says what's wrong" {
  var network = Network(Source(250, buffer_size: 10, reach: 300))
  edit source = network.source
  expect refusal(() => source.send(1, List.filled(11, u8(0))))
    == "the packet is larger than the source's buffer_size"
  source.send(1, "lens clean")
  expect refusal(() => source.send(1, "lens clean")) == "the packet buffer is full for now"
  source.calibrate(1)
  expect refusal(() => source.calibrate(1)) == "a calibration is already under way"
  expect refusal(() => source.watch([1, 2, 2, 1], 1000))
    == "the address 2 is in the list more than once"
  _ = network.add_head(Head(1), 6)
  expect refusal(() => { _ = network.add_head(Head(1), 120) })
    == "there's already a head with the address 1"
}
