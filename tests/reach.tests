// Head 1 is beyond the source's reach, so its answers come late, and can meet those of head 2.

import ../simulation { Network }
import ../triglink { Address, Branch, Head, Outcome, Source }

fn Network.visit_outcome(self, head: Address) -> Outcome? { @source.record(head)?.visit?.outcome }

test "a head that's mended is calibrated again, however far the one before it is" {
  set_time_limit(120s)
  (length, block) = (each(301..=899), each(64, 1))
  var network = Network(Source(250, reach: 300))
  _ = network.add_head(Head(1, 250, 0), length)
  fiber = network.add_head(Head(2, 250, 0), 120)
  network.cut_fiber(fiber)
  network.source.watch([1, 2], 1000)
  healthy = Outcome.calibrated(Branch { path: 120, pad: 111 })
  while network.source.now < 204_800 {
    if network.source.now == 12_800 { network.replace_fiber(fiber, 120) }
    network.run(block)

    // The runs that go a tick at a time would take too long to finish.
    if block == 1 and network.visit_outcome(2) == healthy { break }
  }

  expect network.visit_outcome(2) == healthy and network.visit_outcome(1) == :no_answer
}
