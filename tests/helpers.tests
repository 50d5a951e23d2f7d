// Helpers for the tests in this folder. Those that drive the devices by hand are in wiring.tests.

import random { Rng }
import ../simulation { Network, Node }
import ../triglink { Address, Branch, Head, Outcome, Repeater, Source }

pub fn padded(path: Int, pad: Int) -> Outcome { :calibrated(Branch { path, pad }) }

pub fn visit_outcome(source: Source, head: Address) -> Outcome? {
  source.record(head)?.visit?.outcome
}

// Some of the addresses below the limit, in any order.
pub fn random_list(edit rng: Rng, limit: Size) -> List<Address> {
  var addresses = List.filled_by(limit, address => Address(address))
  rng.shuffle(edit addresses)
  addresses.first_items(rng.below(limit + 2)).list()
}

// A simulation in which head 1 is `near` and head 2 is `far`.
pub data Plant { network: Network, near: Node, far: Node }

// Head 1 is on 6 ticks of fiber and head 2 on 120, with no repeater.
pub fn direct_plant() -> Plant {
  var network = Network(Source(250, reach: 300))
  near = network.add_head(Head(1), 6)
  far = network.add_head(Head(2), 120)
  Plant { network, near, far }
}

// The tree of README.md's first example, in which head 1 is 6 ticks away and head 2 is 214.
pub fn readme_plant(take source: Source, head_buffer: u32 = 100) -> Plant {
  var network = Network(source)
  hall = network.add_repeater(Repeater(4), 90)
  near = network.add_head(Head(1, 400, head_buffer), 6)
  far = network.add_head(Head(2, 400, head_buffer), 120, hall)
  Plant { network, near, far }
}

// That tree with both heads calibrated, by a source whose delay is 250.
pub fn calibrated_tree(take source: Source, head_buffer: u32 = 100) -> Network {
  var network = readme_plant(source, head_buffer).network
  expect network.calibrate(1) == padded(6, 225) and network.calibrate(2) == padded(214, 17)
  network
}

// Runs in one call, until this is the next tick to be transmitted.
pub fn run_to(edit network: Network, tick: Int) { network.run(tick - network.source.now) }
