// Runs random traffic through random trees, and compares it with what SPEC.md promises.

import random { Rng }
import ../simulation { Activity, Firing, Network, Node }
import ../triglink { Branch, Head, Outcome, Repeater, Source, TooDense }

pub const delay = 200
pub const head_count = 5

// A head's address is its position in `paths`.
pub data Tree { network: Network, paths: List<Int> }

// Some of its heads are usually too far away.
pub fn random_tree(edit rng: Rng) -> Tree {
  var network = Network(Source(delay, buffer_size: 600, reach: 500)), paths = List<Int>()
  var forks: List<(Node?, Int)> = [(none, 0)]
  for _ in 0..rng.below(5) {
    (parent, path) = forks[rng.below(forks.size)]
    (length, latency) = (1 + rng.below(80), rng.below(6))
    forks.push((network.add_repeater(Repeater(latency), length, parent), path + length + latency))
  }

  for address in 0..head_count {
    (parent, path) = forks[rng.below(forks.size)]
    length = 1 + rng.below(130)
    _ = network.add_head(Head(u16(address), delay, 300), length, parent)
    paths.push(path + length)
  }

  Tree { network, paths }
}

pub fn outcome_for(path: Int) -> Outcome {
  if path + 19 <= delay {
    :calibrated(Branch { path, pad: delay - 19 - path })
  } else {
    :too_far(path)
  }
}

// The model knows nothing of symbols or queues: a trigger takes the fiber for five ticks, and can
// wait 15 for it.
type Model { free_at: Int = 0, fired: List<Firing> = [] }

fn Model.offer(edit self, edit source: Source, code: u8) {
  now = source.now
  fires_at = source.trigger(code) catch refusal {
    expect @free_at - now > 15 and refusal.retry_at == @free_at - 15
    return
  }

  expect @free_at - now <= 15 and fires_at == now + delay
  @free_at = max(@free_at, now) + 5
  @fired.push(Firing { tick: now + delay, code })
}

test "triggers, packets and calibrations share the fiber without disturbing each other" (
  seed: u32,
) {
  var rng = random.new(seed), tree = random_tree(edit rng), model = Model {}
  edit network = tree.network
  for address, path in tree.paths { expect network.calibrate(u16(address)) == outcome_for(path) }

  var sent = List.filled(head_count, List<List<u8>>()), measured = head_count - 1
  longest_gap = [3, 12, 100][rng.below(3)]
  for _ in 0..400 {
    model.offer(edit network.source, u8(rng.below(256)))
    if rng.chance(0.1) {
      (to, payload) = (rng.below(head_count), rng.bytes(rng.below(301)))
      if is_taken(edit network.source, to, payload) { sent[to].push(payload) }
    }

    if network.source.outcome() is some(outcome) {
      expect outcome == outcome_for(tree.paths[measured])
      measured = rng.below(head_count)
      network.source.calibrate(u16(measured))
    }

    network.run(rng.below(longest_gap))
  }

  network.run(1500)
  for address, path in tree.paths {
    fired = if path + 19 <= delay { model.fired } else { [] }
    expect network.take_activity(u16(address)) == Activity { fired, packets: sent[address] }
  }
}

pub fn is_taken(edit source: Source, to: Int, payload: [u8]) -> Bool {
  source.send(u16(to), payload) catch :full { return false }
  true
}
