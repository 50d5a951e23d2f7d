// Runs random traffic through random trees, and compares it with what SPEC.md promises.

import random { Rng }
import ../simulation { Activity, Direction, Firing, Network, Node }
import ../triglink { Branch, Busy, Delay, Head, Outcome, Repeater, Source, TooDense }
import ./helpers { random_list }

const delay = 200
const head_count = 5
const head_buffer = 300

// A head's address is its position in `paths`.
data Tree { network: Network, paths: List<Int>, nodes: List<Node> }

// Some of its heads are usually too far away.
fn random_tree(edit rng: Rng) -> Tree {
  var network = Network(Source(delay, buffer_size: 600, reach: 500)), paths = List<Int>()
  var forks: List<(Node?, Int)> = [(none, 0)]
  for _ in 0..rng.below(5) {
    (parent, path) = forks[rng.below(forks.size)]
    (length, latency) = (1 + rng.below(80), rng.below(6))
    forks.push((network.add_repeater(Repeater(latency), length, parent), path + length + latency))
  }

  var nodes = forks.filter_map(((node, _)) => node)
  for address in 0..head_count {
    (parent, path) = forks[rng.below(forks.size)]
    length = 1 + rng.below(130)
    nodes.push(network.add_head(Head(u16(address), delay, head_buffer), length, parent))
    paths.push(path + length)
  }

  Tree { network, paths, nodes }
}

fn outcome_for(path: Int, fixed_delay: Int = delay) -> Outcome {
  if path + 19 <= fixed_delay {
    :calibrated(Branch { path, pad: fixed_delay - 19 - path })
  } else {
    :too_far(path)
  }
}

// The model knows nothing of symbols or queues: a trigger takes the fiber for five ticks, and can
// wait 15 for it. A new source keeps the fiber to itself for 15.
type Model { delay: Delay = delay, free_at: Int = 15, fired: List<Firing> = [] }

fn Model.offer(edit self, edit source: Source, code: u8) {
  now = source.now
  fires_at = source.trigger(code) catch refusal {
    expect @free_at - now > 15 and refusal.retry_at == @free_at - 15
    return
  }

  expect @free_at - now <= 15 and fires_at == now + @delay
  @free_at = max(@free_at, now) + 5
  @fired.push(Firing { tick: now + @delay, code })
}

test "triggers, packets and calibrations share the fiber without disturbing each other" (
  seed: u32,
  is_watched: Bool,
) {
  var rng = random.new(seed), tree = random_tree(edit rng), model = Model {}
  edit network = tree.network
  for address, path in tree.paths { expect network.calibrate(u16(address)) == outcome_for(path) }

  var sent = List.filled(head_count, List<List<u8>>()), measured = head_count - 1
  longest_gap = [3, 12, 100][rng.below(3)]
  for _ in 0..400 {
    model.offer(edit network.source, u8(rng.below(256)))
    if rng.chance(0.1) {
      (to, payload) = (rng.below(head_count), rng.bytes(rng.below(301)))
      if is_taken(edit network.source, to, payload) { sent[to].push(payload) }
    }

    if is_watched and rng.chance(0.03) {
      network.source.watch(random_list(edit rng, head_count + 1), rng.below(300))
    }

    if network.source.outcome() is some(outcome) {
      expect outcome == outcome_for(tree.paths[measured])
      measured = rng.below(head_count)
      network.source.calibrate(u16(measured))
    }

    network.run(rng.below(longest_gap))
  }

  network.run(1500)
  for address, path in tree.paths {
    fired = if path + 19 <= delay { model.fired } else { [] }
    expect network.take_activity(u16(address)) == Activity { fired, packets: sent[address] }
  }
}

fn is_taken(edit source: Source, to: Int, payload: [u8]) -> Bool {
  source.send(u16(to), payload) catch :full { return false }
  true
}

// A packet that hasn't wholly left, and how many of its symbols have.
type Pending { to: Int, payload: List<u8>, gone: Int = 0 }

// What the heads are owed, going by README.md's rules for cancelling. A packet takes nine ticks
// more than its payload, and only moves on a tick that no trigger has.
type Deliveries { pending: List<Pending> = [], owed: List<Activity> }

fn Deliveries.advance(edit self) {
  edit first = @pending.first() else return
  first.gone += 1
  if first.gone < first.payload.size + 9 { return }
  Pending { to, payload, .. } = @pending.remove(0)
  if payload.size <= head_buffer {
    @owed[to].packets.push(payload)
  } else {
    @owed[to].dropped_packets += 1
  }
}

fn Deliveries.cancel(edit self) -> Int {
  if @pending.first() is some(first) and first.gone >= 3 { @owed[first.to].dropped_packets += 1 }
  replace(edit @pending, []).size
}

test "a cancel takes just the packets that haven't left, among triggers" (seed: u32) {
  var rng = random.new(seed), tree = random_tree(edit rng), model = Model {}
  var deliveries = Deliveries { owed: List.filled(head_count, Activity {}) }
  edit network = tree.network
  for address, path in tree.paths { expect network.calibrate(u16(address)) == outcome_for(path) }

  (longest_gap, largest) = ([3, 12, 100][rng.below(3)], [2, 20, 601][rng.below(3)])
  for _ in 0..400 {
    if rng.chance(0.3) { model.offer(edit network.source, u8(rng.below(256))) }
    if rng.chance(0.15) { expect network.source.cancel() == deliveries.cancel() }
    for _ in 0..rng.below(3) {
      (to, payload) = (rng.below(head_count), rng.bytes(rng.below(largest)))
      fits = deliveries.pending.sum(each => each.payload.size + 9 - each.gone) + payload.size <= 600
      expect is_taken(edit network.source, to, payload) == fits
      if fits { deliveries.pending.push(Pending { to, payload }) }
    }

    ticks = rng.below(longest_gap)
    for _ in max(network.source.now, model.free_at)..network.source.now + ticks {
      deliveries.advance()
    }

    network.run(ticks)
  }

  expect network.source.cancel() == deliveries.cancel()
  network.run(1500)
  for address, path in tree.paths {
    fired = if path + 19 <= delay { model.fired } else { [] }
    expect network.take_activity(u16(address)) == Activity { ..deliveries.owed[address], fired }
  }
}

test "cancels cost no calibration, visit or trigger, and no packet that they don't count" (
  seed: u32,
) {
  var rng = random.new(seed), tree = random_tree(edit rng), model = Model {}
  edit network = tree.network
  for address, path in tree.paths { expect network.calibrate(u16(address)) == outcome_for(path) }

  var kept = List<Pending>(), measured = head_count - 1
  (longest_gap, largest) = ([6, 20, 100][rng.below(3)], [2, 20, 301][rng.below(3)])
  network.source.watch(random_list(edit rng, head_count), rng.below(300))
  for _ in 0..600 {
    if rng.chance(0.2) { model.offer(edit network.source, u8(rng.below(256))) }
    for _ in 0..rng.below(3) {
      if rng.chance(0.4) { kept.truncate(kept.size - network.source.cancel()) }
      (to, payload) = (rng.below(head_count), rng.bytes(rng.below(largest)))
      if rng.chance(0.3) and is_taken(edit network.source, to, payload) {
        kept.push(Pending { to, payload })
      }
    }

    if network.source.outcome() is some(outcome) {
      expect outcome == outcome_for(tree.paths[measured])
      measured = rng.below(head_count)
      network.source.calibrate(u16(measured))
    }

    network.run(rng.below(longest_gap))
    for address, path in tree.paths {
      visit = network.source.record(u16(address))?.visit else continue
      expect visit.outcome == outcome_for(path)
    }
  }

  for _ in 0..60 { network.run(100) }
  expect network.source.outcome() == outcome_for(tree.paths[measured])
  for address, path in tree.paths {
    activity = network.take_activity(u16(address))
    expect activity.fired == if path + 19 <= delay { model.fired } else { [] }
    expect activity.packets == kept.filter(each => each.to == address).map(each => each.payload)
  }
}

test "noise can lose a trigger or a packet, but can't alter or invent one" (seed: u32) {
  var rng = random.new(seed), tree = random_tree(edit rng), model = Model {}
  edit network = tree.network
  var sent = List.filled(head_count, List<List<u8>>())
  for _ in 0..600 {
    model.offer(edit network.source, u8(rng.below(256)))
    (to, payload) = (rng.below(head_count), rng.bytes(rng.below(20)))
    if rng.chance(0.3) and is_taken(edit network.source, to, payload) { sent[to].push(payload) }
    network.source.calibrate(u16(to)) catch Busy(_) {}

    node = tree.nodes[rng.below(tree.nodes.size)]
    network.flip_bits(node, network.source.now, u16(rng.below(512)), Direction.all[rng.below(2)])
    network.run(rng.below(40))
  }

  network.run(1500)
  for address in 0..head_count {
    activity = network.take_activity(u16(address))
    expect is_subsequence(activity.fired, model.fired)
    expect is_subsequence(activity.packets, sent[address])
  }
}

// What one head may do, what it has to and what it did, with ticks counted from the first source's.
type Comparison {
  allowed: Activity = Activity {},
  required: Activity = Activity {},
  actual: Activity = Activity {},
}

test "a source inherits no pad, answer or half-sent packet from those before it" (seed: u32) {
  var rng = random.new(seed), tree = random_tree(edit rng), start = 0
  var comparisons = List.filled(head_count, Comparison {})
  for turn in 1..=12 {
    // Some are replaced before a head has heard of them, and the last lets everything arrive.
    ticks = if turn == 12 { 2000 } else { rng.below([20, 300, 1500, 4000][rng.below(4)]) }
    run_new_source(edit tree, edit rng, start, ticks, edit comparisons)
    start += tree.network.source.now
  }

  for compared in comparisons {
    expect is_subsequence(compared.actual.fired, compared.allowed.fired)
    expect is_subsequence(compared.required.fired, compared.actual.fired)
    expect is_subsequence(compared.actual.packets, compared.allowed.packets)
    expect is_subsequence(compared.required.packets, compared.actual.packets)
  }
}

// Every source calibrates the heads in the same order, so that old answers look like new ones.
fn run_new_source(
  edit tree: Tree,
  edit rng: Rng,
  start: Int,
  ticks: Int,
  edit comparisons: [Comparison],
) {
  reach = tree.paths.max() else panic("a tree has heads")
  var model = Model { delay: 100 + rng.below(120) }, ended_at = List<Int>()
  edit network = tree.network
  network.source = Source(model.delay, 600, reach)
  network.source.calibrate(0)
  while network.source.now < ticks {
    if rng.chance(0.5) { model.offer(edit network.source, u8(rng.below(256))) }
    (to, payload) = (rng.below(head_count), rng.bytes(rng.below(60)))
    if rng.chance(0.1) and is_taken(edit network.source, to, payload) {
      comparisons[to].allowed.packets.push(payload)

      // That's long enough for a full buffer to leave.
      if network.source.now + 1000 < ticks { comparisons[to].required.packets.push(payload) }
    }

    network.run(rng.below(30))
    if ended_at.size < head_count and network.source.outcome() is some(outcome) {
      expect outcome == outcome_for(tree.paths[ended_at.size], model.delay)
      ended_at.push(network.source.now)
      if ended_at.size < head_count { network.source.calibrate(u16(ended_at.size)) }
    }
  }

  for address, path in tree.paths {
    edit compared = comparisons[address]
    activity = network.take_activity(u16(address))
    compared.actual.fired += later(activity.fired, start)
    compared.actual.packets += activity.packets
    if address > ended_at.size or path + 19 > model.delay { continue }
    compared.allowed.fired += later(model.fired, start)
    since = ended_at.get(address) else continue
    due = model.fired.filter(firing => since <= firing.tick < network.source.now)
    compared.required.fired += later(due, start)
  }
}

fn later(fired: [Firing], ticks: Int) -> List<Firing> {
  fired.map(firing => Firing { ..firing, tick: firing.tick + ticks })
}

fn is_subsequence<T: Equal>(part: [T], whole: [T]) -> Bool {
  var matched = 0
  for item in whole {
    if matched < part.size and part[matched] == item { matched += 1 }
  }

  matched == part.size
}
