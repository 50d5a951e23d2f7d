// What a caller sees of watching: the records and tallies of the heads of a simulated tree. A test
// that has to look at the symbols on the fiber or at a head's events belongs in visits.tests.

import ../simulation { Activity, Firing, Network }
import ../triglink { Address, Head, Outcome, RepeatedAddress, Source }
import ./helpers { Plant, direct_plant, padded, readme_plant, run_to, visit_outcome }

const later = 200_000

fn watched_plant(heads: [Address] = [1, 2], rest: Size = 1000, buffer_size: u32 = 100) -> Plant {
  var plant = readme_plant(Source(250, buffer_size, reach: 300), buffer_size)
  plant.network.source.watch(heads, rest)
  plant
}

fn Plant.offer(edit self, count: Size, gap: Size = 1250) -> List<Firing> {
  var promised = List<Firing>()
  for _ in 0..count {
    promised.push(Firing { tick: @network.source.trigger(7), code: 7 })
    @network.run(gap)
  }

  promised
}

fn Plant.outcome(self, head: Address) -> Outcome? { visit_outcome(@network.source, head) }

fn Plant.ended_at(self, head: Address) -> Int? { @network.source.record(head)?.visit?.ended_at }

// Returns how many were due, fired, rejected, dropped and lost.
fn Plant.counts(self, head: Address) -> [Int; 5]? {
  tally = try @network.source.record(head)?.tally
  [tally.due, tally.fired, tally.rejected_triggers, tally.dropped_packets, tally.lost_calibrations]
}

// Runs a whole round and its rest tick by tick, and gives a copy of the plant at each tick.
fn Plant.on_every_tick(edit self, check: fn(edit Plant)) {
  for _ in 0..2 {
    previous = @ended_at(2)
    while @ended_at(2) == previous { @network.run(1) }
  }

  previous = @ended_at(2)
  while @ended_at(2) == previous {
    var branch = copy self
    check(edit branch)
    @network.run(1)
  }
}

fn after_ten_triggers() -> Plant {
  var plant = watched_plant()
  plant.network.run(later)
  expect plant.outcome(1) == padded(6, 225) and plant.outcome(2) == padded(214, 17)
  expect plant.network.source.outcome() is none

  fired = plant.offer(10)
  plant.network.run(later)
  for head in [Address(1), 2] {
    expect plant.network.take_activity(head) == Activity { fired }
  }

  plant
}

test "heads are calibrated and counted with no call from the caller" {
  plant = after_ten_triggers()
  expect plant.counts(1) == [10, 10, 0, 0, 0] and plant.counts(2) == [10, 10, 0, 0, 0]
  expect plant.network.source.all_calibrated()
}

test "a head that's cut off is noticed, and its tally shows what it missed once it's back" {
  var plant = after_ten_triggers()
  plant.network.cut_fiber(plant.far)
  _ = plant.offer(4)
  plant.network.run(later)
  expect plant.counts(1) == [14, 14, 0, 0, 0] and plant.counts(2) == [10, 10, 0, 0, 0]
  expect plant.outcome(2) == :no_answer and not plant.network.source.all_calibrated()

  plant.network.replace_fiber(plant.far, 100)
  plant.network.run(later)
  expect plant.outcome(2) == padded(194, 37) and plant.counts(2) == [14, 10, 0, 0, 1]
}

test "damage is counted at the head that it reaches" {
  var plant = after_ten_triggers()

  // The source rests after head 2's visit, so no message is ahead of the packet.
  previous = plant.ended_at(2)
  while plant.ended_at(2) == previous { plant.network.run(1) }
  arrival = plant.network.source.now + 6
  _ = plant.offer(3, gap: 0)
  plant.network.source.send(1, "lens clean")
  plant.network.flip_bits(plant.near, arrival + 5 + 1, 1)
  plant.network.flip_bits(plant.near, arrival + 15 + 4, 1)
  plant.network.run(later)
  expect plant.counts(1) == [13, 12, 1, 1, 0] and plant.counts(2) == [13, 13, 0, 0, 0]
}

test "a fiber that grows by a tick, on any tick of a round, never costs its head the pad" {
  set_time_limit(120s)
  var plant = after_ten_triggers()
  plant.on_every_tick((edit grown) => {
    grown.network.resize_fiber(grown.far, 121)
    grown.network.run(later)
    expect grown.outcome(2) == padded(215, 16) and grown.counts(2) is some([10, 10, 0, _, 0])
  })
}

test "a tally goes on after its head restarts, and a new source starts its own" {
  set_time_limit(120s)
  var plant = after_ten_triggers()
  plant.network.restart_head(1)
  plant.network.run(later)
  _ = plant.offer(5)
  plant.network.run(later)
  expect plant.counts(1) == [15, 15, 0, 0, 0]

  plant.on_every_tick((edit taken) => {
    taken.network.source = Source(400, 100, reach: 300)
    taken.network.source.watch([1, 2], 1000)
    taken.network.run(later)
    expect taken.outcome(1) == padded(6, 375) and taken.outcome(2) == padded(214, 167)
    expect taken.counts(1) == [0, 0, 0, 0, 0] and taken.counts(2) == [0, 0, 0, 0, 0]
  })
}

test "an old reading from the edge of the reach can't garble a new source's nearest echo" {
  set_time_limit(120s)
  var plant = watched_plant(rest: 0)
  plant.on_every_tick((edit taken) => {
    taken.network.source = Source(400, 100, reach: 214)
    expect taken.network.calibrate(1) == padded(6, 375)
  })
}

test "a listed head that's absent is found once it's joined" {
  var plant = watched_plant([1, 9, 2])
  plant.network.run(later)
  expect plant.outcome(9) == :no_answer and plant.counts(9) is none
  expect plant.outcome(1) == padded(6, 225) and plant.outcome(2) == padded(214, 17)
  expect plant.network.source.watch([1, 2, 1], 1000) fails RepeatedAddress { address: 1 }

  _ = plant.network.add_head(Head(9), 40)
  plant.network.run(later)
  expect plant.outcome(9) == padded(40, 191) and plant.network.source.all_calibrated()
}

test "100,000 triggers between two visits are counted, whichever symbol is damaged on its way back" {
  set_time_limit(120s)
  var plant = watched_plant(rest: 1_000_000)
  plant.network.run(200_000)
  _ = plant.offer(100_000, gap: 5)
  for head in [Address(1), 2] { expect plant.network.take_activity(head).fired.size > 99_900 }
  first_round_end = plant.ended_at(2) else panic("the first round is over")
  run_to(edit plant.network, first_round_end + 1_000_000)

  for (visited, node) in [(Address(1), plant.near), (Address(2), plant.far)] {
    previous = plant.ended_at(visited)
    while plant.ended_at(visited) == previous {
      var damaged = copy plant
      damaged.network.flip_bits(node, damaged.network.source.now, 1, :up)
      run_to(edit damaged.network, 1_400_000)
      expect damaged.network.source.all_calibrated()
      for head in [Address(1), 2] { expect damaged.counts(head) == [100_000, 100_000, 0, 0, 0] }
      plant.network.run(1)
    }
  }
}

test "on any tick of a round, the caller can fill its buffer and then calibrate a head" {
  set_time_limit(120s)
  var plant = watched_plant(rest: 0, buffer_size: 1000)
  payload = List.filled_by(1000, at => u8.wrap(at))
  plant.on_every_tick((edit busy) => {
    busy.network.source.send(1, payload)
    expect busy.network.calibrate(2) == padded(214, 17)
    calibrated_at = busy.network.source.now
    busy.network.run(20_000)
    expect busy.network.take_activity(1) == Activity { packets: [payload] }
    expect busy.network.source.outcome() == padded(214, 17)
    for head in [Address(1), 2] {
      expect busy.ended_at(head) is some(tick) and tick > calibrated_at
    }
  })
}

// README.md gives these two as limits.
test "a list that's given more often than a round takes hides a dead head" {
  var plant = direct_plant()
  edit network = plant.network
  network.source.watch([1, 2], 1000)
  for tick in 50_000..=199_000 by 1000 {
    run_to(edit network, tick)
    network.source.watch([1, 2], 1000)
    if tick == 60_000 { network.cut_fiber(plant.far) }
  }

  run_to(edit network, 200_000)
  expect network.source.all_calibrated()
  run_to(edit network, 250_000)
  expect plant.outcome(2) == :no_answer
}

test "a trigger every five ticks holds up visits and packets until it stops" {
  var plant = direct_plant()
  plant.network.source.watch([1, 2], 1000)
  run_to(edit plant.network, 50_000)
  plant.network.cut_fiber(plant.far)
  plant.network.source.send(1, "lens clean")
  promised = plant.offer(20_000, gap: 5)
  meanwhile = plant.network.take_activity(1)
  expect plant.network.source.now == 150_000
  expect plant.network.source.all_calibrated() and meanwhile.packets == []

  run_to(edit plant.network, 200_000)
  afterward = plant.network.take_activity(1)
  expect plant.outcome(2) == :no_answer and afterward.packets == [copy "lens clean".bytes]
  expect meanwhile.fired + afterward.fired == promised
}

test "the longest list is visited to its end" {
  var network = Network(Source(250, reach: 1))
  _ = network.add_head(Head(65_535), 1)
  network.source.watch(List.filled_by(65_536, address => Address(address)), 0)
  for _ in 0..65_536 * 3 + 3 { network.run(65) }
  expect visit_outcome(network.source, 65_534) == :no_answer
  expect visit_outcome(network.source, 65_535) == padded(1, 230)
}

test "tallies are exact with the longest delay and fiber, and nearly the densest triggers" {
  var network = Network(Source(65_535)), promised = List<Int>()
  _ = network.add_head(Head(1), 1)
  _ = network.add_head(Head(2), 65_516)
  network.source.watch([1, 2], 0)
  network.run(600_000)
  for _ in 0..150_000 {
    promised.push(network.source.trigger(7))
    network.run(6)
  }

  for head in [Address(1), 2] {
    tally = network.source.record(head)?.tally else panic("the head has answered")
    due = promised.count(tick => tick < tally.end)
    expect due > 30_000 and tally.due == due and tally.fired == due
  }
}
