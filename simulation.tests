import ./triglink { Branch, TooDense }

data Plant { network: Network, hall: Node, cell: Node }

// Head 1 is 5 ticks away, head 2 is 44 and head 3 is 81, which is as far as the delay allows.
fn calibrated_plant() -> Plant {
  var network = Network(Source(100, reach: 300))
  hall = network.add_repeater(Repeater(4), 30)
  cell = network.add_repeater(Repeater(0), 40, hall)
  _ = network.add_head(Head(1, 100, 100), 5)
  _ = network.add_head(Head(2, 100, 100), 10, hall)
  _ = network.add_head(Head(3, 100, 100), 7, cell)
  expect network.calibrate(1) == :calibrated(Branch { path: 5, pad: 76 })
  expect network.calibrate(2) == :calibrated(Branch { path: 44, pad: 37 })
  expect network.calibrate(3) == :calibrated(Branch { path: 81, pad: 0 })
  Plant { network, hall, cell }
}

fn Network.offer(edit self, code: u8) -> Firing { Firing { tick: @source.trigger(code), code } }

test "a trigger inside a packet fires everywhere at once" {
  var network = calibrated_plant().network
  network.source.send(2, [1, 2, 3])
  network.run(each(0..=12))
  shot = network.offer(9)
  network.run(101)
  expect network.take_activity(1) == Activity { fired: [shot] }
  expect network.take_activity(2) == Activity { fired: [shot], packets: [[1, 2, 3]] }
  expect network.take_activity(3) == Activity { fired: [shot] }
}

test "a head that joins a running network fires on the same tick as the others" {
  var plant = calibrated_plant()
  edit network = plant.network
  network.run(each(0, 1, block_size + 1))
  _ = network.add_head(Head(4), 20, plant.hall)
  expect network.calibrate(4) == :calibrated(Branch { path: 54, pad: 27 })
  shot = network.offer(9)
  network.run(101)
  for address in 1..=4 {
    expect network.take_activity(u16(address)) == Activity { fired: [shot] }
  }
}

test "a head fires with the others if it's calibrated by the time that a trigger is due" {
  var network = Network(Source(1000))
  for address in 1..=2 { _ = network.add_head(Head(u16(address)), 6) }
  expect network.calibrate(1) is :calibrated(_)
  shot = network.offer(9)
  expect network.calibrate(2) is :calibrated(_) and network.source.now < shot.tick
  network.run(1000)
  expect network.take_activity(1) == Activity { fired: [shot] }
  expect network.take_activity(2) == Activity { fired: [shot] }
}

test "heads that can't be calibrated never fire" {
  var network = calibrated_plant().network
  _ = network.add_head(Head(4), 82)
  _ = network.add_head(Head(5, max_pad: 79), 1)
  _ = network.add_head(Head(6), 301)
  expect network.add_head(Head(6), 1) fails AddressTaken { address: 6 }
  expect network.calibrate(4) == :too_far(82)
  expect network.calibrate(5) == :too_near(Branch { path: 1, pad: 80 })
  expect network.calibrate(6) == :no_answer
  expect network.calibrate(7) == :no_answer
  _ = network.offer(9)
  network.run(1000)
  for address in 4..=6 { expect network.take_activity(u16(address)) == Activity {} }
}

test "the longest delay, with the longest and the shortest fiber" {
  var network = Network(Source(65_535))
  _ = network.add_head(Head(0), 1)
  _ = network.add_head(Head(65_535), 65_516)
  expect network.calibrate(0) == :calibrated(Branch { path: 1, pad: 65_515 })
  expect network.calibrate(65_535) == :calibrated(Branch { path: 65_516, pad: 0 })

  // This fills the near head's pad with triggers.
  var shots = List<Firing>()
  for number in 0..14_000 {
    shots.push(network.offer(u8.wrap(number)))
    network.run(5)
  }

  network.run(65_535)
  expect network.take_activity(0) == Activity { fired: shots }
  expect network.take_activity(65_535) == Activity { fired: shots }
}

test "a damaged trigger only misses the heads behind the damage, and spares its packet" {
  var plant = calibrated_plant()
  edit network = plant.network
  network.source.send(3, [1, 2, 3])
  network.run(5)
  shot = network.offer(9)
  network.flip_bits(plant.cell, network.source.now + 74 + each(1..5), each(0x01, 0xff, 0x100))
  network.run(200)
  expect network.take_activity(2) == Activity { fired: [shot] }
  expect network.take_activity(3) == Activity { packets: [[1, 2, 3]], rejected_triggers: 1 }
}

test "every rejected trigger and dropped packet is counted" {
  var plant = calibrated_plant()
  edit network = plant.network
  for _ in 0..2 {
    _ = network.offer(9)
    network.source.send(3, [1, 2, 3])
    for at in [1, 10] {
      network.flip_bits(plant.cell, network.source.now + 74 + at, 1)
    }

    network.run(200)
  }

  expect network.take_activity(3) == Activity { rejected_triggers: 2, dropped_packets: 2 }
}

test "noise on the way back stops a calibration, but no trigger or packet" {
  var plant = calibrated_plant()
  edit network = plant.network
  for tick in 0..1000 {
    network.flip_bits(plant.cell, network.source.now + tick, 1, :up)
  }

  network.source.send(3, [1, 2, 3])
  shot = network.offer(9)
  expect network.calibrate(2) == :no_answer
  expect network.take_activity(2) == Activity { fired: [shot] }
  expect network.take_activity(3) == Activity { fired: [shot], packets: [[1, 2, 3]] }
}

test "heads behind a new fiber hold their fire until they're calibrated again" {
  var plant = calibrated_plant()
  edit network = plant.network
  network.replace_fiber(plant.hall, 1)
  before = network.offer(1)
  expect network.calibrate(3) == :calibrated(Branch { path: 52, pad: 29 })
  after = network.offer(2)
  network.run(200)
  expect network.take_activity(1) == Activity { fired: [before, after] }
  expect network.take_activity(2) == Activity {}
  expect network.take_activity(3) == Activity { fired: [after] }
}

test "a cut branch doesn't disturb its neighbor" {
  var plant = calibrated_plant()
  edit network = plant.network
  network.cut_fiber(plant.cell)
  shot = network.offer(1)
  expect network.calibrate(3) == :no_answer
  expect network.calibrate(2) == :calibrated(Branch { path: 44, pad: 37 })
  expect network.take_activity(2) == Activity { fired: [shot] }
  expect network.take_activity(3) == Activity {}
}

test "a fiber that's replaced at any tick of a calibration never causes a mistimed shot" {
  for moment in 0..400 {
    var plant = calibrated_plant()
    edit network = plant.network
    network.source.calibrate(3)
    for _ in 0..moment { network.run(1) }
    network.replace_fiber(plant.hall, 20)
    for _ in 0..10 { network.run(100) }
    shot = network.offer(1)
    network.run(200)

    // Only a probe that hasn't begun to leave measures the new fiber.
    expect network.take_activity(3).fired == if moment == 0 { [shot] } else { [] }
  }
}

test "heads behind a fiber that changes its length are out by that much until they're calibrated" {
  var plant = calibrated_plant()
  edit network = plant.network
  change = each(-29, -1, 0, 1, 37)
  network.resize_fiber(plant.hall, 30 + change)
  drifted = network.offer(1)
  network.run(200)
  expect network.calibrate(2) == :calibrated(Branch { path: 44 + change, pad: 37 - change })
  mended = network.offer(2)
  network.run(200)
  expect network.take_activity(1) == Activity { fired: [drifted, mended] }
  expect network.take_activity(2)
    == Activity { fired: [Firing { ..drifted, tick: drifted.tick + change }, mended] }
}

test "a fiber that shrinks can't hide a new source's darkness" {
  var plant = calibrated_plant()
  edit network = plant.network
  network.source = Source(200)
  network.run(each(0..=40))
  network.resize_fiber(plant.hall, 1)
  _ = network.offer(1)
  network.run(400)
  expect network.take_activity(2) == Activity {}
}

test "a head that's restarted keeps its settings, and holds its fire until it's calibrated" {
  var network = calibrated_plant().network
  before = network.offer(1)
  network.run(200)
  _ = network.offer(2)
  network.run(50)
  network.restart_head(1)
  for size in [100, 101] { network.source.send(1, List.filled(size, u8(0))) }
  network.run(400)
  expect network.calibrate(1) == :calibrated(Branch { path: 5, pad: 76 })
  after = network.offer(3)
  network.run(200)
  expect network.take_activity(1)
    == Activity { fired: [before, after], packets: [List.filled(100, u8(0))], dropped_packets: 1 }

  network.source = Source(125, reach: 300)
  expect network.calibrate(1) == :too_near(Branch { path: 5, pad: 101 })
}
