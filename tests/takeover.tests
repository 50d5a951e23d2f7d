// A new source takes over, while the heads stay on and the caller does nothing else.

import ../link/fiber { Fiber }
import ../simulation { Activity, Firing, Network }
import ../triglink { Branch, Head, Source }
import ./helpers { calibrated_tree, readme_plant, run_to }
import ./wiring { Link }

test "no head fires for a new source that hasn't calibrated it, even with the same delay" {
  var network = calibrated_tree(Source(250))
  (delay, offered, due) = each((400, 20, 420), (250, 1000, 1250))
  network.source = Source(delay)
  network.run(offered)
  expect network.source.trigger(7) == due
  network.run(1000)
  expect network.take_activity(1) == Activity {} and network.take_activity(2) == Activity {}
}

test "each head fires for a new source once that has calibrated it" {
  var network = calibrated_tree(Source(250))
  network.source = Source(400)
  expect network.calibrate(1) == :calibrated(Branch { path: 6, pad: 375 })
  run_to(edit network, 200_000)
  _ = network.source.trigger(7)
  run_to(edit network, 201_000)
  expect network.calibrate(2) == :calibrated(Branch { path: 214, pad: 167 })
  run_to(edit network, 210_000)
  _ = network.source.trigger(8)
  network.run(1000)

  (first, second) = (Firing { tick: 200_400, code: 7 }, Firing { tick: 210_400, code: 8 })
  expect network.take_activity(1) == Activity { fired: [first, second] }
  expect network.take_activity(2) == Activity { fired: [second] }
}

test "a half-sent packet is lost, and the new source's doesn't wait for a calibration" {
  var network = calibrated_tree(Source(250))
  network.source.send(2, List.filled(100, u8(1)))
  network.run(54)
  network.source = Source(400)
  network.source.calibrate(1)
  network.source.send(2, "lens clean")
  network.run(400)
  expect network.take_activity(2).packets.map(payload => payload.utf8_lossy()) == ["lens clean"]
}

test "a source that takes over at any tick of a calibration measures the true path" {
  var network = readme_plant(Source(250, reach: 214)).network
  network.source.calibrate(2)
  while network.source.outcome() is none {
    network.run(1)
    var restarted = copy network
    restarted.source = Source(400, reach: 214)
    expect restarted.calibrate(2) == :calibrated(Branch { path: 214, pad: 167 })
  }
}

test "a head fires on time for a source that took over while its echo was on the way" {
  var network = readme_plant(Source(250)).network
  network.run(each(0, 200_000))
  network.source.calibrate(2)
  network.run(100)
  network.source = Source(400)
  expect network.calibrate(2) == :calibrated(Branch { path: 214, pad: 167 })
  tick = network.source.trigger(7)
  network.run(1000)
  expect network.take_activity(2) == Activity { fired: [Firing { tick, code: 7 }] }
}

// README.md gives this as a limit. If it's lifted, change both.
test "an old echo from beyond the new source's reach can pass for its own" {
  var network = readme_plant(Source(250, reach: 214)).network
  network.run(1000)
  network.source.calibrate(2)
  network.run(16)

  // With a reach of 108, the echo of its first probe then comes just as long after its second.
  (reach, is_fooled) = each((200, false), (108, true))
  network.source = Source(400, reach: reach)
  expect network.calibrate(2) == :no_answer
  tick = network.source.trigger(7)
  network.run(1000)
  fired: List<Firing> = if is_fooled { [Firing { tick: tick + 116, code: 7 }] } else { [] }
  expect network.take_activity(2) == Activity { fired }
}

test "a head that's driven by hand reports a new source once, and holds its fire" {
  var link = Link { source: Source(100), head: Head(1), fiber: Fiber(0) }
  _ = link.calibrate(1)
  link.source = Source(150)
  for now in 0..1000 {
    if now < 30 {
      _ = link.source.trigger(7) catch _ {}
    }

    link.run(1)
  }

  expect link.events == ["padded by 81", "calibration lost"]
  _ = link.calibrate(1)
  link.run(200)
  expect link.events == ["padded by 81", "calibration lost", "padded by 131"]
}
