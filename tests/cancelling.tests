// Packets are cancelled on the simulated tree of README.md's first example.

import ../link/symbol { packet_end }
import ../simulation { Activity, Firing, Network }
import ../triglink { Branch, Head, Source, Tally, idle }
import ./helpers { Plant, calibrated_tree, direct_plant, run_to, visit_outcome }

// Head 1 is 6 ticks away, and head 2 is 214. Both are calibrated, and it's tick 10,000.
fn quiet_network() -> Network {
  var network = calibrated_tree(Source(250, 1000, reach: 300), 1000)
  run_to(edit network, 10_000)
  network
}

// Lets everything arrive, and returns what each head has done.
fn Network.settle(edit self) -> [Activity; 2] {
  @run(5000)
  [@take_activity(1), @take_activity(2)]
}

fn job(size: Size, first: u8 = 0) -> List<u8> { List.filled_by(size, at => u8.wrap(first + at)) }

fn Network.send_three(edit self) {
  for at, head in [u16(1), 2, 1] { @source.send(head, job(100, u8(at))) }
}

const nothing = Activity {}
const one_dropped = Activity { dropped_packets: 1 }

test "packets that are cancelled before they begin leave no trace" {
  var network = quiet_network()
  expect network.source.cancel() == 0
  network.send_three()
  expect network.source.cancel() == 3
  expect network.source.cancel() == 0

  var source = copy network.source, line = List.filled(400, u16(0))
  source.transmit(edit line)
  expect line.all(next => next == idle)
  expect network.settle() == [nothing, nothing]
}

test "a packet that has left arrives, and one that's leaving is dropped" {
  var network = quiet_network()
  network.send_three()
  run_to(edit network, 10_150)
  expect network.source.cancel() == 2
  expect network.settle() == [Activity { packets: [job(100)] }, one_dropped]
}

test "a packet is cancelled until its last symbol has left, and dropped once its address has" {
  (tick, cancelled, activity) = each(
    (10_002, 1, nothing),
    (10_003, 1, one_dropped),
    (10_108, 1, one_dropped),
    (10_109, 0, Activity { packets: [job(100)] }),
  )

  var network = quiet_network()
  network.source.send(1, job(100))
  run_to(edit network, tick)
  expect network.source.cancel() == cancelled
  expect network.settle() == [activity, nothing]
}

test "a packet as large as the buffer can follow at once" {
  var network = quiet_network()
  network.source.send(2, job(1000))
  run_to(edit network, 10_500)
  expect network.source.send(1, job(1000, 1)) fails :full
  expect network.source.cancel() == 1
  network.source.send(1, job(1000, 1))
  run_to(edit network, 11_514)
  expect network.take_activity(1) == nothing
  network.run(1)
  expect network.take_activity(1) == Activity { packets: [job(1000, 1)] }
  expect network.settle() == [nothing, one_dropped]
}

test "a trigger can come between a cancelled packet and the next" {
  var network = quiet_network()
  network.source.send(1, job(500))
  run_to(edit network, 10_100)
  expect network.source.cancel() == 1
  _ = network.source.trigger(7)
  network.source.send(1, "next job")
  run_to(edit network, 10_112)
  expect network.take_activity(1) == one_dropped

  fired: List<Firing> = [Firing { tick: 10_350, code: 7 }]
  expect network.settle()
    == [Activity { fired, packets: [copy "next job".bytes] }, Activity { fired }]
}

test "a tally counts a packet that was cancelled midway as dropped" {
  var network = quiet_network()
  network.source.watch([1, 2], 1_000_000)
  run_to(edit network, 200_000)
  network.source.send(2, job(500))
  run_to(edit network, 200_100)
  expect network.source.cancel() == 1
  run_to(edit network, 1_400_000)
  expect network.source.all_calibrated()
  for (head, dropped_packets) in [(u16(1), 0), (u16(2), 1)] {
    tally = network.source.record(head)?.tally else panic("the head has answered")
    expect tally == Tally { start: tally.start, end: tally.end, dropped_packets }
  }
}

test "accepted triggers fire, wherever a cancel finds them" {
  var network = quiet_network()
  network.source.send(1, job(100))
  network.run(50)
  var fired = List<Firing>()
  for code in [u8(1), 2, 3, 4] {
    fired.push(Firing { tick: network.source.trigger(code), code })
  }

  network.run(each(0..=20))
  expect network.source.cancel() == 1
  expect network.settle() == [Activity { fired, dropped_packets: 1 }, Activity { fired }]
}

test "a new source that cancels at once still takes the heads' old pads away" {
  var network = quiet_network()
  network.source = Source(400, 1000, reach: 300)
  expect network.source.cancel() == 0
  _ = network.source.trigger(7)
  expect network.settle() == [nothing, nothing]
}

test "a calibration that was behind a cancelled packet goes on, and measures the true path" {
  var network = quiet_network()
  network.source.send(2, job(900))
  network.source.calibrate(2)
  network.run(100)
  expect network.source.cancel() == 1
  for _ in 0..3 { network.run(500) }
  expect network.source.outcome() == :calibrated(Branch { path: 214, pad: 17 })
}

test "a buffer that's full of the smallest packets is counted" {
  var source = Source(250, 4_000_000)
  for _ in 0..444_445 { source.send(1, "") }
  expect source.send(1, "") fails :full
  expect source.cancel() == 444_445
}

// README.md gives this limit.
test "damage can only complete a cancelled packet that lacks nothing but its end" {
  var network = Network(Source(250, reach: 300))
  fiber = network.add_head(Head(1), 6)
  network.run(100)
  network.source.send(1, "abc")
  gone = each(0..12)
  network.run(gone)
  expect network.source.cancel() == 1
  triggers = each(0, 4)
  for _ in 0..triggers { _ = network.source.trigger(7) }
  network.flip_bits(fiber, network.source.now + 5 * triggers + 6, idle ^ packet_end)
  network.run(100)
  expect network.take_activity(1).packets.size == if gone == 11 { 1 } else { 0 }
}

// Head 1 is on 6 ticks of fiber and head 2 on 120, and from tick 10,000 both are watched.
fn watched_plant() -> Plant {
  var plant = direct_plant()
  edit network = plant.network
  expect network.calibrate(1) is :calibrated(_) and network.calibrate(2) is :calibrated(_)
  run_to(edit network, 10_000)
  network.source.watch([1, 2], 1000)
  run_to(edit network, 60_000)
  plant
}

test "a head that's cut off is noticed, though each job begins with a cancel" {
  var plant = watched_plant(), received = 0
  edit network = plant.network
  network.cut_fiber(plant.far)
  for _ in 0..1000 {
    _ = network.source.cancel()
    for _ in 0..10 { network.source.send(1, job(1500)) }
    network.run(10_000)
    received += network.take_activity(1).packets.size
    if network.source.now >= 400_000 { expect visit_outcome(network.source, 2) == :no_answer }
  }

  expect received == 6000
}

test "visits go on between short jobs that begin with a cancel, and no other head drops a packet" {
  var network = watched_plant().network, kept = List<List<u8>>()
  for number in 0..80_000 {
    kept.truncate(kept.size - network.source.cancel())
    kept.push(job(110, u8.wrap(number)))
    network.source.send(1, job(110, u8.wrap(number)))
    network.run(125)
  }

  for head in [u16(1), 2] {
    visit = network.source.record(head)?.visit else panic("the head has been visited")
    expect visit.outcome is :calibrated(_) and visit.ended_at > 10_000_000
  }

  // A job that's behind a message is still leaving at the next cancel.
  dropped_packets = 80_000 - kept.size
  expect network.settle() == [Activity { packets: kept, dropped_packets }, nothing]
}

test "a calibration's message stays ahead of a full buffer that's sent after a cancel" {
  var network = quiet_network()
  network.source.send(2, job(500))
  network.source.calibrate(1)
  run_to(edit network, 10_100)
  expect network.source.cancel() == 1
  network.source.send(1, job(1000))
  run_to(edit network, 11_130)
  expect network.take_activity(1) == nothing
  network.run(1)
  expect network.take_activity(1) == Activity { packets: [job(1000)] }
  expect network.settle() == [nothing, one_dropped]
  expect network.source.outcome() == :calibrated(Branch { path: 6, pad: 225 })
}

type Short = Int where 1 <= it <= 150

// Each job is a payload's size, and the ticks until the next cancel.
test "whatever jobs repeat, a cancel before each keeps records fresh and costs no other head" (
  first: (Short, Short),
  others: List<(Short, Short)>,
) {
  var network = quiet_network()
  network.source.watch([1, 2], 1000)

  // This is README.md's bound. A message waits for a packet, and an answer for a `listen`.
  limit = 1000 + 12 * 3 * (2 * 300 + 64 + 159 + 150)
  while network.source.now < 10_000 + 2 * limit {
    for (size, ticks) in [first].list() + others {
      _ = network.source.cancel()
      network.source.send(1, job(size))
      network.run(ticks)
      for head in [u16(1), 2] {
        ended_at = network.source.record(head)?.visit?.ended_at else 10_000
        expect network.source.now - ended_at <= limit
      }
    }

    if network.source.outcome() is some(outcome) {
      expect outcome == :calibrated(Branch { path: 214, pad: 17 })
      network.source.calibrate(2)
    }
  }

  expect network.source.all_calibrated() and network.take_activity(2) == nothing
}
