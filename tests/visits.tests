// What a source does on a visit: its order, its tries and its timing. A test belongs here if it
// looks at the symbols on the fiber or at a head's events, so one head is wired by hand. If records
// and tallies are all that it needs, it belongs in watching.tests.

import ../link/fiber { Fiber }
import ../link/symbol { packet_end, packet_start }
import ../link/wire { framed }
import ../triglink {
  Address, Branch, Busy, Head, Outcome, Record, RepeatedAddress, Source, Tally, garbled,
}
import ./helpers { visit_outcome }
import ./wiring { Link }

// Runs until the head's next visit has ended.
fn Link.visit(edit self, head: Address) -> Outcome {
  loop {
    @run(1)
    if @source.record(head)?.visit is some(visit) and visit.ended_at == @source.now {
      return visit.outcome
    }
  }
}

fn Link.tally(self) -> Tally { @source.record(1)?.tally else panic("the head has answered") }

// Makes the way back a tick longer than the way there.
fn Link.skew(edit self) { @fiber.up = Fiber(11).up }

const steady = Outcome.calibrated(Branch { path: 10, pad: 71 })

test "heads are visited in order, and one that's absent gets three tries and then one" {
  var link = Link {}
  expect link.source.all_calibrated()
  link.source.watch([9, 1, 8], 500)
  expect link.source.record(1) == Record { visit: none, tally: none }
  expect link.source.record(2) is none
  for _ in 0..3 { expect link.visit(8) == :no_answer }
  expect link.probed == [9, 9, 9, 1, 8, 8, 8, 9, 1, 8, 9, 1, 8]
  expect link.events == ["padded by 71"] and link.source.outcome() is none

  expect not link.source.all_calibrated()
  link.source.watch([Address(1)][..each(0, 1)], 500)
  expect link.source.all_calibrated()
}

test "the first probe waits for a new source's hold, and each later round for the rest" {
  var link = Link {}
  rest = each(0, 1, 500)
  link.source.watch([1], rest)
  expect link.visit(1) == steady
  expect link.sent.find(packet_start) == 60
  ended_at = link.source.now
  link.run(501)
  expect link.sent[ended_at..].find(packet_start) == rest
}

test "an answered try takes at most three calibrations, and an unanswered one at most one" {
  var link = Link { fiber: Fiber(each(1, 30)) }
  link.run(100)
  (head, limit) = each((Address(1), 3), (Address(9), 1))
  outcome = link.calibrate(head)
  calibration = link.source.now - 100

  // By its second visit, a head that's absent gets one try.
  link.source.watch([head], 0)
  _ = link.visit(head)
  start = link.source.now
  expect link.visit(head) == outcome and link.source.now - start <= limit * calibration
}

// README.md gives these times.
test "a visit takes 6 * path + 127 ticks, and a try at an absent head 2 * reach + 32" {
  path = each(1, 30)
  var link = Link { fiber: Fiber(path) }
  link.run(100)
  link.source.watch([1, 9], 0)
  expect link.visit(1) is :calibrated(_) and link.source.now == 100 + 6 * path + 127
  expect link.visit(9) == :no_answer and link.source.now == 100 + 6 * path + 127 + 3 * (60 + 32)
}

test "an asymmetric path costs a head its pad on the third try, and it then gets one" {
  var link = Link {}
  link.source.watch([1], 100)
  expect link.visit(1) == steady
  link.skew()
  while link.probed.size < 4 { link.run(1) }
  expect link.head.is_calibrated
  expect link.visit(1) == :asymmetric and link.probed.size == 4
  expect link.visit(1) == :asymmetric and link.probed.size == 5
  expect link.events == ["padded by 71", "calibration lost"]

  // Once it has been calibrated, it gets three again.
  link.fiber = Fiber(10)
  expect link.visit(1) == steady and link.probed.size == 6
  link.fiber.cut()
  expect link.visit(1) == :no_answer and link.probed.size == 9
}

test "a path that's only asymmetric for two tries costs a head nothing" {
  var link = Link {}
  link.source.watch([1], 100)
  expect link.visit(1) == steady
  link.skew()
  while link.probed.size < 4 { link.run(1) }
  link.fiber.up = Fiber(10).up
  expect link.visit(1) == steady and link.events == ["padded by 71"]
}

test "a head that's too far or too near is told so on the first try" {
  (delay, outcome) =
    each((28, Outcome.too_far(10)), (130, Outcome.too_near(Branch { path: 10, pad: 101 })))
  var link = Link { source: Source(delay, reach: 30) }
  link.source.watch([1], 100)
  expect link.visit(1) == outcome and link.probed == [1] and not link.source.all_calibrated()
}

test "a list with a repeated address changes nothing" {
  var link = Link {}
  link.source.watch([9, 1], 100)
  link.run(each(0, 200, 600))
  var undisturbed = copy link
  expect link.source.watch([1, 2, 1], 0) fails RepeatedAddress { address: 1 }
  link.run(1000)
  undisturbed.run(1000)
  expect link.sent == undisturbed.sent and link.source.record(2) is none
}

test "a new list waits for the visit under way, and not for the rest" {
  var link = Link {}
  link.source.watch([9, 7], 100_000)
  link.run(100)
  link.source.watch([1, 9], 100_000)
  expect link.visit(1) == steady and link.visit(9) == :no_answer
  expect link.probed == [9, 9, 9, 1, 9]

  kept = link.source.record(1)
  link.source.watch([9, 1], 100_000)
  expect link.source.record(1) == kept
  link.run(1000)
  expect link.probed == [9, 9, 9, 1, 9, 9, 1]
}

test "a head that's left out during its visit keeps its pad, and is forgotten" {
  var link = Link {}
  link.source.watch([1], 100)
  expect link.visit(1) == steady
  link.skew()
  while link.probed.size < 4 { link.run(1) }
  link.source.watch([], 100)
  expect link.source.record(1) is none

  var relisted = copy link
  relisted.source.watch([1], 100)
  expect relisted.visit(1) == :asymmetric and relisted.probed.size == 7
  link.run(1000)
  expect link.probed.size == 4 and link.head.is_calibrated
}

test "a head that's left out during its visit isn't asked again after a garbled answer" {
  var link = Link {}
  expect link.calibrate(9) == :no_answer
  link.source.watch([1], 1000)
  link.fiber.up.flip(link.source.now + 36, packet_start ^ garbled)
  is_left_out = each(false, true)
  if is_left_out { link.source.watch([], 1000) }
  link.run(500)
  expect link.probed == if is_left_out { [9, 1] } else { [9, 1, 1] }
}

test "the caller's calibrations and the visits take turns, and keep their outcomes apart" {
  var link = Link {}
  link.source.watch([9, 1], 0)
  for _ in 0..4 { expect link.calibrate(8) == :no_answer }
  expect link.probed == [9, 9, 9, 8, 1, 8, 9, 8, 1, 8]
  expect link.visit(1) == steady and link.source.outcome() == :no_answer

  link.source.calibrate(1)
  expect link.source.calibrate(1) fails Busy {}
  expect link.source.outcome() is none
}

test "the caller's calibration changes no record, and a list that's given during it waits" {
  var link = Link {}
  link.source.calibrate(8)
  link.source.watch([1], 100_000)
  expect link.visit(1) == steady and link.probed == [8, 1]
  record = link.source.record(1)
  link.fiber.cut()
  expect link.calibrate(1) == :no_answer and link.source.record(1) == record
}

test "on any tick of a visit, the caller has all of its room for packets, and no more" {
  var visited = Link { source: Source(100, buffer_size: 12, reach: 30) }
  visited.source.watch([1], 0)
  for _ in 0..300 {
    visited.run(1)
    var link = copy visited
    link.source.send(1, "a")
    expect link.source.send(1, "bcd") fails :full
    link.source.send(1, "bc")
    expect link.calibrate(1) == steady
    expect link.events.filter(event => event != "padded by 71")
      == ["packet [97]", "packet [98, 99]"]
  }
}

test "a span starts before the first pad, and takes in triggers from before the list was given" {
  var link = Link { source: Source(1000, reach: 30), head: Head(1, 1000, 100) }
  link.run(100)
  _ = link.source.trigger(1)
  link.source.watch([1], 2000)
  while not link.head.is_calibrated { link.run(1) }
  padded_at = link.source.now - 1
  expect link.source.record(1) == Record { visit: none, tally: none }
  _ = link.visit(1)
  start = link.tally().start
  expect 100 < start < padded_at and link.tally() == Tally { start, end: start }

  second_began = link.source.now + 2000
  _ = link.visit(1)
  end = link.tally().end
  expect second_began < end < link.source.now
  expect link.tally() == Tally { start, end, due: 1, fired: 1 }
}

test "a head that can't be calibrated has a tally too" {
  var link = Link { source: Source(each(20, 100, 130), reach: 30) }
  if link.source.delay == 100 { link.skew() }
  link.source.watch([1], 500)
  expect link.visit(1) is :too_far(_) | :asymmetric | :too_near(_)
  _ = link.source.trigger(1)
  _ = link.visit(1)
  expect link.tally().due == 1 and link.tally().fired == 0
}

test "a visit that fails after its reading still counts, and one that has none gives no pad" {
  var link = Link {}
  link.source.watch([1], 500)
  is_read = each(true, false)
  while link.source.record(1)?.visit is none {
    // This damages the answer to each set_pad, or to each read_counts.
    if link.just_addressed(if is_read { :set_pad } else { :read_counts }) == 1 {
      link.fiber.up.flip(link.source.now + 36, 1)
    }

    link.run(1)
  }

  expect visit_outcome(link.source, 1) == :no_answer and link.probed == [1, 1, 1]
  expect (link.source.record(1)?.tally is not none) == is_read
  expect link.head.is_calibrated == is_read
  _ = link.source.trigger(1)
  expect link.visit(1) == steady and link.tally().fired == Int(is_read)
}

test "a restart loses only what the head hadn't passed on, whichever answer is lost after it" {
  var link = Link {}
  link.source.watch([1], 600)
  for _ in 0..2 {
    expect link.visit(1) == steady
    _ = link.source.trigger(1)
  }

  link.run(101)
  link.head = Head(1, 100, 100)
  expect link.calibrate(1) == steady
  for _ in 0..3 { _ = link.source.trigger(1) }
  link.fiber.up.flip(link.source.now + 10 * each(0..70), 1)
  for _ in 0..2 {
    expect link.visit(1) == steady
    expect link.tally().due == 5 and link.tally().fired == 4
  }
}

test "cancelling on every tick, with no packets, changes nothing" {
  var link = Link {}
  link.source.calibrate(1)
  link.source.watch([1, 9], 50)
  var undisturbed = copy link
  for _ in 0..1500 {
    expect link.source.cancel() == 0
    link.run(1)
  }

  undisturbed.run(1500)
  expect link.sent == undisturbed.sent and link.source.outcome() == steady
  expect link.source.record(1) == undisturbed.source.record(1)
}

test "on any tick of a visit's only try, a cancel makes room for a full packet and spares the try" {
  var visited = Link { source: Source(100, buffer_size: 2, reach: 30) }
  visited.fiber.cut()
  visited.source.watch([1], 0)
  expect visited.visit(1) == :no_answer
  visited.fiber = Fiber(10)
  while not visited.source.all_calibrated() {
    var link = copy visited
    link.source.send(1, "a")
    expect link.source.cancel() == 1
    link.source.send(1, "bc")
    expect link.source.send(1, "") fails :full
    expect link.visit(1) == steady
    link.run(30)

    // Only the rest of a message can be ahead of the packet.
    (since, full) = (link.sent[visited.source.now..], framed(1, "bc"))
    message_end = if since.starts_with(full) { 0 } else { (since.find(packet_end) else 16) + 1 }
    expect message_end <= 16 and since[message_end..].starts_with(full)
    expect link.events.filter(event => event.starts_with("packet")) == ["packet [98, 99]"]
    visited.run(1)
  }
}
