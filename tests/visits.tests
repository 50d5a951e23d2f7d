// The order, tries and timing of visits, with a source and a head that are driven tick by tick.

import ../link/fiber { Fiber, Length }
import ../triglink {
  Address, Branch, Busy, Head, Outcome, Record, RepeatedAddress, Source, Symbol, Tally, garbled,
  idle,
}

// `probed` has the address of each probe that has left, and `events` what the head has reported.
type Bench {
  source: Source = Source(100, reach: 30),
  head: Head = Head(1, 100, 100),
  fiber: Fiber = Fiber(10),
  sent: List<Symbol> = [],
  probed: List<Int> = [],
  events: List<Text> = [],
}

fn Bench.run(edit self, ticks: Size) {
  for _ in 0..ticks {
    now = @source.now
    var leaving = [idle], arrived = [idle]
    @source.transmit(edit leaving)
    @sent.push(leaving[0])
    if @sent.last_items(5) is [0x1fb, 0, address, 1, 0] { @probed.push(address) }
    @fiber.down.carry(now, leaving, edit arrived)
    @head.run(arrived, edit leaving, (_, event) => @events.push("{event}"))
    @fiber.up.carry(now, leaving, edit arrived)
    @source.listen(arrived)
  }
}

// Runs until the head's next visit has ended.
fn Bench.visit(edit self, head: Address) -> Outcome {
  loop {
    @run(1)
    if @source.record(head)?.visit is some(visit) and visit.ended_at == @source.now {
      return visit.outcome
    }
  }
}

fn Bench.calibrate(edit self, head: Address) -> Outcome {
  @source.calibrate(head)
  loop {
    @run(1)
    if @source.outcome() is some(outcome) { return outcome }
  }
}

fn Bench.tally(self) -> Tally { @source.record(1)?.tally else panic("the head has answered") }

// Makes the way back a tick longer than the way there.
fn Bench.skew(edit self) { @fiber.up = Fiber(11).up }

const steady = Outcome.calibrated(Branch { path: 10, pad: 71 })

test "heads are visited in order, and one that's absent gets three tries and then one" {
  var bench = Bench {}
  expect bench.source.all_calibrated()
  bench.source.watch([9, 1, 8], 500)
  expect bench.source.record(1) == Record { visit: none, tally: none }
  expect bench.source.record(2) is none
  for _ in 0..3 { expect bench.visit(8) == :no_answer }
  expect bench.probed == [9, 9, 9, 1, 8, 8, 8, 9, 1, 8, 9, 1, 8]
  expect bench.events == ["padded by 71"] and bench.source.outcome() is none

  expect not bench.source.all_calibrated()
  bench.source.watch([Address(1)][..each(0, 1)], 500)
  expect bench.source.all_calibrated()
}

test "the first probe waits for a new source's hold, and each later round for the rest" {
  var bench = Bench {}
  rest = each(0, 1, 500)
  bench.source.watch([1], rest)
  expect bench.visit(1) == steady
  expect bench.sent.find(0x1fb) == 60
  ended_at = bench.source.now
  bench.run(501)
  expect bench.sent[ended_at..].find(0x1fb) == rest
}

test "an answered try takes at most three calibrations, and an unanswered one at most one" {
  var bench = Bench { fiber: Fiber(each(1, 30)) }
  bench.run(100)
  (head, limit) = each((Address(1), 3), (Address(9), 1))
  outcome = bench.calibrate(head)
  calibration = bench.source.now - 100

  // By its second visit, a head that's absent gets one try.
  bench.source.watch([head], 0)
  _ = bench.visit(head)
  start = bench.source.now
  expect bench.visit(head) == outcome and bench.source.now - start <= limit * calibration
}

// README.md gives these times.
test "a visit takes 6 * path + 127 ticks, and a try at an absent head 2 * reach + 32" {
  path = each(1, 30)
  var bench = Bench { fiber: Fiber(path) }
  bench.run(100)
  bench.source.watch([1, 9], 0)
  expect bench.visit(1) is :calibrated(_) and bench.source.now == 100 + 6 * path + 127
  expect bench.visit(9) == :no_answer and bench.source.now == 100 + 6 * path + 127 + 3 * (60 + 32)
}

test "an asymmetric path costs a head its pad on the third try, and it then gets one" {
  var bench = Bench {}
  bench.source.watch([1], 100)
  expect bench.visit(1) == steady
  bench.skew()
  while bench.probed.size < 4 { bench.run(1) }
  expect bench.head.is_calibrated
  expect bench.visit(1) == :asymmetric and bench.probed.size == 4
  expect bench.visit(1) == :asymmetric and bench.probed.size == 5
  expect bench.events == ["padded by 71", "calibration lost"]

  // Once it has been calibrated, it gets three again.
  bench.fiber = Fiber(10)
  expect bench.visit(1) == steady and bench.probed.size == 6
  bench.fiber.cut()
  expect bench.visit(1) == :no_answer and bench.probed.size == 9
}

test "a path that's only asymmetric for two tries costs a head nothing" {
  var bench = Bench {}
  bench.source.watch([1], 100)
  expect bench.visit(1) == steady
  bench.skew()
  while bench.probed.size < 4 { bench.run(1) }
  bench.fiber.up = Fiber(10).up
  expect bench.visit(1) == steady and bench.events == ["padded by 71"]
}

test "a head that's too far or too near is told so on the first try" {
  (delay, outcome) =
    each((28, Outcome.too_far(10)), (130, Outcome.too_near(Branch { path: 10, pad: 101 })))
  var bench = Bench { source: Source(delay, reach: 30) }
  bench.source.watch([1], 100)
  expect bench.visit(1) == outcome and bench.probed == [1] and not bench.source.all_calibrated()
}

test "a list with a repeated address changes nothing" {
  var bench = Bench {}
  bench.source.watch([9, 1], 100)
  bench.run(each(0, 200, 600))
  var undisturbed = copy bench
  expect bench.source.watch([1, 2, 1], 0) fails RepeatedAddress { address: 1 }
  bench.run(1000)
  undisturbed.run(1000)
  expect bench.sent == undisturbed.sent and bench.source.record(2) is none
}

test "a new list waits for the visit under way, and not for the rest" {
  var bench = Bench {}
  bench.source.watch([9, 7], 100_000)
  bench.run(100)
  bench.source.watch([1, 9], 100_000)
  expect bench.visit(1) == steady and bench.visit(9) == :no_answer
  expect bench.probed == [9, 9, 9, 1, 9]

  kept = bench.source.record(1)
  bench.source.watch([9, 1], 100_000)
  expect bench.source.record(1) == kept
  bench.run(1000)
  expect bench.probed == [9, 9, 9, 1, 9, 9, 1]
}

test "a head that's left out during its visit keeps its pad, and is forgotten" {
  var bench = Bench {}
  bench.source.watch([1], 100)
  expect bench.visit(1) == steady
  bench.skew()
  while bench.probed.size < 4 { bench.run(1) }
  bench.source.watch([], 100)
  expect bench.source.record(1) is none

  var relisted = copy bench
  relisted.source.watch([1], 100)
  expect relisted.visit(1) == :asymmetric and relisted.probed.size == 7
  bench.run(1000)
  expect bench.probed.size == 4 and bench.head.is_calibrated
}

test "a head that's left out during its visit isn't asked again after a garbled answer" {
  var bench = Bench {}
  expect bench.calibrate(9) == :no_answer
  bench.source.watch([1], 1000)
  bench.fiber.up.flip(bench.source.now + 36, 0x1fb ^ garbled)
  is_left_out = each(false, true)
  if is_left_out { bench.source.watch([], 1000) }
  bench.run(500)
  expect bench.probed == if is_left_out { [9, 1] } else { [9, 1, 1] }
}

test "the caller's calibrations and the visits take turns, and keep their outcomes apart" {
  var bench = Bench {}
  bench.source.watch([9, 1], 0)
  for _ in 0..4 { expect bench.calibrate(8) == :no_answer }
  expect bench.probed == [9, 9, 9, 8, 1, 8, 9, 8, 1, 8]
  expect bench.visit(1) == steady and bench.source.outcome() == :no_answer

  bench.source.calibrate(1)
  expect bench.source.calibrate(1) fails Busy {}
  expect bench.source.outcome() is none
}

test "the caller's calibration changes no record, and a list that's given during it waits" {
  var bench = Bench {}
  bench.source.calibrate(8)
  bench.source.watch([1], 100_000)
  expect bench.visit(1) == steady and bench.probed == [8, 1]
  record = bench.source.record(1)
  bench.fiber.cut()
  expect bench.calibrate(1) == :no_answer and bench.source.record(1) == record
}

test "on any tick of a visit, the caller has all of its room for packets, and no more" {
  var visited = Bench { source: Source(100, buffer_size: 12, reach: 30) }
  visited.source.watch([1], 0)
  for _ in 0..300 {
    visited.run(1)
    var bench = copy visited
    bench.source.send(1, "a")
    expect bench.source.send(1, "bcd") fails :full
    bench.source.send(1, "bc")
    expect bench.calibrate(1) == steady
    expect bench.events.filter(event => event != "padded by 71")
      == ["packet [97]", "packet [98, 99]"]
  }
}

test "a span starts before the first pad, and takes in triggers from before the list was given" {
  var bench = Bench { source: Source(1000, reach: 30), head: Head(1, 1000, 100) }
  bench.run(100)
  _ = bench.source.trigger(1)
  bench.source.watch([1], 2000)
  while not bench.head.is_calibrated { bench.run(1) }
  padded_at = bench.source.now - 1
  expect bench.source.record(1) == Record { visit: none, tally: none }
  _ = bench.visit(1)
  start = bench.tally().start
  expect 100 < start < padded_at and bench.tally() == Tally { start, end: start }

  second_began = bench.source.now + 2000
  _ = bench.visit(1)
  end = bench.tally().end
  expect second_began < end < bench.source.now
  expect bench.tally() == Tally { start, end, due: 1, fired: 1 }
}

test "a head that can't be calibrated has a tally too" {
  var bench = Bench { source: Source(each(20, 100, 130), reach: 30) }
  if bench.source.delay == 100 { bench.skew() }
  bench.source.watch([1], 500)
  expect bench.visit(1) is :too_far(_) | :asymmetric | :too_near(_)
  _ = bench.source.trigger(1)
  _ = bench.visit(1)
  expect bench.tally().due == 1 and bench.tally().fired == 0
}

test "a visit that fails after its reading still counts, and one that has none gives no pad" {
  var bench = Bench {}
  bench.source.watch([1], 500)
  is_read = each(true, false)
  while bench.source.record(1)?.visit is none {
    // This damages the answer to each set_pad, or to each read_counts.
    if bench.sent.last_items(5) == [0x1fb, 0, 1, 1, if is_read { 1 } else { 6 }] {
      bench.fiber.up.flip(bench.source.now + 36, 1)
    }

    bench.run(1)
  }

  expect bench.source.record(1)?.visit?.outcome == :no_answer and bench.probed == [1, 1, 1]
  expect (bench.source.record(1)?.tally is not none) == is_read
  expect bench.head.is_calibrated == is_read
  _ = bench.source.trigger(1)
  expect bench.visit(1) == steady and bench.tally().fired == Int(is_read)
}

test "a restart loses only what the head hadn't passed on, whichever answer is lost after it" {
  var bench = Bench {}
  bench.source.watch([1], 600)
  for _ in 0..2 {
    expect bench.visit(1) == steady
    _ = bench.source.trigger(1)
  }

  bench.run(101)
  bench.head = Head(1, 100, 100)
  expect bench.calibrate(1) == steady
  for _ in 0..3 { _ = bench.source.trigger(1) }
  bench.fiber.up.flip(bench.source.now + 10 * each(0..70), 1)
  for _ in 0..2 {
    expect bench.visit(1) == steady
    expect bench.tally().due == 5 and bench.tally().fired == 4
  }
}

test "cancelling on every tick, with no packets, changes nothing" {
  var bench = Bench {}
  bench.source.calibrate(1)
  bench.source.watch([1, 9], 50)
  var undisturbed = copy bench
  for _ in 0..1500 {
    expect bench.source.cancel() == 0
    bench.run(1)
  }

  undisturbed.run(1500)
  expect bench.sent == undisturbed.sent and bench.source.outcome() == steady
  expect bench.source.record(1) == undisturbed.source.record(1)
}

test "on any tick of a visit's only try, a cancel makes room for a full packet and spares the try" {
  var visited = Bench { source: Source(100, buffer_size: 2, reach: 30) }
  visited.fiber.cut()
  visited.source.watch([1], 0)
  expect visited.visit(1) == :no_answer
  visited.fiber = Fiber(10)
  while not visited.source.all_calibrated() {
    var bench = copy visited
    bench.source.send(1, "a")
    expect bench.source.cancel() == 1
    bench.source.send(1, "bc")
    expect bench.source.send(1, "") fails :full
    expect bench.visit(1) == steady
    bench.run(30)
    since = bench.sent[visited.source.now..]
    message_end = if since[0] == 0x1fb and since[3] == 0 {
      0
    } else {
      (since.find(0x1fd) else 16) + 1
    }

    expect message_end <= 16 and since[message_end..][..6] == [0x1fb, 0, 1, 0, 'b', 'c']
    expect bench.events.filter(event => event.starts_with("packet")) == ["packet [98, 99]"]
    visited.run(1)
  }
}
