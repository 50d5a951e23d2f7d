// Calibrations that are disturbed, by a wrong symbol or by a change at the head's end.

import random { Rng }
import ../link/fiber { Fiber }
import ../link/symbol { packet_end, packet_start, trigger_end, trigger_start }
import ../simulation { Activity, Direction, Firing, Network, Node }
import ../triglink { Branch, Head, Outcome, Source, Symbol, garbled, idle }
import ./helpers { padded, run_to, visit_outcome }
import ./wiring { Link, Wrong }

const true_outcome = Outcome.calibrated(Branch { path: 120, pad: 111 })
const on_time = Firing { tick: 20_250, code: 7 }

// Head 2 is alone, on 120 ticks of fiber. The caller begins to calibrate it at tick 10,000.
fn being_calibrated(was_calibrated: Bool) -> (Network, Node) {
  var network = Network(Source(250, reach: 300))
  fiber = network.add_head(Head(2), 120)
  if was_calibrated { expect network.calibrate(2) == true_outcome }
  run_to(edit network, 10_000)
  network.source.calibrate(2)
  (network, fiber)
}

// Returns the outcome at tick 20,000, and how a trigger that's offered then is fired.
fn Network.aftermath(edit self) -> (Outcome?, List<Firing>) {
  run_to(edit self, 20_000)
  _ = @source.trigger(7)
  @run(1000)
  (@source.outcome(), @take_activity(2).fired.filter(firing => firing.code == 7))
}

// Triggers cut in just ahead of the probe's end, and their first symbol arrives as a packet's end.
fn with_false_end(was_calibrated: Bool, triggers: Int) -> (Outcome?, List<Firing>) {
  var (network, fiber) = being_calibrated(was_calibrated)
  network.run(15)
  for _ in 0..triggers { _ = network.source.trigger(1) }
  network.flip_bits(fiber, 10_135, trigger_start ^ packet_end)
  network.aftermath()
}

test "a probe that seems to end early gives a new head no pad" {
  (outcome, fired) = with_false_end(false, 2)
  expect outcome == :no_answer and fired == []
}

test "a probe that seems to end early leaves a right pad alone" {
  (outcome, fired) = with_false_end(true, each(1..=4))
  expect outcome == :no_answer and fired == [on_time]
}

test "a cancel and a new packet, just ahead of a probe's end, cost neither it nor a right pad" {
  var network = being_calibrated(true).0
  network.run(15)
  _ = network.source.cancel()
  network.source.send(1, List.filled(100, u8(0)))
  (outcome, fired) = network.aftermath()
  expect outcome == true_outcome and fired == [on_time]
}

test "a head whose confirmation is damaged fires on time, though the outcome is no_answer" {
  var (network, fiber) = being_calibrated(false)
  network.flip_bits(fiber, 14_358, 1, :up)
  (outcome, fired) = network.aftermath()
  expect outcome == :no_answer and fired == [on_time]
}

test "a head whose path drifts during a calibration fires with its old pad until the next" {
  var (network, fiber) = being_calibrated(true)
  run_to(edit network, 10_200)
  network.resize_fiber(fiber, 122)
  run_to(edit network, 20_000)
  expect network.source.outcome() == :no_answer
  _ = network.source.trigger(7)
  expect network.calibrate(2) == padded(122, 109)
  run_to(edit network, 30_000)
  _ = network.source.trigger(8)
  network.run(1000)
  expect network.take_activity(2).fired
    == [Firing { tick: 20_252, code: 7 }, Firing { tick: 30_250, code: 8 }]
}

test "a head that restarts loses the trigger that it held, even if it's calibrated in time" {
  var network = Network(Source(5000, reach: 300))
  _ = network.add_head(Head(1), 6)
  expect network.calibrate(1) == padded(6, 4975)
  run_to(edit network, 10_000)
  _ = network.source.trigger(7)
  run_to(edit network, 10_100)
  network.restart_head(1)
  expect network.calibrate(1) == padded(6, 4975)
  run_to(edit network, 11_000)
  _ = network.source.trigger(8)
  network.run(10_000)
  expect network.take_activity(1) == Activity { fired: [Firing { tick: 16_000, code: 8 }] }
}

fn Link.add_traffic(edit self, edit rng: Rng) {
  match rng.below(40) {
    0..=2 => {
      _ = @source.trigger(1) catch _ {}
    }
    3 => @source.send(u16(rng.below(3)), rng.bytes(4)) catch _ {}
    4 => { _ = @source.cancel() }
    else => {}
  }
}

// Expects that the head is given no other pad than the branch's, and loses none.
fn Link.run_steadily(edit self, branch: Branch, ticks: Size, wrong: Wrong? = none) {
  _ = @run_slice(ticks, wrong, (_, event) => {
    expect event is not :calibration_lost
    if event is :calibrated(pad) { expect pad == branch.pad }
  })
}

fn Link.outcome(self, is_visit: Bool) -> Outcome? {
  if is_visit { visit_outcome(@source, 1) } else { @source.outcome() }
}

type Path = Int where 1 <= it <= 8

test "no wrong symbol, on any tick and in any traffic, gives a wrong pad or takes a right one" (
  seed: u32,
  path: Path,
  is_calibrated: Bool,
  is_visit: Bool,
  has_given_up: Bool,
) {
  set_time_limit(120s)
  branch = Branch { path, pad: 21 - path }
  var link = Link {
    source: Source(40, buffer_size: 4, reach: 8),
    head: Head(1, 21, 4),
    fiber: Fiber(path),
  }

  // Once the source has given up on a head, it repeats a message whose answer is garbled.
  if has_given_up { link.source.calibrate(9) }
  link.run_steadily(branch, 100)
  if is_calibrated { link.source.calibrate(1) }
  for _ in 0..5 { link.run_steadily(branch, 64) }
  if is_visit { link.source.watch([1], 1000) } else { link.source.calibrate(1) }
  var rng = random.new(seed)
  while link.outcome(is_visit) is none {
    link.add_traffic(edit rng)
    byte = Symbol(rng.below(256))
    for symbol in [packet_start, packet_end, trigger_start, trigger_end, idle, garbled, byte] {
      for direction in Direction.all {
        var damaged = copy link
        damaged.run_steadily(branch, 1, Wrong { direction, symbol })
        while damaged.outcome(is_visit) is none { damaged.run_steadily(branch, 32) }
        outcome = damaged.outcome(is_visit)
        expect outcome == :calibrated(branch) or (outcome == :no_answer and not is_visit)
      }
    }

    link.run_steadily(branch, 1)
  }

  expect link.outcome(is_visit) == :calibrated(branch) and link.head.is_calibrated
}
