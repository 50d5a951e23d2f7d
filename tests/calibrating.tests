// One wrong symbol, in or around a calibration.

import ../link/symbol { packet_end }
import ../simulation { Firing, Network }
import ../triglink { Branch, Head, Outcome, Source, idle }

const true_outcome = Outcome.calibrated(Branch { path: 120, pad: 111 })
const on_time = Firing { tick: 20_250, code: 7 }

type Interruption = triggers(Int) | cancel

// Calibrates head 2 at tick 10,000, interrupts the probe just ahead of its end, and has the next
// symbol arrive as a packet's end. Returns the outcome, and how a later trigger was fired.
fn with_false_end(is_calibrated: Bool, interruption: Interruption) -> (Outcome?, List<Firing>) {
  var network = Network(Source(250, reach: 300))
  fiber = network.add_head(Head(2), 120)
  if is_calibrated { expect network.calibrate(2) == true_outcome }
  network.run(10_000 - network.source.now)
  network.source.calibrate(2)
  network.run(15)
  match interruption {
    :triggers(count) => for _ in 0..count { _ = network.source.trigger(1) }
    :cancel => {
      _ = network.source.cancel()
      network.source.send(1, List.filled(100, u8(0)))
    }
  }

  var source = copy network.source, next = [idle]
  source.transmit(edit next)
  network.flip_bits(fiber, 10_135, next[0] ^ packet_end)
  network.run(20_000 - network.source.now)
  _ = network.source.trigger(7)
  network.run(1000)
  (network.source.outcome(), network.take_activity(2).fired.filter(firing => firing.code == 7))
}

test "a probe that seems to end early gives a new head no pad" {
  (outcome, fired) = with_false_end(false, :triggers(2))
  expect outcome == :no_answer and fired == []
}

test "a probe that seems to end early leaves a right pad alone" {
  (outcome, fired) = with_false_end(true, :triggers(each(1..=4)))
  expect outcome == :no_answer and fired == [on_time]
}

test "a cancel and a false end leave a right pad alone" {
  (outcome, fired) = with_false_end(true, :cancel)
  expect (outcome == true_outcome or outcome == :no_answer) and fired == [on_time]
}
