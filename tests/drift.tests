// A path drifts, with the devices driven by hand so that all of the head's events can be seen.

import ../link/fiber { Fiber }
import ../link/symbol { trigger_start }
import ../triglink { Branch, Head, Source }
import ./wiring { Link, Wrong }

test "a head that's calibrated again after drift fires the triggers that it was holding" {
  var link = Link { source: Source(1000, reach: 20), head: Head(1), fiber: Fiber(10) }
  var promised = List<Int>(), fired = List<Int>()
  drifted = each(9, 10, 11)
  for now in 0..2000 {
    if now == 200 { link.fiber.resize(drifted) }
    if now is 0 | 600 { link.source.calibrate(1) }
    if 300 <= now < 900 and now % 10 == 0 { promised.push(link.source.trigger(7)) }
    _ = link.run_slice(1, none, (tick, event) => if event is :fired(_) { fired.push(tick) })
  }

  expect link.source.outcome() == :calibrated(Branch { path: drifted, pad: 981 - drifted })
  expect fired == promised
}

// The path grows from 5 ticks to 15, and the head is calibrated again at tick 1,000. Returns how
// many triggers it fired, and how many it reported as missed.
fn fired_and_missed(false_start_at: Int? = none, offered_at: Int? = none) -> (Int, Int) {
  var link = Link { source: Source(150, 0, reach: 50), head: Head(1, 150, 0), fiber: Fiber(5) }
  var fired = 0, missed = 0
  for now in 0..1600 {
    if now is 0 | 1000 { link.source.calibrate(1) }
    if now == 500 { link.fiber.resize(15) }
    if offered_at == now { _ = link.source.trigger(7) }

    wrong: Wrong? = if false_start_at == now {
      Wrong { direction: :down, symbol: trigger_start }
    } else {
      none
    }

    _ = link.run_slice(1, wrong, (_, event) => {
      if event is :fired(_) { fired += 1 }
      if event is :triggers_missed(count) { missed += count }
    })
  }

  (fired, missed)
}

test "a false start isn't reported as a missed trigger" {
  expect fired_and_missed(false_start_at: each(600..=1300)) == (0, 0)
}

test "a real trigger either fires once, or is reported as missed" {
  counts = List.filled_by(701, at => fired_and_missed(offered_at: 600 + at))
  expect counts.all(each => each == (1, 0) or each == (0, 1)) and counts.has((0, 1))
}
