// A path drifts, with the devices driven by hand so that all of the head's events can be seen.

import ../link/fiber { Fiber }
import ../link/symbol { trigger_start }
import ../triglink { Branch, Head, Source, Symbol, dark }

test "a head that's calibrated again after drift fires the triggers that it was holding" {
  var source = Source(1000, reach: 20), head = Head(1), down = List<Symbol>(), up = List<Symbol>()
  var promised = List<Int>(), fired = List<Int>()
  drifted = each(9, 10, 11)
  for now in 0..2000 {
    path = if now < 200 { 10 } else { drifted }
    if now is 0 | 600 { source.calibrate(1) }
    if 300 <= now < 900 and now % 10 == 0 { promised.push(source.trigger(7)) }

    down.push(dark)
    up.push(dark)
    source.transmit(edit down[now..])
    head.run([down.get(now - path) else dark], edit up[now..], (tick, event) => {
      if event is :fired(_) { fired.push(tick) }
    })

    source.listen([up.get(now - path) else dark])
  }

  expect source.outcome() == :calibrated(Branch { path: drifted, pad: 981 - drifted })
  expect fired == promised
}

// The path grows from 5 ticks to 15, and the head is calibrated again at tick 1,000. Returns how
// many triggers it fired, and how many it reported as missed.
fn fired_and_missed(false_start_at: Int? = none, offered_at: Int? = none) -> (Int, Int) {
  var source = Source(150, 0, reach: 50), head = Head(1, 150, 0), fiber = Fiber(5)
  var fired = 0, missed = 0
  for now in 0..1600 {
    if now is 0 | 1000 { source.calibrate(1) }
    if now == 500 { fiber.resize(15) }
    if offered_at == now { _ = source.trigger(7) }

    var leaving = [dark], arrived = [dark]
    source.transmit(edit leaving)
    fiber.down.carry(now, leaving, edit arrived)
    if false_start_at == now { arrived[0] = trigger_start }
    head.run(arrived, edit leaving, (_, event) => {
      if event is :fired(_) { fired += 1 }
      if event is :triggers_missed(count) { missed += count }
    })

    fiber.up.carry(now, leaving, edit arrived)
    source.listen(arrived)
  }

  (fired, missed)
}

test "a false start isn't reported as a missed trigger" {
  expect fired_and_missed(false_start_at: each(600..=1300)) == (0, 0)
}

test "a real trigger either fires once, or is reported as missed" {
  counts = List.filled_by(701, at => fired_and_missed(offered_at: 600 + at))
  expect counts.all(each => each == (1, 0) or each == (0, 1)) and counts.has((0, 1))
}
