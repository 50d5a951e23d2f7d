// The simulation's fibers only change by going dark, so this drives the devices itself.

import ../triglink { Branch, Head, Source, Symbol, dark }

test "a head that's calibrated again after drift fires the triggers that it was holding" {
  var source = Source(1000, reach: 20), head = Head(1), down = List<Symbol>(), up = List<Symbol>()
  var promised = List<Int>(), fired = List<Int>()
  drifted = each(9, 10, 11)
  for now in 0..2000 {
    path = if now < 200 { 10 } else { drifted }
    if now is 0 | 600 { source.calibrate(1) }
    if 300 <= now < 900 and now % 10 == 0 { promised.push(source.trigger(7)) }

    down.push(dark)
    up.push(dark)
    source.transmit(edit down[now..])
    head.run([down.get(now - path) else dark], edit up[now..], (tick, event) => {
      if event is :fired(_) { fired.push(tick) }
    })

    source.listen([up.get(now - path) else dark])
  }

  expect source.outcome() == :calibrated(Branch { path: drifted, pad: 981 - drifted })
  expect fired == promised
}
