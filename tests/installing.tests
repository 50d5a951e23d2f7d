// What comes of the installer's two mistakes, which README.md gives as limits: a path that's
// unequal both ways, and two heads with one address. The simulation allows neither, so they're
// wired by hand.

import ../link/fiber { Fiber }
import ../triglink { Head, Outcome, Repeater, Source, idle }
import ./helpers { padded }
import ./wiring { there_and_back }

// Puts a head with the address 1 on each fiber, calibrates at tick 0 and offers a trigger at tick
// 10,000. Returns the outcome, and the ticks on which each head fired.
fn calibrate_and_fire(take fibers: List<Fiber>) -> (Outcome?, List<List<Int>>) {
  var source = Source(250, reach: 300), heads = List.filled(fibers.size, Head(1))
  var fired = List.filled(fibers.size, List<Int>())
  source.calibrate(1)
  for now in 0..11_000 {
    if now == 10_000 { _ = source.trigger(7) }
    var down = [idle], merged = [idle]
    source.transmit(edit down)
    for at, edit fiber in fibers {
      back = there_and_back(edit fiber, edit heads[at], now, down, none, (tick, event) => {
        if event is :fired(_) { fired[at].push(tick) }
      })

      Repeater.merge(edit merged, back)
    }

    source.listen(merged)
  }

  (source.outcome(), fired)
}

test "an unequal path puts its head out by half of the difference, unless that's odd" {
  (down, up, expected, ticks) = each<(Int, Int, Outcome, List<Int>)>(
    (10, 14, padded(12, 219), [10_248]),
    (14, 10, padded(12, 219), [10_252]),
    (10, 13, Outcome.asymmetric, []),
  )

  (outcome, fired) = calibrate_and_fire([Fiber { down: Fiber(down).down, up: Fiber(up).up }])
  expect outcome == expected and fired == [ticks]
}

test "two heads with one address both take the nearer one's pad" {
  (outcome, fired) = calibrate_and_fire([Fiber(5), Fiber(100)])
  expect outcome == padded(5, 226) and fired == [[10_250], [10_345]]
}
