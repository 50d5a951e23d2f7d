import system { FakeLog, FakeStdout }

test "the demo's story" {
  var stdout = FakeStdout.new()
  code = with Console = edit stdout, Log = FakeLog.new() { main() }
  expect code == 0
  expect stdout.out.utf8_lossy().trim_end() == """
    Calibrating for a fixed delay of 250 ticks
      head 1 is 6 ticks away, and is padded by 225
      head 2 is 106 ticks away, and is padded by 125
      head 3 is 214 ticks away, and is padded by 17

    Six triggers on consecutive ticks, in the middle of a packet
      tick 2196: trigger 1 is accepted for tick 2446
      tick 2197: trigger 2 is accepted for tick 2447
      tick 2198: trigger 3 is accepted for tick 2448
      tick 2199: trigger 4 is accepted for tick 2449
      tick 2200: trigger 5 is refused: no trigger can meet the fixed delay until tick 2201
      tick 2201: trigger 6 is accepted for tick 2451
      head 1 fired 1 at 2446, fired 2 at 2447, fired 3 at 2448, fired 4 at 2449, fired 6 at 2451
      head 2 fired 1 at 2446, fired 2 at 2447, fired 3 at 2448, fired 4 at 2449, fired 6 at 2451
      head 2 received "nozzle 41.5 C, lens clean, gas at 18 bar"
      head 3 fired 1 at 2446, fired 2 at 2447, fired 3 at 2448, fired 4 at 2449, fired 6 at 2451

    A trigger that's damaged on its way to head 1
      tick 2452: trigger 7 is accepted for tick 2702
      head 1 rejected a damaged trigger
      head 2 fired 7 at 2702
      head 3 fired 7 at 2702

    Head 3 gets a shorter fiber, and holds its fire until it's measured again
      tick 2703: trigger 8 is accepted for tick 2953
      head 3 is 134 ticks away, and is padded by 97
      tick 3344: trigger 9 is accepted for tick 3594
      head 1 fired 8 at 2953, fired 9 at 3594
      head 2 fired 8 at 2953, fired 9 at 3594
      head 3 fired 9 at 3594
    """
}
