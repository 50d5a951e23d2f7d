import system { FakeLog, FakeStdout }

test "the demo's story" {
  var stdout = FakeStdout.new()
  code = with Console = edit stdout, Log = FakeLog.new() { main() }
  expect code == 0
  expect stdout.out.utf8_lossy().trim_end() == """
    Calibrating for a fixed delay of 250 ticks
      head 1 is 6 ticks away, and is padded by 225
      head 2 is 106 ticks away, and is padded by 125
      head 3 is 214 ticks away, and is padded by 17

    Six triggers on consecutive ticks, in the middle of a packet
      tick 3028: trigger 1 is accepted for tick 3278
      tick 3029: trigger 2 is accepted for tick 3279
      tick 3030: trigger 3 is accepted for tick 3280
      tick 3031: trigger 4 is accepted for tick 3281
      tick 3032: trigger 5 is refused: no trigger can meet the fixed delay until tick 3033
      tick 3033: trigger 6 is accepted for tick 3283
      head 1 fired 1 at 3278, fired 2 at 3279, fired 3 at 3280, fired 4 at 3281, fired 6 at 3283
      head 2 fired 1 at 3278, fired 2 at 3279, fired 3 at 3280, fired 4 at 3281, fired 6 at 3283
      head 2 received "nozzle 41.5 C, lens clean, gas at 18 bar"
      head 3 fired 1 at 3278, fired 2 at 3279, fired 3 at 3280, fired 4 at 3281, fired 6 at 3283

    A trigger that's damaged on its way to head 1
      tick 3284: trigger 7 is accepted for tick 3534
      head 1 rejected a damaged trigger
      head 2 fired 7 at 3534
      head 3 fired 7 at 3534

    Head 3 gets a shorter fiber, and holds its fire until it's measured again
      tick 3535: trigger 8 is accepted for tick 3785
      head 3 is 134 ticks away, and is padded by 97
      tick 4496: trigger 9 is accepted for tick 4746
      head 1 fired 8 at 3785, fired 9 at 4746
      head 2 fired 8 at 3785, fired 9 at 4746
      head 3 fired 9 at 4746
    """
}
