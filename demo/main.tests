import system { FakeLog, FakeStdout }

test "the demo's story" {
  var stdout = FakeStdout.new()
  code = with Console = edit stdout, Log = FakeLog.new() { main() }
  expect code == 0
  expect stdout.out.utf8_lossy().trim_end() == """
    Calibrating for a fixed delay of 250 ticks
      head 1 is 6 ticks away, and is padded by 225
      head 2 is 106 ticks away, and is padded by 125
      head 3 is 214 ticks away, and is padded by 17

    Six triggers on consecutive ticks, in the middle of a packet
      tick 1684: trigger 1 is accepted for tick 1934
      tick 1685: trigger 2 is accepted for tick 1935
      tick 1686: trigger 3 is accepted for tick 1936
      tick 1687: trigger 4 is accepted for tick 1937
      tick 1688: trigger 5 is refused: no trigger can meet the fixed delay until tick 1689
      tick 1689: trigger 6 is accepted for tick 1939
      head 1 fired 1 at 1934, fired 2 at 1935, fired 3 at 1936, fired 4 at 1937, fired 6 at 1939
      head 2 fired 1 at 1934, fired 2 at 1935, fired 3 at 1936, fired 4 at 1937, fired 6 at 1939
      head 2 received "nozzle 41.5 C, lens clean, gas at 18 bar"
      head 3 fired 1 at 1934, fired 2 at 1935, fired 3 at 1936, fired 4 at 1937, fired 6 at 1939

    A trigger that's damaged on its way to head 1
      tick 1940: trigger 7 is accepted for tick 2190
      head 1 rejected a damaged trigger
      head 2 fired 7 at 2190
      head 3 fired 7 at 2190

    Head 3 gets a shorter fiber, and holds its fire until it's measured again
      tick 2191: trigger 8 is accepted for tick 2441
      head 3 is 134 ticks away, and is padded by 97
      tick 2832: trigger 9 is accepted for tick 3082
      head 1 fired 8 at 2441, fired 9 at 3082
      head 2 fired 8 at 2441, fired 9 at 3082
      head 3 fired 9 at 3082
    """
}
