fn Source.next(edit self, ticks: Size) -> List<Symbol> {
  var output = List.filled(ticks, Symbol(0))
  @transmit(edit output)
  output
}

fn frame(code: u8, wait: trigger.Wait) -> List<Symbol> {
  trigger.encode(Trigger { code, wait }).list()
}

test "each trigger is tagged with how long it waited" {
  var source = Source(100)
  expect source.trigger(1) == 100
  var line = source.next(2)
  expect source.trigger(2) == 102
  line += source.next(9)
  expect line == frame(1, 0) + frame(2, 3) + [idle]
}

test "a trigger that would wait 16 ticks is refused, and one that would wait 15 isn't" {
  var source = Source(100)
  for code in 1..=4 { expect source.trigger(u8(code)) == 100 }
  expect source.trigger(5) fails TooDense { retry_at: 5 }
  var line = source.next(4)
  expect source.trigger(6) fails TooDense { retry_at: 5 }
  line += source.next(1)
  expect source.trigger(7) == 105
  line += source.next(21)
  expect line == frame(1, 0) + frame(2, 5) + frame(3, 10) + frame(4, 15) + frame(7, 15) + [idle]
}

test "a trigger every five ticks never waits" {
  var source = Source(100)
  for code in 0..=255 {
    _ = source.trigger(u8(code))
    expect source.next(5) == frame(u8(code), 0)
  }
}
