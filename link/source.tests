import ./wire { frame }

fn Source.next(edit self, ticks: Size) -> List<Symbol> {
  var output = List.filled(ticks, Symbol(0))
  @transmit(edit output)
  output
}

test "each trigger is tagged with how long it waited" {
  var source = Source(100)
  expect source.trigger(1) == 100
  var line = source.next(2)
  expect source.trigger(2) == 102
  line += source.next(9)
  expect line == frame(1, 0) + frame(2, 3) + [idle]
}

test "a trigger that would wait 16 ticks is refused, and one that would wait 15 isn't" {
  var source = Source(100)
  for code in 1..=4 { expect source.trigger(u8(code)) == 100 }
  expect source.trigger(5) fails TooDense { retry_at: 5 }
  var line = source.next(4)
  expect source.trigger(6) fails TooDense { retry_at: 5 }
  line += source.next(1)
  expect source.trigger(7) == 105
  line += source.next(21)
  expect line == frame(1, 0) + frame(2, 5) + frame(3, 10) + frame(4, 15) + frame(7, 15) + [idle]
}

test "a trigger every five ticks never waits" {
  var source = Source(100)
  for code in 0..=255 {
    _ = source.trigger(u8(code))
    expect source.next(5) == frame(u8(code), 0)
  }
}

test "a packet's format" {
  var source = Source(100)
  source.send(0x0102, "hi")
  expect source.next(12) == [0x1fb, 1, 2, 0, 'h', 'i', 0x08, 0x94, 0xf8, 0xc6, 0x1fd, idle]
}

test "a trigger goes between any two symbols of a packet, which then resumes" {
  var source = Source(100), undisturbed = Source(100)
  source.send(7, "nozzle")
  undisturbed.send(7, "nozzle")
  at = each(0..=15)
  expect source.next(at) == undisturbed.next(at)
  _ = source.trigger(9)
  expect source.next(25) == frame(9, 0) + undisturbed.next(20)
}

test "a packet is refused until there's room for it" {
  var source = Source(100, buffer_size: 12)
  expect source.send(7, "thirteen long") fails :larger_than_buffer
  source.send(7, "twelve bytes")
  _ = source.next(9)
  expect source.send(7, "a") fails :full
  _ = source.next(1)
  expect source.send(7, "a") succeeds
}
