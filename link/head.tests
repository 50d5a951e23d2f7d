import ./symbol { dark }
import ./wire { frame, framed, inserted, quiet, said }

data Run { events: List<Text>, output: List<Symbol> }

// The ticks of the events are counted from the start of the input.
fn Head.feed(edit self, input: [Symbol]) -> Run {
  start = @now
  var events = List<Text>(), output = List.filled(input.size, dark)
  @run(input, edit output, (tick, event) => events.push("{tick - start} {event}"))
  Run { events, output }
}

fn padded_by(pad: u16) -> Head {
  var head = Head(7, max_pad: 100, buffer_size: 50)
  expect head.feed(said(:probe) + said(:set_pad, 1, pad) + quiet(16))
    == Run { events: ["31 padded by {pad}"], output: quiet(16) + said(:echo) + said(:pad_is_set) }

  head
}

test "the pad delays a trigger, but not the packet around it" {
  pad: u16 = each(0, 1, 100)
  var head = padded_by(pad)
  line = inserted(framed(7, [1, 2]), 5, frame(9, 0)) + quiet(120)
  expect head.feed(line).events == ["15 packet [1, 2]", "{5 + 19 + pad} fired 9"]
}

test "a head that isn't calibrated takes packets, and doesn't fire" {
  var head = Head(7)
  expect head.feed(frame(9, 0) + framed(7, []) + quiet(70_000)).events == ["13 packet []"]
}

test "losing the light cancels the triggers in the pad and the queue" {
  var head = padded_by(10)
  gap = each(0..24)
  expect head.feed(frame(9, 0) + quiet(gap) + [dark]).events == ["{5 + gap} calibration lost"]
  line = said(:probe, 2) + said(:set_pad, 2, 10) + quiet(50)
  expect head.feed(line).events == ["31 padded by 10"]
}

test "a pad that was measured before the light went out is ignored" {
  var head = Head(7)
  expect head.feed(said(:probe) + [dark] + said(:set_pad) + quiet(16))
    == Run { events: [], output: quiet(16) + said(:echo) + quiet(17) }
}

test "a pad that was measured by any probe but the last is ignored" {
  var head = padded_by(10)
  line = said(:probe, 2) + said(:set_pad, each(1, 3), 50) + frame(9, 0) + quiet(100)
  expect head.feed(line)
    == Run { events: ["{32 + 19 + 10} fired 9"], output: quiet(16) + said(:echo, 2) + quiet(105) }
}

test "a head with no room for packets can still be calibrated" {
  var head = Head(7, buffer_size: each(0, 6))
  expect head.feed(said(:probe) + said(:set_pad, 1, 3) + framed(7, "8 bytes!")).events
    == ["31 padded by 3", "47 packet dropped: larger_than_buffer"]
}

test "confirming a pad keeps the triggers that are in it" {
  var head = padded_by(100)
  line = frame(9, 0) + said(:probe, 2) + said(:set_pad, 2, 100) + quiet(100)
  expect head.feed(line).events == ["119 fired 9"]
}

test "a new pad drops the triggers that were timed by the old one" {
  var head = padded_by(each(20, 100))
  line = frame(8, 0) + said(:probe, 2) + said(:set_pad, 2, 99) + frame(9, 0) + quiet(200)
  expect head.feed(line).events == ["36 padded by 99", "{37 + 19 + 99} fired 9"]
}

test "a head stops firing if it's told to, or can't hold its new pad" {
  var head = padded_by(100)
  order = each(said(:clear_pad, 2), said(:set_pad, 2, 101))
  expect head.feed(said(:probe, 2) + order + frame(9, 0) + quiet(200)) == Run {
    events: ["31 calibration lost"],
    output: quiet(16) + said(:echo, 2) + said(:pad_is_clear, 2) + quiet(189),
  }
}

test "a head doesn't answer an answer" {
  var head = padded_by(10)
  answer = each(said(:echo), said(:pad_is_set), said(:pad_is_clear))
  expect head.feed(answer + quiet(16)) == Run { events: [], output: quiet(32) }
}

test "damage is reported" {
  var head = padded_by(0), line = frame(9, 0) + framed(7, [1]) + framed(7, [1], :calibration)
  line[1] ^= 1
  line[9] ^= 1
  expect head.feed(line).events
    == ["4 trigger rejected", "14 packet dropped: damaged", "24 packet dropped: damaged"]
}

type Small = u16 where it <= 40

type Piece =
  | trigger(u8)
  | bulk(List<u8>)
  | message(message.Kind, Small)
  | gap(Small)
  | stray(Symbol)
  | blink

test "a head acts the same on a whole stream as tick by tick" (pieces: List<(Piece, Small)>) {
  var line = List<Symbol>()
  for (piece, from_end) in pieces {
    symbols: List<Symbol> = match piece {
      :trigger(code) => frame(code, code % 16)
      :bulk(payload) => framed(7, payload)
      :message(kind, pad) => said(kind, 1, pad)
      :gap(ticks) => quiet(ticks)
      :stray(value) => [value]
      :blink => [dark]
    }

    line = inserted(line, max(line.size - from_end, 0), symbols)
  }

  line += quiet(60)
  var whole = padded_by(9), stepped = padded_by(9), steps = Run { events: [], output: [] }
  for at, next in line {
    var output = [dark]
    stepped.run([next], edit output, (_, event) => steps.events.push("{at} {event}"))
    steps.output.extend(output)
  }

  expect whole.feed(line) == steps
}
