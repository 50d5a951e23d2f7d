import ./symbol { dark, trigger_end, trigger_start }
import ./wire { frame, framed, inserted, quiet, read_out, said }

data Run { events: List<Text>, output: List<Symbol> }

// The ticks of the events are counted from the start of the input.
fn Head.feed(edit self, input: [Symbol]) -> Run {
  start = @now
  var events = List<Text>(), output = List.filled(input.size, dark)
  @run(input, edit output, (tick, event) => events.push("{tick - start} {event}"))
  Run { events, output }
}

fn padded_by(pad: u16) -> Head {
  var head = Head(7, max_pad: 100, buffer_size: 50)
  expect head.feed(said(:probe) + said(:set_pad, 1, pad) + quiet(16))
    == Run { events: ["31 padded by {pad}"], output: quiet(16) + said(:echo) + said(:pad_is_set) }

  head
}

test "the pad delays a trigger, but not the packet around it" {
  pad: u16 = each(0, 1, 100)
  var head = padded_by(pad)
  line = inserted(framed(7, [1, 2]), 5, frame(9, 0)) + quiet(120)
  expect head.feed(line).events == ["15 packet [1, 2]", "{5 + 19 + pad} fired 9"]
}

test "a head that isn't calibrated takes packets, and doesn't fire" {
  var head = Head(7)
  expect head.feed(frame(9, 0) + framed(7, []) + quiet(70_000)).events == ["13 packet []"]
}

test "losing the light cancels the triggers in the pad and the queue" {
  var head = padded_by(10)
  gap = each(0..24)
  expect head.feed(frame(9, 0) + quiet(gap) + [dark]).events == ["{5 + gap} calibration lost"]
  pad: u16 = each(10, 100)
  line = said(:probe, 2) + said(:set_pad, 2, pad) + quiet(150)
  expect head.feed(line).events == ["31 padded by {pad}"]
}

test "a pad that was measured before the light went out is ignored" {
  var head = Head(7)
  expect head.feed(said(:probe) + [dark] + said(:set_pad) + quiet(16))
    == Run { events: [], output: quiet(16) + said(:echo) + quiet(17) }
}

test "a pad that was measured by any probe but the last is ignored" {
  var head = padded_by(10)
  line = said(:probe, 2) + said(:set_pad, each(1, 3), 50) + frame(9, 0) + quiet(100)
  expect head.feed(line)
    == Run { events: ["{32 + 19 + 10} fired 9"], output: quiet(16) + said(:echo, 2) + quiet(105) }
}

test "a head with no room for packets can still be calibrated" {
  var head = Head(7, buffer_size: each(0, 6))
  expect head.feed(said(:probe) + said(:set_pad, 1, 3) + framed(7, "8 bytes!")).events
    == ["31 padded by 3", "47 packet dropped: larger_than_buffer"]
}

test "confirming a pad keeps the triggers that are in it" {
  var head = padded_by(100)
  line = frame(9, 0) + said(:probe, 2) + said(:set_pad, 2, 100) + quiet(100)
  expect head.feed(line).events == ["119 fired 9"]
}

test "a new pad moves the triggers on their way, and each fires once or is reported" {
  (was, now) = each((40, 60), (60, 40))
  gap = each(0..=60)
  var head = padded_by(u16(was))
  order = said(:probe, 2) + said(:set_pad, 2, u16(now))
  events = head.feed(frame(8, 0) + quiet(gap) + order + frame(9, 0) + quiet(100)).events

  changed = 36 + gap
  padded = "{changed} padded by {now}"
  first: List<Text> = if 19 + was <= changed {
    ["{19 + was} fired 8", padded]
  } else if 19 + now <= changed {
    [padded, "{changed} missed 1"]
  } else {
    [padded, "{19 + now} fired 8"]
  }

  expect events == first + ["{changed + 20 + now} fired 9"]
}

test "a first pad fires the triggers that are still to come, and passes over the others" {
  pad: u16 = each(30, 100)
  gap = each(0..=90)
  var head = Head(7, max_pad: 100)
  line = frame(8, 0) + quiet(gap) + said(:probe) + said(:set_pad, 1, pad) + quiet(100)
  shot: List<Text> = if 19 + pad > 36 + gap { ["{19 + pad} fired 8"] } else { [] }
  expect head.feed(line).events == ["{36 + gap} padded by {pad}"].list() + shot
}

test "a trigger doesn't fire again when a pad is cleared, and then a longer one is set" {
  var head = padded_by(0)
  orders = said(:clear_pad) + said(:probe, 2) + said(:set_pad, 2, 100)
  expect head.feed(frame(8, 0) + orders + quiet(100)).events
    == ["19 fired 8", "20 calibration lost", "52 padded by 100"]
}

test "a head stops firing if it's told to, or can't hold its new pad" {
  var head = padded_by(100)
  order = each(said(:clear_pad, 2), said(:set_pad, 2, 101))
  expect head.feed(said(:probe, 2) + order + frame(9, 0) + quiet(200)) == Run {
    events: ["31 calibration lost"],
    output: quiet(16) + said(:echo, 2) + said(:pad_is_clear, 2) + quiet(189),
  }
}

test "a head doesn't answer an answer" {
  var head = padded_by(10)
  answer = each(said(:echo), said(:pad_is_set), said(:pad_is_clear))
  expect head.feed(answer + quiet(16)) == Run { events: [], output: quiet(32) }
}

test "damage is reported" {
  var head = padded_by(0), line = frame(9, 0) + framed(7, [1]) + framed(7, [1], :calibration)
  line[1] ^= 1
  line[9] ^= 1
  expect head.feed(line).events
    == ["4 trigger rejected", "14 packet dropped: damaged", "24 packet dropped: damaged"]
}

test "a head passes on the totals of what it has reported, however often it's asked" {
  var head = padded_by(0), damaged = frame(9, 0)
  damaged[1] ^= 1
  line = [frame(9, 0), damaged, frame(9, 0), damaged, framed(7, [1], :calibration)].join([])
  _ = head.feed(line + line + framed(7, List.filled(51, u8(0))) + frame(9, 0) + quiet(20) + [dark])

  // It isn't calibrated now, so it neither fires nor rejects.
  _ = head.feed(frame(9, 0) + damaged + quiet(200) + [dark])
  counts = Counts { fired: 5, rejected_triggers: 4, dropped_packets: 3, lost_calibrations: 1 }
  for serial in [u32(2), 3] {
    expect head.feed(said(:read_counts, serial) + quiet(47))
      == Run { events: [], output: quiet(16) + read_out(serial, 0, counts) }
  }
}

test "a head's life keeps the first number that it's offered, until it restarts" {
  var head = Head(7)
  expect head.feed(said(:read_counts, 1, 5) + quiet(47) + [dark]).output[16..63] == read_out(1, 5)
  expect head.feed(said(:read_counts, 2, 6) + quiet(47)).output[16..] == read_out(2, 5)
  head = restarted(head)
  expect head.feed(said(:read_counts, 3, 6) + quiet(47)).output[16..] == read_out(3, 6)
}

test "a reading never holds up the next answer" {
  var head = Head(7)
  gap = each(0..=32)
  (order, answer) = each((said(:probe, 2), said(:echo, 2)), (said(:read_counts, 2), read_out(2, 0)))
  output = head.feed(said(:read_counts) + quiet(gap) + order + quiet(answer.size)).output
  expect output[32 + gap..] == answer
}

test "a head is silent 16 ticks after the light goes out, even in the middle of a reading" {
  var head = Head(7)
  gap = each(0..=47)
  expect head.feed(said(:read_counts) + quiet(gap) + [dark] + quiet(62)).output[32 + gap..]
    == quiet(47)
}

// README.md gives these two as limits. If a new format lifts one, change both.
test "one flipped bit can cut short a payload that holds the checksum of its own front" {
  var head = padded_by(10)
  var line = framed(7, framed(7, [1, 2])[4..].map(next => u8.wrap(next)) + [3])
  line[10] ^= 0x100
  expect head.feed(line).events == ["10 packet [1, 2]"]
}

test "one flipped bit can expose an order in a payload that was built to share its checksum" {
  // These bytes bring the CRC back to where it starts.
  prefix: List<u8> = [0x10, 0xc6, 0x29, 0x88]
  var head = padded_by(10)
  var line = framed(8, prefix + said(:set_pad, 1, 50)[..11].map(next => u8.wrap(next)))
  expect head.feed(line).events == []
  line[8] ^= 0x100
  expect head.feed(line).events == ["23 padded by 50"]
}

type Small = u16 where it <= 40

type Piece =
  | trigger(u8)
  | bulk(List<u8>)
  | message(message.Kind, Small)
  | gap(Small)
  | stray(Symbol)
  | blink

test "a head acts the same on a whole stream as tick by tick" (pieces: List<(Piece, Small)>) {
  var line = List<Symbol>()
  for (piece, from_end) in pieces {
    symbols: List<Symbol> = match piece {
      :trigger(code) => frame(code, code % 16)
      :bulk(payload) => framed(7, payload)
      :message(kind, pad) => said(kind, 1, pad)
      :gap(ticks) => quiet(ticks)
      :stray(value) => [value]
      :blink => [dark]
    }

    line = inserted(line, max(line.size - from_end, 0), symbols)
  }

  line += quiet(60)
  var whole = padded_by(9), stepped = padded_by(9), steps = Run { events: [], output: [] }
  for at, next in line {
    var output = [dark]
    stepped.run([next], edit output, (_, event) => steps.events.push("{at} {event}"))
    steps.output.extend(output)
  }

  expect whole.feed(line) == steps
}

type Damage = false_start | false_end | bad_check | cut_short
type Step = trigger(u8) | damage(Damage) | gap(Small) | set_pad(Small) | clear_pad | blink

// The model has each waiting trigger's code, and the tick at which it would fire with no pad. It
// takes no notice of damage, which may only ever be reported as a rejected trigger.
test "however the pad changes, a trigger has one turn, and none after a dark tick" (
  steps: List<Step>,
) {
  var head = Head(7, max_pad: 120), pad: Int? = none, waiting = List<(Int, u8)>()
  var is_damaged = false
  for step in steps + List.filled(4, Step.gap(40)) {
    line: List<Symbol> = match step {
      :trigger(code) => frame(code, 0)
      :damage(:false_start) => [trigger_start]
      :damage(:false_end) => [idle, trigger_end]
      :damage(:bad_check) => frame(9, 0)[..3].list() + frame(8, 0)[3..].list()
      :damage(:cut_short) => frame(9, 0)[..4].list()
      :gap(ticks) => quiet(ticks)
      :set_pad(third) => said(:probe) + said(:set_pad, 1, 3 * third)
      :clear_pad => said(:clear_pad)
      :blink => [dark]
    }

    if step is :trigger(code) { waiting.push((19, code)) }
    last = line.size - 1
    var expected = List<Text>()
    if pad is some(ticks) {
      for (tick, code) in waiting {
        if tick + ticks <= last { expected.push("{tick + ticks} fired {code}") }
      }

      waiting.remove_range(0, expected.size)
    }

    if step is :set_pad(third) and pad != 3 * Int(third) {
      missed = waiting.count(((tick, _)) => tick + 3 * third <= last)
      waiting.remove_range(0, missed)
      expected.push("{last} padded by {3 * third}")
      if pad is not none and missed > 0 { expected.push("{last} missed {missed}") }
      pad = 3 * Int(third)
    }

    if step is :clear_pad | :blink and pad.take() is not none {
      expected.push("{last} calibration lost")
    }

    if step is :blink { waiting.clear() }
    if step is :damage(_) { is_damaged = true }
    events = head.feed(line).events
    expect events.filter(event => not (is_damaged and event.ends_with("rejected"))) == expected
    waiting = waiting.map(((tick, code)) => (tick - line.size, code))
  }
}
