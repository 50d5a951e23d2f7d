import ./calibrator { Branch }
import ./message
import ./symbol { garbled }
import ./wire { frame, quiet, said }

fn Source.next(edit self, ticks: Size) -> List<Symbol> {
  var output = List.filled(ticks, Symbol(0))
  @transmit(edit output)
  output
}

// A source with a delay of 100, at its tick 1,000.
fn started(buffer_size: u32 = 200, reach: Ticks = 200) -> Source {
  var source = Source(100, buffer_size, reach)
  _ = source.next(1000)
  source.listen(quiet(1000))
  source
}

test "a new source is dark for 15 ticks, and its first triggers and packets wait for that" {
  var source = Source(100)
  source.send(7, "a")
  expect source.trigger(1) == 100
  expect source.trigger(2) fails TooDense { retry_at: 5 }
  var line = source.next(4)
  expect source.trigger(3) fails TooDense { retry_at: 5 }
  line += source.next(1)
  expect source.trigger(4) == 105
  line += source.next(31)
  expect line == List.filled(15, dark) + frame(1, 15) + frame(4, 15) + wire.framed(7, "a") + [idle]
}

test "each trigger is tagged with how long it waited" {
  var source = started()
  expect source.trigger(1) == 1100
  var line = source.next(2)
  expect source.trigger(2) == 1102
  line += source.next(9)
  expect line == frame(1, 0) + frame(2, 3) + [idle]
}

test "a trigger that would wait 16 ticks is refused, and one that would wait 15 isn't" {
  var source = started()
  for code in 1..=4 { expect source.trigger(u8(code)) == 1100 }
  expect source.trigger(5) fails TooDense { retry_at: 1005 }
  var line = source.next(4)
  expect source.trigger(6) fails TooDense { retry_at: 1005 }
  line += source.next(1)
  expect source.trigger(7) == 1105
  line += source.next(21)
  expect line == frame(1, 0) + frame(2, 5) + frame(3, 10) + frame(4, 15) + frame(7, 15) + [idle]
}

test "a trigger every five ticks never waits" {
  var source = started()
  for code in 0..=255 {
    _ = source.trigger(u8(code))
    expect source.next(5) == frame(u8(code), 0)
  }
}

test "a packet's format" {
  var source = started()
  source.send(0x0102, "hi")
  expect source.next(12) == [0x1fb, 1, 2, 0, 'h', 'i', 0x08, 0x94, 0xf8, 0xc6, 0x1fd, idle]
}

test "a message's format" {
  (kind, number) = each((message.Kind.probe, 0), (:set_pad, 1), (:read_counts, 6))
  expect said(kind, 2, 3)[..11] == [0x1fb, 0, 7, 1, u16(number), 2, 0, 0, 0, 3, 0]
}

test "a trigger goes between any two symbols of a packet, which then resumes" {
  var source = started(), undisturbed = started()
  source.send(7, "nozzle")
  undisturbed.send(7, "nozzle")
  at = each(0..=15)
  expect source.next(at) == undisturbed.next(at)
  _ = source.trigger(9)
  expect source.next(25) == frame(9, 0) + undisturbed.next(20)
}

test "a packet is refused until there's room for it" {
  var source = started(buffer_size: 12)
  expect source.send(7, "thirteen long") fails :larger_than_buffer
  source.send(7, "twelve bytes")
  _ = source.next(9)
  expect source.send(7, "a") fails :full
  _ = source.next(1)
  expect source.send(7, "a") succeeds
}

// Plays the head's part: expects a message, and answers it after a round trip.
fn Source.exchange(edit self, expected: [Symbol], round_trip: Size, answer: [Symbol]) {
  expect @next(32 + round_trip)[..16] == expected
  @listen(quiet(16 + round_trip) + answer.list())
}

// Answers both of a calibration's probes.
fn Source.measure(edit self, round_trip: Size) {
  for _ in 0..2 { @exchange(said(:probe), round_trip, said(:echo)) }
}

test "a new source holds a probe for a round trip at its reach, and nothing else" {
  var source = Source(100, reach: 30), line = List<Symbol>()
  source.calibrate(7)
  expect source.calibrate(8) fails Busy {}
  source.send(7, "a")
  _ = source.trigger(9)

  // This is the latest that an earlier source's probe can be answered.
  back = quiet(60) + said(:echo) + quiet(24)
  for block in back.chunks(each(1..=100)) {
    line += source.next(block.size)
    source.listen(block)
  }

  expect line[15..] == frame(9, 15) + wire.framed(7, "a") + quiet(30) + said(:probe) + quiet(24)
  expect source.next(16) == quiet(16) and source.outcome() is none
}

test "a probe that was held goes behind the packets that have filled the buffer since" {
  var source = Source(100, buffer_size: 1, reach: each(1..=12))
  source.calibrate(7)
  source.send(7, "a")
  expect source.next(41)[15..] == wire.framed(7, "a") + said(:probe)
}

test "a path is half the round trip, and its pad is the rest of the delay" {
  var source = started()
  (path, pad) = each((0, 81), (30, 51), (81, 0))
  source.calibrate(7)
  source.measure(2 * path)
  expect source.outcome() is none
  expect source.calibrate(8) fails Busy {}
  source.exchange(said(:set_pad, 1, u16(pad)), 2 * path, said(:pad_is_set))
  expect source.outcome() == :calibrated(Branch { path, pad })
}

test "a head that can't fire on time is told to clear its pad" {
  var source = started()
  (round_trip, outcome) = each((164, Outcome.too_far(82)), (61, Outcome.asymmetric))
  source.calibrate(7)
  source.measure(round_trip)
  source.exchange(said(:clear_pad), round_trip, said(:pad_is_clear))
  expect source.outcome() == outcome
}

test "a head is told nothing if its two round trips differ" {
  var source = started()
  source.calibrate(7)
  source.exchange(said(:probe), 60, said(:echo))
  source.exchange(said(:probe), each(58, 59, 61, 62), said(:echo))
  expect source.outcome() == :no_answer and source.next(16) == quiet(16)
}

test "an echo from beyond the reach is no answer" {
  var source = started(reach: 30)
  round_trip = each(60, 61)
  source.calibrate(7)
  source.exchange(said(:probe), round_trip, said(:echo))
  expect (source.outcome() == :no_answer) == (round_trip == 61)
}

test "a late echo or a reflected probe isn't taken for the echo" {
  var source = started(reach: 30)
  source.calibrate(7)
  source.exchange(said(:probe, 1), 60, quiet(16))
  source.calibrate(7)
  source.exchange(said(:probe, 2), 10, each(said(:echo, 1), said(:probe, 2)))
  source.exchange(quiet(16), 60, quiet(16))
  expect source.outcome() == :no_answer
}

// Calibrates head 7 so many times, with no answer.
fn Source.give_up(edit self, times: Size) {
  for _ in 0..times {
    @calibrate(7)
    _ = @next(32 + 2 * @calibrator.reach)
    @listen(quiet(32 + 2 * @calibrator.reach))
    expect @outcome() == :no_answer
  }
}

const collision = List.filled(16, garbled)

test "a message whose answer is garbled is sent again, and a first probe gets a new serial" {
  var source = started(reach: 30)
  source.give_up(3)
  source.calibrate(7)
  source.exchange(said(:probe, 4), 60, collision)
  source.exchange(said(:probe, 5), 60, said(:echo, 5))
  for answer in [collision, said(:echo, 5)] { source.exchange(said(:probe, 5), 60, answer) }
  for answer in [collision, said(:pad_is_set, 5)] {
    source.exchange(said(:set_pad, 5, 51), 60, answer)
  }

  expect source.outcome() == :calibrated(Branch { path: 30, pad: 51 })
}

// README.md gives this limit.
test "noise gets one repeat for each message that was given up on, up to 65,535 / (reach + 16) + 1" {
  var source = started(reach: 300)
  (given_up, repeats) = each((0, 0), (1, 1), (207, 207), (208, 208), (300, 208))
  source.give_up(given_up)
  source.calibrate(7)
  for sent in 1..=repeats + 1 {
    source.exchange(said(:probe, u32(given_up + sent)), 600, collision)
  }

  expect source.outcome() == :no_answer
}

test "an answer that comes before its message has left is ignored" {
  var source = started()
  source.send(7, List.filled(each(8, 100), u8(0)))
  source.calibrate(7)
  _ = source.next(32)
  source.listen(quiet(16) + said(:echo))

  // Nothing follows the probe until its real echo comes, and that one gives the path.
  left = source.outbox.waiting().size
  expect source.next(left + 76)[left..] == quiet(76)
  source.listen(quiet(left + 60) + said(:echo))
  source.exchange(said(:probe), 60, said(:echo))
  source.exchange(said(:set_pad, 1, 51), 60, said(:pad_is_set))
  expect source.outcome() == :calibrated(Branch { path: 30, pad: 51 })
}

test "an echo that began before its probe had ended is ignored" {
  var source = started()
  source.calibrate(7)
  _ = source.next(31)
  source.listen(quiet(15) + said(:echo))
  expect source.next(16) == quiet(16) and source.outcome() is none
}

test "a packet of the caller's that reads like an echo is ignored" {
  var source = started()
  source.calibrate(7)
  source.exchange(said(:probe), 60, wire.framed(7, message.encode(message.Message {
    kind: :echo,
    serial: 1,
  })))

  expect source.next(16) == quiet(16) and source.outcome() is none
}

test "a third echo isn't measured, or taken to confirm an order" {
  var source = started()
  (round_trip, order) = each((60, said(:set_pad, 1, 51)), (164, said(:clear_pad)))
  source.calibrate(7)
  source.measure(round_trip)
  source.exchange(order, round_trip, said(:echo))
  expect source.next(16) == quiet(16) and source.outcome() is none
}

test "an echo from the edge of the reach is waited for, wherever the input is cut" {
  var source = started(reach: 30)
  source.calibrate(7)
  back = quiet(76) + said(:echo)
  block_size = each(1..=92)
  for _ in 0..2 {
    for block in back.chunks(block_size) {
      _ = source.next(block.size)
      source.listen(block)
    }
  }

  expect source.next(16) == said(:set_pad, 1, 51)
}

test "a full buffer still has room for a probe" {
  var source = started(buffer_size: 1)
  source.send(7, "a")
  source.calibrate(7)
  expect source.next(26) == wire.framed(7, "a") + said(:probe)
}

test "a calibration's message takes none of the caller's room" {
  var source = started(buffer_size: 1)
  source.calibrate(7)
  source.send(7, "a")
  expect source.next(26) == said(:probe) + wire.framed(7, "a")
}

test "the ledger has room for the densest triggers, and counts them for any tick to come" {
  delay = each(19, 20, 21, 22, 23, 24, 25, 100)
  var source = Source(delay), promised = List<Int>()
  pause = each(0, 7, 20, 150)
  for burst in 1..=8 {
    for _ in 0..burst * delay / 2 {
      for _ in 0..4 {
        promised.push(source.trigger(1) catch _ { break })
      }

      for tick in [source.now, source.now + delay / 2, source.now + delay + 1] {
        expect source.ledger.due_before(tick) == promised.count(due => due < tick)
      }

      _ = source.next(1)
    }

    _ = source.next(pause)
  }
}

test "a cancel leaves a probe that's being held to go on its tick" {
  var source = Source(100, reach: 30)
  source.calibrate(7)
  source.send(7, "a")
  expect source.cancel() == 1
  expect source.next(77) == List.filled(15, dark) + quiet(45) + said(:probe) + [idle]
}

test "after a cancel, a message goes on from where it stopped" {
  var source = started()
  source.calibrate(7)
  source.send(7, "a")
  var line = source.next(each(0..=16))
  expect source.cancel() == 1
  source.send(7, "b")
  expect source.cancel() == 1
  line += source.next(76 - line.size)
  expect line == said(:probe) + quiet(60)
}

test "after a cancel, a full packet is accepted, and leaves behind the rest of a message" {
  var source = started(buffer_size: 12)
  source.calibrate(7)
  gone = each(0..=16)
  var line = source.next(gone)
  expect source.cancel() == 0
  source.send(7, "twelve bytes")
  expect source.send(7, "") fails :full
  line += source.next(92 - gone)
  expect line == said(:probe) + wire.framed(7, "twelve bytes") + quiet(55)
  source.listen(quiet(76) + said(:echo))
  source.exchange(said(:probe), 60, said(:echo))
  source.exchange(said(:set_pad, 1, 51), 60, said(:pad_is_set))
  expect source.outcome() == :calibrated(Branch { path: 30, pad: 51 })
}
