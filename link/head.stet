// A leaf of the tree, which fires triggers and receives packets.
//
//   fiber ──┬── pad ── timer ──▶ triggers
//           └── reader ────────▶ packets, and the messages that set the pad

import ./contents
import ./delay_line { DelayLine }
import ./message { Message }
import ./packet { Address }
import ./queue { Queue }
import ./reader { Flaw, Found, Reader }
import ./schedule { Shot }
import ./symbol { Symbol, idle }
import ./timer { Timer }
import ./timing { Ticks, max_ticks }

// `fired` has the trigger's code, and `calibrated` has the pad. A packet's payload is borrowed from
// the head, so copy it to keep it.
pub type Event =
  | fired(u8)
  | trigger_rejected
  | packet([u8])
  | packet_dropped(Flaw)
  | calibrated(Ticks)
  | calibration_lost

Event is Shown {
  fn text(self) -> Text {
    match self {
      :fired(code) => "fired {code}"
      :trigger_rejected => "trigger rejected"
      :packet(payload) => "packet {payload.map(byte => Int(byte))}"
      :packet_dropped(flaw) => "packet dropped: {flaw}"
      :calibrated(pad) => "padded by {pad}"
      :calibration_lost => "calibration lost"
    }
  }
}

pub type Head {
  // The tick of the next symbol to arrive, counted from 0.
  pub readonly now: Int = 0,
  pub readonly is_calibrated: Bool = false,
  internal readonly pad: DelayLine,
  timer: Timer = Timer(),
  internal readonly reader: Reader,
  answers: Queue,

  // The serial number of the last probe, unless the light has gone out since.
  probed: u32? = none,

  // The symbols that have arrived since it took its pad, and the shots that it has reported, with
  // ticks counted from then.
  internal readonly heard: ProofOnly<List<Symbol>> = proof_only([]),
  internal readonly fired: ProofOnly<List<Shot>> = proof_only([]),

  // The payload of every packet that it has reported.
  internal readonly delivered: ProofOnly<List<List<u8>>> = proof_only([]),
}
  claim @reader.follows(@reader.seen)
  claim every method {
    if (old self).is_on_time() { @is_on_time() }
  }

// Whether it has fired just the triggers that have come out of its pad, each on its tick.
internal spec fn Head.is_on_time(self) -> Bool {
  if not @is_calibrated { return true }
  @timer.seen + @pad.held() == symbol.darkness(@pad.length) + @heard
    and @timer.fired == @timer.due
    and @fired == @timer.fired
}

// Whether it has reported just the packets that have arrived for it intact.
internal spec fn Head.has_delivered(self) -> Bool {
  @delivered == contents.bulk_payloads(@reader.share_of(@reader.seen))
}

// Whether the light has stayed on for as long as it has been calibrated.
internal spec fn Head.has_had_light(self) -> Bool {
  not @is_calibrated or (symbol.ends_lit(@reader.seen) and not @heard.has(symbol.dark))
}

// `max_pad` costs two bytes for each tick, and a head never needs more than the source's delay.
// `buffer_size` is the largest payload that it can receive, and is raised to fit a message.
pub fn Head.new(
  address: Address,
  max_pad: Ticks = max_ticks,
  buffer_size: u32 = packet.default_buffer_size,
) -> Head {
  claim not result.is_calibrated and result.has_delivered()
  claim result.reader.max_payload() >= buffer_size and result.reader.max_payload() >= message.size

  Head {
    pad: DelayLine(max_pad),
    reader: Reader(address, max(buffer_size, message.size)),
    answers: Queue(message.framed_size),
  }
}

pub fn Head.address(self) -> Address { @reader.address }

// Takes the symbols that arrived in the next ticks, and writes those that the head sends back in
// the same ticks. Events are reported in order, each with its tick.
pub fn Head.run(edit self, input: [Symbol], edit output: [Symbol], report: fn(Int, Event)) {
  require output.size == input.size

  claim @now == old @now + input.size and @reader.seen == old @reader.seen + input
  claim @goes_on_from(old self, input)
  claim if (old self).has_delivered() { @has_delivered() }
  claim if (old self).has_had_light() { @has_had_light() }

  // Whatever the reader finds may change the pad or call for an answer, so the rest of the head is
  // brought up to that tick first.
  var at: Size = 0
  while at < input.size {
    invariant at <= input.size and @now == old @now + at
    invariant @goes_on_from(old self, input[..at])
    invariant if (old self).is_on_time() { @is_on_time() }
    invariant @reader.seen == old @reader.seen + input[..at]
    invariant if (old self).has_delivered() { @has_delivered() }
    invariant if (old self).has_had_light() { @has_had_light() }

    (count, found) = @reader.scan(input[at..])
    @fire_triggers(input[at..at + count], report)
    answered = @answers.drain(edit output[at..at + count])
    output[at + answered..at + count].fill(idle)
    at += count
    @now += count
    if found is some(finding) { @handle(finding, report) }
  }
}

// Whether `heard` has gained all of the input, or has just the part that came after a new pad.
internal spec fn Head.goes_on_from(self, earlier: Head, input: [Symbol]) -> Bool {
  not @is_calibrated
    or (earlier.is_calibrated and @heard == earlier.heard + input)
    or (@heard.size <= input.size and @heard == input[input.size - @heard.size..])
}

fn Head.fire_triggers(edit self, input: [Symbol], report: fn(Int, Event)) {
  claim if @is_calibrated { @heard == old @heard + input }

  if not @is_calibrated { return }
  var start = @now
  spec were_alike = @fired == @timer.fired and @heard.size == @timer.seen.size
  @pad.pass(input, piece => {
    prove if were_alike { @heard.size + start - @now == @timer.seen.size }
    @timer.run(piece, (at, verdict) => {
      match verdict {
        :fired(code) => {
          report(start + at, :fired(code))
          @fired = schedule.with_shot(@fired, @heard, start + at - @now, code)
        }
        :rejected => report(start + at, :trigger_rejected)
      }
    })

    prove if were_alike { @fired == @timer.fired }
    start += piece.size
  })

  prove @timer.seen + @pad.held() == old @timer.seen + (old @pad).held() + input
  @heard = proof_only(@heard + input)
}

fn Head.handle(edit self, found: Found, report: fn(Int, Event)) {
  claim if found is :darkness { not @is_calibrated and @probed is none }

  // No packet of the caller's, and no damage, costs a head its pad or the triggers in it.
  claim if found is :packet(:bulk) | :dropped(_) {
    identical(self, Head { ..old self, delivered: @delivered })
  }

  tick = @now - 1
  match found {
    :packet(:bulk) => {
      report(tick, :packet(@reader.payload()))
      @delivered = proof_only(@delivered + [@reader.payload()])
    }
    :dropped(flaw) => report(tick, :packet_dropped(flaw))
    :packet(:calibration) => {
      order = message.decode(@reader.payload()) else return report(tick, :packet_dropped(:damaged))
      @obey(order, event => report(tick, event))
    }

    // The fiber may be another length when the light comes back.
    :darkness => {
      @probed = none
      @clear_pad(event => report(tick, event))
    }
  }
}

fn Head.obey(edit self, order: Message, report: fn(Event)) {
  spec is_fresh = order.kind is :set_pad and old @probed == order.serial
  spec fits = order.pad <= (old @pad).max_length()

  // It takes a pad exactly when that was measured by the last probe, and fits.
  claim if is_fresh and fits {
    @is_calibrated and @pad.length == order.pad
  } else if is_fresh or order.kind is :clear_pad {
    not @is_calibrated
  } else {
    @is_calibrated == old @is_calibrated and @pad.length == old @pad.length
  }

  // Unless its pad changes, it keeps the triggers that are on their way.
  claim if old @is_calibrated and @pad.length == old @pad.length { @heard == old @heard }

  answer: message.Kind = match order.kind {
    :probe => {
      @probed = order.serial
      :echo
    }

    // This pad was measured before the light went out.
    :set_pad if @probed != order.serial => return
    :set_pad if order.pad <= @pad.max_length() => {
      @set_pad(order.pad, report)
      :pad_is_set
    }
    :set_pad | :clear_pad => {
      @clear_pad(report)
      :pad_is_clear
    }
    :echo | :pad_is_set | :pad_is_clear => return
  }

  message.write(edit @answers, @reader.address, Message { kind: answer, serial: order.serial })
}

fn Head.set_pad(edit self, ticks: Ticks, report: fn(Event)) {
  // A calibration that finds no change mustn't lose the triggers that are on their way.
  if @is_calibrated and @pad.length == ticks { return }
  report(:calibrated(ticks))
  @pad.reset(ticks)
  @timer = Timer()
  (@heard, @fired) = (proof_only([]), proof_only([]))
  @is_calibrated = true
}

fn Head.clear_pad(edit self, report: fn(Event)) {
  if @is_calibrated { report(:calibration_lost) }
  @is_calibrated = false
}

internal proof fn fires_behind_its_pad(head: Head, tick: Int) {
  require head.is_calibrated, head.is_on_time(), 0 <= tick < head.heard.size

  claim schedule.codes_on(head.fired, tick)
    == schedule.codes_on(schedule.announced(head.heard), tick - head.pad.length)

  schedule.past_is_settled(head.timer.seen, head.pad.held(), tick)
  schedule.darkness_postpones(head.pad.length, head.heard, tick - head.pad.length)
}
