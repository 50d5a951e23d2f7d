// A leaf of the tree, which fires triggers and receives packets.
//
//   fiber ──┬── pad ── timer ──▶ triggers
//           └── reader ────────▶ packets, and the messages that set the pad
//
// A head that isn't calibrated keeps its pad at full length and ignores its timer. So once it's
// told its pad, it still has every trigger that's yet to come due.

import ./message { Message }
import ./packet { Address }
import ./pad { Pad }
import ./proofs/contents
import ./proofs/schedule { Shot }
import ./queue { Queue }
import ./reader { Flaw, Found, Reader }
import ./reading { Counts, Reading }
import ./symbol { Symbol, idle }
import ./timing { Ticks, max_ticks }

// `fired` has the trigger's code, and `calibrated` has the pad. A packet's payload is borrowed from
// the head, so copy it to keep it. `triggers_missed` counts the intact triggers that a shorter pad
// has moved to a tick that's already past.
pub type Event =
  | fired(u8)
  | trigger_rejected
  | triggers_missed(Int)
  | packet([u8])
  | packet_dropped(Flaw)
  | calibrated(Ticks)
  | calibration_lost

Event is Shown {
  fn text(self) -> Text {
    match self {
      :fired(code) => "fired {code}"
      :trigger_rejected => "trigger rejected"
      :triggers_missed(count) => "missed {count}"
      :packet(payload) => "packet {payload.map(byte => Int(byte))}"
      :packet_dropped(flaw) => "packet dropped: {flaw}"
      :calibrated(pad) => "padded by {pad}"
      :calibration_lost => "calibration lost"
    }
  }
}

pub type Head {
  // The tick of the next symbol to arrive, counted from 0.
  pub readonly now: Int = 0,
  pub readonly is_calibrated: Bool = false,
  internal readonly pad: Pad,
  internal readonly reader: Reader,
  answers: Queue,

  // The serial number of the last probe, unless the light has gone out since.
  probed: u32? = none,

  // What a source reads on a visit. Darkness clears neither.
  internal readonly counts: Counts = Counts {},
  life: u16? = none,

  // The first tick with this pad.
  internal readonly since: ProofOnly<Int> = proof_only(0),

  // The shots that it has reported since then, with the pad taken off their ticks.
  internal readonly fired: ProofOnly<List<Shot>> = proof_only([]),

  // The payload of every packet that it has reported.
  internal readonly delivered: ProofOnly<List<List<u8>>> = proof_only([]),
}
  claim @reader.follows(@reader.seen)
  claim @pad.heard.size == @now
  claim if @is_calibrated { @fired == @pad.timer.fired } else { @pad.length == @pad.max_length() }

// Whether it has reported just the packets that have arrived for it intact.
internal spec fn Head.has_delivered(self) -> Bool {
  @delivered == contents.bulk_payloads(@reader.share_of(@reader.seen))
}

// Whether it knows just the symbols since the last dark tick, and any pad came after that.
internal spec fn Head.has_had_light(self) -> Bool {
  line = @reader.seen
  @pad.heard == symbol.since_dark(line)
    and if @is_calibrated {
      symbol.ends_lit(line) and 0 <= @since <= line.size and not line[@since..].has(symbol.dark)
    }
}

// `max_pad` costs four bytes for each tick, and a head never needs more than the source's delay.
// `buffer_size` is the largest payload that it can receive, and is raised to fit a message.
pub fn Head.new(
  address: Address,
  max_pad: Ticks = max_ticks,
  buffer_size: u32 = packet.default_buffer_size,
) -> Head {
  claim result.address() == address and not result.is_calibrated and result.has_delivered()
  claim result.has_had_light()
  claim result.pad.max_length() == max_pad
  claim result.reader.max_payload() >= buffer_size and result.reader.max_payload() >= message.size

  Head {
    pad: Pad(max_pad),
    reader: Reader(address, max(buffer_size, message.size)),
    answers: Queue(reading.framed_size),
  }
}

// Returns the head as it is when its power comes back, with nothing but its settings.
pub fn restarted(head: Head) -> Head {
  Head(head.address(), head.pad.max_length(), u32(head.reader.max_payload()))
}

pub fn Head.address(self) -> Address { @reader.address }

// Takes the symbols that arrived in the next ticks, and writes those that the head sends back in
// the same ticks. Events are reported in order, each with its tick.
pub fn Head.run(edit self, input: [Symbol], edit output: [Symbol], report: fn(Int, Event)) {
  require output.size == input.size

  claim @now == old @now + input.size and @reader.seen == old @reader.seen + input
  claim if (old self).has_delivered() { @has_delivered() }
  claim if (old self).has_had_light() { @has_had_light() }

  // Whatever the reader finds may change the pad or call for an answer, so the rest of the head is
  // brought up to that tick first.
  var at: Size = 0
  while at < input.size {
    invariant at <= input.size and @now == old @now + at
    invariant @pad.heard.size == @now and (@is_calibrated or @pad.length == @pad.max_length())
    invariant @reader.seen == old @reader.seen + input[..at]
    invariant if (old self).has_delivered() { @has_delivered() }
    invariant if (old self).has_had_light() { @has_had_light() }

    spec was_in_step = @pad.heard == symbol.since_dark(@reader.seen)
    (count, found) = @reader.scan(input[at..])
    @fire_triggers(input[at..at + count], report)
    prove if was_in_step {
      symbol.since_dark(@reader.seen)
        == if found == :darkness { symbol.darkness(@now) } else { @pad.heard }
    }

    answered = @answers.drain(edit output[at..at + count])
    output[at + answered..at + count].fill(idle)
    at += count
    if found is some(finding) { @handle(finding, report) }
    prove if was_in_step { @pad.heard == symbol.since_dark(@reader.seen) }
  }
}

fn Head.fire_triggers(edit self, input: [Symbol], report: fn(Int, Event)) {
  claim @pad.heard == old @pad.heard + input and @now == old @now + input.size
  claim @pad.length == old @pad.length and @pad.max_length() == (old @pad).max_length()
  claim identical(self, Head { ..old self, now: @now, pad: @pad, fired: @fired, counts: @counts })

  (heard, length) = (@pad.heard, @pad.length)
  @pad.run(input, (at, verdict) => {
    if not @is_calibrated { return }
    match verdict {
      :fired(code) => {
        report(@now + at, :fired(code))
        @counts.fired += 1
        @fired = schedule.with_shot(@fired, heard, at - length, code)
      }
      :rejected => {
        report(@now + at, :trigger_rejected)
        @counts.rejected_triggers += 1
      }
    }
  })

  @now += input.size
}

fn Head.handle(edit self, found: Found, report: fn(Int, Event)) {
  claim identical(@reader, old @reader) and @now == old @now
  claim if found is not :packet(:bulk) {
    @delivered == old @delivered
  } else if @reader.payload() returns payload {
    @delivered == old @delivered + [payload]
  }

  claim if found is :darkness { not @is_calibrated and @probed is none }
  claim if @is_calibrated {
    @since == @now or (old @is_calibrated and @since == old @since)
  }

  claim @pad.heard == if found is :darkness { symbol.darkness(@now) } else { old @pad.heard }

  // No packet of the caller's, and no damage, costs a head its pad or the triggers in it.
  claim if found is :packet(:bulk) | :dropped(_) {
    identical(self, Head { ..old self, delivered: @delivered, counts: @counts })
  }

  tick = @now - 1
  match found {
    :packet(:bulk) => {
      payload = @reader.payload()
      report(tick, :packet(payload))
      @delivered = proof_only(@delivered + [payload])
    }
    :dropped(flaw) => @drop_packet(flaw, event => report(tick, event))
    :packet(:calibration) => {
      order = message.decode(@reader.payload())
        else return @drop_packet(:damaged, event => report(tick, event))

      @obey(order, event => report(tick, event))
    }

    // The fiber may be another length when the light comes back.
    :darkness => {
      @probed = none
      @clear_pad(event => report(tick, event))
      @pad.clear()

      // A new source only waits long enough for a message to get out of its way, and not a reading.
      if @answers.size() >= message.framed_size { @answers.discard(@answers.size()) }
    }
  }
}

fn Head.drop_packet(edit self, flaw: Flaw, report: fn(Event)) {
  report(:packet_dropped(flaw))
  @counts.dropped_packets += 1
}

fn Head.obey(edit self, order: Message, report: fn(Event)) {
  spec is_fresh = order.kind is :set_pad and old @probed == order.serial
  spec fits = order.value <= (old @pad).max_length()

  // It takes a pad exactly when that was measured by the last probe, and fits.
  claim if is_fresh and fits {
    @is_calibrated and @pad.length == order.value
  } else if is_fresh or order.kind is :clear_pad {
    not @is_calibrated
  } else {
    @is_calibrated == old @is_calibrated and @pad.length == old @pad.length
  }

  // No order costs it the triggers that are on their way.
  claim @pad.heard == old @pad.heard
  claim if @is_calibrated {
    @since == if old @is_calibrated and @pad.length == old @pad.length { old @since } else { @now }
  }

  answer: message.Kind = match order.kind {
    :probe => {
      @probed = order.serial
      :echo
    }

    // This pad was measured before the light went out.
    :set_pad if @probed != order.serial => return
    :set_pad if order.value <= @pad.max_length() => {
      @set_pad(order.value, report)
      :pad_is_set
    }
    :set_pad | :clear_pad => {
      @clear_pad(report)
      :pad_is_clear
    }
    :read_counts => return @read_out(order)
    :echo | :pad_is_set | :pad_is_clear => return
  }

  // Answers are timed, so one can't wait for the rest of a reading.
  @answers.discard(@answers.size())
  message.write(edit @answers, @reader.address, Message { kind: answer, serial: order.serial })
}

fn Head.read_out(edit self, order: Message) {
  life = @life else order.value
  @life = life
  @answers.discard(@answers.size())
  reading.write(edit @answers, @reader.address, Reading {
    serial: order.serial,
    life,
    counts: @counts,
  })
}

fn Head.set_pad(edit self, ticks: Ticks, report: fn(Event)) {
  if @is_calibrated and @pad.length == ticks { return }
  report(:calibrated(ticks))
  missed = @pad.resize(ticks)
  (@since, @fired) = (proof_only(@now), proof_only([]))
  was_calibrated = replace(edit @is_calibrated, true)
  if was_calibrated and missed > 0 { report(:triggers_missed(missed)) }
}

fn Head.clear_pad(edit self, report: fn(Event)) {
  if not @is_calibrated { return }
  report(:calibration_lost)
  @counts.lost_calibrations += 1
  _ = @pad.resize(@pad.max_length())
  prove @pad.settled == max(old @pad.settled, @now - old @pad.length)
  @is_calibrated = false
}
