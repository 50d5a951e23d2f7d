// This file is only here for its proofs. It joins the real source to a real head, and shows that
// the head fires on the ticks that the source promised, after any calls in any order.

import ./contents { Packet }
import ./delay_line { DelayLine }
import ./head { Head }
import ./packet { Address }
import ./schedule { Shot, announced, codes_on }
import ./source { Source }
import ./symbol { Symbol, darkness, idle }
import ./timing { Delay, Ticks }
import ./watch { Watch }

pub type Rig {
  source: Source,

  // This stands for all the fibers and repeaters between the two.
  path: DelayLine,
  head: Head,
  told: Watch = Watch(),

  // What `Source.trigger` has returned, with each code.
  promised: ProofOnly<List<Shot>> = proof_only([]),
}
  // From the moment that a head has the right pad, it fires just what was promised for each tick.
  // But if a shorter pad has already let a trigger fire early, that doesn't fire again.
  claim if @told.pad is some(pad) and 19 + @path.length + pad == @source.delay {
    every tick in @told.since..@source.now {
      fired = codes_on(@told.fired, tick - @told.since)
      due = codes_on(@promised, tick)
      if tick - pad >= @told.settled { fired == due } else { fired.is_empty() }
    }
  }

  // The head gets the packets that were sent to it and fit, unchanged and in order, and no others.
  // Once no packet's end is still on its way, it has them all.
  claim @told.packets.is_prefix_of(owed(@source, @head))
  claim if not (@path.held() + @source.waiting()).has(symbol.packet_end) {
    @told.packets == owed(@source, @head)
  }

  // The rest say how the parts are joined.
  claim @head.now == @source.now and @head.is_on_time() and @head.has_delivered()
  claim @told.agrees_with(@head)
  claim @promised == postponed(@source.accepted, @source.delay - 19)
  claim @head.reader.seen + @path.held() == darkness(@path.length) + @source.sent
  claim if @head.is_calibrated {
    is_tail(@head.heard + @path.held(), darkness(@path.length) + @source.sent)
  }

spec fn owed(from: Source, to: Head) -> [List<u8>] {
  contents.share(from.queued, to.address(), to.reader.max_payload()).map(sent => sent.payload)
}

spec fn is_tail<T: Exact + Equal>(part: [T], whole: [T]) -> Bool {
  part.size <= whole.size and part == whole[whole.size - part.size..]
}

spec fn postponed(shots: [Shot], ticks: Int) -> [Shot] {
  shots.map(shot => Shot { ..shot, tick: shot.tick + ticks })
}

pub fn Rig.new(
  delay: Delay,
  path: Ticks,
  address: Address,
  max_pad: Ticks,
  source_buffer: u32,
  head_buffer: u32,
  reach: Ticks,
) -> Rig {
  Rig {
    source: Source(delay, source_buffer, reach),
    path: DelayLine(path),
    head: Head(address, max_pad, head_buffer),
  }
}

pub fn Rig.trigger(edit self, code: u8) {
  tick = @source.trigger(code)
  @promised = proof_only(@promised + [Shot { tick, code }])
}

pub fn Rig.send(edit self, to: Address, payload: [u8]) { @source.send(to, payload) }

pub fn Rig.calibrate(edit self, address: Address) { @source.calibrate(address) }

// Anything at all may come back.
pub fn Rig.listen(edit self, input: [Symbol]) { @source.listen(input) }

// Runs for as many ticks as there's room for the head's answers.
pub fn Rig.run(edit self, edit answers: [Symbol]) {
  var leaving = List.filled(answers.size, idle), arriving = List.filled(answers.size, idle)
  @source.transmit(edit leaving)
  @path.carry(leaving, edit arriving)
  @told.run(edit @head, arriving, edit answers)

  proof packets_arrive(@source, @path, @head)
  prove if @head.is_calibrated {
    is_tail(@head.heard + @path.held(), darkness(@path.length) + @source.sent)
  }

  proof if @head.is_calibrated and 19 + @path.length + @head.pad.length == @source.delay {
    prove every tick in @told.since..@source.now {
      fired = codes_on(@told.fired, tick - @told.since)
      due = codes_on(@promised, tick)
      if tick >= @told.since + @head.pad.length + 19 { fired == due } else { is_tail(fired, due) }
    } by {
      promise_is_kept(@source, @path, @head, tick)
    }
  }
}

proof fn promise_is_kept(from: Source, path: DelayLine, to: Head, tick: Int) {
  spec line = darkness(path.length) + from.sent
  spec since = from.now - to.heard.size
  spec pad = to.pad.length

  require to.is_calibrated, to.is_on_time(), is_tail(to.heard + path.held(), line)
  require 19 + path.length + pad == from.delay, since <= tick < from.now

  spec fired = codes_on(to.fired, tick - since)
  spec due = codes_on(postponed(from.accepted, from.delay - 19), tick)
  claim is_tail(fired, due)
  claim if tick >= since + pad + 19 { fired == due }

  // This follows the tick back from the head to the source.
  head.fires_behind_its_pad(to, tick - since)
  schedule.joining_late(line[..since], to.heard, tick - since - pad)
  prove line[..since] + to.heard + path.held() == line
  schedule.past_is_settled(line[..since] + to.heard, path.held(), tick - pad)
  schedule.darkness_postpones(path.length, from.sent, tick - pad - path.length)
  source.has_sent_what_is_due(from, tick - pad - path.length)
  postponing(from.accepted, from.delay - 19, tick - pad - path.length)
}

proof fn postponing(shots: [Shot], ticks: Int, tick: Int) {
  claim codes_on(postponed(shots, ticks), tick + ticks) == codes_on(shots, tick)
}

proof fn packets_arrive(from: Source, path: DelayLine, to: Head) {
  require to.has_delivered(), to.reader.seen + path.held() == darkness(path.length) + from.sent

  spec coming = path.held() + from.waiting()
  claim to.delivered.is_prefix_of(owed(from, to))
  claim if not coming.has(symbol.packet_end) { to.delivered == owed(from, to) }

  contents.later_symbols_only_add(to.reader.seen, coming)
  contents.darkness_changes_nothing(path.length, from.sent + from.waiting())
  arrived = contents.packets_in(to.reader.seen)
  all = contents.packets_in(from.sent + from.waiting())
  sharing(arrived, all[arrived.size..], to.address(), to.reader.max_payload())
  prove all == arrived + all[arrived.size..]
}

proof fn sharing(first: [Packet], rest: [Packet], address: Int, max_payload: Int) {
  claim contents.share((first + rest).filter(each => each.channel is :bulk), address, max_payload)
      .map(sent => sent.payload)
    == contents.bulk_payloads(contents.share(first, address, max_payload))
      + contents.bulk_payloads(contents.share(rest, address, max_payload))
}
