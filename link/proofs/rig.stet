// Joins the real source to a real head, and shows that the head fires on the ticks that the source
// promised, after any calls in any order. A new source may take over between any two of them.

import ../delay_line { DelayLine }
import ../head { Head }
import ../packet { Address }
import ../pad { fires_after_its_length }
import ../source { Source }
import ../symbol { Symbol, darkness, idle }
import ../timing { Delay, Ticks }
import ./contents { Packet }
import ./numbers
import ./observer { Observer }
import ./schedule { Shot, announced, codes_on }

pub type Rig {
  source: Source,

  // This stands for all the fibers and repeaters between the two.
  path: DelayLine,
  head: Head,
  told: Observer = Observer(),

  // What this source's `trigger` has returned, with each code.
  promised: ProofOnly<List<Shot>> = proof_only([]),

  // The head's tick on which this source took over, and all that's ahead of its first symbol.
  start: Int = 0,
  earlier: ProofOnly<List<Symbol>>,
}
  // Once a source's first symbol has arrived, the head has no pad from before that.
  claim if @has_arrived() and @told.pad is not none { @told.since > @start + @path.length() }

  // From the moment that it then has the right pad, it fires just what this source promised for
  // each tick. But if a shorter pad has already let a trigger fire early, that doesn't fire again.
  claim if @has_arrived()
      and @told.pad is some(pad)
      and 19 + @path.length() + pad == @source.delay {
        every tick in @told.since..@head.now {
          fired = codes_on(@told.fired, tick - pad)
          due = codes_on(@promised, tick - @start)
          if tick - pad >= @told.settled { fired == due } else { fired.is_empty() }
        }
      }

  // The head gets the packets that were sent to it and fit, unchanged and in order, and no others.
  // Once no packet's end is still on its way, it has them all. A cancelled one is no longer owed.
  claim @told.packets.is_prefix_of(owed(@earlier, @source, @head))
  claim if not (@path.held() + @source.waiting()).has(symbol.packet_end) {
    @told.packets == owed(@earlier, @source, @head)
  }

  // The rest say how the parts are joined.
  claim @head.now == @start + @source.now and @head.has_delivered()
  claim @head.has_had_light() and @told.agrees_with(@head)
  claim @promised == postponed(@source.accepted, @source.delay - 19)
  claim @head.reader.seen + @path.held() == @earlier + @source.sent
  claim @earlier.size == @start + @path.length()

// Whether this source's first symbol has reached the head.
spec fn Rig.has_arrived(self) -> Bool { @source.now > @path.length() }

// The payloads of the packets that earlier sources sent whole, and then of all of this one's.
spec fn owed(earlier: [Symbol], from: Source, to: Head) -> [List<u8>] {
  contents.bulk_payloads(to.reader.share_of(earlier))
    + contents.share(from.queued, to.address(), to.reader.max_payload()).map(sent => sent.payload)
}

spec fn postponed(shots: [Shot], ticks: Int) -> [Shot] {
  shots.map(shot => Shot { ..shot, tick: shot.tick + ticks })
}

pub fn Rig.new(
  delay: Delay,
  path: Ticks,
  address: Address,
  max_pad: Ticks,
  source_buffer: u32,
  head_buffer: u32,
  reach: Ticks,
) -> Rig {
  proof contents.later_symbols_only_add([], darkness(path))
  Rig {
    source: Source(delay, source_buffer, reach),
    path: DelayLine(path),
    head: Head(address, max_pad, head_buffer),
    earlier: proof_only(darkness(path)),
  }
}

pub fn Rig.replace_source(edit self, delay: Delay, buffer: u32, reach: Ticks) {
  // The old source's last packets may be lost, but none is cut short or made up.
  claim owed(@earlier, @source, @head).is_prefix_of(owed(old @earlier, old @source, @head))

  proof packets_arrive(@earlier, @source, @head, @earlier + @source.sent, @source.waiting())
  @earlier = proof_only(@earlier + @source.sent)
  (@start, @promised) = (@head.now, proof_only([]))
  @source = Source(delay, buffer, reach)
  spec coming = @path.held() + @source.waiting()
  proof packets_arrive(@earlier, @source, @head, @head.reader.seen, coming)
}

pub fn Rig.trigger(edit self, code: u8) {
  tick = @source.trigger(code)
  @promised = proof_only(@promised + [Shot { tick, code }])
}

pub fn Rig.send(edit self, to: Address, payload: [u8]) { @source.send(to, payload) }

pub fn Rig.cancel(edit self) {
  _ = @source.cancel()
  spec coming = @path.held() + @source.waiting()
  proof packets_arrive(@earlier, @source, @head, @head.reader.seen, coming)
}

pub fn Rig.calibrate(edit self, address: Address) { @source.calibrate(address) }

pub fn Rig.watch(edit self, heads: [Address], rest: Size) { @source.watch(heads, rest) }

// Anything at all may come back.
pub fn Rig.listen(edit self, input: [Symbol]) { @source.listen(input) }

// Runs for as many ticks as there's room for the head's answers.
pub fn Rig.run(edit self, edit answers: [Symbol]) {
  var leaving = List.filled(answers.size, idle), arriving = List.filled(answers.size, idle)
  @source.transmit(edit leaving)
  @path.carry(leaving, edit arriving)
  @told.run(edit @head, arriving, edit answers)

  spec coming = @path.held() + @source.waiting()
  proof packets_arrive(@earlier, @source, @head, @head.reader.seen, coming)
  prove if @head.now > @earlier.size { @head.reader.seen[@earlier.size] == symbol.dark }
  spec pad = @head.pad.length
  proof if @head.now > @earlier.size
      and @head.is_calibrated
      and 19 + @path.length() + pad == @source.delay {
    prove every tick in @told.since..@head.now {
      fired = codes_on(@told.fired, tick - pad)
      due = codes_on(@promised, tick - @start)
      if tick - pad >= @told.settled { fired == due } else { fired.is_empty() }
    } by {
      promise_is_kept(@earlier, @source, @path, @head, tick)
    }
  }
}

proof fn promise_is_kept(earlier: [Symbol], from: Source, path: DelayLine, to: Head, tick: Int) {
  spec line = to.reader.seen
  spec pad = to.pad.length
  spec start = earlier.size - path.length()

  require to.is_calibrated, to.has_had_light()
  require line + path.held() == earlier + from.sent, from.now > path.length()
  require 19 + path.length() + pad == from.delay, tick - start < from.now

  spec due = codes_on(postponed(from.accepted, from.delay - 19), tick - start)
  claim codes_on(to.fired, tick - pad) == if tick - pad >= to.pad.settled { due } else { [] }

  // The head has forgotten all that came before this source's symbols, and none of those.
  spec arrived = from.sent[..from.now - path.length()]
  spec lit = earlier.size + min(arrived.size, numbers.opening_darkness)
  symbol.light_is_not_lost(line[..lit], line[lit..])
  prove to.pad.heard == darkness(earlier.size) + arrived

  // This follows the tick back from the head to the source.
  fires_after_its_length(to.pad, tick - pad)
  schedule.past_is_settled(to.pad.heard, from.sent[arrived.size..], tick - pad)
  schedule.darkness_postpones(earlier.size, from.sent, tick - pad - earlier.size)
  source.has_sent_what_is_due(from, tick - pad - earlier.size)
  postponing(from.accepted, from.delay - 19, tick - pad - earlier.size)
}

proof fn postponing(shots: [Shot], ticks: Int, tick: Int) {
  claim codes_on(postponed(shots, ticks), tick + ticks) == codes_on(shots, tick)
}

proof fn packets_arrive(
  earlier: [Symbol],
  from: Source,
  to: Head,
  line: [Symbol],
  coming: [Symbol],
) {
  require line + coming == earlier + from.sent + from.waiting()

  spec delivered = contents.bulk_payloads(to.reader.share_of(line))
  claim delivered.is_prefix_of(owed(earlier, from, to))
  claim if not coming.has(symbol.packet_end) { delivered == owed(earlier, from, to) }

  contents.darkness_divides(earlier, from.sent + from.waiting())
  all = contents.packets_in(line + coming)
  own = contents.packets_in(from.sent + from.waiting())
  sharing(contents.packets_in(earlier), own, to.address(), to.reader.max_payload())
  prove owed(earlier, from, to) == contents.bulk_payloads(to.reader.share_of(line + coming))

  contents.later_symbols_only_add(line, coming)
  arrived = contents.packets_in(line)
  sharing(arrived, all[arrived.size..], to.address(), to.reader.max_payload())
  prove all == arrived + all[arrived.size..]
}

proof fn sharing(first: [Packet], rest: [Packet], address: Int, max_payload: Int) {
  spec later = contents.bulk_payloads(contents.share(rest, address, max_payload))
  spec bulk = rest.filter(each => each.channel is :bulk)

  claim later == contents.share(bulk, address, max_payload).map(sent => sent.payload)
  claim contents.bulk_payloads(contents.share(first + rest, address, max_payload))
    == contents.bulk_payloads(contents.share(first, address, max_payload)) + later
}
