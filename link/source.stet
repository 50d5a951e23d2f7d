// The root of the tree, which decides what goes on the fiber in each tick.

import ./calibrator { Calibrator, Outcome }
import ./ledger { Ledger }
import ./outbox { Outbox, message_is_not_bulk }
import ./packet { Address }
import ./proofs/contents { Packet, bulk_in }
import ./proofs/damage
import ./proofs/numbers { first_echo_end, longest_wait, opening_darkness }
import ./proofs/outbound
import ./proofs/schedule { Shot, announced }
import ./queue { Queue }
import ./rounds { Record, RepeatedAddress, Rounds }
import ./sampler { Sampler }
import ./symbol { Symbol, dark, idle, packet_end }
import ./timing { Delay, Ticks, max_ticks }
import ./trigger { Trigger, frame_size, max_wait, queue_depth }

// A source is dark for its first ticks, which makes every head drop what an earlier source left it.
// This is as long as that can be with a trigger still accepted on the first tick.
const dark_ticks = max_wait

pub type Source {
  // The ticks from accepting a trigger to firing it.
  pub readonly delay: Delay,

  // The tick of the next symbol to be transmitted, counted from 0.
  pub readonly now: Int,

  // The tick of the next symbol to come back.
  heard: Int,

  // The opening darkness starts out in here, so that triggers wait for it as for each other.
  triggers: Queue,
  outbox: Outbox,

  // The caller's calibrations and the visits take turns with this.
  calibrator: Calibrator,
  request: Request = :never_made,
  rounds: Rounds = Rounds(),

  // This is kept even with no list, since a first tally can take in triggers that are on their way.
  ledger: Ledger,
  sampler: Sampler = Sampler(),

  // Every symbol that it has transmitted, and every trigger that it has accepted, with the tick at
  // which a head with no path and no pad would fire it.
  internal readonly sent: ProofOnly<List<Symbol>> = proof_only([]),
  internal readonly accepted: ProofOnly<List<Shot>> = proof_only([]),

  // Every packet that `send` has taken, apart from those that were cancelled.
  internal readonly queued: ProofOnly<List<Packet>> = proof_only([]),
}
  claim @triggers.capacity == 4 * frame_size
  claim @calibrator.delay == @delay and @calibrator.is_in_step_with(@outbox)

  // No probe leaves before its tick, and no call loses one that's waiting for it.
  claim @calibrator.has_held_back(@outbox, @now)
  claim every pub method { @calibrator.reach == old @calibrator.reach }
  claim every pub method {
    if (old @calibrator).hold_left(@now) is some(left) and left > 0 {
      identical(@calibrator, old @calibrator)
    }
  }

  // No call puts more ahead of a message that has yet to leave, or makes it begin again.
  claim every pub method {
    if not (old @outbox).own().rest.is_empty() { @outbox.own().end <= (old @outbox).own().end }
  }

  // The calibrator works for the caller or for a visit, and the caller only ever waits for a visit.
  claim @calibrator.is_busy() == (@request is :running or @rounds.is_visiting())
  claim if @rounds.is_visiting() { @request is not :running } else { @request is not :waiting(_) }
  claim if @now <= first_echo_end(@calibrator.reach) {
    @request is not :ended(_) and (@calibrator.is_busy() or @rounds.entries.is_empty())
  }

  // No visit changes the outcome that the caller reads, and nothing else but a list changes a
  // record.
  claim every pub method except [calibrate] {
    if old @request is not :running { @outcome() == (old self).outcome() }
  }
  claim every pub method except [watch] {
    if not (old @rounds).is_visiting() { identical(@rounds.entries, old @rounds.entries) }
  }

  // The ledger has the tick that was returned for each trigger, and the tallies are true to it.
  claim @ledger.promised == @accepted.map(shot => shot.tick - 19 + @delay)
  claim @ledger.horizon <= @now and every tick in @ledger.promised { tick <= @now + @delay }
  claim @sampler.has_counted(@ledger.promised, @now)
  claim @calibrator.is_sampled_on(@outbox, @sampler.tick, @now)
  claim @rounds.has_counted(@ledger.promised, @now)

  // The fiber gets each accepted trigger once, and nothing else that could pass for one.
  claim @sent.size == @now and announced(@sent + @triggers.waiting()) == @accepted
  claim damage.is_well_framed(@sent + @triggers.waiting())
  claim schedule.is_ordinary(@outbox.waiting())

  // It never puts out the light again, which would cost the heads their calibration.
  claim symbol.is_dark_until(@sent + @triggers.waiting(), opening_darkness)
  claim not @outbox.waiting().has(dark) and not @triggers.waiting().has(packet_end)

  // With the triggers taken out, the fiber gets each packet once, unchanged and in order.
  claim bulk_in(@sent + @triggers.waiting() + @outbox.waiting()) == @queued
  claim contents.to_skip(@sent + @triggers.waiting()) == 0
  claim outbound.is_countable(@sent + @triggers.waiting(), @outbox.waiting(), @outbox.own())

// The caller's latest calibration. It's `waiting` for the end of a visit.
type Request = never_made | waiting(Address) | running | ended(Outcome)

internal spec fn Source.waiting(self) -> [Symbol] { @triggers.waiting() + @outbox.waiting() }

// A trigger was refused, and will never fire. The first that's offered at `retry_at` or later will
// be accepted.
pub data TooDense { retry_at: Int }

TooDense is Shown {
  fn text(self) -> Text { "no trigger can meet the fixed delay until tick {@retry_at}" }
}

// A packet was refused. If the buffer is only `full`, it will fit once more has been transmitted.
pub type NoRoom = full | larger_than_buffer

NoRoom is Shown {
  fn text(self) -> Text {
    match self {
      :full => "the packet buffer is full for now"
      :larger_than_buffer => "the packet is larger than the source's buffer_size"
    }
  }
}

// The caller's last calibration hasn't ended.
pub data Busy {}

Busy is Shown {
  fn text(self) -> Text { "a calibration is already under way" }
}

// `buffer_size` is the room, in bytes, for packets that wait for the fiber. One packet can fill it,
// and it costs four times as much memory. `reach` is the longest path from which a calibration
// waits for an answer.
//
// A new source can take over from another at any tick. It transmits `dark` for its first 15 ticks,
// and the heads then hold their fire until it has calibrated them. Calibrations are held back for
// its first 2 * `reach` ticks, so a reach that just covers the tree makes for a quicker start.
pub fn Source.new(
  delay: Delay,
  buffer_size: u32 = packet.default_buffer_size,
  reach: Ticks = max_ticks,
) -> Source {
  claim result.delay == delay and result.calibrator.reach == reach
  claim result.outbox.room() == buffer_size + packet.overhead
  claim result.triggers.waiting() == symbol.darkness(opening_darkness)

  var triggers = Queue(queue_depth * frame_size)
  triggers.push([dark; dark_ticks])
  proof schedule.nothing_ends([], triggers.waiting())
  proof contents.later_symbols_only_add([], triggers.waiting())
  proof outbound.nothing_waits(triggers.waiting())
  Source {
    delay,
    now: 0,
    heard: 0,
    triggers,
    outbox: Outbox(Int(buffer_size) + packet.overhead),
    calibrator: Calibrator(delay, reach),
    ledger: Ledger(delay),
  }
}

// Offers a trigger at the current tick, and returns the tick at which the heads will fire it.
pub fn Source.trigger(edit self, code: u8) -> Int fails TooDense {
  spec ahead = (old @triggers).waiting()

  claim fails == (ahead.size > longest_wait)
  claim if fails { identical(self, old self) }
  claim if fails refusal { refusal.retry_at == @now + ahead.size - longest_wait }

  // The tag is the number of symbols that will leave before this frame does.
  claim if succeeds {
    result == old @now + old @delay
      and @triggers.waiting() == ahead + trigger.encode(Trigger { code, wait: ahead.size })[..]
  }

  claim if succeeds {
    @accepted == old @accepted + [Shot { tick: @now + 19, code }]
  }

  claim identical(@outbox, old @outbox)
  claim never allocates

  backlog = @triggers.size()
  wait = trigger.Wait.of(backlog) else fail TooDense { retry_at: @now + backlog - max_wait }
  frame = trigger.encode(Trigger { code, wait })
  proof schedule.frame_is_announced(@sent + ahead, Trigger { code, wait })
  proof damage.frame_keeps_framing(@sent + ahead, Trigger { code, wait })
  proof contents.trigger_changes_nothing(@sent + ahead, frame, @outbox.waiting())
  proof contents.trigger_changes_nothing(@sent + ahead, frame, [])
  proof outbound.trigger_cuts_in(@sent + ahead, frame, @outbox.waiting(), @outbox.own())
  @triggers.push(frame)
  @ledger.add(@now, @now + @delay)
  @accepted = proof_only(@accepted + [Shot { tick: @now + 19, code }])
  @now + @delay
}

// Queues a packet for one head, behind those that were sent before it.
pub fn Source.send(edit self, to: Address, payload: [u8]) fails NoRoom {
  claim fails == (payload.size + packet.overhead > (old @outbox).room())
  claim if fails { identical(self, old self) }
  claim if succeeds {
    @outbox.waiting() == (old @outbox).waiting() + packet.framed(to, :bulk, payload)
  }

  claim if succeeds {
    @queued == old @queued + [Packet { to, channel: :bulk, payload }]
  }

  claim identical(@triggers, old @triggers)
  claim never allocates

  needed = payload.size + packet.overhead
  if needed > @outbox.capacity() { fail :larger_than_buffer }
  if needed > @outbox.room() { fail :full }
  proof contents.packet_reads_back(@sent + @waiting(), to, :bulk, payload)
  proof outbound.packet_joins(
    @sent + @triggers.waiting(),
    @outbox.waiting(),
    @outbox.own(),
    to,
    payload,
  )
  @outbox.add_packet(to, payload)
  @queued = proof_only(@queued + [Packet { to, channel: :bulk, payload }])
}

// Throws away the caller's packets that haven't wholly left, and returns how many that was. They're
// the latest that `send` took. Accepted triggers, a new source's darkness and the message of a
// calibration or a visit still leave.
pub fn Source.cancel(edit self) -> Size {
  // It takes back the latest packets, and keeps just those whose last symbol has left.
  claim result <= (old @queued).size and @queued == (old @queued)[..(old @queued).size - result]
  claim @queued == bulk_in(@sent)

  // Just the rest of the source's own message stays, and the caller has all of a new source's room.
  claim @outbox.waiting() == (old @outbox).own().rest and @outbox.room() == @outbox.capacity()
  claim @outbox.capacity() == (old @outbox).capacity()

  // No trigger, outcome or record is touched.
  claim identical(self, Source { ..old self, outbox: @outbox, queued: @queued })
  claim if (old @outbox).waiting().is_empty() {
    result == 0 and @outbox.latest == old @outbox.latest and @outbox.sent_at == old @outbox.sent_at
  }

  claim never allocates

  spec line = @sent + @triggers.waiting()
  proof outbound.ends_give_the_count(line, @outbox.waiting(), @outbox.own())
  proof outbound.message_stays(line, @outbox.waiting(), @outbox.own(), @outbox.to, @outbox.latest)
  proof contents.later_symbols_only_add(@sent, @triggers.waiting())
  @queued = proof_only(bulk_in(line))
  @outbox.cancel_packets()
}

// Writes the symbols of the next ticks, one for each place in the output.
pub fn Source.transmit(edit self, edit output: [Symbol]) {
  spec frames = (old @triggers).waiting()
  spec bulk = (old @outbox).waiting()
  spec frames_end = min(frames.size, output.size)
  spec bulk_end = min(frames.size + bulk.size, output.size)
  spec probe = (old @calibrator).probe_due_by(old @now + output.size)
  spec probe_start = max(bulk_end, min(2 * old @calibrator.reach - old @now, output.size))
  spec probe_end = min(probe_start + probe.size, output.size)

  // Triggers leave first, and then the packets go on from just where they had stopped. A probe that
  // was held back joins them on its tick, however the ticks are cut into slices.
  claim output[..frames_end] + @triggers.waiting() == frames
  claim output[frames_end..bulk_end] + output[probe_start..probe_end] + @outbox.waiting()
    == bulk + probe
  claim every at in bulk_end..output.size { output[at] == idle or probe_start <= at < probe_end }
  claim @now == old @now + output.size and @sent == old @sent + output
  claim never allocates

  hold = @calibrator.hold_left(@now) else return @drain(edit output)
  held = min(hold, output.size)
  @drain(edit output[..held])
  @release_probe()
  @drain(edit output[held..])
}

// Queues the probe that's being held back, if its tick has come.
fn Source.release_probe(edit self) {
  claim identical(self, Source { ..old self, outbox: @outbox, calibrator: @calibrator })
  claim @outbox.has_at_most_a_new_message(old @outbox)
  claim @outbox.waiting() == (old @outbox).waiting() + (old @calibrator).probe_due_by(@now)

  @calibrator.probe_if_due(@now, edit @outbox)
  proof message_is_not_bulk(@sent + @triggers.waiting(), old @outbox, @outbox)
}

// Transmits what's in the queues, and then idles.
fn Source.drain(edit self, edit output: [Symbol]) {
  spec frames = (old @triggers).waiting()
  spec bulk = (old @outbox).waiting()
  spec frames_end = min(frames.size, output.size)
  spec bulk_end = min(frames.size + bulk.size, output.size)

  claim output[..frames_end] + @triggers.waiting() == frames
  claim output[frames_end..bulk_end] + @outbox.waiting() == bulk
  claim every at in bulk_end..output.size { output[at] == idle }
  claim @now == old @now + output.size and @sent == old @sent + output

  urgent = @triggers.drain(edit output)
  ordinary = @outbox.drain(@now + urgent, edit output[urgent..])
  output[urgent + ordinary..].fill(idle)
  if @calibrator.reading_tick(@outbox) is some(tick) and @now < tick <= @now + output.size {
    @sampler.note_due(@ledger, tick)
  }

  @now += output.size

  spec line = @sent + frames
  @sent = proof_only(@sent + output)

  // What follows the triggers has no part of one, and the idling after it adds no packet.
  proof damage.ordinary_keeps_framing(line, output[urgent..])
  proof schedule.nothing_ends(line, output[urgent..])
  proof contents.nothing_to_skip(line, output[urgent..])
  proof contents.later_symbols_only_add(line + bulk, output[bulk_end..])
  proof outbound.symbols_leave(line, bulk, (old @outbox).own(), ordinary)
  proof outbound.nothing_waits(@sent + @triggers.waiting())
}

// Takes the symbols that came back in all the ticks transmitted since the last call. If any were
// left out, paths would be measured wrong, so that's a panic.
pub fn Source.listen(edit self, input: [Symbol]) {
  require input.size == @now - @heard

  claim @heard == old @heard + input.size
  claim identical(@triggers, old @triggers) and @now == old @now
  claim @outbox.has_at_most_a_new_message(old @outbox)
  claim never allocates

  // While an answer could still be an earlier source's, it gives no pad and ends no calibration,
  // whatever comes back.
  claim if @now <= first_echo_end(@calibrator.reach) {
    identical(@outbox, old @outbox) and @outcome() is none
  }

  start = replace(edit @heard, @now)
  if @calibrator.is_busy() {
    @calibrator.listen(start, input, @rounds.errand(), edit @outbox)
    proof message_is_not_bulk(@sent + @triggers.waiting(), old @outbox, @outbox)
    outcome = @calibrator.outcome() else return
    if @request is :running {
      @request = :ended(outcome)
    } else {
      @rounds.end_try(outcome, @calibrator.counted.map(answer => @sampler.sample(answer)), @now)
    }
  }

  prove @rounds.has_counted(@ledger.promised, @now)
  if next_turn(edit @request, edit @rounds, @now) is some(head) {
    prove @rounds.has_counted(@ledger.promised, @now)
    @calibrator.start(head, @now, edit @outbox)
    proof message_is_not_bulk(@sent + @triggers.waiting(), old @outbox, @outbox)
  }
}

// Starts to measure and pad one head's branch. Triggers and packets can go on meanwhile, and don't
// wait for a calibration that's held back because the source is new. If a visit is under way, it
// starts when that ends.
pub fn Source.calibrate(edit self, head: Address) fails Busy {
  claim fails == (old @request is :waiting(_) | :running)
  claim if fails {
    identical(self, old self)
  } else if (old @rounds).is_visiting() {
    identical(self, Source { ..old self, request: :waiting(head) })
  } else if @now >= 2 * @calibrator.reach {
    @outbox.has_new_message(old @outbox)
  } else {
    identical(@outbox, old @outbox)
      and not @calibrator.probe_due_by(2 * @calibrator.reach).is_empty()
  }

  claim identical(@triggers, old @triggers) and @now == old @now
  claim never allocates

  if @request is :waiting(_) | :running { fail Busy {} }
  if @rounds.is_visiting() {
    @request = :waiting(head)
    return
  }

  @request = :running
  @calibrator.start(head, @now, edit @outbox)
  proof message_is_not_bulk(@sent + @triggers.waiting(), old @outbox, @outbox)
}

// Gives the source the heads to watch, in place of any earlier list. It visits them in order, rests
// for so many ticks, and begins again. Heads that stay in the list keep their records.
pub fn Source.watch(edit self, heads: [Address], rest: Size) fails RepeatedAddress {
  claim fails == any later in 0..heads.size { heads[..later].has(heads[later]) }
  claim if fails { identical(self, old self) }
  claim if succeeds {
    @rounds.entries.keys() == heads and every head, entry in @rounds.entries {
      entry == ((old @rounds.entries).get(head) else rounds.Entry {})
    }
  }

  claim identical(@triggers, old @triggers) and @now == old @now and @request == old @request
  claim @outbox.has_at_most_a_new_message(old @outbox)

  @rounds.replace_list(heads, rest)
  if not @calibrator.is_busy() and @rounds.begin_try(@now) is some(head) {
    @calibrator.start(head, @now, edit @outbox)
    proof message_is_not_bulk(@sent + @triggers.waiting(), old @outbox, @outbox)
  }
}

// Returns the head that the calibrator turns to, now that it's free. The caller can't be waiting
// when its own calibration has just ended, so neither it nor the visits can shut the other out.
fn next_turn(edit request: Request, edit rounds: Rounds, now: Int) -> Address? {
  if request is :waiting(head) and not rounds.is_visiting() {
    request = :running
    return head
  }

  rounds.begin_try(now)
}

// Returns how the caller's latest calibration ended, or none if it hasn't.
pub fn Source.outcome(self) -> Outcome? {
  if @request is :ended(outcome) { outcome } else { none }
}

// Returns what the visits have found of a head, or none if it isn't listed.
pub fn Source.record(self, head: Address) -> Record? {
  claim if result?.tally is some(counted) {
    counted.end <= @now
      and counted.due
        == @ledger.promised.count(tick => tick < counted.end)
          - @ledger.promised.count(tick => tick < counted.start)
  }

  claim never allocates

  @rounds.record(head)
}

// Whether every listed head's latest visit ended as calibrated, which is true of an empty list.
pub fn Source.all_calibrated(self) -> Bool {
  claim never allocates

  @rounds.all_calibrated()
}

internal proof fn has_sent_what_is_due(source: Source, tick: Int) {
  require tick < source.now

  claim schedule.codes_on(announced(source.sent), tick) == schedule.codes_on(source.accepted, tick)

  schedule.past_is_settled(source.sent, source.triggers.waiting(), tick)
}
