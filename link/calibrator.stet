// The source's side of calibration. It times a probe and its echo to find a head's path, and then
// tells the head what pad to use. Heads share the way back, so it deals with one at a time.
//
// One round trip can't be trusted. If a trigger cuts in just ahead of the probe's end, one wrong
// symbol can end the probe early. So it gives no order until a second round trip has agreed. For
// the caller, that's another probe. On a visit, it reads the head's counts instead. It knows the
// path by then, and so the tick on which the head reads them out.
//
// An answer to an earlier source can look just like one to this source, or garble it. So no probe
// leaves until a round trip at its reach has passed since the source's start.

import ./message { Kind, Message }
import ./outbox { Outbox }
import ./packet { Address }
import ./proofs/numbers { first_echo_end, first_probe_end }
import ./reader { Reader }
import ./reading { Reading }
import ./repeats { Repeats }
import ./symbol { Symbol, garbled }
import ./timing { Delay, Ticks }

// The ticks that a symbol takes to reach a head, and those that the head has to add.
pub data Branch { path: Ticks, pad: Ticks }

pub type Outcome =
  | calibrated(Branch)

  // The path is too long for the fixed delay, so the head won't fire.
  | too_far(Ticks)

  // The pad is more than the head's max_pad, so it won't fire.
  | too_near(Branch)

  // The round trip can't be split into two equal paths, so the head won't fire.
  | asymmetric

  // The head is absent or out of reach, a message was lost, or two round trips differed. It may or
  // may not be calibrated.
  | no_answer

// What a calibration is for: the caller's own, or a try of a visit. One that's `abandoned` sends
// nothing more.
pub type Errand = calibration | visit(Attempt) | abandoned

// `life` is the number that the head takes if it has none.
pub data Attempt { is_last: Bool, life: u16 }

// While `holding`, the probe is yet to be queued. `checking` and `counting` have its round trip.
// While `ordering`, the outcome stands if the head confirms it.
type Stage =
  | resting
  | holding
  | probing
  | checking(Size)
  | counting(Size)
  | ordering(Outcome)
  | done(Outcome)

// What a head has sent back, with the serial number of the calibration that it's for.
type Answer { serial: u32, content: Content }
type Content = message(Kind) | reading(Reading)

pub type Calibrator {
  pub readonly delay: Delay,
  pub readonly reach: Ticks,
  reader: Reader,
  repeats: Repeats,
  stage: Stage = :resting,

  // This tells the answers of the current calibration from late ones.
  serial: u32 = 0,

  // The head's counts, once a try of a visit has heard them.
  pub readonly counted: Reading? = none,
}
  claim @reader.follows(@reader.seen)

// Whether the outbox will be free for the next message by the time that there is one.
pub spec fn Calibrator.is_in_step_with(self, outbox: Outbox) -> Bool {
  @expects_answer() or outbox.unsent == 0
}

// Whether it has kept clear of the ticks in which an earlier source may be answered.
pub spec fn Calibrator.has_held_back(self, outbox: Outbox, now: Int) -> Bool {
  match @stage {
    :resting | :holding => true
    :probing | :checking(_) | :counting(_) | :ordering(_) => {
      // A cancel may take away all that's ahead of the message.
      soonest_end = if outbox.unsent > 0 {
        now + min(outbox.unsent, message.framed_size) - 1
      } else {
        outbox.sent_at
      }

      soonest_end >= first_probe_end(@reach)
    }
    :done(_) => now > first_echo_end(@reach)
  }
}

// Whether `sampled` is the first tick that the awaited reading leaves out, once that has come.
pub spec fn Calibrator.is_sampled_on(self, outbox: Outbox, sampled: Int, now: Int) -> Bool {
  if @stage is :counting(round_trip) and outbox.unsent == 0 {
    tick = outbox.sent_at + round_trip / 2 + 1
    if tick <= now { sampled == tick }
  }
}

// The symbols of the probe that it's holding, if that may leave by this tick.
pub spec fn Calibrator.probe_due_by(self, tick: Int) -> [Symbol] {
  if @stage is not :holding or tick < 2 * @reach { return [] }
  message.framed(@reader.address, Message { kind: :probe, serial: @serial })
}

pub fn Calibrator.new(delay: Delay, reach: Ticks) -> Calibrator {
  Calibrator { delay, reach, reader: Reader(0, reading.size), repeats: Repeats(reach) }
}

pub fn Calibrator.is_busy(self) -> Bool { @stage is :holding or @expects_answer() }

fn Calibrator.expects_answer(self) -> Bool {
  @stage is :probing | :checking(_) | :counting(_) | :ordering(_)
}

// Returns how many more ticks a probe has to be kept out of the queue, or none if there isn't one.
pub fn Calibrator.hold_left(self, now: Int) -> Int? {
  if @stage is :holding { max(2 * @reach - now, 0) } else { none }
}

pub fn Calibrator.outcome(self) -> Outcome? {
  if @stage is :done(outcome) { outcome } else { none }
}

// Begins to calibrate a head, and queues the probe unless it has to be held back.
internal fn Calibrator.start(edit self, head: Address, now: Int, edit outbox: Outbox) {
  require not @is_busy()
  proved require @is_in_step_with(outbox)

  claim @is_in_step_with(outbox) and @has_held_back(outbox, now)
  claim if now >= 2 * @reach {
    @stage is :probing and outbox.has_new_message(old outbox)
  } else {
    @stage is :holding and identical(outbox, old outbox)
  }

  @reader.reset(head)
  @serial = @serial +% 1
  (@stage, @counted) = (:holding, none)
  @probe_if_due(now, edit outbox)
}

internal fn Calibrator.probe_if_due(edit self, now: Int, edit outbox: Outbox) {
  proved require @is_in_step_with(outbox) and @has_held_back(outbox, now)

  claim @is_in_step_with(outbox) and @has_held_back(outbox, now)
  claim outbox.waiting() == (old outbox).waiting() + (old self).probe_due_by(now)
  claim outbox.has_at_most_a_new_message(old outbox)

  if @hold_left(now) != 0 { return }
  @stage = :probing
  @send(:probe, 0, edit outbox)
}

// Returns the first tick that the awaited reading leaves out, once its request has left. The head
// takes it as the request's last symbol arrives.
pub fn Calibrator.reading_tick(self, outbox: Outbox) -> Int? {
  :counting(round_trip) = @stage else return none
  if outbox.unsent == 0 { outbox.sent_at + round_trip / 2 + 1 } else { none }
}

// Takes the symbols that came back, the first of them on the tick `start`.
internal fn Calibrator.listen(
  edit self,
  start: Int,
  input: [Symbol],
  errand: Errand,
  edit outbox: Outbox,
) {
  proved require @is_in_step_with(outbox) and @has_held_back(outbox, start + input.size)

  claim @is_in_step_with(outbox) and @has_held_back(outbox, start + input.size)
  claim identical(outbox, old outbox) or (@is_busy() and outbox.has_new_message(old outbox))
  claim @is_busy() or @outcome() is not none or not (old self).is_busy()
  claim if start + input.size <= first_echo_end(@reach) { identical(outbox, old outbox) }
  claim if not (old self).expects_answer() { identical(self, old self) }
  claim if @is_busy() and outbox.unsent == 0 { @stage == old @stage }

  if not @expects_answer() { return }
  if input.has(garbled) { @repeats.note_garbled() }
  @hear_all(start, input, errand, edit outbox)
  if @is_overdue(outbox, start + input.size) { @repeat_or_give_up(errand, edit outbox) }
}

// Hears each answer in the input, until it expects no more.
fn Calibrator.hear_all(
  edit self,
  start: Int,
  input: [Symbol],
  errand: Errand,
  edit outbox: Outbox,
) {
  proved require @expects_answer() and @has_held_back(outbox, start + input.size)

  var at: Size = 0
  while at < input.size {
    invariant outbox.has_at_most_a_new_message(old outbox)

    (count, found) = @reader.scan(input[at..])
    at += count
    if found is not some(:packet(:calibration)) { continue }
    answer = decode_answer(@reader.payload()) else continue
    @hear(answer, start + at - 1, errand, edit outbox)
    if not @expects_answer() { return }
  }
}

fn decode_answer(payload: [u8]) -> Answer? {
  if message.decode(payload) is some(said) {
    return Answer { serial: said.serial, content: :message(said.kind) }
  }

  read_out = try reading.decode(payload)
  Answer { serial: read_out.serial, content: :reading(read_out) }
}

fn Calibrator.repeat_or_give_up(edit self, errand: Errand, edit outbox: Outbox) {
  proved require outbox.unsent == 0

  if errand is not :abandoned and @repeats.spend() {
    // This head may be the far one, and its late echo mustn't pass for that of the new probe.
    if @stage is :probing { @serial = @serial +% 1 }
    @send(outbox.latest.kind, outbox.latest.value, edit outbox)
  } else {
    @repeats.note_given_up()
    @stage = :done(:no_answer)
  }
}

// The ticks spent on the path, there and back, if the answer's last symbol comes on this tick. A
// head begins its answer on the tick after a message ends. Timing from the message's last symbol
// means that neither the packets ahead of it nor the triggers inside it are counted as fiber.
fn Calibrator.round_trip(self, outbox: Outbox, tick: Int) -> Int {
  tick
    - outbox.sent_at
    - if @stage is :counting(_) { reading.framed_size } else { message.framed_size }
}

// Whether the answer to the latest message would have ended before this tick, from within the
// reach.
fn Calibrator.is_overdue(self, outbox: Outbox, tick: Int) -> Bool {
  @expects_answer() and outbox.unsent == 0 and @round_trip(outbox, tick) > 2 * @reach
}

// Whether an answer that ends on this tick can be to the latest message.
fn Calibrator.is_awaited(self, outbox: Outbox, serial: u32, tick: Int) -> Bool {
  serial == @serial and outbox.unsent == 0 and 0 <= @round_trip(outbox, tick) <= 2 * @reach
}

fn Calibrator.hear(edit self, answer: Answer, tick: Int, errand: Errand, edit outbox: Outbox) {
  proved require @is_in_step_with(outbox)
    and (outbox.unsent > 0 or outbox.sent_at >= first_probe_end(@reach))

  // Nothing can answer a message that hasn't left, and the answers of another calibration or an
  // earlier source don't count.
  claim if old outbox.unsent > 0 or answer.serial != old @serial or tick < first_echo_end(@reach) {
    identical(self, old self) and identical(outbox, old outbox)
  }

  claim @is_in_step_with(outbox)
  claim outbox.has_at_most_a_new_message(old outbox)

  if not @is_awaited(outbox, answer.serial, tick) { return }
  round_trip = @round_trip(outbox, tick)
  match (@stage, answer.content) {
    (:probing, :message(:echo)) => match errand {
      :calibration => {
        @stage = :checking(round_trip)
        @send(:probe, 0, edit outbox)
      }
      :visit(attempt) => {
        @stage = :counting(round_trip)
        @send(:read_counts, attempt.life, edit outbox)
      }
      :abandoned => @stage = :done(:no_answer)
    }
    (:checking(first), :message(:echo)) | (:counting(first), :reading(_)) => {
      // If the two differ, neither a pad nor a reading's tick can be worked out from them.
      if round_trip == first and errand is not :abandoned {
        if answer.content is :reading(read_out) { @counted = read_out }
        @order(judge(round_trip, @delay), errand, edit outbox)
      } else {
        @stage = :done(:no_answer)
      }
    }
    (:ordering(:calibrated(branch)), :message(:pad_is_set)) => @stage = :done(:calibrated(branch))
    (:ordering(:calibrated(branch)), :message(:pad_is_clear)) => @stage = :done(:too_near(branch))
    (:ordering(refusal), :message(:pad_is_clear)) => @stage = :done(refusal)
    else => {}
  }
}

fn judge(round_trip: Size, delay: Delay) -> Outcome {
  require round_trip <= 2 * timing.max_ticks

  claim (result is :calibrated(_)) == (round_trip % 2 == 0 and 19 + round_trip / 2 <= delay)
  claim if result is :calibrated(branch) {
    2 * branch.path == round_trip and 19 + branch.path + branch.pad == delay
  }

  if round_trip % 2 != 0 { return :asymmetric }
  path = round_trip / 2
  pad = timing.pad_for(path, delay) else return :too_far(path)
  :calibrated(Branch { path, pad })
}

// A head that can't be calibrated is told so, since it may still have a pad from before. But a path
// may only be asymmetric while it changes, so a visit that has tries left leaves the pad alone.
fn Calibrator.order(edit self, outcome: Outcome, errand: Errand, edit outbox: Outbox) {
  proved require outbox.unsent == 0

  if outcome is :asymmetric and errand is :visit(attempt) and not attempt.is_last {
    @stage = :done(outcome)
    return
  }

  @stage = :ordering(outcome)
  if outcome is :calibrated(branch) {
    @send(:set_pad, u16(branch.pad), edit outbox)
  } else {
    @send(:clear_pad, 0, edit outbox)
  }
}

fn Calibrator.send(edit self, kind: Kind, value: u16, edit outbox: Outbox) {
  proved require outbox.unsent == 0

  outbox.add_message(@reader.address, Message { kind, serial: @serial, value })
  @repeats.note_queued()
}
