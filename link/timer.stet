// Finds the triggers in a stream of symbols, and holds each for the part of max_wait that it didn't
// spend at the source.

import ./proofs/schedule { Shot, announced, codes_on }
import ./shots { Shots }
import ./symbol { Symbol, idle, trigger_end, trigger_start }
import ./trigger { Frame, Trigger, frame_size }

pub type Verdict = fired(u8) | rejected

pub type Timer {
  frame: Frame = [idle; frame_size],
  filled: Size = 0,
  queue: Shots = Shots {},

  // Every symbol that it has taken.
  pub readonly seen: ProofOnly<List<Symbol>> = proof_only([]),

  // From the tick `settled` on, every shot that has come due, and every one that it has reported.
  pub readonly settled: ProofOnly<Int> = proof_only(0),
  pub readonly due: ProofOnly<List<Shot>> = proof_only([]),
  pub readonly fired: ProofOnly<List<Shot>> = proof_only([]),
}
  claim @filled < frame_size

  // Frames can't overlap, so each fuse has burned five ticks longer than the next. That's why the
  // queue has room for whatever arrives.
  claim @queue.fuse(0) < 0x8000 >> @filled and @queue.fuse(1) < 0x400 >> @filled
  claim @queue.fuse(2) < 0x20 >> @filled and @queue.fuse(3) == 0

  // It has the front of any frame that's arriving, and just the shots that are still to come.
  claim @filled == open_size(@seen)
  claim every at in 0..@filled { @frame[at] == @seen[@seen.size - @filled + at] }
  claim every ticks in 0..16 {
    @queue.due_in(ticks) == codes_on(announced(@seen), @seen.size + ticks)
  }

  // Each trigger in those symbols has come due on its tick, and nothing else has.
  claim @settled <= @seen.size and schedule.is_kept(@seen, @settled, @due)

// How many symbols have come of a frame that has started and isn't yet whole.
spec fn open_size(line: [Symbol]) -> Int {
  claim 0 <= result <= min(line.size, 4)

  for size in 1..5 {
    if size <= line.size and line[line.size - size] == trigger_start { return size }
  }

  0
}

pub fn Timer.new() -> Timer { Timer {} }

// Starts the proofs' lists of shots again from a later tick.
internal fn Timer.settle(edit self, tick: ProofOnly<Int>) {
  proved require tick == @seen.size or (tick < @seen.size and announced(@seen).is_empty())

  (@settled, @due, @fired) = (tick, proof_only([]), proof_only([]))
}

// Starts afresh, as if the symbols that it has seen and those that are `skipped` had all been dark.
pub fn Timer.forget(edit self, skipped: [Symbol]) {
  spec blank = symbol.darkness(old @seen.size + skipped.size)

  claim @seen == blank and announced(@seen).is_empty()
  claim @settled == old @settled and @due.is_empty() and @fired.is_empty()

  self = Timer { seen: proof_only(blank), settled: @settled }
}

// Takes one symbol for each tick, and reports each verdict with the position of its tick's symbol.
pub fn Timer.run(edit self, symbols: [Symbol], report: fn(Size, Verdict)) {
  claim @seen == old @seen + symbols
  claim if old @fired == old @due { @fired == @due }

  var at: Size = 0
  while at < symbols.size {
    invariant at <= symbols.size and @seen == old @seen + symbols[..at]

    // Whatever the closure does, no shot goes unreported.
    invariant if old @fired == old @due { @fired == @due }

    // With no frame or shot under way, the ticks before the next frame can all be passed over.
    if @filled == 0 and @queue.is_empty() {
      at += @pass_over(symbols[at..])
      if at == symbols.size { break }
    }

    (is_rejected, held) = @tick(symbols[at])
    if is_rejected { report(at, :rejected) }
    fire(held, @seen, edit @fired, code => report(at, :fired(code)))
    at += 1
  }
}

// Reports the shots that are due on the tick of the last symbol seen, and notes them in `fired`.
fn fire(
  held: Shots,
  seen: ProofOnly<List<Symbol>>,
  edit fired: ProofOnly<List<Shot>>,
  report: fn(u8),
) {
  claim fired == old fired + schedule.shots_on(seen.size - 1, held.due_in(0))

  held.each_due(code => {
    report(code)
    fired = schedule.with_shot(fired, seen, -1, code)
  })
}

// Takes the symbols that come before the next frame, and returns how many that was.
fn Timer.pass_over(edit self, symbols: [Symbol]) -> Size {
  proved require @filled == 0 and @queue.is_empty()

  claim result <= symbols.size and @seen == old @seen + symbols[..result]

  count = symbol.count_before(symbols, trigger_start, trigger_end)
  proof nothing_starts(@seen, symbols[..count])
  @seen = proof_only(@seen + symbols[..count])
  count
}

// Returns whether the symbol showed a trigger to be damaged, and the queue as it is on this tick.
fn Timer.tick(edit self, next: Symbol) -> (Bool, Shots) {
  spec whole = [old @frame[0], old @frame[1], old @frame[2], old @frame[3], next]

  // A shot is added exactly when a frame ends and passes its check.
  claim result.1
    == if old @filled == 4 and trigger.decode(whole) is some(intact) {
      (old @queue).pushed(intact)
    } else {
      old @queue
    }

  claim @queue == result.1.burned()
  claim @seen == old @seen + [next]
  claim @due == old @due + schedule.shots_on(old @seen.size, result.1.due_in(0))
  claim never panics

  arrival = collect(edit @frame, edit @filled, next)
  held = if arrival is :passed(arrived) { @queue.pushed(arrived) } else { @queue }
  @queue = held.burned()
  proof fuses_stay_apart(old @queue, old @filled, arrival, @filled)
  @seen = proof_only(@seen + [next])
  @due = proof_only(@due + schedule.shots_on(@seen.size - 1, held.due_in(0)))
  prove schedule.last_trigger(@seen)
    == if arrival is :passed(arrived) { some(arrived) } else { none }
  proof queue_keeps_up(old @seen, next, old @queue, held)
  proof schedule.one_more_tick(old @seen, next, @settled, old @due)
  (arrival is :failed, held)
}

type Arrival = nothing | passed(Trigger) | failed

// Adds a symbol to the frame that's arriving, and checks the frame once it's whole.
fn collect(edit frame: Frame, edit filled: Size, next: Symbol) -> Arrival {
  require filled < frame_size

  // A start always begins a frame, so damage to earlier symbols can't cost an intact trigger.
  if next == trigger_start {
    frame[0] = next
    return if replace(edit filled, 1) > 0 { :failed } else { :nothing }
  }

  if filled == 0 {
    return if next == trigger_end { :failed } else { :nothing }
  }

  frame[filled] = next
  filled += 1
  if filled < frame_size { return :nothing }
  filled = 0
  :passed(trigger.decode(frame) else return :failed)
}

proof fn fuses_stay_apart(queue: Shots, was_filled: Size, arrival: Arrival, filled: Size) {
  require was_filled < 5, filled < 5, filled <= was_filled + 1
  require if arrival is :passed(_) { was_filled == 4 and filled == 0 }
  require queue.fuse(0) < 0x8000 >> was_filled, queue.fuse(1) < 0x400 >> was_filled
  require queue.fuse(2) < 0x20 >> was_filled, queue.fuse(3) == 0

  spec later = (if arrival is :passed(arrived) { queue.pushed(arrived) } else { queue }).burned()
  claim later.fuse(0) < 0x8000 >> filled and later.fuse(1) < 0x400 >> filled
  claim later.fuse(2) < 0x20 >> filled and later.fuse(3) == 0
}

proof fn nothing_starts(line: [Symbol], more: [Symbol]) {
  require open_size(line) == 0, every next in more { next != trigger_start }

  claim open_size(line + more) == 0 and announced(line + more) == announced(line)

  if more.size > 0 { nothing_starts(line, more[..more.size - 1]) }
}

proof fn queue_keeps_up(line: [Symbol], next: Symbol, queue: Shots, held: Shots) {
  require queue.fuse(3) == 0
  require held
    == if schedule.last_trigger(line + [next]) is some(arrived) {
      queue.pushed(arrived)
    } else {
      queue
    }

  require every ticks in 0..16 {
    queue.due_in(ticks) == codes_on(announced(line), line.size + ticks)
  }

  spec shots = announced(line + [next])
  claim every ticks in 0..16 { held.due_in(ticks) == codes_on(shots, line.size + ticks) }
  claim every ticks in 0..16 {
    held.burned().due_in(ticks) == codes_on(shots, line.size + 1 + ticks)
  }
}
