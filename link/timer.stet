// Finds the triggers in a stream of symbols, and holds each for the part of max_wait that it didn't
// spend at the source.

import ./shots { Shots }
import ./symbol { Symbol, idle, trigger_end, trigger_start }
import ./trigger { Frame, Trigger, frame_size }

pub type Verdict = fired(u8) | rejected

pub type Timer { frame: Frame = [idle; frame_size], filled: Size = 0, queue: Shots = Shots {} }
  claim @filled < frame_size

  // Frames can't overlap, so each fuse has burned five ticks longer than the next. That's why the
  // queue has room for whatever arrives.
  claim @queue.fuse(0) < 0x8000 >> @filled and @queue.fuse(1) < 0x400 >> @filled
  claim @queue.fuse(2) < 0x20 >> @filled and @queue.fuse(3) == 0

pub fn Timer.new() -> Timer { Timer {} }

// Takes one symbol for each tick, and reports each verdict with the position of its tick's symbol.
pub fn Timer.run(edit self, symbols: [Symbol], report: fn(Size, Verdict)) {
  var at: Size = 0
  while at < symbols.size {
    // With no frame or shot under way, the ticks before the next frame can all be passed over.
    if @filled == 0 and @queue.is_empty() {
      at += symbol.count_before(symbols[at..], trigger_start, trigger_end)
      if at == symbols.size { break }
    }

    (is_rejected, held) = @tick(symbols[at])
    if is_rejected { report(at, :rejected) }
    held.each_due(code => report(at, :fired(code)))
    at += 1
  }
}

// Returns whether the symbol showed a trigger to be damaged, and the queue as it is on this tick.
fn Timer.tick(edit self, next: Symbol) -> (Bool, Shots) {
  spec whole = [old @frame[0], old @frame[1], old @frame[2], old @frame[3], next]

  // A shot is added exactly when a frame ends and passes its check.
  claim result.1
    == if old @filled == 4 and trigger.decode(whole) is some(intact) {
      (old @queue).pushed(intact)
    } else {
      old @queue
    }

  claim @queue == result.1.burned()
  claim never panics

  arrival = collect(edit @frame, edit @filled, next)
  held = if arrival is :passed(arrived) { @queue.pushed(arrived) } else { @queue }
  @queue = held.burned()
  (arrival is :failed, held)
}

type Arrival = nothing | passed(Trigger) | failed

// Adds a symbol to the frame that's arriving, and checks the frame once it's whole.
fn collect(edit frame: Frame, edit filled: Size, next: Symbol) -> Arrival {
  require filled < frame_size

  // A start always begins a frame, so damage to earlier symbols can't cost an intact trigger.
  if next == trigger_start {
    frame[0] = next
    return if replace(edit filled, 1) > 0 { :failed } else { :nothing }
  }

  if filled == 0 {
    return if next == trigger_end { :failed } else { :nothing }
  }

  frame[filled] = next
  filled += 1
  if filled < frame_size { return :nothing }
  filled = 0
  :passed(trigger.decode(frame) else return :failed)
}
