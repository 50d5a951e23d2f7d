// Finds the triggers in a stream of symbols, and holds each for the part of max_wait that it didn't
// spend at the source.

must only panic explicitly

import ./symbol { Symbol, idle, trigger_end, trigger_start }
import ./trigger { Frame, Trigger, frame_size, max_wait, queue_depth }

pub type Verdict = fired(u8) | rejected

// `due` is how many more symbols come before the one on whose tick the trigger fires.
data Shot { due: Int, code: u8 }

type Shots { slots: [Shot; queue_depth] = [Shot { due: 0, code: 0 }; queue_depth], size: Size = 0 }
  claim @size <= queue_depth

pub type Timer { frame: Frame = [idle; frame_size], filled: Size = 0, queue: Shots = Shots {} }
  claim @filled < frame_size

  // Frames can't overlap, so each shot is older than the next by a frame at least. That's why the
  // queue has room for whatever arrives.
  claim every at in 0..@queue.size {
    0 <= @queue.slots[at].due < max_wait - @filled - frame_size * (@queue.size - 1 - at)
  }

pub fn Timer.new() -> Timer { Timer {} }

// Takes one symbol for each tick, and reports each verdict with the position of its tick's symbol.
pub fn Timer.run(edit self, symbols: [Symbol], report: fn(Size, Verdict)) {
  var at: Size = 0
  while at < symbols.size {
    at += @skip_quiet(symbols[at..])
    if at == symbols.size { break }

    (is_rejected, fired) = @tick(symbols[at])
    if is_rejected { report(at, :rejected) }
    for shot in fired.items() { report(at, :fired(shot.code)) }
    at += 1
  }
}

// The fast path, which passes over the ticks before the next frame or shot, and returns how many.
fn Timer.skip_quiet(edit self, symbols: [Symbol]) -> Size {
  claim result <= symbols.size

  if @filled > 0 { return 0 }
  var limit: Size = symbols.size
  for at in 0..@queue.size {
    invariant limit <= symbols.size and every done in 0..at { limit <= @queue.slots[done].due }

    limit = min(limit, @queue.slots[at].due)
  }

  quiet = symbol.count_before(symbols[..limit], trigger_start, trigger_end)
  for at in 0..@queue.size { @queue.slots[at].due -= quiet }
  quiet
}

// Returns whether the symbol showed a trigger to be damaged, and the shots that fire on its tick.
fn Timer.tick(edit self, next: Symbol) -> (Bool, Shots) {
  spec whole = [old @frame[0], old @frame[1], old @frame[2], old @frame[3], next]
  spec held = (old @queue).items()
    + if old @filled == 4 and trigger.decode(whole) is some(intact) {
      [Shot { due: 15 - intact.wait, code: intact.code }]
    } else {
      []
    }

  // Only a frame that passes its check adds a shot, and a shot only leaves by firing when it's due.
  claim result.1.items() == due_now(held) and @queue.items() == due_later(held)

  is_rejected = match collect(edit @frame, edit @filled, next) {
    :passed(arrived) => {
      @queue.push(Shot { due: max_wait - arrived.wait, code: arrived.code })
      false
    }
    :failed => true
    :nothing => false
  }

  (is_rejected, @queue.count_down())
}

type Arrival = nothing | passed(Trigger) | failed

// Adds a symbol to the frame that's arriving, and checks the frame once it's whole.
fn collect(edit frame: Frame, edit filled: Size, next: Symbol) -> Arrival {
  require filled < frame_size

  // A start always begins a frame, so damage to earlier symbols can't cost an intact trigger.
  if next == trigger_start {
    frame[0] = next
    return if replace(edit filled, 1) > 0 { :failed } else { :nothing }
  }

  if filled == 0 {
    return if next == trigger_end { :failed } else { :nothing }
  }

  frame[filled] = next
  filled += 1
  if filled < frame_size { return :nothing }
  filled = 0
  :passed(trigger.decode(frame) else return :failed)
}

fn Shots.items(self) -> [Shot] { @slots[..@size] }

fn Shots.push(edit self, shot: Shot) {
  proved require @size < queue_depth

  @slots[@size] = shot
  @size += 1
}

// Removes and returns the shots that are due, and brings the others one tick closer.
fn Shots.count_down(edit self) -> Shots {
  claim result.items() == due_now((old self).items()) and @items() == due_later((old self).items())

  var fired = Shots {}
  before = replace(edit self, Shots {})
  for at in 0..queue_depth {
    if at >= before.size { break }
    shot = before.slots[at]
    if shot.due <= 0 { fired.push(shot) } else { @push(Shot { ..shot, due: shot.due - 1 }) }
  }

  fired
}

spec fn due_now(shots: [Shot]) -> [Shot] { shots.filter(shot => shot.due <= 0) }

spec fn due_later(shots: [Shot]) -> [Shot] {
  shots.filter(shot => shot.due > 0).map(shot => Shot { ..shot, due: max(shot.due, 1) - 1 })
}
