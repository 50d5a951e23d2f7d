// A head's delay line, and the timer behind it. The line's length can change while it's in use.
// Every symbol still reaches the timer once and in order, so the triggers on their way just move.

import ./proofs/schedule { announced, codes_on }
import ./queue { Queue }
import ./symbol { Symbol }
import ./timer { Timer, Verdict }

pub type Pad {
  line: Queue,
  pub readonly length: Size,
  pub readonly timer: Timer = Timer(),

  // A symbol for each tick so far, which is dark if the pad has been cleared since.
  pub readonly heard: ProofOnly<List<Symbol>> = proof_only([]),

  // The shots for the timer's ticks before this one had their turn before the length last changed.
  pub readonly settled: ProofOnly<Int> = proof_only(0),
}
  claim @line.size() <= @length <= @line.capacity
  claim @heard == @timer.seen + @line.waiting()
  claim @timer.settled == @settled and @timer.fired == @timer.due

  // The timer stands still until the line is full, which it isn't if it has grown or been cleared.
  claim @line.size() == @length or @timer.seen.size == @settled or announced(@timer.seen).is_empty()

pub fn Pad.new(max_length: Size) -> Pad { Pad { line: Queue(max_length), length: max_length } }

pub fn Pad.max_length(self) -> Size { @line.capacity }

// Takes one symbol for each tick, and reports each verdict with the position of its tick's symbol.
pub inline fn Pad.run(edit self, input: [Symbol], report: fn(Int, Verdict)) {
  // If the input is longer than the line, its front reaches the timer without being stored.
  room = @length - @line.size()
  direct = max(input.size - @length, 0)
  stored = max(input.size - direct - room, 0)

  spec was = self
  @timer.run(@line.waiting()[..stored], (at, verdict) => report(room + at, verdict))
  @timer.run(input[..direct], (at, verdict) => report(@length + at, verdict))
  prove if stored == 0 and direct == 0 { @timer.seen == was.timer.seen }
  @line.discard(stored)
  @line.push(input[direct..])
  @heard = proof_only(@heard + input)
  prove @line.size() == @length or (stored == 0 and direct == 0)
}

// Returns how many intact triggers were still to come, and are already past at the new length.
internal fn Pad.resize(edit self, length: Size) -> Int {
  require length <= @max_length()
  proved require @heard.size <= Int.max_value()

  claim @heard == old @heard and @timer.fired.is_empty()
  claim @length == length and @max_length() == (old self).max_length()
  claim @settled == max(old @settled, @heard.size - min(length, old @length))

  @settled = proof_only(max(@settled, @heard.size - min(length, @length)))
  overdue = max(@line.size() - length, 0)
  var missed = 0
  @timer.run(@line.waiting()[..overdue], (_, verdict) => if verdict is :fired(_) { missed += 1 })
  @timer.settle(@settled)
  @line.discard(overdue)
  @length = length
  missed
}

// Drops the triggers that are on their way.
pub fn Pad.clear(edit self) {
  claim @heard == symbol.darkness(old @heard.size)
  claim @length == old @length and @max_length() == (old self).max_length()
  claim @settled == old @settled

  @timer.forget(@line.waiting())
  @line.discard(@line.size())
  @heard = @timer.seen
}

pub proof fn fires_after_its_length(pad: Pad, tick: Int) {
  require tick < pad.heard.size - pad.length

  claim codes_on(pad.timer.fired, tick)
    == if tick >= pad.settled { codes_on(announced(pad.heard), tick) } else { [] }

  schedule.past_is_settled(pad.timer.seen, pad.line.waiting(), tick)
}
