// Says which triggers a stream of symbols calls for, and when. The source and the head are both
// proved against this, and it knows nothing of their queues. A tick is a position in the stream.

import ../symbol { Symbol, trigger_end, trigger_start }
import ../trigger { Trigger }

pub spec data Shot { tick: Int, code: u8 }

// The trigger that the last five symbols make, if they pass the check.
pub spec fn last_trigger(line: [Symbol]) -> Trigger? {
  at = line.size - 5
  if at < 0 { return none }
  trigger.decode([line[at], line[at + 1], line[at + 2], line[at + 3], line[at + 4]])
}

// A shot for every five symbols in a row that pass the check, 19 ticks after it was offered.
pub spec fn announced(line: [Symbol]) -> [Shot] {
  claim every shot in result { 0 <= shot.tick < line.size + 15 }

  if line.is_empty() { return [] }
  earlier = announced(line[..line.size - 1])
  arrived = last_trigger(line) else return earlier
  earlier + [Shot { tick: line.size - 5 - arrived.wait + 19, code: arrived.code }]
}

// Whether the symbols have neither of the control codes that a trigger needs.
pub spec fn is_ordinary(symbols: [Symbol]) -> Bool {
  every next in symbols { next != trigger_start and next != trigger_end }
}

// The codes of the shots that have one tick, in order.
pub spec fn codes_on(shots: [Shot], tick: Int) -> [u8] {
  shots.filter(shot => shot.tick == tick).map(shot => shot.code)
}

pub spec fn shots_on(tick: Int, codes: [u8]) -> [Shot] { codes.map(code => Shot { tick, code }) }

// Whether each tick of the line from `first` on has had just the shots that were announced for it.
pub spec fn is_kept(line: [Symbol], first: Int, fired: [Shot]) -> Bool {
  opaque
  (every shot in fired { first <= shot.tick < line.size })
    and every tick in first..line.size { codes_on(fired, tick) == codes_on(announced(line), tick) }
}

// Adds a shot, at an offset from the end of the line. A closure can't say `proof_only` itself.
pub fn with_shot(
  fired: ProofOnly<List<Shot>>,
  line: ProofOnly<List<Symbol>>,
  offset: Int,
  code: u8,
) -> ProofOnly<List<Shot>> {
  proof_only(fired + [Shot { tick: line.size + offset, code }])
}

// Later symbols change nothing about a tick that has passed.
pub proof fn past_is_settled(line: [Symbol], more: [Symbol], tick: Int) {
  require tick < line.size

  claim codes_on(announced(line + more), tick) == codes_on(announced(line), tick)

  if more.size > 0 { past_is_settled(line, more[..more.size - 1], tick) }
}

pub proof fn one_more_tick(line: [Symbol], next: Symbol, first: Int, fired: [Shot]) {
  require first <= line.size

  spec due = codes_on(announced(line + [next]), line.size)

  claim if is_kept(line, first, fired) {
    is_kept(line + [next], first, fired + shots_on(line.size, due))
  }

  prove every tick in first..line.size {
    codes_on(announced(line + [next]), tick) == codes_on(announced(line), tick)
  }
}

pub proof fn nothing_ends(line: [Symbol], more: [Symbol]) {
  require every next in more { next != trigger_end }

  claim announced(line + more) == announced(line)

  if more.size > 0 { nothing_ends(line, more[..more.size - 1]) }
}

pub proof fn frame_is_announced(line: [Symbol], sent: Trigger) {
  claim announced(line + trigger.encode(sent)[..])
    == announced(line) + [Shot { tick: line.size - sent.wait + 19, code: sent.code }]

  trigger.intact_frame_passes(sent)
  nothing_ends(line, trigger.encode(sent)[..4])
}

pub proof fn darkness_postpones(ticks: Int, line: [Symbol], tick: Int) {
  require ticks >= 0

  claim codes_on(announced(symbol.darkness(ticks) + line), ticks + tick)
    == codes_on(announced(line), tick)

  joining_late(symbol.darkness(ticks), line, tick)
  nothing_is_whole(symbol.darkness(ticks) + line[..min(line.size, 4)])
}

proof fn nothing_is_whole(line: [Symbol]) {
  require every at in 0..line.size - 4 { line[at] != trigger_start }

  claim announced(line).is_empty()

  if line.size > 0 { nothing_is_whole(line[..line.size - 1]) }
}

// To miss the front of a stream is to miss just the frames that start in it.
proof fn joining_late(front: [Symbol], rest: [Symbol], tick: Int) {
  spec missed = codes_on(announced(front + rest[..min(rest.size, 4)]), front.size + tick)

  claim codes_on(announced(front + rest), front.size + tick)
    == missed + codes_on(announced(rest), tick)

  if rest.size > 4 {
    joining_late(front, rest[..rest.size - 1], tick)
    prove last_trigger(front + rest) == last_trigger(rest)
  }
}
