// Gives back each symbol a fixed number of ticks after it went in, as a spool of fiber does.

import ./symbol { Symbol, dark }

// The slots are a ring, in which `oldest` is the next symbol to come out.
pub type DelayLine { slots: List<Symbol>, oldest: Size }
  claim @oldest <= @slots.size

// A new line is dark until its first symbol has come through.
pub fn DelayLine.new(length: Size) -> DelayLine {
  claim result.held() == symbol.darkness(length)

  DelayLine { slots: List.filled(length, dark), oldest: 0 }
}

pub fn DelayLine.length(self) -> Size { @slots.size }

// The symbols that are on their way, in the order that they'll come out.
pub spec fn DelayLine.held(self) -> [Symbol] {
  claim result.size == @length()

  @slots[@oldest..] + @slots[..@oldest]
}

// Puts in the input, and visits as many symbols that come out, in pieces that may be empty.
pub inline fn DelayLine.pass(edit self, input: [Symbol], visit: fn([Symbol])) {
  // If the input is longer than the line, its front comes out without being stored.
  stored = min(input.size, @length())
  direct = input.size - stored
  before_wrap = min(stored, @length() - @oldest)
  after_wrap = stored - before_wrap

  visit(@slots[@oldest..@oldest + before_wrap])
  visit(@slots[..after_wrap])
  visit(input[..direct])
  spec was = @held()
  spec visited = @slots[@oldest..@oldest + before_wrap] + @slots[..after_wrap] + input[..direct]

  @slots[@oldest..@oldest + before_wrap].copy_from(input[direct..direct + before_wrap])
  @slots[..after_wrap].copy_from(input[direct + before_wrap..])
  @oldest = if after_wrap > 0 { after_wrap } else { @oldest + before_wrap }
  prove visited + @held() == was + input
}

// Puts in the input, and writes as many symbols that come out.
pub fn DelayLine.carry(edit self, input: [Symbol], edit output: [Symbol]) {
  require output.size == input.size

  claim output + @held() == (old self).held() + input and @length() == (old self).length()

  var at = 0
  @pass(input, piece => {
    output[at..at + piece.size].copy_from(piece)
    at += piece.size
  })
}
