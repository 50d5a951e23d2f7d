// A simulated fiber, which takes the same time in each direction, and can be damaged or cut.

import ./delay_line { DelayLine }
import ./symbol { Symbol, dark, idle }
import ./timing { Ticks, max_ticks }

// A fiber's length in ticks. At 125 million symbols a second, a tick is about 1.6 meters.
pub type Length = Int where 1 <= it <= max_ticks

// The bits to flip in a symbol. Bit 8 turns a byte into a control code, or back.
pub type Flips = u16 where it <= 0x1ff

pub data Fiber { down: Strand, up: Strand }

// With a length of 0, it joins two devices back to back.
pub fn Fiber.new(length: Ticks) -> Fiber {
  Fiber { down: Strand { line: DelayLine(length) }, up: Strand { line: DelayLine(length) } }
}

pub fn Fiber.cut(edit self) { (@down.is_cut, @up.is_cut) = (true, true) }

pub fn Fiber.resize(edit self, length: Length) {
  @down.resize(length)
  @up.resize(length)
}

// One direction of a fiber. `damage` is keyed by the tick on which a symbol comes out.
pub type Strand { line: DelayLine, is_cut: Bool = false, damage: Map<Int, Flips> = Map() }

pub fn Strand.flip(edit self, tick: Int, flips: Flips) { @damage.get_or_insert(tick, 0) ^= flips }

// Loses the symbols that were about to come out, or puts idle ones ahead of them.
fn Strand.resize(edit self, length: Length) {
  var held = List.filled(max(length - @line.length(), 0), idle)
  @line.pass(List.filled(@line.length(), idle), piece => held.extend(piece))
  lost = held.size - length

  // A head that missed all of a new source's darkness would fire with the old one's pad.
  if held[..lost].has(dark) { held[lost] = dark }
  @line = DelayLine(length)
  @line.pass(held[lost..], _ => {})
}

// `start` is the tick of the first symbol.
pub fn Strand.carry(edit self, start: Int, input: [Symbol], edit output: [Symbol]) {
  if @is_cut { return output.fill(dark) }
  @line.carry(input, edit output)
  if @damage.is_empty() { return }
  for at in 0..output.size {
    flips = @damage.swap_remove(start + at) else continue
    if output[at] != dark { output[at] ^= flips }
  }
}
