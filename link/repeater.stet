// A fork in the tree. It passes symbols on without reading them, and takes the same time in each
// direction, so calibration sees it as just more fiber.

import ./delay_line { DelayLine }
import ./symbol { Symbol, dark, garbled, idle }
import ./timing { Ticks }

pub type Repeater { down: DelayLine, up: DelayLine }
  claim @down.length() == @up.length()

pub fn Repeater.new(latency: Ticks) -> Repeater {
  claim result.down.held() == symbol.darkness(latency) and result.up.held() == result.down.held()

  Repeater { down: DelayLine(latency), up: DelayLine(latency) }
}

// Takes the symbols from the source's side, and writes those that go to every branch.
pub fn Repeater.send_down(edit self, input: [Symbol], edit output: [Symbol]) {
  require output.size == input.size

  claim output + @down.held() == (old @down).held() + input and identical(@up, old @up)
  claim never allocates

  @down.carry(input, edit output)
}

// Takes the symbols that `merge` has made from all the branches, and writes those that go toward
// the source.
pub fn Repeater.send_up(edit self, merged: [Symbol], edit output: [Symbol]) {
  require output.size == merged.size

  claim output + @up.held() == (old @up).held() + merged and identical(@down, old @down)
  claim never allocates

  @up.carry(merged, edit output)
}

// Adds what came back on one branch to `merged`, which should start out idle. A dark branch is
// ignored, and two that speak at once are garbled.
pub simd fn Repeater.merge(edit merged: [Symbol], branch: [Symbol]) {
  require merged.size == branch.size

  claim never allocates

  for at, next in branch {
    spoken = if merged[at] == idle { next } else { garbled }
    merged[at] = if (next == idle) | (next == dark) { merged[at] } else { spoken }
  }
}

test "a branch is only heard while the others are quiet" {
  var merged = [idle; 5]
  Repeater.merge(edit merged, [1, idle, dark, 4, dark])
  Repeater.merge(edit merged, [dark, 2, 3, 4, idle])
  expect merged == [1, 2, 3, garbled, idle]
}

test "both directions take the latency" {
  var repeater = Repeater(2), down = [idle; 3], up = [idle; 3]
  repeater.send_down([1, 2, 3], edit down)
  repeater.send_up([4, 5, 6], edit up)
  expect down == [dark, dark, 1] and up == [dark, dark, 4]
}
