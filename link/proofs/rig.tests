type Small = Int where 0 <= it <= 40
type Step = trigger | send(Small) | run(Small) | watch(Small)

fn Rig.run_both_ways(edit self, edit way_back: DelayLine, ticks: Size) {
  var answers = List.filled(ticks, idle), returned = List.filled(ticks, idle)
  @run(edit answers)
  way_back.carry(answers, edit returned)
  @listen(returned)
}

// The rig's claim is only about a head that has the right pad.
test "calibration gives a head the right pad and no other, in any traffic" (
  path: Small,
  pad: Small,
  steps: List<Step>,
) {
  var rig = Rig(19 + path + pad, path, 7, pad, u32(50 * (steps.size + 1)), 20, path)
  var way_back = DelayLine(path)
  rig.calibrate(7)
  for step in steps {
    match step {
      :trigger => rig.trigger(9) catch _ {}
      :send(size) => rig.send(7, List.filled(size, u8(1)))
      :watch(rest) => rig.watch([7], rest)
      :run(ticks) => rig.run_both_ways(edit way_back, ticks)
    }

    expect rig.told.pad is none or rig.told.pad == pad
  }

  while rig.source.outcome() is none { rig.run_both_ways(edit way_back, 40) }
  expect rig.told.pad == pad
}
