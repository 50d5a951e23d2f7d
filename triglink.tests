test "a source and a head work back to back, one tick at a time" {
  var root = Source(overhead + 6, reach: 0), leaf = Head(1), events = List<Text>()
  root.calibrate(1)
  for now in 0..140 {
    if now == 100 { root.send(1, [1, 2, 3]) }
    if now == 105 { expect root.trigger(9) == 130 }

    var down = [dark], up = [dark]
    root.transmit(edit down)
    leaf.run(down, edit up, (tick, event) => events.push("{tick} {event}"))
    root.listen(up)
  }

  expect root.outcome() == :calibrated(Branch { path: 0, pad: 6 })
  expect events == ["94 padded by 6", "116 packet [1, 2, 3]", "130 fired 9"]
}
