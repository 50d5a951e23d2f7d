import triglink/simulation { Node }

// Head 1 is alone on its fiber, and is watched from tick 0.
type Plant { network: Network, fiber: Node, log: List<Entry> = [] }

fn new_plant(take source: Source, length: Int, rest: Size) -> Plant {
  var network = Network(source)
  fiber = network.add_head(Head(1, 250, 0), length)
  network.source.watch([1], rest)
  Plant { network, fiber }
}

fn Plant.run(edit self, ticks: Size) {
  @network.run(ticks)
  note_visit(edit @log, @network.source, 1)
}

test "a part that's cut before the head's first tally never passes" {
  var plant = new_plant(Source(250), 6, 1000)
  for now in 0..300_000 by 1000 {
    if now < 100_000 { _ = plant.network.source.trigger(7) }
    plant.run(1000)
    expect check_part(plant.log, 250, 99_250) != :whole
  }

  expect plant.network.take_activity(1).fired == []
  expect check_part(plant.log, 250, 99_250) == :cant_tell
}

test "a part that loses a pulse as its fiber shrinks never passes, and a steady one does" {
  (length, lost, verdict) = each((115, 1, Verdict.cant_tell), (120, 0, Verdict.whole))
  var plant = new_plant(Source(250, reach: 300), 120, 20_000)
  plant.run(20_000)
  for now in 20_000..100_000 {
    if now % 20 == 0 {
      _ = plant.network.source.trigger(if now < 22_000 { 7 } else { 8 })
    }

    if now == 20_120 { plant.network.resize_fiber(plant.fiber, length) }
    plant.run(1)
    if now >= 30_000 { expect check_part(plant.log, 20_250, 22_230) == verdict }
  }

  expect plant.network.take_activity(1).fired.count(firing => firing.code == 7) == 100 - lost
}
