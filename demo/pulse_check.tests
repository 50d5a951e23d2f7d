import random
import triglink { Busy }
import triglink/simulation { Node }

// Head 1 is alone on its fiber, and is watched from tick 0.
type Plant { network: Network, fiber: Node, log: List<Entry> = [] }

fn new_plant(take source: Source, length: Int, rest: Size) -> Plant {
  var network = Network(source)
  fiber = network.add_head(Head(1, 250, 0), length)
  network.source.watch([1], rest)
  Plant { network, fiber }
}

fn Plant.run(edit self, ticks: Size) {
  @network.run(ticks)
  note_visit(edit @log, @network.source, 1)
}

test "a part that's cut before the head's first tally never passes" {
  var plant = new_plant(Source(250), 6, 1000)
  for now in 0..300_000 by 1000 {
    if now < 100_000 { _ = plant.network.source.trigger(7) }
    plant.run(1000)
    expect check_part(plant.log, 250, 99_250) != :whole
  }

  expect plant.network.take_activity(1).fired == []
  expect check_part(plant.log, 250, 99_250) == :cant_tell
}

test "a part that loses a pulse as its fiber shrinks never passes, and a steady one does" {
  (length, lost, verdict) = each((115, 1, Verdict.cant_tell), (120, 0, Verdict.whole))
  var plant = new_plant(Source(250, reach: 300), 120, 20_000)
  plant.run(20_000)
  for now in 20_000..100_000 {
    if now % 20 == 0 {
      _ = plant.network.source.trigger(if now < 22_000 { 7 } else { 8 })
    }

    if now == 20_120 { plant.network.resize_fiber(plant.fiber, length) }
    plant.run(1)
    if now >= 30_000 { expect check_part(plant.log, 20_250, 22_230) == verdict }
  }

  expect plant.network.take_activity(1).fired.count(firing => firing.code == 7) == 100 - lost
}

type Mishap = damage | drift | darkness | restart | calibration

// Pulses flow without a break, and any 20 in a row are a part. The fiber only drifts one way, since
// README.md says that the check can't see a path that changes back.
test "a part passes only if all its pulses fired, and always on a steady path" (
  seed: u32,
  mishaps: List<Mishap>,
  is_growing: Bool,
) {
  var rng = random.new(seed), promised = List<Int>(), length = 110
  var plant = new_plant(Source(250, reach: 300), length, rng.below(3000))
  gap = 6 + rng.below(10)
  for number in 0..4000 {
    promised.push(plant.network.source.trigger(u8.wrap(number)))
    plant.run(gap)
    if not rng.chance(0.005) { continue }
    edit network = plant.network
    match rng.choice(mishaps) else continue {
      :damage => network.flip_bits(plant.fiber, network.source.now + length + rng.below(5), 1)
      :drift => {
        length += rng.below(min(length, 220 - length) / 4 + 1) * if is_growing { 1 } else { -1 }
        network.resize_fiber(plant.fiber, length)
      }
      :darkness => network.replace_fiber(plant.fiber, length)
      :restart => network.restart_head(1)
      :calibration => if not plant.log.is_empty() {
        network.source.calibrate(1) catch Busy(_) {}
      }
    }
  }

  for _ in 0..200 { plant.run(50) }
  fired = plant.network.take_activity(1).fired.group_by(firing => firing.code)
  has_fired = List.filled_by(promised.size, number => {
    fired.get(u8.wrap(number)) is some(same_code)
      and same_code.any(firing => (firing.tick - promised[number]).abs() <= 250)
  })

  is_steady = mishaps.all(mishap => mishap is :calibration)
  for first in 0..=promised.size - 20 {
    verdict = check_part(plant.log, promised[first], promised[first + 19])
    if has_fired[first..first + 20].has(false) { expect verdict != :whole }

    // The first span has the pulses that were due before the head had its pad.
    if is_steady and promised[first] >= plant.log[1].tally.end { expect verdict == :whole }
  }
}
