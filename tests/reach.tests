// Head 1 is beyond the source's reach, so its answers come late, and can meet those of head 2.

import random
import ../simulation { Network }
import ../triglink { Address, Branch, Head, Outcome, Source, garbled, idle }
import ./helpers { direct_plant, visit_outcome }

test "a head that's mended is calibrated again, however far the one before it is" {
  set_time_limit(120s)
  (length, block) = (each(301..=899), each(64, 1))
  var network = Network(Source(250, reach: 300))
  _ = network.add_head(Head(1, 250, 0), length)
  fiber = network.add_head(Head(2, 250, 0), 120)
  network.cut_fiber(fiber)
  network.source.watch([1, 2], 1000)
  healthy = Outcome.calibrated(Branch { path: 120, pad: 111 })
  while network.source.now < 204_800 {
    if network.source.now == 12_800 { network.replace_fiber(fiber, 120) }
    network.run(block)

    // A tick at a time is slow, so that stops once the head is calibrated.
    if block == 1 and visit_outcome(network.source, 2) == healthy { break }
  }

  expect visit_outcome(network.source, 2) == healthy
    and visit_outcome(network.source, 1) == :no_answer
}

// The reach is short, so that answers often meet. Head 9 is absent. The caller calibrates one of
// its `own` heads whenever it can.
test "whatever the lengths, list and pace, a late answer costs no visit or calibration" (
  seed: u32,
) {
  var rng = random.new(seed), network = Network(Source(100, reach: 30))
  (path, block) = (1 + rng.below(30), [1, 7, 64, 500][rng.below(4)])
  _ = network.add_head(Head(1, 100, 0), 31 + rng.below([100, 1000, 5000][rng.below(3)]))
  _ = network.add_head(Head(2, 100, 0), path)
  healthy = Outcome.calibrated(Branch { path, pad: 81 - path })

  var list: List<Address> = [1, 2, 9], own: List<Address> = [1, 2, 9], asked: Address? = none
  rng.shuffle(edit list)
  rng.shuffle(edit own)
  list.truncate(1 + rng.below(3))
  own.truncate(rng.below(4))
  network.source.watch(list, rng.below([1, 100, 1000][rng.below(3)]))
  while network.source.now < 50_000 + 200 * block {
    if asked is some(head) and network.source.outcome() is some(outcome) {
      expect outcome == if head == 2 { healthy } else { :no_answer }
      asked = none
    }

    if asked is none and rng.choice(own) is some(head) {
      network.source.calibrate(head)
      asked = head
    }

    network.run(block)
    expect (visit_outcome(network.source, 2) else healthy) == healthy
  }

  for head in list {
    expect visit_outcome(network.source, head) == if head == 2 { healthy } else { :no_answer }
  }
}

// README.md gives this bound.
test "endless noise can't hold up a record, however long a head has been absent" {
  var plant = direct_plant()
  edit network = plant.network
  network.source.watch([9, 2], 1000)
  while network.source.now < 1_000_000 { network.run(64) }
  expect visit_outcome(network.source, 2) is some(:calibrated(_))

  limit = 1000 + (16 * 3 + 2 * (65_535 / 316 + 1)) * (2 * 300 + 64 + 64)
  while visit_outcome(network.source, 2) != :no_answer {
    for at in 0..64 by 8 {
      network.flip_bits(plant.near, network.source.now + at, idle ^ garbled, :up)
    }

    network.run(64)
    expect network.source.now <= 1_000_000 + limit
  }
}
