// A laser with three cutting heads, two of them behind a repeater.

import triglink { Address, Head, Repeater, Source }
import triglink/simulation { Network }

const heads: [Address] = [1, 2, 3]

fn main() {
  var network = Network(Source(250, reach: 256))
  hall = network.add_repeater(Repeater(4), 90)
  near = network.add_head(Head(1), 6)
  _ = network.add_head(Head(2), 12, hall)
  far = network.add_head(Head(3), 120, hall)

  Console.print("Calibrating for a fixed delay of {network.source.delay} ticks")
  for head in heads { calibrate(edit network, head) }

  Console.print("\nSix triggers on consecutive ticks, in the middle of a packet")
  network.source.send(2, "nozzle 41.5 C, lens clean, gas at 18 bar")
  network.run(20)
  for code in 1..=6 { offer(edit network, u8(code)) }
  show_activity(edit network)

  Console.print("\nA trigger that's damaged on its way to head 1")
  network.flip_bits(near, network.source.now + 8, 0b100)
  offer(edit network, 7)
  show_activity(edit network)

  Console.print("\nHead 3 gets a shorter fiber, and holds its fire until it's measured again")
  network.replace_fiber(far, 40)
  offer(edit network, 8)
  calibrate(edit network, 3)
  offer(edit network, 9)
  show_activity(edit network)
}

fn calibrate(edit network: Network, head: Address) {
  outcome = network.calibrate(head)
  if outcome is :calibrated(branch) {
    Console.print("  head {head} is {branch.path} ticks away, and is padded by {branch.pad}")
  } else {
    Console.print("  head {head} couldn't be calibrated: {outcome}")
  }
}

// Offers a trigger, and moves on by one tick.
fn offer(edit network: Network, code: u8) {
  verdict = { "accepted for tick {network.source.trigger(code)}" } catch e { "refused: {e}" }
  Console.print("  tick {network.source.now}: trigger {code} is {verdict}")
  network.run(1)
}

fn show_activity(edit network: Network) {
  network.run(network.source.delay)
  for head in heads {
    activity = network.take_activity(head)
    var parts = activity.fired.map(firing => "fired {firing.code} at {firing.tick}")
    if activity.rejected_triggers > 0 { parts.push("rejected a damaged trigger") }
    Console.print("  head {head} {parts.join(", ")}")
    for payload in activity.packets {
      Console.print("  head {head} received \"{payload.utf8_lossy()}\"")
    }
  }
}
