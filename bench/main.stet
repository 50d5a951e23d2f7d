// Times one second of a link that carries 125 million symbols a second, under several loads.

import random
import triglink { Head, Repeater, Source, idle }
import triglink/simulation { Network }

const ticks = 125_000_000

fn main() {
  time_link("1500-byte packets, 100 kHz triggers", 1500, 1250, 1250)
  time_link("64 KiB packets, 100 kHz triggers", 65_536, 1250, 1250)
  time_link("64-byte packets, 1 MHz triggers", 64, 125, 125)
  time_link("25 MHz triggers, which fill the fiber", 1500, 5, 5)
  time_link("one tick a call, 100 kHz triggers", 1500, 1250, 1)
  time_tree(8, 8)
}

// Runs a source and one head back to back, with `block_size` ticks in each call.
fn time_link(title: Str, payload_size: Size, period: Size, block_size: Size) {
  var source = Source(1000, buffer_size: 200_000), head = Head(1), rng = random.new(1)
  var down = List.filled(block_size, idle), up = List.filled(block_size, idle)
  var fired = 0, bytes = 0
  payload = rng.bytes(payload_size)
  source.calibrate(1)
  while source.outcome() is none {
    source.transmit(edit down)
    head.run(down, edit up, (_, _) => {})
    source.listen(up)
  }

  start = Clock.monotonic()
  for _ in 0..ticks / period {
    fill_buffer(edit source, 1, payload)
    _ = source.trigger(1)
    for _ in 0..period / block_size {
      source.transmit(edit down)
      head.run(down, edit up, (_, event) => {
        if event is :fired(_) { fired += 1 }
        if event is :packet(received) { bytes += received.size }
      })

      source.listen(up)
    }
  }

  print_result(title, Clock.monotonic() - start, fired, bytes)
}

fn time_tree(repeaters: Size, heads_each: Size) {
  var network = Network(Source(1000)), fired = 0, bytes = 0
  heads = repeaters * heads_each
  for first in 0..heads by heads_each {
    fork = network.add_repeater(Repeater(4), 50 + 5 * first)
    for head in first..first + heads_each {
      _ = network.add_head(Head(u16(head)), 1 + 3 * head, fork)
      _ = network.calibrate(u16(head))
    }
  }

  payload = List.filled(1500, u8(7))
  start = Clock.monotonic()
  for round in 0..ticks / 1250 {
    head = u16(round % heads)
    fill_buffer(edit network.source, head, payload)
    _ = network.source.trigger(1)
    network.run(1250)
    activity = network.take_activity(head)
    fired += activity.fired.size
    bytes += activity.packets.sum(received => received.size)
  }

  print_result("a simulated tree of {heads} heads", Clock.monotonic() - start, fired, bytes)
}

fn fill_buffer(edit source: Source, to: u16, payload: [u8]) {
  loop {
    source.send(to, payload) catch :full { return }
  }
}

fn print_result(title: Str, elapsed: Duration, fired: Int, bytes: Int) {
  Console.print(
    "{title}: {elapsed.ms()} ms, {fired.with_commas()} fired, {bytes.with_commas()} bytes"
  )
}
