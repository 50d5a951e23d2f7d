# triglink
A fiber link layer that slips triggers between the bytes of ordinary packets, and fires them at every head after the same fixed delay. It measures each head's path through a tree of repeaters, and pads the shorter branches.

Time is counted in ticks, and a fiber carries one symbol a tick. At 125 million symbols a second, a tick is 8 ns, or about 1.6 m of fiber.

## Start with the simulation
Add the package with `stet add DIR laser/triglink`, where DIR is this folder.

```stet
import laser/triglink { Head, Repeater, Source }
import laser/triglink/simulation { Network }

fn main() {
  var network = Network(Source(250))           // Triggers fire 250 ticks after they're accepted.
  hall = network.add_repeater(Repeater(4), 90) // It takes 4 ticks, behind 90 ticks of fiber.
  _ = network.add_head(Head(1), 6)
  _ = network.add_head(Head(2), 120, hall)
  Console.print("{network.calibrate(1)}")      // calibrated(Branch { path: 6, pad: 225 })
  Console.print("{network.calibrate(2)}")      // calibrated(Branch { path: 214, pad: 17 })

  network.source.send(2, "lens clean")
  network.run(8)
  tick = network.source.trigger(7)             // This cuts into the packet, or fails with TooDense.
  network.run(300)

  (near, far) = (network.take_activity(1), network.take_activity(2))
  Console.print("{near.fired[0].tick == tick} {far.fired[0].tick == tick}")  // true true
  Console.print(far.packets[0].utf8_lossy())   // lens clean
}
```

demo/main.stet goes on to refused triggers, flipped bits and a replaced fiber. Build it with `stet build demo/main.stet -o tmp/demo`.

## Drive the devices yourself
The devices use no ports or clocks. Each turns slices of symbols into other slices, of one tick or thousands. A symbol is a byte, with bit 8 set for a control code, as an 8b/10b transceiver presents it.

```stet
import laser/triglink { Head, Source, idle }

fn main() {
  var source = Source(100), head = Head(1), down = [idle; 64], up = [idle; 64]
  source.calibrate(1)
  for block in 0..4 {
    if block == 2 and source.outcome() is some(:calibrated(_)) { _ = source.trigger(7) }
    source.transmit(edit down)
    head.run(down, edit up, (tick, event) => Console.print("{tick} {event}"))
    source.listen(up)
  }
}
// 79 padded by 81
// 228 fired 7
```

A `Repeater` goes between them, with `send_down`, `merge` and `send_up`. On real fibers, the timing depends on you in four ways:
- Give every head its own address, and every device the symbol of every tick.
- Pass `dark` for a tick with no light. That's how a head learns that its fiber may have changed, and it then holds its fire until it's calibrated again.
- Turn the light off for a round trip before a new `Source` takes over, so that no old pad or echo survives.
- Call `calibrate` again after `no_answer`, and from time to time to follow drift or find a head that went dark. It's safe while triggers are flowing.

## How it works
| On the fiber | Symbols |
|-|-|
| A trigger | start, 3 bytes (8 bits of your code, 4 of wait, 12 of Golay check), end |
| A packet | start, 2 bytes of address, 1 of channel, the payload, 4 of CRC-32C, end |

A trigger never waits for a packet, only for other triggers. One that would wait more than 15 ticks is refused, so the link takes a burst of four, and one every five ticks after that. A head holds each for the rest of those 15 ticks, behind a delay line that makes up for its path:

    delay = wait + 4 + path + pad + (15 - wait)

So choose a delay of at least 19 more than the longest path. The most is 65,535. The files in link/ begin with their formats, and NOTES.md has the smaller rules.

## What's proved
- The source refuses a trigger exactly when it would wait more than 15 ticks, and a refusal changes nothing. An accepted one is tagged with the number of symbols ahead of it.
- The source queues a packet's payload unchanged. It transmits the waiting triggers first, and then goes on with the packets from just where they stopped.
- An intact trigger passes its check, with its code and its wait. One with up to seven flipped bits, or any one wrong symbol, fails it.
- Nothing in a packet passes for a trigger, and wrong symbols that are five or more ticks apart can't invent or alter one.
- A head queues a trigger exactly when the five symbols that it collected pass the check, and counts it down from 15 less its wait. Collecting them, and reporting the shot, are only tested.
- The trigger queues hold four triggers at most, and no stream of symbols can overflow a head's.
- Half of a measured round trip, its pad and 19 add up to the fixed delay. The measuring is only tested.
- Offering, sending, transmitting, listening, passing symbols through a repeater and running a head allocate no memory.

## What's only tested
- That all calibrated heads fire on the promised tick, and that packets come out as they went in. Random trees and traffic are compared with a model, while calibrations run.
- That a head never fires unless it's calibrated, even if its fiber is replaced at any tick of a calibration.
- That random noise loses packets, but doesn't alter or invent them.

Slices of the wrong sizes are caught at run time, by a panic.

## What damage can get past the checks
Two wrong symbols within five ticks can make a head fire a trigger that was never sent, so don't let this link be a laser's only interlock.
- If they're a trigger's start and end, four ticks apart, the three bytes of packet between them fire if they happen to pass the check. One in 4,096 does, such as 131, 3, 131.
- If two or three of a real trigger's bytes are replaced at random, it passes about one time in 4,096, with another code or wait.

A damaged packet passes its CRC about one time in 2^32. If a payload quotes a whole packet or calibration message, two wrong symbols can also give that a start and an end, and it's then read as a real one.

## Speed
bench/main.stet times 125 million ticks, which is one second of the link, on one core of an AMD EPYC.

| Load | Ticks a call | Time |
|-|-:|-:|
| A source and a head, with 1500-byte packets and triggers at 100 kHz | 1,250 | 0.05 s |
| The same, with 64-byte packets and triggers at 1 MHz | 125 | 0.18 s |
| The same, with nothing but triggers, at 25 MHz | 5 | 1.0 s |
| The first, a tick at a time | 1 | 2.6 s |
| The first, through a simulated tree of 8 repeaters and 64 heads | 1,250 | 2.4 s |
