# triglink
An industrial laser has several cutting heads, and one fiber goes to each. That fiber has to carry both bulky packets, such as diagnostics, and the triggers that make every head fire a pulse at the same instant. This package is the link layer for it. It slips each trigger between the bytes of whatever packet is being sent, and every calibrated head fires it after the same fixed delay.

A `Source` at the laser sends to each `Head` through a tree of fibers and `Repeater`s. Time is counted in whole *ticks*, and a fiber carries one symbol a tick. At 125 million symbols a second, a tick is 8 ns, or about 1.6 m of fiber. To *calibrate* a head, the source measures its *path*, which is the ticks that a symbol takes to reach it. It then gives the head a *pad*, which is the ticks that it has to wait to make up the delay.

Two wrong symbols can make a head fire a trigger that was never sent, so don't let this link be a laser's only interlock. Read the [limits](#limits) first.

## Use it
Add the package with `stet add DIR laser/triglink`, where DIR is this folder.

### Calibrate, send and fire
This program calibrates two simulated heads, sends a packet to one, and fires a trigger at both.

```stet
import laser/triglink { Head, Repeater, Source }
import laser/triglink/simulation { Network }

fn main() {
  var network = Network(Source(250))           // Triggers fire 250 ticks after they're accepted.
  hall = network.add_repeater(Repeater(4), 90) // It takes 4 ticks, behind 90 ticks of fiber.
  _ = network.add_head(Head(1), 6)
  _ = network.add_head(Head(2), 120, hall)
  Console.print("{network.calibrate(1)}")      // calibrated(Branch { path: 6, pad: 225 })
  Console.print("{network.calibrate(2)}")      // calibrated(Branch { path: 214, pad: 17 })

  network.source.send(2, "lens clean")
  network.run(8)
  tick = network.source.trigger(7)             // This cuts into the packet, or fails with TooDense.
  network.run(300)

  (near, far) = (network.take_activity(1), network.take_activity(2))
  Console.print("{near.fired[0].tick == tick} {far.fired[0].tick == tick}")  // true true
  Console.print(far.packets[0].utf8_lossy())   // lens clean
}
```

The source accepts a trigger whether or not any head is calibrated, and only calibrated heads fire it. A packet needs no calibration, and isn't padded. `stet run demo/main.stet` goes on to refused triggers, flipped bits and a replaced fiber.

### Watch the heads
Fibers drift and get cut, so a head needs calibrating again from time to time. Give the source a list of heads, and it visits them in order, rests, and begins again. A *visit* calibrates the head and brings a tally of its pulses up to date.

```stet
import laser/triglink { Head, Source }
import laser/triglink/simulation { Network }

fn main() {
  var network = Network(Source(250, reach: 300))
  _ = network.add_head(Head(1), 6)
  fiber = network.add_head(Head(2), 120)
  network.source.watch([1, 2], rest: 1000)
  network.run(50_000)

  pulse(edit network)  // true calibrated(Branch { path: 120, pad: 111 }): fired 1 of 1, lost 0
  network.cut_fiber(fiber)
  pulse(edit network)  // false no_answer: fired 1 of 1, lost 0
  network.replace_fiber(fiber, 100)
  network.run(50_000)
  pulse(edit network)  // true calibrated(Branch { path: 100, pad: 131 }): fired 2 of 3, lost 1
}

// Offers a trigger, and later prints whether all is well, and head 2's record.
fn pulse(edit network: Network) {
  _ = network.source.trigger(7)
  network.run(50_000)
  record = network.source.record(2) else return
  if record.visit is some(visit) and record.tally is some(tally) {
    counts = "fired {tally.fired} of {tally.due}, lost {tally.lost_calibrations}"
    Console.print("{network.source.all_calibrated()} {visit.outcome}: {counts}")
  }
}
```

A head's *record* has the `outcome` of its latest visit, and the tick that it `ended_at`. `all_calibrated` says whether that was `calibrated` for every listed head. A visit makes three tries before it ends in `no_answer` or `asymmetric`, and that head then gets one try until it's better. Your own `calibrate` takes turns with the visits. `Source.outcome` is only ever yours, and only visits change records.

A *tally* covers the source's ticks from `start` up to `end`, which is left out. It starts in the first visit that the head answered, before that gave it a pad, and ends in the latest. It has how many triggers were `due` by their promised ticks, and the head's `fired`, `rejected_triggers`, `dropped_packets` and `lost_calibrations`.

You can replace the list at any time. Heads that stay keep their records, and one that's left out is forgotten and keeps its pad. To rehearse other mishaps, the simulation has `flip_bits`, `restart_head` and `resize_fiber`, which changes a length without putting out the light.

### Drive the devices yourself
Each device turns slices of symbols into other slices, of one tick or thousands, and calibrating and watching both happen in `transmit` and `listen`. A symbol is a byte, with bit 8 set for a control code, as an 8b/10b transceiver presents it. A `Repeater` goes between the two with `send_down`, `merge` and `send_up`.

```stet
import laser/triglink { Head, Source, idle }

fn main() {
  var source = Source(100, reach: 10), head = Head(1), down = [idle; 64], up = [idle; 64]
  source.calibrate(1)
  for block in 0..5 {
    if block == 3 and source.outcome() is some(:calibrated(_)) { _ = source.trigger(7) }
    source.transmit(edit down)
    head.run(down, edit up, (tick, event) => Console.print("{tick} {event}"))
    source.listen(up)
  }
}
// 143 padded by 81
// 292 fired 7
```

### Cancel what hasn't gone out
`cancel` throws away your packets whose last symbol hasn't left, and returns how many that was. They're always the latest that `send` accepted, so you know which to send again. You can call it on any tick, and it costs no trigger, calibration or visit.

```stet
import laser/triglink { Head, Source }
import laser/triglink/simulation { Network }

fn main() {
  var network = Network(Source(250, buffer_size: 4_000_000))
  _ = network.add_head(Head(1, buffer_size: 4_000_000), 6)
  network.source.send(1, List.filled(4_000_000, u8(0)))
  network.run(1000)

  Console.print("{network.source.cancel()}")  // 1
  network.source.send(1, "next job")
  network.run(30)
  activity = network.take_activity(1)
  Console.print("{activity.dropped_packets} {activity.packets[0].utf8_lossy()}")  // 1 next job
}
```

A packet that has begun to leave stops where it is. Its head reports it as dropped, once, if its whole address had left. The next packet can be as large as the buffer. If you send it at once, it waits only for accepted triggers, a new source's darkness and up to 16 symbols of the source's own message.

### Check that a part got all its pulses
Keep a log of the head's visits, and compare the tallies on each side of the part. Only `whole` is a pass, and a head that has stopped answering stays at `not_yet`. Start a new log with each new source.

```stet
import laser/triglink { Address, Head, Outcome, Source, Tally }
import laser/triglink/simulation { Network }

type Verdict = whole | pulse_lost | cant_tell | not_yet

data Entry { outcome: Outcome, tally: Tally }

// Adds what the head's latest visit found, if that's new. Call this after each `listen` or `run`.
fn note_visit(edit log: List<Entry>, source: Source, head: Address) {
  if source.record(head) is some(record) and record.visit is some(visit) {
    entry = Entry { outcome: visit.outcome, tally: record.tally else return }
    if log.last() != entry { log.push(entry) }
  }
}

// `first` and `last` are the ticks that `trigger` returned for the part's first and last pulses.
fn check_part(log: [Entry], first: Int, last: Int) -> Verdict {
  after = log.find_where(entry => entry.tally.end > last) else return :not_yet
  before = log.find_last_where(entry => entry.tally.end <= first) else return :cant_tell
  (was, now) = (log[before].tally, log[after].tally)

  // A head with a stale pad fires early or late, and its count can then hide a lost pulse. So the
  // visit before these has to have found the same path too, unless there was none.
  if before == 0 and was.end != was.start { return :cant_tell }
  is_steady = log[max(before - 1, 0)..after + 1].all(entry => {
    entry.outcome == log[after].outcome and entry.tally.start == now.start
  })

  if not is_steady or log[after].outcome is not :calibrated(_) { return :cant_tell }
  if now.fired - was.fired == now.due - was.due { :whole } else { :pulse_lost }
}

fn main() {
  var network = Network(Source(250, reach: 300)), log = List<Entry>()
  fiber = network.add_head(Head(1), 120)
  network.source.watch([1], rest: 5000)
  cut_part(edit network, edit log)  // cant_tell, since the head has no tally yet
  cut_part(edit network, edit log)  // whole
  network.flip_bits(fiber, network.source.now + 121, 1)
  cut_part(edit network, edit log)  // pulse_lost
  network.resize_fiber(fiber, 115)
  cut_part(edit network, edit log)  // cant_tell, since the path has drifted
}

// Offers 100 pulses, and prints the verdict once there is one.
fn cut_part(edit network: Network, edit log: List<Entry>) {
  var promised = List<Int>()
  while promised.size < 100 or check_part(log, promised[0], promised[99]) is :not_yet {
    if promised.size < 100 { promised.push(network.source.trigger(7)) }
    network.run(20)
    note_visit(edit log, network.source, 1)
  }

  Console.print("{check_part(log, promised[0], promised[99])}")
}
```

The verdict is `cant_tell` unless the head was `calibrated` with one path from two visits before the part until one after it. One visit before is enough if that was the head's first. So you can drop all but the last two entries before a part. There are four things that the check can't see:
- It can't see which pulse was lost. `pulse_lost` is about all that were due between the two tallies, so it may be a neighboring part's. A head's restart can give it too, by losing counts.
- It can't see a path that changes, and changes back between two entries. Pulses are then mistimed, and one that's early can hide one that's lost. So can drift before the head's first visit, if it already had a pad.
- It can't see whether a pulse was on time, if the path isn't equal both ways.
- It can't see a pulse that makes up for a lost one, from two wrong symbols, or in the counts of a spare head that wasn't freshly started.

## What the answers mean
### Outcomes
Each calibration and each visit ends in one of these.

| Outcome | What it means | What to do |
|-|-|-|
| `calibrated` | The head has the pad that's given, and fires on time. | Carry on. |
| `too_far` | The path is longer than the delay less 19. The head has no pad, and doesn't fire. | Shorten the path, or use a source whose delay is at least 19 more than it. |
| `too_near` | The pad that's needed is more than the head's `max_pad`. The head has no pad, and doesn't fire. | Use a head with that much `max_pad`, a longer path or a shorter delay. |
| `asymmetric` | The round trip is an odd number of ticks. The head has no pad, and doesn't fire. | Make the path equal both ways, and calibrate again. |
| `no_answer` | The head is absent, cut off or beyond the `reach`, a message was lost, or the two round trips that were measured differ. | Calibrate again. If it lasts, check the fiber, the address and the reach, and look for a noisy branch. |

**After `no_answer`, a head may still fire,** so don't take it for one that has stopped. If only its confirmation was lost, it has taken its new pad or given up its old one, as it was told. Otherwise the calibration has changed nothing. A head that has a pad goes on firing, and is out by as much as its path has drifted. One that has none, as after darkness or a restart, doesn't fire.

### Events
`Head.run` reports these, each with the head's own tick. In the simulation, `take_activity` has the firings, the packets, and the counts of what was rejected and dropped.

| Event | What it means | What to do |
|-|-|-|
| `fired` | The trigger with this code is due. | Fire the pulse. |
| `packet` | A packet has arrived intact. | Copy the payload if you keep it, since it's borrowed. |
| `calibrated` | The head has taken a new pad. Triggers that are on their way move to it, so it's safe to calibrate while they flow. | Carry on. |
| `calibration_lost` | The light went out, which also drops the triggers that the head held, or the source took its pad away. | Calibrate it again, or let a visit do so. It doesn't fire until then. |
| `triggers_missed` | A shorter pad has moved so many intact triggers to ticks that are past. | Count those pulses as lost. |
| `trigger_rejected` | A trigger failed its check, and won't fire. It's a sign of damage, and not an exact count. | Look at the fiber. The tally shows whether a pulse was lost. |
| `packet_dropped` | A packet was `damaged` or cancelled midway, or it's `larger_than_buffer`. | Send it again, since the link never does, or give the head a larger `buffer_size`. |

### Refusals
A call that's refused changes nothing.

| Refusal | What it means | What to do |
|-|-|-|
| `TooDense`, from `trigger` | The trigger would wait more than 15 ticks for the fiber, so it will never fire. | Offer another at `retry_at` or later. |
| `full`, from `send` | The source's buffer has no room for now. | Transmit more, or cancel, and send it again. |
| `larger_than_buffer`, from `send` | The packet could never fit. | Split it, or give the source a larger `buffer_size`. |
| `Busy`, from `calibrate` | Your last calibration hasn't ended. A visit never causes this. | Wait until `outcome` has an answer. |
| `RepeatedAddress`, from `watch` | The list has this address twice. | List each head once. |
| `AddressTaken`, from `add_head` | The simulation already has a head with this address. | Choose another address. |

## Limits
### Settings and rates
- The `delay` has to be at least 19 more than the longest path, and is at most 65,535.
- The source's `reach` is the longest path that it can calibrate, and should cover every head on the tree. It's 65,535 unless you give less.
- A head's `max_pad` is also 65,535 unless you give less, and costs four bytes for each tick. A pad is a delay line of raw symbols, and not a queue of triggers.
- The `buffer_size` of a source or a head is 65,536 bytes unless you give another. Calibrations and visits take none of the source's.
- The link takes a burst of four triggers, and one every five ticks after that.
- Triggers always go first, so one every five ticks holds up all packets, calibrations and visits for as long as it lasts.
- The source's own messages queue with your packets, and each takes 16 ticks. Your packets only go from the source to the heads.
- `cancel` reads through what's waiting, which takes under half a millisecond for each megabyte. The source can't transmit or accept a trigger meanwhile.

### What the installer and the driver have to do
- Give every head its own address. Two heads with one address can be reported as `calibrated`, and the farther one then fires late.
- Make each path take as long in both directions, counting the driver's own buffers. Calibration only notices a difference that's an odd number of ticks. Any other puts the head out by half of it, and shifts the span of its tally's counts by as much.
- Give every device the symbol of every tick. Pass `dark` for a tick with no light, since that's how a head learns that its fiber or its source may have changed.
- Have each `listen` take all of the ticks that were transmitted since the last, so don't transmit ahead of what you listen to. A slice of the wrong size is a panic.
- Watch the heads, or calibrate them from time to time. Paths and pads are whole ticks. A head whose path drifts is out by that much until it's calibrated again, and a path that drifts during your own calibration needs another.
- Start a spare head afresh before it takes another's place, or its earlier counts may be added to the tally, and hide lost pulses.

### How stale a record can be
A record only changes when a visit ends, so a head that has gone dark reads as `calibrated` until its next visit has failed. Check `ended_at` too, since dense triggers can hold visits up.

A new list starts at its first head once any visit under way has ended. So don't give one more often than a round takes, even if it's unchanged. The later heads are then never visited, and a dead one goes on reading as `calibrated`.

On a quiet fiber, with `listen` called on every tick, a visit that goes well takes `6 * path + 127` ticks, and a try at an absent head takes `2 * reach + 32`. A head is visited again after the rest and a visit to each of the others.

At worst, a record shows a change after `rest + 12 * (heads + 1) * exchange` ticks. An exchange of a message and its answer takes up to `2 * reach + 64` ticks, plus its wait behind packets and triggers, plus the time to the next `listen`, which is up to 2,048 ticks in the simulation.

### Heads beyond the reach, and noisy branches
A head beyond the reach ends in `no_answer`. Its answer comes late, and can garble another head's, so the source then repeats its message without using up a try. It does that at most once for each earlier message that it gave up on, and keeps count of up to `late = 65,535 / (reach + 16) + 1` of those. So with such a head or a noisy branch, the bound on staleness is `rest + (16 * (heads + 1) + 2 * late) * exchange`.

That makes up for every late answer of one head that's up to 65,535 ticks away, if the collision reaches `listen` as `garbled`, as it does through `merge`. The late answers of a farther head, of several heads or to an earlier source can still cost a try or a calibration.

A noisy branch can use up the repeats, and keep other heads uncalibrated for as long as it lasts. Their records only say `no_answer`. Packets still arrive, and a head that has its pad goes on firing.

### When a head restarts
A head that restarts loses its pad and the triggers that it was holding, even if it's calibrated again before they're due. No event reports that, and it isn't counted as a lost calibration. Its tally goes on, and lacks what the head had counted since `end`. Otherwise a tally is exact on a steady path that's equal both ways. A lost answer costs no count, and counts have 63 bits.

### When the source restarts
A new `Source` can take over at any tick, with any delay, while the heads stay on. In the simulation, assign it to `network.source`. Every source starts this way, even the first:
- It transmits `dark` for its first 15 ticks, which the fiber has to carry like any other symbol. Its triggers and packets wait behind those, so a second trigger on tick 0 is `TooDense`.
- When the darkness reaches a calibrated head, that reports `calibration_lost` once, and fires nothing until the new source has calibrated it.
- A trigger of the old source's fires on its promised tick or not at all, so a far head may fire one that a near head drops. A packet that was half sent is never delivered.
- It has no list, records or tallies, so give it the list again.
- It holds calibrations and visits back for its first `2 * reach` ticks, until the answers to earlier sources are out of the way. By default that's 131,070 ticks, or about 1 ms. Triggers and packets don't wait for it.

An old answer from beyond the new reach can come back after that hold. It may end a calibration in `no_answer`, or be taken for the new source's echo. If the second round trip happens to agree, the far head is given too long a pad and fires late, even if the outcome is `no_answer`.

### What damage can get past the checks
- Two wrong symbols within five ticks can fire a trigger that was never sent. If they're a trigger's start and end, four ticks apart, the three bytes of packet between them fire if they happen to pass the check. One in 4,096 does, such as 131, 3, 131.
- If two or three of a real trigger's bytes are replaced at random, it passes about one time in 4,096, with another code or wait.
- One wrong symbol can cost a calibration or a visit's try, but not a pad, unless it's `dark` or a payload was built for it. Two can give a wrong pad, if they shorten both of the round trips alike.
- A damaged packet passes its CRC about one time in 2^32.
- Don't send bytes that an attacker chose. If a payload quotes a whole packet or calibration message, two wrong symbols can give that a start and an end, and it's then read as a real one. One is enough if the payload was built around the CRC, and that can cut a packet short or give a head a wrong pad.
- If a packet is cancelled with only its end still to leave, one wrong symbol can supply that, and the head then gets the packet whole. That can be the next symbol after any triggers, so it may come well after the cancel.

## What's proved
The proofs are about calls that return. These hold after any calls in any order, for a head that stays on at the end of an undamaged path of fixed length, even if a new source takes over:
- Once a source's first symbol has reached the head, the head has no pad from before that. While it then has the right pad, it fires that source's triggers on the ticks that `trigger` returned, and nothing else. One that already had its turn under too short a pad doesn't fire again.
- The head gets just the packets that were sent to it, weren't cancelled and fit its buffer, unchanged and in order. Of a replaced source's, it gets those that had left whole.

These hold whatever symbols arrive:
- A head only fires between `calibrated` and `calibration_lost`, and darkness always ends its calibration and drops its triggers. It only fires a trigger that passed the check, and only reports a packet that passed its CRC. Its counts are those of the events that it reported.
- A trigger with up to seven flipped bits, or any one wrong symbol, fails its check. Wrong symbols that are five or more ticks apart can't invent a trigger or alter one.
- A trigger is refused exactly when it would wait more than 15 ticks, and `retry_at` is exact. No trigger queue holds more than four.
- `cancel` takes back just your packets whose last symbol hasn't left, and frees all of your room. It changes no trigger, outcome or record.
- Calibrating and watching leave the waiting triggers and packets as they were. The source's own message always has room, and no call puts more packets ahead of it.
- A source is dark for just its first 15 ticks. It queues no message before tick `2 * reach`, and acts on no answer that ends before tick `2 * reach + 31`.
- `calibrate` is `Busy` exactly when your last one hasn't ended, and no visit changes your outcome. A list is refused exactly when it repeats an address, and the heads that stay keep their records.
- A tally's `due` is the number of triggers that were promised for its span. Once there's a tally, losing an answer doesn't change what the next adds up to, unless the head restarts in between.
- A repeater delays every symbol by just its latency.
- Offering, sending, cancelling, calibrating, transmitting, listening, reading records, and running a repeater or a head allocate no memory.

## What's only tested
**That calibration gives a head the right pad is only tested,** and so is that a calibration or a visit ever ends. The sum that turns a round trip into a pad is proved. These are only tested too:
- On a steady path, one wrong symbol gives no head a wrong pad, and takes no right one away. One head beyond the reach costs another no visit and no calibration.
- Visits have the order, tries and times that are given above, even through cancels, and leave a right pad alone.
- A tally has its head's true counts, and the check of a part's pulses agrees with what was fired, through damage, darkness, restarts and drift in one direction.
- A new source's hold outlasts the old answers from within its reach, and an old source's triggers fire on time or not at all.
- Rejected and missed triggers and dropped packets are reported as described, and events of different ticks come in order.
- Random noise doesn't alter or invent packets, and neither it nor dense triggers make a device panic.
- The simulation agrees with a model, on random trees and traffic.

## Speed
The benchmark times 125 million ticks, which is one second of the link, on one core. To run it:

    stet build bench/main.stet -o tmp/bench && tmp/bench

These are the best of five runs on a shared 2 GHz Intel Xeon, where the slowest took up to twice as long.

| Load | Ticks a call | Time |
|-|-:|-:|
| A source and a head, with 1500-byte packets and triggers at 100 kHz | 1,250 | 0.09 s |
| The same, with 64 KiB packets | 1,250 | 0.06 s |
| The same, with 64-byte packets and triggers at 1 MHz | 125 | 0.36 s |
| The same, with nothing but triggers, at 25 MHz | 5 | 2.1 s |
| The first, a tick at a time | 1 | 5.3 s |
| The first, through a simulated tree of 8 repeaters and 64 heads | 1,250 | 5.0 s |

With nothing cached, `stet prove --thorough` takes about five minutes on four of those cores.

## Work on it
The devices and their formats are in link/, each beside its own tests, and source.stet and head.stet are the places to start. link/proofs/ and proved.stet are only for proofs. Whole links are tested in tests/, where each file begins with what belongs in it. NOTES.md has the rules that a change has to keep.
