# triglink
A fiber link layer that slips triggers between the bytes of ordinary packets, and fires them at every head after the same fixed delay. It measures each head's path through a tree of repeaters, and pads the shorter branches.

Time is counted in ticks, and a fiber carries one symbol a tick. At 125 million symbols a second, a tick is 8 ns, or about 1.6 m of fiber. Ticks are whole, and so are paths and pads. If a path drifts, its head is out by that much until it's calibrated again.

## Start with the simulation
Add the package with `stet add DIR laser/triglink`, where DIR is this folder.

```stet
import laser/triglink { Head, Repeater, Source }
import laser/triglink/simulation { Network }

fn main() {
  var network = Network(Source(250))           // Triggers fire 250 ticks after they're accepted.
  hall = network.add_repeater(Repeater(4), 90) // It takes 4 ticks, behind 90 ticks of fiber.
  _ = network.add_head(Head(1), 6)
  _ = network.add_head(Head(2), 120, hall)
  Console.print("{network.calibrate(1)}")      // calibrated(Branch { path: 6, pad: 225 })
  Console.print("{network.calibrate(2)}")      // calibrated(Branch { path: 214, pad: 17 })

  network.source.send(2, "lens clean")
  network.run(8)
  tick = network.source.trigger(7)             // This cuts into the packet, or fails with TooDense.
  network.run(300)

  (near, far) = (network.take_activity(1), network.take_activity(2))
  Console.print("{near.fired[0].tick == tick} {far.fired[0].tick == tick}")  // true true
  Console.print(far.packets[0].utf8_lossy())   // lens clean
}
```

demo/main.stet goes on to refused triggers, flipped bits and a replaced fiber. Build it with `stet build demo/main.stet -o tmp/demo`.

## Drive the devices yourself
The devices use no ports or clocks. Each turns slices of symbols into other slices, of one tick or thousands. A symbol is a byte, with bit 8 set for a control code, as an 8b/10b transceiver presents it.

```stet
import laser/triglink { Head, Source, idle }

fn main() {
  var source = Source(100, reach: 10), head = Head(1), down = [idle; 64], up = [idle; 64]
  source.calibrate(1)
  for block in 0..5 {
    if block == 3 and source.outcome() is some(:calibrated(_)) { _ = source.trigger(7) }
    source.transmit(edit down)
    head.run(down, edit up, (tick, event) => Console.print("{tick} {event}"))
    source.listen(up)
  }
}
// 143 padded by 81
// 292 fired 7
```

A `Repeater` goes between them, with `send_down`, `merge` and `send_up`. On real fibers, the timing depends on you in five ways:
- Give every head its own address, and every device the symbol of every tick. Two heads with one address can be reported as `calibrated`, and the farther one then fires late.
- Make each path take as long in both directions. Calibration only notices a difference that's an odd number of ticks, and any other puts the head out by half of it.
- Have each `listen` take the ticks that were transmitted since the last, all of them, or it panics. So a driver can't transmit ahead of what it listens to. Its own buffers are part of the path, and have to be as long in both directions too.
- Pass `dark` for a tick with no light. That's how a head learns that its fiber or its source may have changed, and it then holds its fire until it's calibrated again.
- Have the source watch its heads, as below. Or call `calibrate` again after `no_answer`, and from time to time to follow drift or find a head that went dark. It measures the round trip twice, and ends in `no_answer` if the two differ, which leaves the head's pad alone. A path that drifts during it needs another. It's safe while triggers are flowing, since those on their way move to the new pad. If a shorter pad moves any to a tick that's already past, the head reports `triggers_missed`.

## Watch the heads
Give the source a list of heads, and it visits them in order, rests, and begins again. A visit calibrates the head and brings its tally up to date. That all happens in `transmit` and `listen`, so it's the same if you drive the devices yourself.

```stet
import laser/triglink { Head, Source }
import laser/triglink/simulation { Network }

fn main() {
  var network = Network(Source(250, reach: 300))
  _ = network.add_head(Head(1), 6)
  fiber = network.add_head(Head(2), 120)
  network.source.watch([1, 2], rest: 1000)
  network.run(50_000)

  pulse(edit network)  // true calibrated(Branch { path: 120, pad: 111 }): fired 1 of 1, lost 0
  network.cut_fiber(fiber)
  pulse(edit network)  // false no_answer: fired 1 of 1, lost 0
  network.replace_fiber(fiber, 100)
  network.run(50_000)
  pulse(edit network)  // true calibrated(Branch { path: 100, pad: 131 }): fired 2 of 3, lost 1
}

// Offers a trigger, and later prints whether all is well, and head 2's record.
fn pulse(edit network: Network) {
  _ = network.source.trigger(7)
  network.run(50_000)
  record = network.source.record(2) else return
  if record.visit is some(visit) and record.tally is some(tally) {
    counts = "fired {tally.fired} of {tally.due}, lost {tally.lost_calibrations}"
    Console.print("{network.source.all_calibrated()} {visit.outcome}: {counts}")
  }
}
```

- **The list** can be replaced at any time. One that repeats an address fails with `RepeatedAddress`, and changes nothing. Heads that stay keep their records, and one that's left out is forgotten and keeps its pad. A new list starts at its first head once any visit under way has ended, so don't give one more often than a round takes, even if it's unchanged. The later heads are then never visited, and a dead one goes on reading as `calibrated`.
- **A visit** makes three tries before it ends in `no_answer`, or ends as `asymmetric` and takes the pad away. After either, that head gets one try until it's better.
- **A head beyond the reach** ends in `no_answer`. Its answer comes late, and can garble another head's, so the source then asks that head again. This doesn't use up a try, and it's the same for your own `calibrate`.
- **Your own `calibrate`** takes turns with the visits, and is never `Busy` because of one. `outcome` is only ever yours, and only visits change records. Calibrations and visits take none of your room for packets.
- **A record** has the `outcome` of the head's latest visit, and the tick that it `ended_at`. `all_calibrated` says whether every listed head's was `calibrated`.
- **A tally** covers the source's ticks from `start` up to `end`, which is left out. It starts in the first visit that the head answered, before that gave it a pad, and ends in the latest. It has how many triggers were `due` by their promised ticks, and the head's `fired`, `rejected_triggers`, `dropped_packets` and `lost_calibrations`.

A tally is exact on a steady path that's equal both ways. On an unequal one, the head's counts are for a span that's shifted by half of the difference. A lost answer costs no count, and counts have 63 bits. If a head restarts, its tally goes on, and lacks what the head had counted since `end`. It also loses the triggers that it was holding, even if it's calibrated again before they're due, and no event reports that. A head that takes another's place has to be freshly started, or its earlier counts may be added, and hide lost pulses.

To rehearse all this, the simulation also has `restart_head`, and `resize_fiber`, which makes a fiber longer or shorter without darkness.

### How stale a record can be
A record only changes when a visit ends, so a head that has gone dark reads as `calibrated` until its next visit has failed.

On a quiet fiber, with `listen` called on every tick, a visit that goes well takes `6 * path + 127` ticks, and a try at an absent head takes `2 * reach + 32`. A head is visited again after the rest and a visit to each of the others.

At worst, a record shows a change after `rest + 12 * (heads + 1) * exchange` ticks, since a visit is up to nine exchanges, and a calibration of your own before it is three. An exchange takes up to `2 * reach + 64` ticks, plus its wait behind packets and triggers, plus the time to the next `listen`, which is up to 2,048 ticks in the simulation. A trigger every five ticks holds up visits for as long as it lasts, so check `ended_at` too.

Garbled answers add exchanges. The source repeats a message at most once for each earlier one that it gave up on, and keeps count of up to `late = 65,535 / (reach + 16) + 1` of those. So with a head beyond the reach or a noisy branch, the bound is `rest + (16 * (heads + 1) + 2 * late) * exchange`.

That makes up for every late answer of one head that's up to 65,535 ticks away, if the collision reaches `listen` as `garbled`, as it does through `merge`. The late answers of a farther head, of several heads or to an earlier source can still cost a try or a calibration. A noisy branch can use up the repeats, and keep other heads uncalibrated for as long as it lasts. Their records only say `no_answer`, and a head that has its pad goes on firing.

### Check that a part got all its pulses
Keep a log of the head's visits, and compare the tallies on each side of the part. Only `whole` is a pass, and a head that has stopped answering stays at `not_yet`. Start a new log with each new source.

```stet
import laser/triglink { Address, Head, Outcome, Source, Tally }
import laser/triglink/simulation { Network }

type Verdict = whole | pulse_lost | cant_tell | not_yet

data Entry { outcome: Outcome, tally: Tally }

// Adds what the head's latest visit found, if that's new. Call this after each `listen` or `run`.
fn note_visit(edit log: List<Entry>, source: Source, head: Address) {
  if source.record(head) is some(record) and record.visit is some(visit) {
    entry = Entry { outcome: visit.outcome, tally: record.tally else return }
    if log.last() != entry { log.push(entry) }
  }
}

// `first` and `last` are the ticks that `trigger` returned for the part's first and last pulses.
fn check_part(log: [Entry], first: Int, last: Int) -> Verdict {
  after = log.find_where(entry => entry.tally.end > last) else return :not_yet
  before = log.find_last_where(entry => entry.tally.end <= first) else return :cant_tell
  (was, now) = (log[before].tally, log[after].tally)

  // A head with a stale pad fires early or late, and its count can then hide a lost pulse. So the
  // visit before these has to have found the same path too, unless there was none.
  if before == 0 and was.end != was.start { return :cant_tell }
  is_steady = log[max(before - 1, 0)..after + 1].all(entry => {
    entry.outcome == log[after].outcome and entry.tally.start == now.start
  })

  if not is_steady or log[after].outcome is not :calibrated(_) { return :cant_tell }
  if now.fired - was.fired == now.due - was.due { :whole } else { :pulse_lost }
}

fn main() {
  var network = Network(Source(250, reach: 300)), log = List<Entry>()
  fiber = network.add_head(Head(1), 120)
  network.source.watch([1], rest: 5000)
  cut_part(edit network, edit log)  // cant_tell, since the head has no tally yet
  cut_part(edit network, edit log)  // whole
  network.flip_bits(fiber, network.source.now + 121, 1)
  cut_part(edit network, edit log)  // pulse_lost
  network.resize_fiber(fiber, 115)
  cut_part(edit network, edit log)  // cant_tell, since the path has drifted
}

// Offers 100 pulses, and prints the verdict once there is one.
fn cut_part(edit network: Network, edit log: List<Entry>) {
  var promised = List<Int>()
  while promised.size < 100 or check_part(log, promised[0], promised[99]) is :not_yet {
    if promised.size < 100 { promised.push(network.source.trigger(7)) }
    network.run(20)
    note_visit(edit log, network.source, 1)
  }

  Console.print("{check_part(log, promised[0], promised[99])}")
}
```

The verdict is `cant_tell` unless the head was `calibrated` with one path from two visits before the part until one after it. One visit before is enough if that was the head's first. So you can drop all but the last two entries before a part. This is what the check can't see:
- **Which pulse was lost.** `pulse_lost` is about all that were due between the two tallies, so it may be a neighboring part's. A head's restart can give it too, by losing counts.
- **A path that changes, and changes back between two entries.** Pulses are then mistimed, and one that's early can hide one that's lost. So can drift before the head's first visit, if it already had a pad.
- **Whether a pulse was on time,** if the path isn't equal both ways.
- **A pulse that makes up for a lost one,** from two wrong symbols, or in the counts of a spare head that wasn't freshly started.

## Cancel what hasn't gone out
`cancel` throws away the packets that are waiting, and returns how many of yours that was. They're always the latest that `send` accepted, so you know which to send again. You can call it on any tick, it never fails, and the heads keep their calibration.

```stet
import laser/triglink { Head, Source }
import laser/triglink/simulation { Network }

fn main() {
  var network = Network(Source(250, buffer_size: 4_000_000))
  _ = network.add_head(Head(1, buffer_size: 4_000_000), 6)
  network.source.send(1, List.filled(4_000_000, u8(0)))
  network.run(1000)

  Console.print("{network.source.cancel()}")  // 1
  network.source.send(1, "next job")
  network.run(30)
  activity = network.take_activity(1)
  Console.print("{activity.dropped_packets} {activity.packets[0].utf8_lossy()}")  // 1 next job
}
```

- **A packet whose last symbol has left** isn't cancelled, even if it's still in the fiber.
- **One that has begun to leave** stops where it is, and counts as cancelled. Its head reports it as dropped, once, if its whole address had left, and a tally counts that.
- **The next packet** can be as large as the buffer. If you send it at once, it's the next to leave, behind only the triggers that were accepted, a new source's darkness and up to 16 symbols of the source's own message. Those are never cancelled.
- **A calibration or a visit** is never held up. Its message stays, whether it's waiting or half sent, and later packets go behind it.

With nothing waiting, `cancel` returns 0 and changes nothing. It reads through what's waiting to count the packets, which takes under half a millisecond for each megabyte. The source can't transmit or accept a trigger meanwhile.

## Restart the source
A new `Source` can take over at any tick, with any delay, while the heads stay on. In the simulation, assign it to `network.source`.
- It transmits `dark` for its first 15 ticks, so the fiber has to carry that like any other symbol. Its triggers and packets wait behind those ticks, and a trigger that would wait too long is refused with `TooDense`, as a second one on tick 0 is.
- When the darkness reaches a calibrated head, that reports `calibration_lost` once. It then fires nothing until the new source has calibrated it.
- A trigger of the old source's fires on its promised tick or not at all, so a far head may fire one that a near head drops. A packet that was half sent is never delivered.
- It has no list and no records, so give it the list again. Its tallies start from nothing.
- It holds calibrations and visits back for its first `2 * reach` ticks, until the answers to earlier sources are out of the way. Triggers and packets don't wait for that. `reach` is the longest path that it can calibrate, and is 65,535 unless you give it, as in `Source(250, reach: 300)`. That default holds for 131,070 ticks, or about 1 ms.

A source can't tell whether it's the first, so every one starts this way.

Give it a `reach` that covers every head on the tree. An old answer from farther away can come back after the hold. It may then end a calibration in `no_answer`, or be taken for the new source's echo. If the second round trip happens to agree, the far head is given too long a pad and fires late, even if the outcome is `no_answer`.

## How it works
| On the fiber | Symbols |
|-|-|
| A trigger | start, 3 bytes (8 bits of your code, 4 of wait, 12 of Golay check), end |
| A packet | start, 2 bytes of address, 1 of channel, the payload, 4 of CRC-32C, end |

A trigger never waits for a packet, only for other triggers. One that would wait more than 15 ticks is refused, so the link takes a burst of four, and one every five ticks after that. A head holds each for the rest of those 15 ticks, behind a delay line that makes up for its path:

    delay = wait + 4 + path + pad + (15 - wait)

So choose a delay of at least 19 more than the longest path. The most is 65,535. The queues at the source and in each head hold four triggers. A pad isn't one of them: it's a delay line of raw symbols, like a spool of fiber, and costs four bytes for each tick of the head's `max_pad`.

Triggers always go first, so a steady one every five ticks holds up all packets, calibration and visits until it stops. Your packets only go from the source to the heads, and the way back carries just the answers to calibration and the heads' counts.

The files in link/ begin with their formats, and NOTES.md has the smaller rules.

## What's proved
link/proofs/rig.stet joins the real source to a real head, which stays on, by an undamaged path of any fixed length. These hold after any calls in any order, with a new source taking over at any point, and however the ticks are cut into slices:
- Once a source's first symbol has reached a head, the head has no pad from before that.
- While it then has the right pad for its path, it fires each of that source's triggers on the tick that `trigger` returned, and nothing else. So all such heads fire together. But a trigger that already had its turn under too short a pad is left out, so that none fires twice.
- A head reports the packets that were sent to it, weren't cancelled and fit its buffer, unchanged and in order, and no others, wherever triggers cut in. Of a source that was replaced, those are just the ones that had left it whole.

That calibration gives a head the right pad is only tested.

Of a head, whatever symbols arrive:
- It never fires before it reports `calibrated`, or after `calibration_lost`. A dark tick always ends its calibration, and nothing that came before one fires after it.
- While it's calibrated, it fires a trigger exactly when five symbols in a row have passed the check, after its pad and the rest of the trigger's 15 ticks, unless a dark tick has come since or the trigger had its turn under an earlier pad. Its queue of four can't overflow.
- It reports a packet exactly when one for it, with the triggers taken out, passes its CRC and fits.
- It obeys an order to take a pad exactly when that has the serial number of its last probe, and fits. Decoding the order and noting the probe are only tested.
- Its four counts are just the numbers of those events that it has reported.

Of the source:
- It's dark for its first 15 ticks, and never again.
- It refuses a trigger exactly when that would wait more than 15 ticks, so it holds four at most, and a refusal changes nothing. The next is accepted exactly if it's offered at `retry_at` or later.
- It transmits the waiting triggers first, and then goes on with the packets from just where they stopped. Nothing in a packet passes for a trigger.
- `calibrate`, `watch` and `listen` leave the waiting triggers and packets as they were. They add at most one message behind them, which always has room.
- `cancel` takes back just your packets whose last symbol hasn't left, which are the latest, and returns how many. It frees all of your room for packets, keeps what's left of the source's own message, and changes no trigger, outcome or record.
- While a message of its own is waiting or half sent, no call adds to the packet symbols that have to leave before it's out.
- It holds a calibration's first message, the probe, until tick `2 * reach`, and queues it on just that tick. It acts on no answer that ends before tick `2 * reach + 31`. That this is long enough for the answers to earlier sources from within reach is only tested.
- Half of a measured round trip, its pad and 19 add up to the fixed delay. The measuring, and sending that pad to the head, are only tested.

Of watching:
- A list is refused exactly when it repeats an address, and that changes nothing. Otherwise the heads that stay keep their records, and the others have none.
- `calibrate` is `Busy` exactly when your last one hasn't ended. Your outcome only changes by a calibration of your own, and a record only while a visit is under way, or by a new list.
- A tally's `due` is the number of triggers that were promised for before its `end`, less those for before its `start`.
- Once a head has a tally, losing an answer with its counts costs nothing: the next one adds up to the same tally, if the head hasn't restarted in between. Only the adding up is proved. That a tally has the head's true counts for its span is only tested.

It isn't proved that a calibration or a visit ever ends. Steady triggers can hold them up for as long as they last.

Of the rest:
- A trigger with up to seven flipped bits, or any one wrong symbol, fails its check. Wrong symbols that are five or more ticks apart can't invent a trigger, or change one's code or wait.
- A repeater delays every symbol by just its latency, in each direction.
- Offering, sending, cancelling, calibrating, transmitting, listening, reading records, passing symbols through a repeater and running a head allocate no memory.

The proofs are about calls that return, and take about three minutes. The `ProofOnly` fields are there for them, and aren't in a build.

## What's only tested
- That calibration measures the true path and ends, among other traffic and stray answers, and that a fiber replaced at any tick of one never leaves a head with a wrong pad.
- That on a steady path, one wrong symbol gives no head a wrong pad, and takes no right one away. Each control code and a random byte are tried on every tick of a calibration or a visit, both ways, in random traffic.
- That one head beyond the reach costs another no visit and no calibration, with random lengths, lists and rests.
- The order, tries and times of visits, their turns with your calibrations, and that they take none of your room and leave a right pad alone.
- That a tally has its head's counts for its span, through damage, cuts, drift and restarts. Random runs are compared with a log of the heads' events.
- The check of a part's pulses. Its verdicts are compared with what the head fired, through damage, darkness, restarts and drift in one direction.
- That calibrations and visits end as they should through cancels, within the bound on staleness, and that a head reports a packet that was cancelled midway as dropped just once. Random cancels are compared with a model.
- That the source has room to note the tick of every trigger that's on its way.
- The simulation: its tree, its damage, and the merging of branches. Random trees and traffic are compared with a model, while calibrations run.
- That an old source's triggers fire on time or not at all while a new one's darkness is on its way, and that calibration is right after restarts at random ticks.
- That rejected and missed triggers and dropped packets are reported, that damage is never reported as a missed trigger, and that events of different ticks come in order.
- That random noise doesn't alter or invent packets, and that no stream of symbols makes a device panic.

Slices of the wrong sizes are caught at run time, by a panic.

## What damage can get past the checks
Two wrong symbols within five ticks can make a head fire a trigger that was never sent, so don't let this link be a laser's only interlock.
- If they're a trigger's start and end, four ticks apart, the three bytes of packet between them fire if they happen to pass the check. One in 4,096 does, such as 131, 3, 131.
- If two or three of a real trigger's bytes are replaced at random, it passes about one time in 4,096, with another code or wait.

One wrong symbol can cost a calibration or a visit's try, but not a pad, unless it's `dark` or a payload was built for it. Two can give a wrong pad, if they shorten both of the round trips alike.

A damaged packet passes its CRC about one time in 2^32. If a payload quotes a whole packet or calibration message, two wrong symbols can also give that a start and an end, and it's then read as a real one. One is enough if the payload was built around the CRC on purpose, and that can cut a packet short or give a head a wrong pad. So don't send bytes that an attacker chose.

If a packet is cancelled with only its end still to leave, one wrong symbol can supply that, and the head then gets the packet whole. That can be the next symbol, or the next after any triggers, so it may come well after the cancel.

## Speed
bench/main.stet times 125 million ticks, which is one second of the link, on one core of an AMD EPYC.

| Load | Ticks a call | Time |
|-|-:|-:|
| A source and a head, with 1500-byte packets and triggers at 100 kHz | 1,250 | 0.05 s |
| The same, with 64-byte packets and triggers at 1 MHz | 125 | 0.18 s |
| The same, with nothing but triggers, at 25 MHz | 5 | 1.0 s |
| The first, a tick at a time | 1 | 2.6 s |
| The first, through a simulated tree of 8 repeaters and 64 heads | 1,250 | 2.4 s |
