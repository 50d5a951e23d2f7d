# Reviews

## 2027-01-08, at ab1a04f
Tried from a program that imports the package, both simulated and by hand:
- One wrong symbol in and around a calibration's or a visit's messages, with triggers or a cancel on each of their ticks (202,015 runs). Only bug 1 came of it, and visits were never fooled.
- Cancels that repeat while heads are watched, and cancels of up to 400 MB.
- The edges of delay, path, reach and `max_pad`, a head's restart, a lost first reading, and a head out of reach.
- Two million random calls with noise both ways. Nothing panicked.

### Bugs
**1. One wrong symbol can leave a head `calibrated` with a wrong pad, so that it fires every later trigger late.**

```stet
var network = Network(Source(250, reach: 300))
fiber = network.add_head(Head(2), 120)
network.run(10_000)
network.source.calibrate(2)
network.run(15)
_ = network.source.trigger(1)
_ = network.source.trigger(1)
network.flip_bits(fiber, 10_135, 0x0a1)  // The first trigger's start arrives as a packet's end.
network.run(9_985)
_ = network.source.trigger(7)            // This returns 20,250.
network.run(1000)
```

- Right: the outcome is `calibrated` with path 120, or `no_answer`, and code 7 fires on tick 20,250 or not at all. SPEC.md has all calibrated heads fire on one tick, and so does rule 1 of NOTES.md. README.md calls calibrating safe while triggers flow, and its section on damage only lets one wrong symbol give a wrong pad through a payload that was built for it. There's no payload here.
- Seen: the outcome is `calibrated(Branch { path: 115, pad: 116 })`, and code 7 fires on 20,255. Without the flip, they're path 120 and 20,250.
- With four triggers, it's 10 ticks late. With one or three, the outcome is `asymmetric` on this equal path, and a head that had the right pad loses it.
- A cancel makes it larger. In place of the two triggers, cancel and send 100 zero bytes to another head, and flip `0x006` on the same tick. The outcome is `calibrated(Branch { path: 58, pad: 173 })`, and the head fires 62 ticks late.

**2. Repeated cancels stop all visits, so a head that's cut off reads as calibrated for as long as they go on.**

Take `Source(250, reach: 300)`, with head 1 on 6 ticks of fiber and head 2 on 120, both calibrated. At tick 10,000, call `watch([1, 2], 1000)`. At tick 60,000, cut head 2's fiber. Then do this 1,000 times: cancel, send ten packets of 1,500 bytes to head 1, and run 10,000 ticks.

- Right: head 2's record turns to `no_answer`, as it does without the cancels. README.md says that a visit goes on through a cancel, and names only triggers as able to hold visits up without end. The owner has settled that a visit doesn't give way to packets.
- Seen: at tick 10,060,000, head 1 has had 6,000 packets, `all_calibrated()` is true, and head 2's record is `calibrated`, with `ended_at` 50,960.
- It also happens when nothing is ever cancelled. Do this 80,000 times instead: cancel, send 110 bytes to head 1, and run 125 ticks. Every cancel returns 0 and every packet arrives, but no visit ends. If head 2 isn't cut off, it reports 79,999 dropped packets, though none was sent to it. Without the cancels it reports none.
- The ticket has the next packet leave first, so mending this may need the owner's answer to the second open question in NOTES.md. That question tells of one resent message and one extra drop, and not of this.

**3. A head can report a missed trigger when none was ever sent.**

Drive `Source(150, reach: 50)` and `Head(1)` by hand, a tick at a time, with a path of 5 ticks each way. Calibrate at tick 0. At tick 500, make the path 15 each way, by adding idle symbols. Give the head `0x15c`, a trigger's start, in place of the idle symbol of tick 968. Calibrate at tick 1,000. Offer no trigger.

- Right: `trigger_rejected`, or nothing. README.md has `triggers_missed` report triggers that a shorter pad moved into the past, so a caller would take it for a lost pulse.
- Seen: on tick 1,092, `calibrated(116)` and then `triggers_missed(1)`, with no `trigger_rejected`.

### For the owner to decide
- **A head that's out of reach can keep a healthy one from ever being calibrated.** Take reach 300 and the list 1, 2, with a rest of 1,000. Head 1 is on 440 ticks of fiber. Head 2 is on 120, and is cut off for the first 12,800 ticks. Run 64 ticks at a time. Head 2 still isn't calibrated 192,000 ticks after its fiber is back. That was so for 61 of head 1's lengths from 301 to 899. README.md asks for a reach that covers every head, but only warns of what happens at a restart.
- **A cancelled packet can be completed by damage later than README.md says.** Send "abc", cancel 11 ticks later, and offer four triggers. If the first idle symbol after them is turned into an end, 20 ticks after the cancel, the packet is delivered. README.md and NOTES.md name only the very next symbol.
- **A cancel takes longer than a real link may be able to spare.** It took 0.9 ms for 4 MB and 121 ms for 400 MB, as README.md allows. But at 125 million symbols a second, 0.9 ms is about 110,000 ticks in which that source can't transmit or accept a trigger.
- **A head that restarts loses the triggers in its pad, even if it's calibrated again before they're due.** With delay 5,000, one that was due on tick 5,768 never fired at a head that restarted after it arrived, and was calibrated by tick 996. Rule 1 of NOTES.md makes no exception for that, and no event reports it.
