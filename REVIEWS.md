# Reviews

## 2027-01-08, at ab1a04f
Tried from a program that imports the package, both simulated and by hand:
- One wrong symbol in and around a calibration's or a visit's messages, with triggers or a cancel on each of their ticks (202,015 runs). Only bug 1 came of it, and visits were never fooled.
- Cancels that repeat while heads are watched, and cancels of up to 400 MB.
- The edges of delay, path, reach and `max_pad`, a head's restart, a lost first reading, and a head out of reach.
- Two million random calls with noise both ways. Nothing panicked.

### Bugs
**1. One wrong symbol can leave a head `calibrated` with a wrong pad, so that it fires every later trigger late.**

```stet
var network = Network(Source(250, reach: 300))
fiber = network.add_head(Head(2), 120)
network.run(10_000)
network.source.calibrate(2)
network.run(15)
_ = network.source.trigger(1)
_ = network.source.trigger(1)
network.flip_bits(fiber, 10_135, 0x0a1)  // The first trigger's start arrives as a packet's end.
network.run(9_985)
_ = network.source.trigger(7)            // This returns 20,250.
network.run(1000)
```

- Right: the outcome is `calibrated` with path 120, or `no_answer`, and code 7 fires on tick 20,250 or not at all. SPEC.md has all calibrated heads fire on one tick, and so does rule 1 of NOTES.md. README.md calls calibrating safe while triggers flow, and its section on damage only lets one wrong symbol give a wrong pad through a payload that was built for it. There's no payload here.
- Seen: the outcome is `calibrated(Branch { path: 115, pad: 116 })`, and code 7 fires on 20,255. Without the flip, they're path 120 and 20,250.
- With four triggers, it's 10 ticks late. With one or three, the outcome is `asymmetric` on this equal path, and a head that had the right pad loses it.
- A cancel makes it larger. In place of the two triggers, cancel and send 100 zero bytes to another head, and flip `0x006` on the same tick. The outcome is `calibrated(Branch { path: 58, pad: 173 })`, and the head fires 62 ticks late.

**2. Repeated cancels stop all visits, so a head that's cut off reads as calibrated for as long as they go on.**

Take `Source(250, reach: 300)`, with head 1 on 6 ticks of fiber and head 2 on 120, both calibrated. At tick 10,000, call `watch([1, 2], 1000)`. At tick 60,000, cut head 2's fiber. Then do this 1,000 times: cancel, send ten packets of 1,500 bytes to head 1, and run 10,000 ticks.

- Right: head 2's record turns to `no_answer`, as it does without the cancels. README.md says that a visit goes on through a cancel, and names only triggers as able to hold visits up without end. The owner has settled that a visit doesn't give way to packets.
- Seen: at tick 10,060,000, head 1 has had 6,000 packets, `all_calibrated()` is true, and head 2's record is `calibrated`, with `ended_at` 50,960.
- It also happens when nothing is ever cancelled. Do this 80,000 times instead: cancel, send 110 bytes to head 1, and run 125 ticks. Every cancel returns 0 and every packet arrives, but no visit ends. If head 2 isn't cut off, it reports 79,999 dropped packets, though none was sent to it. Without the cancels it reports none.
- The ticket has the next packet leave first, so mending this may need the owner's answer to the second open question in NOTES.md. That question tells of one resent message and one extra drop, and not of this.

**3. A head can report a missed trigger when none was ever sent.**

Drive `Source(150, reach: 50)` and `Head(1)` by hand, a tick at a time, with a path of 5 ticks each way. Calibrate at tick 0. At tick 500, make the path 15 each way, by adding idle symbols. Give the head `0x15c`, a trigger's start, in place of the idle symbol of tick 968. Calibrate at tick 1,000. Offer no trigger.

- Right: `trigger_rejected`, or nothing. README.md has `triggers_missed` report triggers that a shorter pad moved into the past, so a caller would take it for a lost pulse.
- Seen: on tick 1,092, `calibrated(116)` and then `triggers_missed(1)`, with no `trigger_rejected`.

### For the owner to decide
- **A head that's out of reach can keep a healthy one from ever being calibrated.** Take reach 300 and the list 1, 2, with a rest of 1,000. Head 1 is on 440 ticks of fiber. Head 2 is on 120, and is cut off for the first 12,800 ticks. Run 64 ticks at a time. Head 2 still isn't calibrated 192,000 ticks after its fiber is back. That was so for 61 of head 1's lengths from 301 to 899. README.md asks for a reach that covers every head, but only warns of what happens at a restart.
- **A cancelled packet can be completed by damage later than README.md says.** Send "abc", cancel 11 ticks later, and offer four triggers. If the first idle symbol after them is turned into an end, 20 ticks after the cancel, the packet is delivered. README.md and NOTES.md name only the very next symbol.
- **A cancel takes longer than a real link may be able to spare.** It took 0.9 ms for 4 MB and 121 ms for 400 MB, as README.md allows. But at 125 million symbols a second, 0.9 ms is about 110,000 ticks in which that source can't transmit or accept a trigger.
- **A head that restarts loses the triggers in its pad, even if it's calibrated again before they're due.** With delay 5,000, one that was due on tick 5,768 never fired at a head that restarted after it arrived, and was calibrated by tick 996. Rule 1 of NOTES.md makes no exception for that, and no event reports it.

## 2027-01-08, second review, at dd48f82
Tried from a program that imports the package, away from what the first review covered. Its bugs weren't tried again, and the code hasn't changed since.
- 20,000 random runs by hand, with three heads behind a repeater, slices of 0 to 119 ticks, late `listen`s, buffers down to 0 bytes, and addresses 0 and 65,535. They mixed triggers, packets, cancels, calibrations and new lists. Half also had new sources, head restarts, and wrong symbols both ways, but never a false packet's end, which is the first review's bug 1. Shots, packets, paths and tallies all agreed with a log of the heads' events.
- A source that never cancels, against the one from before that ticket (44e0ad6). They matched for 74 million ticks.
- A chain of 1,000 repeaters with 100 heads, which all fired on the promised tick.
- Nine floods of control codes, tiny packets or flickering light at a head. None panicked, and the slowest took 2.7 s for a second of the link.
- README.md's advice on pulses and drift, and the gaps that it and NOTES.md name. What follows came from those.

### Bugs
**1. README.md's check that a part got all its pulses can pass when it didn't.** It says to wait until the tally's `end` is past the last pulse's promised tick, and see whether `fired` has grown as much as `due`. In both cases below the tally is as README.md defines it, but the check gives the wrong answer.

A part that's cut just after the source starts:

```stet
var network = Network(Source(250))
_ = network.add_head(Head(1), 6)
network.source.watch([1], 1000)
for _ in 0..100 {
  _ = network.source.trigger(7)  // The last is promised for tick 99,250.
  network.run(1000)
}
network.run(50_000)
```

- Right: the check fails, or says that it can't tell, since the head fired none of the 100.
- Seen: `all_calibrated()` is true, and the tally has `end` 140,982, with `due`, `fired` and every other count at 0. Only its `start` of 132,790 shows that it missed the part, and the check doesn't mention that, or say that a tally has to exist beforehand.

A part during which the path drifts. Take `Source(250, reach: 300)`, with head 1 on 120 ticks of fiber. Call `watch([1], 20_000)` and run 20,000 ticks, after which `due` and `fired` are 0. Then run a tick at a time, and offer a trigger every 20 ticks from tick 20,000. At tick 20,120, resize the fiber to 115, which loses the first trigger. The part is the first 100 pulses, and the next part follows at once.

- Right: the check fails, since the pulse for tick 20,250 never fired.
- Seen: at tick 30,000 the record is `calibrated`, and the tally has `end` 26,548, `due` 315 and `fired` 315, with nothing rejected, dropped or lost. The shortfall only shows in a later tally, where a later part gets the blame. It also happened with a drift of one tick, for one of 125 timings of a trigger every 125 ticks, though that tally had a rejected trigger.
- README.md only calls a tally exact on a steady path, but it gives the check with no such condition, and has watching follow drift.

### For the owner to decide
- **Drift during the caller's own `calibrate` can stop a head, or leave it late.** With `Source(250, reach: 300)`, calibrate a head on 120 ticks of fiber. Calibrate it again, and resize the fiber to 121 after 200 ticks. The outcome is `asymmetric` on this equal path, and the head stops firing. With 122, it's `calibrated` with path 121, and the head fires a tick late. A visit guards against both. README.md offers `calibrate` as a safe way to follow drift, and doesn't say to call it again after `asymmetric`.
- **Giving the same list again and again hides a dead head.** Watch heads 1 and 2, on 6 and 120 ticks, with delay 250, reach 300 and a rest of 1,000. From tick 50,000, give that same list before each `run(1000)`, and cut head 2's fiber at tick 60,000. Ten million ticks later `all_calibrated()` is still true, and head 2's record is from tick 52,000. README.md warns against giving a list that often, but a caller can't easily know how long a round takes.
- **One noisy branch keeps a healthy head from firing after the source restarts.** Merge one stray byte into the way back every 16 ticks. A calibrated head goes on firing, but under a new source it fired none of 1,000 triggers in a million ticks. Its record only says `no_answer`, so nothing points to the branch at fault. NOTES.md says that such noise can't disturb triggers, which only holds until a head needs calibrating.
- **A spare head that wasn't restarted adds pulses that it fired elsewhere.** One that had fired 500 under another source took the place of one that had fired 10, after a dark tick. The tally went to `fired` 500 of `due` 10. README.md asks for a fresh head, but nothing notices one that isn't, and the surplus would hide lost pulses.
- **A driver can't transmit ahead of what it has heard,** as one that fills a transceiver's buffer would. Two `transmit`s of 64 ticks and then a `listen` of 64 is a panic, as `listen`'s comment says. If the driver instead lets 64 ticks of buffer count as fiber on the way down, the head is `calibrated` and fires 32 ticks late. README.md's rule about equal paths covers that, but doesn't say that the driver's own buffers are part of the path.
