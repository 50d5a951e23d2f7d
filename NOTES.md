# Notes

## Open questions
There are none.

## Rules that must always hold
1. From a source's first tick, every accepted trigger fires once, exactly the fixed delay after it was accepted, at every head that it reaches intact and that's calibrated when it's due, unless the head has restarted in between.
2. A trigger that's too dense to meet the fixed delay is refused at the source, and no other is. No trigger queue holds more than four triggers, or overflows.
3. A trigger that fails its check never fires, and is never reported as missed. Nothing in a packet can fire one, even with a wrong symbol in every five. Two in five can.
4. A head only fires while it's calibrated, and fires a source's triggers only with a pad that this same source measured and gave it. No answer to an earlier source, from within the new one's reach, affects its calibrations.
5. On a steady path that's equal both ways, one wrong symbol never gives a head a wrong pad or takes a right one away, short of darkness or a payload built for it.
6. A cancelled packet is never delivered, whole or in part, unless damage supplies its end. Every other packet arrives unchanged and in order, wherever triggers cut into it.
7. A tally never counts what didn't happen, a lost answer loses no count and doubles none, and no count wraps. On a steady path that's equal both ways, it's exact for its span, except that after a head's restart it lacks what the head hadn't yet passed on.
8. Watching never changes which triggers are accepted, and never costs a packet, room for a packet, or a firing at a calibrated head whose path is unchanged.
9. The caller's calibration is never refused because of a visit. The outcome that the caller reads is only ever its own, and only visits change records.
10. Cancelling never holds up a calibration or a visit.
11. One head beyond reach never keeps a watched head uncalibrated round after round.
12. Cancelling allocates no memory, and nor does watching once the list is given.

## Other rules
- Triggers that are accepted on one tick fire on one tick, in the order that they were offered.
- A head ignores a pad that wasn't measured by its last probe, or was measured before it last lost the light.
- Damage to a trigger's first symbol also costs the packet around it. Damage to the other four doesn't, unless it makes a packet's start.
- A byte that's turned into a trigger's start gives two `trigger_rejected` for one trigger, and damage that a shorter pad passes over gives none.
- A head doesn't report a dropped packet if the damage hid its start or its address, or the light went out.
- A head reports a packet that was cancelled midway as `damaged`, when the next symbol that isn't a trigger's arrives. If it had already dropped it as too large, it reports nothing more.
- A tally's dropped packets are all that the head reports, even those that were the source's own messages.
- A calibration counts as under way while a new source holds it back, or while it waits for a visit: `outcome` is none, and another `calibrate` is `Busy`. It waits for all of that visit's tries, and for no other visit.
- A probe that was held back goes behind the packets that are waiting when the hold ends.
- The source only acts on an answer in `listen`, which the simulation calls at the end of a `run` and every 2,048 ticks. A calibration can take that long for each of its three exchanges.
- A visit ends in `listen`, and its record changes then, all at once. The rest is counted from there, and the next round begins in the first `listen` after it's over.
- A try whose two round trips differ counts as unanswered. A visit's last try decides how it ends, and only on that try does an asymmetric path cost the head its pad.
- A visit that ends in `no_answer` still brings the tally up to date if the head's counts got through on any try. An echo alone gives no tally.
- If a new list leaves out the head that's being visited, the visit ends with the exchange that's under way. It leaves no record, even if the head is listed again by then.
- Once a simulation's source is replaced, every tick is the new one's: that of an old trigger that still fires, and that of any `flip_bits` that hasn't happened yet.
- A simulated fiber grows or shrinks at the end where symbols come out. If the symbols that it loses include darkness, one dark tick is kept, or a head could miss a change of source and break rule 4.
