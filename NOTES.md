# Notes

## Open questions
There are none.

The owner has settled these, and README.md gives the limits that follow:
- It's enough that a false trigger takes two wrong symbols, and payloads aren't an attacker's. The formats of triggers and packets stay as they are.
- A pad isn't a trigger queue.
- Ticks are whole. Paths that are equal both ways, and an address of its own for each head, are the installer's duty.
- The caller's packets go one way.
- Triggers always go first, even if one every five ticks holds up all packets and calibration.
- An answer to an earlier source from beyond the new one's reach may affect its calibrations.
- A tally's dropped packets are all that the head reports, even those that were the source's own messages.
- A head's restart isn't a lost calibration. It only shows as triggers that were due and didn't fire.
- A path that drifts during the caller's own calibration needs another.
- A noisy branch can keep other heads uncalibrated.
- A head that restarts loses the triggers that it was holding.
- Giving the list too often, even unchanged, hides a dead head.
- A spare head must be freshly started.
- A driver listens to all that it has transmitted, and its own buffers are part of the path.
- A visit doesn't give way to packets. Its messages queue with them, and each takes 16 ticks of the fiber.
- A cancel spares accepted triggers, a new source's darkness and the source's own message. It takes time in proportion to what's waiting.
- One wrong symbol can complete a packet that was cancelled with only its end left, even after triggers.

## Rules that must always hold
1. From a source's first tick, every accepted trigger fires once, exactly the fixed delay after it was accepted, at every head that it reaches intact and that's calibrated when it's due, unless the head has restarted in between.
2. A trigger that's too dense to meet the fixed delay is refused at the source, and no other is. No trigger queue holds more than four triggers, or overflows.
3. A trigger that fails its check never fires, and is never reported as missed. Nothing in a packet can fire one, even with a wrong symbol in every five. Two in five can.
4. A head only fires while it's calibrated, and fires a source's triggers only with a pad that this same source measured and gave it. No answer to an earlier source, from within the new one's reach, affects its calibrations.
5. On a steady path that's equal both ways, one wrong symbol never gives a head a wrong pad or takes a right one away, short of darkness or a payload built for it.
6. A cancelled packet is never delivered, whole or in part, unless damage supplies its end. Every other packet arrives unchanged and in order, wherever triggers cut into it.
7. A tally never counts what didn't happen, a lost answer loses no count and doubles none, and no count wraps. On a steady path that's equal both ways, it's exact for its span, except that after a head's restart it lacks what the head hadn't yet passed on.
8. Watching never changes which triggers are accepted, and never costs a packet, room for a packet, or a firing at a calibrated head whose path is unchanged.
9. The caller's calibration is never refused because of a visit. The outcome that the caller reads is only ever its own, and only visits change records.
10. Cancelling never holds up a calibration or a visit.
11. One head beyond reach never keeps a watched head uncalibrated round after round.
12. Cancelling allocates no memory, and nor does watching once the list is given.

## Other rules
- Once a source's 15 dark ticks are over, up to four triggers can be accepted on one tick. They fire on one tick, in the order that they were offered.
- The source accepts triggers whether or not any head is calibrated.
- A head fires a trigger if it's calibrated when that's due, even if it wasn't when the trigger was accepted.
- A head that loses the light drops the triggers that it was holding, and reports only `calibration_lost`.
- A head ignores a pad that wasn't measured by its last probe, or was measured before it last lost the light.
- A head that's found to be too far, too near or on an asymmetric path is told to give up any pad that it had.
- Packets aren't padded, and reach a head whether or not it's calibrated.
- No packet of the caller's is sent again. A dropped packet is reported at its head, unless the damage hid its start or its address, or the light went out.
- Damage to a trigger's first symbol also costs the packet around it. Damage to the other four doesn't, unless it makes a packet's start.
- `trigger_rejected` is a sign of damage, and not an exact count. A byte that's turned into a trigger's start gives two for one trigger, and damage that a shorter pad passes over gives none.
- A calibration that a new source is holding back counts as under way: `outcome` is none, and another `calibrate` fails with `Busy`. Its probe goes behind the packets that are waiting when the hold ends.
- The source only acts on an answer in `listen`. In the simulation that's at the end of a `run`, or every 2,048 ticks, so a calibration can take that long for each of its three exchanges.
- Once a simulation's source is replaced, every tick is the new one's: that of an old trigger that still fires, and that of any `flip_bits` that hasn't happened yet.
- A branch that sends back noise can't disturb packets, or the triggers of a head that has its pad.
- A calibration that's waiting for a visit to end counts as under way too. It waits for all of that visit's tries, and for no other visit.
- A visit ends in `listen`, and its record changes then, all at once. The rest is counted from there, and the next round begins in the first `listen` after it's over.
- A visit's last try decides how it ends. Only on that try does an asymmetric path cost the head its pad.
- A try whose two round trips differ counts as unanswered, since its path has just changed or a symbol was wrong.
- A visit that ends in `no_answer` still brings the tally up to date if the head's counts got through on any try. An echo alone gives no tally.
- If a new list leaves out the head that's being visited, the visit ends with the exchange that's under way. It leaves no record, even if the head is listed again by then.
- A simulated fiber grows or shrinks at the end where symbols come out. If the symbols that it loses include darkness, one dark tick is kept, or a head could miss a change of source and break rule 4.
- A head reports a packet that was cancelled midway as `damaged`, when the next symbol that isn't a trigger's arrives. If it had already dropped it as too large, it reports nothing more.
