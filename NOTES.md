# Notes

## Open questions
- **Is it enough that a false trigger takes two wrong symbols?** If three bytes of a packet happen to be a trigger's, as 131, 3, 131 are, and damage turns the bytes on each side into a trigger's start and end, a head fires it. Those five symbols are just what a real trigger sends, so no head can tell. To close that takes a longer frame or escaped payloads, which changes the format and lowers the trigger rate or the throughput. I kept the format, and README.md gives the limit.
- **Can an attacker choose a payload?** I took it that they can't. With a payload that's built around the CRC, one flipped bit can cut a packet short, or make any head take a wrong pad. To close that takes a length at both ends of each packet, which changes the format.
- **Does a pad count as a trigger queue?** I took it that it doesn't. A pad is a delay line of raw symbols, like a spool of extra fiber, and costs a head four bytes a tick. The queues at the source and behind each pad hold four triggers. If a head may store nothing more than those four, the source would have to refuse all but four triggers in the time of the longest pad.
- **Do diagnostics also travel back from the heads?** The spec says "to each cutting head", so packets go one way. The way back carries only the answers to calibration.
- **Is a tick fine enough?** I took a tick to be the time of one symbol, on a clock that every device recovers from the fiber. Paths are whole ticks, and take as long in each direction. If one drifts, its head is out by that much until it's calibrated again.
- **Should the source catch two heads with one address?** It doesn't. It reports `calibrated`, both take the nearer one's pad, and the other fires late. It could listen for a second echo, but then each calibration would take the whole reach. The simulation refuses such a head.
- **Should triggers leave room for packets?** They always go first, so a steady trigger every five ticks holds up all packets and calibrations until it stops.

## Rules that must always hold
1. From a source's first tick, every accepted trigger fires once, exactly the fixed delay after it was accepted, at every head that it reaches intact and that's calibrated when it's due.
2. A trigger that's too dense to meet the fixed delay is refused at the source, and no other is.
3. A trigger that fails its check never fires, and nothing in a packet can fire one, even with a wrong symbol in every five. Two in five can: see the first question.
4. Inserting triggers never alters a packet's bytes.
5. A head that isn't calibrated never fires.
6. No trigger queue holds more than four triggers, or overflows.
7. A head fires a source's triggers only with a pad that this same source measured and gave it. No answer to an earlier source, from within the new one's reach, affects its calibrations.

## Other rules
- Once a source's 15 dark ticks are over, up to four triggers can be accepted on one tick. They fire on one tick, in the order that they were offered.
- The source accepts triggers whether or not any head is calibrated.
- A head fires a trigger if it's calibrated when that's due, even if it wasn't when the trigger was accepted.
- A head that loses the light drops the triggers that it was holding.
- A head ignores a pad that wasn't measured by its last probe, or was measured before it last lost the light.
- A head that's found to be too far, too near or on an asymmetric path is told to give up any pad that it had.
- Packets aren't padded, and reach a head whether or not it's calibrated.
- Nothing is sent again. A dropped packet is reported at its head, unless the damage hid its start or its address, or the light went out.
- Damage to a trigger's first symbol also costs the packet around it. Damage to the other four doesn't, unless it makes a packet's start.
- `trigger_rejected` is a sign of damage, and not an exact count. A byte that's turned into a trigger's start gives two for one trigger.
- A calibration that a new source is holding back counts as under way: `outcome` is none, and another `calibrate` fails with `Busy`. Its probe goes behind the packets that are waiting when the hold ends.
- The source only acts on an answer in `listen`. In the simulation that's at the end of a `run`, or every 2,048 ticks, so a calibration can take that long for each of its two exchanges.
- Once a simulation's source is replaced, every tick is the new one's: that of an old trigger that still fires, and that of any `flip_bits` that hasn't happened yet.
- A branch that sends back noise can make calibration of the others end in `no_answer`. It can't disturb triggers or packets.
