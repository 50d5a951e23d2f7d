# Notes

## Open questions
There are none. The owner has settled these, and README.md gives the limits that follow:
- It's enough that a false trigger takes two wrong symbols, and payloads aren't an attacker's. The formats of triggers and packets stay as they are.
- A pad isn't a trigger queue.
- Ticks are whole. Paths that are equal both ways, and an address of its own for each head, are the installer's duty.
- The caller's packets go one way.
- Triggers always go first, even if one every five ticks holds up all packets and calibration.
- An answer to an earlier source from beyond the new one's reach may affect its calibrations.

## Rules that must always hold
1. From a source's first tick, every accepted trigger fires once, exactly the fixed delay after it was accepted, at every head that it reaches intact and that's calibrated when it's due.
2. A trigger that's too dense to meet the fixed delay is refused at the source, and no other is.
3. A trigger that fails its check never fires, and nothing in a packet can fire one, even with a wrong symbol in every five. Two in five can.
4. Inserting triggers never alters a packet's bytes.
5. A head that isn't calibrated never fires.
6. No trigger queue holds more than four triggers, or overflows.
7. A head fires a source's triggers only with a pad that this same source measured and gave it. No answer to an earlier source, from within the new one's reach, affects its calibrations.

## Other rules
- Once a source's 15 dark ticks are over, up to four triggers can be accepted on one tick. They fire on one tick, in the order that they were offered.
- The source accepts triggers whether or not any head is calibrated.
- A head fires a trigger if it's calibrated when that's due, even if it wasn't when the trigger was accepted.
- A head that loses the light drops the triggers that it was holding, and reports only `calibration_lost`.
- A head ignores a pad that wasn't measured by its last probe, or was measured before it last lost the light.
- A head that's found to be too far, too near or on an asymmetric path is told to give up any pad that it had.
- Packets aren't padded, and reach a head whether or not it's calibrated.
- Nothing is sent again. A dropped packet is reported at its head, unless the damage hid its start or its address, or the light went out.
- Damage to a trigger's first symbol also costs the packet around it. Damage to the other four doesn't, unless it makes a packet's start.
- `trigger_rejected` is a sign of damage, and not an exact count. A byte that's turned into a trigger's start gives two for one trigger.
- A calibration that a new source is holding back counts as under way: `outcome` is none, and another `calibrate` fails with `Busy`. Its probe goes behind the packets that are waiting when the hold ends.
- The source only acts on an answer in `listen`. In the simulation that's at the end of a `run`, or every 2,048 ticks, so a calibration can take that long for each of its two exchanges.
- Once a simulation's source is replaced, every tick is the new one's: that of an old trigger that still fires, and that of any `flip_bits` that hasn't happened yet.
- A branch that sends back noise can make calibration of the others end in `no_answer`. It can't disturb triggers or packets.
