# Notes

## Open questions
- **Does a pad count as a trigger queue?** I took it that it doesn't. A pad is a delay line of raw symbols, like a spool of extra fiber, and costs a head two bytes a tick. The queues at the source and behind each pad hold four triggers. If a head may store nothing more than those four, the source would have to refuse all but four triggers in the time of the longest pad.
- **Do diagnostics also travel back from the heads?** The spec says "to each cutting head", so packets go one way. The way back carries only the answers to calibration.
- **Is a tick fine enough?** I took a tick to be the time of one symbol, on a clock that every device recovers from the fiber. Paths are whole ticks, and take as long in each direction.

## Rules that must always hold
1. Every accepted trigger fires once at every calibrated head that it reaches intact, exactly the fixed delay after it was accepted.
2. A trigger that's too dense to meet the fixed delay is refused at the source, and no other is.
3. A trigger that fails its check never fires, and nothing in a packet can fire one.
4. Inserting triggers never alters a packet's bytes.
5. A head that isn't calibrated never fires.
6. No trigger queue holds more than four triggers, or overflows.
