// The numbers that claims use. They're written out, and not taken from the code's constants, so
// that a proof fails if one of those is changed.
//
// Where a claim has a bare number, 5 is the symbols of a trigger's frame, and 4 is the triggers
// that a queue holds or the symbols after a frame's first. 15 is the longest wait. 19 is that wait
// plus those four symbols, which is the part of the fixed delay that isn't left for the path and
// the pad.

// The most ticks that a trigger can wait for the fiber.
pub const longest_wait = 15

// How many ticks a new source is dark.
pub const opening_darkness = 15

// The soonest that a source's first probe can have left. It's held until tick 2 * reach, and the
// last of its 16 symbols leaves 15 ticks after the first.
//
// That's also the latest that an answer to an earlier source can end. The last symbol of that
// source left on tick -1, the round trip takes up to 2 * reach, and the answer has 16 symbols.
pub spec fn first_probe_end(reach: Int) -> Int { 2 * reach + 15 }

// The soonest that the echo of that probe can end, which is 16 symbols later if there's no path.
pub spec fn first_echo_end(reach: Int) -> Int { first_probe_end(reach) + 16 }
