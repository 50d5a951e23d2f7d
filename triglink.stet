// A fiber link layer that slips triggers into the middle of packets, and fires them at every head
// after the same fixed delay.
//
// A Source, its Repeaters and its Heads turn slices of symbols into other slices, one symbol for
// each tick, and the caller moves those between them. The simulation module does that over
// simulated fibers.

pub module

import ./link/calibrator
import ./link/head
import ./link/packet
import ./link/reader
import ./link/repeater
import ./link/rounds
import ./link/source
import ./link/symbol
import ./link/tally
import ./link/timing

pub type Source = source.Source
pub type TooDense = source.TooDense
pub type NoRoom = source.NoRoom
pub type Busy = source.Busy
pub type Outcome = calibrator.Outcome
pub type Branch = calibrator.Branch

pub type Record = rounds.Record
pub type Visit = rounds.Visit
pub type Tally = tally.Tally
pub type RepeatedAddress = rounds.RepeatedAddress

pub type Repeater = repeater.Repeater

pub type Head = head.Head
pub type Address = packet.Address
pub type Event = head.Event
pub type Flaw = reader.Flaw

pub type Ticks = timing.Ticks
pub type Delay = timing.Delay

// The fixed delay has to be at least this much more than the longest path.
pub const overhead = timing.overhead

pub type Symbol = symbol.Symbol

// What a device sends when it has nothing to say.
pub const idle: Symbol = symbol.idle

// Give a device these for a tick with no light, and for one whose symbol couldn't be decoded.
// A new source also sends `dark`, which has to reach the heads like any other symbol.
pub const dark: Symbol = symbol.dark
pub const garbled: Symbol = symbol.garbled
