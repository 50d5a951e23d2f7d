// A tree of simulated fibers, with the package's own source, repeaters and heads at their ends.

pub module

import ./link/fiber { Fiber }
import ./link/head { restarted }
import ./triglink { Address, Busy, Event, Head, Outcome, Repeater, Source, Symbol, Ticks, idle }

// How many ticks a device runs before the next has its turn. It changes no trigger's timing, but
// the source only reacts to an answer at the end of a block.
const block_size = 2048

pub type Length = fiber.Length
pub type Flips = fiber.Flips

// `down` is away from the source.
pub type Direction = down | up

// A repeater or a head, and the fiber that leads to it. It's only valid in the network that made
// it.
pub type Node { index: Size }

// A tick is one of the source's, whenever the head was added.
pub data Firing { tick: Int, code: u8 }

// What a head has done.
pub data Activity {
  fired: List<Firing> = [],
  packets: List<List<u8>> = [],
  rejected_triggers: Int = 0,
  dropped_packets: Int = 0,
}

// Two heads with one address would both take the pad that was measured for one of them.
pub data AddressTaken { address: Address }

AddressTaken is Shown {
  fn text(self) -> Text { "there's already a head with the address {@address}" }
}

pub type Network {
  // Offer triggers and packets to this. The network does its transmitting and listening. Replace
  // it with a new one to simulate a restart, after which ticks are the new one's.
  pub source: Source,
  stations: List<Station> = [],
  heads: Map<Address, Endpoint> = Map(),

  // The first is the source's, and each repeater has one.
  forks: List<Fork> = [Fork {}],
}

// A station always comes after the one that feeds it.
type Station { parent_fork: Size, fiber: Fiber, device: Device }
type Device = repeater(Relay) | head(Address)
type Relay { repeater: Repeater, fork: Size }
type Endpoint { head: Head, activity: Activity = Activity {} }

// One block of what a device sends to all of its branches, and of what they send back.
type Fork {
  down: List<Symbol> = List.filled(block_size, idle),
  up: List<Symbol> = List.filled(block_size, idle),
}

pub fn Network.new(take source: Source) -> Network { Network { source } }

// Connects a repeater to the source, or to the repeater that it's `behind`.
pub fn Network.add_repeater(
  edit self,
  take repeater: Repeater,
  length: Length,
  behind: Node? = none,
) -> Node {
  @forks.push(Fork {})
  @connect(:repeater(Relay { repeater, fork: @forks.size - 1 }), length, behind)
}

// Connects a head to the source, or to the repeater that it's `behind`.
pub fn Network.add_head(edit self, take head: Head, length: Length, behind: Node? = none) -> Node
    fails AddressTaken {
  address = head.address()
  if @heads.has(address) { fail AddressTaken { address } }
  @heads[address] = Endpoint { head }
  @connect(:head(address), length, behind)
}

fn Network.connect(edit self, take device: Device, length: Length, behind: Node?) -> Node {
  var parent_fork: Size = 0
  if behind is some(parent) {
    :repeater(relay) = @stations[parent.index].device else panic("nothing can be behind a head")
    parent_fork = relay.fork
  }

  @stations.push(Station { parent_fork, fiber: Fiber(length), device })
  Node { index: @stations.size - 1 }
}

// Both ends of the node's fiber go dark at once, and stay so until it's replaced.
pub fn Network.cut_fiber(edit self, node: Node) { @stations[node.index].fiber.cut() }

// The new fiber starts out dark, so the heads behind it lose their calibration.
pub fn Network.replace_fiber(edit self, node: Node, length: Length) {
  @stations[node.index].fiber = Fiber(length)
}

// Makes the node's fiber longer or shorter without darkness, so the heads behind it keep their
// pads. In each direction, idle symbols come out next, or those that were about to are lost.
pub fn Network.resize_fiber(edit self, node: Node, length: Length) {
  @stations[node.index].fiber.resize(length)
}

// The head forgets all but its settings. Its activity is the simulation's, and is kept.
pub fn Network.restart_head(edit self, head: Address) {
  edit endpoint = @heads.get(head) else panic("no head has that address")
  endpoint.head = restarted(endpoint.head)
}

// Damages the symbol that will come out of the node's fiber on one of the source's ticks.
pub fn Network.flip_bits(
  edit self,
  node: Node,
  tick: Int,
  flips: Flips,
  direction: Direction = :down,
) {
  require tick >= @source.now

  edit damaged = @stations[node.index].fiber
  match direction {
    :down => damaged.down.flip(tick, flips)
    :up => damaged.up.flip(tick, flips)
  }
}

// Runs the network until one head's calibration has ended.
pub fn Network.calibrate(edit self, head: Address) -> Outcome fails Busy {
  @source.calibrate(head)
  loop {
    @run(64)
    if @source.outcome() is some(outcome) { return outcome }
  }
}

// Returns what a head has done since the last call for it.
pub fn Network.take_activity(edit self, head: Address) -> Activity {
  edit endpoint = @heads.get(head) else panic("no head has that address")
  replace(edit endpoint.activity, Activity {})
}

pub fn Network.run(edit self, ticks: Size) {
  for done in 0..ticks by block_size { @run_block(min(block_size, ticks - done)) }
}

fn Network.run_block(edit self, ticks: Size) {
  start = @source.now
  var arrived = [idle; block_size], leaving = [idle; block_size]
  for edit fork in @forks { fork.up[..ticks].fill(idle) }

  @source.transmit(edit @forks[0].down[..ticks])
  for edit station in @stations {
    :repeater(relay) = edit station.device else continue
    station.fiber.down.carry(
      start,
      @forks[station.parent_fork].down[..ticks],
      edit arrived[..ticks],
    )
    relay.repeater.send_down(arrived[..ticks], edit @forks[relay.fork].down[..ticks])
  }

  // Going backward, a repeater's branches have all answered before its own turn comes.
  for index in reverse 0..@stations.size {
    edit station = @stations[index]
    match edit station.device {
      :repeater(relay) =>
        relay.repeater.send_up(@forks[relay.fork].up[..ticks], edit leaving[..ticks])
      :head(address) => {
        station.fiber.down.carry(
          start,
          @forks[station.parent_fork].down[..ticks],
          edit arrived[..ticks],
        )
        edit endpoint = @heads.get(address) else panic("every station's head is stored")
        endpoint.run(start, arrived[..ticks], edit leaving[..ticks])
      }
    }

    station.fiber.up.carry(start, leaving[..ticks], edit arrived[..ticks])
    Repeater.merge(edit @forks[station.parent_fork].up[..ticks], arrived[..ticks])
  }

  @source.listen(@forks[0].up[..ticks])
}

// `start` is the source's tick for the first symbol.
fn Endpoint.run(edit self, start: Int, input: [Symbol], edit output: [Symbol]) {
  offset = start - @head.now
  @head.run(input, edit output, (tick, event) => @activity.record(tick + offset, event))
}

fn Activity.record(edit self, tick: Int, event: Event) {
  match event {
    :fired(code) => @fired.push(Firing { tick, code })
    :packet(payload) => @packets.push(payload.list())
    :trigger_rejected => @rejected_triggers += 1
    :packet_dropped(_) => @dropped_packets += 1
    :calibrated(_) | :calibration_lost | :triggers_missed(_) => {}
  }
}
