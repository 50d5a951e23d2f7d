// Drives a source and its heads by hand, through random traffic and mishaps, and compares each
// tally with a log of what the head has reported.

import random { Rng }
import ../link/fiber { Fiber }
import ../triglink {
  Address, Branch, Busy, Event, Head, Record, Repeater, Source, Symbol, Tally, idle,
}
import ./helpers { random_list }
import ./wiring { there_and_back }

const head_count = 3
const reach = 90

type Kind = fired | rejected | dropped | lost

// An event is `at_risk` if its head restarted before a tally had taken it in.
data Logged { tick: Int, kind: Kind, is_at_risk: Bool = false }

// `has_drifted` is whether the fiber has been resized since the last visit ended.
type Leaf {
  head: Head,
  length: Int,
  fiber: Fiber,
  started_at: Int = 0,
  has_drifted: Bool = false,
  log: List<Logged> = [],
  record: Record? = none,
}

// `unheard` has come back, and the source hasn't yet listened to it.
type World {
  source: Source,
  leaves: List<Leaf>,
  promised: List<Int> = [],
  unheard: List<Symbol> = [],
}

fn new_head(address: Int) -> Head { Head(u16(address), 300, 20) }

fn kind_of(event: Event) -> Kind? {
  match event {
    :fired(_) => :fired
    :trigger_rejected => :rejected
    :packet_dropped(_) => :dropped
    :calibration_lost => :lost
    :packet(_) | :calibrated(_) | :triggers_missed(_) => none
  }
}

fn World.run(edit self, ticks: Size) {
  start = @source.now
  var down = List.filled(ticks, idle), merged = List.filled(ticks, idle)
  @source.transmit(edit down)
  for edit leaf in @leaves {
    back = there_and_back(edit leaf.fiber, edit leaf.head, start, down, none, (tick, event) => {
      if kind_of(event) is some(kind) {
        leaf.log.push(Logged { tick: leaf.started_at + tick, kind })
      }
    })

    Repeater.merge(edit merged, back)
  }

  @unheard += merged
}

fn World.listen(edit self) {
  @source.listen(@unheard)
  @unheard.clear()
  for address, edit leaf in @leaves { leaf.check(@source.record(u16(address)), @promised) }
}

fn Leaf.check(edit self, record: Record?, promised: [Int]) {
  earlier = replace(edit @record, record)
  visit = record?.visit else return
  if record == earlier { return }
  @has_drifted = false
  tally = record?.tally else {
    expect visit.outcome == :no_answer and earlier?.tally is none
    return
  }

  expect tally.start == (earlier?.tally?.start else tally.start)
  expect tally.start <= tally.end < visit.ended_at
  expect visit.outcome == :no_answer or tally.end > (earlier?.visit?.ended_at else 0)
  expect tally.due == promised.count(tick => tally.start <= tick < tally.end)
  counts = [tally.fired, tally.rejected_triggers, tally.dropped_packets, tally.lost_calibrations]
  for kind in Kind.all {
    happened = @log.filter(each => each.kind == kind and tally.start <= each.tick < tally.end)
    expect happened.count(each => not each.is_at_risk) <= counts[Int(kind)] <= happened.size
  }
}

fn World.have_mishap(edit self, edit rng: Rng) {
  (address, length, now) = (rng.below(head_count), 1 + rng.below(reach), @source.now)
  edit leaf = @leaves[address]
  match rng.below(24) {
    0 => leaf.fiber.cut()
    1..=3 => (leaf.fiber, leaf.length) = (Fiber(length), length)

    // Two changes in one try can cancel out, and then pass for a steady path.
    4 | 5 if not leaf.has_drifted => {
      leaf.fiber.resize(length)
      (leaf.length, leaf.has_drifted) = (length, true)
    }
    6 | 7 if address == 0 => {
      (leaf.head, leaf.started_at) = (new_head(address), now)
      counted = leaf.record?.tally?.end else 0
      for edit each in leaf.log { each.is_at_risk = each.is_at_risk or each.tick >= counted }
    }
    8 => @source.watch(random_list(edit rng, head_count + 1), rng.below(1500))
    9 | 10 => @source.calibrate(u16(address)) catch Busy(_) {}
    11..=16 => leaf.fiber.up.flip(now + rng.below(50), u16(rng.below(512)))
    else => leaf.fiber.down.flip(now + rng.below(50), u16(rng.below(512)))
  }
}

test "a tally has what happened in its span, less only what a restart took with it" (
  seed: u32,
  has_cancels: Bool,
) {
  var rng = random.new(seed)
  leaves = List.filled_by(head_count, address => {
    length = 1 + rng.below(reach)
    Leaf { head: new_head(address), length, fiber: Fiber(length) }
  })

  // With the shortest delay, triggers are due before a request has reached any head.
  var world = World { source: Source([19, 70, 120, 300][rng.below(4)], 100, reach), leaves }
  (longest_slice, listens) = ([4, 15, 60][rng.below(3)], [1.0, 0.3, 0.02][rng.below(3)])
  world.source.watch([0, 1, 2], rng.below(500))
  for _ in 0..2000 {
    if rng.chance(0.3) {
      world.promised.push(world.source.trigger(7) catch _ { continue })
    }

    if has_cancels and rng.chance(0.2) { _ = world.source.cancel() }
    if rng.chance(0.03) {
      world.source.send(u16(rng.below(head_count)), rng.bytes(22)[rng.below(9)..]) catch _ {}
    }

    if rng.chance(0.08) { world.have_mishap(edit rng) }
    world.run(1 + rng.below(longest_slice))
    if rng.chance(listens) { world.listen() }
  }

  // Once the mishaps stop, every head is found where it is.
  for edit leaf in world.leaves { leaf.fiber = Fiber(leaf.length) }
  world.source.watch([0, 1, 2], 0)
  for _ in 0..200 {
    world.run(50)
    world.listen()
  }

  for leaf in world.leaves {
    (path, pad) = (leaf.length, world.source.delay - 19 - leaf.length)
    expect leaf.record?.visit?.outcome
      == if pad >= 0 { :calibrated(Branch { path, pad }) } else { :too_far(path) }
  }
}
