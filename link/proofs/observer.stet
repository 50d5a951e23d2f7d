// Observes a head's events. A head's own claims are about what it notes as fired, and these show
// that its caller is told just the same.

import ../head { Event, Head }
import ../reading { Counts }
import ../symbol { Symbol }
import ../timing { Ticks }
import ./schedule { Shot }

// What a head's caller can tell from its events alone.
pub type Observer {
  // The pad of the last `calibrated`, unless `calibration_lost` has come since.
  pub readonly pad: Ticks? = none,

  // The first tick with that pad.
  pub readonly since: Int = 0,

  // These two count ticks as they'd be with no pad. The shots before `settled` had their turn
  // before the pad last changed, and `fired` has those that were reported since.
  pub readonly settled: Int = 0,
  pub readonly fired: ProofOnly<List<Shot>> = proof_only([]),

  pub readonly has_fired_uncalibrated: Bool = false,
  pub readonly packets: ProofOnly<List<List<u8>>> = proof_only([]),
  pub readonly counts: Counts = Counts {},
}

pub fn Observer.new() -> Observer { Observer {} }

fn Observer.note(edit self, tick: Int, event: Event) {
  match event {
    :fired(_) => @counts.fired += 1
    :trigger_rejected => @counts.rejected_triggers += 1
    :packet_dropped(_) => @counts.dropped_packets += 1
    :calibration_lost => @counts.lost_calibrations += 1
    :calibrated(_) | :packet(_) | :triggers_missed(_) => {}
  }

  match event {
    :calibrated(pad) => {
      @settled = max(@settled, tick + 1 - min(pad, @pad else pad))
      (@pad, @since, @fired) = (pad, tick + 1, proof_only([]))
    }
    :calibration_lost => {
      if @pad is some(pad) { @settled = max(@settled, tick + 1 - pad) }
      @pad = none
    }
    :fired(code) => if @pad is some(pad) {
      @fired = proof_only(@fired + [Shot { tick: tick - pad, code }])
    } else {
      @has_fired_uncalibrated = true
    }
    :packet(payload) => @packets = proof_only(@packets + [payload])
    :trigger_rejected | :triggers_missed(_) | :packet_dropped(_) => {}
  }
}

pub spec fn Observer.agrees_with(self, head: Head) -> Bool {
  @shows(head.is_calibrated, head.pad.length, head.since, head.fired)
    and @settled == head.pad.settled
    and @packets == head.delivered
    and @counts == head.counts
}

spec fn Observer.shows(self, is_calibrated: Bool, pad: Int, since: Int, fired: [Shot]) -> Bool {
  if @has_fired_uncalibrated { return false }
  told = @pad else return not is_calibrated
  is_calibrated and told == pad and @since == since and @fired == fired
}

pub fn Observer.run(edit self, edit head: Head, input: [Symbol], edit output: [Symbol]) {
  require output.size == input.size
  proved require @agrees_with(head)

  claim @agrees_with(head)
  claim head.now == old head.now + input.size
  claim head.reader.seen == old head.reader.seen + input
  claim if (old head).has_delivered() { head.has_delivered() }
  claim if (old head).has_had_light() { head.has_had_light() }

  head.run(input, edit output, (tick, event) => {
    invariant @shows(head.is_calibrated, head.pad.length, head.since, head.fired)
    invariant @settled == head.pad.settled
    invariant @packets == head.delivered
    invariant @counts == head.counts

    @note(tick, event)
  })
}
