// Adds up a head's readings, across its restarts.

import ./reading { Count, Counts }

// What happened on the source's ticks from `start` up to `end`, which is left out. `due` counts the
// triggers that were promised for those ticks, and the rest count the head's events.
pub data Tally {
  start: Int,
  end: Int,
  due: Int = 0,
  fired: Int = 0,
  rejected_triggers: Int = 0,
  dropped_packets: Int = 0,
  lost_calibrations: Int = 0,
}

// The source's total of triggers due and the head's totals in one life, before the same tick.
pub data Sample { tick: Int, due: Int, life: u16, counts: Counts }

// Whether its tick has come, and it has the true number of the promised ticks before that.
pub spec fn Sample.agrees_with(self, promised: [Int], now: Int) -> Bool {
  @tick <= now and @due == promised.count(each => each < @tick)
}

// `total` has what the head counted between the two samples.
pub data Account { first: Sample, last: Sample, total: Counts = Counts {} }

// The number that the head is to take if it has restarted. Every life that an earlier source
// numbered has ended or is `last`, so none can be mistaken for it.
pub fn Account.next_life(self) -> u16 { @last.life +% 1 }

pub spec fn agrees_with(account: Account?, promised: [Int], now: Int) -> Bool {
  if account is some(kept) {
    kept.first.agrees_with(promised, now) and kept.last.agrees_with(promised, now)
  }
}

pub fn with_sample(account: Account?, sample: Sample) -> Account {
  earlier = account else return Account { first: sample, last: sample }

  // Counts that can't follow from the last are another head's, and only give a new starting point.
  Account { ..earlier, last: sample, total: earlier.total_with(sample) else earlier.total }
}

fn Account.total_with(self, sample: Sample) -> Counts? {
  if sample.life != @last.life and sample.life != @next_life() { return none }
  (was, now) = (if sample.life == @last.life { @last.counts } else { Counts {} }, sample.counts)
  Counts {
    fired: try grown(@total.fired, was.fired, now.fired),
    rejected_triggers: try grown(
      @total.rejected_triggers, was.rejected_triggers, now.rejected_triggers,
    ),
    dropped_packets: try grown(@total.dropped_packets, was.dropped_packets, now.dropped_packets),
    lost_calibrations: try grown(
      @total.lost_calibrations, was.lost_calibrations, now.lost_calibrations,
    ),
  }
}

fn grown(total: Count, was: Count, now: Count) -> Count? {
  if now < was { return none }
  try total.checked_add(now - was)
}

pub fn Account.tally(self) -> Tally {
  Tally {
    start: @first.tick,
    end: @last.tick,
    due: @last.due - @first.due,
    fired: @total.fired,
    rejected_triggers: @total.rejected_triggers,
    dropped_packets: @total.dropped_packets,
    lost_calibrations: @total.lost_calibrations,
  }
}

// Of two readings in one life, the second makes up for the first, whether that was heard or lost.
pub proof fn lost_answer_changes_nothing(account: Account, lost: Sample, heard: Sample) {
  require lost.life == heard.life, is_at_most(lost.counts, heard.counts)
  require heard.life == account.last.life +% 1
    or (heard.life == account.last.life and is_at_most(account.last.counts, lost.counts))
  require has_room_for(account.total, heard.counts)

  claim with_sample(with_sample(account, lost), heard) == with_sample(account, heard)
}

spec fn is_at_most(was: Counts, now: Counts) -> Bool {
  was.fired <= now.fired
    and was.rejected_triggers <= now.rejected_triggers
    and was.dropped_packets <= now.dropped_packets
    and was.lost_calibrations <= now.lost_calibrations
}

spec fn has_room_for(total: Counts, more: Counts) -> Bool {
  max(total.fired + more.fired, total.rejected_triggers + more.rejected_triggers) <= Int.max_value()
    and total.dropped_packets + more.dropped_packets <= Int.max_value()
    and total.lost_calibrations + more.lost_calibrations <= Int.max_value()
}
