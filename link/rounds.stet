// The heads that a source watches: which one to visit next, and what its visits have found. Each
// try of a visit is one run of the calibrator.

import ./calibrator { Errand, Outcome }
import ./packet { Address }

// How a visit ended, and on which of the source's ticks.
pub data Visit { outcome: Outcome, ended_at: Int }

// What's known of a listed head. `visit` is the latest that has ended.
pub data Record { visit: Visit? = none }

// A list was refused, since it has this address twice.
pub data RepeatedAddress { address: Address }

RepeatedAddress is Shown {
  fn text(self) -> Text { "the address {@address} is in the list more than once" }
}

pub type Rounds {
  // These are in the order of the list.
  pub readonly records: Map<Address, Record> = Map(),
  rest: Size = 0,

  // How many of this round's visits have begun, and when the last of any round ended.
  begun: Size = 0,
  idle_since: Int = 0,
  current: Progress? = none,
}

// The visit that's under way. It's abandoned if a new list leaves its head out.
type Progress { head: Address, tries_left: Int, is_abandoned: Bool = false }

pub fn Rounds.new() -> Rounds { Rounds {} }

pub fn Rounds.replace_list(edit self, heads: [Address], rest: Size) fails RepeatedAddress {
  var records = Map<Address, Record>()
  for address in heads {
    if records.has(address) { fail RepeatedAddress { address } }
    records[address] = @records.get(address) else Record {}
  }

  if edit @current is some(progress) and not records.has(progress.head) {
    progress.is_abandoned = true
  }

  (@records, @rest, @begun) = (records, rest, 0)
}

pub fn Rounds.is_visiting(self) -> Bool { @current is not none }

// What the calibrator is working for. Between visits, that can only be the caller.
pub fn Rounds.errand(self) -> Errand {
  progress = @current else return :calibration
  if progress.is_abandoned { :abandoned } else { :visit(progress.tries_left == 1) }
}

// Returns the head to try now, and begins a visit if one is due.
pub fn Rounds.begin_try(edit self, now: Int) -> Address? {
  if @current is some(progress) { return progress.head }
  if @begun == @records.size {
    if @records.is_empty() or now - @idle_since < @rest { return none }
    @begun = 0
  }

  head = @records.key_at(@begun)
  has_failed = @records.value_at(@begun).visit is some(last) and is_worth_retrying(last.outcome)
  @current = Progress { head, tries_left: if has_failed { 1 } else { 3 } }
  @begun += 1
  head
}

pub fn Rounds.end_try(edit self, outcome: Outcome, now: Int) {
  edit progress = @current else return
  progress.tries_left -= 1
  if not progress.is_abandoned {
    if is_worth_retrying(outcome) and progress.tries_left > 0 { return }
    @records[progress.head].visit = Visit { outcome, ended_at: now }
  }

  (@current, @idle_since) = (none, now)
}

// A lost message or a path that's changing can cause these two, and be gone by the next try.
fn is_worth_retrying(outcome: Outcome) -> Bool { outcome is :no_answer | :asymmetric }

pub fn Rounds.all_calibrated(self) -> Bool {
  @records.all((_, record) => record.visit?.outcome is some(:calibrated(_)))
}
