// The heads that a source watches: which one to visit next, and what its visits have found. Each
// try of a visit is one run of the calibrator.

import ./calibrator { Attempt, Errand, Outcome }
import ./packet { Address }
import ./tally { Account, Sample, Tally }

// How a visit ended, and on which of the source's ticks.
pub data Visit { outcome: Outcome, ended_at: Int }

// What's known of a listed head. `visit` is the latest that has ended, and there's a `tally`
// once the head has answered one.
pub data Record { visit: Visit?, tally: Tally? }

// A list was refused, since it has this address twice.
pub data RepeatedAddress { address: Address }

RepeatedAddress is Shown {
  fn text(self) -> Text { "the address {@address} is in the list more than once" }
}

pub type Rounds {
  // These are in the order of the list.
  pub readonly entries: Map<Address, Entry> = Map(),
  rest: Size = 0,

  // How many of this round's visits have begun, and when the last of any round ended.
  begun: Size = 0,
  idle_since: Int = 0,
  current: Progress? = none,
}
  claim @begun <= @entries.size
  claim if @current is some(progress) { progress.is_abandoned or @entries.has(progress.head) }

pub data Entry { visit: Visit? = none, account: Account? = none }

// The visit that's under way, with the account that it will leave. It's abandoned if a new list
// leaves its head out.
type Progress { head: Address, tries_left: Int, account: Account?, is_abandoned: Bool = false }

pub spec fn Rounds.has_counted(self, promised: [Int], now: Int) -> Bool {
  opaque
  (every _, entry in @entries { tally.agrees_with(entry.account, promised, now) })
    and if @current is some(progress) { tally.agrees_with(progress.account, promised, now) }
}

pub fn Rounds.new() -> Rounds { Rounds {} }

pub fn Rounds.replace_list(edit self, heads: [Address], rest: Size) fails RepeatedAddress {
  claim fails == any later in 0..heads.size { heads[..later].has(heads[later]) }
  claim if fails { identical(self, old self) } else { @entries.keys() == heads }
  claim if succeeds {
    every head, entry in @entries { entry == ((old @entries).get(head) else Entry {}) }
  }

  var entries = Map<Address, Entry>()
  for at, address in heads {
    invariant entries.keys() == heads[..at]
    invariant every head, entry in entries { entry == (@entries.get(head) else Entry {}) }

    // The prover can find this one, but it shows why a list that gets through has no repeat.
    invariant every later in 0..at { not heads[..later].has(heads[later]) }

    if entries.has(address) { fail RepeatedAddress { address } }
    entries[address] = @entries.get(address) else Entry {}
  }

  if edit @current is some(progress) and not entries.has(progress.head) {
    progress.is_abandoned = true
  }

  (@entries, @rest, @begun) = (entries, rest, 0)
}

pub fn Rounds.is_visiting(self) -> Bool { @current is not none }

// What the calibrator is working for. Between visits, that can only be the caller.
pub fn Rounds.errand(self) -> Errand {
  progress = @current else return :calibration
  if progress.is_abandoned { return :abandoned }
  life = progress.account.map(account => account.next_life()) else 0
  :visit(Attempt { is_last: progress.tries_left == 1, life })
}

// Returns the head to try now, and begins a visit if one is due.
pub fn Rounds.begin_try(edit self, now: Int) -> Address? {
  claim identical(@entries, old @entries) and (result is not none) == @is_visiting()

  if @current is some(progress) { return progress.head }
  if @begun == @entries.size {
    if @entries.is_empty() or now - @idle_since < @rest { return none }
    @begun = 0
  }

  (head, entry) = (@entries.key_at(@begun), @entries.value_at(@begun))
  has_failed = entry.visit is some(last) and is_worth_retrying(last.outcome)
  @current = Progress { head, tries_left: if has_failed { 1 } else { 3 }, account: entry.account }
  @begun += 1
  head
}

pub fn Rounds.end_try(edit self, outcome: Outcome, sample: Sample?, now: Int) {
  edit progress = @current else return
  progress.tries_left -= 1
  if sample is some(taken) {
    progress.account = tally.with_sample(progress.account, taken)
  }

  if not progress.is_abandoned {
    if is_worth_retrying(outcome) and progress.tries_left > 0 { return }
    edit entry = @entries.get(progress.head) else panic("a visit is abandoned if it isn't listed")
    entry = Entry { visit: Visit { outcome, ended_at: now }, account: progress.account }
  }

  (@current, @idle_since) = (none, now)
}

// A lost message or a path that's changing can cause these two, and be gone by the next try.
fn is_worth_retrying(outcome: Outcome) -> Bool { outcome is :no_answer | :asymmetric }

pub fn Rounds.record(self, head: Address) -> Record? {
  entry = try @entries.get(head)
  Record { visit: entry.visit, tally: entry.account.map(account => account.tally()) }
}

pub fn Rounds.all_calibrated(self) -> Bool {
  @entries.all((_, entry) => entry.visit?.outcome is some(:calibrated(_)))
}
