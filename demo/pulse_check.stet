import triglink { Address, Head, Outcome, Source, Tally }
import triglink/simulation { Network }

type Verdict = whole | pulse_lost | cant_tell | not_yet

data Entry { outcome: Outcome, tally: Tally }

// Adds what the head's latest visit found, if that's new. Call this after each `listen` or `run`.
fn note_visit(edit log: List<Entry>, source: Source, head: Address) {
  if source.record(head) is some(record) and record.visit is some(visit) {
    entry = Entry { outcome: visit.outcome, tally: record.tally else return }
    if log.last() != entry { log.push(entry) }
  }
}

// `first` and `last` are the ticks that `trigger` returned for the part's first and last pulses.
fn check_part(log: [Entry], first: Int, last: Int) -> Verdict {
  after = log.find_where(entry => entry.tally.end > last) else return :not_yet
  before = log.find_last_where(entry => entry.tally.end <= first) else return :cant_tell
  (was, now) = (log[before].tally, log[after].tally)

  // A head with a stale pad fires early or late, and its count can then hide a lost pulse. So the
  // visit before these has to have found the same path too, unless there was none.
  if before == 0 and was.end != was.start { return :cant_tell }
  is_steady = log[max(before - 1, 0)..after + 1].all(entry => {
    entry.outcome == log[after].outcome and entry.tally.start == now.start
  })

  if not is_steady or log[after].outcome is not :calibrated(_) { return :cant_tell }
  if now.fired - was.fired == now.due - was.due { :whole } else { :pulse_lost }
}

fn main() {
  var network = Network(Source(250, reach: 300)), log = List<Entry>()
  fiber = network.add_head(Head(1), 120)
  network.source.watch([1], rest: 5000)
  cut_part(edit network, edit log)  // cant_tell, since the head has no tally yet
  cut_part(edit network, edit log)  // whole
  network.flip_bits(fiber, network.source.now + 121, 1)
  cut_part(edit network, edit log)  // pulse_lost
  network.resize_fiber(fiber, 115)
  cut_part(edit network, edit log)  // cant_tell, since the path has drifted
}

// Offers 100 pulses, and prints the verdict once there is one.
fn cut_part(edit network: Network, edit log: List<Entry>) {
  var promised = List<Int>()
  while promised.size < 100 or check_part(log, promised[0], promised[99]) is :not_yet {
    if promised.size < 100 { promised.push(network.source.trigger(7)) }
    network.run(20)
    note_visit(edit log, network.source, 1)
  }

  Console.print("{check_part(log, promised[0], promised[99])}")
}
