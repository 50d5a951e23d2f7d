// Each reading is a life and its count of firings.
fn fired_over(readings: List<(u16, Count)>) -> Int? {
  var account: Account? = none
  for (life, fired) in readings {
    account = with_sample(account, Sample { tick: 0, due: 0, life, counts: Counts { fired } })
  }

  account?.total.fired
}

test fired_over {
  [(4, 10)]                                   => 0
  [(4, 10), (4, 10), (4, 13)]                 => 3
  [(4, 10), (4, 5_000_000_010)]               => 5_000_000_000

  // The head restarts.
  [(4, 10), (4, 13), (5, 20), (6, 1), (6, 2)] => 25
  [(65_535, 10), (0, 2)]                      => 2

  // Another head answers.
  [(4, 10), (9, 50), (9, 51)]                 => 1
  [(4, 10), (4, 7), (4, 8)]                   => 1
  [(4, 0), (4, 1), (5, Int.max_value())]      => 1
}
