// An item whose readings have ten tokens.
fn item(first_errors: Size, second_errors: Size) -> BothCounts {
  BothCounts {
    first: Counts { matches: 10 - first_errors, substitutions: first_errors },
    second: Counts { matches: 10 - second_errors, substitutions: second_errors },
  }
}

test "the interval leaves out the same share at each end" {
  values = List.filled_by(1000, n => F64(n * 7 % 1000))
  expect central_interval(values, 95) == Interval { low: 25.0, high: 974.0 }
  expect central_interval(values, 99) == Interval { low: 5.0, high: 994.0 }
  expect central_interval([2.0], 1) == Interval { low: 2.0, high: 2.0 }
}

test "the interval agrees with the binomial distribution" {
  // The number of bad items in a draw is Binomial(100, 0.5), whose central 90% is 42 to 58.
  items = List.filled(50, item(10, 0)) + List.filled(50, item(0, 0))
  expect resampled_interval(items, Resampling { confidence: 90 })
    == Interval { low: 0.42, high: 0.58 }
}

test "both systems get the same items in each draw" {
  // The items vary widely, but the first system has one more error on every one.
  items = List.filled_by(10, errors => item(errors + 1, errors))
  interval = resampled_interval(items, Resampling {})
  expect (interval.low - 0.1).abs() < 1e-12 and (interval.high - 0.1).abs() < 1e-12
}

test "a draw's rates come from its summed counts, and each system's own readings" {
  // Half of the draws have one of each, for 1/10 - 1/20. Averaged rates would give 1/2 - 1/8.
  items = [
    BothCounts { first: Counts { omissions: 1 }, second: Counts { matches: 3, omissions: 1 } },
    BothCounts { first: Counts { matches: 9 }, second: Counts { matches: 16 } },
  ]

  expect resampled_interval(items, Resampling { confidence: 20 })
    == Interval { low: 0.05, high: 0.05 }
}

test "a draw of only silent items still has a difference" {
  items = [BothCounts { first: Counts { extras: 1 }, second: Counts {} }, item(0, 0)]
  expect resampled_interval(items, Resampling {}) == Interval { low: 0.0, high: 2.0 }
}

test "the seed decides the draws" {
  items = List.filled_by(300, n => item(n * n % 11, n % 7))
  interval = resampled_interval(items, Resampling { draws: 200, seed: 1 })
  expect resampled_interval(items, Resampling { draws: 200, seed: 1 }) == interval
  expect resampled_interval(items, Resampling { draws: 200, seed: 2 }) != interval
}
