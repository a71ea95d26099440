// The paired bootstrap, which estimates how much the gap between two error rates depends on which
// items happened to be in the collection.

part of scoring

pub type Percent = Int where 1 <= it <= 99

// With fewer, a 99% interval would have no draw outside it, and would be narrower than it claims.
pub type Draws = Int where it >= 200

// The same seed gives the same interval on every run.
pub data Resampling { confidence: Percent = 95, draws: Draws = 10_000, seed: Int = 0 }

// Bounds on the first system's error rate minus the second's. Below 0, the first is better.
pub data Interval { low: F64, high: F64 }

// One item's counts for both systems. They're drawn together, so that an item that's hard for both
// doesn't widen the interval.
type Pair { first: Counts, second: Counts }

fn Pair.difference(self) -> F64 { @first.error_rate() - @second.error_rate() }

fn resampled_interval(items: [Pair], resampling: Resampling) -> Interval {
  var rng = random.new(resampling.seed), differences = List<F64>()
  for _ in 0..resampling.draws { differences.push(resample(items, edit rng).difference()) }
  central_interval(differences, resampling.confidence)
}

// Sums as many items as there are, drawn with replacement.
fn resample(items: [Pair], edit rng: random.Rng) -> Pair {
  var first = Counts {}, second = Counts {}
  for _ in 0..items.size {
    item = items[rng.below(items.size)]
    first = first.plus(item.first)
    second = second.plus(item.second)
  }

  Pair { first, second }
}

// Leaves out as many values at each end as the confidence allows.
fn central_interval(values: [F64], confidence: Percent) -> Interval {
  require not values.is_empty()
  claim 200 * values.count(value => value < result.low) <= values.size * (100 - confidence)
  claim 200 * values.count(value => value > result.high) <= values.size * (100 - confidence)
  claim if values.all(value => not value.is_nan()) { result.is_central(values, confidence) }

  sorted = values.sorted()
  tail = values.size * (100 - confidence) / 200
  proof if values.all(value => not value.is_nan()) {
    place_bounds_counts(values, sorted, tail)
    place_bounds_counts(values, sorted, values.size - 1 - tail)
  }

  Interval { low: sorted[tail], high: sorted[values.size - 1 - tail] }
}

// Each end leaves out at most half of the share that the confidence allows, and would leave out
// more than that if it moved inward at all. So only one interval fits.
pub spec fn Interval.is_central(self, values: [F64], confidence: Int) -> Bool {
  allowed = values.size * (100 - confidence)
  200 * values.count(value => value < @low) <= allowed
    and 200 * values.count(value => value <= @low) > allowed
    and 200 * values.count(value => value > @high) <= allowed
    and 200 * values.count(value => value >= @high) > allowed
}
