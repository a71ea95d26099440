// The paired bootstrap, which estimates how much the gap between two error rates depends on which
// items happened to be in the collection.

part of scoring

pub type Percent = Int where 1 <= it <= 99

// With fewer, a 99% interval would have no draw outside it, and would be narrower than it claims.
pub type Draws = Int where it >= 200

// The same seed gives the same interval on every run.
pub data Resampling { confidence: Percent = 95, draws: Draws = 10_000, seed: Int = 0 }

// Bounds on the first system's error rate minus the second's. Below 0, the first is better.
pub data Interval { low: F64, high: F64 }

fn resampled_interval(items: [BothCounts], resampling: Resampling) -> Interval {
  claim result.is_bootstrap_of(items, resampling)

  var rng = random.new(resampling.seed), differences = List<F64>()
  for draw in 0..resampling.draws {
    invariant rng == generator_for(resampling, items, draw)
    invariant identical(differences, drawn_differences(items, resampling, draw))

    differences.push(resample(items, edit rng).difference())
  }

  central_interval(differences, resampling.confidence)
}

// Sums as many items as there are, drawn with replacement. Both systems get the same ones, so that
// an item that's hard for both doesn't widen the interval.
fn resample(items: [BothCounts], edit rng: random.Rng) -> BothCounts {
  claim result.is_sum_of(picks(old rng, items, items.size))
  claim rng == after_picks(old rng, items, items.size)

  var first = Counts {}, second = Counts {}
  for count in 0..items.size {
    invariant rng == after_picks(old rng, items, count)
    invariant BothCounts { first, second }.is_sum_of(picks(old rng, items, count))

    item = items[rng.below(items.size)]
    first = first.plus(item.first)
    second = second.plus(item.second)
  }

  BothCounts { first, second }
}

// Leaves out as many values at each end as the confidence allows.
fn central_interval(values: [F64], confidence: Percent) -> Interval {
  require not values.is_empty()
  claim 200 * values.count(value => value < result.low) <= values.size * (100 - confidence)
  claim 200 * values.count(value => value > result.high) <= values.size * (100 - confidence)
  claim if values.all(value => not value.is_nan()) { result.is_central(values, confidence) }

  sorted = values.sorted()
  tail = values.size * (100 - confidence) / 200
  proof if values.all(value => not value.is_nan()) {
    place_bounds_counts(values, sorted, tail)
    place_bounds_counts(values, sorted, values.size - 1 - tail)
  }

  Interval { low: sorted[tail], high: sorted[values.size - 1 - tail] }
}

// The claims above are written in terms of these definitions.

spec fn Interval.is_bootstrap_of(self, items: [BothCounts], resampling: Resampling) -> Bool {
  @is_central(drawn_differences(items, resampling, resampling.draws), resampling.confidence)
}

// Each end leaves out at most half of the share that the confidence allows, and would leave out
// more than that if it moved inward at all. So only one interval fits.
spec fn Interval.is_central(self, values: [F64], confidence: Int) -> Bool {
  allowed = values.size * (100 - confidence)
  200 * values.count(value => value < @low) <= allowed
    and 200 * values.count(value => value <= @low) > allowed
    and 200 * values.count(value => value > @high) <= allowed
    and 200 * values.count(value => value >= @high) > allowed
}

// A draw picks as many items as there are, and both systems' rates come from those same items.
spec fn drawn_differences(items: [BothCounts], resampling: Resampling, draws: Int) -> [F64] {
  if draws <= 0 { return [] }
  drawn = picks(generator_for(resampling, items, draws - 1), items, items.size)
  difference = rate_of(
    drawn.sum(item => errors_of(item.first)),
    drawn.sum(item => length_of(item.first)),
  ) - rate_of(drawn.sum(item => errors_of(item.second)), drawn.sum(item => length_of(item.second)))
  drawn_differences(items, resampling, draws - 1) + [difference]
}

spec fn rate_of(errors: Int, length: Int) -> F64 {
  // A claim's sums have no limit, but those of any call that returns are in this range.
  if not (0 <= errors <= Int.max_value() and length <= Int.max_value()) { return 0.0 }
  F64(errors) / F64(max(length, 1))
}

spec fn BothCounts.is_sum_of(self, items: [BothCounts]) -> Bool {
  errors_of(@first) == items.sum(item => errors_of(item.first))
    and length_of(@first) == items.sum(item => length_of(item.first))
    and errors_of(@second) == items.sum(item => errors_of(item.second))
    and length_of(@second) == items.sum(item => length_of(item.second))
}

// The generator as a draw begins, which is as the draw before left it.
spec fn generator_for(resampling: Resampling, items: [BothCounts], draw: Int) -> random.Rng {
  if draw <= 0 { return random.new(resampling.seed) }
  after_picks(generator_for(resampling, items, draw - 1), items, items.size)
}

// The next items that a generator picks. Each time, it picks from all of them.
spec fn picks(start: random.Rng, items: [BothCounts], count: Int) -> [BothCounts] {
  if not 0 < count <= items.size <= Size.max_items() { return [] }
  var rng = after_picks(start, items, count - 1)
  at = rng.below(items.size)
  picks(start, items, count - 1) + [items[at]]
}

spec fn after_picks(start: random.Rng, items: [BothCounts], count: Int) -> random.Rng {
  if not 0 < count <= items.size <= Size.max_items() { return start }
  var rng = after_picks(start, items, count - 1)
  _ = rng.below(items.size)
  rng
}
