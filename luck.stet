// The paired permutation test, which asks how often luck alone would put two systems' totals of
// errors so far apart.

part of scoring

// Where no more items than this differ in errors, every way of swapping them is tried.
const most_for_exact_chance = 16

// Suppose that on each item a fair coin decided whether to swap the two systems' error counts.
// Their totals would be at least as far apart as the real ones in `as_far` out of `outcomes`.
pub data Luck { as_far: Size, outcomes: Size }

// The chance is kept as a fraction, so that rounding can't decide where it equals the risk.
fn Luck.is_unlikely(self, confidence: Percent) -> Bool {
  100 * @as_far <= @outcomes * (100 - confidence)
}

fn luck_of(items: [BothCounts], resampling: Resampling) -> Luck {
  claim result.is_of(gaps_of(items), resampling)

  gaps = items.map(item => item.first.errors() - item.second.errors()).filter(gap => gap != 0)
  if gaps.size <= most_for_exact_chance {
    exact_luck(gaps)
  } else {
    estimated_luck(gaps, resampling)
  }
}

fn exact_luck(gaps: [Int]) -> Luck {
  claim result.as_far == ways_as_far(gaps, 0, gaps.sum().abs())
  claim result.outcomes == 1 << gaps.size

  distance = gaps.sum().abs()
  var totals: List<Int> = [0]
  for at, gap in gaps {
    invariant totals.size == 1 << at
    invariant totals.sum(total => ways_as_far(gaps[at..], total, distance))
      == ways_as_far(gaps, 0, distance)

    totals = totals.map(total => total + gap) + totals.map(total => total - gap)
  }

  Luck { as_far: totals.count(total => total.abs() >= distance), outcomes: totals.size }
}

fn estimated_luck(gaps: [Int], resampling: Resampling) -> Luck {
  claim result.as_far >= 1 and result.outcomes == resampling.draws + 1

  distance = gaps.sum().abs()

  // The real totals count as one more outcome, or too few draws could make luck look impossible.
  var rng = random.stream(resampling.seed, 1), as_far = 1
  for _ in 0..resampling.draws {
    if swapped_total(gaps, edit rng).abs() >= distance { as_far += 1 }
  }

  Luck { as_far, outcomes: resampling.draws + 1 }
}

// Sums the gaps, swapping each on the toss of a coin. For speed, each random bit is one toss.
fn swapped_total(gaps: [Int], edit rng: random.Rng) -> Int {
  var total = 0
  for chunk in gaps.chunks(64) {
    var coins = rng.next()
    for gap in chunk {
      total += if (coins & 1) == 0 { gap } else { -gap }
      coins >>= 1
    }
  }

  total
}

// The claims on luck are written in terms of these definitions.

// Up to 16 gaps, the chance is exact. With more, it's out of the caller's draws, and is never 0.
spec fn Luck.is_of(self, gaps: [Int], resampling: Resampling) -> Bool {
  if gaps.size <= 16 {
    @as_far == ways_as_far(gaps, 0, gaps.sum().abs()) and @outcomes == 1 << gaps.size
  } else {
    @as_far >= 1 and @outcomes == resampling.draws + 1
  }
}

// The first system's errors minus the second's, for each item where they differ. Swapping the
// counts of any other item changes nothing.
spec fn gaps_of(items: [BothCounts]) -> [Int] {
  items.map(item => errors_of(item.first) - errors_of(item.second)).filter(gap => gap != 0)
}

// If a fair coin decided whether to swap each item's counts, the chance of totals at least as far
// apart as the real ones would be within the risk that the confidence allows.
spec fn are_beyond_luck(gaps: [Int], confidence: Int) -> Bool {
  100 * ways_as_far(gaps, 0, gaps.sum().abs()) <= (1 << gaps.size) * (100 - confidence)
}

// The number of ways to keep or swap each gap that end at least `distance` from a tie.
spec fn ways_as_far(gaps: [Int], so_far: Int, distance: Int) -> Int {
  gap = gaps.first() else return if so_far.abs() >= distance { 1 } else { 0 }
  ways_as_far(gaps[1..], so_far + gap, distance) + ways_as_far(gaps[1..], so_far - gap, distance)
}
