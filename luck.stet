// The paired permutation test, which asks how often luck alone would put two systems' totals of
// errors so far apart.

part of scoring

// The first system's errors minus the second's, for each item where they differ. Swapping the
// counts of any other item changes nothing.
spec fn gaps_of(items: [Pair]) -> [Int] {
  items.map(item => errors_of(item.first) - errors_of(item.second)).filter(gap => gap != 0)
}

// If a fair coin decided whether to swap each item's counts, the chance of totals at least as far
// apart as the real ones would be within the risk that the confidence allows.
spec fn are_beyond_luck(gaps: [Int], confidence: Int) -> Bool {
  100 * ways_as_far(gaps, 0, gaps.sum().abs()) <= (1 << gaps.size) * (100 - confidence)
}

// The number of ways to keep or swap each gap that end at least `distance` from a tie.
spec fn ways_as_far(gaps: [Int], so_far: Int, distance: Int) -> Int {
  gap = gaps.first() else return if so_far.abs() >= distance { 1 } else { 0 }
  ways_as_far(gaps[1..], so_far + gap, distance) + ways_as_far(gaps[1..], so_far - gap, distance)
}
