// Why the interval is the central one. None of this is compiled.

part of scoring

// A value's place in the sorted list says how many can be on each side of it.
proof fn place_bounds_counts(values: [F64], sorted: [F64], at: Int) {
  require is_permutation(sorted, values), 0 <= at < sorted.size
  require every i in 0..at + 1 { sorted[i] <= sorted[at] }
  require every i in at..sorted.size { sorted[i] >= sorted[at] }
  claim values.count(value => value <= sorted[at]) >= at + 1
  claim values.count(value => value >= sorted[at]) >= values.size - at

  prove sorted[..at + 1].count(value => value <= sorted[at]) == at + 1
}
