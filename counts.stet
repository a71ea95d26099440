// How many tokens were right and wrong, in one alignment or in a whole collection.

part of scoring

pub data Counts {
  matches: Size = 0,
  substitutions: Size = 0,
  omissions: Size = 0,
  extras: Size = 0,
}

pub fn Counts.errors(self) -> Int { @substitutions + @omissions + @extras }

// The number of tokens in the chosen readings.
pub fn Counts.length(self) -> Int { @matches + @substitutions + @omissions }

// Errors for each token of the chosen readings, so 0.25 is 25%. Extras can take it above 1.
pub fn Counts.error_rate(self) -> F64 { rate(@errors(), @length()) }

fn rate(errors: Int, length: Int) -> F64 { F64(errors) / F64(divisor(length)) }

// Silence is a normal thing to test, so empty readings need a rate too. They count as one token,
// which gives a silent output 0, and still ranks the others by their extras.
fn divisor(length: Int) -> Int { max(length, 1) }

pub fn Counts.plus(self, other: Counts) -> Counts {
  Counts {
    matches: @matches + other.matches,
    substitutions: @substitutions + other.substitutions,
    omissions: @omissions + other.omissions,
    extras: @extras + other.extras,
  }
}

// Both systems' counts for one item, one group or a whole collection.
type BothCounts { first: Counts, second: Counts }

fn BothCounts.of(first: Grade, second: Grade) -> BothCounts {
  BothCounts { first: first.counts, second: second.counts }
}

// The first system's error rate minus the second's.
fn BothCounts.difference(self) -> F64 {
  claim not result.is_nan()

  @first.error_rate() - @second.error_rate()
}

// The numbers of items or groups on which the first system made fewer errors, and on which the
// second did.
fn count_ahead(counts: [BothCounts]) -> (Size, Size) {
  claim result.0 == counts.count(both => errors_of(both.first) < errors_of(both.second))
  claim result.1 == counts.count(both => errors_of(both.second) < errors_of(both.first))

  (
    counts.count(both => both.first.errors() < both.second.errors()),
    counts.count(both => both.second.errors() < both.first.errors()),
  )
}

// The claims on counts are written in terms of these definitions.

spec fn errors_of(counts: Counts) -> Int { counts.substitutions + counts.omissions + counts.extras }

spec fn length_of(counts: Counts) -> Int {
  counts.matches + counts.substitutions + counts.omissions
}

spec fn Counts.is_sum_of(self, parts: [Counts]) -> Bool {
  @matches == parts.sum(each => each.matches)
    and @substitutions == parts.sum(each => each.substitutions)
    and @omissions == parts.sum(each => each.omissions)
    and @extras == parts.sum(each => each.extras)
}
