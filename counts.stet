// How many tokens were right and wrong, in one alignment or in a whole collection.

part of scoring

pub data Counts {
  matches: Size = 0,
  substitutions: Size = 0,
  omissions: Size = 0,
  extras: Size = 0,
}

pub fn Counts.errors(self) -> Int { @substitutions + @omissions + @extras }

// The number of tokens in the chosen readings.
pub fn Counts.length(self) -> Int { @matches + @substitutions + @omissions }

// Errors for each token of the chosen readings, so 0.25 is 25%. Extras can take it above 1.
pub fn Counts.error_rate(self) -> F64 { rate(@errors(), @length()) }

fn rate(errors: Int, length: Int) -> F64 { F64(errors) / F64(divisor(length)) }

// Silence is a normal thing to test, so empty readings need a rate too. They count as one token,
// which gives a silent output 0, and still ranks the others by their extras.
fn divisor(length: Int) -> Int { max(length, 1) }

pub fn Counts.plus(self, other: Counts) -> Counts {
  Counts {
    matches: @matches + other.matches,
    substitutions: @substitutions + other.substitutions,
    omissions: @omissions + other.omissions,
    extras: @extras + other.extras,
  }
}
