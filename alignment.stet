// An output, set token by token against the reading that suits it best.

part of scoring

pub type Step =
  | matched(Text)
  | substituted(Text, Text)  // The reading's token, and then the output's.
  | omitted(Text)
  | extra(Text)

// The step's token from the reading, which an extra doesn't have.
pub fn Step.expected(self) -> Text? {
  match self {
    :matched(token) | :substituted(token, _) | :omitted(token) => token
    :extra(_) => none
  }
}

// The step's token from the output, which an omission doesn't have.
pub fn Step.produced(self) -> Text? {
  match self {
    :matched(token) | :substituted(_, token) | :extra(token) => token
    :omitted(_) => none
  }
}

pub type Alignment { pub readonly steps: List<Step> }

// Aligns an output with the most favorable reading: the one that gives it the fewest errors. Of
// several such, it takes the longest, which has the lowest rate, and then the most matches.
//
// It takes time, and a byte of memory, for each pair of an output token and a reference token.
pub fn Reference.align(self, output: [Text]) -> Alignment {
  Alignment { steps: best_steps(self, output) }
}

// The reading that was chosen.
pub fn Alignment.reading(self) -> List<Text> { @steps.filter_map(step => step.expected()) }

pub fn Alignment.output(self) -> List<Text> { @steps.filter_map(step => step.produced()) }

pub fn Alignment.counts(self) -> Counts {
  Counts {
    matches: @steps.count(step => step is :matched(_)),
    substitutions: @steps.count(step => step is :substituted(_, _)),
    omissions: @steps.count(step => step is :omitted(_)),
    extras: @steps.count(step => step is :extra(_)),
  }
}
