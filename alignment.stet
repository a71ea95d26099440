// An output, set token by token against the reading that suits it best.

part of scoring

pub type Step =
  | matched(Text)
  | substituted(Text, Text)  // The reading's token, and then the output's.
  | omitted(Text)
  | extra(Text)

// The step's token from the reading, which an extra doesn't have.
pub fn Step.expected(self) -> Text? {
  match self {
    :matched(token) | :substituted(token, _) | :omitted(token) => token
    :extra(_) => none
  }
}

// The step's token from the output, which an omission doesn't have.
pub fn Step.produced(self) -> Text? {
  match self {
    :matched(token) | :substituted(_, token) | :extra(token) => token
    :omitted(_) => none
  }
}

pub type Alignment { pub readonly steps: List<Step> }

// Aligns an output with the most favorable reading: the one that gives it the fewest errors. Of
// several such, it takes the longest, which has the lowest rate, and then the most matches. Among
// errors in a row, it pairs the tokens that are spelled most alike.
//
// It takes time, and a byte of memory, for each pair of an output token and a reference token.
pub fn Reference.align(self, output: [Text]) -> Alignment {
  claim @is_best_alignment(output, result.steps)
  claim every step in result.steps { is_labeled_right(step) }

  // The output has no errors exactly when it's a permitted reading.
  claim (errors_in(result.steps) == 0) == @permits(output)

  steps = paired_by_likeness(best_steps(self, output))
  proof no_errors_means_equal(steps)
  Alignment { steps }
}

// The reading that was chosen.
pub fn Alignment.reading(self) -> List<Text> {
  claim result == reading_of(@steps)

  @steps.filter_map(step => step.expected())
}

pub fn Alignment.output(self) -> List<Text> {
  claim result == output_of(@steps)

  @steps.filter_map(step => step.produced())
}

pub fn Alignment.counts(self) -> Counts {
  claim result.matches + result.substitutions + result.omissions == reading_of(@steps).size
  claim result.length() == reading_of(@steps).size
  claim result.matches + result.substitutions + result.extras == output_of(@steps).size
  claim result.matches == matches_in(@steps)
  claim result.errors() == errors_in(@steps)

  proof steps_add_up(@steps)
  Counts {
    matches: @steps.count(step => step is :matched(_)),
    substitutions: @steps.count(step => step is :substituted(_, _)),
    omissions: @steps.count(step => step is :omitted(_)),
    extras: @steps.count(step => step is :extra(_)),
  }
}

// The claims above are written in terms of these definitions.

// The steps spell out a permitted reading on one side, and the whole output on the other.
pub spec fn Reference.is_alignment(self, output: [Text], steps: [Step]) -> Bool {
  @permits(reading_of(steps)) and output_of(steps) == output
}

pub spec fn Reference.is_best_alignment(self, output: [Text], steps: [Step]) -> Bool {
  @is_alignment(output, steps) and every other: List<Step> {
    if @is_alignment(output, other) { is_no_worse(steps, other) }
  }
}

pub spec fn reading_of(steps: [Step]) -> [Text] {
  last = steps.last() else return []
  before = reading_of(steps[..steps.size - 1])
  match last {
    :matched(token) | :substituted(token, _) | :omitted(token) => before + [token]
    :extra(_) => before
  }
}

pub spec fn output_of(steps: [Step]) -> [Text] {
  last = steps.last() else return []
  before = output_of(steps[..steps.size - 1])
  match last {
    :matched(token) | :substituted(_, token) | :extra(token) => before + [token]
    :omitted(_) => before
  }
}

// A token is never said to be confused with itself.
pub spec fn is_labeled_right(step: Step) -> Bool {
  if step is :substituted(expected, produced) { expected != produced } else { true }
}

pub spec fn matches_in(steps: [Step]) -> Int { steps.count(step => step is :matched(_)) }
pub spec fn errors_in(steps: [Step]) -> Int { steps.size - matches_in(steps) }

// Fewer errors are better, then a longer reading, and then more matches.
pub spec fn is_no_worse(a: [Step], b: [Step]) -> Bool {
  if errors_in(a) != errors_in(b) { return errors_in(a) < errors_in(b) }
  if reading_of(a).size != reading_of(b).size { return reading_of(a).size > reading_of(b).size }
  matches_in(a) >= matches_in(b)
}
