import ./tests/helpers { graded }
import ./tests/model { Phrase, Word, best_tally, expand, spell, write }

test "a collection's rate comes from summed counts" {
  // The items' own rates are 100% and 0%, whose average would be 50%.
  result = graded([("yes", "no"), ("a b c d e f g h i (j)", "a b c d e f g h i")])
  expect result.counts == Counts { matches: 9, substitutions: 1 }
  expect result.error_rate() == 0.1
}

test "a silent item adds its extras, and nothing to the length" {
  expect graded([("", "uh"), ("", ""), ("a b", "a b")]).error_rate() == 0.5
}

test "an empty collection has no errors" {
  expect graded([]).counts == Counts {} and graded([]).error_rate() == 0.0
}

test "each reference needs exactly one output" {
  expect grade([Reference.words("a")], []) fails SizeMismatch { references: 1, outputs: 0 }
  expect grade([], [words("a")]) fails SizeMismatch { references: 0, outputs: 1 }
  expect "{SizeMismatch { references: 2, outputs: 1 }}" == "got 1 output for 2 references"
}

test "mistakes are listed commonest first, and ties by their tokens" {
  result = graded([
    ("two b", "to d"),
    ("b two", "c to"),
    ("to", "two"),
    ("the a x the", "x"),
    ("x", "uh x um um"),
  ])

  expect result.confusions() == [
    Confusion { expected: "two", produced: "to", count: 2 },
    Confusion { expected: "b", produced: "c", count: 1 },
    Confusion { expected: "b", produced: "d", count: 1 },
    Confusion { expected: "to", produced: "two", count: 1 },
  ]

  expect result.omitted_tokens()
    == [TokenCount { token: "the", count: 2 }, TokenCount { token: "a", count: 1 }]

  expect result.extra_tokens()
    == [TokenCount { token: "um", count: 2 }, TokenCount { token: "uh", count: 1 }]
}

test "totals are the model's, and the lists have every mistake" (
  items: List<(Phrase, List<Word>)>,
) {
  references = items.map(item => Reference.words(write(item.0)))
  outputs = items.map(item => spell(item.1))
  result = grade(references, outputs)
  tallies = items.map(item => best_tally(expand(item.0), spell(item.1)))
  expect result.counts == Counts {
    matches: tallies.sum(tally => tally.matches),
    substitutions: tallies.sum(tally => tally.substitutions),
    omissions: tallies.sum(tally => tally.omissions),
    extras: tallies.sum(tally => tally.extras),
  }

  expect result.confusions().sum(entry => entry.count) == result.counts.substitutions
  expect result.omitted_tokens().sum(entry => entry.count) == result.counts.omissions
  expect result.extra_tokens().sum(entry => entry.count) == result.counts.extras
  expect grade(references.reversed(), outputs.reversed()).confusions() == result.confusions()
}

// Lists each different mistake once, with how often it's there: commonest first, and then in the
// order of their tokens.
fn ranked(mistakes: [Step]) -> List<(Step, Int)> {
  in_order =
    Set.of(mistakes).keys().sorted_by(step => (step.expected() else "", step.produced() else ""))
  var ranking = List<(Step, Int)>()
  for count in reverse 1..=mistakes.size {
    for step in in_order {
      if mistakes.count(other => other == step) == count { ranking.push((step, count)) }
    }
  }

  ranking
}

test "each mistake is listed once, with its count and in its place" (
  items: List<(List<Word>, List<Word>)>,
) {
  references = items.map(item => Reference.exact(spell(item.0)))
  result = grade(references, items.map(item => spell(item.1)))
  steps = result.alignments.flat_map(alignment => alignment.steps)
  expect result.confusions()
      .map(entry => (Step.substituted(entry.expected, entry.produced), entry.count))
    == ranked(steps.filter(step => step is :substituted(_, _)))
  expect result.omitted_tokens().map(entry => (Step.omitted(entry.token), entry.count))
    == ranked(steps.filter(step => step is :omitted(_)))
  expect result.extra_tokens().map(entry => (Step.extra(entry.token), entry.count))
    == ranked(steps.filter(step => step is :extra(_)))
}
