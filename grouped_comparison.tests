import random
import ./tests/helpers {
  NamedOutputs, TwoSystems, compared_by_group, dealt_into, for_first, for_second,
}
import ./tests/model { Phrase, Speaker, Word, best_tally, expand, spell, write }

fn ungrouped(items: [NamedOutputs], resampling: Resampling = Resampling {}) -> Comparison {
  compare(
    List.filled(items.size, Reference.words("a b")),
    items.map(item => words(item.first)),
    items.map(item => words(item.second)),
    resampling,
  )
}

fn renamed(items: [NamedOutputs], name_at: fn(Int) -> Text) -> List<NamedOutputs> {
  List.filled_by(items.size, at => NamedOutputs { ..items[at], name: name_at(at) })
}

test "a lead on six groups wins at 95%" {
  result = compared_by_group(dealt_into(6))
  expect result.first_ahead == 120 and result.first_groups_ahead == 6
  expect result.luck == Luck { as_far: 2, outcomes: 64 } and result.verdict() == :first_wins
}

test "a lead on fewer groups doesn't win, however many items they hold" {
  result = compared_by_group(dealt_into(each(1..=5)))
  expect result.first_ahead == 120 and result.verdict() == :too_few_items
}

test "a lead of seven groups to one is luck 7.03% of the time" {
  items = helpers.seven_groups_to_one()
  expect compared_by_group(items).luck == Luck { as_far: 18, outcomes: 256 }
  expect compared_by_group(items).verdict() == :too_close
  expect compared_by_group(items, Resampling { confidence: 92 }).verdict() == :first_wins
}

// Six groups have one item for the first system, and twenty have one for each.
fn mostly_tied() -> List<NamedOutputs> {
  List.filled_by(6, at => for_first("alone {at}")) + List.filled_by(40, at => if at % 2 == 0 {
    for_first("{at / 2}")
  } else {
    for_second("{at / 2}")
  })
}

test "a group whose items cancel out is a tie" {
  result = compared_by_group(mostly_tied())
  expect result.first_groups_ahead == 6 and result.second_groups_ahead == 0
  expect result.first_ahead == 26 and result.second_ahead == 20 and result.differing_items == 46
  expect result.verdict() == :first_wins and ungrouped(mostly_tied()).verdict() == :too_close
}

test "with 16 groups that differ the chance is exact, however many items do" (seed: Int) {
  resampling = Resampling { draws: 200, seed }
  expect compared_by_group(mostly_tied(), resampling).luck == Luck { as_far: 2, outcomes: 64 }
  expect compared_by_group(dealt_into(16), resampling).luck == Luck { as_far: 2, outcomes: 65536 }
  expect compared_by_group(dealt_into(17), resampling).luck.outcomes == 201
}

test "a large group weighs more, and is listed by its difference" {
  result = compared_by_group(helpers.small_and_large())
  expect result.groups.map(group => (group.name, group.difference()))
    == [("bo", -0.5), ("ann", 1.0)]
  expect result.difference() == 0.1 - 0.45
  expect result.interval == Interval { low: -0.5, high: 1.0 } and result.verdict() == :too_close

  unsure = compared_by_group(helpers.small_and_large(), Resampling { confidence: 20 })
  expect unsure.interval == Interval { low: 0.1 - 0.45, high: 0.1 - 0.45 }
  expect unsure.verdict() == :too_few_items
}

// A group of one item. For each system, it gives a number of wrong words, and of words in all.
data GroupRates { name: Text, first: (Int, Int), second: (Int, Int) }

// Each system has an alternative of its own, so that their readings can differ in length.
fn compared_rates(items: [GroupRates]) -> GroupedComparison {
  compare_by_group(
    items.map(
      item => Reference.words("[{"a ".repeat(item.first.1)}|{"b ".repeat(item.second.1)}]")
    ),
    items.map(item => words("x ".repeat(item.first.0) + "a ".repeat(item.first.1 - item.first.0))),
    items.map(
      item => words("x ".repeat(item.second.0) + "b ".repeat(item.second.1 - item.second.0))
    ),
    items.map(item => item.name),
    Resampling { draws: 200 },
  )
}

test "groups with the same difference are listed by name, though their floats differ" {
  result = compared_rates([
    GroupRates { name: "bo", first: (3, 10), second: (2, 10) },
    GroupRates { name: "ann", first: (1, 10), second: (0, 10) },
  ])

  expect result.groups.map(group => group.name) == ["ann", "bo"]
  expect result.report(listed: 0).ends_with("""
    Groups
      Name   Items  A errors  A rate  B errors  B rate  Difference (points)
      "ann"      1         1  10.00%         0   0.00%                10.00
      "bo"       1         3  30.00%         2  20.00%                10.00
    """)
}

test "a group for each item is exactly like no groups" (seed: Int, more_draws: u8) {
  items = renamed(mostly_tied(), at => "{46 - at}")
  resampling = Resampling { draws: 200 + Int(more_draws), seed }
  (grouped, plain) = (compared_by_group(items, resampling), ungrouped(items, resampling))
  expect grouped.interval == plain.interval and grouped.luck == plain.luck
  expect grouped.verdict() == plain.verdict()
}

// More than 16 groups differ, so that the chance is estimated, and many tie in the list.
test "renaming the groups changes no interval, chance or verdict" (seed: Int) {
  items = List.filled_by(70, at => if at % 5 == 0 { for_second("") } else { for_first("") })
  resampling = Resampling { draws: 200, seed }
  rising = compared_by_group(renamed(items, at => "{at % 29}"), resampling)
  falling = compared_by_group(renamed(items, at => "{99 - at % 29}"), resampling)
  expect rising.luck.outcomes == 201 and rising.luck == falling.luck
  expect rising.interval == falling.interval and rising.verdict() == falling.verdict()
}

test "both systems' outputs are counted before the names" {
  references = List.filled(5, Reference.words("a"))
  (five, three) = (List.filled(5, words("a")), List.filled(3, words("a")))
  names = List.filled(each(0, 4, 6), Text("bo"))
  expect compare_by_group(references, five, five, names) fails GroupMismatch {
    references: 5,
    names: names.size,
  }

  expect compare_by_group(references, three, five, names) fails SizeMismatch {
    references: 5,
    outputs: 3,
  }

  expect compare_by_group(references, five, three, names) fails SizeMismatch {
    references: 5,
    outputs: 3,
  }
}

test "an empty collection has no groups, and no winner" {
  result = compared_by_group([])
  expect result.groups.is_empty() and result.verdict() == :too_close
}

type Collection = List<(Speaker, Phrase, List<Word>, List<Word>)> where it.size <= 12

test "a comparison by group is the model's, at any settings" (
  collection: Collection,
  confidence: Percent,
  seed: Int,
) {
  names = collection.map(item => Text(item.0.written))
  references = collection.map(item => Reference.words(write(item.1)))
  (ours, theirs) = (collection.map(item => spell(item.2)), collection.map(item => spell(item.3)))
  resampling = Resampling { confidence, draws: 200, seed }
  result = compare_by_group(references, ours, theirs, names, resampling)

  plain = compare(references, ours, theirs, resampling)
  expect result.first == plain.first and result.second == plain.second
  expect result.first_ahead == plain.first_ahead and result.second_ahead == plain.second_ahead
  expect result.differing_items == plain.differing_items
    and result.difference() == plain.difference()

  first =
    model.group_tallies(names, collection.map(item => best_tally(expand(item.1), spell(item.2))))
  second =
    model.group_tallies(names, collection.map(item => best_tally(expand(item.1), spell(item.3))))
  (low, high) = model.bootstrap(first, second, confidence, 200, seed)
  expect result.interval == Interval { low, high }

  errors = List.filled_by(first.size, at => {
    (model.errors_in_all([first[at]]), model.errors_in_all([second[at]]))
  })

  expect result.first_groups_ahead == errors.count(group => group.0 < group.1)
  expect result.second_groups_ahead == errors.count(group => group.1 < group.0)
  expect F64(result.luck.as_far) / F64(result.luck.outcomes) == model.chance_of_gap(errors)

  expect result.groups.map(group => group.positions).sorted() == model.groups_of(names)
  for group in result.groups {
    own = group.positions.map(at => references[at])
    expect group.name == names[group.positions[0]]
    expect group.first == grade(own, group.positions.map(at => ours[at]))
    expect group.second == grade(own, group.positions.map(at => theirs[at]))
    expect group.difference() == group.first.error_rate() - group.second.error_rate()
  }

  expect is_in_order(result.groups)
}

// Over a denominator that all four lengths divide, two groups' differences are whole numbers.
fn is_in_order(groups: [ComparedGroup]) -> Bool {
  for at in 1..groups.size {
    (above, below) = (groups[at - 1], groups[at])
    all = [above.first.counts, above.second.counts, below.first.counts, below.second.counts]
    var whole = 1
    for counts in all { whole *= max(counts.length(), 1) }

    rates = all.map(counts => counts.errors() * whole / max(counts.length(), 1))
    if (rates[0] - rates[1], above.name[..]) >= (rates[2] - rates[3], below.name[..]) {
      return false
    }
  }

  true
}

test "groups of all small rates are listed by exact difference, and then by name" (seed: Int) {
  var rates: List<(Int, Int)> = [(0, 0)]
  for length in [1, 2, 3, 5, 6, 10] {
    for errors in 0..length { rates.push((errors, length)) }
  }

  var rng = random.new(seed), items = List<GroupRates>()
  for at in 0..50 {
    (first, second) = (rates[rng.below(rates.size)], rates[rng.below(rates.size)])
    items.push(GroupRates { name: "{rng.below(100)} {at}", first, second })
  }

  expect is_in_order(compared_rates(items).groups)
}

test "a lower rate doesn't win with more errors, even on enough groups" {
  TwoSystems { references, wordy, terse } = helpers.wordy_against_terse(12, 60, 28)
  result = compare_by_group(references, terse, wordy, List.filled_by(100, at => "{at / 2}"))
  expect result.second_groups_ahead == 6 and result.interval.low > 0.0
  expect result.verdict() == :too_close
}

test "the second system wins on the same terms as the first" {
  (groups, verdict) = each((5, Verdict.too_few_items), (6, Verdict.second_wins))
  expect compared_by_group(dealt_into(groups).map(item => for_second(item.name))).verdict()
    == verdict
}

// A speaker's sentences, on which each system has a rate of its own.
fn speaker(name: Str, edit rng: random.Rng) -> List<NamedOutputs> {
  (first, second) = (rng.below(60), rng.below(60))
  var items = List<NamedOutputs>()
  for _ in 0..30 {
    first_output = if rng.below(100) < first { "a x" } else { "a b" }
    second_output = if rng.below(100) < second { "a x" } else { "a b" }
    items.push(NamedOutputs { name, first: first_output, second: second_output })
  }

  items
}

test "equally good systems whose rates vary by speaker seldom get a winner across speakers" {
  var rng = random.new(7), by_group = 0, by_item = 0
  for seed in 0..200 {
    var items = List<NamedOutputs>()
    for number in 0..20 { items.append(speaker("{number}", edit rng)) }
    resampling = Resampling { draws: 200, seed }
    if compared_by_group(items, resampling).verdict() is :first_wins | :second_wins {
      by_group += 1
    }

    if ungrouped(items, resampling).verdict() is :first_wins | :second_wins { by_item += 1 }
  }

  // At most 10 are expected, with a standard deviation of 3.1.
  expect by_group <= 16 and by_item >= 50
}
