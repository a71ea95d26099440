import ../scoring { Alignment, Grade, GroupedComparison, GroupedGrade, Reference, Resampling }

// Aligns an output with a reference, by words.
pub fn aligned(reference: Str, output: Str) -> Alignment {
  Reference.words(reference).align(scoring.words(output))
}

// Grades pairs of a reference and an output, by words.
pub fn graded(items: [(Str, Str)]) -> Grade {
  references = items.map(item => Reference.words(item.0))
  scoring.grade(references, items.map(item => scoring.words(item.1)))
}

// Grades triples of a group's name, a reference and an output, by words.
pub fn graded_by_group(items: [(Str, Str, Str)]) -> GroupedGrade {
  references = items.map(item => Reference.words(item.1))
  outputs = items.map(item => scoring.words(item.2))
  scoring.grade_by_group(references, outputs, items.map(item => Text(item.0)))
}

// Five items in four groups. One name is empty, and two differ only in case and tie on their rates.
pub fn speakers() -> GroupedGrade {
  graded_by_group([
    ("bo", "a b c d", "a b c d"),
    ("ann", "(um) a b", "um a x"),
    ("bo", "a", "x"),
    ("Ann", "b c d", "b c"),
    ("", "", "x y"),
  ])
}

// An item of the group `name`, with two systems' outputs for the reference "a b".
pub data NamedOutputs { name: Text, first: Text, second: Text }

pub fn for_first(name: Str) -> NamedOutputs { NamedOutputs { name, first: "a b", second: "a x" } }
pub fn for_second(name: Str) -> NamedOutputs { NamedOutputs { name, first: "a x", second: "a b" } }

pub fn compared_by_group(
  items: [NamedOutputs],
  resampling: Resampling = Resampling {},
) -> GroupedComparison {
  scoring.compare_by_group(
    List.filled(items.size, Reference.words("a b")),
    items.map(item => scoring.words(item.first)),
    items.map(item => scoring.words(item.second)),
    items.map(item => item.name),
    resampling,
  )
}

// 120 items that are all for the first system, dealt in turn into groups.
pub fn dealt_into(groups: Size) -> List<NamedOutputs> {
  List.filled_by(120, at => for_first("{at % groups}"))
}

// Seven groups of ten items for the first system, and one for the second.
pub fn seven_groups_to_one() -> List<NamedOutputs> {
  List.filled_by(80, at => if at < 70 { for_first("{at / 10}") } else { for_second("7") })
}

// The first system gets all of a small group wrong, and all of a large one right.
pub fn small_and_large() -> List<NamedOutputs> {
  [NamedOutputs { name: "ann", first: "x x", second: "a b" }] + List.filled(9, for_first("bo"))
}

pub data TwoSystems {
  references: List<Reference>,
  wordy: List<List<Text>>,
  terse: List<List<Text>>,
}

// The wordy system says the optional words, and has no error, one or two on these numbers of items.
// The terse one leaves them out, and has one error on each.
pub fn wordy_against_terse(with_none: Size, with_one: Size, with_two: Size) -> TwoSystems {
  wordy = List.filled(with_none, scoring.words("um you know a b c d"))
    + List.filled(with_one, scoring.words("um you know a b c x"))
    + List.filled(with_two, scoring.words("um you know a b x x"))
  TwoSystems {
    references: List.filled(wordy.size, Reference.words("(um) (you know) a b c d")),
    terse: List.filled(wordy.size, scoring.words("a b c x")),
    wordy,
  }
}
