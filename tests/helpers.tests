import ../scoring { Grade, GroupedGrade, Reference }

// Grades pairs of a reference and an output, by words.
pub fn graded(items: [(Str, Str)]) -> Grade {
  references = items.map(item => Reference.words(item.0))
  scoring.grade(references, items.map(item => scoring.words(item.1)))
}

// Grades triples of a group's name, a reference and an output, by words.
pub fn graded_by_group(items: [(Str, Str, Str)]) -> GroupedGrade {
  references = items.map(item => Reference.words(item.1))
  outputs = items.map(item => scoring.words(item.2))
  scoring.grade_by_group(references, outputs, items.map(item => Text(item.0)))
}

// Five items in four groups. One name is empty, and two differ only in case and tie on their rates.
pub fn speakers() -> GroupedGrade {
  graded_by_group([
    ("bo", "a b c d", "a b c d"),
    ("ann", "(um) a b", "um a x"),
    ("bo", "a", "x"),
    ("Ann", "b c d", "b c"),
    ("", "", "x y"),
  ])
}
