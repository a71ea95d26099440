import ../scoring { Grade, Reference }

// Grades pairs of a reference and an output, by words.
pub fn graded(items: [(Str, Str)]) -> Grade {
  references = items.map(item => Reference.words(item.0))
  scoring.grade(references, items.map(item => scoring.words(item.1)))
}
