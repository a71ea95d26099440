// A caller that rests a claim of its own on each of the package's promises, and calls all the rest
// of it. callers.sh releases it as a separate program.
import scoring { Grade, Ignoring, Phrase, Reference }

fn errors_by_words(reference: Str, output: Str, ignoring: Ignoring) -> Int {
  claim every phrase: Phrase {
    if phrase.is_written_as(reference) and phrase.allows(output) {
      if succeeds { result == 0 } else { phrase.splits_word() }
    }
  }

  Reference.words(reference, ignoring).align(scoring.words(output, ignoring)).counts().errors()
}

fn errors_by_characters(reference: Str, output: Str, ignoring: Ignoring) -> Int {
  claim every phrase: Phrase {
    if phrase.is_written_as(reference) and phrase.allows(output) { succeeds and result == 0 }
  }

  Reference.characters(reference, ignoring)
    .align(scoring.characters(output, ignoring))
    .counts()
    .errors()
}

// The package's lemmas can be cited too.
pub fn tokens_in_one_word(word: Str, marked: Str) -> Int {
  spec chars = word.chars.remaining()
  spec is_word = chars.size > 0 and every char in chars { not char.is_space() }

  claim if is_word { result == 1 }

  proof if is_word { scoring.nothing_else_is_ignored(word, Ignoring {}) }

  // The claim doesn't need the rest, but citing one has Stet prove it here. This is about layout.
  proof scoring.spacing_a_bar_changes_nothing(['a'], ['b'])

  // This is about case.
  proof scoring.ignored_case_changes_nothing(word, word, Ignoring { case: true })

  // This is about punctuation.
  proof if marked.chars.remaining() == chars + ['!'] {
    scoring.ignored_punctuation_changes_nothing(word, marked, chars.size, '!', Ignoring {
      punctuation: true,
    })
  }

  scoring.words(word).size
}

fn errors_against_exact(tokens: [Text], output: [Text]) -> Int {
  claim (result == 0) == (tokens == output)

  Reference.exact(tokens).align(output).counts().errors()
}

fn unaccounted_tokens(reference: Reference, output: [Text]) -> Int {
  claim result == 0

  alignment = reference.align(output)
  alignment.reading().size - alignment.counts().length() + alignment.output().size - output.size
}

fn graded(references: [Reference], outputs: [List<Text>]) -> Grade {
  claim if succeeds { result.is_of(references, outputs) }

  scoring.grade(references, outputs)
}

fn unshared_pairs(grade: Grade) -> Int {
  claim result >= 0

  overlap = grade.overlap(2)
  overlap.in_outputs - overlap.shared
}

fn winning_items(references: [Reference], ours: [List<Text>], theirs: [List<Text>]) -> Int {
  claim if succeeds { result == 0 or result >= 2 }

  comparison = scoring.compare(references, ours, theirs)
  if comparison.verdict() is :first_wins { comparison.first_ahead } else { 0 }
}

fn empty_groups(references: [Reference], outputs: [List<Text>], names: [Text]) -> Int {
  claim if succeeds { result == 0 }

  scoring.grade_by_group(references, outputs, names).groups
    .count(group => group.positions.size == 0)
}

fn winning_groups(
  references: [Reference],
  ours: [List<Text>],
  theirs: [List<Text>],
  names: [Text],
) -> Int {
  claim if succeeds { result == 0 or result >= 6 }

  comparison = scoring.compare_by_group(references, ours, theirs, names)
  if comparison.verdict() is :first_wins { comparison.groups.size } else { 0 }
}

fn main() {
  both = Ignoring { case: true, punctuation: true }
  references = List.filled(6, Reference.words("a (b) c"))
  (ours, theirs) = (List.filled(6, scoring.words("a c")), List.filled(6, scoring.words("a x")))
  names = List.filled_by(6, at => "{at}")
  figures: List<Int> = [
    errors_by_words("a (b)", "A, b.", both),
    errors_by_characters("a(b)", "Ab!", both),
    errors_against_exact(ours[0], theirs[0]),
    unaccounted_tokens(references[0], theirs[0]),
    unshared_pairs(graded(references, theirs)),
    winning_items(references, ours, theirs),
    empty_groups(references, ours, names),
    winning_groups(references, ours, theirs, names),
  ]

  Console.print("{figures}")
  Console.print(scoring.grade(references, theirs).report())
  Console.print(scoring.compare(references, ours, theirs).report())
  Console.print(scoring.grade_by_group(references, theirs, names).report())
  Console.print(scoring.compare_by_group(references, ours, theirs, names).report())
}
