import ./tests/helpers { aligned }
import ./tests/model { Phrase, Tally, Word, best_tally, expand, spell, write }
import ./tests/notation_model { Draft, split_characters, write_draft }

test "each kind of step is found and counted" {
  alignment = aligned("the cat sat on a mat", "cat sit on a red mat")
  expect alignment.steps == [
    :omitted("the"),
    :matched("cat"),
    :substituted("sat", "sit"),
    :matched("on"),
    :matched("a"),
    :extra("red"),
    :matched("mat"),
  ]

  expect alignment.counts() == Counts { matches: 4, substitutions: 1, omissions: 1, extras: 1 }
  expect alignment.counts().error_rate() == 0.5
}

test "case and punctuation count" {
  expect aligned("Yes, sir", "yes sir.").counts().errors() == 2
}

test "the reading with the fewest errors is chosen, even if another has a lower rate" {
  expect aligned("[a | b c d e f]", "b c").reading() == ["a"]
}

test "of readings with as many errors, the longest is chosen" {
  expect aligned("a (uh) b", "a oh b").reading() == ["a", "uh", "b"]
  expect aligned(each("[a | a b c]", "[a b c | a]"), "a b").reading() == ["a", "b", "c"]
}

test "an extra beside an optional word is taken for that word" {
  expect aligned("(um) yes", "well yes").steps == [:substituted("um", "well"), :matched("yes")]
  expect aligned("yes", "well yes").steps == [:extra("well"), :matched("yes")]
}

test "of alignments with as many errors and as long a reading, matches decide" {
  expect aligned("a b", "b c").counts() == Counts { matches: 1, omissions: 1, extras: 1 }
}

test "if two alternatives are equally good, the first is chosen" {
  expect aligned("[grey | gray]", "green").steps == [:substituted("grey", "green")]
}

test "the first alternative is chosen however they're nested or spaced" {
  reference = each("[okay | [ok | o.k.]] then", "[okay| ok | o.k.] then")
  expect aligned(reference, "oak then").steps == [:substituted("okay", "oak"), :matched("then")]
}

test "either side can be empty" {
  expect aligned("(uh)", "").counts().error_rate() == 0.0
  expect aligned("a b", "").counts() == Counts { omissions: 2 }
  expect aligned("", "a b c").counts().error_rate() == 3.0
}

test "a reference with 2^200 readings is aligned without listing them" {
  expect aligned("[a | b] (uh) ".repeat(100), "b a uh ".repeat(50)).counts()
    == Counts { matches: 150 }
}

test "every permitted reading has no errors" (phrase: Phrase) {
  by_words = Reference.words(write(phrase))
  by_characters = Reference.characters(write(phrase))
  for reading in expand(phrase) {
    expect by_words.align(reading).counts() == Counts { matches: reading.size }
    expect by_characters.align(characters(reading.join(" "))).counts().errors() == 0
  }
}

test "an alignment is as good as the model's best" (phrase: Phrase, said: List<Word>) {
  output = spell(said)
  readings = expand(phrase)
  alignment = Reference.words(write(phrase)).align(output)
  expect readings.has(alignment.reading()) and alignment.output() == output

  Counts { matches, substitutions, omissions, extras } = alignment.counts()
  expect Tally { matches, substitutions, omissions, extras } == best_tally(readings, output)
  expect matches + substitutions + omissions == alignment.reading().size
}

test "an output that's any wording of the written text has no errors" (draft: Draft) {
  text = write_draft(draft)
  found = notation_model.wordings(text) else panic("a draft is always valid")
  outputs = Set.of(found.map(wording => wording.join("")))
  by_characters = Reference.characters(text)
  for output in outputs {
    expect by_characters.align(characters(output)).counts().errors() == 0
  }

  if found.any(wording => notation_model.splits_a_word(wording)) { return }
  by_words = Reference.words(text)
  for output in outputs { expect by_words.align(words(output)).counts().errors() == 0 }
}

test "by characters, an alignment is as good as the model's best" (draft: Draft, said: List<Word>) {
  text = write_draft(draft)
  found = notation_model.wordings(text) else panic("a draft is always valid")
  readings = Set.of(found.map(wording => split_characters(wording.join("")))).keys()
  output = characters(spell(said).join("").replace("c", " "))
  alignment = Reference.characters(text).align(output)
  expect readings.has(alignment.reading())

  Counts { matches, substitutions, omissions, extras } = alignment.counts()
  expect Tally { matches, substitutions, omissions, extras } == best_tally(readings, output)
}

// A choice among single words, with any nesting, and with or without spaces beside each word.
type Choice = word(Word, Padding) | either(Choice, Choice) | either_unbracketed(Choice, Choice)
type Padding = tight | before | after | both

// Each b has `mark` on both sides.
fn Choice.written(self, mark: Str) -> Text {
  match self {
    :word(word, padding) => " ".repeat(Int(padding is :before | :both))
      + word.name.replace("b", "{mark}b{mark}")
      + " ".repeat(Int(padding is :after | :both))
    :either(left, right) => "[{left.written(mark)}|{right.written(mark)}]"
    :either_unbracketed(left, right) => "{left.written(mark)}|{right.written(mark)}"
  }
}

fn Choice.first_word(self) -> Text {
  match self {
    :word(word, _) => word.name
    :either(left, _) | :either_unbracketed(left, _) => left.first_word()
  }
}

test "where no alternative is matched, the first is the one that was missed" (
  places: List<(Choice, Choice)>,
  said: List<Word>,
  unit: Unit,
) {
  (mark, ignoring) = each(("", Ignoring {}), ("'", Ignoring { punctuation: true }))
  text = places.map(((left, right)) => Choice.either(left, right).written(mark)).join(" ")
  output = spell(said).join(" ").replace("c", "x")
  tokens = if unit is :word { words(output) } else { characters(output) }

  // Each word is one letter, so by either unit there's a step for each place.
  alignment = parse(text, unit, ignoring).align(tokens)
  steps = alignment.steps.filter(step => (step.expected() else " ") != " ")
  expect steps.size == places.size
  for at, step in steps {
    if step is not :matched(_) { expect step.expected() == places[at].0.first_word() }
  }
}
