// The spec's first rule, from the two texts that a user has to the count that they get.
import ./scoring { Ignoring, Phrase, Reference }

pub fn errors_by_words(reference: Str, output: Str, ignoring: Ignoring) -> Int
    fails scoring.NotationError {
  claim every phrase: Phrase {
    if phrase.is_written_as(reference) and phrase.allows(output) {
      if succeeds { result == 0 } else { phrase.splits_word() }
    }
  }

  Reference.words(reference, ignoring).align(scoring.words(output, ignoring)).counts().errors()
}

pub fn errors_by_characters(reference: Str, output: Str, ignoring: Ignoring) -> Int
    fails scoring.NotationError {
  claim every phrase: Phrase {
    if phrase.is_written_as(reference) and phrase.allows(output) { succeeds and result == 0 }
  }

  Reference.characters(reference, ignoring)
    .align(scoring.characters(output, ignoring))
    .counts()
    .errors()
}
