// Reads the notation for references, in which (these words) are optional and [this | that] are
// alternatives. scan.stet cuts the text into pieces, and builder.stet makes a graph of those.

part of scoring

pub table Fault  | advice: Str {
  unclosed       | "this bracket is never closed"
  unopened       | "this bracket doesn't match an open one"
  stray_bar      | "a | has to be directly inside [ ]"

  // "[noise]" could be meant as a required word, an optional one or a label.
  no_alternative | "[ ] needs a |, so write (word) if it's optional, or \\[word\\] if it's literal"

  // "colo(u)r" would otherwise be read as two or three words.
  split_word     | "a bracket can't split a word, so write whole words, as in [color | colour]"
  bad_escape     | "a \\ has to be followed by one of ( ) [ ] | \\"
}

// Why a reference couldn't be read. `at` is an offset in its text, in bytes.
pub data NotationError { fault: Fault, at: Size }

pub NotationError is Shown {
  fn text(self) -> Text { "byte {@at} of the reference: {@fault.advice}" }
}

// Reads a reference whose tokens are words, such as "(well) it [is not | isn't] late". Brackets can
// be nested, an alternative can be empty, and a backslash makes any of ( ) [ ] | \ literal. Where a
// bar has whitespace directly on both sides, that whitespace is layout, and belongs to no reading.
pub fn Reference.words(text: Str, ignoring: Ignoring = Ignoring {}) -> Reference
    fails NotationError {
  // Valid text that splits no word is accepted, and has just the readings that were written.
  claim every phrase: Phrase {
    if phrase.is_written_as(text) {
      if succeeds {
        result.has_wordings(phrase.wordings(), :word, ignoring)
      } else {
        phrase.splits_word()
      }
    }
  } by {
    whole_phrase_is_expanded(phrase, :word)
  }

  parse(text, :word, ignoring)
}

// Reads a reference whose tokens are characters, in the same notation. Here a bracket may split a
// word, as in "colo(u)r". Each reading is split as `characters` splits an output, so "a (b) c" has
// one space if the b is left out.
pub fn Reference.characters(text: Str, ignoring: Ignoring = Ignoring {}) -> Reference
    fails NotationError {
  // Valid text is accepted, and has just the readings that were written.
  claim every phrase: Phrase {
    if phrase.is_written_as(text) {
      succeeds and result.has_wordings(phrase.wordings(), :character, ignoring)
    }
  } by {
    whole_phrase_is_expanded(phrase, :character)
  }

  parse(text, :character, ignoring)
}

type Unit = word | character

fn parse(text: Str, unit: Unit, ignoring: Ignoring = Ignoring {}) -> Reference fails NotationError {
  spec end = Cursor.start(unit).after_all(without_layout(chars_of(text)))

  claim succeeds == (end.state.is_accepted() and not end.is_escaped)
  claim if succeeds { result.has_wordings(end.state.wordings, unit, ignoring) }

  build(scan(text, proof_only(unit)), unit, ignoring)
}
