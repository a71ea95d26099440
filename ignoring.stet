// What a caller can ask to have ignored, and what's then left of a text.

part of scoring

// Pass the same one when you make a reference and when you split its outputs.
pub data Ignoring {
  // Each character is replaced by its Unicode simple case folding. Accents still count.
  case: Bool = false,

  // Each word loses the punctuation at its start and end, but not what's inside it. Punctuation is
  // Unicode's general category P, except for # % & @ and -, which can be said aloud.
  punctuation: Bool = false,
}

fn Ignoring.fold(self, char: Char) -> Char {
  if @case { unicode.fold_char(char) } else { char }
}

// Whether this character is dropped from the start or the end of a word.
fn Ignoring.trims(self, char: Char) -> Bool { @punctuation and is_punctuation(char) }

fn is_punctuation(char: Char) -> Bool {
  match unicode.category(char) {
    :other_punctuation | :dash_punctuation => char is not '#' | '%' | '&' | '@' | '-'
    :open_punctuation | :close_punctuation | :initial_punctuation | :final_punctuation => true
    :connector_punctuation => true
    else => false
  }
}

// Returns what's left of a word, which may be nothing. Only its edges are tested for punctuation,
// since testing every character would nearly double the time to grade long words.
fn Ignoring.word_left(self, word: Str) -> Text {
  trimmed = unicode.trim_where(word, char => @trims(char))
  if @case { unicode.fold_simple(trimmed) } else { Text(trimmed) }
}
