// What a caller can ask to have ignored, and what's then left of a text.

part of scoring

// Pass the same one when you make a reference and when you split its outputs.
pub data Ignoring {
  // Each character is replaced by its Unicode simple case folding. Accents still count.
  case: Bool = false,

  // Each word loses the punctuation at its start and end, but not what's inside it. Punctuation is
  // Unicode's general category P, except for # % & @ and -, which can be said aloud.
  punctuation: Bool = false,
}

fn Ignoring.is_nothing(self) -> Bool { self == Ignoring {} }

fn Ignoring.fold(self, char: Char) -> Char {
  if @case { unicode.fold_char(char) } else { char }
}

// Whether this character is dropped from the start or the end of a word.
fn Ignoring.trims(self, char: Char) -> Bool { @punctuation and is_punctuation(char) }

fn is_punctuation(char: Char) -> Bool {
  char is not '#' | '%' | '&' | '@' | '-' and unicode.category(char).label.starts_with("P")
}

// Returns plain text without what's ignored. Its whitespace stays.
fn Ignoring.text_left(self, text: Str) -> Text {
  claim chars_of(result) == @chars_left(chars_of(text))

  // Punctuation after a letter is held back until another letter shows that it's inside the word.
  var left = "", held = "", is_in_word = false
  for written in text.chars {
    char = @fold(written)
    if not @trims(char) {
      is_in_word = not char.is_space()
      if is_in_word { left.add(held) }
      held.clear()
      left.push_char(char)
    } else if is_in_word {
      held.push_char(char)
    }
  }

  left
}
