// What a caller can ask to have ignored, and what's then left of a text.

part of scoring

// Pass the same one when you make a reference and when you split its outputs.
pub data Ignoring {
  // Each character is replaced by its Unicode simple case folding. Accents still count.
  case: Bool = false,
}

fn Ignoring.is_nothing(self) -> Bool { self == Ignoring {} }

fn Ignoring.fold(self, char: Char) -> Char {
  if @case { unicode.fold_char(char) } else { char }
}

// Returns plain text without what's ignored. Its whitespace stays.
fn Ignoring.text_left(self, text: Str) -> Text {
  claim chars_of(result) == @chars_left(chars_of(text))

  var left = ""
  for char in text.chars { left.push_char(@fold(char)) }
  left
}
