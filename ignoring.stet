// What a caller can ask to have ignored, and what's then left of a text.

part of scoring

// Pass the same one when you make a reference and when you split its outputs.
pub data Ignoring {
  // Each character is replaced by its Unicode simple case folding. Accents still count.
  case: Bool = false,

  // Each word loses the punctuation at its start and end, but not what's inside it. Punctuation is
  // Unicode's general category P, except for # % & @ - ％ ﹪ ٪ ‰ and ‱, which can be said aloud.
  // A number keeps the point or the en dash that it starts with, as in .5, –5 and –.5.
  punctuation: Bool = false,
}

fn Ignoring.fold(self, char: Char) -> Char {
  if @case { unicode.fold_char(char) } else { char }
}

// Whether this character is dropped from the start or the end of a word, unless it starts a number.
fn Ignoring.trims(self, char: Char) -> Bool { @punctuation and is_punctuation(char) }

fn is_punctuation(char: Char) -> Bool {
  match unicode.category(char) {
    :other_punctuation | :dash_punctuation =>
      char is not '#' | '%' | '&' | '@' | '-' | '％' | '﹪' | '٪' | '‰' | '‱'
    :open_punctuation | :close_punctuation | :initial_punctuation | :final_punctuation => true
    :connector_punctuation => true
    else => false
  }
}

// Returns what's left of a word, which may be nothing. It's inline so that a caller who ignores
// nothing doesn't pay for a call on each word.
inline fn Ignoring.word_left(self, word: Str) -> Text {
  claim if has_no_space(chars_of(word)) { result.bytes == @spelling(@trimmed(chars_of(word))) }

  core = if @punctuation { @trim(word) } else { word }
  proof chars_spell_text(core)
  if @case { @fold_all(core) } else { Text(core) }
}

fn Ignoring.fold_all(self, word: Str) -> Text {
  claim result.bytes == @spelling(chars_of(word))

  var folded = ""
  folded.reserve(word.size)
  spec var done: [Char] = []
  for char in word.chars {
    invariant done + chars_of(_rest) == chars_of(word) and folded.bytes == @spelling(done)

    spec done = done + [char]
    folded.push_char(@fold(char))
  }

  folded
}

// Works inward from a word's edges, since testing every character would nearly double the time to
// grade long words. `unicode.trim_where` does the same, but has no claim that says so.
fn Ignoring.trim(self, word: Str) -> Str {
  claim if has_no_space(chars_of(word)) { chars_of(result) == @trimmed(chars_of(word)) }

  var core = word, rest = word
  while rest.next_char() is some(char) and @trims(char) and not starts_number(char, rest) {
    invariant core == rest and @trims_alike(chars_of(word), chars_of(core))

    proof leading_punctuation_goes(self, char, chars_of(rest))
    core = rest
  }

  rest = core
  while take_last(edit rest) is some(char) and @trims(char) {
    invariant core == rest and @trims_alike(chars_of(word), chars_of(core))
    invariant @keeps_start(chars_of(core))

    core = rest
  }

  proof inner_punctuation_stays(self, chars_of(core))
  core
}

// A number keeps the "–.", "–" or "." that it starts with. So a mark at a word's start stays if it
// can precede the next character, and that's a digit or a mark that stays. `starts_number` applies
// this to plain text, and `Builder.add_number_mark` to a graph, where the next isn't known yet.
table can_precede(mark: Char, next: Char) -> Bool {
  '–' or '.' | '0'..='9' => true
  '–'        | '.'       => true
  _          | _         => false
}

// Whether this character is one of the marks of a number in the text after it.
fn starts_number(first: Char, after: Str) -> Bool {
  claim result == starts_with_marked_number([first] + chars_of(after))

  var rest = after
  second = rest.next_char() else return false
  can_precede(first, second)
    and (second.is_digit() or (rest.next_char() is some(third) and can_precede(second, third)))
}

fn take_last(edit text: Str) -> Char? {
  claim match result {
    some(char) => chars_of(old text) == chars_of(text) + [char]
    none => chars_of(old text).size == 0
  }

  spec was = text
  last = text.next_back()
  proof chars_are_cut(was, text.size)
  last
}
