// Splits an output into tokens.

part of scoring

// Splits an output at whitespace, to grade it against a reference from `Reference.words`.
pub fn words(text: Str, ignoring: Ignoring = Ignoring {}) -> List<Text> {
  claim result == ignoring.tokens_left(chars_of(text), :word)

  // `unicode.words` splits in the same way, but has no claim that says so.
  var tokens = List<Text>(), start = 0, at = 0
  spec var done: [Char] = []
  spec var word: [Char] = []
  for char in text.chars {
    invariant done + word + chars_of(_rest) == chars_of(text)
    invariant 0 <= start <= at <= text.size and _rest.bytes == text.bytes[at..]
    invariant not ends_in_letter(done) and tokens == ignoring.tokens_left(done, :word)
    invariant has_no_space(word) and text.bytes[start..at] == bytes_of(word)

    if char.is_space() {
      proof spelled_text_has_chars(text[start..at], word)
      proof word_is_one_token_or_none(ignoring, done, word)
      push_word(edit tokens, text[start..at], ignoring)
      start = at + char.utf8_size()
      spec done = done + word + [char]
      spec word = []
    } else {
      spec word = word + [char]
    }

    at += char.utf8_size()
  }

  proof spelled_text_has_chars(text[start..at], word)
  proof word_is_one_token_or_none(ignoring, done, word)
  push_word(edit tokens, text[start..at], ignoring)
  tokens
}

fn push_word(edit tokens: List<Text>, word: Str, ignoring: Ignoring) {
  token = ignoring.word_left(word)
  if not token.is_empty() { tokens.push(token) }
}

// Splits an output into Unicode code points, to grade it against a reference from
// `Reference.characters`. Whitespace between two words is one space, and at the ends it's dropped.
pub fn characters(text: Str, ignoring: Ignoring = Ignoring {}) -> List<Text> {
  claim result == ignoring.tokens_left(chars_of(text), :character)

  // The tokens after the first `kept` are punctuation, which goes if its word ends there.
  var tokens = List<Text>(), kept: Size = 0, is_in_word = false
  var rest = text
  spec var done: [Char] = []
  while rest.next_char() is some(char) {
    invariant done + chars_of(rest) == chars_of(text)
    invariant kept <= tokens.size
    invariant ignoring.has_split(done, next_in(chars_of(rest)), tokens, kept, is_in_word)

    proof character_is_added(ignoring, done, char)
    proof if ignoring.trims(char) and not char.is_space() { mark_is_added(ignoring, done, char) }
    prove is_punctuation('.') and is_punctuation('–')
    spec done = done + [char]
    if char.is_space() {
      tokens.truncate(kept)
      is_in_word = false
    } else if not ignoring.trims(char) or (not is_in_word and starts_number(char, rest)) {
      if not is_in_word and not tokens.is_empty() { tokens.push(" ") }
      tokens.push("{ignoring.fold(char)}")
      kept = tokens.size
      is_in_word = true
    } else if is_in_word {
      tokens.push("{ignoring.fold(char)}")
    }
  }

  tokens.truncate(kept)
  tokens
}
