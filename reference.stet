// A reference, as a graph of the readings that it permits.

part of scoring

// Each node stands for a set of readings, which it builds from those of earlier nodes. So the graph
// is as large as the reference's text, though 50 optional words give 2^50 readings.
type Node =
  | start               // Just the empty reading.
  | token(Size, Text)   // Each reading of that node, followed by this token.
  | either(Size, Size)  // The readings of both nodes.

// The right answer for one item. It permits one or more readings, each a sequence of tokens.
pub type Reference { nodes: List<Node>, end: Size } where end < nodes.size and links_back(nodes)

fn links_back(nodes: [Node]) -> Bool {
  every at, node in nodes {
    match node {
      :start => true
      :token(from, _) => from < at
      :either(left, right) => left < at and right < at
    }
  }
}

// Whether these tokens are one of the reference's readings. This is what the graph means.
pub spec fn Reference.permits(self, tokens: [Text]) -> Bool { reads(@nodes, @end, tokens) }

spec fn reads(nodes: [Node], at: Int, tokens: [Text]) -> Bool {
  decreases at

  if not 0 <= at < nodes.size { return false }
  match nodes[at] {
    :start => tokens.size == 0
    :token(from, token) => from < at
      and tokens.size > 0
      and tokens[tokens.size - 1] == token
      and reads(nodes, from, tokens[..tokens.size - 1])
    :either(left, right) =>
      left < at and right < at and (reads(nodes, left, tokens) or reads(nodes, right, tokens))
  }
}

// Makes a reference whose only reading is these tokens. No character in them is special.
pub fn Reference.exact(tokens: [Text]) -> Reference {
  claim result.permits(tokens)
  claim every other: List<Text> {
    if result.permits(other) { other == tokens }
  }

  var nodes: List<Node> = [:start]
  for at, token in tokens { nodes.push(:token(at, token)) }

  prove every n in 0..tokens.size + 1 { reads(nodes, n, tokens[..n]) }
  prove every other: List<Text> {
    if reads(nodes, tokens.size, other) { other == tokens }
  } by {
    chain_has_one_reading(nodes, tokens, tokens.size, other)
  }

  Reference { nodes, end: tokens.size }
}

// Splits an output at whitespace, to grade it against a reference from `Reference.words`.
pub fn words(text: Str, ignoring: Ignoring = Ignoring {}) -> List<Text> {
  claim result == ignoring.tokens_left(chars_of(text), :word)

  // `unicode.words` splits in the same way, but has no claim that says so.
  var tokens = List<Text>(), start = 0, at = 0
  spec var done: [Char] = []
  spec var word: [Char] = []
  for char in text.chars {
    invariant done + word + chars_of(_rest) == chars_of(text)
    invariant 0 <= start <= at <= text.size and _rest.bytes == text.bytes[at..]
    invariant not ends_in_letter(done) and tokens == ignoring.tokens_left(done, :word)
    invariant has_no_space(word) and text.bytes[start..at] == bytes_of(word)

    if char.is_space() {
      proof spelled_text_has_chars(text[start..at], word)
      proof word_is_one_token_or_none(ignoring, done, word)
      push_word(edit tokens, text[start..at], ignoring)
      start = at + char.utf8_size()
      spec done = done + word + [char]
      spec word = []
    } else {
      spec word = word + [char]
    }

    at += char.utf8_size()
  }

  proof spelled_text_has_chars(text[start..at], word)
  proof word_is_one_token_or_none(ignoring, done, word)
  push_word(edit tokens, text[start..at], ignoring)
  tokens
}

fn push_word(edit tokens: List<Text>, word: Str, ignoring: Ignoring) {
  token = ignoring.word_left(word)
  if not token.is_empty() { tokens.push(token) }
}

// Splits an output into Unicode code points, to grade it against a reference from
// `Reference.characters`. Whitespace between two words is one space, and at the ends it's dropped.
pub fn characters(text: Str, ignoring: Ignoring = Ignoring {}) -> List<Text> {
  claim result == ignoring.tokens_left(chars_of(text), :character)

  // The tokens after the first `kept` are punctuation, which goes if its word ends there.
  var tokens = List<Text>(), kept: Size = 0, is_in_word = false
  var last_two = (Char(' '), Char(' '))
  spec var done: [Char] = []
  for char in text.chars {
    invariant done + chars_of(_rest) == chars_of(text)
    invariant kept <= tokens.size and tokens[..kept] == ignoring.tokens_left(done, :character)
    invariant tokens == ignoring.tokens_if_continued(done)
    invariant is_in_word == ignoring.has_begun_word(done)
    invariant last_two == last_two_of(done)

    proof character_is_added(ignoring, done, char)
    spec done = done + [char]
    if char.is_space() {
      tokens.truncate(kept)
      is_in_word = false
    } else if not ignoring.trims(char) {
      if not is_in_word and not tokens.is_empty() { tokens.push(" ") }
      if not is_in_word and char.is_digit() {
        if last_two is ('–', '.') | (_, '–') { tokens.push("–") }
        if last_two.1 == '.' { tokens.push(".") }
      }

      tokens.push("{ignoring.fold(char)}")
      kept = tokens.size
      is_in_word = true
    } else if is_in_word {
      tokens.push("{ignoring.fold(char)}")
    }

    last_two = (last_two.1, char)
  }

  tokens.truncate(kept)
  tokens
}
