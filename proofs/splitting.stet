// What one more word or character does to a text's tokens. The proofs about outputs and about
// references both rest on this. None of this is compiled.

part of scoring

// The finished tokens, and then the word that's being read, if there is one.
spec fn with_word(tokens: [[u8]], word: [u8]) -> [[u8]] {
  if word.size == 0 { tokens } else { tokens + [word] }
}

proof fn word_is_one_token(wording: [Char], word: [Char], ignoring: Ignoring) {
  require is_word(word), not ends_in_letter(wording)
  claim tokens_of(wording + word, :word, ignoring)
    == tokens_of(wording, :word, ignoring) + [ignoring.spelling(word)]

  if word.size > 1 { word_is_one_token(wording, word[..word.size - 1], ignoring) }
}

proof fn word_is_one_token_or_none(ignoring: Ignoring, before: [Char], word: [Char]) {
  spec core = ignoring.trimmed(word)

  require not ends_in_letter(before), has_no_space(word)

  claim ignoring.tokens_left(before + word, :word)
    == with_word(ignoring.tokens_left(before, :word), ignoring.spelling(core))

  words_are_trimmed_alone(ignoring, before, word)
  if core.size > 0 { word_is_one_token(ignoring.trimmed(before), core, ignoring) }
}

// By characters, the tokens so far of a wording whose last word goes on.
spec fn Ignoring.tokens_if_continued(self, wording: [Char]) -> [[u8]] {
  tokens_of(@trimmed(wording) + @held_back(wording), :character, self)
}

// What a word starts with: a digit, a number's point, or anything else.
spec type Next = digit | point | letter

spec fn next_of(char: Char) -> Next {
  if char.is_digit() { :digit } else { :letter }
}

// By characters, the tokens so far of a wording whose last word is yet to start.
spec fn Ignoring.tokens_before(self, wording: [Char], next: Next) -> [[u8]] {
  left = @tokens_left(wording, :character)
  start = if left.size == 0 { left } else { left + [" ".bytes] }
  (dash, point) = ("{@fold('–')}".bytes, "{@fold('.')}".bytes)
  match (next, last_two_of(wording)) {
    (:digit, ('–', '.')) => start + [dash] + [point]
    (:digit, (_, '.')) => start + [point]
    (:digit | :point, (_, '–')) => start + [dash]
    else => start
  }
}

// What one more punctuation mark does to `tokens_before`.
spec fn Ignoring.adds_mark(self, wording: [Char], char: Char) -> Bool {
  longer = wording + [char]
  plain = @tokens_before(wording, :letter)
  token = "{@fold(char)}".bytes

  @has_begun_word(longer) == @has_begun_word(wording)
    and @tokens_before(longer, :point) == (if char == '–' { plain + [token] } else { plain })
    and @tokens_before(longer, :digit) == match char {
      '–' => plain + [token]
      '.' => @tokens_before(wording, :point) + [token]
      else => plain
    }
}

proof fn mark_is_added(ignoring: Ignoring, wording: [Char], char: Char) {
  require ignoring.trims(char), not char.is_space()
  claim ignoring.adds_mark(wording, char)
}

// What one more character does to a wording's tokens, by characters.
spec fn Ignoring.adds_character(self, wording: [Char], char: Char) -> Bool {
  left = @tokens_left(wording, :character)
  continued = @tokens_if_continued(wording)
  new_left = @tokens_left(wording + [char], :character)
  new_continued = @tokens_if_continued(wording + [char])
  has_begun = @has_begun_word(wording)
  letter = "{@fold(char)}".bytes

  if not has_begun and continued != left { return false }
  if char.is_space() { return new_left == left and new_continued == left }
  if @trims(char) {
    return new_left == left and new_continued == if has_begun { continued + [letter] } else { left }
  }

  before = if has_begun { continued } else { @tokens_before(wording, next_of(char)) }
  new_left == before + [letter] and new_continued == new_left
}

proof fn character_is_added(ignoring: Ignoring, wording: [Char], char: Char) {
  claim ignoring.adds_character(wording, char)
}

spec fn next_in(rest: [Char]) -> Next {
  match rest {
    ['.', '0'..='9', ..] => :point
    [first, ..] => next_of(first)
    else => :letter
  }
}

// What `characters` has made of the text that's done. It looks ahead, so it keeps a number's marks
// before it reaches the digit.
spec fn Ignoring.has_split(
  self,
  done: [Char],
  next: Next,
  tokens: [[u8]],
  kept: Int,
  is_in_word: Bool,
) -> Bool {
  is_in_marks =
    not @has_begun_word(done) and (next, last_two_of(done).1) is (:digit, '–' | '.') | (:point, '–')
  if is_in_marks { return is_in_word and tokens == @tokens_before(done, next) }
  is_in_word == @has_begun_word(done)
    and tokens == @tokens_if_continued(done)
    and 0 <= kept <= tokens.size
    and tokens[..kept] == @tokens_left(done, :character)
}

proof fn any_whitespace_trims_alike(chars: [Char], ignoring: Ignoring) {
  spec plain = with_plain_spaces(chars)

  claim ignoring.trimmed(plain) == with_plain_spaces(ignoring.trimmed(chars))
  claim ignoring.held_back(plain) == with_plain_spaces(ignoring.held_back(chars))
  claim ignoring.has_begun_word(plain) == ignoring.has_begun_word(chars)

  if chars.size > 0 {
    any_whitespace_trims_alike(chars[..chars.size - 1], ignoring)
  }
}

proof fn any_whitespace_splits_alike(chars: [Char], unit: Unit, ignoring: Ignoring) {
  claim tokens_of(with_plain_spaces(chars), unit, ignoring) == tokens_of(chars, unit, ignoring)

  if chars.size > 0 {
    any_whitespace_splits_alike(chars[..chars.size - 1], unit, ignoring)
  }
}

proof fn any_whitespace_leaves_alike(chars: [Char], unit: Unit, ignoring: Ignoring) {
  about with_plain_spaces(chars), ignoring.tokens_left(chars, unit)
  claim ignoring.tokens_left(with_plain_spaces(chars), unit) == ignoring.tokens_left(chars, unit)

  any_whitespace_trims_alike(chars, ignoring)
  any_whitespace_splits_alike(ignoring.trimmed(chars), unit, ignoring)
}
