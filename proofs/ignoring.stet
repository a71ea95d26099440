// Why trimming one word at a time leaves what tokens.stet says. None of this is compiled.

part of scoring

// The token for a word that's been trimmed.
spec fn Ignoring.spelling(self, chars: [Char]) -> [u8] { bytes_of(chars.map(char => @fold(char))) }

spec fn Ignoring.trims_alike(self, word: [Char], core: [Char]) -> Bool {
  not has_no_space(word) or (has_no_space(core) and @trimmed(core) == @trimmed(word))
}

spec fn Ignoring.keeps_start(self, word: [Char]) -> Bool {
  word.size == 0 or not @trims(word[0]) or starts_with_marked_number(word)
}

spec fn codes_of(chars: [Char]) -> [Int] { chars.map(char => Int(u32(char))) }

// std's lemmas about UTF-8 speak of code points, and not of Chars.
proof fn codes_decide_chars(text: Str, chars: [Char]) {
  require fits(text)

  claim codes_of(chars_of(text)) == utf8_chars(text.bytes)
  claim if codes_of(chars) == utf8_chars(text.bytes) { chars == chars_of(text) }
}

proof fn chars_are_cut(text: Str, at: Int) {
  require fits(text), 0 <= at <= text.size, text.is_boundary(at)
  claim chars_of(text) == chars_of(text[..at]) + chars_of(text[at..])

  utf8_chars_cut(text.bytes, at)
  codes_decide_chars(text[..at], [])
  codes_decide_chars(text[at..], [])
  codes_decide_chars(text, chars_of(text[..at]) + chars_of(text[at..]))
}

proof fn spelled_text_has_chars(text: Str, chars: [Char]) {
  require fits(text), text.bytes == bytes_of(chars)
  claim chars_of(text) == chars

  spelling_decodes(chars)
  codes_decide_chars(text, chars)
}

proof fn spelling_decodes(chars: [Char]) {
  claim is_utf8(bytes_of(chars)) and utf8_chars(bytes_of(chars)) == codes_of(chars)

  if chars.last() is some(last) {
    spelling_decodes(chars[..chars.size - 1])
    utf8_push(bytes_of(chars[..chars.size - 1]), Int(last))
  }
}

proof fn leading_punctuation_goes(ignoring: Ignoring, char: Char, rest: [Char]) {
  claim if not ignoring.keeps_start([char] + rest) and not char.is_space() {
    ignoring.trimmed([char] + rest) == ignoring.trimmed(rest)
      and ignoring.held_back([char] + rest) == ignoring.held_back(rest)
  }

  if rest.size > 0 {
    leading_punctuation_goes(ignoring, char, rest[..rest.size - 1])
  }
}

proof fn inner_punctuation_stays(ignoring: Ignoring, word: [Char]) {
  claim if is_word(word) and ignoring.keeps_start(word) {
    ignoring.trimmed(word) + ignoring.held_back(word) == word
      and ends_in_letter(ignoring.trimmed(word))
  }

  if word.size > 1 { inner_punctuation_stays(ignoring, word[..word.size - 1]) }
}

proof fn words_are_trimmed_alone(ignoring: Ignoring, before: [Char], after: [Char]) {
  require not ends_in_letter(before)
  claim ignoring.trimmed(before + after) == ignoring.trimmed(before) + ignoring.trimmed(after)
  claim ignoring.held_back(before + after) == ignoring.held_back(after)

  if after.size > 0 {
    words_are_trimmed_alone(ignoring, before, after[..after.size - 1])
  }
}

proof fn word_is_one_token_or_none(ignoring: Ignoring, before: [Char], word: [Char]) {
  spec core = ignoring.trimmed(word)

  require not ends_in_letter(before), has_no_space(word)

  claim ignoring.tokens_left(before + word, :word)
    == with_word(ignoring.tokens_left(before, :word), ignoring.spelling(core))

  words_are_trimmed_alone(ignoring, before, word)
  if core.size > 0 { word_is_one_token(ignoring.trimmed(before), core, ignoring) }
}

// By characters, the tokens so far of a wording whose last word goes on.
spec fn Ignoring.tokens_if_continued(self, wording: [Char]) -> [[u8]] {
  tokens_of(@trimmed(wording) + @held_back(wording), :character, self)
}

// What a word starts with: a digit, a number's point, or anything else.
spec type Next = digit | point | letter

spec fn next_of(char: Char) -> Next {
  if char.is_digit() { :digit } else { :letter }
}

// By characters, the tokens so far of a wording whose last word is yet to start.
spec fn Ignoring.tokens_before(self, wording: [Char], next: Next) -> [[u8]] {
  left = @tokens_left(wording, :character)
  start = if left.size == 0 { left } else { left + [" ".bytes] }
  (dash, point) = ("{@fold('–')}".bytes, "{@fold('.')}".bytes)
  match (next, last_two_of(wording)) {
    (:digit, ('–', '.')) => start + [dash] + [point]
    (:digit, (_, '.')) => start + [point]
    (:digit | :point, (_, '–')) => start + [dash]
    else => start
  }
}

spec fn next_in(rest: [Char]) -> Next {
  match rest {
    ['.', '0'..='9', ..] => :point
    [first, ..] => next_of(first)
    else => :letter
  }
}

// What `characters` has made of the text that's done. It looks ahead, so it keeps a number's marks
// before it reaches the digit.
spec fn Ignoring.has_split(
  self,
  done: [Char],
  next: Next,
  tokens: [[u8]],
  kept: Int,
  is_in_word: Bool,
) -> Bool {
  is_in_marks =
    not @has_begun_word(done) and (next, last_two_of(done).1) is (:digit, '–' | '.') | (:point, '–')
  if is_in_marks { return is_in_word and tokens == @tokens_before(done, next) }
  is_in_word == @has_begun_word(done)
    and tokens == @tokens_if_continued(done)
    and 0 <= kept <= tokens.size
    and tokens[..kept] == @tokens_left(done, :character)
}

// What one more punctuation mark does to `tokens_before`.
spec fn Ignoring.adds_mark(self, wording: [Char], char: Char) -> Bool {
  longer = wording + [char]
  plain = @tokens_before(wording, :letter)
  token = "{@fold(char)}".bytes

  @has_begun_word(longer) == @has_begun_word(wording)
    and @tokens_before(longer, :point) == (if char == '–' { plain + [token] } else { plain })
    and @tokens_before(longer, :digit) == match char {
      '–' => plain + [token]
      '.' => @tokens_before(wording, :point) + [token]
      else => plain
    }
}

proof fn mark_is_added(ignoring: Ignoring, wording: [Char], char: Char) {
  require ignoring.trims(char), not char.is_space()
  claim ignoring.adds_mark(wording, char)
}

// What one more character does to a wording's tokens, by characters.
spec fn Ignoring.adds_character(self, wording: [Char], char: Char) -> Bool {
  left = @tokens_left(wording, :character)
  continued = @tokens_if_continued(wording)
  new_left = @tokens_left(wording + [char], :character)
  new_continued = @tokens_if_continued(wording + [char])
  has_begun = @has_begun_word(wording)
  letter = "{@fold(char)}".bytes

  if not has_begun and continued != left { return false }
  if char.is_space() { return new_left == left and new_continued == left }
  if @trims(char) {
    return new_left == left and new_continued == if has_begun { continued + [letter] } else { left }
  }

  before = if has_begun { continued } else { @tokens_before(wording, next_of(char)) }
  new_left == before + [letter] and new_continued == new_left
}

proof fn character_is_added(ignoring: Ignoring, wording: [Char], char: Char) {
  claim ignoring.adds_character(wording, char)
}

proof fn recased_trims_alike(first: [Char], second: [Char], ignoring: Ignoring) {
  require differ_only_in_case(first, second)

  claim differ_only_in_case(ignoring.trimmed(first), ignoring.trimmed(second))
  claim ignoring.held_back(first) == ignoring.held_back(second)
  claim ignoring.has_begun_word(first) == ignoring.has_begun_word(second)

  if first.size > 0 {
    recased_trims_alike(first[..first.size - 1], second[..second.size - 1], ignoring)
    recased_has_same_marks(first[..first.size - 1], second[..second.size - 1])
  }
}

proof fn recased_has_same_marks(first: [Char], second: [Char]) {
  require differ_only_in_case(first, second)
  claim number_marks(first) == number_marks(second)

  prove is_punctuation('.') and is_punctuation('–')
}

proof fn recased_splits_alike(first: [Char], second: [Char], ignoring: Ignoring) {
  require ignoring.case, differ_only_in_case(first, second)

  claim tokens_of(first, :word, ignoring) == tokens_of(second, :word, ignoring)
  claim tokens_of(first, :character, ignoring) == tokens_of(second, :character, ignoring)

  if first.size > 0 {
    recased_splits_alike(first[..first.size - 1], second[..second.size - 1], ignoring)
  }
}

proof fn edge_punctuation_goes(ignoring: Ignoring, before: [Char], char: Char, after: [Char]) {
  require ignoring.trims(char), not char.is_space()
  require not (ends_in_letter(before) and starts_with_letter(after))
  require not starts_with_marked_number([char] + after)

  claim ignoring.trimmed(before + [char] + after) == ignoring.trimmed(before + after)

  if not ends_in_letter(before) {
    words_are_trimmed_alone(ignoring, before, [char] + after)
    words_are_trimmed_alone(ignoring, before, after)
    leading_punctuation_goes(ignoring, char, after)
  } else if after.size > 0 {
    words_are_trimmed_alone(ignoring, before + [char] + [after[0]], after[1..])
    words_are_trimmed_alone(ignoring, before + [after[0]], after[1..])
    prove before + [char] + after == before + [char] + [after[0]] + after[1..]
    prove before + after == before + [after[0]] + after[1..]
  }
}
