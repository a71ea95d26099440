// What the notation means, for the claims on reading it. None of this is compiled.
//
// A wording is the plain text that's left once every choice is made, and a reading is its tokens.

part of scoring

// The grammar. A text is valid notation if, without its layout, it's how some Phrase is written.
pub spec type Phrase =
  | plain(List<Char>)
  | then(Phrase, Phrase)
  | optional(Phrase)
  | choice(Alternatives)

pub spec type Alternatives = two(Phrase, Phrase) | more(Alternatives, Phrase)

pub spec fn Phrase.is_written_as(self, text: Str) -> Bool {
  @written() == without_layout(chars_of(text))
}

spec fn chars_of(text: Str) -> [Char] { text.chars.remaining() }

spec fn without_layout(chars: [Char]) -> [Char] { kept_before(chars, chars.size) }

// An escaped space is kept, so that `a\ | b` stays invalid, and isn't taken for `a\|b`.
spec fn kept_before(chars: [Char], end: Int) -> [Char] {
  if not 0 < end <= chars.size { return [] }
  earlier = kept_before(chars, end - 1)
  if is_layout(chars, end - 1) and not is_escaped(chars, end - 1) {
    earlier
  } else {
    earlier + [chars[end - 1]]
  }
}

// Where a bar has whitespace directly on both sides, all of that whitespace is layout. A literal
// bar has a backslash on one side.
spec fn is_layout(chars: [Char], at: Int) -> Bool {
  any bar in 0..chars.size { is_layout_of(chars, at, bar) }
}

spec fn is_layout_of(chars: [Char], at: Int, bar: Int) -> Bool {
  chars.get(bar) is some('|')
    and is_whitespace(chars, bar - 1, bar)
    and is_whitespace(chars, bar + 1, bar + 2)
    and (is_whitespace(chars, at, bar) or is_whitespace(chars, bar + 1, at + 1))
}

spec fn is_whitespace(chars: [Char], start: Int, end: Int) -> Bool {
  0 <= start < end <= chars.size and every at in start..end { chars[at].is_space() }
}

spec fn is_escaped(chars: [Char], at: Int) -> Bool {
  0 < at <= chars.size and chars[at - 1] == '\\' and not is_escaped(chars, at - 1)
}

// `[grey | gray]` is written for the same phrase as `[grey|gray]`, whatever comes before and after.
pub proof fn spacing_a_bar_changes_nothing(before: [Char], after: [Char]) {
  spec spaced = before + [' ', '|', ' '] + after
  spec tight = before + ['|'] + after

  require ends_in_letter(before), before.last() is not some('|' | '\\')
  require starts_with_letter(after), after.first() is not some('|')

  claim without_layout(spaced) == without_layout(tight)

  kept_alike(spaced, tight, before.size, tight.size)
}

spec fn Phrase.written(self) -> [Char] {
  match self {
    :plain(chars) => chars.flat_map(char => escaped(char))
    :then(first, second) => first.written() + second.written()
    :optional(inner) => ['('] + inner.written() + [')']
    :choice(alternatives) => ['['] + alternatives.written() + [']']
  }
}

spec fn Alternatives.written(self) -> [Char] {
  match self {
    :two(first, second) => first.written() + ['|'] + second.written()
    :more(earlier, last) => earlier.written() + ['|'] + last.written()
  }
}

spec fn escaped(char: Char) -> [Char] {
  if char is '(' | ')' | '[' | ']' | '|' | '\\' { ['\\', char] } else { [char] }
}

// Whether this text is one of the phrase's wordings. One kind of whitespace may stand for another.
pub spec fn Phrase.allows(self, text: Str) -> Bool {
  @wordings().has(with_plain_spaces(chars_of(text)))
}

spec fn with_plain_spaces(chars: [Char]) -> [Char] {
  chars.map(char => if char.is_space() { ' ' } else { char })
}

pub spec fn Phrase.wordings(self) -> [[Char]] {
  claim result.size > 0

  match self {
    :plain(chars) => [with_plain_spaces(chars)]
    :then(first, second) => combinations(first.wordings(), second.wordings())
    :optional(inner) => [[]] + inner.wordings()
    :choice(alternatives) => alternatives.wordings()
  }
}

spec fn Alternatives.wordings(self) -> [[Char]] {
  claim result.size > 0

  match self {
    :two(first, second) => first.wordings() + second.wordings()
    :more(earlier, last) => earlier.wordings() + last.wordings()
  }
}

spec fn combinations(starts: [[Char]], ends: [[Char]]) -> [[Char]] {
  ends.flat_map(end => followed_by(starts, end))
}

spec fn followed_by(wordings: [[Char]], chars: [Char]) -> [[Char]] {
  wordings.map(wording => wording + chars)
}

// Whether two parts of the phrase can meet with no whitespace between them, as in "colo(u)r".
pub spec fn Phrase.splits_word(self) -> Bool {
  match self {
    :plain(_) => false
    :then(first, second) =>
      first.splits_word() or second.splits_word() or can_touch(first.wordings(), second.wordings())
    :optional(inner) => inner.splits_word()
    :choice(alternatives) => alternatives.splits_word()
  }
}

spec fn Alternatives.splits_word(self) -> Bool {
  match self {
    :two(first, second) => first.splits_word() or second.splits_word()
    :more(earlier, last) => earlier.splits_word() or last.splits_word()
  }
}

spec fn can_touch(starts: [[Char]], ends: [[Char]]) -> Bool {
  starts.any(wording => ends_in_letter(wording))
    and ends.any(wording => starts_with_letter(wording))
}

// The reference permits the tokens that are left of each of these wordings, and nothing else.
spec fn Reference.has_wordings(self, wordings: [[Char]], unit: Unit, ignoring: Ignoring) -> Bool {
  every tokens: List<Text> {
    @permits(tokens) == any wording in wordings { ignoring.tokens_left(wording, unit) == tokens }
  }
}

spec fn Ignoring.tokens_left(self, wording: [Char], unit: Unit) -> [[u8]] {
  tokens_of(@trimmed(wording), unit, self)
}

// Where punctuation is ignored, it only stays between two other letters of a word, or as the marks
// of a number that starts one.
spec fn Ignoring.trimmed(self, wording: [Char]) -> [Char] {
  claim if not @punctuation { result == wording }
  claim if has_no_space(wording) { has_no_space(result) }
  claim ends_in_letter(result) == @has_begun_word(wording)

  last = wording.last() else return []
  before = wording[..wording.size - 1]
  if last.is_space() { return @trimmed(before) + [last] }
  if @trims(last) { return @trimmed(before) }
  marks = if last.is_digit() and not @has_begun_word(before) { number_marks(before) } else { [] }
  @trimmed(before) + @held_back(before) + marks + [last]
}

// The "–.", "–" or "." that a wording ends with.
spec fn number_marks(wording: [Char]) -> [Char] {
  match last_two_of(wording) {
    ('–', '.') => ['–', '.']
    (_, '–') => ['–']
    (_, '.') => ['.']
    else => []
  }
}

spec fn last_two_of(wording: [Char]) -> (Char, Char) {
  (wording.get(wording.size - 2) else ' ', wording.last() else ' ')
}

// The punctuation that a wording ends with, unless its last word has nothing else.
spec fn Ignoring.held_back(self, wording: [Char]) -> [Char] {
  claim has_no_space(result)
  claim if result.size > 0 { @punctuation and @has_begun_word(wording) }

  last = wording.last() else return []
  before = wording[..wording.size - 1]
  if last.is_space() or not @trims(last) or not @has_begun_word(before) { return [] }
  @held_back(before) + [last]
}

// Whether a wording's last word has a letter that isn't dropped, and no whitespace after it.
spec fn Ignoring.has_begun_word(self, wording: [Char]) -> Bool {
  last = wording.last() else return false
  not last.is_space() and (not @trims(last) or @has_begun_word(wording[..wording.size - 1]))
}

// Grading sees only an output's tokens, so two outputs that are split alike get the same results.
pub proof fn ignored_case_changes_nothing(first: Str, second: Str, ignoring: Ignoring) {
  require fits(first), fits(second)
  require ignoring.case, differ_only_in_case(chars_of(first), chars_of(second))

  claim words(first, ignoring) == words(second, ignoring)
  claim characters(first, ignoring) == characters(second, ignoring)

  recased_trims_alike(chars_of(first), chars_of(second), ignoring)
  recased_splits_alike(
    ignoring.trimmed(chars_of(first)),
    ignoring.trimmed(chars_of(second)),
    ignoring,
  )
}

// A test shows that no whitespace, punctuation or digit has another case.
spec fn differ_only_in_case(first: [Char], second: [Char]) -> Bool {
  first.size == second.size and every at in 0..first.size { is_recased(first[at], second[at]) }
}

spec fn is_recased(a: Char, b: Char) -> Bool {
  a == b or (unicode.fold_char(a) == unicode.fold_char(b) and can_have_case(a) and can_have_case(b))
}

spec fn can_have_case(char: Char) -> Bool {
  not (char.is_space() or is_punctuation(char) or char.is_digit())
}

// `marked` is `plain` with one more mark, at the start or the end of a word, or by itself. The mark
// isn't one that a number keeps.
pub proof fn ignored_punctuation_changes_nothing(
  plain: Str,
  marked: Str,
  at: Size,
  added: Char,
  ignoring: Ignoring,
) {
  spec before = chars_of(plain)[..at]
  spec after = chars_of(plain)[at..]

  require fits(plain), fits(marked)
  require at <= chars_of(plain).size, chars_of(marked) == before + [added] + after
  require ignoring.punctuation, is_punctuation(added), not added.is_space()
  require not (ends_in_letter(before) and starts_with_letter(after))
  require not starts_with_marked_number([added] + after)

  claim words(marked, ignoring) == words(plain, ignoring)
  claim characters(marked, ignoring) == characters(plain, ignoring)

  edge_punctuation_goes(ignoring, before, added, after)
}

// No mistake is hidden: a word loses nothing from inside it, a number keeps the point or the dash
// that it starts with, and case is kept unless that's ignored.
pub proof fn nothing_else_is_ignored(word: Str, ignoring: Ignoring) {
  spec chars = chars_of(word)

  require fits(word), is_word(chars)
  require not ignoring.punctuation
    or ((starts_with_marked_number(chars) or not is_punctuation(chars[0]))
      and not is_punctuation(chars[chars.size - 1]))

  claim if words(word, ignoring) returns tokens {
    tokens
      == [bytes_of(chars.map(char => if ignoring.case { unicode.fold_char(char) } else { char }))]
  }

  inner_punctuation_stays(ignoring, chars)
  word_is_one_token([], chars, ignoring)
}

spec fn starts_with_marked_number(chars: [Char]) -> Bool {
  match chars {
    ['–', '.', next, ..] | ['–' | '.', next, ..] => next.is_digit()
    else => false
  }
}

// By words, a token is a run of letters, where a letter is anything but whitespace. By characters,
// each letter is a token, and so is the whitespace between two of them, as one space.
spec fn tokens_of(wording: [Char], unit: Unit, ignoring: Ignoring) -> [[u8]] {
  last = wording.last() else return []
  before = wording[..wording.size - 1]
  tokens = tokens_of(before, unit, ignoring)
  if last.is_space() { return tokens }

  letter = "{ignoring.fold(last)}".bytes
  previous = tokens.last() else return [letter]
  match unit {
    :word if ends_in_letter(before) => tokens[..tokens.size - 1] + [previous + letter]
    :character if not ends_in_letter(before) => tokens + [" ".bytes] + [letter]
    else => tokens + [letter]
  }
}

spec fn ends_in_letter(wording: [Char]) -> Bool {
  wording.last() is some(char) and not char.is_space()
}

spec fn starts_with_letter(wording: [Char]) -> Bool {
  wording.first() is some(char) and not char.is_space()
}
