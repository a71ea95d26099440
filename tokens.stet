// What a text's tokens are, and what's left of them when case or punctuation is ignored. The claims
// on references and outputs are written in terms of these definitions. None of this is compiled.
//
// What counts as punctuation, and how case is folded, are in ignoring.stet.

part of scoring

spec fn Ignoring.tokens_left(self, wording: [Char], unit: Unit) -> [[u8]] {
  tokens_of(@trimmed(wording), unit, self)
}

// By words, a token is a run of letters, where a letter is anything but whitespace. By characters,
// each letter is a token, and so is the whitespace between two of them, as one space.
spec fn tokens_of(wording: [Char], unit: Unit, ignoring: Ignoring) -> [[u8]] {
  last = wording.last() else return []
  before = wording[..wording.size - 1]
  tokens = tokens_of(before, unit, ignoring)
  if last.is_space() { return tokens }

  letter = "{ignoring.fold(last)}".bytes
  previous = tokens.last() else return [letter]
  match unit {
    :word if ends_in_letter(before) => tokens[..tokens.size - 1] + [previous + letter]
    :character if not ends_in_letter(before) => tokens + [" ".bytes] + [letter]
    else => tokens + [letter]
  }
}

// Where punctuation is ignored, it only stays between two other letters of a word, or as the marks
// of a number that starts one.
spec fn Ignoring.trimmed(self, wording: [Char]) -> [Char] {
  claim if not @punctuation { result == wording }
  claim if has_no_space(wording) { has_no_space(result) }
  claim ends_in_letter(result) == @has_begun_word(wording)

  last = wording.last() else return []
  before = wording[..wording.size - 1]
  if last.is_space() { return @trimmed(before) + [last] }
  if @trims(last) { return @trimmed(before) }
  marks = if last.is_digit() and not @has_begun_word(before) { number_marks(before) } else { [] }
  @trimmed(before) + @held_back(before) + marks + [last]
}

// The "–.", "–" or "." that a wording ends with.
spec fn number_marks(wording: [Char]) -> [Char] {
  match last_two_of(wording) {
    ('–', '.') => ['–', '.']
    (_, '–') => ['–']
    (_, '.') => ['.']
    else => []
  }
}

spec fn last_two_of(wording: [Char]) -> (Char, Char) {
  (wording.get(wording.size - 2) else ' ', wording.last() else ' ')
}

// The punctuation that a wording ends with, unless its last word has nothing else.
spec fn Ignoring.held_back(self, wording: [Char]) -> [Char] {
  claim has_no_space(result)
  claim if result.size > 0 { @punctuation and @has_begun_word(wording) }

  last = wording.last() else return []
  before = wording[..wording.size - 1]
  if last.is_space() or not @trims(last) or not @has_begun_word(before) { return [] }
  @held_back(before) + [last]
}

// Whether a wording's last word has a letter that isn't dropped, and no whitespace after it.
spec fn Ignoring.has_begun_word(self, wording: [Char]) -> Bool {
  last = wording.last() else return false
  not last.is_space() and (not @trims(last) or @has_begun_word(wording[..wording.size - 1]))
}

// Grading sees only an output's tokens, so two outputs that are split alike get the same results.
pub proof fn ignored_case_changes_nothing(first: Str, second: Str, ignoring: Ignoring) {
  require fits(first), fits(second)
  require ignoring.case, differ_only_in_case(chars_of(first), chars_of(second))

  claim words(first, ignoring) == words(second, ignoring)
  claim characters(first, ignoring) == characters(second, ignoring)

  recased_trims_alike(chars_of(first), chars_of(second), ignoring)
  recased_splits_alike(
    ignoring.trimmed(chars_of(first)),
    ignoring.trimmed(chars_of(second)),
    ignoring,
  )
}

// A test shows that no whitespace, punctuation or digit has another case.
spec fn differ_only_in_case(first: [Char], second: [Char]) -> Bool {
  first.size == second.size and every at in 0..first.size { is_recased(first[at], second[at]) }
}

spec fn is_recased(a: Char, b: Char) -> Bool {
  a == b or (unicode.fold_char(a) == unicode.fold_char(b) and can_have_case(a) and can_have_case(b))
}

spec fn can_have_case(char: Char) -> Bool {
  not (char.is_space() or is_punctuation(char) or char.is_digit())
}

// `marked` is `plain` with one more mark, at the start or the end of a word, or by itself. The mark
// isn't one that a number keeps.
pub proof fn ignored_punctuation_changes_nothing(
  plain: Str,
  marked: Str,
  at: Size,
  added: Char,
  ignoring: Ignoring,
) {
  spec before = chars_of(plain)[..at]
  spec after = chars_of(plain)[at..]

  require fits(plain), fits(marked)
  require at <= chars_of(plain).size, chars_of(marked) == before + [added] + after
  require ignoring.punctuation, is_punctuation(added), not added.is_space()
  require not (ends_in_letter(before) and starts_with_letter(after))
  require not starts_with_marked_number([added] + after)

  claim words(marked, ignoring) == words(plain, ignoring)
  claim characters(marked, ignoring) == characters(plain, ignoring)

  edge_punctuation_goes(ignoring, before, added, after)
}

// No mistake is hidden: a word loses nothing from inside it, a number keeps the point or the dash
// that it starts with, and case is kept unless that's ignored.
pub proof fn nothing_else_is_ignored(word: Str, ignoring: Ignoring) {
  spec chars = chars_of(word)

  require fits(word), is_word(chars)
  require not ignoring.punctuation
    or ((starts_with_marked_number(chars) or not is_punctuation(chars[0]))
      and not is_punctuation(chars[chars.size - 1]))

  claim if words(word, ignoring) returns tokens {
    tokens
      == [bytes_of(chars.map(char => if ignoring.case { unicode.fold_char(char) } else { char }))]
  }

  inner_punctuation_stays(ignoring, chars)
  word_is_one_token([], chars, ignoring)
}

spec fn starts_with_marked_number(chars: [Char]) -> Bool {
  match chars {
    ['–', '.', next, ..] | ['–' | '.', next, ..] => next.is_digit()
    else => false
  }
}

// The rest are terms for plain text.

spec fn chars_of(text: Str) -> [Char] { text.chars.remaining() }

spec fn bytes_of(chars: [Char]) -> [u8] { chars.flat_map(char => "{char}".bytes) }

spec fn is_word(chars: [Char]) -> Bool {
  chars.size > 0 and every char in chars { not char.is_space() }
}

spec fn has_no_space(chars: [Char]) -> Bool {
  every char in chars { not char.is_space() }
}

spec fn ends_in_letter(wording: [Char]) -> Bool {
  wording.last() is some(char) and not char.is_space()
}

spec fn starts_with_letter(wording: [Char]) -> Bool {
  wording.first() is some(char) and not char.is_space()
}

// A proof's texts can be of any size, but a program's all fit. A lemma or a spec function that
// gives one to code has to require this. Stet infers it here, but not when it proves the package in
// a caller, so only slow/callers.sh notices if it's left out.
spec fn fits(text: [u8]) -> Bool { text.size <= Size.max_items() }
