// Why trimming one word at a time leaves what tokens.stet says, and why what's ignored changes
// nothing. None of this is compiled.

part of scoring

// The token for a word that's been trimmed.
spec fn Ignoring.spelling(self, chars: [Char]) -> [u8] { bytes_of(chars.map(char => @fold(char))) }

spec fn Ignoring.trims_alike(self, word: [Char], core: [Char]) -> Bool {
  not has_no_space(word) or (has_no_space(core) and @trimmed(core) == @trimmed(word))
}

spec fn Ignoring.keeps_start(self, word: [Char]) -> Bool {
  word.size == 0 or not @trims(word[0]) or starts_with_marked_number(word)
}

proof fn leading_punctuation_goes(ignoring: Ignoring, char: Char, rest: [Char]) {
  claim if not ignoring.keeps_start([char] + rest) and not char.is_space() {
    ignoring.trimmed([char] + rest) == ignoring.trimmed(rest)
      and ignoring.held_back([char] + rest) == ignoring.held_back(rest)
  }

  if rest.size > 0 {
    leading_punctuation_goes(ignoring, char, rest[..rest.size - 1])
  }
}

proof fn inner_punctuation_stays(ignoring: Ignoring, word: [Char]) {
  claim if is_word(word) and ignoring.keeps_start(word) {
    ignoring.trimmed(word) + ignoring.held_back(word) == word
      and ends_in_letter(ignoring.trimmed(word))
  }

  if word.size > 1 { inner_punctuation_stays(ignoring, word[..word.size - 1]) }
}

proof fn words_are_trimmed_alone(ignoring: Ignoring, before: [Char], after: [Char]) {
  require not ends_in_letter(before)
  claim ignoring.trimmed(before + after) == ignoring.trimmed(before) + ignoring.trimmed(after)
  claim ignoring.held_back(before + after) == ignoring.held_back(after)

  if after.size > 0 {
    words_are_trimmed_alone(ignoring, before, after[..after.size - 1])
  }
}

proof fn recased_trims_alike(first: [Char], second: [Char], ignoring: Ignoring) {
  require differ_only_in_case(first, second)

  claim differ_only_in_case(ignoring.trimmed(first), ignoring.trimmed(second))
  claim ignoring.held_back(first) == ignoring.held_back(second)
  claim ignoring.has_begun_word(first) == ignoring.has_begun_word(second)

  if first.size > 0 {
    recased_trims_alike(first[..first.size - 1], second[..second.size - 1], ignoring)
    recased_has_same_marks(first[..first.size - 1], second[..second.size - 1])
  }
}

proof fn recased_has_same_marks(first: [Char], second: [Char]) {
  require differ_only_in_case(first, second)
  claim number_marks(first) == number_marks(second)

  prove is_punctuation('.') and is_punctuation('–')
}

proof fn recased_splits_alike(first: [Char], second: [Char], ignoring: Ignoring) {
  require ignoring.case, differ_only_in_case(first, second)

  claim tokens_of(first, :word, ignoring) == tokens_of(second, :word, ignoring)
  claim tokens_of(first, :character, ignoring) == tokens_of(second, :character, ignoring)

  if first.size > 0 {
    recased_splits_alike(first[..first.size - 1], second[..second.size - 1], ignoring)
  }
}

proof fn edge_punctuation_goes(ignoring: Ignoring, before: [Char], char: Char, after: [Char]) {
  require ignoring.trims(char), not char.is_space()
  require not (ends_in_letter(before) and starts_with_letter(after))
  require not starts_with_marked_number([char] + after)

  claim ignoring.trimmed(before + [char] + after) == ignoring.trimmed(before + after)

  if not ends_in_letter(before) {
    words_are_trimmed_alone(ignoring, before, [char] + after)
    words_are_trimmed_alone(ignoring, before, after)
    leading_punctuation_goes(ignoring, char, after)
  } else if after.size > 0 {
    words_are_trimmed_alone(ignoring, before + [char] + [after[0]], after[1..])
    words_are_trimmed_alone(ignoring, before + [after[0]], after[1..])
    prove before + [char] + after == before + [char] + [after[0]] + after[1..]
    prove before + after == before + [after[0]] + after[1..]
  }
}
