// What the notation means, for the claims on reading it. None of this is compiled.
//
// A wording is the plain text that's left once every choice is made, and a reading is its tokens,
// which tokens.stet defines.

part of scoring

// The grammar. A text is valid notation if, without its layout, it's how some Phrase is written.
pub spec type Phrase =
  | plain(List<Char>)
  | then(Phrase, Phrase)
  | optional(Phrase)
  | choice(Alternatives)

pub spec type Alternatives = two(Phrase, Phrase) | more(Alternatives, Phrase)

pub spec fn Phrase.is_written_as(self, text: Str) -> Bool {
  @written() == without_layout(chars_of(text))
}

spec fn without_layout(chars: [Char]) -> [Char] { kept_before(chars, chars.size) }

// An escaped space is kept, so that `a\ | b` stays invalid, and isn't taken for `a\|b`.
spec fn kept_before(chars: [Char], end: Int) -> [Char] {
  if not 0 < end <= chars.size { return [] }
  earlier = kept_before(chars, end - 1)
  if is_layout(chars, end - 1) and not is_escaped(chars, end - 1) {
    earlier
  } else {
    earlier + [chars[end - 1]]
  }
}

// Where a bar has whitespace directly on both sides, all of that whitespace is layout. A literal
// bar has a backslash on one side.
spec fn is_layout(chars: [Char], at: Int) -> Bool {
  any bar in 0..chars.size { is_layout_of(chars, at, bar) }
}

spec fn is_layout_of(chars: [Char], at: Int, bar: Int) -> Bool {
  chars.get(bar) is some('|')
    and is_whitespace(chars, bar - 1, bar)
    and is_whitespace(chars, bar + 1, bar + 2)
    and (is_whitespace(chars, at, bar) or is_whitespace(chars, bar + 1, at + 1))
}

spec fn is_whitespace(chars: [Char], start: Int, end: Int) -> Bool {
  0 <= start < end <= chars.size and every at in start..end { chars[at].is_space() }
}

spec fn is_escaped(chars: [Char], at: Int) -> Bool {
  0 < at <= chars.size and chars[at - 1] == '\\' and not is_escaped(chars, at - 1)
}

// `[grey | gray]` is written for the same phrase as `[grey|gray]`, whatever comes before and after.
pub proof fn spacing_a_bar_changes_nothing(before: [Char], after: [Char]) {
  spec spaced = before + [' ', '|', ' '] + after
  spec tight = before + ['|'] + after

  require ends_in_letter(before), before.last() is not some('|' | '\\')
  require starts_with_letter(after), after.first() is not some('|')

  claim without_layout(spaced) == without_layout(tight)

  kept_alike(spaced, tight, before.size, tight.size)
}

spec fn Phrase.written(self) -> [Char] {
  match self {
    :plain(chars) => chars.flat_map(char => escaped(char))
    :then(first, second) => first.written() + second.written()
    :optional(inner) => ['('] + inner.written() + [')']
    :choice(alternatives) => ['['] + alternatives.written() + [']']
  }
}

spec fn Alternatives.written(self) -> [Char] {
  match self {
    :two(first, second) => first.written() + ['|'] + second.written()
    :more(earlier, last) => earlier.written() + ['|'] + last.written()
  }
}

spec fn escaped(char: Char) -> [Char] {
  if char is '(' | ')' | '[' | ']' | '|' | '\\' { ['\\', char] } else { [char] }
}

// Whether this text is one of the phrase's wordings. One kind of whitespace may stand for another.
pub spec fn Phrase.allows(self, text: Str) -> Bool {
  @wordings().has(with_plain_spaces(chars_of(text)))
}

spec fn with_plain_spaces(chars: [Char]) -> [Char] {
  chars.map(char => if char.is_space() { ' ' } else { char })
}

pub spec fn Phrase.wordings(self) -> [[Char]] {
  claim result.size > 0

  match self {
    :plain(chars) => [with_plain_spaces(chars)]
    :then(first, second) => combinations(first.wordings(), second.wordings())
    :optional(inner) => [[]] + inner.wordings()
    :choice(alternatives) => alternatives.wordings()
  }
}

spec fn Alternatives.wordings(self) -> [[Char]] {
  claim result.size > 0

  match self {
    :two(first, second) => first.wordings() + second.wordings()
    :more(earlier, last) => earlier.wordings() + last.wordings()
  }
}

spec fn combinations(starts: [[Char]], ends: [[Char]]) -> [[Char]] {
  ends.flat_map(end => followed_by(starts, end))
}

spec fn followed_by(wordings: [[Char]], chars: [Char]) -> [[Char]] {
  wordings.map(wording => wording + chars)
}

// Whether two parts of the phrase can meet with no whitespace between them, as in "colo(u)r".
pub spec fn Phrase.splits_word(self) -> Bool {
  match self {
    :plain(_) => false
    :then(first, second) =>
      first.splits_word() or second.splits_word() or can_touch(first.wordings(), second.wordings())
    :optional(inner) => inner.splits_word()
    :choice(alternatives) => alternatives.splits_word()
  }
}

spec fn Alternatives.splits_word(self) -> Bool {
  match self {
    :two(first, second) => first.splits_word() or second.splits_word()
    :more(earlier, last) => earlier.splits_word() or last.splits_word()
  }
}

spec fn can_touch(starts: [[Char]], ends: [[Char]]) -> Bool {
  starts.any(wording => ends_in_letter(wording))
    and ends.any(wording => starts_with_letter(wording))
}

// The reference permits the tokens that are left of each of these wordings, and nothing else.
spec fn Reference.has_wordings(self, wordings: [[Char]], unit: Unit, ignoring: Ignoring) -> Bool {
  every tokens: List<Text> {
    @permits(tokens) == any wording in wordings { ignoring.tokens_left(wording, unit) == tokens }
  }
}
