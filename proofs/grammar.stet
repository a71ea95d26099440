// Why a Cursor, which reads from left to right, finds the wordings that the grammar gives. None of
// this is compiled.

part of scoring

proof fn whole_phrase_is_expanded(phrase: Phrase, unit: Unit) {
  spec end = Cursor.start(unit).after_all(phrase.written())

  claim end.state.wordings == phrase.wordings()
  claim not end.is_escaped
  claim end.state.is_accepted() or (unit == :word and phrase.splits_word())

  phrase_is_expanded(phrase, Cursor.start(unit))
}

// The cursor has moved on from `from`, past some balanced text that has these wordings.
spec fn Cursor.has_passed(self, from: Expansion, wordings: [[Char]], splits: Bool) -> Bool {
  not @is_escaped
    and @state == Expansion {
      ..from,
      wordings: combinations(from.wordings, wordings),
      splits_word: @state.splits_word,
    }
    and if @state.splits_word {
      from.splits_word or splits or can_touch(from.wordings, wordings)
    } else {
      true
    }
}

proof fn phrase_is_expanded(phrase: Phrase, from: Cursor) {
  require not from.is_escaped
  claim from.after_all(phrase.written())
    .has_passed(from.state, phrase.wordings(), phrase.splits_word())

  match phrase {
    :plain(chars) => plain_text_is_expanded(chars, from)
    :then(first, second) => {
      phrase_is_expanded(first, from)
      phrase_is_expanded(second, from.after_all(first.written()))
      one_after_another(from, first.written(), second.written())
      combinations_regroup(from.state.wordings, first.wordings(), second.wordings())
      touching_regroups(from.state.wordings, first.wordings(), second.wordings())
    }
    :optional(inner) => {
      phrase_is_expanded(inner, from.after_char('('))
      nothing_comes_last(from.state.wordings)
    }
    :choice(alternatives) => {
      alternatives_are_expanded(alternatives, from)
      between_marks(from, '[', alternatives.written(), ']')
    }
  }
}

// The cursor is in a [ that was opened at `from`, and these are its wordings so far.
spec fn Cursor.is_in_choice(
  self,
  from: Expansion,
  wordings: [[Char]],
  splits: Bool,
  has_bar: Bool,
) -> Bool {
  open = @state.brackets.last() else return false
  closed = Expansion {
    ..@state,
    wordings: open.finished + @state.wordings,
    brackets: @state.brackets[..@state.brackets.size - 1],
  }

  open.bracket == :square
    and open.entry == from.wordings
    and open.has_bar == has_bar
    and Cursor { ..self, state: closed }.has_passed(from, wordings, splits)
}

proof fn alternatives_are_expanded(alternatives: Alternatives, from: Cursor) {
  spec inside = from.after_char('[')

  require not from.is_escaped

  claim inside.after_all(alternatives.written())
    .is_in_choice(from.state, alternatives.wordings(), alternatives.splits_word(), true)

  match alternatives {
    :two(first, second) => {
      before = inside.after_all(first.written())
      phrase_is_expanded(first, inside)
      phrase_is_expanded(second, before.after_char('|'))
      around_a_bar(inside, first.written(), second.written())
    }
    :more(earlier, last) => {
      before = inside.after_all(earlier.written())
      alternatives_are_expanded(earlier, from)
      phrase_is_expanded(last, before.after_char('|'))
    }
  }
}

proof fn plain_text_is_expanded(chars: [Char], from: Cursor) {
  spec phrase = Phrase.plain(chars)
  spec end = from.after_all(phrase.written())

  require not from.is_escaped

  claim end.has_passed(from.state, phrase.wordings(), false)
  claim if chars.size > 0 { end.is_in_word == ends_in_letter(chars) }

  if chars.last() is some(last) {
    before = Phrase.plain(chars[..chars.size - 1])
    letter = if last.is_space() { ' ' } else { last }
    plain_text_is_expanded(chars[..chars.size - 1], from)
    prove phrase.written() == before.written() + escaped(last)
    prove phrase.wordings() == [before.wordings()[0] + [letter]]
    one_after_another(from, before.written(), escaped(last))
    one_char_is_expanded(from.after_all(before.written()), last)
    followed_twice(from.state.wordings, before.wordings()[0], [letter])
  } else {
    nothing_comes_last(from.state.wordings)
  }
}

proof fn one_char_is_expanded(from: Cursor, char: Char) {
  require not from.is_escaped
  claim from.after_all(escaped(char))
    == if char.is_space() {
      Cursor { state: from.state.after_text([' ']) }
    } else {
      from.after_letter(char)
    }
}

proof fn between_marks(from: Cursor, opener: Char, inner: [Char], closer: Char) {
  claim from.after_all([opener] + inner + [closer])
    == from.after_char(opener).after_all(inner).after_char(closer)

  one_after_another(from, [opener], inner)
}

proof fn around_a_bar(from: Cursor, before: [Char], after: [Char]) {
  claim from.after_all(before + ['|'] + after)
    == from.after_all(before).after_char('|').after_all(after)
}

proof fn nothing_comes_last(wordings: [[Char]]) { claim combinations(wordings, [[]]) == wordings }

proof fn combinations_are_followed(a: [[Char]], b: [[Char]], end: [Char]) {
  claim followed_by(combinations(a, b), end) == combinations(a, followed_by(b, end))

  if b.last() is some(last) {
    combinations_are_followed(a, b[..b.size - 1], end)
    followed_twice(a, last, end)
  }
}

proof fn combinations_regroup(a: [[Char]], b: [[Char]], c: [[Char]]) {
  claim combinations(combinations(a, b), c) == combinations(a, combinations(b, c))

  if c.last() is some(last) {
    combinations_regroup(a, b, c[..c.size - 1])
    combinations_are_followed(a, b, last)
  }
}

proof fn touching_regroups(a: [[Char]], b: [[Char]], c: [[Char]]) {
  require c.size > 0
  claim if can_touch(a, b) { can_touch(a, combinations(b, c)) }
  claim if can_touch(combinations(a, b), c) { can_touch(b, c) or can_touch(a, combinations(b, c)) }
}
