// Which tokens a list of wordings gives, sorted by how they end, and what one more word, character
// or space does to that. No graph is involved. None of this is compiled.

part of scoring

// How a wording ends, as in `Ends`.
spec type Ending = empty | touching | spaced

spec fn ending_of(wording: [Char], unit: Unit, ignoring: Ignoring) -> Ending {
  // By words, even a word that disappears can't be touched.
  seen = if unit == :word { wording } else { ignoring.trimmed(wording) }
  if ends_in_letter(seen) { return :touching }
  if tokens_of(seen, unit, ignoring).size == 0 { :empty } else { :spaced }
}

// Whether some wording with this ending has these tokens.
spec fn Ignoring.gives(
  self,
  wordings: [[Char]],
  unit: Unit,
  ending: Ending,
  tokens: [[u8]],
) -> Bool {
  opaque

  any wording in wordings {
    ending_of(wording, unit, self) == ending and @tokens_left(wording, unit) == tokens
  }
}

// The same for `Ends.continued`, which only matters by characters.
spec fn Ignoring.continues(self, wordings: [[Char]], tokens: [[u8]]) -> Bool {
  opaque

  any wording in wordings {
    @has_begun_word(wording) and @tokens_if_continued(wording) == tokens
  }
}

// The same for the readings that a new word is built on.
spec fn Ignoring.starts(self, wordings: [[Char]], next: Next, tokens: [[u8]]) -> Bool {
  opaque

  any wording in wordings {
    not @has_begun_word(wording) and @tokens_before(wording, next) == tokens
  }
}

spec fn Ignoring.gives_any(self, wordings: [[Char]], unit: Unit, tokens: [[u8]]) -> Bool {
  @gives(wordings, unit, :empty, tokens)
    or @gives(wordings, unit, :touching, tokens)
    or @gives(wordings, unit, :spaced, tokens)
}

spec fn without_last(tokens: [[u8]]) -> [[u8]] { tokens[..max(tokens.size - 1, 0)] }

spec fn ends_with_token(tokens: [[u8]], token: [u8]) -> Bool {
  tokens.size > 0 and tokens[tokens.size - 1] == token
}

proof fn character_gives(ignoring: Ignoring, wordings: [[Char]], char: Char, tokens: [[u8]]) {
  spec longer = followed_by(wordings, [char])
  spec before = without_last(tokens)

  require not char.is_space(), not ignoring.trims(char)

  claim not ignoring.gives(longer, :character, :empty, tokens)
  claim not ignoring.gives(longer, :character, :spaced, tokens)
  claim ignoring.gives(longer, :character, :touching, tokens) == ignoring.continues(longer, tokens)
  claim ignoring.continues(longer, tokens)
    == (ends_with_token(tokens, "{ignoring.fold(char)}".bytes)
      and (ignoring.continues(wordings, before)
        or ignoring.starts(wordings, next_of(char), before)))
  claim every next: Next { not ignoring.starts(longer, next, tokens) }

  prove every wording in wordings { ignoring.adds_character(wording, char) } by {
    character_is_added(ignoring, wording, char)
  }
}

proof fn punctuation_gives(ignoring: Ignoring, wordings: [[Char]], char: Char, tokens: [[u8]]) {
  spec longer = followed_by(wordings, [char])

  require not char.is_space(), ignoring.trims(char)

  claim every ending: Ending {
    ignoring.gives(longer, :character, ending, tokens)
      == ignoring.gives(wordings, :character, ending, tokens)
  }

  claim ignoring.continues(longer, tokens)
    == (ends_with_token(tokens, "{ignoring.fold(char)}".bytes)
      and ignoring.continues(wordings, without_last(tokens)))

  prove every wording in wordings { ignoring.adds_character(wording, char) } by {
    character_is_added(ignoring, wording, char)
  }
}

proof fn punctuation_starts(ignoring: Ignoring, wordings: [[Char]], char: Char, tokens: [[u8]]) {
  spec longer = followed_by(wordings, [char])
  spec is_last = ends_with_token(tokens, "{ignoring.fold(char)}".bytes)
  spec is_plain = ignoring.starts(wordings, :letter, tokens)

  require not char.is_space(), ignoring.trims(char)

  claim ignoring.starts(longer, :digit, tokens) == match char {
    '–' => is_last and ignoring.starts(wordings, :letter, without_last(tokens))
    '.' => is_last and ignoring.starts(wordings, :point, without_last(tokens))
    else => is_plain
  }

  claim ignoring.starts(longer, :point, tokens)
    == if char == '–' { ignoring.starts(longer, :digit, tokens) } else { is_plain }

  prove every wording in wordings { ignoring.adds_mark(wording, char) } by {
    mark_is_added(ignoring, wording, char)
  }
}

proof fn space_gives(ignoring: Ignoring, wordings: [[Char]], unit: Unit, tokens: [[u8]]) {
  spec longer = followed_by(wordings, [' '])

  claim not ignoring.gives(longer, unit, :touching, tokens)
  claim not ignoring.continues(longer, tokens)
  claim ignoring.gives(longer, unit, :empty, tokens)
    == ignoring.gives(wordings, unit, :empty, tokens)
  claim ignoring.gives(longer, unit, :spaced, tokens)
    == (ignoring.gives(wordings, unit, :touching, tokens)
      or ignoring.gives(wordings, unit, :spaced, tokens))
}

proof fn word_gives(ignoring: Ignoring, wordings: [[Char]], word: [Char], tokens: [[u8]]) {
  spec longer = followed_by(wordings, word)
  spec token = ignoring.spelling(ignoring.trimmed(word))

  require is_word(word), not wordings.any(wording => ends_in_letter(wording))

  claim not ignoring.gives(longer, :word, :empty, tokens)
  claim not ignoring.gives(longer, :word, :spaced, tokens)
  claim ignoring.gives(longer, :word, :touching, tokens)
    == if token.size == 0 {
      ignoring.gives_any(wordings, :word, tokens)
    } else {
      ends_with_token(tokens, token) and ignoring.gives_any(wordings, :word, without_last(tokens))
    }

  prove every wording in wordings {
    ignoring.tokens_left(wording + word, :word)
      == with_word(ignoring.tokens_left(wording, :word), token)
  } by {
    word_is_one_token_or_none(ignoring, wording, word)
  }

  prove ignoring.gives_any(wordings, :word, without_last(tokens))
    == any wording in wordings { ignoring.tokens_left(wording, :word) == without_last(tokens) }
  prove ignoring.gives(longer, :word, :touching, tokens) == any wording in wordings {
    with_word(ignoring.tokens_left(wording, :word), token) == tokens
  }
}
