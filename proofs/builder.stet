// Why a Builder's graph has the right readings. None of this is compiled.
//
// After each piece, the builder's nodes (nodes.stet) read just the tokens (endings.stet) of the
// wordings that an Expansion lists (expansion.stet).

part of scoring

// Each end reads just the tokens of the wordings that end in its way.
spec fn Ends.cover(
  self,
  nodes: [Node],
  wordings: [[Char]],
  unit: Unit,
  ignoring: Ignoring,
) -> Bool {
  opaque

  @are_in(nodes)
    and (unit != :word
      or (@touching is not none) == wordings.any(wording => ends_in_letter(wording)))
    and (every tokens: List<Text> { @agree_on(nodes, wordings, unit, ignoring, tokens) })
    and (unit == :word
      or every tokens: List<Text> { @agree_on_marks(nodes, wordings, ignoring, tokens) })
}

spec fn Ends.agree_on_marks(
  self,
  nodes: [Node],
  wordings: [[Char]],
  ignoring: Ignoring,
  tokens: [Text],
) -> Bool {
  @read_at_start(nodes, @before_digit, tokens) == ignoring.starts(wordings, :digit, tokens)
    and @read_at_start(nodes, @before_point, tokens) == ignoring.starts(wordings, :point, tokens)
}

proof fn plain_start_is_covered(ends: Ends, nodes: [Node], wordings: [[Char]], ignoring: Ignoring) {
  require every tokens: List<Text> { ends.agree_on(nodes, wordings, :character, ignoring, tokens) }
  claim every tokens: List<Text> {
    ends.read_at_start(nodes, none, tokens) == ignoring.starts(wordings, :letter, tokens)
  } by {
    if tokens.size > 0 {
      prove ends.agree_on(nodes, wordings, :character, ignoring, tokens[..tokens.size - 1])
    }
  }
}

spec fn Ends.agree_on(
  self,
  nodes: [Node],
  wordings: [[Char]],
  unit: Unit,
  ignoring: Ignoring,
  tokens: [Text],
) -> Bool {
  node_reads(nodes, @empty, tokens) == ignoring.gives(wordings, unit, :empty, tokens)
    and node_reads(nodes, @touching, tokens) == ignoring.gives(wordings, unit, :touching, tokens)
    and node_reads(nodes, @spaced, tokens) == ignoring.gives(wordings, unit, :spaced, tokens)
    and (unit == :word
      or node_reads(nodes, @continued, tokens) == ignoring.continues(wordings, tokens))
}

spec fn OpenBracket.stands_for(
  self,
  nodes: [Node],
  listed: ListedBracket,
  unit: Unit,
  ignoring: Ignoring,
) -> Bool {
  @bracket == listed.bracket
    and (@finished is not none) == listed.has_bar
    and listed.entry.size > 0
    and @entry.cover(nodes, listed.entry, unit, ignoring)
    and (@finished else Ends {}).cover(nodes, listed.finished, unit, ignoring)
}

spec fn Builder.stands_for(self, state: Expansion) -> Bool {
  not state.is_refused()
    and state.wordings.size > 0
    and @ends.cover(@nodes, state.wordings, state.unit, @ignoring)
    and @brackets.size == state.brackets.size
    and every at, open in @brackets {
      open.stands_for(@nodes, state.brackets[at], state.unit, @ignoring)
    }
}

spec fn Builder.follows(self, was: Builder) -> Bool {
  extends(was.nodes, @nodes) and @ignoring == was.ignoring
}

proof fn brackets_still_stand(builder: Builder, more: [Node], state: Expansion) {
  require builder.stands_for(state), extends(builder.nodes, more)
  claim every at, open in builder.brackets {
    open.stands_for(more, state.brackets[at], state.unit, builder.ignoring)
  }
}

proof fn merge_covers(
  nodes: [Node],
  others: Ends,
  ends: Ends,
  more: [Node],
  merged: Ends,
  listed: [[Char]],
  state: Expansion,
  ignoring: Ignoring,
) {
  spec unit = state.unit

  require is_merge(nodes, others, ends, more, merged)
  require others.cover(nodes, listed, unit, ignoring),
    ends.cover(nodes, state.wordings, unit, ignoring)

  claim merged.cover(more, listed + state.wordings, unit, ignoring)
}

// There's a lemma like this for each kind of piece. Its `require` lines say what the builder did.
proof fn space_is_covered(was: Builder, now: Builder, state: Expansion) {
  spec next = state.after_text([' '])

  require was.stands_for(state), now.follows(was), now.brackets == was.brackets
  require now.ends == Ends { empty: was.ends.empty, spaced: now.ends.spaced }
  require is_join(was.nodes, was.ends.touching, was.ends.spaced, now.nodes, now.ends.spaced)

  claim now.stands_for(next)

  prove every tokens: List<Text> {
    now.ends.agree_on(now.nodes, next.wordings, state.unit, was.ignoring, tokens)
  } by {
    space_gives(was.ignoring, state.wordings, state.unit, tokens)
  }

  if state.unit == :character {
    plain_start_is_covered(now.ends, now.nodes, next.wordings, was.ignoring)
    prove every tokens: List<Text> {
      now.ends.agree_on_marks(now.nodes, next.wordings, was.ignoring, tokens)
    }
  }
}

proof fn word_is_covered(was: Builder, now: Builder, state: Expansion, word: Str) {
  spec next = state.after_text(chars_of(word))
  spec token = was.ignoring.spelling(was.ignoring.trimmed(chars_of(word)))

  require was.stands_for(state), now.follows(was), now.brackets == was.brackets
  require state.unit == :word, fits(word), is_word(chars_of(word)), was.ends.touching is none
  require now.ends.are_touching(now.nodes)
  require every tokens: List<Text> {
    node_reads(now.nodes, now.ends.touching, tokens)
      == if token.size == 0 {
        was.ends.read(was.nodes, tokens)
      } else {
        ends_with_token(tokens, token) and was.ends.read(was.nodes, tokens[..tokens.size - 1])
      }
  }

  claim now.stands_for(next)

  brackets_still_stand(was, now.nodes, state)
  prove every tokens: List<Text> {
    now.ends.agree_on(now.nodes, next.wordings, :word, was.ignoring, tokens)
  } by {
    word_gives(was.ignoring, state.wordings, chars_of(word), tokens)
  }

  prove ends_in_letter(next.wordings[0])
}

proof fn character_is_covered(was: Builder, now: Builder, state: Expansion, char: Char) {
  spec next = state.after_text([char])

  require was.stands_for(state), now.follows(was), now.brackets == was.brackets
  require state.unit == :character, not char.is_space(), not was.ignoring.trims(char)
  require now.ends.are_touching(now.nodes)
  require every tokens: List<Text> {
    node_reads(now.nodes, now.ends.touching, tokens)
      == (ends_with_token(tokens, "{was.ignoring.fold(char)}")
        and was.ends.read_before(was.nodes, char, tokens[..tokens.size - 1]))
  }

  claim now.stands_for(next)

  brackets_still_stand(was, now.nodes, state)
  plain_start_is_covered(was.ends, was.nodes, state.wordings, was.ignoring)
  prove every tokens: List<Text> {
    now.ends.agree_on(now.nodes, next.wordings, :character, was.ignoring, tokens)
      and now.ends.agree_on_marks(now.nodes, next.wordings, was.ignoring, tokens)
  } by {
    if tokens.size > 0 {
      before = tokens[..tokens.size - 1]
      prove was.ends.agree_on(was.nodes, state.wordings, :character, was.ignoring, before)
      prove was.ends.agree_on_marks(was.nodes, state.wordings, was.ignoring, before)
    }

    character_gives(was.ignoring, state.wordings, char, tokens)
  }
}

proof fn punctuation_is_covered(was: Builder, now: Builder, state: Expansion, char: Char) {
  spec next = state.after_text([char])

  require was.stands_for(state), now.follows(was), now.brackets == was.brackets
  require state.unit == :character, not char.is_space(), was.ignoring.trims(char)
  require now.ends.are_in(now.nodes), now.ends.empty == was.ends.empty
  require now.ends.touching == was.ends.touching, now.ends.spaced == was.ends.spaced
  require now.ends.before_point == if char == '–' { now.ends.before_digit } else { none }
  require every tokens: List<Text> {
    now.ends.read_at_start(now.nodes, now.ends.before_digit, tokens)
      == was.ends.read_with_mark(was.nodes, char, "{was.ignoring.fold(char)}", tokens)
  }

  require every tokens: List<Text> {
    node_reads(now.nodes, now.ends.continued, tokens)
      == (ends_with_token(tokens, "{was.ignoring.fold(char)}")
        and node_reads(was.nodes, was.ends.continued, tokens[..tokens.size - 1]))
  }

  claim now.stands_for(next)

  brackets_still_stand(was, now.nodes, state)
  prove every tokens: List<Text> {
    now.ends.agree_on(now.nodes, next.wordings, :character, was.ignoring, tokens)
  } by {
    if tokens.size > 0 {
      prove was.ends.agree_on(
        was.nodes,
        state.wordings,
        :character,
        was.ignoring,
        tokens[..tokens.size - 1],
      )
    }

    punctuation_gives(was.ignoring, state.wordings, char, tokens)
  }

  plain_start_is_covered(was.ends, was.nodes, state.wordings, was.ignoring)
  prove every tokens: List<Text> {
    now.ends.agree_on_marks(now.nodes, next.wordings, was.ignoring, tokens)
  } by {
    before = tokens[..max(tokens.size - 1, 0)]
    prove was.ends.read_at_start(was.nodes, was.ends.before_point, before)
      == was.ignoring.starts(state.wordings, :point, before)
    prove was.ends.read_at_start(was.nodes, none, before)
      == was.ignoring.starts(state.wordings, :letter, before)
    punctuation_starts(was.ignoring, state.wordings, char, tokens)
  }
}

proof fn bar_is_covered(was: Builder, now: Builder, state: Expansion) {
  spec top = was.brackets.size - 1
  spec earlier = was.brackets[top].finished else Ends {}
  spec finished = now.brackets[top].finished else Ends {}

  require was.stands_for(state), now.follows(was), not state.after_bar().is_refused()
  require now.brackets.size == was.brackets.size, now.brackets[..top] == was.brackets[..top]
  require now.brackets[top] == OpenBracket { ..was.brackets[top], finished },
    now.ends == was.brackets[top].entry
  require is_merge(was.nodes, earlier, was.ends, now.nodes, finished)

  claim now.stands_for(state.after_bar())

  brackets_still_stand(was, now.nodes, state)
  listed = state.brackets[top].finished
  merge_covers(was.nodes, earlier, was.ends, now.nodes, finished, listed, state, was.ignoring)
}

proof fn close_is_covered(was: Builder, now: Builder, state: Expansion, bracket: Bracket) {
  spec top = was.brackets.size - 1
  spec open = was.brackets[top]
  spec others = if bracket == :round { open.entry } else { open.finished else Ends {} }

  require was.stands_for(state), now.follows(was)
  require not state.after_close(bracket).is_refused(), now.brackets == was.brackets[..top]
  require is_merge(was.nodes, others, was.ends, now.nodes, now.ends)

  claim now.stands_for(state.after_close(bracket))

  brackets_still_stand(was, now.nodes, state)
}

proof fn ends_read_wordings(
  nodes: [Node],
  ends: Ends,
  wordings: [[Char]],
  unit: Unit,
  ignoring: Ignoring,
) {
  require ends.cover(nodes, wordings, unit, ignoring)
  claim every tokens: List<Text> {
    ends.read(nodes, tokens)
      == any wording in wordings { ignoring.tokens_left(wording, unit) == tokens }
  }
}
