// Why a Builder's graph has the right readings. None of this is compiled.
//
// An Expansion takes the same pieces as a Builder, but lists every wording in full. After each
// piece, the builder's nodes read just the tokens of those wordings.

part of scoring

spec data Expansion {
  unit: Unit,
  wordings: List<List<Char>> = [[]],
  brackets: List<ListedBracket> = [],
  is_malformed: Bool = false,
  splits_word: Bool = false,
}

spec data ListedBracket {
  bracket: Bracket,
  entry: List<List<Char>>,
  finished: List<List<Char>> = [],
  has_bar: Bool = false,
}

spec fn Expansion.is_refused(self) -> Bool { @is_malformed or (@unit == :word and @splits_word) }

spec fn Expansion.after_text(self, chars: [Char]) -> Expansion {
  Expansion { ..self, wordings: followed_by(@wordings, chars) }
}

spec fn Expansion.after_open(self, bracket: Bracket) -> Expansion {
  Expansion { ..self, brackets: @brackets + [ListedBracket { bracket, entry: @wordings }] }
}

spec fn Expansion.after_bar(self) -> Expansion {
  open = @brackets.last() else return Expansion { ..self, is_malformed: true }
  if open.bracket != :square { return Expansion { ..self, is_malformed: true } }
  barred = ListedBracket { ..open, finished: open.finished + @wordings, has_bar: true }
  Expansion { ..self, wordings: open.entry, brackets: @brackets[..@brackets.size - 1] + [barred] }
}

spec fn Expansion.after_close(self, bracket: Bracket) -> Expansion {
  open = @brackets.last() else return Expansion { ..self, is_malformed: true }
  if open.bracket != bracket or (bracket == :square and not open.has_bar) {
    return Expansion { ..self, is_malformed: true }
  }

  others = if bracket == :round { open.entry } else { open.finished }
  Expansion { ..self, wordings: others + @wordings, brackets: @brackets[..@brackets.size - 1] }
}

// How a wording ends, as in `Ends`.
spec type Ending = empty | touching | spaced

spec fn ending_of(wording: [Char], unit: Unit, ignoring: Ignoring) -> Ending {
  // By words, even a word that disappears can't be touched.
  seen = if unit == :word { wording } else { ignoring.trimmed(wording) }
  if ends_in_letter(seen) { return :touching }
  if tokens_of(seen, unit, ignoring).size == 0 { :empty } else { :spaced }
}

// Whether some wording with this ending has these tokens.
spec fn Ignoring.gives(
  self,
  wordings: [[Char]],
  unit: Unit,
  ending: Ending,
  tokens: [[u8]],
) -> Bool {
  opaque

  any wording in wordings {
    ending_of(wording, unit, self) == ending and @tokens_left(wording, unit) == tokens
  }
}

// The same for `Ends.continued`, which only matters by characters.
spec fn Ignoring.continues(self, wordings: [[Char]], tokens: [[u8]]) -> Bool {
  opaque

  any wording in wordings {
    @has_begun_word(wording) and @tokens_if_continued(wording) == tokens
  }
}

// The same for the readings that a new word is built on.
spec fn Ignoring.starts(self, wordings: [[Char]], next: Next, tokens: [[u8]]) -> Bool {
  opaque

  any wording in wordings {
    not @has_begun_word(wording) and @tokens_before(wording, next) == tokens
  }
}

spec fn Ignoring.gives_any(self, wordings: [[Char]], unit: Unit, tokens: [[u8]]) -> Bool {
  @gives(wordings, unit, :empty, tokens)
    or @gives(wordings, unit, :touching, tokens)
    or @gives(wordings, unit, :spaced, tokens)
}

spec fn without_last(tokens: [[u8]]) -> [[u8]] { tokens[..max(tokens.size - 1, 0)] }

spec fn ends_with_token(tokens: [[u8]], token: [u8]) -> Bool {
  tokens.size > 0 and tokens[tokens.size - 1] == token
}

proof fn character_gives(ignoring: Ignoring, wordings: [[Char]], char: Char, tokens: [[u8]]) {
  spec longer = followed_by(wordings, [char])
  spec before = without_last(tokens)

  require not char.is_space(), not ignoring.trims(char)

  claim not ignoring.gives(longer, :character, :empty, tokens)
  claim not ignoring.gives(longer, :character, :spaced, tokens)
  claim ignoring.gives(longer, :character, :touching, tokens) == ignoring.continues(longer, tokens)
  claim ignoring.continues(longer, tokens)
    == (ends_with_token(tokens, "{ignoring.fold(char)}".bytes)
      and (ignoring.continues(wordings, before)
        or ignoring.starts(wordings, next_of(char), before)))
  claim every next: Next { not ignoring.starts(longer, next, tokens) }

  prove every wording in wordings { ignoring.adds_character(wording, char) } by {
    character_is_added(ignoring, wording, char)
  }
}

proof fn punctuation_gives(ignoring: Ignoring, wordings: [[Char]], char: Char, tokens: [[u8]]) {
  spec longer = followed_by(wordings, [char])

  require not char.is_space(), ignoring.trims(char)

  claim every ending: Ending {
    ignoring.gives(longer, :character, ending, tokens)
      == ignoring.gives(wordings, :character, ending, tokens)
  }

  claim ignoring.continues(longer, tokens)
    == (ends_with_token(tokens, "{ignoring.fold(char)}".bytes)
      and ignoring.continues(wordings, without_last(tokens)))

  prove every wording in wordings { ignoring.adds_character(wording, char) } by {
    character_is_added(ignoring, wording, char)
  }
}

proof fn punctuation_starts(ignoring: Ignoring, wordings: [[Char]], char: Char, tokens: [[u8]]) {
  spec longer = followed_by(wordings, [char])
  spec is_last = ends_with_token(tokens, "{ignoring.fold(char)}".bytes)
  spec is_plain = ignoring.starts(wordings, :letter, tokens)

  require not char.is_space(), ignoring.trims(char)

  claim ignoring.starts(longer, :digit, tokens) == match char {
    '–' => is_last and ignoring.starts(wordings, :letter, without_last(tokens))
    '.' => is_last and ignoring.starts(wordings, :point, without_last(tokens))
    else => is_plain
  }

  claim ignoring.starts(longer, :point, tokens)
    == if char == '–' { ignoring.starts(longer, :digit, tokens) } else { is_plain }

  prove every wording in wordings { ignoring.adds_mark(wording, char) } by {
    mark_is_added(ignoring, wording, char)
  }
}

proof fn space_gives(ignoring: Ignoring, wordings: [[Char]], unit: Unit, tokens: [[u8]]) {
  spec longer = followed_by(wordings, [' '])

  claim not ignoring.gives(longer, unit, :touching, tokens)
  claim not ignoring.continues(longer, tokens)
  claim ignoring.gives(longer, unit, :empty, tokens)
    == ignoring.gives(wordings, unit, :empty, tokens)
  claim ignoring.gives(longer, unit, :spaced, tokens)
    == (ignoring.gives(wordings, unit, :touching, tokens)
      or ignoring.gives(wordings, unit, :spaced, tokens))
}

proof fn word_gives(ignoring: Ignoring, wordings: [[Char]], word: [Char], tokens: [[u8]]) {
  spec longer = followed_by(wordings, word)
  spec token = ignoring.spelling(ignoring.trimmed(word))

  require is_word(word), not wordings.any(wording => ends_in_letter(wording))

  claim not ignoring.gives(longer, :word, :empty, tokens)
  claim not ignoring.gives(longer, :word, :spaced, tokens)
  claim ignoring.gives(longer, :word, :touching, tokens)
    == if token.size == 0 {
      ignoring.gives_any(wordings, :word, tokens)
    } else {
      ends_with_token(tokens, token) and ignoring.gives_any(wordings, :word, without_last(tokens))
    }

  prove every wording in wordings {
    ignoring.tokens_left(wording + word, :word)
      == with_word(ignoring.tokens_left(wording, :word), token)
  } by {
    word_is_one_token_or_none(ignoring, wording, word)
  }

  prove ignoring.gives_any(wordings, :word, without_last(tokens))
    == any wording in wordings { ignoring.tokens_left(wording, :word) == without_last(tokens) }
  prove ignoring.gives(longer, :word, :touching, tokens) == any wording in wordings {
    with_word(ignoring.tokens_left(wording, :word), token) == tokens
  }
}

spec fn is_node(nodes: [Node], node: Size?) -> Bool {
  if node is some(at) { at < nodes.size } else { true }
}

spec fn node_reads(nodes: [Node], node: Size?, tokens: [Text]) -> Bool {
  node is some(at) and reads(nodes, at, tokens)
}

spec fn Ends.are_in(self, nodes: [Node]) -> Bool {
  is_node(nodes, @empty)
    and is_node(nodes, @touching)
    and is_node(nodes, @spaced)
    and is_node(nodes, @continued)
    and is_node(nodes, @before_digit)
    and is_node(nodes, @before_point)
}

spec fn Ends.read(self, nodes: [Node], tokens: [Text]) -> Bool {
  node_reads(nodes, @empty, tokens)
    or node_reads(nodes, @touching, tokens)
    or node_reads(nodes, @spaced, tokens)
}

// What the node from `Builder.word_start` reads.
spec fn Ends.read_at_start(self, nodes: [Node], marked: Size?, tokens: [Text]) -> Bool {
  if marked is not none { return node_reads(nodes, marked, tokens) }
  node_reads(nodes, @empty, tokens)
    or (ends_with_token(tokens, " ") and node_reads(nodes, @spaced, tokens[..tokens.size - 1]))
}

// Each end reads just the tokens of the wordings that end in its way.
spec fn Ends.cover(
  self,
  nodes: [Node],
  wordings: [[Char]],
  unit: Unit,
  ignoring: Ignoring,
) -> Bool {
  opaque

  @are_in(nodes)
    and (unit != :word
      or (@touching is not none) == wordings.any(wording => ends_in_letter(wording)))
    and (every tokens: List<Text> { @agree_on(nodes, wordings, unit, ignoring, tokens) })
    and (unit == :word
      or every tokens: List<Text> { @agree_on_marks(nodes, wordings, ignoring, tokens) })
}

spec fn Ends.agree_on_marks(
  self,
  nodes: [Node],
  wordings: [[Char]],
  ignoring: Ignoring,
  tokens: [Text],
) -> Bool {
  @read_at_start(nodes, @before_digit, tokens) == ignoring.starts(wordings, :digit, tokens)
    and @read_at_start(nodes, @before_point, tokens) == ignoring.starts(wordings, :point, tokens)
}

proof fn plain_start_is_covered(ends: Ends, nodes: [Node], wordings: [[Char]], ignoring: Ignoring) {
  require every tokens: List<Text> { ends.agree_on(nodes, wordings, :character, ignoring, tokens) }
  claim every tokens: List<Text> {
    ends.read_at_start(nodes, none, tokens) == ignoring.starts(wordings, :letter, tokens)
  } by {
    if tokens.size > 0 {
      prove ends.agree_on(nodes, wordings, :character, ignoring, tokens[..tokens.size - 1])
    }
  }
}

spec fn Ends.agree_on(
  self,
  nodes: [Node],
  wordings: [[Char]],
  unit: Unit,
  ignoring: Ignoring,
  tokens: [Text],
) -> Bool {
  node_reads(nodes, @empty, tokens) == ignoring.gives(wordings, unit, :empty, tokens)
    and node_reads(nodes, @touching, tokens) == ignoring.gives(wordings, unit, :touching, tokens)
    and node_reads(nodes, @spaced, tokens) == ignoring.gives(wordings, unit, :spaced, tokens)
    and (unit == :word
      or node_reads(nodes, @continued, tokens) == ignoring.continues(wordings, tokens))
}

spec fn OpenBracket.stands_for(
  self,
  nodes: [Node],
  listed: ListedBracket,
  unit: Unit,
  ignoring: Ignoring,
) -> Bool {
  @bracket == listed.bracket
    and (@finished is not none) == listed.has_bar
    and listed.entry.size > 0
    and @entry.cover(nodes, listed.entry, unit, ignoring)
    and (@finished else Ends {}).cover(nodes, listed.finished, unit, ignoring)
}

spec fn Builder.stands_for(self, state: Expansion) -> Bool {
  not state.is_refused()
    and state.wordings.size > 0
    and @ends.cover(@nodes, state.wordings, state.unit, @ignoring)
    and @brackets.size == state.brackets.size
    and every at, open in @brackets {
      open.stands_for(@nodes, state.brackets[at], state.unit, @ignoring)
    }
}

// The nodes that were there read what they did, and so cover what they did.
spec fn extends(nodes: [Node], more: [Node]) -> Bool {
  nodes.size <= more.size and every at in 0..nodes.size {
    every tokens: List<Text> { reads(more, at, tokens) == reads(nodes, at, tokens) }
  }
}

spec fn Builder.follows(self, was: Builder) -> Bool {
  extends(was.nodes, @nodes) and @ignoring == was.ignoring
}

proof fn brackets_still_stand(builder: Builder, more: [Node], state: Expansion) {
  require builder.stands_for(state), extends(builder.nodes, more)
  claim every at, open in builder.brackets {
    open.stands_for(more, state.brackets[at], state.unit, builder.ignoring)
  }
}

// `joined`, which is one of `more`, reads what a or b does.
spec fn is_join(nodes: [Node], a: Size?, b: Size?, more: [Node], joined: Size?) -> Bool {
  is_node(more, joined)
    and (joined is none) == (a is none and b is none)
    and every tokens: List<Text> {
      node_reads(more, joined, tokens)
        == (node_reads(nodes, a, tokens) or node_reads(nodes, b, tokens))
    }
}

// The same for the nodes that have a number's marks.
spec fn is_marked_join(
  nodes: [Node],
  a: Ends,
  a_marked: Size?,
  b: Ends,
  b_marked: Size?,
  more: [Node],
  joined: Size?,
) -> Bool {
  if joined is none { return a_marked is none and b_marked is none }
  is_node(more, joined) and every tokens: List<Text> {
    node_reads(more, joined, tokens)
      == (a.read_at_start(nodes, a_marked, tokens) or b.read_at_start(nodes, b_marked, tokens))
  }
}

spec fn is_merge(nodes: [Node], a: Ends, b: Ends, more: [Node], merged: Ends) -> Bool {
  is_join(nodes, a.empty, b.empty, more, merged.empty)
    and is_join(nodes, a.touching, b.touching, more, merged.touching)
    and is_join(nodes, a.spaced, b.spaced, more, merged.spaced)
    and is_join(nodes, a.continued, b.continued, more, merged.continued)
    and is_marked_join(nodes, a, a.before_digit, b, b.before_digit, more, merged.before_digit)
    and is_marked_join(nodes, a, a.before_point, b, b.before_point, more, merged.before_point)
}

proof fn merge_covers(
  nodes: [Node],
  others: Ends,
  ends: Ends,
  more: [Node],
  merged: Ends,
  listed: [[Char]],
  state: Expansion,
  ignoring: Ignoring,
) {
  spec unit = state.unit

  require is_merge(nodes, others, ends, more, merged)
  require others.cover(nodes, listed, unit, ignoring),
    ends.cover(nodes, state.wordings, unit, ignoring)

  claim merged.cover(more, listed + state.wordings, unit, ignoring)
}

// There's a lemma like this for each kind of piece. Its `require` lines say what the builder did.
proof fn space_is_covered(was: Builder, now: Builder, state: Expansion) {
  spec next = state.after_text([' '])

  require was.stands_for(state), now.follows(was), now.brackets == was.brackets
  require now.ends == Ends { empty: was.ends.empty, spaced: now.ends.spaced }
  require is_join(was.nodes, was.ends.touching, was.ends.spaced, now.nodes, now.ends.spaced)

  claim now.stands_for(next)

  prove every tokens: List<Text> {
    now.ends.agree_on(now.nodes, next.wordings, state.unit, was.ignoring, tokens)
  } by {
    space_gives(was.ignoring, state.wordings, state.unit, tokens)
  }

  if state.unit == :character {
    plain_start_is_covered(now.ends, now.nodes, next.wordings, was.ignoring)
    prove every tokens: List<Text> {
      now.ends.agree_on_marks(now.nodes, next.wordings, was.ignoring, tokens)
    }
  }
}

proof fn word_is_covered(was: Builder, now: Builder, state: Expansion, word: Str) {
  spec next = state.after_text(chars_of(word))
  spec token = was.ignoring.spelling(was.ignoring.trimmed(chars_of(word)))

  require was.stands_for(state), now.follows(was), now.brackets == was.brackets
  require state.unit == :word, fits(word), is_word(chars_of(word)), was.ends.touching is none
  require now.ends.are_touching(now.nodes)
  require every tokens: List<Text> {
    node_reads(now.nodes, now.ends.touching, tokens)
      == if token.size == 0 {
        was.ends.read(was.nodes, tokens)
      } else {
        ends_with_token(tokens, token) and was.ends.read(was.nodes, tokens[..tokens.size - 1])
      }
  }

  claim now.stands_for(next)

  brackets_still_stand(was, now.nodes, state)
  prove every tokens: List<Text> {
    now.ends.agree_on(now.nodes, next.wordings, :word, was.ignoring, tokens)
  } by {
    word_gives(was.ignoring, state.wordings, chars_of(word), tokens)
  }

  prove ends_in_letter(next.wordings[0])
}

spec fn Ends.are_touching(self, nodes: [Node]) -> Bool {
  @empty is none
    and @spaced is none
    and @before_digit is none
    and @before_point is none
    and @continued == @touching
    and @touching is some(at)
    and at < nodes.size
}

// What a character that isn't punctuation can follow.
spec fn Ends.read_before(self, nodes: [Node], char: Char, tokens: [Text]) -> Bool {
  node_reads(nodes, @continued, tokens)
    or @read_at_start(nodes, if char.is_digit() { @before_digit } else { none }, tokens)
}

proof fn character_is_covered(was: Builder, now: Builder, state: Expansion, char: Char) {
  spec next = state.after_text([char])

  require was.stands_for(state), now.follows(was), now.brackets == was.brackets
  require state.unit == :character, not char.is_space(), not was.ignoring.trims(char)
  require now.ends.are_touching(now.nodes)
  require every tokens: List<Text> {
    node_reads(now.nodes, now.ends.touching, tokens)
      == (ends_with_token(tokens, "{was.ignoring.fold(char)}")
        and was.ends.read_before(was.nodes, char, tokens[..tokens.size - 1]))
  }

  claim now.stands_for(next)

  brackets_still_stand(was, now.nodes, state)
  plain_start_is_covered(was.ends, was.nodes, state.wordings, was.ignoring)
  prove every tokens: List<Text> {
    now.ends.agree_on(now.nodes, next.wordings, :character, was.ignoring, tokens)
      and now.ends.agree_on_marks(now.nodes, next.wordings, was.ignoring, tokens)
  } by {
    if tokens.size > 0 {
      before = tokens[..tokens.size - 1]
      prove was.ends.agree_on(was.nodes, state.wordings, :character, was.ignoring, before)
      prove was.ends.agree_on_marks(was.nodes, state.wordings, was.ignoring, before)
    }

    character_gives(was.ignoring, state.wordings, char, tokens)
  }
}

// What a digit can follow at a word's start, if this punctuation is directly before it.
spec fn Ends.read_with_mark(self, nodes: [Node], char: Char, token: [u8], tokens: [Text]) -> Bool {
  if char is not '–' | '.' { return @read_at_start(nodes, none, tokens) }
  ends_with_token(tokens, token)
    and @read_at_start(
      nodes,
      if char == '.' { @before_point } else { none },
      tokens[..tokens.size - 1],
    )
}

proof fn punctuation_is_covered(was: Builder, now: Builder, state: Expansion, char: Char) {
  spec next = state.after_text([char])

  require was.stands_for(state), now.follows(was), now.brackets == was.brackets
  require state.unit == :character, not char.is_space(), was.ignoring.trims(char)
  require now.ends.are_in(now.nodes), now.ends.empty == was.ends.empty
  require now.ends.touching == was.ends.touching, now.ends.spaced == was.ends.spaced
  require now.ends.before_point == if char == '–' { now.ends.before_digit } else { none }
  require every tokens: List<Text> {
    now.ends.read_at_start(now.nodes, now.ends.before_digit, tokens)
      == was.ends.read_with_mark(was.nodes, char, "{was.ignoring.fold(char)}", tokens)
  }

  require every tokens: List<Text> {
    node_reads(now.nodes, now.ends.continued, tokens)
      == (ends_with_token(tokens, "{was.ignoring.fold(char)}")
        and node_reads(was.nodes, was.ends.continued, tokens[..tokens.size - 1]))
  }

  claim now.stands_for(next)

  brackets_still_stand(was, now.nodes, state)
  prove every tokens: List<Text> {
    now.ends.agree_on(now.nodes, next.wordings, :character, was.ignoring, tokens)
  } by {
    if tokens.size > 0 {
      prove was.ends.agree_on(
        was.nodes,
        state.wordings,
        :character,
        was.ignoring,
        tokens[..tokens.size - 1],
      )
    }

    punctuation_gives(was.ignoring, state.wordings, char, tokens)
  }

  plain_start_is_covered(was.ends, was.nodes, state.wordings, was.ignoring)
  prove every tokens: List<Text> {
    now.ends.agree_on_marks(now.nodes, next.wordings, was.ignoring, tokens)
  } by {
    before = tokens[..max(tokens.size - 1, 0)]
    prove was.ends.read_at_start(was.nodes, was.ends.before_point, before)
      == was.ignoring.starts(state.wordings, :point, before)
    prove was.ends.read_at_start(was.nodes, none, before)
      == was.ignoring.starts(state.wordings, :letter, before)
    punctuation_starts(was.ignoring, state.wordings, char, tokens)
  }
}

proof fn bar_is_covered(was: Builder, now: Builder, state: Expansion) {
  spec top = was.brackets.size - 1
  spec earlier = was.brackets[top].finished else Ends {}
  spec finished = now.brackets[top].finished else Ends {}

  require was.stands_for(state), now.follows(was), not state.after_bar().is_refused()
  require now.brackets.size == was.brackets.size, now.brackets[..top] == was.brackets[..top]
  require now.brackets[top] == OpenBracket { ..was.brackets[top], finished },
    now.ends == was.brackets[top].entry
  require is_merge(was.nodes, earlier, was.ends, now.nodes, finished)

  claim now.stands_for(state.after_bar())

  brackets_still_stand(was, now.nodes, state)
  listed = state.brackets[top].finished
  merge_covers(was.nodes, earlier, was.ends, now.nodes, finished, listed, state, was.ignoring)
}

proof fn close_is_covered(was: Builder, now: Builder, state: Expansion, bracket: Bracket) {
  spec top = was.brackets.size - 1
  spec open = was.brackets[top]
  spec others = if bracket == :round { open.entry } else { open.finished else Ends {} }

  require was.stands_for(state), now.follows(was)
  require not state.after_close(bracket).is_refused(), now.brackets == was.brackets[..top]
  require is_merge(was.nodes, others, was.ends, now.nodes, now.ends)

  claim now.stands_for(state.after_close(bracket))

  brackets_still_stand(was, now.nodes, state)
}

spec fn Expansion.after_piece(self, piece: Piece) -> Expansion {
  match piece {
    :letters(letters) => Expansion {
      ..@after_text(chars_of(letters)),
      splits_word: @splits_word or @wordings.any(wording => ends_in_letter(wording)),
    }
    :space => @after_text([' '])
    :open(bracket) => @after_open(bracket)
    :bar => @after_bar()
    :close(bracket) => @after_close(bracket)
  }
}

spec fn expand_pieces(pieces: [(Size, Piece)], unit: Unit) -> Expansion {
  claim result.unit == unit

  last = pieces.last() else return Expansion { unit }
  expand_pieces(pieces[..pieces.size - 1], unit).after_piece(last.1)
}

spec fn Piece.is_valid(self) -> Bool {
  if self is :letters(letters) { is_word(chars_of(letters)) } else { true }
}

spec fn Expansion.is_accepted(self) -> Bool { not @is_refused() and @brackets.size == 0 }

// So the code may stop at the first fault, though an Expansion reads on.
proof fn a_refusal_stands(pieces: [(Size, Piece)], unit: Unit) {
  claim every done in 0..pieces.size + 1 {
    if expand_pieces(pieces[..done], unit).is_refused() { expand_pieces(pieces, unit).is_refused() }
  }

  if pieces.size > 0 { a_refusal_stands(pieces[..pieces.size - 1], unit) }
}

proof fn ends_read_wordings(
  nodes: [Node],
  ends: Ends,
  wordings: [[Char]],
  unit: Unit,
  ignoring: Ignoring,
) {
  require ends.cover(nodes, wordings, unit, ignoring)
  claim every tokens: List<Text> {
    ends.read(nodes, tokens)
      == any wording in wordings { ignoring.tokens_left(wording, unit) == tokens }
  }
}
