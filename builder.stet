// Builds a reference's graph from the pieces of its text.

part of scoring

fn build(pieces: [(Size, Piece)], unit: Unit, ignoring: Ignoring) -> Reference fails NotationError {
  spec whole = expand_pieces(pieces, unit)

  proved require every entry in pieces { entry.1.is_valid() }
  claim succeeds == whole.is_accepted()
  claim if succeeds { result.has_wordings(whole.wordings, unit, ignoring) }

  proof a_refusal_stands(pieces, unit)
  var builder = Builder { ignoring }
  for done, (at, piece) in pieces {
    // The graph so far has the readings of the text so far.
    invariant builder.stands_for(expand_pieces(pieces[..done], unit))

    builder.add_piece(piece, at, unit, proof_only(expand_pieces(pieces[..done], unit)))
  }

  proof ends_read_wordings(builder.nodes, builder.ends, whole.wordings, unit, ignoring)
  builder.finish()
}

// The nodes for the readings of the text so far, sorted by how those readings end.
type Ends {
  empty: Size? = none,     // Those with no token yet.
  touching: Size? = none,  // Those with no space since their last token.
  spaced: Size? = none,    // The rest.

  // The touching ones as they are if their word goes on. Where punctuation is ignored, they then
  // keep what they'd lose if it ended here, as "a.(b)" permits "a" and "a.b".
  continued: Size? = none,

  // The empty and spaced ones as they are if a number comes next, starting with a digit or with a
  // point. They then keep a point or a dash that they'd lose otherwise, as ".[5|a]" permits ".5"
  // and "a". Each is none if no reading would keep one.
  before_digit: Size? = none,
  before_point: Size? = none,
}

// A bracket that's open. `finished` has the ends of the alternatives that a bar has closed.
type OpenBracket { bracket: Bracket, at: Size, entry: Ends, finished: Ends? = none }

// Open brackets are kept in a list, so that no depth of nesting can overflow the stack.
type Builder {
  ignoring: Ignoring,
  nodes: List<Node> = [:start],
  ends: Ends = Ends { empty: 0 },
  brackets: List<OpenBracket> = [],
}

// `state` lists the wordings of the text so far, and is only there for the proof.
fn Builder.add_piece(edit self, piece: Piece, at: Size, unit: Unit, state: ProofOnly<Expansion>)
    fails NotationError {
  proved require @stands_for(state), state.unit == unit, piece.is_valid()
  claim fails == state.after_piece(piece).is_refused()
  claim if succeeds { @stands_for(state.after_piece(piece)) }

  match piece {
    :letters(letters) => match unit {
      :word => {
        @add_word(letters, at)
        proof word_is_covered(old self, self, state, letters)
      }
      :character => @add_characters(letters, state)
    }
    :space => {
      @add_space()
      proof space_is_covered(old self, self, state)
    }
    :open(bracket) => @open(bracket, at)
    :bar => {
      @next_alternative(at)
      proof bar_is_covered(old self, self, state)
    }
    :close(bracket) => {
      @close(bracket, at)
      proof close_is_covered(old self, self, state, bracket)
    }
  }
}

fn Builder.add_word(edit self, word: Str, at: Size) fails NotationError {
  if @ends.touching is not none { fail NotationError { fault: :split_word, at } }
  token = @ignoring.word_left(word)
  from = @join_all(@ends)
  if token.is_empty() {
    // The word disappears, but another still can't touch it.
    @ends = Ends { touching: from, continued: from }
  } else {
    @add_token(from, token)
  }
}

fn Builder.add_characters(edit self, letters: Str, state: ProofOnly<Expansion>) {
  proved require @stands_for(state), state.unit == :character, is_word(chars_of(letters))
  claim @stands_for(state.after_text(chars_of(letters)))

  spec var done: [Char] = []
  for char in letters.chars {
    invariant done + chars_of(_rest) == chars_of(letters)
    invariant @stands_for(state.after_text(done))

    spec was = self
    @add_character(char)
    prove @stands_for(state.after_text(done).after_text([char])) by {
      if @ignoring.trims(char) {
        punctuation_is_covered(was, self, state.after_text(done), char)
      } else {
        character_is_covered(was, self, state.after_text(done), char)
      }
    }

    spec done = done + [char]
  }
}

fn Builder.add_character(edit self, char: Char) {
  if @ignoring.trims(char) { return @add_punctuation(char) }

  // The character starts a word in some readings, and goes on with one in the rest.
  start = @word_start(@ends, if char.is_digit() { @ends.before_digit } else { none })
  from = @join(start, @ends.continued) else panic("every text has a reading")
  @add_token(from, "{@ignoring.fold(char)}")
}

// Punctuation is kept only inside a word, or at the start of a number.
fn Builder.add_punctuation(edit self, char: Char) {
  token = "{@ignoring.fold(char)}"
  continued = @follow(@ends.continued, token)
  before_digit = @add_number_mark(char, token)
  before_point = if can_precede(char, '.') { before_digit } else { none }
  @ends = Ends { ..@ends, continued, before_digit, before_point }
}

// Returns a node for the readings that would keep this mark if a digit came next. `starts_number`
// looks ahead instead, but here what's next can differ from one reading to another.
fn Builder.add_number_mark(edit self, char: Char, token: Str) -> Size? {
  if not can_precede(char, '0') { return none }
  start = @word_start(@ends, if char == '.' { @ends.before_point } else { none })
  @follow(start, token)
}

// Returns the node that a new word is built on, which is `marked` if there is one. A space only
// becomes a token here, once a character is known to follow it.
fn Builder.word_start(edit self, ends: Ends, marked: Size?) -> Size? {
  claim extends(old @nodes, @nodes)
  claim (result is none) == (marked is none and ends.empty is none and ends.spaced is none)
  claim if ends.are_in(old @nodes) and is_node(old @nodes, marked) {
    is_node(@nodes, result) and every tokens: List<Text> {
      node_reads(@nodes, result, tokens) == ends.read_at_start(old @nodes, marked, tokens)
    }
  }

  if marked is not none { return marked }
  spaced = @follow(ends.spaced, " ")
  @join(ends.empty, spaced)
}

// The readings so far become those of the node `from`, each followed by the token.
fn Builder.add_token(edit self, from: Size, take token: Text) {
  claim extends(old @nodes, @nodes) and @ends.are_touching(@nodes)
  claim if from < old @nodes.size {
    every tokens: List<Text> {
      node_reads(@nodes, @ends.touching, tokens)
        == (ends_with_token(tokens, token) and reads(old @nodes, from, tokens[..tokens.size - 1]))
    }
  }

  end = @add(:token(from, token))
  @ends = Ends { touching: end, continued: end }
}

fn Builder.add_space(edit self) {
  spaced = @join(@ends.touching, @ends.spaced)
  @ends = Ends { empty: @ends.empty, spaced }
}

fn Builder.open(edit self, bracket: Bracket, at: Size) {
  @brackets.push(OpenBracket { bracket, at, entry: @ends })
}

fn Builder.next_alternative(edit self, at: Size) fails NotationError {
  open = @brackets.pop() else fail NotationError { fault: :stray_bar, at }
  if open.bracket != :square { fail NotationError { fault: :stray_bar, at } }
  finished = @merge(open.finished else Ends {}, @ends)
  @brackets.push(OpenBracket { ..open, finished })
  @ends = open.entry
}

fn Builder.close(edit self, bracket: Bracket, at: Size) fails NotationError {
  open = @brackets.pop() else fail NotationError { fault: :unopened, at }
  if open.bracket != bracket { fail NotationError { fault: :unopened, at } }
  others = match bracket {
    :round => open.entry
    :square => open.finished else fail NotationError { fault: :no_alternative, at: open.at }
  }

  @ends = @merge(others, @ends)
}

fn Builder.finish(take self) -> Reference fails NotationError {
  if @brackets.last() is some(open) { fail NotationError { fault: :unclosed, at: open.at } }
  end = @join_all(@ends)
  Reference { nodes: @nodes, end }  // allow(slow-guard): it's one pass for each reference
}

fn Builder.merge(edit self, a: Ends, b: Ends) -> Ends {
  claim extends(old @nodes, @nodes)
  claim if a.are_in(old @nodes) and b.are_in(old @nodes) {
    is_merge(old @nodes, a, b, @nodes, result)
  }

  empty = @join(a.empty, b.empty)
  touching = @join(a.touching, b.touching)
  spaced = @join(a.spaced, b.spaced)

  // Each node costs the search a row, so the same two aren't joined again.
  is_same = a.continued == a.touching and b.continued == b.touching
  continued = if is_same { touching } else { @join(a.continued, b.continued) }
  before_digit = @join_marked(a, a.before_digit, b, b.before_digit)
  before_point = @join_marked(a, a.before_point, b, b.before_point)
  Ends { empty, touching, spaced, continued, before_digit, before_point }
}

// If one side has a number's mark, the other side's readings have to be there without one.
fn Builder.join_marked(edit self, a: Ends, a_marked: Size?, b: Ends, b_marked: Size?) -> Size? {
  claim extends(old @nodes, @nodes)
  claim if a.are_in(old @nodes)
      and b.are_in(old @nodes)
      and is_node(old @nodes, a_marked)
      and is_node(old @nodes, b_marked) {
    is_marked_join(old @nodes, a, a_marked, b, b_marked, @nodes, result)
  }

  if a_marked is none and b_marked is none { return none }
  left = @word_start(a, a_marked)
  right = @word_start(b, b_marked)
  @join(left, right)
}

fn Builder.join_all(edit self, ends: Ends) -> Size {
  claim extends(old @nodes, @nodes)
  claim if ends.are_in(old @nodes) {
    result < @nodes.size and every tokens: List<Text> {
      reads(@nodes, result, tokens) == ends.read(old @nodes, tokens)
    }
  }

  started = @join(ends.touching, ends.spaced)
  @join(ends.empty, started) else panic("every text has a reading")
}

// Returns a node with the readings of both, or none if neither has any.
fn Builder.join(edit self, a: Size?, b: Size?) -> Size? {
  claim extends(old @nodes, @nodes)
  claim if is_node(old @nodes, a) and is_node(old @nodes, b) {
    is_join(old @nodes, a, b, @nodes, result)
  }

  left = a else return b
  right = b else return a
  if left == right { left } else { @add(:either(left, right)) }
}

// Returns a node with the readings of `from`, each followed by the token, or none if it has none.
fn Builder.follow(edit self, from: Size?, token: Str) -> Size? { @add(:token(try from, token)) }

fn Builder.add(edit self, take node: Node) -> Size {
  claim @nodes == old @nodes + [node] and result == old @nodes.size
  claim extends(old @nodes, @nodes)

  @nodes.push(node)
  @nodes.size - 1
}
