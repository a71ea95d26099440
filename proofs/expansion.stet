// An Expansion takes the same pieces as a Builder, but lists every wording in full. It stands
// between the proofs about the text and those about the graph. None of this is compiled.

part of scoring

spec data Expansion {
  unit: Unit,
  wordings: List<List<Char>> = [[]],
  brackets: List<ListedBracket> = [],
  is_malformed: Bool = false,
  splits_word: Bool = false,
}

spec data ListedBracket {
  bracket: Bracket,
  entry: List<List<Char>>,
  finished: List<List<Char>> = [],
  has_bar: Bool = false,
}

spec fn Expansion.is_refused(self) -> Bool { @is_malformed or (@unit == :word and @splits_word) }

spec fn Expansion.after_text(self, chars: [Char]) -> Expansion {
  Expansion { ..self, wordings: followed_by(@wordings, chars) }
}

spec fn Expansion.after_open(self, bracket: Bracket) -> Expansion {
  Expansion { ..self, brackets: @brackets + [ListedBracket { bracket, entry: @wordings }] }
}

spec fn Expansion.after_bar(self) -> Expansion {
  open = @brackets.last() else return Expansion { ..self, is_malformed: true }
  if open.bracket != :square { return Expansion { ..self, is_malformed: true } }
  barred = ListedBracket { ..open, finished: open.finished + @wordings, has_bar: true }
  Expansion { ..self, wordings: open.entry, brackets: @brackets[..@brackets.size - 1] + [barred] }
}

spec fn Expansion.after_close(self, bracket: Bracket) -> Expansion {
  open = @brackets.last() else return Expansion { ..self, is_malformed: true }
  if open.bracket != bracket or (bracket == :square and not open.has_bar) {
    return Expansion { ..self, is_malformed: true }
  }

  others = if bracket == :round { open.entry } else { open.finished }
  Expansion { ..self, wordings: others + @wordings, brackets: @brackets[..@brackets.size - 1] }
}

spec fn Expansion.after_piece(self, piece: Piece) -> Expansion {
  match piece {
    :letters(letters) => Expansion {
      ..@after_text(chars_of(letters)),
      splits_word: @splits_word or @wordings.any(wording => ends_in_letter(wording)),
    }
    :space => @after_text([' '])
    :open(bracket) => @after_open(bracket)
    :bar => @after_bar()
    :close(bracket) => @after_close(bracket)
  }
}

spec fn expand_pieces(pieces: [(Size, Piece)], unit: Unit) -> Expansion {
  claim result.unit == unit

  last = pieces.last() else return Expansion { unit }
  expand_pieces(pieces[..pieces.size - 1], unit).after_piece(last.1)
}

spec fn Piece.is_valid(self) -> Bool {
  if self is :letters(letters) { is_word(chars_of(letters)) } else { true }
}

spec fn Expansion.is_accepted(self) -> Bool { not @is_refused() and @brackets.size == 0 }

// So the code may stop at the first fault, though an Expansion reads on.
proof fn a_refusal_stands(pieces: [(Size, Piece)], unit: Unit) {
  claim every done in 0..pieces.size + 1 {
    if expand_pieces(pieces[..done], unit).is_refused() { expand_pieces(pieces, unit).is_refused() }
  }

  if pieces.size > 0 { a_refusal_stands(pieces[..pieces.size - 1], unit) }
}
