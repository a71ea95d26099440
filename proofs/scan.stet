// Why cutting a text into pieces loses nothing. None of this is compiled.
//
// A Cursor expands the text one character at a time, and ends with what the pieces expand to.

part of scoring

spec data Cursor { state: Expansion, is_escaped: Bool = false, is_in_word: Bool = false }

spec fn Cursor.start(unit: Unit) -> Cursor { Cursor { state: Expansion { unit } } }

spec fn Cursor.after_letter(self, char: Char) -> Cursor {
  splits = not @is_in_word and @state.wordings.any(wording => ends_in_letter(wording))
  state = Expansion { ..@state.after_text([char]), splits_word: @state.splits_word or splits }
  Cursor { state, is_in_word: true }
}

spec fn Cursor.after_char(self, char: Char) -> Cursor {
  if @is_escaped {
    if char == '\\' or mark(char) is not none { return @after_letter(char) }
    return Cursor { state: Expansion { ..@state, is_malformed: true } }
  }

  if char == '\\' { return Cursor { ..self, is_escaped: true } }
  if mark(char) is some(piece) { return Cursor { state: @state.after_piece(piece) } }
  if char.is_space() { Cursor { state: @state.after_piece(:space) } } else { @after_letter(char) }
}

spec fn Cursor.after_all(self, chars: [Char]) -> Cursor {
  claim if @state.is_malformed { result.state.is_malformed }

  last = chars.last() else return self
  @after_all(chars[..chars.size - 1]).after_char(last)
}

proof fn one_after_another(cursor: Cursor, first: [Char], second: [Char]) {
  claim cursor.after_all(first + second) == cursor.after_all(first).after_all(second)

  if second.size > 0 { one_after_another(cursor, first, second[..second.size - 1]) }
}

// So the code may stop at a bad escape, though a Cursor reads on.
proof fn a_bad_escape_stands(cursor: Cursor, chars: [Char], done: Int) {
  require 0 <= done <= chars.size
  decreases chars.size - done
  claim if cursor.after_all(kept_before(chars, done)).state.is_malformed {
    cursor.after_all(without_layout(chars)).state.is_malformed
  }

  if done < chars.size { a_bad_escape_stands(cursor, chars, done + 1) }
}

spec fn cursor_after(pieces: [(Size, Piece)], unit: Unit, is_escaped: Bool) -> Cursor {
  Cursor {
    state: expand_pieces(pieces, unit),
    is_escaped,
    is_in_word: pieces.last() is some((_, :letters(_))),
  }
}

proof fn followed_twice(wordings: [[Char]], first: [Char], second: [Char]) {
  claim followed_by(followed_by(wordings, first), second) == followed_by(wordings, first + second)
}

proof fn letter_is_added(was: [(Size, Piece)], now: [(Size, Piece)], char: Char, unit: Unit) {
  require now.last() is some((_, :letters(letters))) and match was.last() {
    some((_, :letters(earlier))) =>
      now[..now.size - 1] == was[..was.size - 1] and chars_of(letters) == chars_of(earlier) + [char]
    else => now[..now.size - 1] == was and chars_of(letters) == [char]
  }

  claim cursor_after(now, unit, false) == cursor_after(was, unit, false).after_letter(char)
}
