// Cuts a reference's text into pieces: letters, spaces, brackets and bars.

part of scoring

type Bracket = round | square
type Piece = letters(Text) | space | open(Bracket) | bar | close(Bracket)

table mark(char: Char) -> Piece? {
  '('  => :open(:round)
  ')'  => :close(:round)
  '['  => :open(:square)
  ']'  => :close(:square)
  '|'  => :bar
  else => none
}

// Returns the text's pieces, each with the offset where it starts. They're the same for both units,
// so `unit` is only there for the proof.
fn scan(text: Str, unit: ProofOnly<Unit>) -> List<(Size, Piece)> fails NotationError {
  spec end = Cursor.start(unit).after_all(without_layout(chars_of(text)))

  claim if succeeds {
    result.all(entry => entry.1.is_valid()) and end == cursor_after(result, unit, false)
  }

  claim if fails { end.state.is_malformed or end.is_escaped }

  chars = text.char_list()
  layout = find_layout(chars)
  var pieces = List<(Size, Piece)>(), escape_at: Size? = none, at: Size = 0
  for index, char in chars {
    invariant (escape_at is not none) == is_escaped(chars, index)
    invariant Cursor.start(unit).after_all(kept_before(chars, index))
      == cursor_after(pieces, unit, escape_at is not none)

    proof a_bad_escape_stands(Cursor.start(unit), chars, index + 1)
    if escape_at.take() is some(backslash) {
      if char != '\\' and mark(char) is none {
        fail NotationError { fault: :bad_escape, at: backslash }
      }

      add_letter(edit pieces, char, backslash)
    } else if char == '\\' {
      escape_at = at
    } else if mark(char) is some(piece) {
      pieces.push((at, piece))
    } else if char.is_space() {
      if not layout[index] { pieces.push((at, :space)) }
    } else {
      add_letter(edit pieces, char, at)
    }

    at += char.utf8_size()
  }

  if escape_at is some(backslash) { fail NotationError { fault: :bad_escape, at: backslash } }
  pieces
}

// Says of each character whether it's layout. That isn't just cut from the text, which would move
// the places of errors, and make `a\ | b` valid.
fn find_layout(chars: [Char]) -> List<Bool> {
  claim result.size == chars.size and every at, found in result { found == is_layout(chars, at) }

  var layout = List.filled(chars.size, false)
  for bar, char in chars {
    invariant every at, found in layout {
      found == any done in 0..bar { is_layout_of(chars, at, done) }
    }

    if char != '|' { continue }
    (start, end) = whitespace_around(chars, bar)
    if start < bar and bar + 1 < end {
      for at in start..end {
        if at != bar { layout[at] = true }
      }
    }
  }

  layout
}

// Returns where the whitespace before a bar starts, and where the whitespace after it ends.
fn whitespace_around(chars: [Char], bar: Size) -> (Int, Int) {
  require bar < chars.size
  claim 0 <= result.0 <= bar < result.1 <= chars.size
  claim every at: Int { is_whitespace(chars, at, bar) == (result.0 <= at < bar) }
  claim every at: Int {
    is_whitespace(chars, bar + 1, at) == (bar + 1 < at <= result.1)
  }

  var start: Int = bar, end = bar + 1
  while start > 0 and chars[start - 1].is_space() { start -= 1 }
  while end < chars.size and chars[end].is_space() { end += 1 }
  (start, end)
}

fn add_letter(edit pieces: List<(Size, Piece)>, char: Char, at: Size) {
  claim every unit: Unit {
    cursor_after(pieces, unit, false) == cursor_after(old pieces, unit, false).after_letter(char)
  } by {
    letter_is_added(old pieces, pieces, char, unit)
  }

  claim if not char.is_space() and (old pieces).all(entry => entry.1.is_valid()) {
    pieces.all(entry => entry.1.is_valid())
  }

  if edit pieces.last() is some((_, :letters(letters))) {
    letters.push_char(char)
  } else {
    pieces.push((at, :letters("{char}")))
  }
}
