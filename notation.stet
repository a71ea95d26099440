// Reads the notation for references, in which (these words) are optional and [this | that] are
// alternatives.

part of scoring

pub table Fault  | advice: Str {
  unclosed       | "this bracket is never closed"
  unopened       | "this bracket doesn't match an open one"
  stray_bar      | "a | has to be directly inside [ ]"

  // "[noise]" could be meant as a required word, an optional one or a label.
  no_alternative | "[ ] needs a |, so write (word) if it's optional, or \\[word\\] if it's literal"

  // "colo(u)r" would otherwise be read as two or three words.
  split_word     | "a bracket can't split a word, so write whole words, as in [color | colour]"
  bad_escape     | "a \\ has to be followed by one of ( ) [ ] | \\"
}

// Why a reference couldn't be read. `at` is an offset in its text, in bytes.
pub data NotationError { fault: Fault, at: Size }

pub NotationError is Shown {
  fn text(self) -> Text { "byte {@at} of the reference: {@fault.advice}" }
}

// Reads a reference whose tokens are words, such as "(well) it [is not | isn't] late". Groups can
// be nested, an alternative can be empty, and a backslash makes any of ( ) [ ] | \ literal.
pub fn Reference.words(text: Str) -> Reference fails NotationError { parse(text, :word) }

// Reads a reference whose tokens are characters, in the same notation. Here a bracket may split a
// word, as in "colo(u)r". Each reading is split as `characters` splits an output, so "a (b) c" has
// one space if the b is left out.
pub fn Reference.characters(text: Str) -> Reference fails NotationError { parse(text, :character) }

type Unit = word | character

fn parse(text: Str, unit: Unit) -> Reference fails NotationError {
  var builder = Builder {}
  for (at, piece) in scan(text) {
    match piece {
      :letters(letters) => match unit {
        :word => builder.add_word(letters, at)
        :character => for char in letters.chars { builder.add_character(char) }
      }
      :space => builder.add_space()
      :open(bracket) => builder.open(bracket, at)
      :bar => builder.next_alternative(at)
      :close(bracket) => builder.close(bracket, at)
    }
  }

  builder.finish()
}

type Bracket = round | square
type Piece = letters(Text) | space | open(Bracket) | bar | close(Bracket)

table mark(char: Char) -> Piece? {
  '('  => :open(:round)
  ')'  => :close(:round)
  '['  => :open(:square)
  ']'  => :close(:square)
  '|'  => :bar
  else => none
}

// Returns the text's pieces, each with the offset where it starts.
fn scan(text: Str) -> List<(Size, Piece)> fails NotationError {
  var pieces = List<(Size, Piece)>(), escape_at: Size? = none
  for (at, char) in unicode.char_indices(text) {
    if escape_at.take() is some(backslash) {
      if char != '\\' and mark(char) is none {
        fail NotationError { fault: :bad_escape, at: backslash }
      }

      add_letter(edit pieces, char, backslash)
    } else if char == '\\' {
      escape_at = at
    } else if mark(char) is some(piece) {
      pieces.push((at, piece))
    } else if char.is_space() {
      pieces.push((at, :space))
    } else {
      add_letter(edit pieces, char, at)
    }
  }

  if escape_at is some(at) { fail NotationError { fault: :bad_escape, at } }
  pieces
}

fn add_letter(edit pieces: List<(Size, Piece)>, char: Char, at: Size) {
  if edit pieces.last() is some((_, :letters(letters))) {
    letters.push_char(char)
  } else {
    pieces.push((at, :letters("{char}")))
  }
}

// The nodes for the readings of the text so far, sorted by how those readings end.
type Ends {
  empty: Size? = none,     // Those with no token yet.
  touching: Size? = none,  // Those with no space since their last token.
  spaced: Size? = none,    // The rest.
}

// A bracket that's open. `finished` has the ends of the alternatives that a bar has closed.
type Group { bracket: Bracket, at: Size, entry: Ends, finished: Ends? = none }

// Open groups are kept in a list, so that no depth of nesting can overflow the stack.
type Builder {
  nodes: List<Node> = [:start],
  ends: Ends = Ends { empty: 0 },
  groups: List<Group> = [],
}

fn Builder.add_word(edit self, word: Str, at: Size) fails NotationError {
  if @ends.touching is not none { fail NotationError { fault: :split_word, at } }
  from = @join_all(@ends)
  @ends = Ends { touching: @add(:token(from, word)) }
}

// A space only becomes a token here, once it's known to stand between two characters.
fn Builder.add_character(edit self, char: Char) {
  if @ends.spaced is some(spaced) { @ends.spaced = @add(:token(spaced, " ")) }
  from = @join_all(@ends)
  @ends = Ends { touching: @add(:token(from, "{char}")) }
}

fn Builder.add_space(edit self) {
  spaced = @join(@ends.touching, @ends.spaced)
  @ends = Ends { empty: @ends.empty, spaced }
}

fn Builder.open(edit self, bracket: Bracket, at: Size) {
  @groups.push(Group { bracket, at, entry: @ends })
}

fn Builder.next_alternative(edit self, at: Size) fails NotationError {
  group = @groups.pop() else fail NotationError { fault: :stray_bar, at }
  if group.bracket != :square { fail NotationError { fault: :stray_bar, at } }
  finished = @merge(group.finished else Ends {}, @ends)
  @groups.push(Group { ..group, finished })
  @ends = group.entry
}

fn Builder.close(edit self, bracket: Bracket, at: Size) fails NotationError {
  group = @groups.pop() else fail NotationError { fault: :unopened, at }
  if group.bracket != bracket { fail NotationError { fault: :unopened, at } }
  others = match bracket {
    :round => group.entry
    :square => group.finished else fail NotationError { fault: :no_alternative, at: group.at }
  }

  @ends = @merge(others, @ends)
}

fn Builder.finish(take self) -> Reference fails NotationError {
  if @groups.last() is some(group) { fail NotationError { fault: :unclosed, at: group.at } }
  end = @join_all(@ends)
  Reference { nodes: @nodes, end }  // allow(slow-guard): it's one pass for each reference
}

fn Builder.merge(edit self, a: Ends, b: Ends) -> Ends {
  Ends {
    empty: @join(a.empty, b.empty),
    touching: @join(a.touching, b.touching),
    spaced: @join(a.spaced, b.spaced),
  }
}

fn Builder.join_all(edit self, ends: Ends) -> Size {
  started = @join(ends.touching, ends.spaced)
  @join(ends.empty, started) else panic("every text has a reading")
}

// Returns a node with the readings of both, or none if neither has any. The earlier node goes on
// the left, which wins a tie, so that the space in "[grey | gray]" doesn't give it to the second.
fn Builder.join(edit self, a: Size?, b: Size?) -> Size? {
  left = a else return b
  right = b else return a
  if left == right { left } else { @add(:either(min(left, right), max(left, right))) }
}

fn Builder.add(edit self, take node: Node) -> Size {
  @nodes.push(node)
  @nodes.size - 1
}
