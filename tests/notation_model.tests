// A slow and obvious reader of the whole notation. It calls nothing of the package's.

import unicode

// Random text is rarely valid, so a draft is written out in a way that always balances its
// brackets. The size keeps the number of wordings small enough to list.
pub type Draft = List<Stroke> where it.size <= 24

pub type Stroke =
  | letters(Letters)
  | word(Letters)
  | space(Space)
  | optional
  | choice
  | bar
  | spaced_bar(Space, Space)
  | close

pub table Letters | written: Str {
  a               | "a"
  b               | "b"
  several         | "ab"
  wide            | "é天🙂"
  round           | `\(a\)`
  square          | `\]\[`
  bar             | `\|`
  backslash       | `\\`
  capitals        | "AÉ"
  comma           | ","
  quoted          | "“B.a-”"
  digit           | "5"
  point           | "."
  dash            | "–"
  share           | "0‰"
}

pub table Space | written: Str {
  plain         | " "
  line          | "\r\n"
  no_break      | "\u{a0}"
}

pub fn write_draft(draft: Draft) -> Text {
  var text = "", closers = List<Text>()
  for stroke in draft {
    match stroke {
      :letters(letters) => text.add(letters.written)
      :word(letters) => text.add(" {letters.written} ")
      :space(space) => text.add(space.written)
      :optional => {
        text.add("(")
        closers.push(")")
      }
      :bar if closers.last() is some(closer) and closer != ")" => {
        text.add("|")
        closers[closers.size - 1] = "]"
      }
      :spaced_bar(before, after) if closers.last() is some(closer) and closer != ")" => {
        text.add("{before.written}|{after.written}")
        closers[closers.size - 1] = "]"
      }
      :choice | :bar | :spaced_bar(_, _) => {
        text.add("[")
        closers.push("|]")
      }
      :close => text.add(closers.pop() else "")
    }
  }

  text + closers.reversed().join("")
}

// What's left of a text once every choice is made, in pieces that are cut where its marks were.
pub type Wording = List<Text>

// Lists a text's wordings, or returns none if it isn't valid.
pub fn wordings(text: Str) -> List<Wording>? {
  if read_all(text) is none { none } else { read_all(without_layout(text)) }
}

// Trims both sides of each bar that has whitespace on both. A literal bar follows a backslash, so
// it never does.
fn without_layout(text: Str) -> Text {
  parts = text.split('|').map(between => between.char_list())
  var trimmed = copy parts
  for next in 1..parts.size {
    if (parts[next - 1].last() else '|').is_space() and (parts[next].first() else '|').is_space() {
      while trimmed[next - 1].last() is some(char) and char.is_space() {
        _ = trimmed[next - 1].pop()
      }

      while trimmed[next].first() is some(char) and char.is_space() { _ = trimmed[next].remove(0) }
    }
  }

  trimmed.map(chars => chars.map(char => "{char}").join("")).join("|")
}

fn read_all(text: Str) -> List<Wording>? {
  var rest = text.char_list().reversed()
  found = try read_sequence(edit rest)
  if rest.is_empty() { found } else { none }
}

// Reads up to a bar, a closing bracket or the end. The next character is the last one in `rest`.
fn read_sequence(edit rest: List<Char>) -> List<Wording>? {
  var found: List<Wording> = [[""]]
  while rest.last() is not some('|' | ')' | ']') and rest.pop() is some(char) {
    if char is '(' | '[' {
      choices = try read_bracket(char, edit rest)
      found = found.flat_map(start => choices.map(choice => start + choice + [Text("")]))
      continue
    }

    literal = if char == '\\' { try rest.pop() } else { char }
    if char == '\\' and not `()[]|\`.contains("{literal}") { return none }
    for edit wording in found { wording[wording.size - 1].push_char(literal) }
  }

  found
}

fn read_bracket(opener: Char, edit rest: List<Char>) -> List<Wording>? {
  var choices = try read_sequence(edit rest), marks = "{opener}{try rest.pop()}"
  while marks.ends_with("|") {
    choices.append(try read_sequence(edit rest))
    marks.push_char(try rest.pop())
  }

  if marks == "()" { return choices + [List<Text>()] }
  if marks.starts_with("[|") and marks.ends_with("]") { choices } else { none }
}

// Putting the pieces together would run two words into one.
pub fn splits_a_word(wording: Wording) -> Bool {
  split_words(wording.join("")) != split_words(wording.join(" "))
}

pub fn split_words(text: Str) -> List<Text> {
  var found: List<Text> = [""]
  for char in text.chars {
    if char.is_space() { found.push("") } else { found[found.size - 1].push_char(char) }
  }

  found.filter(word => not word.is_empty())
}

pub fn split_characters(text: Str) -> List<Text> {
  var found = List<Text>()
  for word in split_words(text) {
    if not found.is_empty() { found.push(" ") }
    for char in word.chars { found.push("{char}") }
  }

  found
}

// The words that are left of a plain text, with a space between them.
pub fn without(text: Str, case: Bool, punctuation: Bool) -> Text {
  split_words(text)
    .map(word => {
      chars = word.char_list().map(char => if case { unicode.fold_char(char) } else { char })
      first = chars.find_where(char => not (punctuation and is_punctuation(char))) else 0
      last = chars.find_last_where(char => not (punctuation and is_punctuation(char))) else -1
      (before, core) = (Text.from_chars(chars[..first]), Text.from_chars(chars[first..last + 1]))
      if core.get(0) is not some('0'..='9') { return core }
      marks: List<Text> = ["–.", "–", "."]
      (marks.first_where(mark => before.ends_with(mark)) else "") + core
    })
    .filter(word => not word.is_empty())
    .join(" ")
}

fn is_punctuation(char: Char) -> Bool {
  ["Pc", "Pd", "Ps", "Pe", "Pi", "Pf", "Po"].has(unicode.category(char).label)
    and not "#%&@-％﹪٪‰‱".contains("{char}")
}
