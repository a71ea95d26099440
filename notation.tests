import ./tests/model { Phrase, expand, write }
import ./tests/notation_model { Draft, Space, split_characters, split_words, without, write_draft }

// Lists the graph's readings, with a slash between tokens. Each node lists a reading just once, or
// the copies could double at every bracket.
fn Reference.readings(self) -> Set<Text> {
  var sets = List<List<List<Text>>>()
  for node in @nodes {
    sets.push(match node {
      :start => [[]]
      :token(from, token) => sets[from].map(reading => reading + [token])
      :either(left, right) => Set.of(sets[left] + sets[right]).keys()
    })
  }

  Set.of(sets[@end].map(reading => reading.join("/")))
}

fn has_readings(reference: Reference, expected: [Text]) -> Bool {
  reference.readings() == Set.of(expected)
}

test "plain words have one reading" {
  expect has_readings(Reference.words(" the\tcafé\u{a0}shut\n"), ["the/café/shut"])
  expect words(" the\tcafé\u{a0}shut\n") == ["the", "café", "shut"]
  expect has_readings(Reference.words(each("", "  ", "()", "[|]")), [""])
}

test "words in parentheses are optional as a whole" {
  expect has_readings(Reference.words("(you know) yes"), ["yes", "you/know/yes"])
}

test "alternatives can be several words, empty or nested" {
  expect has_readings(Reference.words("it [is not|isn't]"), ["it/is/not", "it/isn't"])
  expect has_readings(Reference.words("[a | b | ] c"), ["a/c", "b/c", "c"])
  expect has_readings(Reference.words("[a (b) | ([c|d])]"), ["a", "a/b", "", "c", "d"])
}

test "a backslash makes a mark literal, and an exact reference has no marks" {
  expect has_readings(Reference.words(`\[noise\] f\(x\) \|\\`), [`[noise]/f(x)/|\`])
  expect has_readings(Reference.exact(["(a)", "New York"]), ["(a)/New York"])
}

test "a fault is reported with its place" {
  (text, fault, at) = each(
    ("é (b", Fault.unclosed, 3),
    ("a b]", Fault.unopened, 3),
    ("[a|b)", Fault.unopened, 4),
    ("a | b", Fault.stray_bar, 2),
    ("[(a|b)|c]", Fault.stray_bar, 3),
    ("a [noise]", Fault.no_alternative, 2),
    ("colo(u)r", Fault.split_word, 5),
    ("[a|b],", Fault.split_word, 5),
    (`a\b`, Fault.bad_escape, 1),
    (`a \`, Fault.bad_escape, 2),
  )

  _ = Reference.words(text) catch error {
    expect error.fault == fault and error.at == at
    return
  }

  expect false
}

expect "{NotationError { fault: :unclosed, at: 3 }}"
  == "byte 3 of the reference: this bracket is never closed"

test "a label in brackets is refused with advice, at its place in bytes" {
  _ = Reference.words("\u{e9} [noise]") catch error {
    expect "{error}"
      == "byte 3 of the reference: "
        + `[ ] needs a |, so write (word) if it's optional, or \[word\] if it's literal`
    return
  }

  expect false
}

test "deep nesting doesn't overflow the stack" {
  depth = 100_000
  expect has_readings(Reference.words("(".repeat(depth) + "a" + ")".repeat(depth)), ["a", ""])
}

test "a reading that can be reached in 2^100 ways is still one reading" {
  expect has_readings(Reference.words("[a | a] ".repeat(100)), ["a/".repeat(99) + "a"])
}

test "a written reference has the readings that the model lists" (phrase: Phrase) {
  expected = expand(phrase).map(reading => reading.join("/"))
  expect has_readings(Reference.words(write(phrase)), expected)
}

test "any text is read, or refused at a place inside it" (text: Text, unit: Unit) {
  _ = parse(text, unit) catch error {
    expect error.at < text.size
    return
  }
}

test "characters are code points, with one space between words" {
  expect characters(" né \n e ") == ["n", "é", " ", "e"]
  expect has_readings(Reference.characters(" né \n e "), ["n/é/ /e"])
}

test "by characters, a bracket can split a word" {
  expect has_readings(Reference.characters("o(u)r"), ["o/r", "o/u/r"])
  expect has_readings(Reference.characters("天[气|候]好"), ["天/气/好", "天/候/好"])
  expect has_readings(Reference.characters("a( )b"), ["a/b", "a/ /b"])
}

test "by characters, a word that's left out leaves no space behind" {
  expect has_readings(Reference.characters("a (b) c"), ["a/ /c", "a/ /b/ /c"])
  expect has_readings(Reference.characters("(a) (b)"), ["", "a", "b", "a/ /b"])
}

fn permits_just(reference: Reference, outputs: [Text]) -> Bool {
  has_readings(reference, outputs.map(output => characters(output).join("/")))
}

test "by characters, either side of a spaced bar is right" {
  reference = Reference.characters("it is [grey | gray].")
  expect reference.align(characters(each("it is grey.", "it is gray."))).counts()
    == Counts { matches: 11 }
  expect reference.align(characters("it is grey .")).counts() == Counts { matches: 11, extras: 1 }
}

test "whitespace on both sides of a bar is layout" {
  expect permits_just(Reference.characters(each("gr[e  |  a]y", "gr[e\u{a0}\t|\r\n a]y")), [
    "grey", "gray",
  ])
  expect permits_just(Reference.characters(each("x[a | | b]y", "x[a | |b]y", "x[a| | b]y")), [
    "xay", "xy", "xby",
  ])
  expect permits_just(Reference.characters("x[ | ]y"), ["xy"])
  expect permits_just(Reference.characters(`x[\\ | \|]y`), [`x\y`, "x|y"])
}

test "whitespace counts beside a bracket, on one side of a bar, and around a literal bar" {
  expect permits_just(Reference.characters("x[ a|b ]y"), ["x ay", "xb y"])
  expect permits_just(Reference.characters("e[ |-|]mail"), ["e mail", "e-mail", "email"])
  expect permits_just(Reference.characters("it['s| is]"), ["it's", "it is"])
  expect permits_just(Reference.characters("x[a| |b]y"), ["xay", "x y", "xby"])
  expect permits_just(Reference.characters(`a \| b`), ["a | b"])
}

test "by words, layout doesn't keep words apart" {
  expect Reference.words("it[ is | was] late") fails NotationError { fault: :split_word, at: 9 }
  expect Reference.words("[grey | gray].") fails NotationError { fault: :split_word, at: 13 }
}

test "layout neither hides a fault nor moves its place" {
  unit = each(Unit.all)
  expect parse("[a | b] (c", unit) fails NotationError { fault: :unclosed, at: 8 }
  expect parse("a | b", unit) fails NotationError { fault: :stray_bar, at: 2 }
  expect parse(`a\ | b`, unit) fails NotationError { fault: :bad_escape, at: 1 }
}

test "by characters, the readings are the model's, split like outputs" (phrase: Phrase) {
  expected = expand(phrase).map(reading => characters(reading.join(" ")).join("/"))
  expect has_readings(Reference.characters(write(phrase)), expected)
}

fn model_readings(text: Str, unit: Unit, ignoring: Ignoring) -> List<Text>? {
  found = try notation_model.wordings(text)
  left = found.map(wording => without(wording.join(""), ignoring.case, ignoring.punctuation))
  match unit {
    :word if found.any(wording => notation_model.splits_a_word(wording)) => none
    :word => left.map(wording => split_words(wording).join("/"))
    :character => left.map(wording => split_characters(wording).join("/"))
  }
}

fn agrees_with_model(text: Str, unit: Unit, ignoring: Ignoring = Ignoring {}) -> Bool {
  expected = model_readings(text, unit, ignoring)
  reference = parse(text, unit, ignoring) catch error {
    return expected is none
      and can_be_blamed(error.fault, text[error.at])
      and refusal(text, unit) == error
  }

  expected is some(readings) and has_readings(reference, readings)
}

// Why a text is refused when nothing is ignored.
fn refusal(text: Str, unit: Unit) -> NotationError? {
  _ = parse(text, unit) catch error { return error }
  none
}

fn can_be_blamed(fault: Fault, byte: u8) -> Bool {
  match fault {
    :unclosed => byte is '(' | '['
    :unopened => byte is ')' | ']'
    :stray_bar => byte == '|'
    :no_alternative => byte == '['
    :bad_escape => byte == '\\'
    :split_word => not "()[]| ".has(byte)
  }
}

test "whatever is ignored, drawn text is read as the model reads it" (
  draft: Draft,
  unit: Unit,
  drawn: Ignoring,
) {
  text = write_draft(draft)
  expect Reference.characters(text) succeeds
  for ignoring in [Ignoring {}, drawn] { expect agrees_with_model(text, unit, ignoring) }
}

// Tries every text of one to `longest` characters from the alphabet, and returns the first three of
// the shortest that aren't right.
fn wrong_texts(alphabet: Str, longest: Size, is_right: fn(Text) -> Bool) -> List<Text> {
  var texts: List<Text> = [""]
  for _ in 0..longest {
    texts = texts.flat_map(text => alphabet.char_list().map(char => "{text}{char}"))
    wrong = texts.filter(text => not is_right(text))
    if not wrong.is_empty() { return wrong.first_items(3) }
  }

  []
}

test "every text of up to five characters is read or refused as the model says" {
  unit = each(Unit.all)
  expect wrong_texts(`é ()[]|\`, 5, text => agrees_with_model(text, unit)) == []
}

test "every choice of up to seven letters, spaces, bars and backslashes is read as the model says" {
  unit = each(Unit.all)
  expect wrong_texts(`a |\`, 7, text => agrees_with_model("x[{text}]y", unit)) == []
}

test "with both ignored, every short text is read or refused as the model says" {
  unit = each(Unit.all)
  (before, alphabet, after) = each(("", `É. ()\`, ""), ("[", "A. |", "]"), ("x,[", "A. |", "]!y"))
  both = Ignoring { case: true, punctuation: true }
  expect wrong_texts(alphabet, 6, text => agrees_with_model(before + text + after, unit, both))
    == []
}

test "every short text of digits, points and dashes is read and split as the model says" {
  ignoring = Ignoring { punctuation: true }
  (before, alphabet, after) = each(
    ("", "5a.–, ", ""),
    ("", "5.– ()", "5"),
    ("(a )[", "5.–, |", "].5"),
    ("[–|a|.][", "5.–, |", "](,)5"),
  )

  wrong = wrong_texts(alphabet, 5, middle => {
    text = before + middle + after
    left = without(text, false, true)
    words(text, ignoring) == split_words(left)
      and characters(text, ignoring) == split_characters(left)
      and Unit.all.all(unit => agrees_with_model(text, unit, ignoring))
  })

  expect wrong == []
}

test "only a point or an en dash before an ASCII digit is kept, in outputs and references alike" {
  (text, ignoring) = (".–5 —5 .٥ ＃1 –.1250‰.", Ignoring { punctuation: true })
  expect words(text, ignoring) == ["–5", "5", "٥", "1", "–.1250‰"]
  expect has_readings(Reference.words(text, ignoring), ["–5/5/٥/1/–.1250‰"])

  tokens = characters(text, ignoring)
  expect tokens.size == 16 and tokens.join("") == "–5 5 ٥ 1 –.1250‰"
  expect has_readings(Reference.characters(text, ignoring), [tokens.join("/")])
}

fn readings_or_none(text: Str, unit: Unit) -> Set<Text>? {
  reference = parse(text, unit) catch _ { return none }
  reference.readings()
}

test "spaces around its bar don't change a choice, wherever it stands" (
  draft: Draft,
  before: Space,
  after: Space,
  unit: Unit,
) {
  text = write_draft(draft) + " "
  for (at, _) in unicode.char_indices(text) {
    spaced = "{text[..at]}[grey{before.written}|{after.written}gray]{text[at..]}"
    expect readings_or_none(spaced, unit)
      == readings_or_none("{text[..at]}[grey|gray]{text[at..]}", unit)
  }
}

test "each kind of whitespace splits references and outputs alike" {
  for code in 0..=0xffff {
    char = Char.of(u32(code)) else continue
    text = "a{char}b"
    expect words(text).size == if char.is_space() { 2 } else { 1 }
    if char.is_space() {
      expect has_readings(Reference.words(text), ["a/b"])
      expect has_readings(Reference.characters(text), ["a/ /b"])
      expect characters(text) == ["a", " ", "b"]
    }
  }
}
