import ./tests/model { Phrase, expand, write }

// Lists the graph's readings, with a slash between tokens.
fn Reference.readings(self) -> Set<Text> {
  var sets = List<List<List<Text>>>()
  for node in @nodes {
    sets.push(match node {
      :start => [[]]
      :token(from, token) => sets[from].map(reading => reading + [token])
      :either(left, right) => sets[left] + sets[right]
    })
  }

  Set.of(sets[@end].map(reading => reading.join("/")))
}

fn has_readings(reference: Reference, expected: [Text]) -> Bool {
  reference.readings() == Set.of(expected)
}

test "plain words have one reading" {
  expect has_readings(Reference.words(" the\tcafé\u{a0}shut\n"), ["the/café/shut"])
  expect words(" the\tcafé\u{a0}shut\n") == ["the", "café", "shut"]
  expect has_readings(Reference.words(each("", "  ", "()", "[|]")), [""])
}

test "words in parentheses are optional as a whole" {
  expect has_readings(Reference.words("(you know) yes"), ["yes", "you/know/yes"])
}

test "alternatives can be several words, empty or nested" {
  expect has_readings(Reference.words("it [is not|isn't]"), ["it/is/not", "it/isn't"])
  expect has_readings(Reference.words("[a | b | ] c"), ["a/c", "b/c", "c"])
  expect has_readings(Reference.words("[a (b) | ([c|d])]"), ["a", "a/b", "", "c", "d"])
}

test "a backslash makes a mark literal, and an exact reference has no marks" {
  expect has_readings(Reference.words(`\[noise\] f\(x\) \|\\`), [`[noise]/f(x)/|\`])
  expect has_readings(Reference.exact(["(a)", "New York"]), ["(a)/New York"])
}

test "a fault is reported with its place" {
  (text, fault, at) = each(
    ("é (b", Fault.unclosed, 3),
    ("a b]", Fault.unopened, 3),
    ("[a|b)", Fault.unopened, 4),
    ("a | b", Fault.stray_bar, 2),
    ("[(a|b)|c]", Fault.stray_bar, 3),
    ("a [noise]", Fault.no_alternative, 2),
    ("colo(u)r", Fault.split_word, 5),
    ("[a|b],", Fault.split_word, 5),
    (`a\b`, Fault.bad_escape, 1),
    (`a \`, Fault.bad_escape, 2),
  )

  _ = Reference.words(text) catch error {
    expect error.fault == fault and error.at == at
    return
  }

  expect false
}

expect "{NotationError { fault: :unclosed, at: 3 }}"
  == "byte 3 of the reference: this bracket is never closed"

test "deep nesting doesn't overflow the stack" {
  depth = 100_000
  expect has_readings(Reference.words("(".repeat(depth) + "a" + ")".repeat(depth)), ["a", ""])
}

test "a written reference has the readings that the model lists" (phrase: Phrase) {
  expected = expand(phrase).map(reading => reading.join("/"))
  expect has_readings(Reference.words(write(phrase)), expected)
}

test "any text is read, or refused at a place inside it" (text: Text, unit: Unit) {
  _ = parse(text, unit) catch error {
    expect error.at < text.size
    return
  }
}

test "characters are code points, with one space between words" {
  expect characters(" né \n e ") == ["n", "é", " ", "e"]
  expect has_readings(Reference.characters(" né \n e "), ["n/é/ /e"])
}

test "by characters, a bracket can split a word" {
  expect has_readings(Reference.characters("o(u)r"), ["o/r", "o/u/r"])
  expect has_readings(Reference.characters("天[气|候]好"), ["天/气/好", "天/候/好"])
  expect has_readings(Reference.characters("a( )b"), ["a/b", "a/ /b"])
}

test "by characters, a word that's left out leaves no space behind" {
  expect has_readings(Reference.characters("a (b) c"), ["a/ /c", "a/ /b/ /c"])
  expect has_readings(Reference.characters("(a) (b)"), ["", "a", "b", "a/ /b"])
}

test "by characters, the readings are the model's, split like outputs" (phrase: Phrase) {
  expected = expand(phrase).map(reading => characters(reading.join(" ")).join("/"))
  expect has_readings(Reference.characters(write(phrase)), expected)
}
