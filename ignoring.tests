import tasks
import ./tests/notation_model { Draft, write_draft }

const only_case = Ignoring { case: true }
const only_punctuation = Ignoring { punctuation: true }
const both = Ignoring { case: true, punctuation: true }

fn by_words(reference: Str, output: Str, ignoring: Ignoring) -> Grade {
  grade([Reference.words(reference, ignoring)], [words(output, ignoring)])
}

fn by_characters(reference: Str, output: Str, ignoring: Ignoring) -> Grade {
  grade([Reference.characters(reference, ignoring)], [characters(output, ignoring)])
}

test "case is ignored in references and outputs alike" {
  expect by_words("(Um) [Two | 2] cats", "um TWO Cats", only_case).counts == Counts { matches: 3 }
  expect by_characters("Gr[E | A]y", "gRaY", only_case).counts == Counts { matches: 4 }
}

test "each character is folded to one, and accents still count" {
  result = by_words("ÉCOLE ΟΔΟΣ Straße", "école οδος STRASSE", each(only_case, both))
  expect result.counts == Counts { matches: 2, substitutions: 1 }
  expect result.confusions() == [Confusion { expected: "straße", produced: "strasse", count: 1 }]
  expect by_words("École", "ecole", only_case).counts == Counts { substitutions: 1 }

  // Lowercasing would give another answer for all but the last two.
  expect words("ς ſ µ İ Ꭰ ꭰ ẞ I", only_case) == ["σ", "s", "μ", "İ", "Ꭰ", "Ꭰ", "ß", "i"]
}

test "a reference from the caller's own tokens stays exact" {
  reference = Reference.exact(["Hi,"])
  expect reference.align(words("Hi,", only_case)).steps == [:substituted("Hi,", "hi,")]
  expect reference.align(words("Hi,", both)).steps == [:substituted("Hi,", "hi")]
}

test "the functions that can ignore things can still be passed and stored by name" {
  texts: List<Text> = ["Hi, there"]
  splitters: List<fn(Str) -> List<Text>> = [words, characters]
  expect splitters.map(split => split(texts[0]).size) == [2, 9]
  expect grade(texts.map(Reference.words), texts.map(words)).counts == Counts { matches: 2 }
}

const booking = "(um) hello i would like a table for [two | 2] please"
const punctuated = "Hello, I would like a table for 2, please."

test "case and punctuation can each be ignored, or both, or neither" {
  (ignoring, errors) = each((both, 0), (only_case, 3), (only_punctuation, 2), (Ignoring {}, 4))
  counts = by_words(booking, punctuated, ignoring).counts
  expect counts.errors() == errors and counts.length() == 9
}

test "punctuation inside a word stays" {
  reference = "“Well,” she said — (Uh,) [It's | it is] 3.5%."
  result = by_words(reference, "well she said its 35%", both)
  expect result.alignments[0].reading() == ["well", "she", "said", "it's", "3.5%"]
  expect result.counts == Counts { matches: 3, substitutions: 2 }
  expect result.confusions() == [
    Confusion { expected: "3.5%", produced: "35%", count: 1 },
    Confusion { expected: "it's", produced: "its", count: 1 },
  ]
}

test "symbols, and the marks that can be said aloud, still count" {
  expect by_words("-5 & C# $3", "5 c 3", both).counts == Counts { substitutions: 3, omissions: 1 }
  expect words("(@a) -- .5 ％ ‐b a_b_", both) == ["@a", "--", ".5", "％", "b", "a_b"]
}

test "a wrong number is an error, though it differs only in a mark" {
  (reference, output) = each(("take .5 mg", "take 5 mg"), ("–5", "5"), ("50％", "50"))
  expect by_words(reference, output, both).counts.errors() == 1
  expect by_characters(reference, output, both).counts.errors() == 1
}

test "a number keeps its point and its dash, and loses the punctuation around them" {
  result = by_words("take .5 mg", "take 5 mg", both)
  expect result.confusions() == [Confusion { expected: ".5", produced: "5", count: 1 }]
  expect result.counts == Counts { matches: 2, substitutions: 1 }
  expect by_words("take .5 mg", "Take (.5) mg.", both).counts == Counts { matches: 3 }
  expect words("“–5,” –.35. ...5 5. .a – 5 50％. 50٪", both)
    == ["–5", "–.35", ".5", "5", "a", "5", "50％", "50٪"]
}

test "by characters, a point is kept in just the readings where it starts a number" {
  expect by_characters("[.|0.]5 mg.", ".5 mg", only_punctuation).counts == Counts { matches: 5 }

  result = by_characters("[.|0.]5 mg.", "5 mg", only_punctuation)
  expect result.counts == Counts { matches: 4, omissions: 1 }
  expect result.omitted_tokens() == [TokenCount { token: ".", count: 1 }]

  (output, errors) = each((".5", 0), ("a", 0), ("5", 1))
  expect by_characters(".[5|a]", output, only_punctuation).counts.errors() == errors
}

test "punctuation is category P, but for ten characters" {
  ranges = unicode.category_ranges("P") else panic("P is a category")
  var expected = List<Int>(), dropped = List<Int>()
  for range in ranges.chunks(2) {
    for code in range[0]..=range[1] { expected.push(code) }
  }

  for code in 0..=0x10ffff {
    char = Char.of(u32(code)) else continue
    if only_punctuation.word_left("{char}").is_empty() { dropped.push(code) }
  }

  spared = [0x23, 0x25, 0x26, 0x40, 0x2d, 0xff05, 0xfe6a, 0x66a, 0x2030, 0x2031]
  expect dropped == expected.filter(code => not spared.has(code))
}

test "a word of nothing but punctuation disappears" {
  expect by_words("... !", "?", both).counts == Counts {}
  expect by_words("... !", "Hi!", both).alignments[0].steps == [:extra("hi")]
}

test "an escaped mark is a character like any other" {
  expect by_words(`\(Laughs\) (yes)`, "laughs", both).counts == Counts { matches: 1 }
  expect by_words(`\(Laughs\) (yes)`, "", both).alignments[0].steps == [:omitted("laughs")]
  expect by_words(`\\\[a\]\| \\`, "", both).alignments[0].steps == [:omitted("a]|")]
}

test "by characters, there's one space between the words that remain, and none at the ends" {
  result = by_characters("Oh , the gr[e | a]y cat!", "oh the GRAY cat ...", both)
  expect result.counts == Counts { matches: 15 }
  expect result.alignments[0].reading().join("") == "oh the gray cat"
  expect characters("… a , b !", both) == ["a", " ", "b"]
}

test "by characters, punctuation inside a word stays" {
  result = by_characters("It's.", "its", both)
  expect result.counts == Counts { matches: 3, omissions: 1 }
  expect result.omitted_tokens() == [TokenCount { token: "'", count: 1 }]
}

test "by characters, a word's edges are those of each reading" {
  (reference, permitted, wrong) = each(
    ("a.(b)", ["a", "a.b"], "ab"),
    ("(a).b", ["b", "a.b"], "ab"),
    ("a[.|!]'[b| c]", ["a.'b", "a c"], "a'b"),
  )

  for output in permitted {
    expect by_characters(reference, output, both).counts.errors() == 0
  }

  expect by_characters(reference, wrong, both).counts.errors() == 1
}

test "a reference is refused in the same way, whatever is ignored" {
  ignoring = each(both, only_case, only_punctuation, Ignoring {})
  expect Reference.words("Hi, [two | 2],", ignoring) fails NotationError {
    fault: :split_word,
    at: 13,
  }

  expect Reference.words(",(a)", ignoring) fails NotationError { fault: :split_word, at: 2 }
  expect parse("Hi, (There", each(Unit.all), ignoring) fails NotationError {
    fault: :unclosed,
    at: 4,
  }
}

test "a right transcript wins once its capitals and punctuation are ignored" {
  ignoring = each(both, Ignoring {})
  references = List.filled(10, Reference.words(booking, ignoring))
  a = List.filled(10, words(punctuated, ignoring))
  b = List.filled(10, words("hello i would like a cable for two please", ignoring))
  comparison = compare(references, a, b)
  grouped = compare_by_group(references, a, b, List.filled_by(10, at => "{at}"))
  expect comparison.second.counts.errors() == 10
  expect comparison.second.confusions()
    == [Confusion { expected: "table", produced: "cable", count: 10 }]

  if ignoring == both {
    expect comparison.first.counts.errors() == 0
    expect comparison.first.overlap(2) == Overlap { shared: 80, in_readings: 80, in_outputs: 80 }
    expect comparison.report().starts_with("A reliably beats B.\n")
    expect comparison.report().ends_with("Commonest confusions by B\n  10  \"table\" -> \"cable\"")
    expect grouped.verdict() == :first_wins
  } else {
    expect comparison.report().starts_with("B reliably beats A.\n")
    expect grouped.verdict() == :second_wins
  }
}

table Mark | written: Str {
  nothing  | ""
  stop     | "."
  quotes   | "”’"
  apart    | " — "
}

data Said { word: notation_model.Letters, before: Mark, after: Mark, is_capitalized: Bool }

fn Said.written(self, ignoring: Ignoring) -> Text {
  word = @word.written
  cased = if ignoring.case and @is_capitalized { unicode.upper(word) } else { Text(word) }

  // A point directly before a digit isn't ignored.
  before = if @before is :stop and word[0].is_digit() { ".(" } else { @before.written }
  if ignoring.punctuation { "{before}{cased}{@after.written}" } else { cased }
}

test "two outputs that differ only in what's ignored get the same results" (
  draft: Draft,
  said: List<Said>,
  ignoring: Ignoring,
) {
  plain = said.map(each => each.word.written).join(" ")
  varied = said.map(each => each.written(ignoring)).join(" ")
  expect words(varied, ignoring) == words(plain, ignoring)

  reference = write_draft(draft)
  expect by_characters(reference, varied, ignoring) == by_characters(reference, plain, ignoring)
}

test "a number is left just as it was written, whatever punctuation is around it" {
  digits = each(0..100)
  sign = each("", "-", "–")
  point = each("", ".", "0.")
  unit = each("", "%", "％", "﹪", "٪", "‰", "‱")
  (before, after) = each(("", ""), ("“", ".”"), ("–¿", "–"))
  number = "{sign}{point}{digits}{unit}"
  text = "{before}{number}{after}"
  expect words(text, both) == [number] and characters(text, both) == characters(number)
  expect Reference.words(text, both).align([number]).counts() == Counts { matches: 1 }
  expect Reference.characters(text, both).align(characters(number)).counts().errors() == 0
}

test "folding is final, and changes no whitespace, punctuation or digit" {
  for code in 0..=0x10ffff {
    char = Char.of(u32(code)) else continue
    folded = only_case.fold(char)
    if folded == char { continue }
    expect only_case.fold(folded) == folded
    expect [char, folded].all(
      each => not (each.is_space() or is_punctuation(each) or each.is_digit())
    )
  }
}

test "by characters, dropped punctuation takes no more memory than counted punctuation" {
  ignoring = each(Ignoring {}, both)
  reference = Reference.characters("[a, | b.] ".repeat(300), ignoring)
  output = characters("a ".repeat(1000))
  alignment = tasks.isolated(tasks.Limits { memory: 8 << 20 }, () => reference.align(output))
  expect alignment.counts().matches == 599
}
