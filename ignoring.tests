const only_case = Ignoring { case: true }

fn by_words(reference: Str, output: Str, ignoring: Ignoring) -> Grade {
  grade([Reference.words(reference, ignoring)], [words(output, ignoring)])
}

fn by_characters(reference: Str, output: Str, ignoring: Ignoring) -> Grade {
  grade([Reference.characters(reference, ignoring)], [characters(output, ignoring)])
}

test "case is ignored in references and outputs alike" {
  expect by_words("(Um) [Two | 2] cats", "um TWO Cats", only_case).counts == Counts { matches: 3 }
  expect by_characters("Gr[E | A]y", "gRaY", only_case).counts == Counts { matches: 4 }
}

test "each character is folded to one, and accents still count" {
  result = by_words("ÉCOLE ΟΔΟΣ Straße", "école οδος STRASSE", only_case)
  expect result.counts == Counts { matches: 2, substitutions: 1 }
  expect result.confusions() == [Confusion { expected: "straße", produced: "strasse", count: 1 }]
  expect by_words("École", "ecole", only_case).counts == Counts { substitutions: 1 }

  // Lowercasing would give another answer for all but the last two.
  expect words("ς ſ µ İ Ꭰ ꭰ ẞ I", only_case) == ["σ", "s", "μ", "İ", "Ꭰ", "Ꭰ", "ß", "i"]
}

test "a reference from the caller's own tokens stays exact" {
  expect Reference.exact(["Hi,"]).align(words("Hi,", only_case)).steps
    == [:substituted("Hi,", "hi,")]
}

test "the functions that can ignore things can still be passed and stored by name" {
  texts: List<Text> = ["Hi, there"]
  splitters: List<fn(Str) -> List<Text>> = [words, characters]
  expect splitters.map(split => split(texts[0]).size) == [2, 9]
  expect grade(texts.map(Reference.words), texts.map(words)).counts == Counts { matches: 2 }
}
