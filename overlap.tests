import tasks
import ./tests/helpers { graded }
import ./tests/model { Phrase, Word, expand, runs, shared_fragments, spell, write }

test "fragments are shared with the chosen reading" {
  overlap = graded([("the (big) cat sat down now", "the cat sat")]).overlap(2)
  expect overlap == Overlap { shared: 2, in_readings: 4, in_outputs: 2 }
  expect overlap.precision() == 1.0 and overlap.recall() == 0.5 and overlap.f_score() == 2.0 / 3.0
}

test "where two readings tie, the order of the alternatives decides the overlap" {
  (reference, shared) = each(("[a b c x y | a x c y e]", 2), ("[a x c y e | a b c x y]", 0))
  result = graded([(reference, "a b c d e")])
  expect result.counts == Counts { matches: 3, substitutions: 2 }
  expect result.overlap(2) == Overlap { shared, in_readings: 4, in_outputs: 4 }
}

test "repeating a fragment gains nothing" {
  expect graded([("the cat on the mat", "the the the the")]).overlap(1).shared == 2
}

test "a fragment that has moved is still shared" {
  expect graded([("a b c d", "c d a b")]).overlap(2).shared == 2
}

test "counts are summed, and no fragment crosses from one item to another" {
  expect graded([("a b", "c d"), ("c d e", "c d e"), ("a", "b")]).overlap(2)
    == Overlap { shared: 2, in_readings: 3, in_outputs: 3 }
}

test "tokens that contain spaces aren't run together" {
  expect Reference.exact(["a b", "c"]).align(["a", "b c"]).overlap(2).shared == 0
}

test "with no fragments there are no rates" {
  overlap = graded([("a b", "a b")]).overlap(each(3, Int.max_value()))
  expect overlap == Overlap {}
  expect overlap.precision() is none and overlap.recall() is none and overlap.f_score() is none
}

test "long fragments don't take memory for each of their tokens" {
  tokens = List.filled_by(1000, n => Text("w{n}"))
  alignment = Reference.exact(tokens).align(tokens)
  overlap = tasks.isolated(tasks.Limits { memory: 4 << 20 }, () => alignment.overlap(500))
  expect overlap == Overlap { shared: 501, in_readings: 501, in_outputs: 501 }
}

type AnySize = Int where 1 <= it <= 600

test "at any size, an overlap's memory goes by the number of tokens" (
  size: AnySize,
  period: AnySize,
) {
  tokens = List.filled_by(600, n => Text("w{n % period}"))
  result = grade([Reference.exact(tokens)], [tokens])
  overlap = tasks.isolated(tasks.Limits { memory: 1000 * tokens.size }, () => result.overlap(size))
  expect overlap.shared == tokens.size - size + 1
}

type ShortSize = Int where 1 <= it <= 4

test "a permitted reading shares all of its fragments" (phrase: Phrase, size: ShortSize) {
  reference = Reference.words(write(phrase))
  for reading in expand(phrase) {
    count = runs(reading, size).size
    expect reference.align(reading).overlap(size)
      == Overlap { shared: count, in_readings: count, in_outputs: count }
  }
}

test "the counts are the model's" (meant: List<Word>, said: List<Word>, size: ShortSize) {
  (reading, output) = (spell(meant), spell(said))
  expect Reference.exact(reading).align(output).overlap(size) == Overlap {
    shared: shared_fragments(reading, output, size),
    in_readings: runs(reading, size).size,
    in_outputs: runs(output, size).size,
  }
}

test "a collection's counts are the sums of the model's" (
  items: List<(List<Word>, List<Word>)>,
  size: ShortSize,
) {
  references = items.map(item => Reference.exact(spell(item.0)))
  expect grade(references, items.map(item => spell(item.1))).overlap(size) == Overlap {
    shared: items.sum(item => shared_fragments(spell(item.0), spell(item.1), size)),
    in_readings: items.sum(item => runs(spell(item.0), size).size),
    in_outputs: items.sum(item => runs(spell(item.1), size).size),
  }
}
