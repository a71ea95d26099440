// Runs the package at the sizes of real test sets. The mistakes are planted far apart, so the
// right counts are known.
import scoring { Counts, Ignoring, Reference }

data Item { reference: Reference, perfect: List<Text>, flawed: List<Text> }

// Each block of ten words has an optional one and an alternative. The flawed output has one
// substitution, one omission and one extra in each.
fn item(number: Int, blocks: Int) -> Item {
  var reference = "", perfect = "", flawed = ""
  for block in 0..blocks {
    word = "w{(number + block) % 5000}"
    reference.add("{word} (um) a b [c d | e] f g h i j ")
    perfect.add("{word} um a b e f g h i j ")
    flawed.add("x a b c d f h i y j ")
  }

  Item {
    reference: Reference.words(reference),
    perfect: scoring.words(perfect),
    flawed: scoring.words(flawed),
  }
}

fn flawed_counts(blocks: Size) -> Counts {
  Counts { matches: 8 * blocks, substitutions: blocks, omissions: blocks, extras: blocks }
}

fn check_long_item() {
  // About an hour of speech.
  long = item(0, 1000)
  counts = long.reference.align(long.flawed).counts()
  if counts != flawed_counts(1000) { panic("the long item has the wrong counts: {counts}") }
}

fn check_large_collection() {
  items = List.filled_by(20_000, number => item(number, 2))
  comparison = scoring.compare(
    items.map(each => each.reference),
    items.map(each => each.perfect),
    items.map(each => each.flawed),
  )

  report = comparison.report()
  is_right = comparison.first.counts == Counts { matches: 400_000 }
    and comparison.second.counts == flawed_counts(40_000)
    and report.starts_with("A reliably beats B.")
  if not is_right {
    panic("the large collection has the wrong report:\n{report}")
  }
}

fn check_large_groups(groups: Size) {
  items = List.filled_by(20_000, number => item(number, 2))
  comparison = scoring.compare_by_group(
    items.map(each => each.reference),
    items.map(each => each.perfect),
    items.map(each => each.flawed),
    List.filled_by(20_000, number => "speaker {number % groups}"),
  )

  report = comparison.report()
  is_right = comparison.first_groups_ahead == groups
    and comparison.groups.all(group => group.second.counts == flawed_counts(40_000 / groups))
    and report.starts_with("A reliably beats B.")
    and report.count("\"speaker ") == groups
  if not is_right {
    panic("{groups} groups have the wrong report:\n{report.first_bytes(2000)}")
  }
}

// Each sentence has 15 words and 67 characters once both are ignored, and just its number is wrong.
fn check_large_ignoring() {
  both = Ignoring { case: true, punctuation: true }
  texts = List.filled_by(20_000, number => {
    "(Um,) hello, I'd like a table for [two, | 2,] please — "
      + "at the Café on ΟΔΟΣ {number + 10_000} today."
  })

  said = "“Hello! I'd like a table for 2, please. At the café on οδος xxxxx, TODAY.”"
  by_words = scoring.grade(
    texts.map(text => Reference.words(text, both)),
    texts.map(_ => scoring.words(said, both)),
  )

  by_characters = scoring.grade(
    texts.map(text => Reference.characters(text, both)),
    texts.map(_ => scoring.characters(said, both)),
  )

  is_right = by_words.counts == Counts { matches: 14 * 20_000, substitutions: 20_000 }
    and by_characters.counts == Counts { matches: 62 * 20_000, substitutions: 5 * 20_000 }
  if not is_right {
    panic("ignoring both gives the wrong counts: {by_words.counts} and {by_characters.counts}")
  }
}

// The output is stuck in a loop for 400,000 words. It has none of the reference's 500, and just its
// first 500 are like them, so the whole of it is one run of errors with a choice to make.
fn check_stuck_output() {
  reference = Reference.words("the colour ".repeat(250))
  output = scoring.words("thee color ".repeat(250) + "okay thank you bye ".repeat(99_875))
  grade = scoring.grade([reference], [output])
  is_right = grade.counts == Counts { substitutions: 500, extras: 399_500 }
    and grade.confusions().map(each => each.produced) == ["color", "thee"]
  if not is_right {
    panic("the stuck output has the wrong report:\n{grade.report()}")
  }
}

fn main() {
  check_long_item()
  check_large_collection()
  check_large_groups(20)
  check_large_groups(20_000)
  check_large_ignoring()
  check_stuck_output()
}
