import ./tests/helpers { aligned, graded }
import ./tests/model { Spelling }

fn Alignment.mistakes(self) -> List<Step> { @steps.filter(step => step is not :matched(_)) }

test "a confusion names the word that's most like the output's" {
  expect aligned("the colour red", "the color").mistakes()
    == [:substituted("colour", "color"), :omitted("red")]
  expect aligned("the color", "the colour red").mistakes()
    == [:substituted("color", "colour"), :extra("red")]
  expect aligned("a table now please", "a cable please").mistakes()
    == [:substituted("table", "cable"), :omitted("now")]
}

test "of equally good pairings, the one with the latest tokens is taken" {
  expect aligned("the cat cap", "the car").mistakes()
    == [:omitted("cat"), :substituted("cap", "car")]
  expect aligned("the big dog", "the x").mistakes() == [:omitted("big"), :substituted("dog", "x")]
}

test "likeness is that of the tokens that are left after ignoring" {
  expect aligned("the COLOUR, red", "the color").mistakes()
    == [:omitted("COLOUR,"), :substituted("red", "color")]

  both = Ignoring { case: true, punctuation: true }
  expect Reference.words("the COLOUR, red", both).align(words("the color", both)).steps
    == [:matched("the"), :substituted("colour", "color"), :omitted("red")]
}

test "likeness doesn't choose among readings" {
  expect aligned("[red | gray]", "gray!").mistakes() == [:substituted("red", "gray!")]
}

test "by characters, the latest of the unlike tokens is the one that's confused" {
  expect Reference.characters("abc").align(characters("x")).steps
    == [:omitted("a"), :omitted("b"), :substituted("c", "x")]
}

test "lists of mistakes and reports follow the pairing" {
  result = graded(List.filled(10, ("the colour red", "the color")))
  expect result.confusions() == [Confusion { expected: "colour", produced: "color", count: 10 }]
  expect result.report().ends_with("""
    Commonest confusions
      10  "colour" -> "color"

    Commonest omissions
      10  "red"
    """)
}

type Spellings = List<Spelling> where it.size <= 8

fn tokens_for(spellings: Spellings) -> List<Text> { spellings.map(each => Text(each.written)) }

fn error_runs(steps: [Step]) -> List<Alignment> {
  steps.split_where(step => step is :matched(_)).map(run => Alignment { steps: copy run })
}

test "each run of errors is paired as the model pairs it, and nothing else changes" (
  meant: Spellings,
  said: Spellings,
) {
  // With each a doubled, few words match, and so the runs are long.
  letter = each("a", "aa")
  output = tokens_for(said).map(token => token.replace("a", letter))
  reference = Reference.words(tokens_for(meant).join(" ").replace(" ab ", " (ab) "))
  (searched, alignment) =
    (Alignment { steps: best_steps(reference, output) }, reference.align(output))
  expect alignment.reading() == searched.reading() and alignment.output() == output
  expect alignment.counts() == searched.counts()

  runs = error_runs(alignment.steps)
  expect runs.map(run => (run.reading(), run.output()))
    == error_runs(searched.steps).map(run => (run.reading(), run.output()))

  for run in runs {
    (reading, produced) = (run.reading(), run.output())
    places = List
      .filled_by(run.steps.size, at => Int(at))
      .filter(at => run.steps[at] is :substituted(_, _))
    if reading.size < produced.size {
      expect places == model.likest_places(reading, produced)
    } else {
      expect places == model.likest_places(produced, reading)
    }
  }
}
