# scoring

This Stet package tells you how close a transcript, or any other recognized text, is to the right answer. The right answer is called a reference, and it can have optional words and alternatives, so `2` needn't count as a mistake for `two`. The package gives you error rates, the runs of words that were right, and the commonest mistakes. It also says whether one system reliably beats another.

## Grading a system

Add the package to your project with `stet add PATH/TO/THIS/FOLDER local/scoring`. Then put this in src/main.stet, and run it with `stet run`.

```stet
import local/scoring { Reference }

fn main() {
  // The "um" may be left out, and either side of a bar is right.
  references = [
    Reference.words("(um) book a table for [two | 2]"),
    Reference.words("[it is | it's] on the left"),
  ]

  outputs = [scoring.words("book a table for 2"), scoring.words("it's on lift")]
  Console.print(scoring.grade(references, outputs).report())
}
```

```text
Items                           2
Reading length                  9
Matches                         7
Substitutions                   1
Omissions                       1
Extras                          0
Error rate                 22.22%
Shared 1-token fragments        7
  precision                87.50%
  recall                   77.78%
Shared 2-token fragments        5
  precision                83.33%
  recall                   71.43%
Shared 3-token fragments        3
  precision                75.00%
  recall                   60.00%
Shared 4-token fragments        2
  precision               100.00%
  recall                   66.67%

Commonest confusions
  1  "left" -> "lift"

Commonest omissions
  1  "the"
```

An item is one reference with its output, and a token is a word or, if you choose, a character. Each way of making a reference's choices gives a reading, and an output is graded against the reading that suits it best. Here those are `book a table for 2` and `it's on the left`.

A substitution is a wrong token, an omission is a missing one, and an extra is one too many. The error rate is all three, summed over the items, divided by the summed length of the chosen readings. A fragment is a run of tokens, also known as an n-gram. Precision is the share of the outputs' fragments that the readings have, and recall is the share of the readings' fragments that the outputs have.

## Writing references

| Write | For |
|-|-|
| `(you know)` | Words that may be left out, all together |
| `[it is \| it's]` | Alternatives. One may be empty, and brackets may be nested |
| `\(` | A literal mark. The same goes for the other brackets, the bar and the backslash |

| Tokens | The reference | The output |
|-|-|-|
| Words, split at whitespace | `Reference.words(text)` | `scoring.words(text)` |
| Characters, with one space between words | `Reference.characters(text)` | `scoring.characters(text)` |
| Your own, with no notation | `Reference.exact(tokens)` | Any list of texts |

Split a reference and its output in the same way: both by words or both by characters, and with the same things ignored. Nothing checks that, and a mismatch gives wrong counts with no warning.

Where a bar between alternatives has whitespace directly on both sides, all of that whitespace is layout, and belongs to no reading. So `[grey | gray]` means `[grey|gray]`, by words and by characters. All other whitespace counts: beside a bracket, on just one side of a bar, or around a literal `\|`. By characters, `e[ |-|]mail` permits `e mail`, and `[ grey | gray ].` permits `gray .` but not `gray.`

By characters, a bracket may split a word, as in `gr[e | a]y`. By words, nothing may touch a bracket's words from outside, so write `[grey. | gray.]`.

Text that isn't valid notation fails with a `NotationError`, which says where and why.

Tokens are compared exactly, unless you [ignore case or punctuation](#ignoring-case-and-punctuation). If Unicode forms shouldn't count, normalize both sides first. Otherwise a composed `é` against a decomposed one is an error. Where a confusion's two tokens are canonically equivalent like that, a report writes their characters outside ASCII as codes, as in `"caf\u{e9}" -> "cafe\u{301}"`.

## Comparing two systems

`compare` grades two systems against the same references, and names a winner only if its lead is unlikely to be luck. Its report opens with the verdict, and goes on to both systems' figures and mistakes. This example prints just the opening.

```stet
import local/scoring { Reference }

fn main() {
  references = ["(um) book a table", "on the left", "call me"].map(text => Reference.words(text))
  ours = ["book a table", "on the lift", "call me"].map(text => scoring.words(text))
  theirs = ["look a table", "on a lift", "all me"].map(text => scoring.words(text))

  report = scoring.compare(references, ours, theirs).report("ours", "theirs")
  for line in report.lines().first_items(4) { Console.print(line) }
}
```

```text
No winner: ours made fewer errors on 3 items, and at least 6 are needed.
Error rate of ours minus theirs: -37.50 points
95% interval: -50.00 to -33.33
Resampled 10000 times, with seed 0
```

demo/main.stet is a longer example, which has a winner. A system wins when all of these hold:

- It has the lower error rate.
- The whole interval is on its side of 0. The interval is a paired percentile bootstrap, over whole items, of the first rate minus the second.
- It made fewer errors than the other on enough items. That's 6 at a confidence of 95%, 8 at 99%, and 2 at 50% or less. In general it's n items, where 2 / 2^n is within the risk that your confidence allows, which is 5% at 95.
- It made fewer errors in all, and the chance of so wide a gap by luck is within that risk too.

Luck is judged by a paired permutation test. Suppose that on each item a fair coin decided whether to swap the two systems' error counts. The chance that their totals would be at least as far apart, in either direction, is `luck.as_far` out of `luck.outcomes`. Where 16 or fewer items differ in errors, that chance is exact. With more it's estimated from your seed and number of draws, with the real totals counted as one more draw, so a close verdict can change with the seed.

`compare` has a fourth argument for these settings, whose default is `scoring.Resampling { confidence: 95, draws: 10_000, seed: 0 }`.

## Groups

Name each item's group whenever items share a source, such as one speaker's sentences or one document's lines. You then see which groups a system fails on, and get a verdict that you can trust. Such items tend to go the same way, and `compare` takes each as fresh evidence, so it can often name a winner between equally good systems.

```stet
import local/scoring { Reference }

fn main() {
  speakers: List<Text> = ["ann", "bo", "ann"]
  references = ["(um) book a table", "on the left", "call me"].map(text => Reference.words(text))
  ours = ["book a table", "on the lift", "call me"].map(text => scoring.words(text))
  theirs = ["look a table", "on a lift", "all me"].map(text => scoring.words(text))

  // The worst group comes first.
  for group in scoring.grade_by_group(references, ours, speakers).groups {
    Console.print("{group.name} has {group.grade.counts.errors()} wrong")
  }

  comparison = scoring.compare_by_group(references, ours, theirs, speakers)
  Console.print(comparison.report("ours", "theirs").lines()[0])
}
```

```text
bo has 1 wrong
ann has 0 wrong
No winner: ours made fewer errors on 2 groups, and at least 6 are needed.
```

- **A group** is the items that have exactly the same name, wherever they stand, and it's graded as if they were alone. There has to be a name for each reference, or the call fails with a `GroupMismatch`.
- **The order** of a grade's groups is by error rate, highest first, and of a comparison's by difference, lowest first, as an exact fraction. Ties go by the names' bytes. Reports have a row for every group.
- **The verdict** has whole groups in place of items. A draw picks groups and sums their counts, so a large group weighs more. The coin swaps a whole group's errors, and the chance is exact where 16 or fewer groups differ. A winner has to make fewer errors on enough groups, which is six at 95%, however many items they hold, or it's `too_few_items`. No winner is named within a group.

## Ignoring case and punctuation

Pass the same `Ignoring` when you make a reference and when you split its outputs, by words or by characters. Set `case`, `punctuation` or both.

```stet
import local/scoring { Ignoring, Reference }

fn main() {
  ignoring = Ignoring { case: true, punctuation: true }
  reference = Reference.words("(um) hello i would like a table for [two | 2] please", ignoring)
  output = scoring.words("Hello, I would like a table for 2, please.", ignoring)

  counts = reference.align(output).counts()
  Console.print("{counts.errors()} of {counts.length()} wrong")
}
```

```text
0 of 9 wrong
```

- **Case.** Each character is replaced by its Unicode simple case folding. Accents still count, `Straße` still differs from `STRASSE`, and the Turkish `ışık` from `IŞIK`.
- **Punctuation** is Unicode's general category P, except for `#`, `%`, `&`, `@`, `-`, `％`, `﹪`, `٪`, `‰` and `‱`, which can be said aloud. Symbols such as `$` and `+` aren't punctuation.
- **Each word** loses the punctuation at its start and end, so `"Well,"` becomes `Well`. What's inside it stays, as in `it's` and `3.5`. A word of nothing but punctuation disappears. By characters, there's still one space between the words that remain, and none at the ends. Only whitespace ends a word, so text that's written without spaces, as Chinese is, keeps all but its outermost punctuation.
- **A number** keeps its point and its en dash. At a word's start, a `–.`, `–` or `.` stays if it comes directly before a digit from 0 to 9, so `.5` and `–5` both differ from `5`. Any punctuation before that still goes. The rule can't tell a decimal point from other dots, so `...5` becomes `.5`.
- **The notation** keeps its meaning, and an escaped mark is a character like any other. The same references are refused, so by words you still write `[two, | 2,]` and not `[two | 2],`.

All results come from the tokens that are left, and alignments and reports show those. `Reference.exact` ignores nothing.

## Using the results in code

| Call | Gives |
|-|-|
| `reference.align(output)` | An `Alignment`, with `steps`, `reading()`, `counts()` and `overlap(size)` |
| `scoring.grade(references, outputs)` | A `Grade`, with `alignments`, `counts`, `error_rate()`, `overlap(size)`, `confusions()`, `omitted_tokens()`, `extra_tokens()` and `report()` |
| `scoring.compare(references, first, second)` | A `Comparison`, with the grades `first` and `second`, `difference()`, `interval`, `luck`, `first_ahead`, `second_ahead`, `differing_items`, `verdict()` and `report()` |
| `scoring.grade_by_group(references, outputs, names)` | A `GroupedGrade`, with the collection's grade as `overall`, `groups` and `report()`. Each group has `name`, `positions` and `grade` |
| `scoring.compare_by_group(references, first, second, names)` | A `GroupedComparison`, with all that a `Comparison` has, `groups`, `first_groups_ahead` and `second_groups_ahead`. Each group has `name`, `positions`, the grades `first` and `second`, and `difference()`. A fifth argument is the `Resampling` |

An `Overlap` has the counts of the fragments of `size` tokens, with `precision()`, `recall()` and `f_score()`. `first_ahead` and `second_ahead` count the items on which each system made fewer errors than the other, and `differing_items` is their sum. Those three count items even where there are groups. A call fails with a `SizeMismatch` unless there's one output for each reference.

## How an output is graded

- **The chosen reading** is the one that gives the fewest errors, even if another would give a lower rate. Ties go to the longest reading, and then to the most matches.
- **Saying optional words** lengthens the reading, and so lowers the rate.
- **An extra beside an optional word is taken for that word,** if the word itself was left out. Against `(um) yes`, the output `well yes` has `"um" -> "well"` and a rate of 50%. Against `yes`, it has an extra and a rate of 100%.
- **If the readings have no tokens,** their length is taken as 1. So against silence, a silent output scores 0 and three extras score 300%.
- **Which tokens were confused** is a guess from spelling. In each run of errors with no match inside it, every token of the shorter side is paired with one of the longer, in order, so that the pairs' likenesses add up to the most. Two tokens' likeness is the number of characters that they share at their starts, plus the number that they share at their ends. Ties go to the latest tokens. So against `the colour red`, `the color` has `"colour" -> "color"` and omits `red`.

## Time and memory

Aligning an item takes time, and a byte of memory, for each pair of a reference token and an output token, so split a book into pages.

| Job | Takes |
|-|-|
| One item of 10,000 words, by words | About a second and 150 MB |
| The same item by characters | About 3 GB |
| An output that's stuck in a loop for 400,000 words, against 500 | About two seconds |
| Comparing two systems on 20,000 sentences | About five seconds |
| Comparing them on 200,000 sentences, without groups | Over a minute |

Brackets that are nested thousands deep take several times the memory. Groups add little time, whether there are 20 or 20,000, but each keeps its own copy of its items' alignments. By words, ignoring both case and punctuation adds about a tenth to the time for English, and a third for long Russian words. By characters, it adds a tenth at most.

## What's proved

These hold for every call that returns. Each names the files that have its exact claims.

- **A reference permits just the readings that you wrote.** Valid notation is accepted, unless by words a bracket splits a word, and what's ignored never changes which references are refused (notation.stet, reference.stet, wording.stet).
- **An output has no errors exactly when it's a permitted reading,** whatever is ignored (alignment.stet, proved.stet).
- **No other reading or alignment would suit an output better,** and its counts add up to the lengths of the reading and the output (alignment.stet).
- **A collection's counts are the sums of its items',** and its rate comes from those sums. A fragment is shared as often as it occurs on the side that has fewer (grade.stet, overlap.stet).
- **What's ignored doesn't change an output's tokens, and nothing else is ignored.** For case, that means swapping characters that have the same simple folding. For punctuation, it means adding a mark at a word's edge, unless it's one that a number keeps (tokens.stet).
- **A system wins exactly when it meets the four conditions above.** The interval is the bootstrap's for your settings, and the chance of luck is exact where 16 or fewer items differ (comparison.stet, verdict.stet, resampling.stet, luck.stet).
- **Every item is in exactly one group,** whose counts add up with the others' to the collection's. A verdict by group follows the same rule, with whole groups in place of items (groups.stet, grouped_comparison.stet).

The proofs have limits. They don't say that a call returns, since some indexes, sums and links in a reference's graph are only checked at run time. They assume that a reference and its output are split in the same way. They take Stet's word for Unicode and for its generator's picks being fair, and a verdict compares rates as floats.

## What's only tested

- Invalid notation is refused with the right reason and place, whatever is ignored.
- The right characters count as punctuation, and no whitespace, punctuation or digit has another case, which the proof about case relies on.
- Tokens are paired with the most likeness, with no match moved, and ties between alignments go the same way each time.
- Mistakes and groups are listed in the right order. Renaming groups changes no verdict, and a group for each item is like no groups.
- Precision, recall, the F-score and `difference()` are right, and long fragments take no more memory than short ones.
- Where more than 16 items differ, the estimate of luck is close to the true chance.
- Equally good systems seldom get a winner. It isn't proved that a 95% interval holds the true difference 95% of the time.
- Reports and failures have the right text, and the same inputs and seed give the same report.
- The examples above print what's shown, and a program that adds the package can be proved and released.

## Claims of your own, and changing the package

Your program can have claims of its own, and rest them on the package's, as slow/promises.stet does. Stet then proves the package's again with yours, which takes up to a minute or two the first time.

If you change the package, keep the rules in NOTES.md. scoring.stet lists its parts, and proofs/ has only the reasons why the claims hold, so you needn't read it to know what they say. After you change a claim, a proof or an example above, run `sh slow/callers.sh`. It releases separate programs that add the package, and `stet test` doesn't run it.
