# scoring

A Stet package that grades transcribed or recognized text against references with optional and alternative wording. It gives error rates, fragment overlap and the commonest confusions, and says whether one system reliably beats another, across items or across groups such as speakers.

Add it to your project with `stet add PATH/TO/THIS/FOLDER local/scoring`, and then:

```stet
import local/scoring { Reference }

fn main() {
  references = [
    Reference.words("(um) book a table for [two | 2]"),
    Reference.words("[it is | it's] on the left"),
  ]

  ours = [scoring.words("book a table for 2"), scoring.words("it's on the lift")]
  theirs = [scoring.words("um look a table for to"), scoring.words("it is on left")]

  grade = scoring.grade(references, ours)
  Console.print("{grade.counts.errors()} of {grade.counts.length()} wrong")  // 1 of 9 wrong

  // Ours has the lower rate, but these two items name no winner.
  Console.print(scoring.compare(references, ours, theirs).report("ours", "theirs"))
}
```

demo/main.stet is a longer example, which has a winner.

Your program can have claims of its own, and rest them on [the package's](#whats-proved), as slow/promises.stet does. Stet then proves the package's again with yours, which takes up to a minute or two the first time.

## References

| Write | For |
|-|-|
| `(you know)` | Words that may be left out, all together |
| `[it is \| it's]` | Alternatives. One may be empty, and brackets may be nested |
| `\(` | A literal mark. The same goes for the other brackets, the bar and the backslash |

| Tokens | The reference | The output |
|-|-|-|
| Words, split at whitespace | `Reference.words(text)` | `scoring.words(text)` |
| Characters, with one space between words | `Reference.characters(text)` | `scoring.characters(text)` |
| Your own, with no notation | `Reference.exact(tokens)` | Any list of texts |

Where a bar between alternatives has whitespace directly on both sides, all of that whitespace is layout, and belongs to no reading. So `[grey | gray]` means `[grey|gray]`, by words and by characters. All other whitespace counts: beside a bracket, on just one side of a bar, or around a literal `\|`. By characters, `e[ |-|]mail` permits `e mail`, and `[ grey | gray ].` permits `gray .` but not `gray.`

By characters, a bracket may split a word, as in `gr[e | a]y`. By words, nothing may touch a bracket's words from outside, so write `[grey. | gray.]`.

Tokens are compared exactly, unless you [ignore case or punctuation](#ignoring-case-and-punctuation). If Unicode forms shouldn't count, normalize both sides first. Otherwise a composed `é` against a decomposed one is an error. Where a confusion's two tokens are canonically equivalent like that, a report writes their characters outside ASCII as codes, as in `"caf\u{e9}" -> "cafe\u{301}"`. Text that isn't valid notation fails with a `NotationError`, which says where and why.

## Ignoring case and punctuation

Pass the same `Ignoring` when you make a reference and when you split its outputs, by words or by characters. Set `case`, `punctuation` or both.

```stet
import local/scoring { Ignoring, Reference }

fn main() {
  ignoring = Ignoring { case: true, punctuation: true }
  reference = Reference.words("(um) hello i would like a table for [two | 2] please", ignoring)
  output = scoring.words("Hello, I would like a table for 2, please.", ignoring)

  counts = reference.align(output).counts()
  Console.print("{counts.errors()} of {counts.length()} wrong")  // 0 of 9 wrong
}
```

- **Case.** Each character is replaced by its Unicode simple case folding. Accents still count, and `ß` doesn't match `ss`.
- **Punctuation** is Unicode's general category P, except for `#`, `%`, `&`, `@`, `-`, `％`, `﹪`, `٪`, `‰` and `‱`, which can be said aloud. Symbols such as `$` and `+` aren't punctuation.
- **Each word** loses the punctuation at its start and end, so `"Well,"` becomes `Well`. What's inside it stays, as in `it's` and `3.5`. A word of nothing but punctuation disappears. By characters, there's still one space between the words that remain, and none at the ends. Only whitespace ends a word, so text that's written without spaces, as Chinese is, keeps all but its outermost punctuation.
- **A number** keeps its point and its en dash. At a word's start, a `–.`, `–` or `.` stays if it comes directly before a digit from 0 to 9, so `.5` and `–5` both differ from `5`. Any punctuation before that still goes. The rule can't tell a decimal point from other dots, so `...5` becomes `.5`.
- **The notation** keeps its meaning, and an escaped mark is a character like any other. The same references are refused, so by words you still write `[two, | 2,]` and not `[two | 2],`.

All results come from the tokens that are left, and alignments and reports show those. `Reference.exact` ignores nothing. By words, ignoring both adds about a tenth to the time for English, and a third for long Russian words. By characters, it adds a tenth at most.

## Results

| Call | Gives |
|-|-|
| `reference.align(output)` | An `Alignment`, with `steps`, `reading()`, `counts()` and `overlap(size)` |
| `scoring.grade(references, outputs)` | A `Grade`, with `alignments`, `counts`, `error_rate()`, `overlap(size)`, `confusions()`, `omitted_tokens()`, `extra_tokens()` and `report()` |
| `scoring.compare(references, first, second)` | A `Comparison`, with the grades `first` and `second`, `difference()`, `interval`, `luck`, `verdict()` and `report()` |

- **The most favorable reading** gives the fewest errors. Ties go to the longest reading, and then to the most matches.
- **Which tokens were confused** is a guess from spelling. In each run of errors with no match inside it, every token of the shorter side is paired with one of the longer, in order, so that the pairs' likenesses add up to the most. Two tokens' likeness is the number of characters that they share at their starts, plus the number that they share at their ends. Ties go to the latest tokens. So against `the colour red`, `the color` has `"colour" -> "color"` and omits `red`.
- **The error rate** is substitutions, omissions and extras, over the length of the chosen readings. If that length is 0, it's taken as 1.
- **A fragment** is a run of `size` tokens (an n-gram). An `Overlap` has the counts, `precision()`, `recall()` and `f_score()`.
- **The interval** is a paired percentile bootstrap, over whole items, of the first rate minus the second. It takes the items to be independent, so if they aren't, [name their groups](#groups). `compare` has a fourth argument, whose default is `scoring.Resampling { confidence: 95, draws: 10_000, seed: 0 }`.
- **A winner** has the lower rate and an interval that excludes 0. It also has to make fewer errors than the other on enough items, which is six at 95%. `first_ahead` and `second_ahead` count those items. And it has to make fewer errors in all, by a gap that's unlikely to be luck.
- **Luck** is judged by a paired permutation test. Suppose that on each item a fair coin decided whether to swap the two systems' error counts. The chance that their totals would be at least as far apart, in either direction, is `luck.as_far` out of `luck.outcomes`. For a win, it can be no more than the risk that your confidence allows, which is 5% at 95. Where 16 or fewer items differ in errors, that chance is exact. With more it's estimated from your seed and number of draws, with the real totals counted as one more draw, so a close verdict can change with the seed.

Aligning an item takes time, and a byte of memory, for each pair of a reference token and an output token. One item of 10,000 words takes about a second and 150 MB, so split a book into pages. Brackets that are nested thousands deep take several times that memory. An output that's stuck in a loop for 400,000 words takes about two seconds against 500. Comparing two systems on 20,000 sentences takes about five seconds.

## Groups

Name each item's group whenever items share a source, such as one speaker's sentences or one document's lines. You then see which groups a system fails on, and get a verdict that you can trust. Such items tend to go the same way, and `compare` takes each as fresh evidence, so it can often name a winner between equally good systems.

```stet
import local/scoring { Reference }

fn main() {
  speakers: List<Text> = ["ann", "bo", "ann"]
  references = ["(um) book a table", "on the left", "call me"].map(text => Reference.words(text))
  ours = ["book a table", "on the lift", "call me"].map(text => scoring.words(text))
  theirs = ["look a table", "on a lift", "all me"].map(text => scoring.words(text))

  // The worst group comes first: "bo has 1 wrong", and then "ann has 0 wrong".
  for group in scoring.grade_by_group(references, ours, speakers).groups {
    Console.print("{group.name} has {group.grade.counts.errors()} wrong")
  }

  // No winner: ours made fewer errors on 2 groups, and at least 6 are needed.
  comparison = scoring.compare_by_group(references, ours, theirs, speakers)
  Console.print(comparison.report("ours", "theirs"))
}
```

| Call | Gives |
|-|-|
| `scoring.grade_by_group(references, outputs, names)` | A `GroupedGrade`, with the collection's grade as `overall`, `groups` and `report()`. Each group has `name`, `positions` and `grade` |
| `scoring.compare_by_group(references, first, second, names)` | A `GroupedComparison`, with all that a `Comparison` has, `groups`, `first_groups_ahead` and `second_groups_ahead`. Each group has `name`, `positions`, the grades `first` and `second`, and `difference()`. A fifth argument is the `Resampling` |

- **A group** is the items that have exactly the same name, wherever they stand, and it's graded as if they were alone. There has to be a name for each reference, or the call fails with a `GroupMismatch`.
- **The order** of a grade's groups is by error rate, highest first, and of a comparison's by difference, lowest first, as an exact fraction. Ties go by the names' bytes. Reports have a row for every group.
- **The verdict** has whole groups in place of items. A draw picks groups and sums their counts, so a large group weighs more. The coin swaps a whole group's errors, and the chance is exact where 16 or fewer groups differ. A winner has to make fewer errors on enough groups, which is six at 95%, however many items they hold, or it's `too_few_items`. `first_ahead`, `second_ahead` and `differing_items` still count items. No winner is named within a group.

Groups add little time, whether there are 20 or 20,000. Each keeps its own copy of its items' alignments.

## What's proved

For every call that returns:

- **References.** Valid notation is accepted, except that by words a bracket mustn't split a word. The reference then permits the readings that were written, without their bars' layout, and no others. wording.stet defines the notation for these claims, and shows that `[grey | gray]` means what `[grey|gray]` does, wherever it stands. `Reference.exact` permits just its tokens.
- **No errors.** An output has no errors exactly when it's a permitted reading. `scoring.words` and `scoring.characters` split an output just as a reading is split. So any text that you get by making a reference's choices is counted as having no errors (proved.stet).
- **Ignoring.** The two rules above also hold for the tokens that are left when case or punctuation is ignored. What's ignored never changes which references are refused.
  - If case is ignored, replacing a character with one that has the same simple case folding doesn't change an output's tokens. That doesn't cover every change of case: `Straße` still differs from `STRASSE`, and the Turkish `ışık` from `IŞIK`.
  - If punctuation is ignored, adding it at a word's start or end, or as a word of its own, doesn't change an output's tokens, unless it's a mark that a number keeps.
  - Nothing else is ignored. A word loses nothing from inside it, a number keeps the `–.`, `–` or `.` that it starts with, and case is kept unless you ask.
- **Alignment.** It covers the whole output and a permitted reading, and no other alignment with any permitted reading is more favorable. Pairing by likeness keeps the chosen reading, so it changes no count.
- **Counts.** Matches, substitutions and omissions add up to the chosen reading's length, and matches, substitutions and extras to the output's.
- **Grades.** A grade aligns each output with its own reference, and fails only if their numbers differ. Its counts are the sums of the items' counts, and its rate is worked out from those sums.
- **Fragments.** In one item, a fragment is shared as often as it occurs on the side that has fewer. A collection's three fragment counts are exactly the sums of its items'.
- **The interval.** `compare` makes as many draws as you ask for, from your seed. Each picks as many items as there are, the same ones for both systems, and takes the difference of the rates of their summed counts. The interval leaves out no more of those differences, at either end, than your confidence allows, and is the narrowest that does so.
- **The winner.** A system wins exactly when the whole interval is on its side of a tie, its error rate is the lower one, it made fewer errors than the other both in all and on enough items, and `luck` is within the risk that your confidence allows. Enough is n items, where 2 / 2^n is within that risk.
- **Luck.** Where 16 or fewer items differ in errors, `luck` is the exact chance, whatever the seed and draws. With more, it's out of your draws plus one, and is never 0. That it's then close to the true chance is only tested.
- **Groups.** Every item is in exactly one group, which has just the items of that name, in order, with the alignments that they have in the collection. The groups' counts add up exactly to the collection's, whose grade is the same as without groups. A call fails only for a wrong number of outputs or, failing that, of names.
- **The winner across groups.** The interval, the winner and luck are as above, with each group's summed counts in place of an item's, and each group taken once. So a system that's ahead on too few groups never wins. The order in which the groups are taken is only tested.

### Where the proofs stop

- They don't say that a call returns. Indexes, overflow and the links in a reference's graph are checked at run time wherever they aren't proved.
- The rules on right text having no errors assume that you make a reference and split its output in the same way: both by words or both by characters, with the same `Ignoring`. Nothing checks that, and a mismatch gives wrong counts with no warning.
- They take Stet's word for what whitespace is, for Unicode's categories and case folding, and for its generator's picks being fair. They show that the interval is the bootstrap's, and not that it holds the true difference 95% of the time. Tests count the false winners between equally good systems, on 10 to 50 items, with and without optional words, and on 20 speakers whose rates vary.
- A verdict compares rates as floats, after rounding.

### What's only tested

- That a separate program with claims can be proved and released. slow/callers.sh tries the examples above and one that relies on each part of the package. `stet test` doesn't run it, so run it after you change a claim or a proof.
- That invalid notation and split words are refused, and with which fault and place. Accepting and refusing are compared with a separate reader, on generated text and on every text of up to five marks, letters and spaces.
- That what's ignored doesn't change a refusal's fault or place.
- Which characters are punctuation, and that no whitespace, punctuation or digit has another case, which the proof about case relies on. Both are tried on every character.
- The estimate of luck, against a model that works out the true chance, on 17 to 130 items.
- The lists of mistakes and their order, against a plain count.
- That the pairing is the one with the most likeness, and that it moves no match, against a model that tries every pairing.
- Which of two equally good alignments is shown, and that a missed choice of words is blamed on the first.
- That long fragments take no more memory than short ones.
- The order in which groups are listed, and the numbers and text of a `GroupMismatch`.
- That renaming groups changes no interval, chance or verdict, and that with a group for each item those are as without groups.
- Precision, recall, the F-score and `difference()`.
- The reports' text, that each listed token can be read back exactly, and that the same inputs and seed give the same report.
