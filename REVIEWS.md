# Reviews

## 2027-01-08, at 87579ae

**No bug found.**

### What was tried
All of it went through a separate program that imports the package.

- 60,000 random references with edited outputs, by words and by characters, with each `Ignoring`, against a separate model that lists every reading. Refusals, counts, readings and fragments all agreed, and what was ignored changed no refusal's reason or place.
- Every Unicode character, against Unicode 14's foldings and categories. They differ only in characters and foldings that were added since.
- Which alternative is blamed, in 20,000 nested choices with stray punctuation. It was always the first.
- 3,000 comparisons of equally good systems, on 1 to 12 groups of very unequal size. `luck` was exact in all of them, and 1.7% named a winner at 95%.
- Reports with odd names and tokens, silence, and extreme seeds, confidences and fragment sizes.
- 10,000 optional words, 100,000 alternatives, brackets 200,000 deep, and runs of two million dots, spaces or words. Each took a second at most.
- 20,000 sentences in a dozen languages, with both ignored against neither. By words, English took 1.1 times as long, Russian up to 1.4, and unspaced Chinese and Japanese 1.4 to 1.5, which is right at the ticket's limit. By characters it was 1.1 at most.
- README.md's examples, and a caller written before `Ignoring`, which builds and prints the same with the old package and the new.

### Gaps for the owner to decide
Each follows the ticket, README.md or NOTES.md, but could hurt a user. The worst come first, and both case and punctuation are ignored unless it says otherwise.

1. **Forgetting `Ignoring` on one side gives a wrong score, with no warning.** Make ten references of `Hello, Ann. Come in.` with it, and split the outputs without it. A system that wrote exactly that text then reliably loses to one that wrote `hello and come in`. Mixing words with characters isn't caught either. Should a mismatch be refused?
2. **Ignoring punctuation can hide a wrong number.** `take 5 mg` has no errors against `take .5 mg`, and `take .5 mg` is shown as `"0.5" -> "5"` against `take 0.5 mg`. Nor has `5` any against `–5` with an en dash, or `50` against `50％` or the Arabic `50٪`, though `-5` and `50%` keep their marks. Should these be spared too?
3. **A right transcript can still have errors for its punctuation alone.**
   - By characters, `你好，世界。` has 1 error against `你好世界`, so ignoring does little for Chinese or Japanese.
   - `it’s` has 1 against `it's`, and Unicode normalization doesn't make them equal.
   - `Well—I think` has 2 against `well i think`, and so has `- Hello -- there.` against `hello there`.
   - An invisible character shields the punctuation beside it, so `שלום.` followed by U+200F keeps its full stop.
4. **Ignoring case doesn't suit Turkish, or Greek in capitals.** `İstanbul IŞIK` has 2 errors against `istanbul ışık`, and `ΟΔΟΣ` has 1 against `οδός`.
5. **A close verdict changes with the seed.** With one error of difference on each of 94 items, 57 for A and 37 for B, A won with 25 of the seeds 0 to 39. The report gives no sign that it was close.
6. **A long item takes gigabytes by characters.** One of 10,000 words, or 56,000 characters, took 9 seconds and 3 GB. README.md gives the rule, but its figure of 150 MB is by words.
7. **Two forms of one letter look alike in a report.** A composed `é` against a decomposed one is listed as `"café" -> "café"`.

The gaps that the owner has already settled behave as NOTES.md says: fewest errors before lowest rate, rates against silence, overlap that depends on the order of alternatives, and punctuation that touches a bracket.

## 2027-01-08, second review, at 4ceddff

**One bug found.** No score or verdict was wrong.

### Bug: a program that has a claim of its own can't be released if it reads a reference
**Input.** Make a project with `stet new DIR tool`, and add the package as README.md says. Delete the starter's tests and rules.stet, put this in src/main.stet, and run `stet release`.

```stet
import local/scoring { Reference }

fn capped(n: Int) -> Int {
  claim result <= 100

  min(n, 100)
}

fn main() {
  errors = Reference.words("a (b)").align(scoring.words("a c")).counts().errors()
  Console.print("{capped(errors)}")
}
```

**The right answer** is a release, which prints 1. SPEC.md asks for a package that other programs import, and this program's one claim is true, and has nothing to do with the package.

**What happened.** No release was built, and `stet prove` fails too:

```text
release: FAILED: 3 claims aren't proved (deps/local.scoring/notation.stet:78, deps/local.scoring/proofs/builder.stet:154, deps/local.scoring/proofs/ignoring.stet:26).
```

- Without the `claim`, the same program is released. With it, `stet run` still prints 1, so a user finds out only when they prove or ship.
- The starter comes with a claim, so just adding a call of `Reference.words` to it stops its release. So does adding `capped` to README.md's first example.
- `stet prove` fails in the same way with `Reference.characters`, and with `must terminate` in place of the claim. A program that only makes references by `Reference.exact` is released.
- The package's own `stet release` passes, and so does `stet prove deps` in the caller. Neither shows the bug, and it doesn't help to run the latter first.
- It's older than `Ignoring`: the package at 332cba8 fails too, on one claim.
- A caller also couldn't prove a claim that rests on the package's, that an output equal to its `Reference.exact` has no errors. That failed in the package's `path` and `all_matched`.

### What was tried
All of it went through separate programs that import the package.

- Callers that are proved and released, with claims of their own and with each of `must terminate`, `must not panic` and `must only panic explicitly`, on the package before and after `Ignoring`.
- Old callers that pass `scoring.words` or `Reference.words` as a function, store a splitter in a record, or split text in a constant. All still build and print the same.
- 600 comparisons' reports, half of them by group, read back against a separate model with exact fractions. The counts, rates, differences and groups' rows all agreed. Without groups, `luck` was within 0.008 of the true chance, on up to 300 items.
- Eight comparisons of the same references at once, in tasks. They gave the same report.
- 10,000 words that are each optional or each a choice (a second and 330 MB), an output stuck in a loop for 400,000 words, and 200,000 sentences.
- Times by words with both ignored against neither, on generated text in nine scripts. Unspaced Thai and Khmer take 1.4 to 1.5 times as long, which is right at the ticket's limit. The rest took 1.35 at most.

### Gaps for the owner to decide
Each follows README.md or NOTES.md, but could hurt a user. The worst come first.

1. **Beside an omission, a confusion can name the wrong word.** Ten outputs of `the color` against `the colour red` list `"red" -> "color"` 10 times, and `colour` as omitted. The counts are right, but the tie goes the same way each time, so the false pair can top the list. Should a tie go to the words that are most alike?
2. **An extra word beside an optional one is taken for that word.** `well yes` against `(um) yes` lists `"um" -> "well"`, and scores 50%, where against `yes` it's an extra and 100%. So fillers that a system rightly left out show up as confusions, and lower its rate.
3. **Comparing 200,000 sentences took 77 seconds,** though in 50 groups it took 3.5. README.md only gives five seconds for 20,000.
4. **Groups with the same difference can be out of their names' order.** `bo` (30% against 20%) is listed before `ann` (10% against 0%), and both show 10.00. NOTES.md says that computed differences are compared, but README.md just says that ties go by name.
5. **An imperfect overlap can look perfect.** One wrong word in 29,901 gives a precision and a recall of `100.00%`, since only figures near 0 get more places.
