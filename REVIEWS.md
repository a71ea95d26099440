# Reviews

## 2027-01-08, at 87579ae

**No bug found.**

### What was tried
All of it went through a separate program that imports the package.

- 60,000 random references with edited outputs, by words and by characters, with each `Ignoring`, against a separate model that lists every reading. Refusals, counts, readings and fragments all agreed, and what was ignored changed no refusal's reason or place.
- Every Unicode character, against Unicode 14's foldings and categories. They differ only in characters and foldings that were added since.
- Which alternative is blamed, in 20,000 nested choices with stray punctuation. It was always the first.
- 3,000 comparisons of equally good systems, on 1 to 12 groups of very unequal size. `luck` was exact in all of them, and 1.7% named a winner at 95%.
- Reports with odd names and tokens, silence, and extreme seeds, confidences and fragment sizes.
- 10,000 optional words, 100,000 alternatives, brackets 200,000 deep, and runs of two million dots, spaces or words. Each took a second at most.
- 20,000 sentences in a dozen languages, with both ignored against neither. By words, English took 1.1 times as long, Russian up to 1.4, and unspaced Chinese and Japanese 1.4 to 1.5, which is right at the ticket's limit. By characters it was 1.1 at most.
- README.md's examples, and a caller written before `Ignoring`, which builds and prints the same with the old package and the new.

### Gaps for the owner to decide
Each follows the ticket, README.md or NOTES.md, but could hurt a user. The worst come first, and both case and punctuation are ignored unless it says otherwise.

1. **Forgetting `Ignoring` on one side gives a wrong score, with no warning.** Make ten references of `Hello, Ann. Come in.` with it, and split the outputs without it. A system that wrote exactly that text then reliably loses to one that wrote `hello and come in`. Mixing words with characters isn't caught either. Should a mismatch be refused?
2. **Ignoring punctuation can hide a wrong number.** `take 5 mg` has no errors against `take .5 mg`, and `take .5 mg` is shown as `"0.5" -> "5"` against `take 0.5 mg`. Nor has `5` any against `–5` with an en dash, or `50` against `50％` or the Arabic `50٪`, though `-5` and `50%` keep their marks. Should these be spared too?
3. **A right transcript can still have errors for its punctuation alone.**
   - By characters, `你好，世界。` has 1 error against `你好世界`, so ignoring does little for Chinese or Japanese.
   - `it’s` has 1 against `it's`, and Unicode normalization doesn't make them equal.
   - `Well—I think` has 2 against `well i think`, and so has `- Hello -- there.` against `hello there`.
   - An invisible character shields the punctuation beside it, so `שלום.` followed by U+200F keeps its full stop.
4. **Ignoring case doesn't suit Turkish, or Greek in capitals.** `İstanbul IŞIK` has 2 errors against `istanbul ışık`, and `ΟΔΟΣ` has 1 against `οδός`.
5. **A close verdict changes with the seed.** With one error of difference on each of 94 items, 57 for A and 37 for B, A won with 25 of the seeds 0 to 39. The report gives no sign that it was close.
6. **A long item takes gigabytes by characters.** One of 10,000 words, or 56,000 characters, took 9 seconds and 3 GB. README.md gives the rule, but its figure of 150 MB is by words.
7. **Two forms of one letter look alike in a report.** A composed `é` against a decomposed one is listed as `"café" -> "café"`.

The gaps that the owner has already settled behave as NOTES.md says: fewest errors before lowest rate, rates against silence, overlap that depends on the order of alternatives, and punctuation that touches a bracket.
