# Notes

## Open questions about the spec
- **Which reading is "most favorable"?** We take the one with the fewest errors, as is usual. That isn't always the lowest rate: for `[a | b c d e f]`, the output `b c` has 2 errors against `a` (200%) and 3 against the other reading (60%), and is graded against `a`.
- **What is the rate when the readings are empty?** Silence is a normal test item, so we don't refuse it. The errors are divided by 1, so a silent output scores 0 and three extras score 300%. That only applies where the *summed* length is 0, in a collection or in one resample of it.
- **Is an interval that excludes a tie always enough for a winner?** The spec says "only when". With one item, every resample is the same, so any lead would win. We also ask for the winner to make fewer errors on enough items (six at 95% confidence), and to lead on the collection itself.
- **Should the interval be wider for a small collection?** It's the plain percentile bootstrap. At 95%, between equally good systems, it named a winner in about 8% of trials with 8 to 15 items, 6% with 30 to 50, and 5% with 100. The alternative is to ask for a permutation test as well.
- **Should saying the optional words lower a system's rate?** It does, since it lengthens the reading. So a system that's ahead on enough items can win with more errors in all. The alternative is to ask the winner for fewer errors in all too.
- **Should spaces beside a bracket or a bar count by characters?** They do, so against `it is [grey | gray].` the output `it is grey.` has an error, and `it is gray.` has none. The alternative is to trim each alternative, which would change the meaning of `a[ |-]b`.
- **Should punctuation be allowed to touch a bracket by words?** `[grey | gray].` is refused, and has to be written `[grey. | gray.]`. The alternative is to join the pieces into one word.
- **Should overlap break a tie between readings?** It doesn't, so the order of alternatives can change it. `a b c d e` shares two pairs with `[a b c x y | a x c y e]`, and none if those are swapped.

## Rules that must always hold
1. An output that matches any permitted reading has no errors.
2. An output is graded whole, against a reading that the reference permits, and no other reading or alignment would give it fewer errors.
3. Matches, substitutions and omissions add up exactly to the chosen reading's length.
4. A collection's rates come from summed counts, never from averaged rates.
5. No fragment is counted as shared more often than it occurs on either side.
6. A winner is named only when the resampled interval excludes a tie, and it's never the system with the higher error rate, or one that made fewer errors on just one item or none.
7. The same inputs and seed give the same report.

## Other rules
- `[noise]` is refused, since with no bar it could mean a required word, an optional one or a label. So is a bar that isn't directly inside square brackets, and a backslash before anything but a mark.
- By words, two pieces of text can't meet at a bracket with no space between them, so `colo(u)r` and `[a | b],` are refused.
- By characters, a bracket may split a word, and spaces inside brackets count, so write `gr[e|a]y` without any. A character is a Unicode code point.
- Where alignments tie on errors, length and matches, the counts are the same. Which one is shown is fixed for given inputs, and can affect the confusions and the overlap. If none of a choice's single words is matched, as in `[grey | gray]`, the first is the one that was missed, whatever the nesting and spacing.
- Fragments are compared with the chosen reading, and never cross from one item to the next.
- Precision or recall with no fragments to divide by is none, and `n/a` in a report.
- Mistakes that are equally common are listed in the order of their tokens' bytes.
- An empty collection is graded with no errors, and has no winner.
- Confidence is a whole percentage from 1 to 99, and there are at least 200 draws. The items that a winner has to be ahead on go from 2 at 50% or less, to 8 at 99%.
- Reports show fragments of 1 to 4 tokens, and by default ten mistakes of each kind. Percentages have two places, or more if they would otherwise look like 0.
- In a report, a character that can't be seen is written as its code, such as `\u{200f}`, in tokens and in the systems' names. A quote or a backslash in a token gets a backslash before it.
