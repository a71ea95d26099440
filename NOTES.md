# Notes

## Open questions about the spec
None.

## Rules that must always hold
1. An output that matches any permitted reading has no errors, and `[grey | gray]` permits just what `[grey|gray]` does, wherever it stands.
2. An output is graded whole, against a reading that the reference permits, and no other reading or alignment would give it fewer errors. Likeness only says which tokens were confused, and never decides a reading, a match or a count.
3. Matches, substitutions and omissions add up exactly to the chosen reading's length.
4. A collection's rates come from summed counts, never from averaged rates.
5. No fragment is counted as shared more often than it occurs on either side.
6. A winner has the lower error rate, and a resampled interval that excludes a tie. It made fewer errors in all, by a gap that's unlikely to be luck, and fewer on enough items, which is never just one. Where groups are named, it's whole groups that are resampled, swapped and counted, however many items they hold.
7. The same inputs and seed give the same report.
8. Where groups are named, every item is in exactly one. The groups' counts add up exactly to the collection's, whose counts, rates and mistakes are the same as without groups.
9. Nothing is ignored unless the caller asks. Two outputs that differ only in what's ignored get the same results, and the same references are refused, with the same reason and place, whatever is ignored.
10. Ignoring punctuation never drops a percent, per mille or per ten thousand sign that README.md lists, nor the `–.`, `–` or `.` that a number starts with.
11. A program that adds the package can be proved and released with claims of its own, and can rest them on the package's.

## Other rules

### References
- `[noise]` is refused, since with no bar it could mean a required word, an optional one or a label. So is a bar that isn't directly inside square brackets, and a backslash before anything but a mark.
- By words, a bar's layout doesn't keep two pieces of text apart, so `it[ is | was] late` is refused.
- Whitespace between two bars is layout if it is for either, so `x[a | | b]y` and `x[a | |b]y` both permit `xy`.
- An error's place counts bytes in the text as written, layout included. A backslash before layout, as in `a\ | b`, is refused.
- By characters, a token is a Unicode code point.

### Ignoring
- By characters, a word's edges and a number's marks are those of each reading. So where punctuation is ignored, `a.(b)` permits `a` and `a.b` but not `ab`, and `.[5|a]` permits `.5` and `a` but not `5`.
- Of the escaped marks, the brackets and the backslash are punctuation, and the bar isn't.

### Grades
- Where alignments tie on errors, length and matches, the one that's shown is fixed for given inputs. If none of a choice's single words is matched, the first is the one that was missed, whatever the nesting, spacing or spelling. So `gray!` against `[red | gray]` is blamed on `red`.
- Overlap breaks no tie between readings, so the order of alternatives can change it. `a b c d e` shares two pairs with `[a b c x y | a x c y e]`, and none if those are swapped.
- Likeness counts code points, and counts a token's two ends separately, so `aa` and `aaa` have a likeness of 4.
- Fragments are compared with the chosen reading, and never cross from one item to the next.
- Precision or recall with no fragments to divide by is none, and `n/a` in a report.
- Mistakes that are equally common are listed in the order of their tokens' bytes.
- An empty collection is graded with no errors, and has no winner.

### Comparisons and groups
- Confidence is a whole percentage from 1 to 99, and there are at least 200 draws.
- In a single resample too, a summed length of 0 divides as 1.
- A lead on too few items is `too_few_items`, whatever the totals of errors. If only the totals or their chance stop a win, it's `too_close`, and the report begins as in `No winner: A made 108 errors and B made 100, which doesn't confirm A's lower rate.` The system with the lower rate comes first.
- Any text is a group's name, even an empty one. The wrong number of names fails as in `got 4 group names for 5 references`, but a wrong number of outputs, from either system, is reported first.
- `difference()` is a float, so two groups that tie as exact fractions, and are listed by name, can differ in its last digits.
- Groups are drawn and swapped in the order of their first items. So renaming them changes no interval, chance or verdict, and with a group for each item those are exactly as without groups.

### Reports
- Reports show fragments of 1 to 4 tokens, and by default ten mistakes of each kind. Percentages have two places, or more if they would otherwise look like 0. Numbers have no commas, and one is "1 error" or "1 group".
- With groups, a comparison's report says `made fewer errors on 5 groups`, `which over 8 groups doesn't confirm` and `Resampled 10000 times over 8 groups`. The last two count every group, whether or not its errors differ.
- The table of groups stands between the figures and the mistakes, however few mistakes are listed. An empty collection has no table, and is resampled `over 0 groups`.
- A character that can't be seen is written as its code, such as `\u{200f}`, in tokens and in the names of systems and groups. A token or a group's name is quoted, and a quote or a backslash in it gets a backslash before it.
- Only a confusion's own row writes equivalent tokens in codes. The same token as an omission or an extra, and look-alikes that aren't canonically equivalent, such as a Latin and a Cyrillic `a`, are written as they are.
