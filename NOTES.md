# Notes

## Open questions about the spec
None.

## Rules that must always hold
1. An output that matches any permitted reading has no errors, and `[grey | gray]` permits just what `[grey|gray]` does, wherever it stands.
2. An output is graded whole, against a reading that the reference permits, and no other reading or alignment would give it fewer errors.
3. Matches, substitutions and omissions add up exactly to the chosen reading's length.
4. A collection's rates come from summed counts, never from averaged rates.
5. No fragment is counted as shared more often than it occurs on either side.
6. A winner is named only when the resampled interval excludes a tie and the gap in errors is unlikely to be luck.
7. A system that made as many errors in all as the other, or more, is never the winner. Nor is the one with the higher error rate, or one that made fewer errors on just one item or none.
8. The same inputs and seed give the same report.
9. Where groups are named, every item is in exactly one. The groups' counts add up exactly to the collection's, and naming groups changes none of the collection's counts, rates or mistakes.
10. With groups, a system that's ahead on too few of them never wins, however many items they hold.
11. With groups, a winner is named only when resampling whole groups excludes a tie, and swapping whole groups shows that the gap in errors is unlikely to be luck.
12. Two outputs that differ only in what's ignored get the same results.
13. The same references are refused, with the same reason and place, whatever is ignored.
14. Nothing is ignored unless the caller asks. Programs written before they could ask still build, and run as fast.
15. Ignoring punctuation never drops a percent, per mille or per ten thousand sign that README.md lists, nor the `–.`, `–` or `.` that a number starts with.
16. A program that adds the package can be proved and released with claims of its own, and can rest them on the package's.
17. Pairing tokens by likeness changes no chosen reading, match, count, rate, overlap or verdict.

## Other rules
- `[noise]` is refused, since with no bar it could mean a required word, an optional one or a label. So is a bar that isn't directly inside square brackets, and a backslash before anything but a mark.
- By words, two pieces of text can't meet at a bracket with no space between them, so `colo(u)r` and `[grey | gray].` are refused. A bar's layout is no such space, so `it[ is | was] late` is refused too.
- An error's place counts bytes in the text as written, layout included. A backslash before layout, as in `a\ | b`, is refused.
- By characters, a bracket may split a word, as in `gr[e | a]y`. A character is a Unicode code point.
- By characters, a word's edges are those of each reading, so where punctuation is ignored, `a.(b)` permits `a` and `a.b`, but not `ab`.
- By characters, a number's marks are those of each reading too, so `.[5|a]` permits `.5` and `a`, but not `5`.
- Only the marks that README.md lists are spared from being punctuation, so other dashes and the full-width `＃` aren't. A point or an en dash before another script's digit is ignored. Of the escaped marks, the brackets and the backslash are punctuation, and the bar isn't.
- Whitespace between two bars is layout if it is for either, so `x[a | | b]y` and `x[a | |b]y` both permit `xy`.
- The most favorable reading is the one with the fewest errors, even if another would give a lower rate. For `[a | b c d e f]`, the output `b c` is graded against `a`, with 2 errors (200%), and not against the other reading, with 3 (60%).
- Saying optional words lengthens the reading, and so lowers the rate.
- A summed length of 0 divides as 1, in a collection or in one resample of it. So against silence, a silent output scores 0 and three extras score 300%.
- Where alignments tie on errors, length and matches, the counts are the same. Which one is shown is fixed for given inputs, and can affect the confusions and the overlap. If none of a choice's single words is matched, as in `[grey | gray]`, the first is the one that was missed, whatever the nesting and spacing.
- Likeness counts the code points of the tokens that are left after ignoring. The two ends are counted separately, so `aa` and `aaa` have a likeness of 4. It never chooses among readings, so `gray!` against `[red | gray]` is still blamed on `red`.
- Overlap breaks no tie between readings, so the order of alternatives can change it. `a b c d e` shares two pairs with `[a b c x y | a x c y e]`, and none if those are swapped.
- Fragments are compared with the chosen reading, and never cross from one item to the next.
- Precision or recall with no fragments to divide by is none, and `n/a` in a report.
- Mistakes that are equally common are listed in the order of their tokens' bytes.
- An empty collection is graded with no errors, and has no winner.
- Confidence is a whole percentage from 1 to 99, and there are at least 200 draws.
- A winner has to be ahead on enough items, by making fewer errors on each. That's 2 at a confidence of 50% or less, 6 at 95% and 8 at 99%.
- A lead on too few items is `too_few_items`, whatever the totals of errors. If only the totals or their chance stop a win, it's `too_close`, and the report begins as in `No winner: A made 108 errors and B made 100, which doesn't confirm A's lower rate.` The system with the lower rate comes first. The totals have no commas, and one is "1 error".
- Any text is a group's name, even an empty one, and names are compared exactly. The wrong number of names fails as in `got 4 group names for 5 references`, but a wrong number of outputs, from either system, is reported first.
- `difference()` is a float, so two groups that tie as exact fractions, and are listed by name, can differ in its last digits.
- Groups are drawn and swapped in the order of their first items. So renaming them changes no interval, chance or verdict, and with a group for each item those are exactly as without groups.
- With groups, a comparison's report says `made fewer errors on 5 groups`, `which over 8 groups doesn't confirm` and `Resampled 10000 times over 8 groups`. The last two count every group, whether or not its errors differ. The numbers have no commas, and one is "1 group".
- The table of groups stands between the figures and the mistakes, and has every group, however few mistakes are listed. An empty collection has no table, and is resampled `over 0 groups`.
- Reports show fragments of 1 to 4 tokens, and by default ten mistakes of each kind. Percentages have two places, or more if they would otherwise look like 0.
- Only a confusion's own row writes equivalent tokens in codes. The same token as an omission or an extra, and look-alikes that aren't canonically equivalent, such as a Latin and a Cyrillic `a`, are written as they are.
- In a report, a character that can't be seen is written as its code, such as `\u{200f}`, in tokens and in the names of systems and groups. A token or a group's name is quoted, and a quote or a backslash in it gets a backslash before it.
