# Notes

## Open questions about the spec
- **Which reading is "most favorable"?** We take the one with the fewest errors, as is usual. That isn't always the lowest rate: for `[a | b c d e f]`, the output `b c` has 2 errors against `a` (200%) and 3 against the other reading (60%), and is graded against `a`.
- **What is the rate when the readings are empty?** Silence is a normal test item, so we don't refuse it. The errors are divided by 1, so a silent output scores 0 and three extras score 300%. That only applies where the *summed* length is 0, in a collection or in one resample of it.
- **Is an interval that excludes a tie always enough for a winner?** The spec says "only when". With one item, every resample is the same, so any lead would win. We also ask for enough items that tell the systems apart (six at 95% confidence), and for the winner to lead on the collection itself.

## Rules that must always hold
1. An output that matches any permitted reading has no errors.
2. My output is graded whole, against a reading that the reference permits, and no other reading or alignment would give it fewer errors.
3. Matches, substitutions and omissions add up exactly to the chosen reading's length.
4. A collection's rates come from summed counts, never from averaged rates.
5. No fragment is counted as shared more often than it occurs on either side.
6. A winner is named only when the resampled interval excludes a tie, and it's never the system with the higher error rate.
7. The same inputs and seed give the same report.
