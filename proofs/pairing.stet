// Why pairing by likeness leaves an alignment as favorable as it was. None of this is compiled.

part of scoring

// The new steps spell the same two sides, with no more errors and no fewer matches.
spec fn can_replace(new: [Step], steps: [Step]) -> Bool {
  reading_of(new) == reading_of(steps)
    and output_of(new) == output_of(steps)
    and errors_in(new) <= errors_in(steps)
    and matches_in(new) >= matches_in(steps)
    and every step in new { is_labeled_right(step) }
}

proof fn sides_are_joined(first: [Step], second: [Step]) {
  claim reading_of(first + second) == reading_of(first) + reading_of(second)
  claim output_of(first + second) == output_of(first) + output_of(second)

  if second.size > 0 { sides_are_joined(first, second[..second.size - 1]) }
}
