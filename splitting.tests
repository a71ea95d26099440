import ./tests/notation_model { Draft, split_characters, split_words, without, write_draft }

test "whatever is ignored, outputs are split as the model splits them" (
  text: Text,
  draft: Draft,
  ignoring: Ignoring,
) {
  output = text + write_draft(draft)
  expect words(output) == split_words(output)
  expect characters(output) == split_characters(output)

  left = without(output, ignoring.case, ignoring.punctuation)
  expect words(output, ignoring) == split_words(left)
  expect characters(output, ignoring) == split_characters(left)
}
