import ./tests/helpers { graded_by_group, speakers }
import ./tests/model { Phrase, Speaker, Word, spell, write }

test "groups are listed by error rate, highest first, and then by their names' bytes" {
  result = speakers()
  expect result.overall.counts.errors() == 5 and result.overall.counts.length() == 11
  expect result.groups.map(group => group.name) == ["", "Ann", "ann", "bo"]
  expect result.groups.map(group => group.grade.counts) == [
    Counts { extras: 2 },
    Counts { matches: 2, omissions: 1 },
    Counts { matches: 2, substitutions: 1 },
    Counts { matches: 4, substitutions: 1 },
  ]
}

test "a group has its items' positions, and all that a grade gives" {
  bo = speakers().groups[3]
  expect bo.positions == [0, 2] and bo.grade.error_rate() == 0.2
  expect bo.grade.overlap(2).shared == 3
  expect bo.grade.confusions() == [Confusion { expected: "a", produced: "x", count: 1 }]
}

test "a name is kept exactly, even a character that can't be seen" {
  result = graded_by_group([("a\"b\u{200f}", "a", "a"), ("a\"b", "a", "a")])
  expect result.groups.map(group => group.name) == ["a\"b", "a\"b\u{200f}"]
}

test "each reference needs exactly one group name" {
  (references, outputs) = (List.filled(5, Reference.words("a")), List.filled(5, words("a")))
  names = each(0, 4, 6)
  expect grade_by_group(references, outputs, List.filled(names, Text("bo"))) fails GroupMismatch {
    references: 5,
    names,
  }
}

test "a wrong number of names is put in words" {
  expect "{GroupMismatch { references: 5, names: 4 }}" == "got 4 group names for 5 references"
  expect "{GroupMismatch { references: 5, names: 0 }}" == "got 0 group names for 5 references"
  expect "{GroupMismatch { references: 0, names: 1 }}" == "got 1 group name for 0 references"
}

test "a wrong number of outputs is reported before one of names" {
  (references, outputs) = (List.filled(5, Reference.words("a")), List.filled(3, words("a")))
  expect grade_by_group(references, outputs, List.filled(4, Text("bo"))) fails SizeMismatch {
    references: 5,
    outputs: 3,
  }
}

test "an empty collection has no groups" { expect graded_by_group([]).groups.is_empty() }

test "each of the model's groups is graded as if alone, and is in its place" (
  items: List<(Speaker, Phrase, List<Word>)>,
) {
  names = items.map(item => Text(item.0.written))
  references = items.map(item => Reference.words(write(item.1)))
  outputs = items.map(item => spell(item.2))
  result = grade_by_group(references, outputs, names)
  expect result.overall == grade(references, outputs)
  expect result.groups.map(group => group.positions).sorted() == model.groups_of(names)

  for group in result.groups {
    expect group.name == names[group.positions[0]]
    expect group.grade
      == grade(group.positions.map(at => references[at]), group.positions.map(at => outputs[at]))
  }

  for at in 1..result.groups.size {
    (above, below) = (result.groups[at - 1], result.groups[at])
    expect above.grade.error_rate() >= below.grade.error_rate()
    if above.grade.error_rate() == below.grade.error_rate() {
      expect above.name.bytes < below.name.bytes
    }
  }
}
