// One system's results for each group of items, such as a speaker's sentences.

part of scoring

// There has to be one group name for each reference.
pub data GroupMismatch { references: Size, names: Size }

pub GroupMismatch is Shown {
  fn text(self) -> Text {
    "got {@names.with_noun("group name", "group names")} for "
      + @references.with_noun("reference", "references")
  }
}

// The items that have one name. `positions` are in order, and `grade` is of those items alone.
pub type GradedGroup {
  pub readonly name: Text,
  pub readonly positions: List<Size>,
  pub readonly grade: Grade,
}

// `overall` is the collection's grade, just as without groups. `groups` has the highest error rate
// first, and ties in the order of their names.
pub type GroupedGrade { pub readonly overall: Grade, pub readonly groups: List<GradedGroup> }

// Grades a collection, and each of its groups. `names` has the name of each item's group.
pub fn grade_by_group(references: [Reference], outputs: [List<Text>], names: [Text]) -> GroupedGrade
    fails SizeMismatch | GroupMismatch {
  overall = grade(references, outputs)
  groups = positions_by_name(names, references.size)
    .map((name, positions) => GradedGroup { name, positions, grade: overall.only(positions) })
    .sorted_by(group => (-group.grade.error_rate(), group.name[..]))

  GroupedGrade { overall, groups }
}

fn positions_by_name(names: [Text], references: Size) -> Map<Text, List<Size>> fails GroupMismatch {
  if names.size != references { fail GroupMismatch { references, names: names.size } }
  List<Size>.filled_by(names.size, at => at).group_by(at => names[at])
}

// The grade that these items would get alone, without aligning them again.
fn Grade.only(self, positions: [Size]) -> Grade {
  alignments = positions.map(at => @alignments[at])
  var counts = Counts {}
  for alignment in alignments { counts = counts.plus(alignment.counts()) }
  Grade { alignments, counts }
}
