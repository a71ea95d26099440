// One system's results for each group of items, such as a speaker's sentences.

part of scoring

// There has to be one group name for each reference.
pub data GroupMismatch { references: Size, names: Size }

pub GroupMismatch is Shown {
  fn text(self) -> Text {
    "got {@names.with_noun("group name", "group names")} for "
      + @references.with_noun("reference", "references")
  }
}

// The items that have one name. `positions` are in order, and `grade` is of those items alone.
pub type GradedGroup {
  pub readonly name: Text,
  pub readonly positions: List<Int>,
  pub readonly grade: Grade,
}

// `overall` is the collection's grade, just as without groups. `groups` has the highest error rate
// first, and ties in the order of their names.
pub type GroupedGrade { pub readonly overall: Grade, pub readonly groups: List<GradedGroup> }
  // Every item is in exactly one group, and the groups' counts add up to the collection's.
  claim every at in 0..@overall.alignments.size {
    @groups.count(group => group.positions.has(at)) == 1
  }

  claim @overall.counts.is_sum_of(@groups.map(group => group.grade.counts))

// Grades a collection, and each of its groups. `names` has the name of each item's group.
pub fn grade_by_group(references: [Reference], outputs: [List<Text>], names: [Text]) -> GroupedGrade
    fails SizeMismatch | GroupMismatch {
  claim if outputs.size != references.size {
    fails SizeMismatch
  } else if names.size != references.size {
    fails GroupMismatch
  } else {
    succeeds
  }

  // Naming groups changes nothing of the collection's grade.
  claim if succeeds { result.overall == grade(references, outputs) }

  // Each name has one group, which has just the items of that name.
  claim if succeeds {
    every name in names { result.groups.count(group => group.name == name) == 1 }
  }

  claim if succeeds {
    every group in result.groups {
      are_all_named(group.positions, group.name, names)
        and group.grade.is_part_of(result.overall, group.positions)
    }
  }

  overall = grade(references, outputs)
  by_name = positions_by_name(names, references.size)
  groups = by_name.map((name, positions) => {
    GradedGroup { name, positions, grade: overall.only(positions) }
  })

  proof each_item_has_one_group(by_name, names)
  proof parts_add_up(overall, groups.map(group => group.grade), by_name, names)
  GroupedGrade {
    overall,
    groups: groups.sorted_by(group => (-group.grade.error_rate(), group.name[..])),
  }
}

fn positions_by_name(names: [Text], references: Size) -> Map<Text, List<Int>> fails GroupMismatch {
  claim fails == (names.size != references)
  claim if succeeds { are_grouped(result, names) }

  if names.size != references { fail GroupMismatch { references, names: names.size } }
  all = List<Int>.filled_by(names.size, at => at)
  prove all == range_list(0, names.size)
  all.group_by(at => names[at])
}

// The grade that these items would get alone, without aligning them again.
fn Grade.only(self, positions: [Int]) -> Grade {
  claim result.is_part_of(self, positions)

  alignments = positions.map(at => @alignments[at])
  var counts = Counts {}
  for at, alignment in alignments {
    invariant are_summed_counts(counts, alignments[..at])

    counts = counts.plus(alignment.counts())
  }

  Grade { alignments, counts }
}

// The claims on groups are written in terms of these definitions.

// The positions are those of all the items that have the name, in order, and there is one at least.
spec fn are_all_named(positions: [Int], name: Text, names: [Text]) -> Bool {
  positions.size > 0 and positions == range_list(0, names.size).filter(at => names[at] == name)
}

spec fn are_grouped(groups: Map<Text, List<Int>>, names: [Text]) -> Bool {
  (every name in names { groups.has(name) })
    and every name, positions in groups { are_all_named(positions, name, names) }
}

// It has the whole's alignments at those positions, and no others.
spec fn Grade.is_part_of(self, whole: Grade, positions: [Int]) -> Bool {
  @alignments.size == positions.size and every i, at in positions {
    0 <= at < whole.alignments.size and @alignments[i] == whole.alignments[at]
  }
}
