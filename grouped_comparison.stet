// Whether one system reliably beats another, where the items come in groups. A group's items tend
// to go the same way, so whole groups take their place in all that the verdict rests on.

part of scoring

// The items that have one name. `positions` are in order, and the grades are of those items alone.
pub type ComparedGroup {
  pub readonly name: Text,
  pub readonly positions: List<Int>,
  pub readonly first: Grade,
  pub readonly second: Grade,
}

// The first system's error rate minus the second's, on this group.
pub fn ComparedGroup.difference(self) -> F64 { BothCounts.of(@first, @second).difference() }

// Differences are compared as fractions, since as floats 0.3 - 0.2 is less than 0.1 - 0.
fn ComparedGroup.is_listed_before(self, other: ComparedGroup) -> Bool {
  (gap, whole) = @exact_difference()
  (other_gap, other_whole) = other.exact_difference()
  (gap * other_whole, @name[..]) < (other_gap * whole, other.name[..])
}

// The difference's numerator, and its denominator, which is positive.
fn ComparedGroup.exact_difference(self) -> (i128, i128) {
  (first, second) = (@first.counts, @second.counts)
  (first_length, second_length) = (i128(divisor(first.length())), i128(divisor(second.length())))
  (first.errors() * second_length - second.errors() * first_length, first_length * second_length)
}

pub type GroupedComparison {
  // The collection's grades, just as without groups.
  pub readonly first: Grade,
  pub readonly second: Grade,

  // The lowest difference comes first, and ties are in the order of their names.
  pub readonly groups: List<ComparedGroup>,

  // The interval comes from drawing whole groups.
  pub readonly resampling: Resampling,
  pub readonly interval: Interval,

  // The numbers of items on which each system made fewer errors than the other, and their sum.
  pub readonly first_ahead: Size,
  pub readonly second_ahead: Size,
  pub readonly differing_items: Size,

  // The numbers of groups on which each system made fewer errors in all than the other.
  pub readonly first_groups_ahead: Size,
  pub readonly second_groups_ahead: Size,

  // The chance that swapping whole groups would put the totals of errors so far apart.
  pub readonly luck: Luck,
}
  // Every item is in exactly one group, and the groups' counts add up to the collection's.
  claim every at in 0..@first.alignments.size {
    @groups.count(group => group.positions.has(at)) == 1
  }

  claim @first.counts.is_sum_of(@groups.map(group => group.first.counts))
  claim @second.counts.is_sum_of(@groups.map(group => group.second.counts))

  // The counts of items still count items.
  claim @first_ahead == items_ahead(@first, @second)
  claim @second_ahead == items_ahead(@second, @first)
  claim @differing_items == @first_ahead + @second_ahead

  // All that a verdict rests on comes from whole groups.
  claim @first_groups_ahead
    == @groups.count(group => errors_of(group.first.counts) < errors_of(group.second.counts))
  claim @second_groups_ahead
    == @groups.count(group => errors_of(group.second.counts) < errors_of(group.first.counts))
  claim any drawn: List<BothCounts> { are_drawn(drawn, @groups, @resampling, @interval, @luck) }

// The interval comes from drawing these counts, and the chance from swapping them. They're the
// groups' totals, each once, in some order.
spec fn are_drawn(
  counts: [BothCounts],
  groups: [ComparedGroup],
  resampling: Resampling,
  interval: Interval,
  luck: Luck,
) -> Bool {
  is_permutation(counts, groups.map(group => BothCounts {
    first: group.first.counts,
    second: group.second.counts,
  }))
    and interval.is_bootstrap_of(counts, resampling)
    and luck.is_of(gaps_of(counts), resampling)
}

// Grades two systems' outputs, and resamples whole groups to see how far their rates could differ.
// `names` has the name of each item's group.
pub fn compare_by_group(
  references: [Reference],
  first_outputs: [List<Text>],
  second_outputs: [List<Text>],
  names: [Text],
  resampling: Resampling = Resampling {},
) -> GroupedComparison fails SizeMismatch | GroupMismatch {
  claim if first_outputs.size != references.size or second_outputs.size != references.size {
    fails SizeMismatch
  } else if names.size != references.size {
    fails GroupMismatch
  } else {
    succeeds and result.resampling == resampling
  }

  // Naming groups changes nothing of the collection's grades.
  claim if succeeds {
    result.first == grade(references, first_outputs)
      and result.second == grade(references, second_outputs)
  }

  // Each name has one group, which has just the items of that name.
  claim if succeeds {
    every name in names { result.groups.count(group => group.name == name) == 1 }
  }

  claim if succeeds {
    every group in result.groups {
      are_all_named(group.positions, group.name, names)
        and group.first.is_part_of(result.first, group.positions)
        and group.second.is_part_of(result.second, group.positions)
    }
  }

  first = grade(references, first_outputs)
  second = grade(references, second_outputs)
  by_name = positions_by_name(names, references.size)
  groups = by_name.map((name, positions) => {
    ComparedGroup { name, positions, first: first.only(positions), second: second.only(positions) }
  })

  proof each_item_has_one_group(by_name, names)
  prove every at in 0..names.size { groups.count(group => group.positions.has(at)) == 1 }
  prove every name in names { groups.count(group => group.name == name) == 1 }
  proof parts_add_up(first, groups.map(group => group.first), by_name, names)
  proof parts_add_up(second, groups.map(group => group.second), by_name, names)

  // These are taken before the groups are sorted, or renaming one could change the draws.
  counts = groups.map(group => BothCounts.of(group.first, group.second))
  (interval, luck) = (resampled_interval(counts, resampling), luck_of(counts, resampling))
  spec unsorted = groups
  var listed = groups
  listed.sort_with((a, b) => a.is_listed_before(b))
  proof order_changes_no_total(listed, unsorted, first, second)
  prove every at in 0..names.size { listed.count(group => group.positions.has(at)) == 1 }
  prove are_drawn(counts, listed, resampling, interval, luck)

  (first_ahead, second_ahead) = count_ahead(item_counts(first, second))
  (first_groups_ahead, second_groups_ahead) = count_ahead(counts)
  GroupedComparison {
    first,
    second,
    groups: listed,
    resampling,
    interval,
    first_ahead,
    second_ahead,
    differing_items: first_ahead + second_ahead,
    first_groups_ahead,
    second_groups_ahead,
    luck,
  }
}

// The first system's error rate minus the second's, on the collection itself.
pub fn GroupedComparison.difference(self) -> F64 { BothCounts.of(@first, @second).difference() }

// As `Comparison.verdict`, with groups in place of items. A lead on too few is `too_few_items`.
pub fn GroupedComparison.verdict(self) -> Verdict {
  claim result.follows_from(
    @first, @second, @first_groups_ahead, @second_groups_ahead, @interval, @luck,
    @resampling.confidence,
  )

  // One speaker never decides, and nor do five at 95%, however much they said.
  claim if result is :first_wins | :second_wins {
    @groups.size >= if @resampling.confidence >= 95 { 6 } else { 2 }
  }

  // Nor does a system win if swapping whole groups would often give as wide a gap in errors. With
  // more groups that differ, that's only estimated.
  claim if result is :first_wins | :second_wins {
    every drawn: List<BothCounts> {
      if are_drawn(drawn, @groups, @resampling, @interval, @luck) and gaps_of(drawn).size <= 16 {
        are_beyond_luck(gaps_of(drawn), @resampling.confidence)
      }
    }
  }

  @evidence().verdict()
}

fn GroupedComparison.evidence(self) -> Evidence {
  Evidence {
    first: @first,
    second: @second,
    groups: @groups,
    resampling: @resampling,
    interval: @interval,
    first_ahead: @first_groups_ahead,
    second_ahead: @second_groups_ahead,
    luck: @luck,
  }
}
