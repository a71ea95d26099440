// Whether one system reliably beats another, where the items come in groups. A group's items tend
// to go the same way, so whole groups take their place in all that the verdict rests on.

part of scoring

// The items that have one name. `positions` are in order, and the grades are of those items alone.
pub type ComparedGroup {
  pub readonly name: Text,
  pub readonly positions: List<Int>,
  pub readonly first: Grade,
  pub readonly second: Grade,
}

// The first system's error rate minus the second's, on this group.
pub fn ComparedGroup.difference(self) -> F64 { @pair().difference() }

fn ComparedGroup.pair(self) -> Pair { Pair { first: @first.counts, second: @second.counts } }

pub type GroupedComparison {
  // The collection's grades, just as without groups.
  pub readonly first: Grade,
  pub readonly second: Grade,

  // The lowest difference comes first, and ties are in the order of their names.
  pub readonly groups: List<ComparedGroup>,

  // The interval comes from drawing whole groups.
  pub readonly resampling: Resampling,
  pub readonly interval: Interval,

  // The numbers of items on which each system made fewer errors than the other, and their sum.
  pub readonly first_ahead: Size,
  pub readonly second_ahead: Size,
  pub readonly differing_items: Size,

  // The numbers of groups on which each system made fewer errors in all than the other.
  pub readonly first_groups_ahead: Size,
  pub readonly second_groups_ahead: Size,

  // The chance that swapping whole groups would put the totals of errors so far apart.
  pub readonly luck: Luck,
}

// Grades two systems' outputs, and resamples whole groups to see how far their rates could differ.
// `names` has the name of each item's group.
pub fn compare_by_group(
  references: [Reference],
  first_outputs: [List<Text>],
  second_outputs: [List<Text>],
  names: [Text],
  resampling: Resampling = Resampling {},
) -> GroupedComparison fails SizeMismatch | GroupMismatch {
  first = grade(references, first_outputs)
  second = grade(references, second_outputs)
  groups = positions_by_name(names, references.size).map((name, positions) => {
    ComparedGroup { name, positions, first: first.only(positions), second: second.only(positions) }
  })

  // These are taken before the groups are sorted, or renaming one could change the draws.
  pairs = groups.map(group => group.pair())
  items = item_pairs(first, second)
  GroupedComparison {
    first,
    second,
    groups: groups.sorted_by(group => (group.difference(), group.name[..])),
    resampling,
    interval: resampled_interval(pairs, resampling),
    first_ahead: items.count(item => item.first.errors() < item.second.errors()),
    second_ahead: items.count(item => item.second.errors() < item.first.errors()),
    differing_items: items.count(item => item.first.errors() != item.second.errors()),
    first_groups_ahead: pairs.count(pair => pair.first.errors() < pair.second.errors()),
    second_groups_ahead: pairs.count(pair => pair.second.errors() < pair.first.errors()),
    luck: luck_of(pairs, resampling),
  }
}

// The first system's error rate minus the second's, on the collection itself.
pub fn GroupedComparison.difference(self) -> F64 { @first.error_rate() - @second.error_rate() }

// As `Comparison.verdict`, with groups in place of items. A lead on too few is `too_few_items`.
pub fn GroupedComparison.verdict(self) -> Verdict { @evidence().verdict() }

fn GroupedComparison.evidence(self) -> Evidence {
  Evidence {
    groups: @groups.size,
    totals: Pair { first: @first.counts, second: @second.counts },
    resampling: @resampling,
    interval: @interval,
    first_ahead: @first_groups_ahead,
    second_ahead: @second_groups_ahead,
    luck: @luck,
  }
}
