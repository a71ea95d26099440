// Whether one system reliably beats another on the same collection.

part of scoring

pub type Comparison {
  pub readonly first: Grade,
  pub readonly second: Grade,
  pub readonly resampling: Resampling,
  pub readonly interval: Interval,

  // The numbers of items on which each system made fewer errors than the other, and their sum.
  pub readonly first_ahead: Size,
  pub readonly second_ahead: Size,
  pub readonly differing_items: Size,

  // The chance that luck alone would put the totals of errors so far apart.
  pub readonly luck: Luck,
}
  claim @first_ahead == items_ahead(@first, @second)
  claim @second_ahead == items_ahead(@second, @first)
  claim @differing_items == @first_ahead + @second_ahead
  claim @differing_items == gaps_of(counts_by_item(@first, @second)).size
  claim @luck.is_of(gaps_of(counts_by_item(@first, @second)), @resampling)

// Grades two systems' outputs, and resamples the items to see how far their rates could differ.
// It takes the references and not two grades, so that the items are sure to be the same ones.
pub fn compare(
  references: [Reference],
  first_outputs: [List<Text>],
  second_outputs: [List<Text>],
  resampling: Resampling = Resampling {},
) -> Comparison fails SizeMismatch {
  claim fails == (first_outputs.size != references.size or second_outputs.size != references.size)
  claim if succeeds {
    result.first.is_of(references, first_outputs)
      and result.second.is_of(references, second_outputs)
  }

  // All that a verdict rests on comes from those items, and from the caller's settings.
  claim if succeeds { result.resampling == resampling }
  claim if succeeds {
    result.interval.is_bootstrap_of(counts_by_item(result.first, result.second), resampling)
  }

  claim if succeeds {
    result.differing_items == counts_by_item(result.first, result.second)
      .count(item => errors_of(item.first) != errors_of(item.second))
  }

  first = grade(references, first_outputs)
  second = grade(references, second_outputs)
  items = item_counts(first, second)
  (first_ahead, second_ahead) = count_ahead(items)
  Comparison {
    first,
    second,
    resampling,
    interval: resampled_interval(items, resampling),
    first_ahead,
    second_ahead,
    differing_items: first_ahead + second_ahead,
    luck: luck_of(items, resampling),
  }
}

fn item_counts(first: Grade, second: Grade) -> List<BothCounts> {
  require first.alignments.size == second.alignments.size
  claim result == counts_by_item(first, second)
  claim result.count(item => errors_of(item.first) < errors_of(item.second))
    == items_ahead(first, second)
  claim result.count(item => errors_of(item.second) < errors_of(item.first))
    == items_ahead(second, first)

  List.filled_by(first.alignments.size, at => {
    BothCounts { first: first.alignments[at].counts(), second: second.alignments[at].counts() }
  })
}

// The two systems' counts for each item.
spec fn counts_by_item(first: Grade, second: Grade) -> [BothCounts] {
  range_list(0, min(first.alignments.size, second.alignments.size)).map(at => {
    BothCounts { first: first.alignments[at].counts(), second: second.alignments[at].counts() }
  })
}

// The number of items on which one system made fewer errors than the other.
spec fn items_ahead(one: Grade, other: Grade) -> Int {
  range_list(0, min(one.alignments.size, other.alignments.size)).count(at => {
    errors_in(one.alignments[at].steps) < errors_in(other.alignments[at].steps)
  })
}

// The first system's error rate minus the second's, on the collection itself.
pub fn Comparison.difference(self) -> F64 { BothCounts.of(@first, @second).difference() }

// A system wins if it has the lower error rate, the whole interval is on its side of a tie, and
// it made fewer errors, both on enough items and in all, by a gap that's unlikely to be luck.
pub fn Comparison.verdict(self) -> Verdict {
  claim result.follows_from(
    @first, @second, @first_ahead, @second_ahead, @interval, @luck, @resampling.confidence,
  )

  // One item never decides.
  claim if result is :first_wins { items_ahead(@first, @second) >= 2 }
  claim if result is :second_wins { items_ahead(@second, @first) >= 2 }

  // Nor does a system win if swapping items would often give as wide a gap in errors. With more
  // items that differ, that's only estimated.
  claim if result is :first_wins | :second_wins and @differing_items <= 16 {
    are_beyond_luck(gaps_of(counts_by_item(@first, @second)), @resampling.confidence)
  }

  @evidence().verdict()
}

fn Comparison.evidence(self) -> Evidence {
  Evidence {
    first: @first,
    second: @second,
    groups: none,
    resampling: @resampling,
    interval: @interval,
    first_ahead: @first_ahead,
    second_ahead: @second_ahead,
    luck: @luck,
  }
}
