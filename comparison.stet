// Whether one system reliably beats another on the same collection.

part of scoring

pub type Verdict =
  | first_wins
  | second_wins
  | too_close      // The interval doesn't confirm a lead, or the totals of errors don't.
  | too_few_items  // The interval does, but the lead rests on so few items that it could be luck.

pub type Comparison {
  pub readonly first: Grade,
  pub readonly second: Grade,
  pub readonly resampling: Resampling,
  pub readonly interval: Interval,

  // The numbers of items on which each system made fewer errors than the other, and their sum.
  pub readonly first_ahead: Size,
  pub readonly second_ahead: Size,
  pub readonly differing_items: Size,

  // The chance that luck alone would put the totals of errors so far apart.
  pub readonly luck: Luck,
}
  claim @first_ahead == items_ahead(@first, @second)
  claim @second_ahead == items_ahead(@second, @first)
  claim @differing_items == @first_ahead + @second_ahead
  claim @differing_items == gaps_of(counts_by_item(@first, @second)).size
  claim @luck.is_of(gaps_of(counts_by_item(@first, @second)), @resampling)

// Grades two systems' outputs, and resamples the items to see how far their rates could differ.
// It takes the references and not two grades, so that the items are sure to be the same ones.
pub fn compare(
  references: [Reference],
  first_outputs: [List<Text>],
  second_outputs: [List<Text>],
  resampling: Resampling = Resampling {},
) -> Comparison fails SizeMismatch {
  claim fails == (first_outputs.size != references.size or second_outputs.size != references.size)
  claim if succeeds {
    result.first.is_of(references, first_outputs)
      and result.second.is_of(references, second_outputs)
  }

  // All that a verdict rests on comes from those items, and from the caller's settings.
  claim if succeeds { result.resampling == resampling }
  claim if succeeds {
    result.interval.is_bootstrap_of(counts_by_item(result.first, result.second), resampling)
  }

  claim if succeeds {
    result.differing_items == counts_by_item(result.first, result.second)
      .count(item => errors_of(item.first) != errors_of(item.second))
  }

  first = grade(references, first_outputs)
  second = grade(references, second_outputs)
  items = item_counts(first, second)
  (first_ahead, second_ahead) = count_ahead(items)
  Comparison {
    first,
    second,
    resampling,
    interval: resampled_interval(items, resampling),
    first_ahead,
    second_ahead,
    differing_items: first_ahead + second_ahead,
    luck: luck_of(items, resampling),
  }
}

fn item_counts(first: Grade, second: Grade) -> List<BothCounts> {
  require first.alignments.size == second.alignments.size
  claim result == counts_by_item(first, second)
  claim result.count(item => errors_of(item.first) < errors_of(item.second))
    == items_ahead(first, second)
  claim result.count(item => errors_of(item.second) < errors_of(item.first))
    == items_ahead(second, first)

  List.filled_by(first.alignments.size, at => {
    BothCounts { first: first.alignments[at].counts(), second: second.alignments[at].counts() }
  })
}

// The two systems' counts for each item.
spec fn counts_by_item(first: Grade, second: Grade) -> [BothCounts] {
  range_list(0, min(first.alignments.size, second.alignments.size)).map(at => {
    BothCounts { first: first.alignments[at].counts(), second: second.alignments[at].counts() }
  })
}

// The number of items on which one system made fewer errors than the other.
spec fn items_ahead(one: Grade, other: Grade) -> Int {
  range_list(0, min(one.alignments.size, other.alignments.size)).count(at => {
    errors_in(one.alignments[at].steps) < errors_in(other.alignments[at].steps)
  })
}

// The first system's error rate minus the second's, on the collection itself.
pub fn Comparison.difference(self) -> F64 { BothCounts.of(@first, @second).difference() }

// A system wins if it has the lower error rate, the whole interval is on its side of a tie, and
// it made fewer errors, both on enough items and in all, by a gap that's unlikely to be luck.
pub fn Comparison.verdict(self) -> Verdict {
  claim if result is :first_wins { @interval.high < 0.0 }
  claim if result is :second_wins { @interval.low > 0.0 }
  claim if @interval.low <= 0.0 <= @interval.high { result is :too_close }

  // The worse system never wins, and nor does one that's ahead on a single item.
  claim if result is :first_wins { @first.error_rate() < @second.error_rate() }
  claim if result is :second_wins { @second.error_rate() < @first.error_rate() }
  claim if result is :first_wins { items_ahead(@first, @second) >= 2 }
  claim if result is :second_wins { items_ahead(@second, @first) >= 2 }

  // Only the items on which the winner made fewer errors can show that its lead isn't luck.
  claim if result is :first_wins {
    rules_out_luck(items_ahead(@first, @second), @resampling.confidence)
  }

  claim if result is :second_wins {
    rules_out_luck(items_ahead(@second, @first), @resampling.confidence)
  }

  // A system that made as many errors in all as the other, or more, never wins.
  claim if result is :first_wins { errors_of(@first.counts) < errors_of(@second.counts) }
  claim if result is :second_wins { errors_of(@second.counts) < errors_of(@first.counts) }

  // Nor does one whose gap in errors could well be luck. With more items, that's only estimated.
  spec is_beyond_luck =
    are_beyond_luck(gaps_of(counts_by_item(@first, @second)), @resampling.confidence)

  claim if result is :first_wins | :second_wins and @differing_items <= 16 { is_beyond_luck }

  // A clear lead that the errors confirm isn't passed over. Eight items are enough at any
  // confidence.
  spec is_unlikely = if @differing_items <= 16 {
    is_beyond_luck
  } else {
    100 * @luck.as_far <= @luck.outcomes * (100 - @resampling.confidence)
  }

  spec is_confirmed = is_unlikely
    and if @first.error_rate() < @second.error_rate() {
      errors_of(@first.counts) < errors_of(@second.counts)
    } else {
      errors_of(@second.counts) < errors_of(@first.counts)
    }

  claim if @first_ahead >= 8
      and is_confirmed
      and @interval.high < 0.0
      and @first.error_rate() < @second.error_rate() {
    result is :first_wins
  }

  claim if @second_ahead >= 8
      and is_confirmed
      and @interval.low > 0.0
      and @second.error_rate() < @first.error_rate() {
    result is :second_wins
  }

  // Between two items and eight, the caller's confidence decides.
  spec has_lead = (@interval.high < 0.0 and @first.error_rate() < @second.error_rate())
    or (@interval.low > 0.0 and @second.error_rate() < @first.error_rate())
  spec ahead = if @first.error_rate() < @second.error_rate() { @first_ahead } else { @second_ahead }
  spec has_enough = rules_out_luck(ahead, @resampling.confidence)

  claim (result is :first_wins | :second_wins) == (has_lead and has_enough and is_confirmed)
  claim (result is :too_few_items) == (has_lead and not has_enough)

  @evidence().verdict()
}

// All that a verdict rests on, and that a report opens with. Where there are groups, it's those
// that a system is ahead on, and otherwise items.
type Evidence {
  groups: Size?,
  totals: BothCounts,
  resampling: Resampling,
  interval: Interval,
  first_ahead: Size,
  second_ahead: Size,
  luck: Luck,
}

fn Comparison.evidence(self) -> Evidence {
  Evidence {
    groups: none,
    totals: BothCounts.of(@first, @second),
    resampling: @resampling,
    interval: @interval,
    first_ahead: @first_ahead,
    second_ahead: @second_ahead,
    luck: @luck,
  }
}

fn Evidence.verdict(self) -> Verdict {
  lead = @lead() else return :too_close
  if lead.ahead < items_needed(@resampling.confidence) { return :too_few_items }
  if lead.errors >= lead.other_errors { return :too_close }
  if not @luck.is_unlikely(@resampling.confidence) { return :too_close }
  if lead.is_first { :first_wins } else { :second_wins }
}

// Which system leads, how many items or groups it's ahead on, and both totals of errors.
type Lead { is_first: Bool, ahead: Size, errors: Int, other_errors: Int }

// A system leads if it has the lower rate, and the whole interval is on its side of a tie.
fn Evidence.lead(self) -> Lead? {
  BothCounts { first, second } = @totals
  if @interval.high < 0.0 and first.error_rate() < second.error_rate() {
    Lead {
      is_first: true,
      ahead: @first_ahead,
      errors: first.errors(),
      other_errors: second.errors(),
    }
  } else if @interval.low > 0.0 and second.error_rate() < first.error_rate() {
    Lead {
      is_first: false,
      ahead: @second_ahead,
      errors: second.errors(),
      other_errors: first.errors(),
    }
  } else {
    none
  }
}

// Resampling can't show variation that the collection lacks, so with one item every lead looks
// certain. Between equally good systems, n differing items all favor the same one with a chance of
// 2 / 2^n, which has to be within the risk that the confidence allows.
pub spec fn rules_out_luck(items: Int, confidence: Int) -> Bool {
  items >= 0 and 2 * 100 <= (1 << items) * (100 - confidence)
}

// The least number of items or groups that a winner has to be ahead on, to rule out luck.
table items_needed(confidence: Percent) -> Int {
  1..=50  => 2
  51..=75 => 3
  76..=87 => 4
  88..=93 => 5
  94..=96 => 6
  97..=98 => 7
  else    => 8
}
