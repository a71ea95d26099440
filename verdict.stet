// The rule that names a winner, with groups or without.

part of scoring

pub type Verdict =
  | first_wins
  | second_wins
  | too_close      // The interval doesn't confirm a lead, or the totals of errors don't.
  | too_few_items  // The interval does, but the lead rests on so few items that it could be luck.

// All that a verdict rests on, and that a report shows. Where there are groups, it's those that a
// system is ahead on, and otherwise items.
type Evidence {
  first: read Grade,
  second: read Grade,
  groups: [ComparedGroup]?,
  resampling: Resampling,
  interval: Interval,
  first_ahead: Size,
  second_ahead: Size,
  luck: Luck,
}

fn Evidence.verdict(self) -> Verdict {
  lead = @lead() else return :too_close
  if lead.ahead < items_needed(@resampling.confidence) { return :too_few_items }
  if lead.errors >= lead.other_errors { return :too_close }
  if not @luck.is_unlikely(@resampling.confidence) { return :too_close }
  if lead.is_first { :first_wins } else { :second_wins }
}

// Which system leads, how many items or groups it's ahead on, and both totals of errors.
type Lead { is_first: Bool, ahead: Size, errors: Int, other_errors: Int }

// A system leads if it has the lower rate, and the whole interval is on its side of a tie.
fn Evidence.lead(self) -> Lead? {
  (first, second) = (@first.counts, @second.counts)
  if @interval.high < 0.0 and first.error_rate() < second.error_rate() {
    Lead {
      is_first: true,
      ahead: @first_ahead,
      errors: first.errors(),
      other_errors: second.errors(),
    }
  } else if @interval.low > 0.0 and second.error_rate() < first.error_rate() {
    Lead {
      is_first: false,
      ahead: @second_ahead,
      errors: second.errors(),
      other_errors: first.errors(),
    }
  } else {
    none
  }
}

// The least number of items or groups that a winner has to be ahead on, to rule out luck.
table items_needed(confidence: Percent) -> Int {
  1..=50  => 2
  51..=75 => 3
  76..=87 => 4
  88..=93 => 5
  94..=96 => 6
  97..=98 => 7
  else    => 8
}

// The claims on both kinds of comparison are written in terms of these definitions.

// A system wins exactly when it leads, it's ahead on enough items or groups, and it made fewer
// errors in all, by a gap that's unlikely to be luck. A lead on too few is `too_few_items`, and
// anything else is `too_close`.
spec fn Verdict.follows_from(
  self,
  first: Grade,
  second: Grade,
  first_ahead: Int,
  second_ahead: Int,
  interval: Interval,
  luck: Luck,
  confidence: Int,
) -> Bool {
  first_leads = interval.high < 0.0 and first.error_rate() < second.error_rate()
  second_leads = interval.low > 0.0 and second.error_rate() < first.error_rate()
  first_has_enough = rules_out_luck(first_ahead, confidence)
  second_has_enough = rules_out_luck(second_ahead, confidence)
  (first_errors, second_errors) = (errors_of(first.counts), errors_of(second.counts))
  is_unlikely = 100 * luck.as_far <= luck.outcomes * (100 - confidence)

  first_wins = first_leads and first_has_enough and first_errors < second_errors and is_unlikely
  second_wins = second_leads and second_has_enough and second_errors < first_errors and is_unlikely
  has_too_few = (first_leads and not first_has_enough) or (second_leads and not second_has_enough)

  (self is :first_wins) == first_wins
    and (self is :second_wins) == second_wins
    and (self is :too_few_items) == has_too_few
}

// Resampling can't show variation that the collection lacks, so with one item every lead looks
// certain. Between equally good systems, n differing items all favor the same one with a chance of
// 2 / 2^n, which has to be within the risk that the confidence allows.
pub spec fn rules_out_luck(items: Int, confidence: Int) -> Bool {
  items >= 0 and 2 * 100 <= (1 << items) * (100 - confidence)
}
