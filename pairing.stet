// Which tokens a run of errors confuses with which. Where one side has more tokens than the other,
// every way of pairing them has the same counts, so this guesses from their spelling.

part of scoring

// Pairs each run of errors anew, and leaves the matches as they are.
fn paired_by_likeness(take steps: List<Step>) -> List<Step> {
  proved require every step in steps { is_labeled_right(step) }
  claim can_replace(result, old steps)

  var paired = List<Step>(), start: Size = 0
  paired.reserve(steps.size)
  for at, step in take steps {
    invariant start <= paired.size and can_replace(paired, (old steps)[..at])
    invariant matches_in(paired[start..]) == 0

    if step is :matched(_) {
      pair_last_run(edit paired, start)
      start = paired.size + 1
    }

    paired.push(step)
  }

  pair_last_run(edit paired, start)
  paired
}

fn pair_last_run(edit steps: List<Step>, start: Size) {
  require start <= steps.size
  proved require matches_in(steps[start..]) == 0, every step in steps { is_labeled_right(step) }
  claim can_replace(steps, old steps)

  // Most runs leave no choice.
  pairs = steps[start..].count(step => step is :substituted(_, _))
  if pairs == 0 or pairs == steps.size - start { return }

  run = Alignment { steps: steps.split_off(start) }
  likest = likest_steps(run.reading(), run.output())
  proof steps_add_up(run.steps)
  proof sides_are_joined(steps, run.steps)
  proof sides_are_joined(steps, likest)
  steps.append(likest)
}

// Pairs each token of the shorter side with one of the longer, in order.
fn likest_steps(reading: [Text], output: [Text]) -> List<Step> {
  claim reading_of(result) == reading and output_of(result) == output
  claim result.size == max(reading.size, output.size)
  claim every step in result { is_labeled_right(step) }

  has_extras = reading.size < output.size
  (few, many) = if has_extras { (reading, output) } else { (output, reading) }
  is_paired = best_pairs(few, many)
  var steps = List<Step>(), done: Size = 0
  for at, token in many {
    invariant steps.size == at and done <= few.size and 0 <= at - done <= many.size - few.size
    invariant reading_of(steps) == reading[..if has_extras { done } else { at }]
    invariant output_of(steps) == output[..if has_extras { at } else { done }]

    if done < few.size and is_paired[done][at - done] {
      steps.push(if has_extras { pair(few[done], token) } else { pair(token, few[done]) })
      done += 1
    } else {
      steps.push(if has_extras { :extra(token) } else { :omitted(token) })
    }
  }

  steps
}

// A table with a row for each of `few`, and a column for each number of `many` that may have been
// skipped before it. A cell says whether pairing the next two tokens gives more likeness in all
// than skipping one more, so a tie goes to the later token. It's no larger than the search's table.
fn best_pairs(few: [Text], many: [Text]) -> List<List<Bool>> {
  require few.size <= many.size
  claim result.size == few.size
  claim every row in result {
    row.size == many.size - few.size + 1 and row[many.size - few.size]
  }

  spare = many.size - few.size
  ids = TokenIds(many).of_output

  // An output that's stuck in a loop repeats its tokens, so a row compares each of them just once.
  var known = List.filled(many.size, (-1, 0))
  var totals = List.filled(spare + 1, 0), rows = List<List<Bool>>()
  for at, token in reverse few {
    var row = List.filled(spare + 1, false), best = -1
    for skipped in reverse 0..spare + 1 {
      id = ids[at + skipped]
      if known[id].0 != at { known[id] = (at, likeness(token, many[id])) }
      total = totals[skipped] + known[id].1
      row[skipped] = skipped == spare or total > best
      best = max(best, total)
      totals[skipped] = best
    }

    rows.push(row)
  }

  rows.reverse()
  rows
}

// The characters that two tokens share at their starts, plus those that they share at their ends.
fn likeness(a: Str, b: Str) -> Int {
  a.common_prefix(b).char_count() + a.common_suffix(b).char_count()
}
