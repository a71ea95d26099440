// Which tokens a run of errors confuses with which. Where one side has more tokens than the other,
// every way of pairing them has the same counts, so this guesses from their spelling.

part of scoring

// Pairs each run of errors anew, and leaves the matches as they are.
fn paired_by_likeness(take steps: List<Step>) -> List<Step> {
  proved require every step in steps { is_labeled_right(step) }
  claim can_replace(result, old steps)

  var paired = List<Step>(), start: Size = 0
  paired.reserve(steps.size)
  for at, step in take steps {
    invariant start <= paired.size and can_replace(paired, (old steps)[..at])
    invariant matches_in(paired[start..]) == 0

    if step is :matched(_) {
      pair_last_run(edit paired, start)
      start = paired.size + 1
    }

    paired.push(step)
  }

  pair_last_run(edit paired, start)
  paired
}

fn pair_last_run(edit steps: List<Step>, start: Size) {
  require start <= steps.size
  proved require matches_in(steps[start..]) == 0, every step in steps { is_labeled_right(step) }
  claim can_replace(steps, old steps)

  // Most runs leave no choice.
  pairs = steps[start..].count(step => step is :substituted(_, _))
  if pairs == 0 or pairs == steps.size - start { return }

  run = Alignment { steps: steps.split_off(start) }
  likest = likest_steps(run.reading(), run.output())
  proof steps_add_up(run.steps)
  proof sides_are_joined(steps, run.steps)
  proof sides_are_joined(steps, likest)
  steps.append(likest)
}

// Pairs each token of the shorter side with one of the longer, in order.
fn likest_steps(reading: [Text], output: [Text]) -> List<Step> {
  claim reading_of(result) == reading and output_of(result) == output
  claim result.size == max(reading.size, output.size)
  claim every step in result { is_labeled_right(step) }

  has_extras = reading.size < output.size
  (few, many) = if has_extras { (reading, output) } else { (output, reading) }
  is_paired = best_pairs(few, many)
  var steps = List<Step>(), done: Size = 0
  for at, token in many {
    invariant steps.size == at and done <= few.size and 0 <= at - done <= many.size - few.size
    invariant reading_of(steps) == reading[..if has_extras { done } else { at }]
    invariant output_of(steps) == output[..if has_extras { at } else { done }]

    if done < few.size and is_paired[done][at - done] {
      steps.push(if has_extras { step_for(few[done], token) } else { step_for(token, few[done]) })
      done += 1
    } else {
      steps.push(if has_extras { :extra(token) } else { :omitted(token) })
    }
  }

  steps
}

// A table with a row for each of `few`, and a column for each number of `many` that may have been
// skipped before it. A cell says whether pairing the next two tokens gives more likeness in all
// than skipping one more, so a tie goes to the later token. It's no larger than the search's table.
fn best_pairs(few: [Text], many: [Text]) -> List<List<Bool>> {
  require few.size <= many.size
  claim result.size == few.size
  claim every row in result {
    row.size == many.size - few.size + 1 and row[many.size - few.size]
  }

  spare = many.size - few.size
  var cache = LikenessCache(few, many), rows = List<List<Bool>>()

  // For each column, the most likeness that the rows below can add up to.
  var totals = List.filled(spare + 1, 0)
  for at in reverse 0..few.size {
    // In the last column there's no token left to skip.
    var row = List.filled(spare + 1, true)
    var best = totals[spare] + cache.likeness(at, at + spare)
    totals[spare] = best
    for skipped in reverse 0..spare {
      if_paired = totals[skipped] + cache.likeness(at, at + skipped)
      row[skipped] = if_paired > best
      best = max(best, if_paired)
      totals[skipped] = best
    }

    rows.push(row)
  }

  rows.reverse()
  rows
}

// An output that's stuck in a loop repeats its tokens, so each different token of `many` keeps its
// latest comparison. A row of the table then compares it just once.
type LikenessCache { few: [Text], many: [Text], ids: List<Int>, by_id: List<Compared> }

// `with_token` is a place in `few`, or none before the first comparison.
type Compared { with_token: Size? = none, likeness: Int = 0 }

fn LikenessCache.new(few: [Text], many: [Text]) -> LikenessCache {
  LikenessCache {
    few,
    many,
    ids: TokenIds(many).in_order,
    by_id: List.filled(many.size, Compared {}),
  }
}

// The likeness of the tokens at these places in `few` and in `many`. It's inline since every cell
// of the table asks for it.
inline fn LikenessCache.likeness(edit self, in_few: Size, in_many: Size) -> Int {
  id = @ids[in_many]
  edit latest = @by_id[id]
  if latest.with_token != in_few {
    latest = Compared { with_token: in_few, likeness: likeness(@few[in_few], @many[id]) }
  }

  latest.likeness
}

// The characters that two tokens share at their starts, plus those that they share at their ends.
fn likeness(a: Str, b: Str) -> Int {
  a.common_prefix(b).char_count() + a.common_suffix(b).char_count()
}
