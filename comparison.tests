import random
import ./tests/helpers { TwoSystems, wordy_against_terse }
import ./tests/model { Phrase, Word, best_tally, expand, spell, write }

type Errors = Int where 0 <= it <= 3

const quick = Resampling { draws: 200 }

// Compares systems that get this many of each item's three words wrong.
fn compared(errors: [(Errors, Errors)], resampling: Resampling = Resampling {}) -> Comparison {
  outputs = ["a b c", "x b c", "x y c", "x y z"].map(text => words(text))
  references = List.filled(errors.size, Reference.words("a b c"))
  first = errors.map(item => outputs[item.0])
  compare(references, first, errors.map(item => outputs[item.1]), resampling)
}

fn items(count: Size, first: Errors, second: Errors) -> List<(Errors, Errors)> {
  List.filled(count, (first, second))
}

test "a steady lead wins" {
  result = compared(items(15, 0, 1) + items(3, 1, 0) + items(12, 2, 2))
  expect result.first.counts.errors() == 27 and result.second.counts.errors() == 39
  expect result.differing_items == 18
  expect result.interval.low < result.difference() < result.interval.high < 0.0
  expect result.verdict() == :first_wins
}

test "a narrow lead doesn't win" {
  result = compared(items(11, 0, 1) + items(9, 1, 0))
  expect result.difference() < 0.0 and result.verdict() == :too_close
}

test "an interval that ends at a tie doesn't exclude it" {
  result = compared(items(8, 0, 1) + items(8, 1, 1))
  expect result.verdict() == :first_wins
  expect Comparison { ..result, interval: Interval { low: -0.3, high: 0.0 } }.verdict()
    == :too_close
}

test "a system doesn't beat itself, and nobody wins an empty collection" {
  result = compared(items(each(0, 30), 1, 1))
  expect result.interval == Interval { low: 0.0, high: 0.0 } and result.verdict() == :too_close
}

test "a lead on fewer than six items isn't enough at 95%" {
  expect compared(items(each(1..=5), 3, 0)).verdict() == :too_few_items
  expect compared(items(5, 3, 0) + items(50, 1, 1)).verdict() == :too_few_items
  expect compared(items(6, 3, 0)).verdict() == :second_wins
}

test "a higher confidence needs more items" {
  (confidence, needed) = each((1, 2), (50, 2), (51, 3), (80, 4), (90, 5), (97, 7), (99, 8))
  resampling = Resampling { ..quick, confidence }
  expect compared(items(needed - 1, 0, 3), resampling).verdict() == :too_few_items
  expect compared(items(needed, 0, 3), resampling).verdict() == :first_wins
}

test "saying the optional words isn't enough to win" {
  references = List.filled(20, Reference.words("(well) a b"))
  result = compare(references, List.filled(20, words("well a x")), List.filled(20, words("a x")))
  expect result.interval.high < 0.0 and result.verdict() == :too_few_items
}

test "making more errors doesn't earn a win that the optional words couldn't" {
  references = List.filled(100, Reference.words("(well) a b"))
  wordy = List.filled(94, words("well a x")) + List.filled(6, words("well y x"))
  terse = List.filled(100, words("a x"))
  expect compare(references, wordy, terse).verdict() == :too_few_items
  expect compare(references, terse, wordy).verdict() == :too_few_items
}

test "a lower rate doesn't win with more errors, as many, or a lucky few less" {
  (with_none, with_two, errors) = each((6, 14, 108), (10, 10, 100), (11, 9, 98))
  TwoSystems { references, wordy, terse } = wordy_against_terse(with_none, 80, with_two)
  result = compare(references, wordy, terse)
  expect result.first.counts.errors() == errors and result.second.counts.errors() == 100
  expect result.first.error_rate() == F64(errors) / 700.0 and result.second.error_rate() == 0.25
  expect result.interval.high < 0.0 and result.verdict() == :too_close
}

test "a lower rate doesn't win with reliably more errors" {
  TwoSystems { references, wordy, terse } = wordy_against_terse(6, 64, 30)
  result = compare(references, wordy, terse)
  expect result.interval.high < 0.0 and result.verdict() == :too_close
}

test "a lead of seven items to one is luck 7.03% of the time" {
  errors = items(7, 0, 1) + items(1, 1, 0)
  expect compared(errors, Resampling { confidence: each(95, 93) }).verdict() == :too_close
  expect compared(errors, Resampling { confidence: 92 }).verdict() == :first_wins
}

test "a clean sweep wins with any seed, even where its chance equals the risk" (seed: Int) {
  expect compared(items(6, 0, 1), Resampling { ..quick, seed }).verdict() == :first_wins
  expect compared(items(5, 0, 1), Resampling { ..quick, seed }).verdict() == :too_few_items
  expect compared(items(2, 0, 1), Resampling { ..quick, confidence: 50, seed }).verdict()
    == :first_wins
}

test "a system that's ahead on a single item doesn't win" {
  expect compared([(0, 3), (1, 0)], Resampling { confidence: 40 }).verdict() == :too_few_items
}

test "the items that are needed make a clean sweep unlikely enough" {
  for confidence in 1..=99 {
    outcomes = Int(2).pow(items_needed(confidence))
    expect 200 <= outcomes * (100 - confidence) < 400
  }
}

test "both systems need an output for each reference" {
  (references, outputs) = ([Reference.words("a")], [words("a")])
  expect compare(references, [], outputs) fails SizeMismatch { references: 1, outputs: 0 }
  expect compare(references, outputs, []) fails SizeMismatch { references: 1, outputs: 0 }
}

test "each of the caller's settings is used" {
  errors = items(70, 0, 3) + items(90, 2, 0) + items(40, 1, 2)
  other = each(
    Resampling { ..quick, confidence: 80 },
    Resampling { ..quick, draws: 1000 },
    Resampling { ..quick, seed: 1 },
  )

  expect compared(errors, other).resampling == other
  expect compared(errors, other).interval != compared(errors, quick).interval
}

type Collection = List<(Phrase, List<Word>, List<Word>)> where it.size <= 12

test "a comparison is the model's, at any settings" (
  collection: Collection,
  confidence: Percent,
  more_draws: u8,
  seed: Int,
) {
  draws = 200 + Int(more_draws)
  result = compare(
    collection.map(item => Reference.words(write(item.0))),
    collection.map(item => spell(item.1)),
    collection.map(item => spell(item.2)),
    Resampling { confidence, draws, seed },
  )

  first = collection.map(item => best_tally(expand(item.0), spell(item.1)))
  second = collection.map(item => best_tally(expand(item.0), spell(item.2)))
  (low, high) = model.bootstrap(first, second, confidence, draws, seed)
  expect result.interval == Interval { low, high }
  expect result.difference() == model.rate_of_all(first) - model.rate_of_all(second)

  gaps = List.filled_by(first.size, at => {
    model.errors_in_all([first[at]]) - model.errors_in_all([second[at]])
  })

  expect result.first_ahead == gaps.count(gap => gap < 0)
  expect result.second_ahead == gaps.count(gap => gap > 0)
  expect result.differing_items == gaps.count(gap => gap != 0)
}

// One system's transcript of "(um) (you know) a b c".
type Transcript { errors: Errors, is_wordy: Bool }

fn Transcript.output(self) -> List<Text> {
  words("um you know ".repeat(Int(@is_wordy)) + ["a b c", "a b z", "a y z", "x y z"][@errors])
}

fn compared_transcripts(
  transcripts: [(Transcript, Transcript)],
  resampling: Resampling,
) -> Comparison {
  compare(
    List.filled(transcripts.size, Reference.words("(um) (you know) a b c")),
    transcripts.map(item => item.0.output()),
    transcripts.map(item => item.1.output()),
    resampling,
  )
}

// Items come in runs, so that one system often leads. There are at most 16.
type RunLength = Int where 0 <= it <= 4

test "on a small collection, the verdict is the model's, at any settings" (
  runs: [(Transcript, Transcript, RunLength); 4],
  confidence: Percent,
  seed: Int,
) {
  transcripts = runs.flat_map(run => List.filled(run.2, (run.0, run.1)))
  result = compared_transcripts(transcripts, Resampling { ..quick, confidence, seed })
  is_first = result.difference() < 0.0

  // The system with the lower rate comes first in each pair.
  errors = transcripts.map(((a, b)) => {
    if is_first { (Int(a.errors), Int(b.errors)) } else { (Int(b.errors), Int(a.errors)) }
  })

  has_lead = result.difference() != 0.0
    and if is_first { result.interval.high < 0.0 } else { result.interval.low > 0.0 }
  is_confirmed = errors.sum(item => item.0) < errors.sum(item => item.1)
    and 100.0 * model.chance_of_gap(errors) <= F64(100 - confidence)
  expect result.verdict()
    == if not has_lead {
      Verdict.too_close
    } else if errors.count(item => item.0 < item.1) < items_needed(confidence) {
      Verdict.too_few_items
    } else if not is_confirmed {
      Verdict.too_close
    } else if is_first {
      Verdict.first_wins
    } else {
      Verdict.second_wins
    }
}

test "swapping the systems mirrors the result" (errors: List<(Errors, Errors)>, seed: Int) {
  forward = compared(errors, Resampling { ..quick, seed })
  backward = compared(errors.map(item => (item.1, item.0)), Resampling { ..quick, seed })
  expect backward.interval == Interval { low: -forward.interval.high, high: -forward.interval.low }
  expect backward.luck == forward.luck
  expect backward.verdict() == match forward.verdict() {
    :first_wins => Verdict.second_wins
    :second_wins => Verdict.first_wins
    else => forward.verdict()
  }
}

test "between equally good systems, a winner is named about one time in twenty" {
  var rng = random.new(7), winners = 0
  for seed in 0..400 {
    var errors = List<(Errors, Errors)>()
    for _ in 0..50 { errors.push((rng.below(4), rng.below(4))) }
    verdict = compared(errors, Resampling { ..quick, seed }).verdict()
    if verdict is :first_wins | :second_wins { winners += 1 }
  }

  // 20 are expected, with a standard deviation of 4.4.
  expect 7 <= winners <= 33
}

test "neither optional words nor a small collection give equally good systems more winners" {
  (size, is_wordy) = each((10, false), (10, true), (40, true))
  var rng = random.new(7), winners = 0
  for seed in 0..1000 {
    var transcripts = List<(Transcript, Transcript)>()
    for _ in 0..size {
      first = Transcript { errors: rng.below(4), is_wordy }
      transcripts.push((first, Transcript { errors: rng.below(4), is_wordy: false }))
    }

    verdict = compared_transcripts(transcripts, Resampling { ..quick, seed }).verdict()
    if verdict is :first_wins | :second_wins { winners += 1 }
  }

  expect winners <= 50
}
