// The fragments that outputs share with their chosen readings. A fragment is a run of consecutive
// tokens, also known as an n-gram.

part of scoring

pub type FragmentSize = Int where it >= 1

// Counts of the fragments of one size. A fragment that's repeated is shared as many times as it
// occurs on the side that has fewer, so an output gains nothing by saying it again.
pub data Overlap { shared: Size = 0, in_readings: Size = 0, in_outputs: Size = 0 }

// The share of the outputs' fragments that the readings have, or none if the outputs have none.
pub fn Overlap.precision(self) -> F64? { share(@shared, @in_outputs) }

// The share of the readings' fragments that the outputs have, or none if the readings have none.
pub fn Overlap.recall(self) -> F64? { share(@shared, @in_readings) }

// The harmonic mean of precision and recall, or none if neither side has a fragment.
pub fn Overlap.f_score(self) -> F64? { share(2 * @shared, @in_readings + @in_outputs) }

fn share(portion: Int, whole: Int) -> F64? {
  if whole == 0 { none } else { F64(portion) / F64(whole) }
}

// Compares the output with the chosen reading. A fragment is shared wherever in them it stands.
pub fn Alignment.overlap(self, size: FragmentSize) -> Overlap {
  claim result.in_readings == max(reading_of(@steps).size - size + 1, 0)
  claim result.in_outputs == max(output_of(@steps).size - size + 1, 0)
  claim result.shared <= min(result.in_readings, result.in_outputs)
  claim result.shared == shared_between(fragments(@reading(), size), fragments(@output(), size))
  claim result.shared == @shared_fragments(size)

  (reading, output) = (@reading(), @output())
  expected = fragments(reading, size)
  produced = fragments(output, size)
  Overlap {
    shared: count_shared(expected, produced),
    in_readings: expected.size,
    in_outputs: produced.size,
  }
}

// Sums the items' counts. No fragment spans two items, or is shared between two.
pub fn Grade.overlap(self, size: FragmentSize) -> Overlap {
  claim result.shared <= min(result.in_readings, result.in_outputs)
  claim result.shared == @alignments.sum(item => item.shared_fragments(size))
  claim result.in_readings
    == @alignments.sum(item => max(reading_of(item.steps).size - size + 1, 0))
  claim result.in_outputs == @alignments.sum(item => max(output_of(item.steps).size - size + 1, 0))

  items = @alignments.map(alignment => alignment.overlap(size))
  Overlap {
    shared: items.sum(item => item.shared),
    in_readings: items.sum(item => item.in_readings),
    in_outputs: items.sum(item => item.in_outputs),
  }
}

// A fragment borrows its tokens, so that a long one takes no more memory than a short one.
type Fragment = [Text]

fn fragments(tokens: [Text], size: FragmentSize) -> List<Fragment> {
  claim result.size == max(tokens.size - size + 1, 0)
  claim every at, fragment in result { fragment == tokens[at..at + size] }
  claim result == runs_of(tokens, size)

  if size > tokens.size { return [] }
  List.filled_by(tokens.size - size + 1, at => tokens[at..at + size])
}

// Pairs off each fragment of the output with an equal one of the reading that's still unused.
fn count_shared(expected: [Fragment], produced: [Fragment]) -> Size {
  claim result <= min(expected.size, produced.size)
  claim result == shared_between(expected, produced)

  var unused = Map<Fragment, Int>(), shared: Size = 0
  for at, fragment in expected {
    invariant every any_one: Fragment {
      (unused.get(any_one) else 0) == expected[..at].count_of(any_one)
    }

    invariant unused.values().sum() == at and every _, left in unused { left >= 0 }

    unused.increment(fragment)
  }

  for at, fragment in produced {
    invariant shared == shared_between(expected, produced[..at])
    invariant every any_one: Fragment {
      (unused.get(any_one) else 0)
        == max(expected.count_of(any_one) - produced[..at].count_of(any_one), 0)
    }

    invariant shared <= at and shared + unused.values().sum() == expected.size
    invariant every _, count in unused { count >= 0 }

    if edit unused.get(fragment) is some(left) and left > 0 {
      left -= 1
      shared += 1
    }
  }

  shared
}

spec fn Alignment.shared_fragments(self, size: FragmentSize) -> Int {
  shared_between(runs_of(reading_of(@steps), size), runs_of(output_of(@steps), size))
}

spec fn runs_of(tokens: [Text], size: FragmentSize) -> [Fragment] {
  range_list(0, max(tokens.size - size + 1, 0)).map(at => tokens[at..at + size])
}

// The output's nth copy of a fragment is shared if the reading has at least n.
spec fn shared_between(expected: [Fragment], produced: [Fragment]) -> Int {
  last = produced.last() else return 0
  is_shared = produced.count_of(last) <= expected.count_of(last)
  shared_between(expected, produced[..produced.size - 1]) + Int(is_shared)
}
