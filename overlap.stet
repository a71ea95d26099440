// The fragments that outputs share with their chosen readings. A fragment is a run of consecutive
// tokens, also known as an n-gram.

part of scoring

pub type FragmentSize = Int where it >= 1

// Counts of the fragments of one size. A fragment that's repeated is shared as many times as it
// occurs on the side that has fewer, so an output gains nothing by saying it again.
pub data Overlap { shared: Size = 0, in_readings: Size = 0, in_outputs: Size = 0 }

// The share of the outputs' fragments that the readings have, or none if the outputs have none.
pub fn Overlap.precision(self) -> F64? { share(@shared, @in_outputs) }

// The share of the readings' fragments that the outputs have, or none if the readings have none.
pub fn Overlap.recall(self) -> F64? { share(@shared, @in_readings) }

// The harmonic mean of precision and recall, or none if neither side has a fragment.
pub fn Overlap.f_score(self) -> F64? { share(2 * @shared, @in_readings + @in_outputs) }

fn share(portion: Int, whole: Int) -> F64? {
  if whole == 0 { none } else { F64(portion) / F64(whole) }
}

// Compares the output with the chosen reading. A fragment is shared wherever in them it stands.
pub fn Alignment.overlap(self, size: FragmentSize) -> Overlap {
  expected = fragments(@reading(), size)
  produced = fragments(@output(), size)
  Overlap {
    shared: count_shared(expected, produced),
    in_readings: expected.size,
    in_outputs: produced.size,
  }
}

// Sums the items' counts. No fragment spans two items, or is shared between two.
pub fn Grade.overlap(self, size: FragmentSize) -> Overlap {
  items = @alignments.map(alignment => alignment.overlap(size))
  Overlap {
    shared: items.sum(item => item.shared),
    in_readings: items.sum(item => item.in_readings),
    in_outputs: items.sum(item => item.in_outputs),
  }
}

type Fragment = List<Text>

fn fragments(tokens: [Text], size: FragmentSize) -> List<Fragment> {
  if size > tokens.size { return [] }
  List.filled_by(tokens.size - size + 1, at => copy tokens[at..at + size])
}

// Pairs off each fragment of the output with an equal one of the reading that's still unused.
fn count_shared(expected: [Fragment], produced: [Fragment]) -> Size {
  var unused = Map<Fragment, Int>(), shared: Size = 0
  for fragment in expected { unused.increment(fragment) }
  for fragment in produced {
    if edit unused.get(fragment) is some(left) and left > 0 {
      left -= 1
      shared += 1
    }
  }

  shared
}
