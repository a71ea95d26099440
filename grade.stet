// One system's results on a whole collection.

part of scoring

// There has to be one output for each reference, or they'd be paired wrongly. If a system gave no
// answer for an item, pass an empty output.
pub data SizeMismatch { references: Size, outputs: Size }

pub SizeMismatch is Shown {
  fn text(self) -> Text {
    "got {@outputs.with_noun("output", "outputs")} for "
      + @references.with_noun("reference", "references")
  }
}

// `alignments` has one for each item, in order, and `counts` is the sum of their counts.
pub type Grade { pub readonly alignments: List<Alignment>, pub readonly counts: Counts }
  claim are_summed_counts(@counts, @alignments)

spec fn are_summed_counts(counts: Counts, items: [Alignment]) -> Bool {
  counts.matches == items.sum(item => item.steps.count(step => step is :matched(_)))
    and counts.substitutions
      == items.sum(item => item.steps.count(step => step is :substituted(_, _)))
    and counts.omissions == items.sum(item => item.steps.count(step => step is :omitted(_)))
    and counts.extras == items.sum(item => item.steps.count(step => step is :extra(_)))
}

// Aligns each output with the reference at the same position.
pub fn grade(references: [Reference], outputs: [List<Text>]) -> Grade fails SizeMismatch {
  claim fails == (references.size != outputs.size)
  claim if succeeds { result.is_of(references, outputs) }

  if references.size != outputs.size {
    fail SizeMismatch { references: references.size, outputs: outputs.size }
  }

  var alignments = List<Alignment>(), counts = Counts {}
  for at, reference in references {
    invariant alignments.size == at and are_summed_counts(counts, alignments)
    invariant every i, done in alignments {
      references[i].is_best_alignment(outputs[i], done.steps)
    }

    alignment = reference.align(outputs[at])
    counts = counts.plus(alignment.counts())
    alignments.push(alignment)
  }

  Grade { alignments, counts }
}

// Each item has the most favorable alignment of its own output with its own reference.
pub spec fn Grade.is_of(self, references: [Reference], outputs: [List<Text>]) -> Bool {
  @alignments.size == references.size
    and outputs.size == references.size
    and every at, item in @alignments { references[at].is_best_alignment(outputs[at], item.steps) }
}

// All of the errors over all of the chosen readings' tokens, so a long item weighs more than a
// short one.
pub fn Grade.error_rate(self) -> F64 {
  claim identical(
    result,
    F64(@counts.substitutions + @counts.omissions + @counts.extras)
      / F64(max(@counts.matches + @counts.substitutions + @counts.omissions, 1)),
  )

  @counts.error_rate()
}

// A token of the readings, what the outputs had in its place, and how often.
pub data Confusion { expected: Text, produced: Text, count: Int }
pub data TokenCount { token: Text, count: Int }

// Every substitution that was made, commonest first.
pub fn Grade.confusions(self) -> List<Confusion> {
  pairs = @commonest(step => {
    if step is :substituted(expected, produced) { (expected, produced) } else { none }
  })

  pairs.map((((expected, produced), count)) => Confusion { expected, produced, count })
}

// Every token that was left out, commonest first.
pub fn Grade.omitted_tokens(self) -> List<TokenCount> {
  tokens = @commonest(step => if step is :omitted(token) { Text(token) } else { none })
  tokens.map(((token, count)) => TokenCount { token, count })
}

// Every token that was added, commonest first.
pub fn Grade.extra_tokens(self) -> List<TokenCount> {
  tokens = @commonest(step => if step is :extra(token) { Text(token) } else { none })
  tokens.map(((token, count)) => TokenCount { token, count })
}

// Counts the steps that have each key. Ties are in the keys' order, so that the order of the items
// doesn't change the list.
fn Grade.commonest<K: Key + Ordered + Copy + Owned>(
  self,
  key_of: fn(Step) -> K?,
) -> List<(K, Int)> {
  var counts = Map<K, Int>()
  for alignment in @alignments {
    for step in alignment.steps {
      if key_of(step) is some(key) { counts.increment(key) }
    }
  }

  counts.map((key, count) => (key, count)).sorted_by(((key, count)) => (-count, key))
}
