// Why the search finds the most favorable alignment. None of this is compiled.
//
// `best` says what the table's scores are. The moves lead along an alignment with that score
// (path_is_best), no alignment scores more (best_is_a_bound), and scores rank alignments in the way
// that's promised (best_score_is_no_worse).

part of scoring

spec fn all_fit(texts: [[u8]]) -> Bool {
  every text in texts { fits(text) }
}

spec fn is_graph(nodes: [Node]) -> Bool {
  every at, node in nodes {
    match node {
      :start => true
      :token(from, _) => from < at
      :either(left, right) => left < at and right < at
    }
  }
}

spec fn are_gains_for(gains: Gains, node_count: Int, output_size: Int) -> Bool {
  per_token = output_size + 1
  per_error = per_token * node_count
  gains.matched == per_error + per_token + 1
    and gains.substituted == per_token
    and gains.omitted == per_token - per_error
}

spec fn pair_gain(gains: Gains, is_match: Bool) -> Int {
  if is_match { gains.matched } else { gains.substituted }
}

spec fn score_of(steps: [Step], gains: Gains) -> Int {
  last = steps.last() else return 0
  score_of(steps[..steps.size - 1], gains) + match last {
    :matched(_) => gains.matched
    :substituted(_, _) => gains.substituted
    :omitted(_) => gains.omitted
    :extra(_) => 0
  }
}

// The score in a cell of the table.
spec fn best(nodes: [Node], output: [Text], gains: Gains, at: Int, column: Int) -> Int {
  decreases at + column

  if not (0 <= at < nodes.size and 0 <= column <= output.size) { return 0 }
  match nodes[at] {
    :token(from, token) if from < at => {
      omitted = best(nodes, output, gains, from, column) + gains.omitted
      if column == 0 { return omitted }
      gain = pair_gain(gains, token == output[column - 1])
      paired = best(nodes, output, gains, from, column - 1) + gain
      max(best(nodes, output, gains, at, column - 1), max(paired, omitted))
    }
    :either(left, right) if left < at and right < at =>
      max(best(nodes, output, gains, left, column), best(nodes, output, gains, right, column))
    else => 0
  }
}

// Whether a move accounts for its cell's score.
spec fn is_best_move(
  nodes: [Node],
  output: [Text],
  gains: Gains,
  at: Int,
  column: Int,
  move: Move,
) -> Bool {
  if not (0 <= at < nodes.size and 0 <= column <= output.size) { return false }
  score = best(nodes, output, gains, at, column)
  match (nodes[at], move) {
    (:start, :extra) => true
    (:token(_, _), :extra) => column > 0 and score == best(nodes, output, gains, at, column - 1)
    (:token(from, token), :pair) => column > 0
      and score
        == best(nodes, output, gains, from, column - 1)
          + pair_gain(gains, token == output[column - 1])
    (:token(from, _), :omit) => score == best(nodes, output, gains, from, column) + gains.omitted
    (:either(from, _), :left) | (:either(_, from), :right) =>
      score == best(nodes, output, gains, from, column)
    else => false
  }
}

spec fn are_best_scores(nodes: [Node], output: [Text], gains: Gains, at: Int, row: [Int]) -> Bool {
  row.size == output.size + 1
    and every column, score in row { score == best(nodes, output, gains, at, column) }
}

spec fn are_best_moves(nodes: [Node], output: [Text], gains: Gains, at: Int, row: [Move]) -> Bool {
  row.size == output.size + 1
    and every column, move in row { is_best_move(nodes, output, gains, at, column, move) }
}

// What `token_row` works out, in terms of its own arguments.
spec fn row_follows(above: [Int], id: Int, ids: [Int], gains: Gains, row: Row) -> Bool {
  row.scores.size == above.size
    and row.moves.size == above.size
    and above.size > 0
    and row.scores[0] == above[0] + gains.omitted
    and row.moves[0] == :omit
    and every column in 1..above.size {
      cell_follows(above, id, ids, gains, row.scores, row.moves[column], column)
    }
}

spec fn cell_follows(
  above: [Int],
  id: Int,
  ids: [Int],
  gains: Gains,
  scores: [Int],
  move: Move,
  column: Int,
) -> Bool {
  if not (0 < column < above.size and column < scores.size and column <= ids.size) { return false }
  paired = above[column - 1] + pair_gain(gains, ids[column - 1] == id)
  omitted = above[column] + gains.omitted
  scores[column] == max(scores[column - 1], max(paired, omitted)) and match move {
    :pair => scores[column] == paired
    :omit => scores[column] == omitted
    :extra => scores[column] == scores[column - 1]
    :left | :right => false
  }
}

proof fn token_row_is_best(
  nodes: [Node],
  output: [Text],
  gains: Gains,
  at: Int,
  above: [Int],
  id: Int,
  ids: [Int],
  row: Row,
) {
  require 0 <= at < nodes.size, ids.size == output.size, row_follows(above, id, ids, gains, row)
  require nodes[at] is :token(from, token)
    and from < at
    and are_best_scores(nodes, output, gains, from, above)
    and every i in 0..output.size { (ids[i] == id) == (token == output[i]) }
  claim are_best_scores(nodes, output, gains, at, row.scores)
  claim are_best_moves(nodes, output, gains, at, row.moves)
}

// The steps that a table's moves give for one of its cells.
spec fn path(nodes: [Node], output: [Text], moves: [List<Move>], at: Int, column: Int) -> [Step] {
  require all_fit(output)
  decreases at + column

  if not (0 <= at < nodes.size and 0 <= column <= output.size) { return [] }
  if at >= moves.size or column >= moves[at].size { return [] }
  match (nodes[at], moves[at][column]) {
    (_, :extra) if column > 0 =>
      path(nodes, output, moves, at, column - 1) + [Step.extra(output[column - 1])]
    (:token(from, token), :pair) if from < at and column > 0 => {
      produced = output[column - 1]
      step = if token == produced { Step.matched(token) } else { Step.substituted(token, produced) }
      path(nodes, output, moves, from, column - 1) + [step]
    }
    (:token(from, token), :omit) if from < at =>
      path(nodes, output, moves, from, column) + [Step.omitted(token)]
    (:either(from, _), :left) | (:either(_, from), :right) if from < at =>
      path(nodes, output, moves, from, column)
    else => []
  }
}

proof fn path_is_best(
  nodes: [Node],
  output: [Text],
  gains: Gains,
  moves: [List<Move>],
  at: Int,
  column: Int,
) {
  require is_graph(nodes),
    0 <= at < nodes.size,
    0 <= column <= output.size,
    moves.size == nodes.size
  require all_fit(output), every i, row in moves { are_best_moves(nodes, output, gains, i, row) }
  decreases at + column

  spec steps = path(nodes, output, moves, at, column)
  claim reads(nodes, at, reading_of(steps))
  claim output_of(steps) == output[..column]
  claim score_of(steps, gains) == best(nodes, output, gains, at, column)
  claim every step in steps { is_labeled_right(step) }

  prove is_best_move(nodes, output, gains, at, column, moves[at][column])
  match (nodes[at], moves[at][column]) {
    (_, :extra) if column > 0 => path_is_best(nodes, output, gains, moves, at, column - 1)
    (:token(from, _), :pair) => path_is_best(nodes, output, gains, moves, from, column - 1)
    (:token(from, _), :omit) | (:either(from, _), :left) | (:either(_, from), :right) =>
      path_is_best(nodes, output, gains, moves, from, column)
    else => {}
  }
}

proof fn best_is_a_bound(
  nodes: [Node],
  output: [Text],
  gains: Gains,
  at: Int,
  column: Int,
  steps: [Step],
) {
  require 0 <= at < nodes.size, 0 <= column <= output.size, gains.substituted <= gains.matched
  require reads(nodes, at, reading_of(steps)), output_of(steps) == output[..column]
  decreases at + column
  claim score_of(steps, gains) <= best(nodes, output, gains, at, column)

  if steps.last() is some(:extra(_)) {
    best_is_a_bound(nodes, output, gains, at, column - 1, steps[..steps.size - 1])
  } else {
    match nodes[at] {
      :start => {}
      :token(from, _) => {
        before = if steps.last() is some(:omitted(_)) { column } else { column - 1 }
        best_is_a_bound(nodes, output, gains, from, before, steps[..steps.size - 1])
      }
      :either(left, right) => {
        side = if reads(nodes, left, reading_of(steps)) { left } else { right }
        best_is_a_bound(nodes, output, gains, side, column, steps)
      }
    }
  }
}

proof fn steps_add_up(steps: [Step]) {
  spec paired = matches_in(steps) + steps.count(step => step is :substituted(_, _))
  spec omissions = steps.count(step => step is :omitted(_))
  spec extras = steps.count(step => step is :extra(_))
  claim paired + omissions == reading_of(steps).size
  claim paired + extras == output_of(steps).size
  claim paired + omissions + extras == steps.size

  if steps.size > 0 { steps_add_up(steps[..steps.size - 1]) }
}

proof fn readings_are_short(nodes: [Node], at: Int, tokens: [Text]) {
  require reads(nodes, at, tokens)
  decreases at
  claim tokens.size <= at
}

// The formula that `Gains.new` gives.
proof fn score_formula(steps: [Step], gains: Gains, per_token: Int, per_error: Int) {
  require gains.matched == per_error + per_token + 1
  require gains.substituted == per_token, gains.omitted == per_token - per_error
  claim score_of(steps, gains)
    == matches_in(steps)
      + per_token * reading_of(steps).size
      + per_error * (output_of(steps).size - errors_in(steps))

  if steps.size > 0 {
    score_formula(steps[..steps.size - 1], gains, per_token, per_error)
  }
}

// Numbers compare as their leading digits do.
proof fn leading_digit_decides(base: Int, high: Int, low: Int, other_high: Int, other_low: Int) {
  require 0 <= low < base, 0 <= other_low < base
  require base * high + low >= base * other_high + other_low
  claim high > other_high or (high == other_high and low >= other_low)
}

proof fn best_score_is_no_worse(
  reference: Reference,
  output: [Text],
  gains: Gains,
  steps: [Step],
  other: [Step],
) {
  spec nodes = reference.nodes

  require are_gains_for(gains, reference.nodes.size, output.size)
  require reference.is_alignment(output, steps), reference.is_alignment(output, other)
  require score_of(steps, gains) == best(reference.nodes, output, gains, reference.end, output.size)

  claim is_no_worse(steps, other)

  best_is_a_bound(nodes, output, gains, reference.end, output.size, other)
  per_token = output.size + 1
  score_formula(steps, gains, per_token, per_token * nodes.size)
  score_formula(other, gains, per_token, per_token * nodes.size)
  steps_add_up(steps)
  steps_add_up(other)

  // A score is like a number with three digits: errors saved, length and matches. Neither length
  // can carry into the digit above it.
  readings_are_short(nodes, reference.end, reading_of(other))
  readings_are_short(nodes, reference.end, reading_of(steps))

  (saved, length) = (output.size - errors_in(steps), reading_of(steps).size)
  (other_saved, other_length) = (output.size - errors_in(other), reading_of(other).size)
  leading_digit_decides(
    per_token,
    nodes.size * saved + length,
    matches_in(steps),
    nodes.size * other_saved + other_length,
    matches_in(other),
  )
}

spec fn all_matched(tokens: [Text]) -> [Step] {
  require all_fit(tokens)

  last = tokens.last() else return []
  all_matched(tokens[..tokens.size - 1]) + [Step.matched(last)]
}

proof fn all_matched_spells(tokens: [Text]) {
  require all_fit(tokens)

  claim reading_of(all_matched(tokens)) == tokens and output_of(all_matched(tokens)) == tokens
  claim errors_in(all_matched(tokens)) == 0

  if tokens.size > 0 { all_matched_spells(tokens[..tokens.size - 1]) }
}

proof fn no_errors_means_equal(steps: [Step]) {
  claim if errors_in(steps) == 0 { reading_of(steps) == output_of(steps) }

  if steps.size > 0 { no_errors_means_equal(steps[..steps.size - 1]) }
}
