// Finds the best alignment by dynamic programming. This is the usual table for edit distance, but
// with a row for each node of the reference's graph, so the readings are never listed.
//
// The cell in column j of a node's row is about the best alignment of the output's first j tokens
// with any of that node's readings.

part of scoring

// What each kind of step adds to an alignment's score. An extra adds nothing.
type Gains { matched: Int, substituted: Int, omitted: Int }

// One number ranks alignments by three things. Apart from a constant, a score comes to
//     matches + per_token * length - per_error * errors
// where a token outweighs any number of matches, and an error outweighs any reading.
fn Gains.new(node_count: Size, output_size: Size) -> Gains {
  claim are_gains_for(result, node_count, output_size)

  per_token = output_size + 1
  per_error = per_token * node_count
  Gains {
    matched: per_error + per_token + 1,
    substituted: per_token,
    omitted: per_token - per_error,
  }
}

// How a cell's best alignment ends. A token's row has the first three, and an `either` node's row
// says which side it came from.
type Move = pair | omit | extra | left | right

type Row { scores: List<Int>, moves: List<Move> }

// For each cell of a row, the node of the last token in its best reading, or the start if it has
// none. Tokens' nodes are in the order that they were written.
type Endings = same(Int) | by_column(List<Int>)

fn Endings.at(self, column: Int) -> Int {
  match self {
    :same(node) => node
    :by_column(nodes) => nodes[column]
  }
}

fn best_steps(reference: Reference, output: [Text]) -> List<Step> {
  claim reference.is_alignment(output, result)
  claim every step in result { is_labeled_right(step) }
  claim every other: List<Step> {
    if reference.is_alignment(output, other) { is_no_worse(result, other) }
  }

  claim if reference.permits(output) { errors_in(result) == 0 }

  gains = Gains(reference.nodes.size, output.size)
  moves = best_moves(reference.nodes, output, gains)
  steps = trace_back(reference, output, moves)
  proof path_is_best(reference.nodes, output, gains, moves, reference.end, output.size)

  // The steps have the table's best score, so no other alignment ranks above them.
  prove every other: List<Step> {
    if reference.is_alignment(output, other) { is_no_worse(steps, other) }
  } by {
    best_score_is_no_worse(reference, output, gains, steps, other)
  }

  // If the output is permitted, one of those others matches every token.
  prove if reference.permits(output) { errors_in(steps) == 0 } by {
    all_matched_spells(output)
    best_score_is_no_worse(reference, output, gains, steps, all_matched(output))
  }

  steps
}

// Fills the table. Just a row's moves are kept after its last use.
fn best_moves(nodes: [Node], output: [Text], gains: Gains) -> List<List<Move>> {
  proved require is_graph(nodes)
  claim result.size == nodes.size
  claim every at, row in result { are_best_moves(nodes, output, gains, at, row) }

  ids = TokenIds(output)
  last_use = last_uses(nodes)
  var scores = List<List<Int>>(), endings = List<Endings>(), moves = List<List<Move>>()
  for at, node in nodes {
    invariant scores.size == at and moves.size == at
    invariant every i, row in scores {
      row.size == 0 or are_best_scores(nodes, output, gains, i, row)
    }

    row = match node {
      :start => start_row(output.size)
      :token(from, token) => token_row(scores[from], ids.find(token), ids.in_order, gains)
      :either(left, right) => either_row(scores[left], scores[right], endings[left], endings[right])
    }

    prove are_best_scores(nodes, output, gains, at, row.scores)
        and are_best_moves(nodes, output, gains, at, row.moves) by {
      match node {
        :start => {}
        :token(from, token) => token_row_is_best(
          nodes,
          output,
          gains,
          at,
          scores[from],
          ids.find(token),
          ids.in_order,
          row,
        )
        :either(_, _) => {}
      }
    }

    endings.push(row_endings(node, at, row.moves, endings))
    for input in node.inputs() {
      if last_use[input] == at {
        scores[input] = []
        endings[input] = :by_column([])
      }
    }

    scores.push(row.scores)
    moves.push(row.moves)

    // Nothing is built from punctuation that turned out to end its word, and was ignored.
    if last_use[at] == 0 {
      scores[at] = []
      endings[at] = :by_column([])
    }
  }

  moves
}

fn Node.inputs(self) -> List<Size> {
  match self {
    :start => []
    :token(from, _) => [from]
    :either(left, right) => [left, right]
  }
}

// For each node, the last one that's built from it, or 0 if none is.
fn last_uses(nodes: [Node]) -> List<Int> {
  var last_use = List.filled(nodes.size, 0)
  for at, node in nodes {
    for input in node.inputs() { last_use[input] = at }
  }

  last_use
}

fn start_row(output_size: Size) -> Row {
  Row { scores: List.filled(output_size + 1, 0), moves: List.filled(output_size + 1, Move.extra) }
}

fn token_row(above: [Int], id: Int, output_ids: [Int], gains: Gains) -> Row {
  require not above.is_empty()
  claim row_follows(above, id, output_ids, gains, result)

  var score = above[0] + gains.omitted
  var scores = List.filled(above.size, score), moves = List.filled(above.size, Move.omit)
  for column in 1..above.size {
    invariant score == scores[column - 1]

    gain = if output_ids[column - 1] == id { gains.matched } else { gains.substituted }
    paired = above[column - 1] + gain
    omitted = above[column] + gains.omitted
    score = max(score, max(paired, omitted))
    scores[column] = score
    moves[column] = if score == paired { :pair } else if score == omitted { :omit } else { :extra }
  }

  Row { scores, moves }
}

// A tie goes to the reading whose last token was written first. That can be on either side, since
// the graph groups alternatives by their spacing as well as their order.
fn either_row(left: [Int], right: [Int], left_endings: Endings, right_endings: Endings) -> Row {
  require not left.is_empty() and right.size == left.size

  Row {
    scores: List.filled_by(left.size, column => max(left[column], right[column])),
    moves: List.filled_by(left.size, column => {
      is_left = if left[column] == right[column] {
        left_endings.at(column) <= right_endings.at(column)
      } else {
        left[column] > right[column]
      }

      if is_left { Move.left } else { Move.right }
    }),
  }
}

fn row_endings(node: Node, at: Int, moves: [Move], earlier: [Endings]) -> Endings {
  :either(left, right) = node else return :same(at)
  :by_column(List.filled_by(moves.size, column => {
    earlier[if moves[column] is :left { left } else { right }].at(column)
  }))
}

// Follows the moves from the table's last cell to its first.
fn trace_back(reference: Reference, output: [Text], moves: [List<Move>]) -> List<Step> {
  claim result == path(reference.nodes, output, moves, reference.end, output.size)
  claim terminates

  var steps = List<Step>(), at = reference.end, column = output.size
  loop {
    decreases at + column
    invariant path(reference.nodes, output, moves, at, column) + steps.reversed()
      == path(reference.nodes, output, moves, reference.end, output.size)

    match (reference.nodes[at], moves[at][column]) {
      (:start, _) if column == 0 => break
      (_, :extra) => {
        column -= 1
        steps.push(:extra(output[column]))
      }
      (:token(from, token), :pair) => {
        column -= 1
        steps.push(step_for(token, output[column]))
        at = from
      }
      (:token(from, token), :omit) => {
        steps.push(:omitted(token))
        at = from
      }
      (:either(from, _), :left) | (:either(_, from), :right) => at = from
      else => panic("a row only has the moves of its kind of node")
    }
  }

  steps.reverse()
  steps
}

// The step that sets a token of the reading against one of the output.
fn step_for(expected: Text, produced: Text) -> Step {
  if expected == produced { :matched(expected) } else { :substituted(expected, produced) }
}
