// A reference, as a graph of the readings that it permits.

part of scoring

// Each node stands for a set of readings, which it builds from those of earlier nodes. So the graph
// is as large as the reference's text, though 50 optional words give 2^50 readings.
type Node =
  | start               // Just the empty reading.
  | token(Size, Text)   // Each reading of that node, followed by this token.
  | either(Size, Size)  // The readings of both nodes.

// The right answer for one item. It permits one or more readings, each a sequence of tokens.
pub type Reference { nodes: List<Node>, end: Size } where end < nodes.size and links_back(nodes)

fn links_back(nodes: [Node]) -> Bool {
  every at, node in nodes {
    match node {
      :start => true
      :token(from, _) => from < at
      :either(left, right) => left < at and right < at
    }
  }
}

// Whether these tokens are one of the reference's readings. This is what the graph means.
pub spec fn Reference.permits(self, tokens: [Text]) -> Bool { reads(@nodes, @end, tokens) }

spec fn reads(nodes: [Node], at: Int, tokens: [Text]) -> Bool {
  decreases at

  if not 0 <= at < nodes.size { return false }
  match nodes[at] {
    :start => tokens.size == 0
    :token(from, token) => from < at
      and tokens.size > 0
      and tokens[tokens.size - 1] == token
      and reads(nodes, from, tokens[..tokens.size - 1])
    :either(left, right) =>
      left < at and right < at and (reads(nodes, left, tokens) or reads(nodes, right, tokens))
  }
}

// Makes a reference whose only reading is these tokens. No character in them is special.
pub fn Reference.exact(tokens: [Text]) -> Reference {
  claim result.permits(tokens)
  claim every other: List<Text> {
    if result.permits(other) { other == tokens }
  }

  var nodes: List<Node> = [:start]
  for at, token in tokens { nodes.push(:token(at, token)) }

  prove every n in 0..tokens.size + 1 { reads(nodes, n, tokens[..n]) }
  prove every other: List<Text> {
    if reads(nodes, tokens.size, other) { other == tokens }
  } by {
    chain_has_one_reading(nodes, tokens, tokens.size, other)
  }

  Reference { nodes, end: tokens.size }
}
