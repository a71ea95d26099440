// What a Builder's nodes read, for the claims on its methods. No wordings are involved. None of
// this is compiled.

part of scoring

spec fn is_node(nodes: [Node], node: Size?) -> Bool {
  if node is some(at) { at < nodes.size } else { true }
}

spec fn node_reads(nodes: [Node], node: Size?, tokens: [Text]) -> Bool {
  node is some(at) and reads(nodes, at, tokens)
}

spec fn Ends.are_in(self, nodes: [Node]) -> Bool {
  is_node(nodes, @empty)
    and is_node(nodes, @touching)
    and is_node(nodes, @spaced)
    and is_node(nodes, @continued)
    and is_node(nodes, @before_digit)
    and is_node(nodes, @before_point)
}

spec fn Ends.are_touching(self, nodes: [Node]) -> Bool {
  @empty is none
    and @spaced is none
    and @before_digit is none
    and @before_point is none
    and @continued == @touching
    and @touching is some(at)
    and at < nodes.size
}

spec fn Ends.read(self, nodes: [Node], tokens: [Text]) -> Bool {
  node_reads(nodes, @empty, tokens)
    or node_reads(nodes, @touching, tokens)
    or node_reads(nodes, @spaced, tokens)
}

// What the node from `Builder.word_start` reads.
spec fn Ends.read_at_start(self, nodes: [Node], marked: Size?, tokens: [Text]) -> Bool {
  if marked is not none { return node_reads(nodes, marked, tokens) }
  node_reads(nodes, @empty, tokens)
    or (ends_with_token(tokens, " ") and node_reads(nodes, @spaced, tokens[..tokens.size - 1]))
}

// What a character that isn't punctuation can follow.
spec fn Ends.read_before(self, nodes: [Node], char: Char, tokens: [Text]) -> Bool {
  node_reads(nodes, @continued, tokens)
    or @read_at_start(nodes, if char.is_digit() { @before_digit } else { none }, tokens)
}

// What a digit can follow at a word's start, if this punctuation is directly before it.
spec fn Ends.read_with_mark(self, nodes: [Node], char: Char, token: [u8], tokens: [Text]) -> Bool {
  if char is not '–' | '.' { return @read_at_start(nodes, none, tokens) }
  ends_with_token(tokens, token)
    and @read_at_start(
      nodes,
      if char == '.' { @before_point } else { none },
      tokens[..tokens.size - 1],
    )
}

// The nodes that were there read what they did, and so cover what they did.
spec fn extends(nodes: [Node], more: [Node]) -> Bool {
  nodes.size <= more.size and every at in 0..nodes.size {
    every tokens: List<Text> { reads(more, at, tokens) == reads(nodes, at, tokens) }
  }
}

// `joined`, which is one of `more`, reads what a or b does.
spec fn is_join(nodes: [Node], a: Size?, b: Size?, more: [Node], joined: Size?) -> Bool {
  is_node(more, joined)
    and (joined is none) == (a is none and b is none)
    and every tokens: List<Text> {
      node_reads(more, joined, tokens)
        == (node_reads(nodes, a, tokens) or node_reads(nodes, b, tokens))
    }
}

// The same for the nodes that have a number's marks.
spec fn is_marked_join(
  nodes: [Node],
  a: Ends,
  a_marked: Size?,
  b: Ends,
  b_marked: Size?,
  more: [Node],
  joined: Size?,
) -> Bool {
  if joined is none { return a_marked is none and b_marked is none }
  is_node(more, joined) and every tokens: List<Text> {
    node_reads(more, joined, tokens)
      == (a.read_at_start(nodes, a_marked, tokens) or b.read_at_start(nodes, b_marked, tokens))
  }
}

spec fn is_merge(nodes: [Node], a: Ends, b: Ends, more: [Node], merged: Ends) -> Bool {
  is_join(nodes, a.empty, b.empty, more, merged.empty)
    and is_join(nodes, a.touching, b.touching, more, merged.touching)
    and is_join(nodes, a.spaced, b.spaced, more, merged.spaced)
    and is_join(nodes, a.continued, b.continued, more, merged.continued)
    and is_marked_join(nodes, a, a.before_digit, b, b.before_digit, more, merged.before_digit)
    and is_marked_join(nodes, a, a.before_point, b, b.before_point, more, merged.before_point)
}
