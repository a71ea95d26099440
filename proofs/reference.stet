// Why an exact reference has just one reading. None of this is compiled.

part of scoring

proof fn chain_has_one_reading(nodes: [Node], tokens: [Text], at: Int, reading: [Text]) {
  require nodes.size == tokens.size + 1, nodes[0] is :start
  require every i, token in tokens {
    nodes[i + 1] is :token(from, held) and from == i and held == token
  }

  require reads(nodes, at, reading)
  decreases at
  claim reading == tokens[..at]

  if at > 0 {
    chain_has_one_reading(nodes, tokens, at - 1, reading[..reading.size - 1])
  }
}
