// Helpers for the proofs about exact references and outputs. None of this is compiled.

part of scoring

spec fn all_fit(texts: [[u8]]) -> Bool {
  every text in texts { fits(text) }
}

proof fn chain_has_one_reading(nodes: [Node], tokens: [Text], at: Int, reading: [Text]) {
  require nodes.size == tokens.size + 1, nodes[0] is :start
  require every i, token in tokens {
    nodes[i + 1] is :token(from, held) and from == i and held == token
  }

  require reads(nodes, at, reading)
  decreases at
  claim reading == tokens[..at]

  if at > 0 {
    chain_has_one_reading(nodes, tokens, at - 1, reading[..reading.size - 1])
  }
}

// The finished tokens, and then the word that's being read, if there is one.
spec fn with_word(tokens: [[u8]], word: [u8]) -> [[u8]] {
  if word.size == 0 { tokens } else { tokens + [word] }
}

proof fn any_whitespace_trims_alike(chars: [Char], ignoring: Ignoring) {
  spec plain = with_plain_spaces(chars)

  claim ignoring.trimmed(plain) == with_plain_spaces(ignoring.trimmed(chars))
  claim ignoring.held_back(plain) == with_plain_spaces(ignoring.held_back(chars))
  claim ignoring.has_begun_word(plain) == ignoring.has_begun_word(chars)

  if chars.size > 0 {
    any_whitespace_trims_alike(chars[..chars.size - 1], ignoring)
  }
}

proof fn any_whitespace_splits_alike(chars: [Char], unit: Unit, ignoring: Ignoring) {
  claim tokens_of(with_plain_spaces(chars), unit, ignoring) == tokens_of(chars, unit, ignoring)

  if chars.size > 0 {
    any_whitespace_splits_alike(chars[..chars.size - 1], unit, ignoring)
  }
}

proof fn any_whitespace_leaves_alike(chars: [Char], unit: Unit, ignoring: Ignoring) {
  about with_plain_spaces(chars), ignoring.tokens_left(chars, unit)
  claim ignoring.tokens_left(with_plain_spaces(chars), unit) == ignoring.tokens_left(chars, unit)

  any_whitespace_trims_alike(chars, ignoring)
  any_whitespace_splits_alike(ignoring.trimmed(chars), unit, ignoring)
}
