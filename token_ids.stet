// Numbers a list's tokens, so that an inner loop compares no text.

part of scoring

// A token's id is the place where it first occurs. `in_order` has the id of each in the list.
type TokenIds { by_token: Map<Text, Int>, in_order: List<Int> }

fn TokenIds.new(tokens: [Text]) -> TokenIds {
  claim result.in_order.size == tokens.size
  claim every token, id in result.by_token { 0 <= id < tokens.size and tokens[id] == token }
  claim every at, token in tokens { result.by_token.get(token) == result.in_order[at] }

  var by_token = Map<Text, Int>(), in_order = List<Int>()
  for at, token in tokens { in_order.push(by_token.get_or_insert(token, at)) }

  TokenIds { by_token, in_order }
}

// A token that isn't in the list gets an id that matches nothing.
fn TokenIds.find(self, token: Text) -> Int { @by_token.get(token) else -1 }
