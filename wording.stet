// What text means, for the claims on reading it. None of this is compiled.

part of scoring

// A wording is plain text, with no notation left in it.
pub spec fn chars_of(text: Str) -> [Char] { text.chars.remaining() }

// By words, a token is a run of letters, where a letter is anything but whitespace. By characters,
// each letter is a token, and so is the whitespace between two of them, as one space.
spec fn tokens_of(wording: [Char], unit: Unit) -> [[u8]] {
  last = wording.last() else return []
  before = wording[..wording.size - 1]
  tokens = tokens_of(before, unit)
  if last.is_space() { return tokens }

  letter = "{last}".bytes
  previous = tokens.last() else return [letter]
  match unit {
    :word if ends_in_letter(before) => tokens[..tokens.size - 1] + [previous + letter]
    :character if not ends_in_letter(before) => tokens + [" ".bytes] + [letter]
    else => tokens + [letter]
  }
}

spec fn ends_in_letter(wording: [Char]) -> Bool {
  wording.last() is some(char) and not char.is_space()
}
