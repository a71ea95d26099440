// Why a text's characters and its bytes say the same. None of this is compiled.

part of scoring

spec fn codes_of(chars: [Char]) -> [Int] { chars.map(char => Int(u32(char))) }

// std's lemmas about UTF-8 speak of code points, and not of Chars.
proof fn codes_decide_chars(text: Str, chars: [Char]) {
  require fits(text)

  claim codes_of(chars_of(text)) == utf8_chars(text.bytes)
  claim if codes_of(chars) == utf8_chars(text.bytes) { chars == chars_of(text) }
}

proof fn chars_are_cut(text: Str, at: Int) {
  require fits(text), 0 <= at <= text.size, text.is_boundary(at)
  claim chars_of(text) == chars_of(text[..at]) + chars_of(text[at..])

  utf8_chars_cut(text.bytes, at)
  codes_decide_chars(text[..at], [])
  codes_decide_chars(text[at..], [])
  codes_decide_chars(text, chars_of(text[..at]) + chars_of(text[at..]))
}

proof fn chars_spell_text(text: Str) {
  require fits(text)
  claim bytes_of(chars_of(text)) == text.bytes

  spelling_decodes(chars_of(text))
  codes_decide_chars(text, [])
  utf8_back(bytes_of(chars_of(text)), text.bytes)
}

proof fn spelled_text_has_chars(text: Str, chars: [Char]) {
  require fits(text), text.bytes == bytes_of(chars)
  claim chars_of(text) == chars

  spelling_decodes(chars)
  codes_decide_chars(text, chars)
}

proof fn spelling_decodes(chars: [Char]) {
  claim is_utf8(bytes_of(chars)) and utf8_chars(bytes_of(chars)) == codes_of(chars)

  if chars.last() is some(last) {
    spelling_decodes(chars[..chars.size - 1])
    utf8_push(bytes_of(chars[..chars.size - 1]), Int(last))
  }
}
