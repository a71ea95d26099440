// A slow and obvious model of the spec. It calls nothing of the package's.

// With only three words, outputs and references often share some.
pub type Word = a | b | c

// The sizes keep the number of readings small enough to list.
pub type Phrase = List<Part> where it.size <= 4
pub type Wording = List<Inner> where it.size <= 2
pub type Inner = word(Word) | optional(Word) | either(Word, Word)
pub type Part = word(Word) | optional(Wording) | either(Wording, Wording)

// Writes a phrase in the package's notation.
pub fn write(phrase: Phrase) -> Text {
  phrase
    .map(piece => match piece {
      :word(word) => "{word.name}"
      :optional(wording) => "({write_wording(wording)})"
      :either(left, right) => "[{write_wording(left)}|{write_wording(right)}]"
    })
    .join(" ")
}

fn write_wording(wording: Wording) -> Text {
  wording
    .map(inner => match inner {
      :word(word) => "{word.name}"
      :optional(word) => "({word.name})"
      :either(left, right) => "[ {left.name} | {right.name} ]"
    })
    .join(" ")
}

// Lists every reading that a phrase permits.
pub fn expand(phrase: Phrase) -> List<List<Text>> {
  combinations(phrase.map(piece => match piece {
    :word(word) => [spell([word])]
    :optional(wording) => expand_wording(wording) + [spell([])]
    :either(left, right) => expand_wording(left) + expand_wording(right)
  }))
}

fn expand_wording(wording: Wording) -> List<List<Text>> {
  combinations(wording.map(inner => match inner {
    :word(word) => [spell([word])]
    :optional(word) => [spell([word]), spell([])]
    :either(left, right) => [spell([left]), spell([right])]
  }))
}

fn combinations(places: [List<List<Text>>]) -> List<List<Text>> {
  var readings = List.filled(1, List<Text>())
  for choices in places {
    readings = Set.of(readings.flat_map(reading => choices.map(choice => reading + choice))).keys()
  }

  readings
}

pub fn spell(words: [Word]) -> List<Text> { words.map(word => Text(word.name)) }
