// A slow and obvious model of the spec. It calls nothing of the package's.

import random

// With only three words, outputs and references often share some.
pub type Word = a | b | c

// The sizes keep the number of readings small enough to list.
pub type Phrase = List<Part> where it.size <= 4
pub type Wording = List<Inner> where it.size <= 2
pub type Inner = word(Word) | optional(Word) | either(Word, Word)
pub type Part = word(Word) | optional(Wording) | either(Wording, Wording)

// Writes a phrase in the package's notation.
pub fn write(phrase: Phrase) -> Text {
  phrase
    .map(piece => match piece {
      :word(word) => "{word.name}"
      :optional(wording) => "({write_wording(wording)})"
      :either(left, right) => "[{write_wording(left)}|{write_wording(right)}]"
    })
    .join(" ")
}

fn write_wording(wording: Wording) -> Text {
  wording
    .map(inner => match inner {
      :word(word) => "{word.name}"
      :optional(word) => "({word.name})"
      :either(left, right) => "[ {left.name} | {right.name} ]"
    })
    .join(" ")
}

// Lists every reading that a phrase permits.
pub fn expand(phrase: Phrase) -> List<List<Text>> {
  combinations(phrase.map(piece => match piece {
    :word(word) => [spell([word])]
    :optional(wording) => expand_wording(wording) + [spell([])]
    :either(left, right) => expand_wording(left) + expand_wording(right)
  }))
}

fn expand_wording(wording: Wording) -> List<List<Text>> {
  combinations(wording.map(inner => match inner {
    :word(word) => [spell([word])]
    :optional(word) => [spell([word]), spell([])]
    :either(left, right) => [spell([left]), spell([right])]
  }))
}

fn combinations(places: [List<List<Text>>]) -> List<List<Text>> {
  var readings = List.filled(1, List<Text>())
  for choices in places {
    readings = Set.of(readings.flat_map(reading => choices.map(choice => reading + choice))).keys()
  }

  readings
}

pub fn spell(words: [Word]) -> List<Text> { words.map(word => Text(word.name)) }

pub data Tally { matches: Int = 0, substitutions: Int = 0, omissions: Int = 0, extras: Int = 0 }

// The tally of the most favorable alignment, found by trying each reading in turn.
pub fn best_tally(readings: [List<Text>], output: [Text]) -> Tally {
  most_favorable(readings.map(reading => edit_tally(reading, output)))
}

fn most_favorable(tallies: [Tally]) -> Tally {
  best = tallies.min_by(tally => {
    errors = tally.substitutions + tally.omissions + tally.extras
    length = tally.matches + tally.substitutions + tally.omissions
    (errors, -length, -tally.matches)
  })

  best else panic("there's always a reading")
}

// The textbook's edit distance, with a whole tally in each cell.
fn edit_tally(reading: [Text], output: [Text]) -> Tally {
  var row = List.filled_by(output.size + 1, extras => Tally { extras })
  for expected in reading {
    var next: List<Tally> = [Tally { omissions: row[0].omissions + 1 }]
    for at, produced in output {
      paired = if expected == produced {
        Tally { ..row[at], matches: row[at].matches + 1 }
      } else {
        Tally { ..row[at], substitutions: row[at].substitutions + 1 }
      }

      omitted = Tally { ..row[at + 1], omissions: row[at + 1].omissions + 1 }
      extra = Tally { ..next[at], extras: next[at].extras + 1 }
      next.push(most_favorable([paired, omitted, extra]))
    }

    row = next
  }

  row[output.size]
}

// Words that are alike in many ways. The last five share bytes of characters that differ.
pub table Spelling | written: Str {
  a                | "a"
  aa               | "aa"
  aaa              | "aaa"
  ab               | "ab"
  aab              | "aab"
  ba               | "ba"
  aba              | "aba"
  acute            | "é"
  acute_a          | "éa"
  grave_a          | "èa"
  a_acute          | "aé"
  a_copyright      | "a©"
}

pub fn likeness(a: Str, b: Str) -> Int {
  (left, right) = (a.char_list(), b.char_list())
  sizes = List.filled_by(min(left.size, right.size), at => at + 1)
  sizes.count(size => left.first_items(size) == right.first_items(size))
    + sizes.count(size => left.last_items(size) == right.last_items(size))
}

// Tries every way to pair all of `few`, in order, with some of `many`, and returns the places of
// those in the best way. Ties go to the latest places.
pub fn likest_places(few: [Text], many: [Text]) -> List<Int> {
  var ways = List.filled(1, List<Int>())
  for at in 0..many.size { ways = ways + ways.map(places => places + [Int(at)]) }

  best = ways.filter(places => places.size == few.size).max_by(places => {
    total = List.filled_by(few.size, at => likeness(few[at], many[places[at]])).sum()
    (total, places.reversed())
  })

  best else panic("`many` has too few tokens")
}

// Each fragment is shared as many times as it occurs on the side that has fewer.
pub fn shared_fragments(reading: [Text], output: [Text], size: Int) -> Int {
  expected = runs(reading, size)
  produced = runs(output, size)
  Set.of(expected).keys().sum(run => {
    min(expected.count(other => other == run), produced.count(other => other == run))
  })
}

pub fn runs(tokens: [Text], size: Int) -> List<Text> {
  var found = List<Text>()
  for end in size..=tokens.size { found.push(tokens[end - size..end].join(" ")) }
  found
}

pub fn errors_in_all(tallies: [Tally]) -> Int {
  tallies.sum(tally => tally.substitutions + tally.omissions + tally.extras)
}

pub fn rate_of_all(tallies: [Tally]) -> F64 {
  length = tallies.sum(tally => tally.matches + tally.substitutions + tally.omissions)
  F64(errors_in_all(tallies)) / F64(max(length, 1))
}

// The textbook's paired bootstrap. It returns the two ends of the interval.
pub fn bootstrap(
  first: [Tally],
  second: [Tally],
  confidence: Int,
  draws: Int,
  seed: Int,
) -> (F64, F64) {
  var rng = random.new(seed), gaps = List<F64>()
  for _ in 0..draws {
    places = first.map(_ => rng.below(first.size))
    gaps.push(rate_of_all(places.map(at => first[at])) - rate_of_all(places.map(at => second[at])))
  }

  // Drops a gap from each end for as long as enough of them would be left.
  gaps.sort()
  var dropped = 0
  while 100 * (draws - 2 * (dropped + 1)) >= confidence * draws { dropped += 1 }
  (gaps[dropped], gaps[draws - 1 - dropped])
}

// The chance that the totals of errors would be at least as far apart as they are, if a fair coin
// decided whether to swap each item's. With up to 53 items that differ, nothing is rounded.
pub fn chance_of_gap(errors: [(Int, Int)]) -> F64 {
  var chances = Map.of_pairs([((0, 0), 1.0)])
  for (first, second) in errors {
    var next = Map<(Int, Int), F64>()
    for totals, chance in chances {
      next.get_or_insert((totals.0 + first, totals.1 + second), 0.0) += chance / 2.0
      next.get_or_insert((totals.0 + second, totals.1 + first), 0.0) += chance / 2.0
    }

    chances = next
  }

  apart = errors.sum(item => item.0 - item.1).abs()
  chances
    .map((totals, chance) => if (totals.0 - totals.1).abs() >= apart { chance } else { 0.0 })
    .sum()
}

// With few names, items often share one. Their order here isn't that of their bytes.
pub table Speaker | written: Str {
  bo              | "bo"
  accented        | "\u{e9}"
  ann             | "ann"
  nobody          | ""
  capital         | "Ann"
  spaced          | "ann "
}

// The positions that have each name, in the order in which the names first appear.
pub fn groups_of(names: [Text]) -> List<List<Int>> {
  var groups = List<List<Int>>()
  for first, name in names {
    if names[..first].has(name) { continue }
    groups.push(List.filled_by(names.size, at => Int(at)).filter(at => names[at] == name))
  }

  groups
}

pub fn summed(tallies: [Tally]) -> Tally {
  Tally {
    matches: tallies.sum(tally => tally.matches),
    substitutions: tallies.sum(tally => tally.substitutions),
    omissions: tallies.sum(tally => tally.omissions),
    extras: tallies.sum(tally => tally.extras),
  }
}

// Each group's summed tally, in the order in which the names first appear.
pub fn group_tallies(names: [Text], tallies: [Tally]) -> List<Tally> {
  groups_of(names).map(positions => summed(positions.map(at => tallies[at])))
}
