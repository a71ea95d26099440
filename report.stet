// Plain-text reports, for people to read.

part of scoring

// Reports cover fragments up to this size, as is usual. `Grade.overlap` takes any size.
const longest_reported_fragment = 4

// The counts, the error rate, the fragment overlap, and up to `listed` mistakes of each kind.
pub fn Grade.report(self, listed: Size = 10) -> Text {
  paragraphs([figures(labels(), [@column()])] + @mistakes(listed, ""))
}

// The collection's report, with a row for every group between its figures and its mistakes.
pub fn GroupedGrade.report(self, listed: Size = 10) -> Text {
  headings: List<Text> = [
    "Name", "Items", "Reading length", "Substitutions", "Omissions", "Extras", "Error rate",
  ]

  paragraphs(
    [figures(labels(), [@overall.column()])]
      + group_table(headings, @groups.map(group => group.row()))
      + @overall.mistakes(listed, "")
  )
}

// The verdict, both systems' figures side by side, and up to `listed` mistakes of each kind.
pub fn Comparison.report(
  self,
  first_name: Str = "A",
  second_name: Str = "B",
  listed: Size = 10,
) -> Text {
  @evidence().report(first_name, second_name, listed)
}

// As `Comparison.report`, with a row for every group between the figures and the mistakes.
pub fn GroupedComparison.report(
  self,
  first_name: Str = "A",
  second_name: Str = "B",
  listed: Size = 10,
) -> Text {
  @evidence().report(first_name, second_name, listed)
}

fn Evidence.report(self, first_name: Str, second_name: Str, listed: Size) -> Text {
  (first, second) = (visible(first_name), visible(second_name))
  headings: List<Text> = [
    "Name",
    "Items",
    "{first} errors",
    "{first} rate",
    "{second} errors",
    "{second} rate",
    "Difference (points)",
  ]

  paragraphs(
    [@conclusion(first, second), side_by_side(first, @first, second, @second)]
      + group_table(headings, (@groups else []).map(group => group.row()))
      + @first.mistakes(listed, " by {first}")
      + @second.mistakes(listed, " by {second}")
  )
}

fn Evidence.conclusion(self, first_name: Str, second_name: Str) -> Text {
  difference = BothCounts.of(@first, @second).difference()
  """
    {@headline(first_name, second_name)}
    Error rate of {first_name} minus {second_name}: {hundredths(difference)} points
    {@resampling.confidence}% interval: {hundredths(@interval.low)} to {hundredths(@interval.high)}
    Resampled {@resampling.draws} times{@over_groups()}, with seed {@resampling.seed}
    """
}

fn Evidence.headline(self, first_name: Str, second_name: Str) -> Text {
  lead = @lead() else return "No winner: resampling shows no reliable difference."
  (leader, other) = if lead.is_first {
    (first_name, second_name)
  } else {
    (second_name, first_name)
  }

  match @verdict() {
    :first_wins | :second_wins => "{leader} reliably beats {other}."
    :too_close => {
      errors = counted(lead.errors, "error")
      "No winner: {leader} made {errors} and {other} made {lead.other_errors}, "
        + "which{@over_groups()} doesn't confirm {leader}'s lower rate."
    }
    :too_few_items => {
      ahead = counted(lead.ahead, if @groups is none { "item" } else { "group" })
      "No winner: {leader} made fewer errors on {ahead}, "
        + "and at least {items_needed(@resampling.confidence)} are needed."
    }
  }
}

fn Evidence.over_groups(self) -> Text {
  groups = @groups else return ""
  " over {counted(groups.size, "group")}"
}

// `with_noun` would add commas, which the report's other figures don't have.
fn counted(count: Int, noun: Str) -> Text {
  if count == 1 { "1 {noun}" } else { "{count} {noun}s" }
}

// The labels for the rows of `Grade.column`.
fn labels() -> List<Text> {
  var rows: List<Text> = [
    "Items", "Reading length", "Matches", "Substitutions", "Omissions", "Extras", "Error rate",
  ]

  for size in 1..=longest_reported_fragment {
    rows.extend(["Shared {size}-token fragments", "  precision", "  recall"])
  }

  rows
}

fn Grade.column(self) -> List<Text> {
  var cells: List<Text> = [
    "{@alignments.size}",
    "{@counts.length()}",
    "{@counts.matches}",
    "{@counts.substitutions}",
    "{@counts.omissions}",
    "{@counts.extras}",
    percent(@error_rate()),
  ]

  for size in 1..=longest_reported_fragment {
    overlap = @overlap(size)
    cells.extend(["{overlap.shared}", percent(overlap.precision()), percent(overlap.recall())])
  }

  cells
}

fn side_by_side(first_name: Str, first: Grade, second_name: Str, second: Grade) -> Text {
  columns = [[Text(first_name)] + first.column(), [Text(second_name)] + second.column()]
  figures([Text("")] + labels(), columns)
}

fn figures(labels: [Text], columns: [List<Text>]) -> Text {
  rows = List.filled_by(labels.size, row => [labels[row]] + columns.map(column => column[row]))
  unicode.format_table(rows, [:left, :right, :right])
}

// Returns the table as a paragraph, unless it has no rows. An empty cell indents each line.
fn group_table(headings: [Text], rows: [List<Text>]) -> List<Text> {
  if rows.is_empty() { return [] }
  lines = [[Text("")] + headings] + rows.map(row => [Text("")] + row)
  sides =
    List<unicode.Align>.filled_by(headings.size + 1, at => if at <= 1 { :left } else { :right })
  ["Groups\n{unicode.format_table(lines, sides)}"]
}

fn GradedGroup.row(self) -> List<Text> {
  counts = @grade.counts
  [
    quoted(@name),
    "{@positions.size}",
    "{counts.length()}",
    "{counts.substitutions}",
    "{counts.omissions}",
    "{counts.extras}",
    percent(@grade.error_rate()),
  ]
}

fn ComparedGroup.row(self) -> List<Text> {
  [
    quoted(@name),
    "{@positions.size}",
    "{@first.counts.errors()}",
    percent(@first.error_rate()),
    "{@second.counts.errors()}",
    percent(@second.error_rate()),
    hundredths(@difference()),
  ]
}

// Returns a paragraph for each kind of mistake that was made.
fn Grade.mistakes(self, listed: Size, by_whom: Str) -> List<Text> {
  lists = [
    ("confusions", @confusions().first_items(listed).map(confusion_row)),
    ("omissions", @omitted_tokens().first_items(listed).map(token_count_row)),
    ("extras", @extra_tokens().first_items(listed).map(token_count_row)),
  ]

  lists
    .filter(((_, rows)) => not rows.is_empty())
    .map(
      ((kind, rows)) => "Commonest {kind}{by_whom}\n{unicode.format_table(rows, [:left, :right])}"
    )
}

// The empty cell indents the row.
fn confusion_row(entry: Confusion) -> List<Text> {
  // Canonically equivalent tokens look the same, so only their codes show what went wrong.
  in_ascii = unicode.nfd(entry.expected) == unicode.nfd(entry.produced)
  ["", "{entry.count}", "{quoted(entry.expected, in_ascii)} -> {quoted(entry.produced, in_ascii)}"]
}

fn token_count_row(entry: TokenCount) -> List<Text> { ["", "{entry.count}", quoted(entry.token)] }

// Tokens and groups' names are quoted, since one may be a space. No two are written in the same
// way.
fn quoted(token: Str, in_ascii: Bool = false) -> Text {
  escaped_token = token.replace(`\`, `\\`).replace(`"`, `\"`)
  "\"{visible(escaped_token, in_ascii)}\""
}

// Writes each character that can't be seen, or that could disturb a terminal, as its code. With
// `in_ascii`, that goes for every character outside ASCII too.
fn visible(text: Str, in_ascii: Bool = false) -> Text {
  var shown = ""
  for char in text.chars {
    is_seen = unicode.is_printable(char) and not unicode.is_default_ignorable(char)
    if is_seen and (char.utf8_size() == 1 or not in_ascii) {
      shown.push_char(char)
    } else {
      shown.add("\\u\{{Int(char).hex(1)}}")
    }
  }

  shown
}

fn paragraphs(texts: [Text]) -> Text { texts.map(text => text.trim_end()).join("\n\n") }

fn percent(ratio: F64?) -> Text { "{hundredths(ratio else return "n/a")}%" }

// Writes 0.25 as 25.00. A small value gets more places, since 0.00 would look like a tie or a
// perfect score.
fn hundredths(ratio: F64) -> Text {
  value = 100.0 * ratio
  places = if value == 0.0 { 2 } else { (-value.abs().log10()).ceil().to_int_clamped(2, 17) }
  value.to_fixed(places)
}
