import ./tests/helpers {
  TwoSystems, compared_by_group, dealt_into, for_first, for_second, graded, graded_by_group,
  speakers,
}

test "a grade's report has its figures and its commonest mistakes" {
  result = graded([("two (big) cats sat", "to cats sat"), ("the two of us", "to of as um")])
  expect result.report(listed: 1) == """
    Items                          2
    Reading length                 7
    Matches                        3
    Substitutions                  3
    Omissions                      1
    Extras                         1
    Error rate                71.43%
    Shared 1-token fragments       3
      precision               42.86%
      recall                  42.86%
    Shared 2-token fragments       1
      precision               20.00%
      recall                  20.00%
    Shared 3-token fragments       0
      precision                0.00%
      recall                   0.00%
    Shared 4-token fragments       0
      precision                0.00%
      recall                   0.00%

    Commonest confusions
      2  "two" -> "to"

    Commonest omissions
      1  "the"

    Commonest extras
      1  "as"
    """
}

test "a rate that doesn't exist is n/a, and empty lists are left out" {
  report = graded([("a b", "a")]).report()
  expect report.contains("Shared 2-token fragments        0\n  precision                   n/a\n")
  expect report.contains("omissions") and not report.contains("confusions")
  expect not graded([("a", "b")]).report(listed: 0).contains("Commonest")
}

test "a token can't put control characters in a report" {
  expect graded([("a", "\u{1b}[2J")]).report().ends_with(`"a" -> "\u{1b}[2J"`)
}

test "a mistake in an invisible character can be seen in a report" {
  expect graded([("12\u{200f}", "12")]).report().ends_with(`"12\u{200f}" -> "12"`)
  expect graded([("a\u{1}", "a\u{2}")]).report().ends_with(`"a\u{1}" -> "a\u{2}"`)
}

test "two forms of one letter can be told apart in a confusion" {
  expect graded([("caf\u{e9}", "cafe\u{301}")]).report().ends_with(`"caf\u{e9}" -> "cafe\u{301}"`)
  expect graded([("caf\u{e9}", "cafe")]).report().ends_with(`"café" -> "cafe"`)
}

test "a system's name can't add a line to a report" {
  report = compare([], [], []).report("x\nx reliably beats y.\n", "y")
  expect not report.lines().has("x reliably beats y.")
}

test "a small value isn't shown as zero" {
  expect hundredths(0.0) == "0.00" and hundredths(0.0123) == "1.23" and hundredths(3.0) == "300.00"
  expect hundredths(-0.00004) == "-0.004" and hundredths(0.0000002) == "0.00002"
}

fn report_on(count: Size, first: Str, second: Str) -> Text {
  references = List.filled(count, Reference.words("a b"))
  compare(references, List.filled(count, words(first)), List.filled(count, words(second)))
    .report("old", "new")
}

test "a comparison's report opens with the verdict" {
  expect report_on(6, "a b", "a x").starts_with("old reliably beats new.\n")
  expect report_on(6, "a x", "x b").starts_with("No winner: resampling shows no reliable")
  expect report_on(1, "a b", "a x")
    .starts_with("No winner: old made fewer errors on 1 item, and at least 6 are needed.\n")
  expect report_on(2, "a x", "a b").starts_with("No winner: new made fewer errors on 2 items,")
}

test "where the errors don't confirm a lower rate, the report gives that system's total first" {
  TwoSystems { references, wordy, terse } = helpers.wordy_against_terse(6, 80, 14)
  line = "No winner: A made 108 errors and B made 100, which doesn't confirm A's lower rate."
  expect compare(references, wordy, terse).report().lines()[0] == line
  expect compare(references, terse, wordy).report("B", "A").lines()[0] == line
}

test "a total of one is one error" {
  references = List.filled(8, Reference.words("a b"))
  first = List.filled(7, words("a b")) + [words("a x")]
  second = List.filled(7, words("a x")) + [words("a b")]
  expect compare(references, first, second).report().lines()[0]
    == "No winner: A made 1 error and B made 7, which doesn't confirm A's lower rate."
}

test "large totals are written like the report's other figures" {
  references = List.filled(1006, Reference.words("(well) a b"))
  wordy = List.filled(1000, words("well a x")) + List.filled(6, words("well a b"))
  terse = List.filled(5, words("a b")) + List.filled(1001, words("a x"))
  expect compare(references, wordy, terse, Resampling { draws: 200 }).report().lines()[0]
    == "No winner: A made 1000 errors and B made 1001, which doesn't confirm A's lower rate."
}

test "a comparison's report keeps each system's figures under its name" {
  report = report_on(6, "x y", "a")
  expect report.starts_with("""
    new reliably beats old.
    Error rate of old minus new: 50.00 points
    95% interval: 50.00 to 50.00
    Resampled 10000 times, with seed 0

                                  old      new
    Items                           6        6
    Reading length                 12       12
    Matches                         0        6
    Substitutions                  12        0
    Omissions                       0        6
    Extras                          0        0
    Error rate                100.00%   50.00%
    """)

  expect report.ends_with("""
    Commonest confusions by old
      6  "a" -> "x"
      6  "b" -> "y"

    Commonest omissions by new
      6  "b"
    """)
}

// No setting is the default, and figures that could be mixed up are all different.
test "a comparison's report has both ends of the interval, and the caller's settings" {
  references = List.filled(7, Reference.words("a b c d e f g h"))
  first = List.filled(4, words("a b c d e f g h")) + List.filled(3, words("a b c d e f g h uh"))
  second = List.filled(2, words("a b c d e")) + List.filled(5, words("a x c d e f g"))
  result = compare(references, first, second, Resampling { confidence: 99, draws: 300, seed: -5 })
  expect (result.interval.low * 56.0).round() == -19.0
  expect (result.interval.high * 56.0).round() == -8.0
  expect result.report("new", "old", listed: 2) == """
    No winner: new made fewer errors on 7 items, and at least 8 are needed.
    Error rate of new minus old: -23.21 points
    99% interval: -33.93 to -14.29
    Resampled 300 times, with seed -5

                                  new     old
    Items                           7       7
    Reading length                 56      56
    Matches                        56      40
    Substitutions                   0       5
    Omissions                       0      11
    Extras                          3       0
    Error rate                  5.36%  28.57%
    Shared 1-token fragments       56      40
      precision                94.92%  88.89%
      recall                  100.00%  71.43%
    Shared 2-token fragments       49      28
      precision                94.23%  73.68%
      recall                  100.00%  57.14%
    Shared 3-token fragments       42      21
      precision                93.33%  67.74%
      recall                  100.00%  50.00%
    Shared 4-token fragments       35      14
      precision                92.11%  58.33%
      recall                  100.00%  40.00%

    Commonest extras by new
      3  "uh"

    Commonest confusions by old
      5  "b" -> "x"

    Commonest omissions by old
      7  "h"
      2  "f"
    """
}

test "reports list ten mistakes of each kind, or as many as the caller asks for" {
  references = List.filled_by(12, n => Reference.words("lost{n} a b meant{n} c d"))
  outputs = List.filled_by(12, n => words("a b said{n} c d added{n}"))
  result = compare(references, outputs, outputs, Resampling { draws: 200 })
  kind = each("\"lost", "\"meant", "\"added")
  expect result.first.report().count(kind) == 10
  expect result.first.report(listed: 11).count(kind) == 11
  expect result.report().count(kind) == 2 * 10
  expect result.report(listed: 11).count(kind) == 2 * 11
}

// The figures are written out, so that a change to the generator or the order of draws is noticed.
test "the same inputs and seed always give the same report" {
  references = List.filled(100, Reference.words("a ".repeat(10)))
  first = List.filled_by(100, n => words("a ".repeat(n * n % 11)))
  second = List.filled_by(100, n => words("a ".repeat(n % 7)))
  resampling = Resampling { draws: 200, seed: 42 }
  report = compare(references, first, second, resampling).report()
  expect compare(references, first, second, resampling).report() == report
  expect report.lines()[2] == "95% interval: -15.80 to -3.90"
}

// Random text seldom has the characters that are hard to show.
type Mark = char(Char) | hard(HardMark)

table HardMark | written: Str {
  quote        | "\""
  backslash    | "\\"
  escape_like  | `\u{1}`
  arrow        | " -> "
  newline      | "\n"
  control      | "\u{1}"
  no_break     | "\u{a0}"
  soft_hyphen  | "\u{ad}"
  direction    | "\u{200f}"
  override     | "\u{202e}"
  replacement  | "\u{fffd}"
}

fn text_of(marks: [Mark]) -> Text {
  marks
    .map(each_mark => match each_mark {
      :char(char) => "{char}"
      :hard(hard) => Text(hard.written)
    })
    .join("")
}

// Reads back the tokens that a line has in quotes.
fn tokens_in(line: Str) -> List<Text> {
  var tokens = List<Text>(), rest = line.char_list().reversed(), is_inside = false
  while rest.pop() is some(char) {
    if char == '"' {
      is_inside = not is_inside
      if is_inside { tokens.push("") }
    } else if is_inside {
      tokens[tokens.size - 1].push_char(if char == '\\' { read_escape(edit rest) } else { char })
    }
  }

  tokens
}

fn read_escape(edit rest: List<Char>) -> Char {
  first = rest.pop() else panic("a backslash ends the line")
  if first != 'u' { return first }
  var code = 0
  while rest.pop() is some(char) and char != '}' {
    if char.to_digit(16) is some(digit) { code = 16 * code + digit }
  }

  Char.of(u32(code)) else panic("an escape isn't a character")
}

fn can_be_seen(line: Str) -> Bool {
  line.char_list()
    .all(char => unicode.is_printable(char) and not unicode.is_default_ignorable(char))
}

test "each listed token can be seen, and read back exactly" (meant: List<Mark>, said: List<Mark>) {
  (expected, produced) = (text_of(meant), text_of(said))
  if expected == produced { return }
  references = [Reference.exact([expected]), Reference.exact([expected]), Reference.exact([])]
  lines = grade(references, [[produced], [], [produced]]).report().lines()
  expect lines.flat_map(line => tokens_in(line)) == [expected, produced, expected, produced]
  expect lines.all(line => can_be_seen(line))
}

// Two ways to write something. Those that aren't equivalent only look alike, or are compatible.
table Twins | one: Str           | other: Str        | are_equivalent: Bool {
  composed  | "\u{e9}"           | "e\u{301}"        | true
  angstrom  | "\u{212b}"         | "\u{c5}"          | true
  kelvin    | "K"                | "\u{212a}"        | true
  hangul    | "\u{1112}\u{1161}" | "\u{d558}"        | true
  reordered | "q\u{307}\u{323}"  | "q\u{323}\u{307}" | true
  ligature  | "\u{fb01}"         | "fi"              | false
  cyrillic  | "a"                | "\u{430}"         | false
}

test "just the confusions of equivalent tokens are written in ASCII, and can be read back" (
  before: List<Mark>,
  twins: Twins,
  after: List<Mark>,
) {
  expected = text_of(before) + twins.one + text_of(after)
  produced = text_of(before) + twins.other + text_of(after)
  references = [Reference.exact([expected]), Reference.exact([expected]), Reference.exact([])]
  lines = grade(references, [[produced], [], [produced]]).report().lines()
  [confusion, omission, extra] = lines.filter(line => line.has('"')) else panic("three are listed")
  expect tokens_in(confusion) == [expected, produced] and can_be_seen(confusion)
  expect omission == "  1  {quoted(expected)}" and extra == "  1  {quoted(produced)}"

  if twins.are_equivalent {
    expect confusion.is_ascii()
  } else {
    expect confusion == "  1  {quoted(expected)} -> {quoted(produced)}"
  }
}

test "no name adds a line to a report, or anything that can't be seen" (name: List<Mark>) {
  (count, first, second) = each((6, "a", "b"), (6, "b", "a"), (1, "a", "b"), (1, "b", "c"))
  result = compare(
    List.filled(count, Reference.words("a")),
    List.filled(count, words(first)),
    List.filled(count, words(second)),
    Resampling { draws: 200 },
  )

  lines = result.report(text_of(name), text_of(name)).lines()
  expect lines.size == result.report().lines().size
  expect lines.all(line => can_be_seen(line))
}

test "a grade's groups are all listed, between its figures and its mistakes" {
  (result, listed) = (speakers(), each(0, 1, 10))
  figures_alone = result.overall.report(listed: 0)
  groups = """
    Groups
      Name   Items  Reading length  Substitutions  Omissions  Extras  Error rate
      ""         1               0              0          0       2     200.00%
      "Ann"      1               3              0          1       0      33.33%
      "ann"      1               3              1          0       0      33.33%
      "bo"       2               5              1          0       0      20.00%
    """

  expect figures_alone.contains(" 45.45%\n")
  expect result.report(listed)
    == result.overall.report(listed).replace(figures_alone, "{figures_alone}\n\n{groups}")
}

test "an empty collection's grade has no table of groups" {
  expect graded_by_group([]).report() == graded([]).report()
}

test "a group's name is quoted and escaped in either report" {
  (name, shown) = ("a\"b\u{200f}", `  "a\"b\u{200f}"  `)
  expect graded_by_group([(name, "a", "a")]).report().contains(shown)
  expect compared_by_group([for_first(name)]).report().contains(shown)
}

test "each group's name can be seen, and read back exactly" (marks: List<Mark>) {
  name = text_of(marks)
  lines = graded_by_group([(name, "a", "a")]).report().lines()
    + compared_by_group([for_first(name)], Resampling { draws: 200 }).report(listed: 0).lines()
  expect lines.flat_map(line => tokens_in(line)) == [name, name]
  expect lines.all(line => can_be_seen(line))
}

test "a comparison's opening lines count its groups" {
  (groups, headline, counted_groups) = each(
    (6, "A reliably beats B.", "6 groups"),
    (5, "No winner: A made fewer errors on 5 groups, and at least 6 are needed.", "5 groups"),
    (1, "No winner: A made fewer errors on 1 group, and at least 6 are needed.", "1 group"),
  )

  lines = compared_by_group(dealt_into(groups)).report().lines()
  expect lines[0] == headline
  expect lines[3] == "Resampled 10000 times over {counted_groups}, with seed 0"
}

test "the second system wins on six groups of two items, and not on five" {
  (groups, headline) = each(
    (6, "B reliably beats A."),
    (5, "No winner: B made fewer errors on 5 groups, and at least 6 are needed."),
  )

  items = List.filled_by(2 * groups, at => for_second("{at / 2}"))
  expect compared_by_group(items).report().lines()[0] == headline
}

test "a group of silence has a rate and a difference, and is listed by them" {
  report = compare_by_group(
    [Reference.words(""), Reference.words("a b c d")],
    [words("uh um"), words("a b c d")],
    [words(""), words("a b c x")],
    ["quiet", "talk"],
  ).report(listed: 0)

  expect report.lines()[1] == "Error rate of A minus B: 25.00 points"
  expect report.ends_with("""
    Groups
      Name     Items  A errors   A rate  B errors  B rate  Difference (points)
      "talk"       1         0    0.00%         1  25.00%               -25.00
      "quiet"      1         2  200.00%         0   0.00%               200.00
    """)
}

test "ignoring case leaves two forms of one letter apart, in a report by group" {
  ignoring = Ignoring { case: true }
  report = compare_by_group(
    [Reference.words("CAF\u{c9}", ignoring)],
    [words("caf\u{e9}", ignoring)],
    [words("cafe\u{301}", ignoring)],
    ["ann"],
  ).report()

  expect not report.contains(" by A")
  expect report.ends_with("Commonest confusions by B\n  1  " + `"caf\u{e9}" -> "cafe\u{301}"`)
}

test "where the groups don't confirm a lower rate, the report says how many there are" {
  expect compared_by_group(helpers.seven_groups_to_one()).report().lines()[0]
    == "No winner: A made 10 errors and B made 70, "
      + "which over 8 groups doesn't confirm A's lower rate."
}

test "tied groups are counted too, and a large number has no commas" {
  tied = List.filled_by(992, at => helpers.NamedOutputs {
    name: "tie {at}",
    first: "a b",
    second: "a b",
  })

  result = compared_by_group(helpers.seven_groups_to_one() + tied, Resampling {
    confidence: 93,
    draws: 2000,
  })

  lines = result.report().lines()
  expect lines[0]
    == "No winner: A made 10 errors and B made 70, "
      + "which over 1000 groups doesn't confirm A's lower rate."
  expect lines[3] == "Resampled 2000 times over 1000 groups, with seed 0"
}

test "a comparison's groups are all listed, between its figures and its mistakes" {
  result = compared_by_group(helpers.small_and_large())
  without_mistakes = """
    No winner: resampling shows no reliable difference.
    Error rate of old minus new: -35.00 points
    95% interval: -50.00 to 100.00
    Resampled 10000 times over 2 groups, with seed 0

                                 old     new
    Items                         10      10
    Reading length                20      20
    Matches                       18      11
    Substitutions                  2       9
    Omissions                      0       0
    Extras                         0       0
    Error rate                10.00%  45.00%
    Shared 1-token fragments      18      11
      precision               90.00%  55.00%
      recall                  90.00%  55.00%
    Shared 2-token fragments       9       1
      precision               90.00%  10.00%
      recall                  90.00%  10.00%
    Shared 3-token fragments       0       0
      precision                  n/a     n/a
      recall                     n/a     n/a
    Shared 4-token fragments       0       0
      precision                  n/a     n/a
      recall                     n/a     n/a

    Groups
      Name   Items  old errors  old rate  new errors  new rate  Difference (points)
      "bo"       9           0     0.00%           9    50.00%               -50.00
      "ann"      1           2   100.00%           0     0.00%               100.00
    """

  expect result.report("old", "new", listed: 0) == without_mistakes
  expect result.report("old", "new", listed: 1) == """
    {without_mistakes}

    Commonest confusions by old
      1  "a" -> "x"

    Commonest confusions by new
      9  "b" -> "x"
    """
}

test "an empty collection's comparison has no table of groups" {
  expect compared_by_group([]).report()
    == compare([], [], []).report().replace("10000 times", "10000 times over 0 groups")
}

test "a system's name is just as harmless in a table of groups" (name: List<Mark>) {
  result = compared_by_group([for_first("bo")], Resampling { draws: 200 })
  lines = result.report(text_of(name), text_of(name)).lines()
  expect lines.size == result.report().lines().size
  expect lines.all(line => can_be_seen(line))
}
