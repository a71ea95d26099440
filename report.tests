import ./tests/helpers { graded }

test "a grade's report has its figures and its commonest mistakes" {
  result = graded([("two (big) cats sat", "to cats sat"), ("the two of us", "to of as um")])
  expect result.report(listed: 1) == """
    Items                          2
    Reading length                 7
    Matches                        3
    Substitutions                  3
    Omissions                      1
    Extras                         1
    Error rate                71.43%
    Shared 1-token fragments       3
      precision               42.86%
      recall                  42.86%
    Shared 2-token fragments       1
      precision               20.00%
      recall                  20.00%
    Shared 3-token fragments       0
      precision                0.00%
      recall                   0.00%
    Shared 4-token fragments       0
      precision                0.00%
      recall                   0.00%

    Commonest confusions
      2  "two" -> "to"

    Commonest omissions
      1  "the"

    Commonest extras
      1  "as"
    """
}

test "a rate that doesn't exist is n/a, and empty lists are left out" {
  report = graded([("a b", "a")]).report()
  expect report.contains("Shared 2-token fragments        0\n  precision                   n/a\n")
  expect report.contains("omissions") and not report.contains("confusions")
  expect not graded([("a", "b")]).report(listed: 0).contains("Commonest")
}

test "a token can't put control characters in a report" {
  expect graded([("a", "\u{1b}[2J")]).report().ends_with("\"a\" -> \"\u{fffd}[2J\"")
}

test "a small value isn't shown as zero" {
  expect hundredths(0.0) == "0.00" and hundredths(0.0123) == "1.23" and hundredths(3.0) == "300.00"
  expect hundredths(-0.00004) == "-0.004" and hundredths(0.0000002) == "0.00002"
}

fn report_on(count: Size, first: Str, second: Str) -> Text {
  references = List.filled(count, Reference.words("a b"))
  compare(references, List.filled(count, words(first)), List.filled(count, words(second)))
    .report("old", "new")
}

test "a comparison's report opens with the verdict" {
  expect report_on(6, "a b", "a x").starts_with("old reliably beats new.\n")
  expect report_on(6, "a x", "x b").starts_with("No winner: resampling shows no reliable")
  expect report_on(1, "a b", "a x")
    .starts_with("No winner: the numbers of errors differ on 1 item, and at least 6 are needed.\n")
}

test "a comparison's report keeps each system's figures under its name" {
  report = report_on(6, "x y", "a")
  expect report.starts_with("""
    new reliably beats old.
    Error rate of old minus new: 50.00 points
    95% interval: 50.00 to 50.00
    Resampled 10000 times, with seed 0

                                  old      new
    Items                           6        6
    Reading length                 12       12
    Matches                         0        6
    Substitutions                  12        0
    Omissions                       0        6
    Extras                          0        0
    Error rate                100.00%   50.00%
    """)

  expect report.ends_with("""
    Commonest confusions by old
      6  "a" -> "x"
      6  "b" -> "y"

    Commonest omissions by new
      6  "b"
    """)
}
