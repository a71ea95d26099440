import system { FakeLog, FakeStdout }

test "the new recognizer wins, and the old one's commonest confusion is listed" {
  var stdout = FakeStdout.new()
  code = with Console = edit stdout, Log = FakeLog.new() { main() }
  expect code == 0
  report = stdout.out.utf8_lossy()
  expect report.starts_with("new reliably beats old.\n")
  expect report.contains("Commonest confusions by old\n  3  \"two\" -> \"to\"\n")
}
