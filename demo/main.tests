import system { FakeLog, FakeStdout }

test "the demo explains the missing thousand, and finds each bug" {
  var stdout = FakeStdout.new()
  code = with Console = edit stdout, Log = FakeLog.new() { main() }
  printed = stdout.out.utf8_lossy()
  expect code == 0
  expect printed.contains("Report from clean: repeated\n")
  expect printed.contains("  10000  12495000  Opening\n")
  expect printed.contains("   9000  11873958  Closing\n4 discrepancies\n")
  expect printed.ends_with("Check inv41 and inv42 in the source (load: lost inv41-all/2)\n")
}
