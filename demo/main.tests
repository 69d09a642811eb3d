import system { FakeLog, FakeStdout }

test "the edited timeout is for now, and is context for later" {
  var stdout = FakeStdout.new()
  code = with Console = edit stdout, Log = FakeLog.new() { main() }
  expect code == 0
  printed = stdout.out.utf8_lossy()
  expect printed.contains("@@ -3,3 +3,3 @@\n host = example.org\n-timeout = 5\n+timeout = 30\n log")
  expect printed.contains("+port = 8080\n host = example.org\n timeout = 30\n+debug = true\n")
  expect printed.contains("-timeout = 30\n+timeout = 5\n")
}
