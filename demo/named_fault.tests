import system { FakeLog, FakeStdout }

test "the client drops gzip after one failure" {
  var stdout = FakeStdout.new()
  code = with Console = edit stdout, Log = FakeLog.new() { main() }
  expect code == 0
  expect stdout.out.utf8_lossy() == "tls and gzip\ntls\n"
}
