import system { FakeDisk, FakeLog, FakeStdout }

with Fs, Disk, FileInfo, FileControl = FakeDisk.new()

fn run() -> Text {
  var stdout = FakeStdout.new()
  code = with Console = edit stdout, Log = FakeLog.new() { main() }
  expect code == 0
  stdout.out.utf8_lossy().trim()
}

test "the client learns from its first run on, and starts afresh after a refused text" {
  expect run() == "tls and gzip failed"
  for _ in 0..7 { _ = run() }
  for _ in 0..3 { expect run() == "tls worked" }

  io.save("learned.json", "hello")
  expect run() == "tls and gzip failed"
  expect run() == "tls worked"
}
