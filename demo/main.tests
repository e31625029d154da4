import system { FakeLog, FakeStdout }

test "the client finds the bad pair, recovers, and rides out the outage" {
  var stdout = FakeStdout.new()
  code = with Console = edit stdout, Log = FakeLog.new() { main() }
  expect code == 0
  expect stdout.out.utf8_lossy().trim() == """
    0:00  tls gzip keep-alive pipelining ranges  failed  best
    0:01  tls .    .          .          .       worked  baseline
    0:02  tls gzip keep-alive pipelining ranges  failed  probe
    0:03  tls gzip keep-alive .          .       worked  probe
    0:04  tls gzip keep-alive pipelining .       failed  probe
    0:05  tls .    keep-alive pipelining .       worked  probe
    0:06  tls .    .          .          .       worked  baseline
    0:07  tls gzip keep-alive pipelining .       failed  probe
    0:08  tls .    .          .          .       worked  baseline
    0:09  tls gzip keep-alive pipelining .       failed  probe
    0:10  tls .    .          .          .       worked  baseline
    0:11  tls gzip keep-alive .          ranges  worked  best
    0:18  tls gzip keep-alive pipelining .       failed  retest of pipelining with gzip
    0:19  tls gzip keep-alive .          ranges  worked  best
    0:35  tls gzip keep-alive pipelining .       worked  retest of pipelining with gzip
    0:36  tls gzip keep-alive pipelining ranges  worked  best
    0:41  tls gzip keep-alive pipelining ranges  failed  best
    0:42  tls .    .          .          .       failed  baseline
    0:43  tls gzip keep-alive pipelining ranges  worked  best
    """
}
