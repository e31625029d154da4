// How a wait grows when the user blames a feature again.

import fallback { Fallback, Purpose }
import /core/catalog { Names }
import /core/samples { avoids, names }
import ./client { peer, start, today, try_once }
import ./traffic { busy_features }

const gzip = names(["gzip"])
const gzip_with_h2 = names(["gzip", "h2"])

fn waits(learner: Fallback) -> List<Duration> { learner.blames(peer).map(blame => blame.wait) }

fn restarted(learner: Fallback, after: Duration) -> Fallback {
  Fallback.restore(learner.save(start + after, today), busy_features, start + after, today)
}

// Returns a week's proposals, and the minute of each failure with the wait that followed it.
fn blame_gzip_for_a_week(restarts: Bool) -> (List<(Purpose, Names)>, List<(Int, Duration)>) {
  var learner = Fallback(busy_features)
  var proposals = List<(Purpose, Names)>(), failures = List<(Int, Duration)>()
  for minute in 0..7 * 1440 {
    attempt = try_once(edit learner, [gzip_with_h2], 1m * minute)
    proposals.push((attempt.purpose, attempt.features))
    if not avoids(attempt.features, [gzip_with_h2]) {
      learner.blame(peer, "gzip", start + 1m * minute)
      failures.push((minute, waits(learner)[0]))
    }

    if restarts { learner = restarted(learner, 1m * minute) }
  }

  (proposals, failures)
}

test "blaming one feature of a bad pair backs off, and restarts change no proposal" {
  (proposals, failures) = blame_gzip_for_a_week(restarts: false)
  expect failures[..4] == [(0, 10m), (11, 20m), (32, 40m), (73, 80m)]
  expect failures.size <= 20 and failures[failures.size - 1].1 == 24h
  expect blame_gzip_for_a_week(restarts: true).0 == proposals
}

test "once a best set has worked, the peer is healthy and new blame waits first_wait" {
  var learner = Fallback(busy_features)
  learner.blame(peer, "gzip", start)
  for minute in 0..10 { _ = try_once(edit learner, [], 1m * minute) }
  expect try_once(edit learner, [], 10m).purpose == :retest(gzip) and waits(learner).is_empty()

  best = try_once(edit learner, [], 11m)
  expect best.purpose == :best and best.features.size == busy_features.size
  expect learner.troubled_peers().is_empty()

  learner.blame(peer, "gzip", start + 12m)
  expect waits(learner) == [10m]
}
