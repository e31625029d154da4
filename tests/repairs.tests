// A peer that changes gets back the features that now work.

import fallback { Fallback }
import /core/samples { Letter, Sample, is_best, names, web_features }
import ./helpers/client { peer, settle, start, taught, try_once }
import ./helpers/features { dropped, gzip }

test "a repaired peer gets its feature back after the wait, and no sooner" {
  var learner = taught(web_features(), [gzip])
  expect dropped(web_features(), try_once(edit learner, [], 10m - 1us).features) == gzip

  retest = try_once(edit learner, [], 10m)
  expect retest.purpose == :retest(gzip) and retest.features == names(["tcp", "tls", "gzip"])
  expect dropped(web_features(), try_once(edit learner, [], 10m).features).is_empty()
  expect learner.troubled_peers().is_empty()
}

test "a peer that comes to insist on a blamed feature isn't lost" {
  var learner = taught(web_features(), [gzip])
  for minute in 0..15 {
    now = start + 1m * minute
    attempt = learner.propose(peer, now)
    learner.report(attempt, if attempt.features.has("gzip") { :worked } else { :failed }, now)
  }

  expect learner.troubled_peers().is_empty()
}

test "when a peer's faults change, the best set follows" (
  sample: Sample,
  before: List<(Letter, Letter)>,
  after: List<(Letter, Letter)>,
) {
  var learner = Fallback(sample.features())
  _ = settle(edit learner, sample.faults(before))

  // Six features make at most 21 blames, and each round retests one.
  faults = sample.faults(after)
  for _ in 0..21 { _ = settle(edit learner, faults, 10m) }
  expect is_best(sample.features(), faults, settle(edit learner, faults, 10m))
}
