// A client is saved and restored, with the same features and options.

import fallback { Fallback }
import /core/samples { names }
import ./client { blamed, boot, peer, settle, start, today }
import ./traffic { busy_features }

const gzip = names(["gzip"])
const all_but_gzip = Set.of(busy_features.map(feature => feature.name)).difference(gzip)

fn restarted(learner: Fallback, after: Duration, downtime: Duration) -> Fallback {
  Fallback.restore(learner.save(start + after, today), busy_features, boot, today + downtime)
}

fn blaming_gzip() -> Fallback {
  var learner = Fallback(busy_features)
  _ = settle(edit learner, [gzip])
  learner
}

test "the time between runs counts towards a wait, unless the calendar has gone back" {
  (downtime, left) = each((5m, 60s), (-24h * 365, 6m))
  var learner = restarted(blaming_gzip(), 4m, downtime)
  early = learner.propose(peer, boot + left - each(1ms, 1us))
  expect early.purpose == :best and early.features == all_but_gzip

  retest = learner.propose(peer, boot + left)
  expect retest.purpose == :retest(gzip) and retest.features == names(["tls", "gzip"])
}

test "a wait that ended between runs makes the first proposal a retest" {
  var learner = restarted(blaming_gzip(), 4m, 24h)
  expect learner.propose(peer, boot).purpose == :retest(gzip)
}

test "a retest from before the save is ignored, and is repeated after its wait" {
  var earlier = blaming_gzip()
  lost = earlier.propose(peer, start + 10m)
  var learner = restarted(earlier, 10m, 0s)
  expect learner.propose(peer, boot).purpose == :best
  learner.report(lost, each(:worked, :failed), boot + 1m)
  expect blamed(learner) == [gzip]

  learner.report(learner.propose(peer, boot + 10m), :worked, boot + 10m)
  expect learner.troubled_peers().is_empty()
}

test "a healthy peer's failure from before the save opens no search, even two runs later" {
  var learner = Fallback(busy_features)
  lost = learner.propose(peer, start)
  for _ in 0..each(1, 2) {
    learner = restarted(learner, 0s, 0s)
    _ = learner.propose(peer, boot)
  }

  learner.report(lost, :failed, boot)
  expect learner.troubled_peers().is_empty()
}
