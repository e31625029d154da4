// A fault of three or more features is blamed on a pair, until that pair has worked alone.

import /core/samples { names, web_features }
import ./helpers/client { blamed, peer, settle, start, taught, try_once }
import ./helpers/features { dropped, gzip }

const triple = names(["gzip", "ranges", "trailers"])

test "a fault of three features is retested whole, until the third is ruled out" {
  var learner = taught(web_features(), [triple])
  expect try_once(edit learner, [triple], 10m).features.has_all(triple)
  expect dropped(web_features(), settle(edit learner, [gzip], 10m)) == names(["gzip", "trailers"])
  for _ in 0..4 { _ = try_once(edit learner, [gzip], 20m) }
  expect blamed(learner) == [triple, gzip]
  expect dropped(web_features(), settle(edit learner, [gzip], 20m)) == gzip
}

test "a fault of three features isn't forgotten when two of them work alone" {
  var learner = taught(web_features(), [triple])
  _ = settle(edit learner, [gzip], 5m)
  _ = settle(edit learner, [gzip], 10m)

  // Now gzip works again, except with the other two.
  for _ in 0..10 {
    attempt = try_once(edit learner, [triple], 15m)
    expect attempt.purpose is :retest(_) or not attempt.features.has_all(triple)
  }
}

test "a pair's retest alone doesn't make its group wait again" {
  var learner = taught(web_features(), [triple])
  _ = settle(edit learner, [gzip], 5m)
  for _ in 0..5 { _ = try_once(edit learner, [], 15m) }
  expect learner.troubled_peers().is_empty()
}

test "a pair's late success alone doesn't repeat its group's retest" {
  var learner = taught(web_features(), [triple])
  _ = settle(edit learner, [gzip], 5m)
  alone = learner.propose(peer, start + 10m)
  for _ in 0..3 { _ = try_once(edit learner, [triple], 15m) }
  expect learner.propose(peer, start + 20m).features.has_all(triple)
  learner.report(alone, :worked, start + 20m)
  for _ in 0..2 { expect learner.propose(peer, start + 29m).purpose == :best }
  expect learner.propose(peer, start + 30m).purpose == :retest(triple)
}
