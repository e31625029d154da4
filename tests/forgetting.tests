// What `forget` drops, and what can make the peer troubled again.

import fallback { Fallback }
import /core/samples { names, standard_features, web_features }
import ./helpers/client { blamed, peer, settle, start, try_once, waits }
import ./helpers/features { dropped, gzip }

test "blame is remembered for one peer, until it's forgotten" {
  var learner = Fallback(web_features())
  faults = [names(["keep-alive"]), names(["gzip", "ranges"])]
  expect dropped(web_features(), settle(edit learner, faults))
    == names(["keep-alive", "pipelining", "ranges"])
  expect blamed(learner) == faults
  expect dropped(web_features(), learner.propose("other", start).features).is_empty()
  expect learner.troubled_peers() == [peer]

  learner.forget(peer)
  expect dropped(web_features(), learner.propose(peer, start).features).is_empty()
}

test "forgetting a peer drops the wait of the user's lifted blame" {
  var learner = Fallback(standard_features)
  learner.blame(peer, "gzip", start)
  expect try_once(edit learner, [], 10m).purpose == :retest(gzip)
  expect blamed(learner).is_empty() and learner.troubled_peers() == [peer]

  (forgets, wait) = each((false, 20m), (true, 10m))
  if forgets { learner.forget(peer) }
  learner.blame(peer, "gzip", start + 11m)
  expect waits(learner) == [wait]
}

test "a late failure of the best set makes a forgotten peer troubled again" {
  var learner = Fallback(standard_features)
  best = learner.propose(peer, start)
  learner.forget(peer)
  learner.report(best, :failed, start)
  expect learner.troubled_peers() == [peer] and blamed(learner).is_empty()
  expect learner.propose(peer, start).purpose == :baseline
}

test "a probe's report doesn't bring back a forgotten peer" {
  var learner = Fallback(web_features())
  _ = try_once(edit learner, [gzip])
  baseline = learner.propose(peer, start)
  learner.forget(peer)
  learner.report(baseline, each(:worked, :failed), start)
  expect learner.troubled_peers().is_empty()
}
