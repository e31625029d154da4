// What `forget` drops, and what can make the peer troubled again.

import fallback { Fallback }
import /core/samples { standard_features }
import ./helpers/client { blamed, peer, start, try_once, waits }
import ./helpers/features { gzip }

test "forgetting a peer drops the wait of the user's lifted blame" {
  var learner = Fallback(standard_features)
  learner.blame(peer, "gzip", start)
  expect try_once(edit learner, [], 10m).purpose == :retest(gzip)
  expect blamed(learner).is_empty() and learner.troubled_peers() == [peer]

  (forgets, wait) = each((false, 20m), (true, 10m))
  if forgets { learner.forget(peer) }
  learner.blame(peer, "gzip", start + 11m)
  expect waits(learner) == [wait]
}

test "a late failure of the best set makes a forgotten peer troubled again" {
  var learner = Fallback(standard_features)
  best = learner.propose(peer, start)
  learner.forget(peer)
  learner.report(best, :failed, start)
  expect learner.troubled_peers() == [peer] and blamed(learner).is_empty()
  expect learner.propose(peer, start).purpose == :baseline
}
