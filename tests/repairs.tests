// A peer takes only a few features at once, and is then repaired in part.

import fallback { Fallback }
import /core/catalog { Names }
import /core/samples { avoids, names, numbered_features, score }
import ./client { peer, start }

const day = 1440

// Makes an attempt each minute, and returns the last best set.
fn run(edit learner: Fallback, from: Int, until: Int, works: fn(Names) -> Bool) -> Names {
  var best = names([])
  for minute in from..until {
    now = start + 1m * minute
    attempt = learner.propose(peer, now)
    learner.report(attempt, if works(attempt.features) { :worked } else { :failed }, now)
    if attempt.purpose is :best { best = attempt.features }
  }

  best
}

test "a peer that took two features gets all back but the one that's still broken" {
  (count, value) = each((6, 15), (12, 66))
  features = numbered_features(count)
  broken = features[count - 1].name
  var learner = Fallback(features)
  _ = run(edit learner, 0, day, set => set.size <= 2)
  best = run(edit learner, day, 8 * day, set => not set.has(broken))
  expect score(features, best) == (value, count - 1)
}
