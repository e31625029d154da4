// A peer that takes only a few features at once has many bad groups. They mustn't pile up, and the
// limit on them mustn't keep features out after a partial repair.

import fallback { Fallback, Options }
import json
import random
import /core/samples { avoids, is_best, names, numbered_features, score }
import /core/snapshot { Snapshot }
import ./helpers/client { blamed, day, each_minute, last_best, peer, start }
import ./helpers/features { draw_features }
import ./helpers/texts { today }

test "groups don't pile up for a lossy peer that takes any three features" {
  var learner = Fallback(numbered_features(12), Options { longest_wait: 10m })
  var rng = random.new(1), most_groups = 0
  for second in 0..20_000 {
    now = start + 1s * second
    attempt = learner.propose(peer, now)
    works = attempt.features.size <= 3 and rng.below(5) > 0
    learner.report(attempt, if works { :worked } else { :failed }, now)
    most_groups = max(most_groups, blamed(learner).count(set => set.size > 2))
  }

  expect most_groups == 12
}

test "groups don't pile up for a peer that stays as it is, even on a lossy link" (seed: u16) {
  set_time_limit(120s)
  var rng = random.new(seed)
  features = draw_features(edit rng)
  limit = 1 + rng.below(4)
  loss_percent = rng.below(11)
  var learner = Fallback(features, Options { longest_wait: 1h })
  for hour in 0..48 {
    _ = each_minute(edit learner, 60 * hour, 60 * (hour + 1), set => {
      set.size <= limit and rng.below(100) >= loss_percent
    })

    expect learner.blames(peer).count(blame => blame.features.size > 2) <= features.size
  }
}

test "a peer that took two features gets all back but the one that's still broken" {
  (count, value) = each((6, 15), (12, 66))
  features = numbered_features(count)
  broken = features[count - 1].name
  var learner = Fallback(features)
  _ = each_minute(edit learner, 0, day, set => set.size <= 2)
  best = last_best(each_minute(edit learner, day, 8 * day, set => not set.has(broken)))
  expect score(features, best) == (value, count - 1)
}

test "so does one that took any few, whichever feature is still broken" {
  features = numbered_features(8)
  limit = each(1..=4)
  faults = [names([features[each(0..8)].name])]
  var learner = Fallback(features)
  _ = each_minute(edit learner, 0, day, set => set.size <= limit)
  attempts = each_minute(edit learner, day, 8 * day, set => avoids(set, faults))
  expect is_best(features, faults, last_best(attempts))
}

test "a learner that an earlier version left at the limit recovers too, over restarts" {
  // With waits of a day it's still at the limit when it's saved. That version counted no failures.
  features = numbered_features(12)
  var learner = Fallback(features, Options { first_wait: 24h })
  _ = each_minute(edit learner, 0, 3 * day, set => set.size <= 2)
  _ = each_minute(edit learner, 3 * day, 5 * day, set => not set.has("f11"))
  var saved = Snapshot.read(learner.save(start + 24h * 5, today))
  edit known = saved.peers.get(peer) else panic("it's troubled")
  expect known.blames.count(blame => blame.features.size > 2) == 12
  for edit blame in known.blames { blame.earlier_failures = 0 }

  var text = json.encode(saved), best = names([])
  for days in 5..12 {
    learner = Fallback.restore(text, features, start + 24h * days, today, saved.options)
    attempts = each_minute(edit learner, days * day, (days + 1) * day, set => not set.has("f11"))
    best = last_best(attempts)
    text = learner.save(start + 24h * (days + 1), today)
  }

  expect score(features, best).0 == 66
}

test "whatever was blamed before, all that works comes back once the rest is blamed" (seed: u16) {
  set_time_limit(120s)
  var rng = random.new(seed)
  features = draw_features(edit rng)
  var learner = Fallback(features, Options { longest_wait: 1h })
  for round in 0..2 {
    limit = 1 + rng.below(4)
    repaired_at = (2 * round + 1) * day
    _ = each_minute(edit learner, repaired_at - day, repaired_at, set => set.size <= limit)

    // A feature that other blame keeps out of the best set is never searched for.
    broken = List.filled_by(1 + rng.below(2), _ => features[rng.below(features.size)].name)
    for name in broken { learner.blame(peer, name, start + 1m * repaired_at) }
    faults = broken.map(name => names([name]))
    attempts = each_minute(edit learner, repaired_at, repaired_at + day, set => avoids(set, faults))
    expect is_best(features, faults, last_best(attempts))
  }
}
