// Some of the limits that README.md gives, and their remedies.

import fallback { Fallback, Feature, Options }
import /core/samples { names, score, standard_features }
import ./helpers/client { blamed, day, each_minute, last_best, peer, start, try_once }
import ./helpers/features { gzip, requiring }
import ./helpers/texts { restarted }

test "a feature that takes the peer down past the next baseline is never blamed" {
  downtime = each(90s, 30s)
  var learner = Fallback(standard_features), time = 0s, up_at = 0s, failures = 0
  attempts = each_minute(edit learner, 0, 100, set => {
    if set.has("gzip") and time >= up_at { up_at = time + downtime }
    is_up = time >= up_at
    if not is_up { failures += 1 }
    time += 1m
    is_up
  })

  if downtime == 90s {
    expect failures == 100 and blamed(learner).is_empty()
    for minute, attempt in attempts {
      expect attempt.purpose == if minute % 2 == 0 { :best } else { :baseline }
    }
  } else {
    expect failures == 10 and blamed(learner) == [gzip]
  }
}

test "a peer that insists on an optional feature fails another's every retest" {
  var learner = Fallback(standard_features)
  learner.blame(peer, "gzip", start)
  for minute, attempt in each_minute(edit learner, 0, 100, set => set.has("h2")) {
    expect (attempt.purpose is :retest(_)) == (minute is 10 | 31 | 72)
    if attempt.purpose is :retest(_) { expect attempt.features == names(["tls", "gzip"]) }
  }

  expect blamed(learner) == [gzip]
}

test "requiring the feature that a peer insists on lets another's retest work" {
  var learner = Fallback(requiring("h2"))
  learner.blame(peer, "gzip", start)
  retest = each_minute(edit learner, 0, 11, set => set.has("h2"))[10]
  expect retest.purpose == :retest(gzip) and retest.features == names(["tls", "gzip", "h2"])
  expect blamed(learner).is_empty()
}

test "a pair that stands for a group can outlast a partial repair, until the peer is forgotten" {
  features: List<Feature> = [
    Feature { name: "a", value: 3 },
    Feature { name: "b", value: 14 },
    Feature { name: "c", value: 19 },
    Feature { name: "d", value: 17 },
    Feature { name: "e", value: 20, prerequisites: ["d"] },
    Feature { name: "f", value: 1 },
  ]

  var learner = Fallback(features)
  _ = each_minute(edit learner, 0, day, set => set.size <= 2)
  stuck = last_best(each_minute(edit learner, day, 8 * day, set => not set.has("c")))
  expect stuck == names(["d", "e"]) and score(features, stuck).0 == 37

  learner.forget(peer)
  best = last_best(each_minute(edit learner, 8 * day, 8 * day + 100, set => not set.has("c")))
  expect blamed(learner) == [names(["c"])] and score(features, best).0 == 55
}

test "making a required feature optional reopens no blame, until the peer is forgotten" {
  pair = names(["gzip", "tls"])
  var learner = Fallback(standard_features)
  _ = each_minute(edit learner, 0, 100, set => not set.has_all(pair))
  expect blamed(learner) == [gzip]

  features = standard_features.map(feature => Feature { ..feature, is_required: false })
  learner = restarted(learner, features, start + 100m, start + 100m)
  stuck = last_best(each_minute(edit learner, 100, 200, set => not set.has_all(pair)))
  expect score(features, stuck).0 == 124

  learner.forget(peer)
  best = last_best(each_minute(edit learner, 200, 300, set => not set.has_all(pair)))
  expect blamed(learner) == [pair]
  expect not best.has("tls") and score(features, best).0 == 163
}

test "a daily client fails every second attempt, unless its longest wait is raised" {
  (options, expected) = each((Options {}, 183), (Options { longest_wait: 24h * 30 }, 22))
  var learner = Fallback(standard_features, options), failures = 0
  learner.blame(peer, "gzip", start)
  for days in 1..=365 {
    if try_once(edit learner, [gzip], 24h * days).features.has("gzip") { failures += 1 }
  }

  expect failures == expected
}
