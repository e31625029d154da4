// A lone caller's search blames a real fault, and not an outage or a chance failure.

import fallback { Fallback, Feature, Options }
import /core/samples { Letter, Sample, is_best, names, numbered_features, web_features }
import ./helpers/client { blamed, peer, settle, start, try_once }
import ./helpers/features { dropped, gzip, outage, ranges }

test "a healthy peer gets everything, and takes no memory" {
  var learner = Fallback(web_features())
  expect dropped(web_features(), try_once(edit learner, []).features).is_empty()
  expect learner.troubled_peers().is_empty()
}

test "an outage blames nothing, however long it lasts" {
  var learner = Fallback(web_features())
  for _ in 0..each(1..12) { _ = try_once(edit learner, [outage]) }
  expect dropped(web_features(), settle(edit learner, [])).is_empty()
  expect learner.troubled_peers().is_empty()
}

test "an outage only delays finding a real fault" {
  var learner = Fallback(web_features())
  faults = [names(["gzip", "ranges"])]
  for _ in 0..each(0..16) { _ = try_once(edit learner, faults) }
  for _ in 0..each(1..10) { _ = try_once(edit learner, [outage]) }
  expect dropped(web_features(), settle(edit learner, faults)) == ranges
  expect blamed(learner) == faults
}

test "blame waits for as many confirmations as were asked for" {
  confirmations = each(1, 2, 5, 20)
  var learner = Fallback([Feature { name: "gzip" }], Options { confirmations }), failures = 0
  while blamed(learner).is_empty() {
    if try_once(edit learner, [gzip]).features.has("gzip") { failures += 1 }
  }

  // The first failure and its repeat come before those.
  expect failures == 2 + confirmations
}

test "three chance failures never blame a healthy peer" {
  first = each(1..12)
  second = first + each(1..16)
  var learner = Fallback(web_features())
  for i in 0..60 {
    attempt = learner.propose(peer, start)
    learner.report(attempt, if [0, first, second].has(i) { :failed } else { :worked }, start)
    expect blamed(learner).is_empty()
  }
}

test "a healthy peer soon has everything again after two chance failures" {
  var learner = Fallback(numbered_features(30))
  for i in 0..30 {
    attempt = learner.propose(peer, start)
    learner.report(attempt, if i is 0 | 2 { :failed } else { :worked }, start)
  }

  expect learner.troubled_peers().is_empty()
}

test "a search for a fault of five features ends soon after a repair" {
  var learner = Fallback(numbered_features(100))
  for _ in 0..24 {
    _ = try_once(edit learner, [names(["f0", "f1", "f2", "f3", "f4"])])
  }

  for _ in 0..22 { _ = try_once(edit learner, []) }
  next = learner.propose(peer, start)
  expect next.purpose == :best and next.features.size == 100
  expect blamed(learner).is_empty()
}

test "with nothing optional there's nothing to search for" {
  var learner = Fallback([Feature { name: "tls", is_required: true }][..each(0, 1)])
  _ = try_once(edit learner, [outage])
  expect learner.troubled_peers().is_empty()
}

test "a peer that takes any five features, but no six, ends up with five" {
  var learner = Fallback(numbered_features(10))
  var attempt = learner.propose(peer, start)
  while attempt.purpose is not :best or attempt.features.size > 5 {
    learner.report(attempt, if attempt.features.size <= 5 { :worked } else { :failed }, start)
    attempt = learner.propose(peer, start)
  }

  expect attempt.features == names(["f5", "f6", "f7", "f8", "f9"])
}

test "it settles on the best set that works" (sample: Sample, pairs: List<(Letter, Letter)>) {
  var learner = Fallback(sample.features())
  faults = sample.faults(pairs)
  expect is_best(sample.features(), faults, settle(edit learner, faults))
}
