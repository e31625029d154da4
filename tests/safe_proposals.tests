// However a peer answers, each proposal is an allowed set, and only a retest holds a known bad one.

import fallback { Attempt, Fallback, Options }
import random
import /core/catalog { Catalog, Names }
import /core/samples { Sample, is_allowed, numbered_features }
import ./helpers/client { answer, peer, settle, start }
import ./helpers/features { draw_fault }

test "the rules hold under random answers" (sample: Sample, seed: u16) {
  features = sample.features()
  minimum = Catalog(features).minimum
  var learner = Fallback(features, Options { confirmations: 1 })
  var rng = random.new(seed), time = 0s, attempts = List<Attempt>()
  for _ in 0..150 {
    time += 1s * rng.below(30)
    blames = learner.blames(peer)
    attempt = learner.propose(peer, start + time)
    expect is_allowed(features, attempt.features)
    for blame in blames.filter(known => attempt.features.has_all(known.features)) {
      expect attempt.purpose == :retest(blame.features)
      expect start + time >= blame.waiting_since + 10m
    }

    // Most baselines work, or few searches would get as far as a blame.
    attempts.push(attempt)
    reported = if rng.below(8) == 0 { attempts[rng.below(attempts.size)] } else { attempt }
    chance = if reported.purpose is :baseline { 9 } else { 3 }
    learner.report(reported, if rng.below(10) < chance { :worked } else { :failed }, start + time)
    for blame in learner.blames(peer) {
      is_new = not blames.any(earlier => earlier.combination == blame.combination)
      is_whole_group = blame.features == blame.combination.difference(minimum)
      expect 1 <= blame.features.size <= 2 or (is_whole_group and not is_new)
    }
  }

  // Once the peer behaves, every feature comes back. An open search may still place its blame,
  // so the wait is counted from when that has ended.
  time += 10s
  _ = settle(edit learner, [], time)
  for _ in 0..21 { _ = settle(edit learner, [], time + 24h) }
  expect settle(edit learner, [], time + 24h).size == features.size
}

data KnownBad { combination: Names, tried_at: MonotonicTime }

// The test keeps its own list of bad combinations, since the Fallback's might lose one.
test "a blamed combination is only proposed as a retest, until a retest that holds it works" (
  seed: u16,
) {
  features = numbered_features(5)
  var learner = Fallback(features), rng = random.new(seed)
  var faults = List<Names>(), known_bad = List<KnownBad>()
  for minute in 0..600 {
    if minute % 60 == 0 {
      faults.retain(_ => rng.below(3) > 0)
      faults.push(draw_fault(features, edit rng))
    }

    now = start + 1m * minute
    attempt = learner.propose(peer, now)
    for edit known in known_bad {
      if not attempt.features.has_all(known.combination) { continue }
      expect attempt.purpose is :retest(_) and now - known.tried_at >= 10m
      known.tried_at = now
    }

    count = learner.blames(peer).size
    outcome = answer(attempt, faults)
    learner.report(attempt, outcome, now)
    if outcome is :worked {
      known_bad.retain(known => not attempt.features.has_all(known.combination))
    }

    if learner.blames(peer).get(count) is some(blame) {
      known_bad.push(KnownBad { combination: blame.combination, tried_at: now })
    }
  }
}
