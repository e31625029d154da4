// A peer may answer in ways that no set of faults explains. The rules still hold, and nothing
// panics.

import fallback { Attempt, Fallback, Options }
import random
import /core/samples { Sample, allowed_sets, is_allowed, is_best }
import ./client { blamed, peer, settle, start }

test "the rules hold under random answers" (sample: Sample, seed: u16) {
  features = sample.features()
  var learner = Fallback(features, Options { confirmations: 1 })
  var rng = random.new(seed), time = 0s, attempts = List<Attempt>()
  for _ in 0..150 {
    time += 1s * rng.below(30)
    blames = learner.blames(peer)
    attempt = learner.propose(peer, start + time)
    expect is_allowed(features, attempt.features)
    for blame in blames.filter(known => attempt.features.has_all(known.features)) {
      expect attempt.purpose == :retest(blame.features)
      expect start + time >= blame.waiting_since + 10m
    }

    // Most baselines work, or few searches would get as far as a blame.
    attempts.push(attempt)
    reported = if rng.below(8) == 0 { attempts[rng.below(attempts.size)] } else { attempt }
    chance = if reported.purpose is :baseline { 9 } else { 3 }
    learner.report(reported, if rng.below(10) < chance { :worked } else { :failed }, start + time)
    expect blamed(learner).all(set => 1 <= set.size <= 2)
  }

  // Once the peer behaves, every feature comes back. An open search may still place its blame,
  // so the wait is counted from when that has ended.
  time += 10s
  _ = settle(edit learner, [], time)
  for _ in 0..21 { _ = settle(edit learner, [], time + 24h) }
  expect settle(edit learner, [], time + 24h).size == features.size
}
