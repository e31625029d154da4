// Long runs whose answers were recorded. A digest may only change along with a rule.

import fallback { Attempt, Fallback, Options, Outcome }
import random
import xxh
import /core/catalog { Names }
import /core/samples { optional_names, web_features }
import ./helpers/client { answer, peer, start }
import ./helpers/features { draw_fault }
import ./helpers/texts { today }

test "a lone caller's proposals stay exactly as they are" {
  features = web_features()
  var learner = Fallback(features), rng = random.new(1), faults = List<Names>(), digest = u32(0)
  for i in 0..20_000 {
    if i % 200 == 0 {
      faults = List.filled_by(rng.below(3), _ => draw_fault(features, edit rng))
    }

    now = start + 20s * i
    attempt = learner.propose(peer, now)
    outcome = if rng.below(10) == 0 { :failed } else { answer(attempt, faults) }
    learner.report(attempt, outcome, now + 1s * rng.below(20))
    digest = xxh.xxh32("{attempt.purpose} {attempt.features.keys().sorted()}", digest)
  }

  expect digest == 1326128182
}

test "a crowd's proposals and saved texts stay exactly as they are" {
  features = web_features()
  optional = optional_names(features)
  options = Options { first_wait: 5s, longest_wait: 1m, report_timeout: 2s, confirmations: 1 }
  var learner = Fallback(features, options), rng = random.new(1)
  var faults = List<Names>(), attempts = List<Attempt>(), digest = u32(0)
  for second in 0..20_000 {
    if second % 200 == 0 {
      faults.retain(_ => rng.below(2) == 0)
      faults.push(Set.of(optional.filter(_ => rng.below(2) == 0)))
    }

    now = start + 1s * second
    if rng.below(100) == 0 and rng.choice(optional) is some(name) { learner.blame(peer, name, now) }
    attempt = learner.propose(peer, now)
    attempts.push(attempt)

    // Some reports are later than a whole wait, so that retests overlap.
    while rng.below(3) > 0 {
      age = rng.below(min(attempts.size, if rng.below(2) == 0 { 20 } else { 1 }))
      reported = attempts[second - age]
      outcome = if rng.below(20) == 0 { Outcome.failed } else { answer(reported, faults) }
      learner.report(reported, outcome, now)
    }

    text = learner.save(now, today)
    digest = xxh.xxh32("{attempt.purpose} {attempt.features} {text}", digest)
    if rng.below(100) == 0 {
      learner = Fallback.restore(text, features, now, today, options)
    }
  }

  expect digest == 3574363459
}
