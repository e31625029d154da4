// A client for the tests. Its peer breaks whenever an attempt holds one of the given faults.

import fallback { Attempt, Fallback, Feature, Options, Outcome }
import /core/catalog { Names }
import /core/samples { avoids }

pub const peer = "peer"
pub const start = MonotonicTime.distant_past()

pub fn answer(attempt: Attempt, faults: [Names]) -> Outcome {
  if avoids(attempt.features, faults) { :worked } else { :failed }
}

pub fn try_once(edit learner: Fallback, faults: [Names], after: Duration = 0s) -> Attempt {
  attempt = learner.propose(peer, start + after)
  learner.report(attempt, answer(attempt, faults), start + after)
  attempt
}

// Makes attempts until the best set works, and returns that set.
pub fn settle(edit learner: Fallback, faults: [Names], after: Duration = 0s) -> Names {
  for _ in 0..1000 {
    attempt = try_once(edit learner, faults, after)
    if attempt.purpose is :best and avoids(attempt.features, faults) { return attempt.features }
  }

  panic("the attempts never settled")
}

// A new learner that has found these faults.
pub fn taught(features: [Feature], faults: [Names], options: Options = Options {}) -> Fallback {
  var learner = Fallback(features, options)
  _ = settle(edit learner, faults)
  learner
}

pub fn waits(learner: Fallback) -> List<Duration> { learner.blames(peer).map(blame => blame.wait) }

pub fn blamed(learner: Fallback) -> List<Names> {
  learner.blames(peer).map(blame => blame.features)
}

pub const day = 1440  // In minutes.

// Makes and reports an attempt each minute, with a peer that no list of faults need describe.
pub fn each_minute(
  edit learner: Fallback,
  from: Int,
  until: Int,
  works: fn(Names) -> Bool,
) -> List<Attempt> {
  List.filled_by(until - from, i => {
    now = start + 1m * (from + i)
    attempt = learner.propose(peer, now)
    learner.report(attempt, if works(attempt.features) { :worked } else { :failed }, now)
    attempt
  })
}

pub fn last_best(attempts: [Attempt]) -> Names {
  attempts.last_where(attempt => attempt.purpose is :best)?.features
    else panic("no best set was proposed")
}
