// Takes a search up to one of its baselines.

import fallback { Attempt, Fallback }
import ./client { answer, peer, start }
import ./features { gzip }

// Makes attempts with a peer that mishandles gzip, up to a baseline, which is left unreported.
pub fn next_baseline(edit learner: Fallback) -> Attempt {
  for _ in 0..100 {
    attempt = learner.propose(peer, start)
    if attempt.purpose is :baseline { return attempt }
    learner.report(attempt, answer(attempt, [gzip]), start)
  }

  panic("no baseline came")
}

// By default a search has four baselines, and the last places the blame.
pub fn pass_baselines(edit learner: Fallback, count: Size) -> List<Attempt> {
  List.filled_by(count, _ => {
    baseline = next_baseline(edit learner)
    learner.report(baseline, :worked, start)
    baseline
  })
}
