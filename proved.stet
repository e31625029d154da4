// Laws about several calls. Each is a function that makes them, and is only here to be proved.

import ./fallback { Attempt, Blame, Fallback, Outcome }

pub type Call =
  | propose(Text, MonotonicTime)
  | report(Attempt, Outcome, MonotonicTime)
  | forget(Text)

// A peer may have gone down since an attempt was made. So once a failure has moved a search on, no
// attempt from before that report can place blame, whatever calls come between.
pub fn report_late(
  edit learner: Fallback,
  earlier: Attempt,
  failure: Attempt,
  failed_at: MonotonicTime,
  calls: [Call],
  now: MonotonicTime,
) -> ProofOnly<Bool> {
  proved require learner.has_proposed(earlier) and earlier.peer == failure.peer
  claim result

  spec before = learner
  learner.report(failure, :failed, failed_at)
  spec has_moved_on = not learner.has_same_search(failure.peer, before)
  for call in calls {
    invariant if has_moved_on { learner.is_out_of_date(earlier) }

    match call {
      :propose(peer, time) => _ = learner.propose(peer, time)
      :report(attempt, outcome, time) => learner.report(attempt, outcome, time)
      :forget(peer) => learner.forget(peer)
    }
  }

  spec blame_count = learner.blames(earlier.peer).size
  learner.report(earlier, :worked, now)
  proof_only(not has_moved_on or learner.blames(earlier.peer).size <= blame_count)
}

// A repaired peer gets all its features back. Once the longest wait has passed, that takes at most
// two attempts for each blame.
pub fn recover(edit learner: Fallback, peer: Str, now: MonotonicTime) -> Attempt {
  proved require not learner.is_searching(peer) and has_waited(learner, peer, now)
  claim learner.blames(peer).is_empty()
  claim every feature in learner.listed() { result.features.has(feature.name) }

  count = 2 * learner.blames(peer).size
  for made in 0..count {
    invariant not learner.is_searching(peer) and has_waited(learner, peer, now)
    invariant attempts_needed(learner, peer) <= count - made

    attempt = learner.propose(peer, now)

    // A retest has restarted the wait of just one blame, which its report then lifts.
    spec blames = learner.blames(peer)
    prove every blame in blames {
      is_retest_of(attempt, blame) or now - blame.waiting_since >= learner.longest_wait()
    }

    prove every i in 0..blames.size {
      every j in 0..i { not blames[i].features.has_all(blames[j].features) }
    }

    prove every i, blame in blames {
      every j, other in blames {
        if is_retest_of(attempt, blame) and is_retest_of(attempt, other) { i == j }
      }
    }

    prove attempt.purpose is :best or blames.any(blame => is_retest_of(attempt, blame))

    learner.report(attempt, :worked, now)
    prove learner.blames(peer).size
        == blames.size - if attempt.purpose is :best { 0 } else { 1 } by {
      cases attempt.purpose is :best
    }

    prove every blame in learner.blames(peer) { not is_retest_of(attempt, blame) }
    prove has_waited(learner, peer, now) by { cases attempt.purpose is :best }
  }

  learner.propose(peer, now)
}

spec fn has_waited(learner: Fallback, peer: Str, now: MonotonicTime) -> Bool {
  every blame in learner.blames(peer) { now - blame.waiting_since >= learner.longest_wait() }
}

// Each blame takes a retest, and the best set comes between them.
spec fn attempts_needed(learner: Fallback, peer: Str) -> Int {
  count = learner.blames(peer).size
  if count == 0 or learner.was_just_retested(peer) { 2 * count } else { 2 * count - 1 }
}

spec fn is_retest_of(attempt: Attempt, blame: Blame) -> Bool {
  attempt.purpose == :retest(blame.features)
}
