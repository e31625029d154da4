// Laws about several calls. Each is a function that makes them, and is only here to be proved.

import ./fallback { Attempt, Fallback, Feature, Options, Outcome }
import ./core/catalog { Names }
import ./core/peer as peers { Proposal, Report, retests_needed, success_makes_progress }

pub type Call =
  | propose(Text, MonotonicTime)
  | report(Attempt, Outcome, MonotonicTime)
  | blame(peer: Text, feature: Text, time: MonotonicTime)
  | forget(Text)

fn Call.make(self, edit learner: Fallback) {
  match self {
    :propose(peer, time) => _ = learner.propose(peer, time)
    :report(attempt, outcome, time) => learner.report(attempt, outcome, time)
    :blame(peer, feature, time) => learner.blame(peer, feature, time) catch _ {}
    :forget(peer) => learner.forget(peer)
  }
}

// Once a caller has been given a search's step, nobody else is given it within `report_timeout`.
// The search stays as it is until a step is reported, whatever the other callers do.
pub fn hold_step(
  edit learner: Fallback,
  peer: Str,
  given_at: MonotonicTime,
  calls: [Call],
  now: MonotonicTime,
) -> (Attempt, Attempt) {
  proved require every call in calls { not call.may_decide_step(peer) }
  spec before = (old learner).known(peer)
  claim if result.0.is_step() { learner.known(peer).has_same_search(before) }
  claim if result.0.is_step() and result.1.is_step() {
    now - given_at >= learner.options.report_timeout
  }

  first = learner.propose(peer, given_at)
  for call in calls {
    invariant if first.is_step() {
      learner.known(peer).has_same_search(before)
        and learner.known(peer).has_given_step_since(given_at)
    }

    call.make(edit learner)
  }

  (first, learner.propose(peer, now))
}

spec fn Call.may_decide_step(self, peer: Str) -> Bool {
  match self {
    :propose(_, _) => false
    :report(attempt, _, _) => attempt.peer == peer and attempt.is_step()
    :blame(named, _, _) | :forget(named) => named == peer
  }
}

// A stopgap was reported to have worked as a step with this peer, since it last had no search open.
pub fn propose_stopgap(
  edit learner: Fallback,
  peer: Str,
  calls: [Call],
  now: MonotonicTime,
) -> Attempt {
  proved require not learner.known(peer).is_searching()
  claim if result.purpose is :stopgap {
    any call in calls { call.shows_step_works(peer, result.features) }
  }

  for call in calls {
    invariant every step in learner.known(peer).working_steps() {
      any made in calls { made.shows_step_works(peer, step) }
    }

    call.make(edit learner)
  }

  learner.propose(peer, now)
}

spec fn Call.shows_step_works(self, peer: Str, features: Names) -> Bool {
  :report(attempt, :worked, _) = self else return false
  attempt.peer == peer and attempt.is_step() and attempt.features == features
}

// A peer may have gone down since an attempt was made. So once a failure has moved a search on, no
// attempt from before that report can place blame, whatever calls come between.
pub fn report_late(
  edit learner: Fallback,
  earlier: Attempt,
  failure: Attempt,
  failed_at: MonotonicTime,
  calls: [Call],
  now: MonotonicTime,
) -> ProofOnly<Bool> {
  proved require learner.has_proposed(earlier) and earlier.peer == failure.peer
  claim result

  spec before = learner.known(failure.peer)
  learner.report(failure, :failed, failed_at)
  spec has_moved_on = not learner.known(failure.peer).has_same_search(before)
  for call in calls {
    invariant if has_moved_on { learner.is_out_of_date(earlier) }

    call.make(edit learner)
  }

  spec blame_count = learner.blames(earlier.peer).size
  learner.report(earlier, :worked, now)
  proof_only(not has_moved_on or learner.blames(earlier.peer).size <= blame_count)
}

// Once the user has added a blame, no report of a step from before that can change the peer's
// blame or its search, whatever calls come between.
pub fn report_after_blame(
  edit learner: Fallback,
  step: Attempt,
  feature: Str,
  calls: [Call],
  outcome: Outcome,
  now: MonotonicTime,
) -> ProofOnly<Bool> {
  proved require learner.has_proposed(step) and step.is_step()
  claim if succeeds { result }

  spec blame_count = learner.blames(step.peer).size
  learner.blame(step.peer, feature, now)
  spec is_new = learner.blames(step.peer).size > blame_count
  for call in calls {
    invariant learner.has_proposed(step)
    invariant if is_new { learner.is_out_of_date(step) }

    call.make(edit learner)
  }

  spec before = learner
  learner.report(step, outcome, now)
  proof_only(
    not is_new
      or (learner.known(step.peer).has_same_search(before.known(step.peer))
        and identical(learner.blames(step.peer), before.blames(step.peer)))
  )
}

// A repaired peer gets all its features back. Once the longest wait has passed, that takes at most
// two attempts for each blame, and two more for each pair that stands for a larger group.
pub fn recover(edit learner: Fallback, peer: Str, now: MonotonicTime, count: Size) -> Attempt {
  proved require not learner.known(peer).is_searching() and has_waited(learner, peer, now)
  proved require count >= 2 * retests_needed(learner.catalog, learner.blames(peer))
  claim learner.blames(peer).is_empty()
  claim every feature in learner.catalog.features { result.features.has(feature.name) }

  for made in 0..count {
    invariant learner.known(peer).can_recover(learner.options, now)
    invariant learner.known(peer).attempts_needed(learner.catalog) <= count - made

    spec options = learner.options
    spec number = learner.attempt_count + 1
    spec proposal = Proposal { before: learner.known(peer), options, number, now }
    attempt = learner.propose(peer, now)

    spec before = learner.known(peer)
    spec report = Report { before, options, attempt, outcome: :worked, attempt_count: number, now }
    learner.report(attempt, :worked, now)
    proof success_makes_progress(proposal, report, learner.known(peer), learner.catalog)
  }

  learner.propose(peer, now)
}

spec fn has_waited(learner: Fallback, peer: Str, now: MonotonicTime) -> Bool {
  longest = max(learner.options.first_wait, learner.options.longest_wait)
  every blame in learner.blames(peer) { now - blame.waiting_since >= longest }
}

pub data Clocks { now: MonotonicTime, calendar: Moment }

// Whatever has changed in the client, each restored blame is one that its peer had. Its wait has
// the nearest length that's allowed, and has gone on by just the time between the two calls.
pub fn restart(
  learner: Fallback,
  saved: Clocks,
  restored: Clocks,
  features: [Feature],
  options: Options,
) -> Fallback {
  spec downtime = max(restored.calendar - saved.calendar, 0s)
  claim if succeeds {
    every peer: Text {
      every blame in result.blames(peer) {
        any earlier in learner.blames(peer) {
          blame.features == earlier.features
            and blame.combination == earlier.combination
            and blame.wait == options.nearest_wait(earlier.wait)
            and blame.has_age(restored.now, earlier.age(saved.now) + downtime)
        }
      }
    }
  }

  // So `report` ignores the attempts from before the save.
  claim if succeeds {
    every attempt: Attempt {
      if learner.has_proposed(attempt) { result.has_lost(attempt) }
    }
  }

  text = learner.save(saved.now, saved.calendar)
  Fallback.restore(text, features, restored.now, restored.calendar, options)
}
