// What must never happen to a user, in terms of the list that `blames` returns.
//
// Each call's `keeps_rules` gives its changes case by case, much as the code does, so the two could
// share a mistake. These claims leave the cases out, so they still catch one that does harm. They
// should stay as they are when a rule changes.

part of peer

// Whether all the blame that an attempt holds has waited its time, and is named as its retest.
pub spec fn Attempt.respects(self, blames: [Blame], now: MonotonicTime) -> Bool {
  every blame in blames {
    if @features.has_all(blame.features) {
      @purpose == :retest(blame.features) and blame.age(now) >= blame.wait
    }
  }
}

// No report loses blame or invents it. Unlike `Report.keeps_rules`, this covers every report,
// even one that's ignored. It also says that a group keeps the features of the pair it replaces.
pub spec fn report_does_no_harm(
  before: [Blame],
  after: [Blame],
  catalog: Catalog,
  attempt: Attempt,
  outcome: Outcome,
) -> Bool {
  keeps_blame(before, after, attempt, outcome)
    and keeps_combinations(before, after, attempt, outcome)
    and blames_fairly(before, after, catalog, attempt, outcome)
}

// Only its own retest, by working, lifts a blame or cuts its wait short.
spec fn keeps_blame(before: [Blame], after: [Blame], attempt: Attempt, outcome: Outcome) -> Bool {
  every blame in before {
    (outcome is :worked and attempt.purpose == :retest(blame.features))
      or any later in after { later.continues(blame) }
  }
}

// A combination that was blamed stays blamed, until a retest with all of it works.
spec fn keeps_combinations(
  before: [Blame],
  after: [Blame],
  attempt: Attempt,
  outcome: Outcome,
) -> Bool {
  passes_retest = outcome is :worked and attempt.purpose is :retest(_)
  every blame in before {
    (passes_retest and attempt.features.has_all(blame.combination))
      or any later in after { identical(later.combination, blame.combination) }
  }
}

// Only a report that the bare minimum worked can add blame.
spec fn blames_fairly(
  before: [Blame],
  after: [Blame],
  catalog: Catalog,
  attempt: Attempt,
  outcome: Outcome,
) -> Bool {
  (outcome is :worked and attempt.features == catalog.minimum) or every blame in after {
    any earlier in before {
      identical(blame.combination, earlier.combination) and blame.features.has_all(earlier.features)
    }
  }
}

// Whether this is the same blame as an earlier one, and is due no sooner.
pub spec fn Blame.continues(self, earlier: Blame) -> Bool {
  identical(@features, earlier.features)
    and identical(@combination, earlier.combination)
    and @wait >= earlier.wait
    and @waiting_since - earlier.waiting_since >= @head_start - earlier.head_start
}
