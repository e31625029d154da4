// The rules that Fallback's calls are proved to keep for each peer. None of this runs.

part of peer

// Whether all the blame that an attempt holds has waited its time, and is named as its retest.
pub spec fn Attempt.respects(self, blames: [Blame], now: MonotonicTime) -> Bool {
  every blame in blames {
    if @features.has_all(blame.features) {
      @purpose == :retest(blame.features) and now - blame.waiting_since >= blame.wait
    }
  }
}

// Only its own retest, by working, lifts a blame or cuts its wait short.
pub spec fn keeps_blame(
  before: [Blame],
  after: [Blame],
  attempt: Attempt,
  outcome: Outcome,
) -> Bool {
  every blame in before {
    (outcome is :worked and attempt.purpose == :retest(blame.features))
      or any later in after { later.continues(blame) }
  }
}

// Only a report that the bare minimum worked can add blame.
pub spec fn blames_fairly(
  before: [Blame],
  after: [Blame],
  catalog: Catalog,
  attempt: Attempt,
  outcome: Outcome,
) -> Bool {
  (outcome is :worked and attempt.features == catalog.minimum) or every blame in after {
    any earlier in before { blame.continues(earlier) }
  }
}

// Whether this is the same blame as an earlier one, and is due no sooner.
pub spec fn Blame.continues(self, earlier: Blame) -> Bool {
  identical(@features, earlier.features)
    and @wait >= earlier.wait
    and @waiting_since >= earlier.waiting_since
}

pub spec fn Peer.is_valid(self, catalog: Catalog) -> Bool {
  is_allowed(catalog.features, @best)
    and avoids(@best, @blames)
    and (every blame in @blames {
      is_allowed(catalog.features, blame.combination) and blame.combination.has_all(blame.features)
    })
    and if @search is some(search) {
      search.is_valid(catalog) and avoids(search.failing, @blames)
    } else {
      true
    }
}

spec fn avoids(set: Names, blames: [Blame]) -> Bool {
  every blame in blames { not set.has_all(blame.features) }
}
