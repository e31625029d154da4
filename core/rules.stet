// The rules that Fallback's calls are proved to keep for each peer. None of this runs.

part of peer

// Whether all the blame that an attempt holds has waited its time, and is named as its retest.
pub spec fn Attempt.respects(self, blames: [Blame], now: MonotonicTime) -> Bool {
  every blame in blames {
    if @features.has_all(blame.features) {
      @purpose == :retest(blame.features) and now - blame.waiting_since >= blame.wait
    }
  }
}

// Only its own retest, by working, lifts a blame or cuts its wait short.
pub spec fn keeps_blame(
  before: [Blame],
  after: [Blame],
  attempt: Attempt,
  outcome: Outcome,
) -> Bool {
  every blame in before {
    (outcome is :worked and attempt.purpose == :retest(blame.features))
      or any later in after { later.continues(blame) }
  }
}

// Only a report that the bare minimum worked can add blame.
pub spec fn blames_fairly(
  before: [Blame],
  after: [Blame],
  catalog: Catalog,
  attempt: Attempt,
  outcome: Outcome,
) -> Bool {
  (outcome is :worked and attempt.features == catalog.minimum) or every blame in after {
    any earlier in before { blame.continues(earlier) }
  }
}

// A report, and what was known about its peer before it. Its rules are about what's known after.
pub spec data Report {
  before: Peer,
  options: Options,
  attempt: Attempt,
  outcome: Outcome,
  now: MonotonicTime,
}

// A search leaves old blame alone. New blame waits `first_wait`, from the report that places it.
pub spec fn Report.times_new_blame(self, after: Peer) -> Bool {
  if @attempt.purpose is :baseline | :probe {
    @before.blames.size <= after.blames.size <= @before.blames.size + 1
      and every i, blame in after.blames {
        if i < @before.blames.size {
          identical(blame, @before.blames[i])
        } else {
          blame.wait == @options.first_wait
            and blame.waiting_since == @now
            and not blame.has_failed_retest
        }
      }
  }
}

// A retest that works lifts its blame, and one that fails restarts its wait. Other blame is left
// alone, and so is blame that has already learned from this attempt or a later one.
pub spec fn Report.settles_retest(self, after: Peer) -> Bool {
  :retest(features) = @attempt.purpose else return true
  index = @before.blames.find_where(blame => blame.features == features)
    else return identical(after.blames, @before.blames)
  blame = @before.blames[index]
  if @attempt.number <= blame.last_attempt { return identical(after.blames, @before.blames) }
  if @outcome is :worked {
    return identical(after.blames, @before.blames.without(index))
  }

  restarted = Blame {
    ..blame,
    waiting_since: max(blame.waiting_since, @now),
    has_failed_retest: true,
    last_attempt: @attempt.number,
  }

  identical(after.blames, @before.blames.with_item_at(index, restarted))
}

// After a retest has failed, the next attempt at the best set decides whether its wait doubles.
pub spec fn Report.doubles_waits(self, after: Peer) -> Bool {
  if @attempt.purpose is :best {
    after.blames.size == @before.blames.size and every i, blame in @before.blames {
      decides =
        @is_about_best() and blame.has_failed_retest and @attempt.number >= blame.last_attempt
      doubles = decides and @outcome is :worked and blame.wait < @options.longest_wait
      identical(after.blames[i], Blame {
        ..blame,
        wait: if doubles { min(blame.wait * 2, @options.longest_wait) } else { blame.wait },
        has_failed_retest: blame.has_failed_retest and not decides,
      })
    }
  }
}

// Whether it's about the set that's the best now, and no search is already looking into that.
spec fn Report.is_about_best(self) -> Bool {
  @attempt.purpose is :best and @attempt.features == @before.best and @before.search is none
}

// Proposing a retest restarts its wait. Nothing else about any blame changes.
pub spec fn Attempt.restarts_its_wait(
  self,
  before: [Blame],
  after: [Blame],
  now: MonotonicTime,
) -> Bool {
  after.size == before.size and every i, blame in before {
    is_retested = @purpose == :retest(blame.features)
    identical(after[i], if is_retested { Blame { ..blame, waiting_since: now } } else { blame })
  }
}

// Whether this is the same blame as an earlier one, and is due no sooner.
pub spec fn Blame.continues(self, earlier: Blame) -> Bool {
  identical(@features, earlier.features)
    and @wait >= earlier.wait
    and @waiting_since >= earlier.waiting_since
}

pub spec fn Peer.is_valid(self, catalog: Catalog) -> Bool {
  is_allowed(catalog.features, @best)
    and avoids(@best, @blames)
    and (every blame in @blames {
      is_allowed(catalog.features, blame.combination) and blame.combination.has_all(blame.features)
    })
    and if @search is some(search) {
      search.is_valid(catalog) and avoids(search.failing, @blames)
    } else {
      true
    }
}

spec fn avoids(set: Names, blames: [Blame]) -> Bool {
  every blame in blames { not set.has_all(blame.features) }
}
