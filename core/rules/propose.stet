// What `propose` returns, and what it changes about its peer.

part of peer

// A call for an attempt, and what was known about its peer before it.
pub spec data Proposal { before: Peer, options: Options, number: Int, now: MonotonicTime }

pub spec fn Proposal.keeps_rules(self, attempt: Attempt, after: Peer, catalog: Catalog) -> Bool {
  attempt.time == @now
    and attempt.is_during_search == @before.is_searching()
    and identical(after.lifts, @before.lifts)
    and @follows_search(attempt, after)
    and @restarts_wait(attempt, after)
    and @offers_retest(attempt, catalog)
    and @never_stalls(attempt, after)
    and @takes_turns(attempt, after, catalog)
}

// A search's step goes to one caller, and to one more whenever `report_timeout` has passed since it
// was last given out. The others get its stopgap, or the best set until it has one.
spec fn Proposal.follows_search(self, attempt: Attempt, after: Peer) -> Bool {
  if attempt.number != @number or not identical(after.search, @before.search) { return false }
  search = @before.search else return attempt.purpose is :best | :retest(_)
  if @before.handout is some(held)
      and @now - held.last_time + held.head_start < @options.report_timeout {
    return after.handout == @before.handout
      and if search.stopgap is some(stopgap) {
        attempt.purpose is :stopgap and attempt.features == stopgap
      } else {
        attempt.purpose is :best
      }
  }

  attempt.features == search.probe
    and attempt.purpose == (if search.is_at_baseline() { :baseline } else { :probe })
    and after.handout is some(handout)
    and handout.first_number == (@before.handout?.first_number else @number)
    and handout.last_time == @now
    and handout.head_start == 0s
}

// Proposing a retest restarts its wait. Nothing else about any blame changes.
spec fn Proposal.restarts_wait(self, attempt: Attempt, after: Peer) -> Bool {
  after.blames.size == @before.blames.size and every i, blame in @before.blames {
    is_retested = attempt.purpose == :retest(blame.features)
    identical(
      after.blames[i],
      if is_retested { Blame { ..blame, waiting_since: @now, head_start: 0s } } else { blame },
    )
  }
}

// Outside a search, a retest that's ready is offered, unless it has to let the best set go first.
// Otherwise the best set is.
spec fn Proposal.offers_retest(self, attempt: Attempt, catalog: Catalog) -> Bool {
  blames = @before.blames
  match attempt.purpose {
    :retest(features) => any index, blame in blames {
      blame.features == features
        and attempt.features.has_all(features)
        and is_first_due(catalog, blames, index, @now)
        and not @lets_best_go_first(blame)
    }
    :best => attempt.features == @before.best
      and (@before.is_searching()
        or none_is_ready(catalog, blames, @now)
        or any index, blame in blames {
          is_ready(catalog, blames, index, @now)
            and is_first_due(catalog, blames, index, @now)
            and @lets_best_go_first(blame)
        })
    :baseline | :probe | :stopgap => true
  }
}

// The best set goes between two retests, and before any retest of a blame that has failed one.
spec fn Proposal.lets_best_go_first(self, blame: Blame) -> Bool {
  @before.turn is :best_set or (blame.history.failure_count > 0 and @before.turn is not :retest)
}

// One blame can hold up another's retest, but nothing holds up the last in the list.
spec fn Proposal.never_stalls(self, attempt: Attempt, after: Peer) -> Bool {
  last = @before.blames.last() else return true
  if attempt.purpose is :best and not @before.is_searching() {
    last.age(@now) < last.wait or (@before.turn is not :retest and after.turn is :retest)
  }
}

// Retests never come twice in a row. One that has let the best set go first keeps its turn, even
// through a search.
spec fn Proposal.takes_turns(self, attempt: Attempt, after: Peer, catalog: Catalog) -> Bool {
  match attempt.purpose {
    :retest(_) => after.turn is :best_set and @before.turn is not :best_set
    :best => if @before.is_searching() {
      after.turn == if @before.turn is :retest { :retest } else { :either }
    } else {
      after.turn == if none_is_ready(catalog, @before.blames, @now) { :either } else { :retest }
    }
    :baseline | :probe | :stopgap => after.turn == @before.turn
  }
}

// Whether a blame's wait is over, and some set could try it without any other blame.
spec fn is_ready(catalog: Catalog, blames: [Blame], index: Int, now: MonotonicTime) -> Bool {
  blame = blames.get(index) else return false
  blame.age(now) >= blame.wait and any set: Names { isolates(catalog, set, blames, index) }
}

// A retest may only leave out some of its combination while there's room to remember another group,
// or once a smaller part of that has failed five retests of its own.
spec fn isolates(catalog: Catalog, set: Names, blames: [Blame], index: Int) -> Bool {
  retested = blames.get(index) else return false
  has_room = blames.count(blame => blame.features.size > 2) < catalog.features.size
  has_bad_part = any part in blames {
    part.history.failure_count >= 5
      and part.combination.size < retested.combination.size
      and retested.combination.has_all(part.combination)
  }

  is_allowed(catalog.features, set)
    and (set.has_all(retested.combination) or has_room or has_bad_part)
    and every at, blame in blames { set.has_all(blame.features) == (at == index) }
}

spec fn none_is_ready(catalog: Catalog, blames: [Blame], now: MonotonicTime) -> Bool {
  every index in 0..blames.size { not is_ready(catalog, blames, index, now) }
}

spec fn is_first_due(catalog: Catalog, blames: [Blame], index: Int, now: MonotonicTime) -> Bool {
  first = blames.get(index) else return false
  every at, blame in blames {
    if is_ready(catalog, blames, at, now) {
      first.age(now) - first.wait >= blame.age(now) - blame.wait
    }
  }
}
