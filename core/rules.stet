// The rules that Fallback's calls are proved to keep for each peer. None of this runs.

part of peer

// Whether all the blame that an attempt holds has waited its time, and is named as its retest.
pub spec fn Attempt.respects(self, blames: [Blame], now: MonotonicTime) -> Bool {
  every blame in blames {
    if @features.has_all(blame.features) {
      @purpose == :retest(blame.features) and blame.age(now) >= blame.wait
    }
  }
}

// How long ago a blame's wait started, even if that was in an earlier run.
pub spec fn Blame.age(self, now: MonotonicTime) -> Duration { now - @waiting_since + @head_start }

pub spec fn Attempt.is_step(self) -> Bool { @purpose is :baseline | :probe }

// Only its own retest, by working, lifts a blame or cuts its wait short.
pub spec fn keeps_blame(
  before: [Blame],
  after: [Blame],
  attempt: Attempt,
  outcome: Outcome,
) -> Bool {
  every blame in before {
    (outcome is :worked and attempt.purpose == :retest(blame.features))
      or any later in after { later.continues(blame) }
  }
}

// A combination that was blamed stays blamed, until a retest with all of it works.
pub spec fn keeps_combinations(
  before: [Blame],
  after: [Blame],
  attempt: Attempt,
  outcome: Outcome,
) -> Bool {
  passes_retest = outcome is :worked and attempt.purpose is :retest(_)
  every blame in before {
    (passes_retest and attempt.features.has_all(blame.combination))
      or any later in after { identical(later.combination, blame.combination) }
  }
}

// Only a report that the bare minimum worked can add blame.
pub spec fn blames_fairly(
  before: [Blame],
  after: [Blame],
  catalog: Catalog,
  attempt: Attempt,
  outcome: Outcome,
) -> Bool {
  (outcome is :worked and attempt.features == catalog.minimum) or every blame in after {
    any earlier in before {
      identical(blame.combination, earlier.combination) and blame.features.has_all(earlier.features)
    }
  }
}

// A report, and what was known about its peer before it. Its rules are about what's known after.
pub spec data Report {
  before: Peer,
  options: Options,
  attempt: Attempt,
  outcome: Outcome,
  attempt_count: Int,
  now: MonotonicTime,
}

pub spec fn Report.keeps_rules(self, after: Peer, catalog: Catalog) -> Bool {
  @times_new_blame(after)
    and @settles_retest(after, catalog)
    and @doubles_waits(after)
    and @tracks_lifts(after)
    and (@tracks_outages(after, catalog) or after.is_healthy())
    and @opens_search(after, catalog)
    and @closes_step(after)
    and @tracks_stopgap(after)
    and @ends_search_if_down(after)
    and @blames_by_current_baseline(after)
    and @blames_what_failed(after)
    and (after.turn == @before.turn or after.is_healthy())
}

// A search leaves old blame alone. New blame waits `first_wait`, from the report that places it.
spec fn Report.times_new_blame(self, after: Peer) -> Bool {
  if @attempt.purpose is :baseline | :probe | :stopgap {
    @before.blames.size <= after.blames.size <= @before.blames.size + 1
      and every i, blame in after.blames {
        if i < @before.blames.size {
          identical(blame, @before.blames[i])
        } else {
          blame.wait == @options.first_wait
            and blame.waiting_since == @now
            and blame.head_start == 0s
            and blame.history.is_blank()
            and blame.named is none
        }
      }
  }
}

spec fn RetestHistory.is_blank(self) -> Bool { @failure_count == 0 and @doubling is :idle }

// A retest that works lifts its blame, or widens it if it left some of the combination out. One
// that fails restarts its wait, which may then double if it hasn't since the retest was proposed.
// Other blame is left alone, and so is blame that has already learned from this attempt or a later
// one.
spec fn Report.settles_retest(self, after: Peer, catalog: Catalog) -> Bool {
  :retest(features) = @attempt.purpose else return true
  index = @before.blames.find_where(blame => blame.features == features)
    else return identical(after.blames, @before.blames)
  blame = @before.blames[index]
  if @attempt.number <= blame.history.stale_up_to { return identical(after.blames, @before.blames) }
  if @outcome is :worked and @attempt.features.has_all(blame.combination) {
    return identical(after.blames, @before.blames.without(index))
  }

  if @outcome is :worked {
    return after.blames.get(index) is some(wider)
      and wider.widens(blame, catalog, @attempt)
      and identical(after.blames, @before.blames.with_item_at(index, wider))
  }

  is_too_old = blame.history.doubling is :done_at(count) and @attempt.number <= count
  restarted = Blame {
    ..blame,
    waiting_since: max(blame.waiting_since, @now),
    head_start: 0s,
    history: RetestHistory {
      stale_up_to: @attempt.number,
      failure_count: blame.history.failure_count + 1,
      doubling: if is_too_old { blame.history.doubling } else { :pending },
    },
  }

  identical(after.blames, @before.blames.with_item_at(index, restarted))
}

// Whether this blames every optional feature of an earlier blame's combination. It's due from the
// time of the retest, unless its wait has restarted since.
spec fn Blame.widens(self, earlier: Blame, catalog: Catalog, retest: Attempt) -> Bool {
  doubling = earlier.history.doubling
  history = RetestHistory {
    ..earlier.history,
    doubling: if doubling is :pending { :idle } else { doubling },
  }

  identical(self, Blame {
    ..earlier,
    features: @features,
    waiting_since: @waiting_since,
    head_start: @head_start,
    history,
  })
    and (every name in @combination { @features.has(name) or catalog.minimum.has(name) })
    and if earlier.waiting_since == retest.time {
      @waiting_since == retest.time - @wait and @age(retest.time) == @wait
    } else {
      @waiting_since == earlier.waiting_since and @head_start == earlier.head_start
    }
}

// After a retest has failed, the next attempt at the best set decides whether its wait doubles.
// It doesn't if the peer may have been down for the retest.
spec fn Report.doubles_waits(self, after: Peer) -> Bool {
  if @attempt.purpose is :best {
    after.blames.size == @before.blames.size and every i, blame in @before.blames {
      RetestHistory { stale_up_to, doubling, .. } = blame.history
      decides = @is_about_best() and doubling is :pending and @attempt.number >= stale_up_to
      was_up = @before.status is :up_since(number) and number < stale_up_to
      confirms = decides and was_up and @outcome is :worked
      doubles = confirms and blame.wait < @options.longest_wait
      identical(after.blames[i], Blame {
        ..blame,
        wait: if doubles { min(blame.wait * 2, @options.longest_wait) } else { blame.wait },
        history: RetestHistory {
          ..blame.history,
          doubling: if confirms {
            :done_at(@attempt_count)
          } else if decides {
            :idle
          } else {
            doubling
          },
        },
      })
    }
  }
}

// A blame of the user's is remembered from when a retest lifts it, until an attempt at the best set
// that's proposed after that has worked.
spec fn Report.tracks_lifts(self, after: Peer) -> Bool {
  if @lifted_blame() is some(blame) and blame.named is some(name) {
    return after.lifts.get(name) == Lift { wait: blame.wait, attempt_count: @attempt_count }
      and after.has_other_lifts_of(@before, name)
  }

  is_success = @attempt.purpose is :best and @outcome is :worked
  every name: Text {
    lift = @before.lifts.get(name)
    is_cleared = is_success and lift is some(last) and @attempt.number > last.attempt_count
    after.lifts.get(name) == if is_cleared { none } else { lift }
  }
}

spec fn Report.lifted_blame(self) -> Blame? {
  index = try @before.blames.find_where(blame => @attempt.purpose == :retest(blame.features))
  blame = @before.blames[index]
  passes = @outcome is :worked and @attempt.features.has_all(blame.combination)
  if passes and @attempt.number > blame.history.stale_up_to { blame } else { none }
}

spec fn Peer.has_other_lifts_of(self, before: Peer, name: Text) -> Bool {
  every other: Text {
    other == name or @lifts.get(other) == before.lifts.get(other)
  }
}

// Any failure of the bare minimum shows an outage, and only a later attempt's success ends it.
spec fn Report.tracks_outages(self, after: Peer, catalog: Catalog) -> Bool {
  shows_outage = @outcome is :failed and @attempt.features == catalog.minimum
  is_unchanged = after.status == @before.status
  match after.status {
    :down_at(number) => if shows_outage {
      number == @attempt.number or (is_unchanged and number > @attempt.number)
    } else {
      is_unchanged and (@outcome is :failed or @attempt.number <= number)
    }
    :up_since(number) => if @before.status is :down_at(down) {
      @outcome is :worked and number == @attempt.number and number > down
    } else {
      is_unchanged and (not shows_outage or @attempt.number <= number)
    }
  }
}

// Whether it's about the set that's the best now, and no search is already looking into that.
spec fn Report.is_about_best(self) -> Bool {
  @attempt.purpose is :best and @attempt.features == @before.best and @before.search is none
}

// A search opens when the best set fails, unless there's nothing to drop or the attempt was
// proposed during a search, and at no other time.
spec fn Report.opens_search(self, after: Peer, catalog: Catalog) -> Bool {
  is_new_failure = @outcome is :failed and not @attempt.is_during_search
  if @is_about_best() and is_new_failure and @before.best != catalog.minimum {
    after.search is some(search) and search.is_at_baseline() and search.failing == @before.best
  } else {
    @counts_in_search() or identical(after.search, @before.search)
  }
}

// A report that counts closes the search's step, and any other leaves it open.
spec fn Report.closes_step(self, after: Peer) -> Bool {
  after.handout == if @counts_in_search() { none } else { @before.handout }
}

// A search knows just the sets that have worked as its own steps, and has a stopgap once one fails.
spec fn Report.tracks_stopgap(self, after: Peer) -> Bool {
  later = after.search else return true
  search = @before.search else return later.working.is_empty() and later.stopgap is none
  if not @counts_in_search() { return identical(later, search) }

  match @outcome {
    :worked => identical(later.working, search.working + [search.probe])
      and (later.stopgap is none) == (search.stopgap is none)
    :failed => identical(later.working, search.working) and later.stopgap is not none
  }
}

// A baseline that fails ends the search, with nothing blamed.
spec fn Report.ends_search_if_down(self, after: Peer) -> Bool {
  if @counts_in_search() and @before.is_at_baseline() and @outcome is :failed {
    after.search is none and identical(after.blames, @before.blames)
  }
}

// Blame is only placed by a working baseline of the search's current step, which ends the search.
spec fn Report.blames_by_current_baseline(self, after: Peer) -> Bool {
  if after.blames.size > @before.blames.size {
    @counts_in_search()
      and @before.is_at_baseline()
      and @outcome is :worked
      and after.search is none
  }
}

// A search only suspects a set that has failed, and only blames up to two of its features.
spec fn Report.blames_what_failed(self, after: Peer) -> Bool {
  search = @before.search else return true
  if after.search is some(later) {
    later.failing == search.failing or (@outcome is :failed and later.failing == @attempt.features)
  } else {
    every i in @before.blames.size..after.blames.size {
      after.blames[i].combination == search.failing
        and search.failing.has_all(after.blames[i].features)
        and after.blames[i].features.size <= 2
    }
  }
}

// A report counts if its caller was given the search's current step, whether it worked or failed.
spec fn Report.counts_in_search(self) -> Bool {
  handout = @before.handout else return false
  search = @before.search else return false
  @attempt.is_step()
    and @attempt.number >= handout.first_number
    and @attempt.features == search.probe
}

// A call for an attempt, and what was known about its peer before it.
pub spec data Proposal { before: Peer, options: Options, number: Int, now: MonotonicTime }

pub spec fn Proposal.keeps_rules(self, attempt: Attempt, after: Peer, catalog: Catalog) -> Bool {
  attempt.time == @now
    and attempt.is_during_search == @before.is_searching()
    and identical(after.lifts, @before.lifts)
    and @follows_search(attempt, after)
    and @restarts_wait(attempt, after)
    and @offers_retest(attempt, catalog)
    and @never_stalls(attempt, after)
    and @takes_turns(attempt, after, catalog)
}

// Outside a search, a retest that's ready is offered, unless it has to let the best set go first.
// Otherwise the best set is.
spec fn Proposal.offers_retest(self, attempt: Attempt, catalog: Catalog) -> Bool {
  blames = @before.blames
  match attempt.purpose {
    :retest(features) => any index, blame in blames {
      blame.features == features
        and attempt.features.has_all(features)
        and is_first_due(catalog, blames, index, @now)
        and not @lets_best_go_first(blame)
    }
    :best => attempt.features == @before.best
      and (@before.is_searching()
        or none_is_ready(catalog, blames, @now)
        or any index, blame in blames {
          is_ready(catalog, blames, index, @now)
            and is_first_due(catalog, blames, index, @now)
            and @lets_best_go_first(blame)
        })
    :baseline | :probe | :stopgap => true
  }
}

// The best set goes between two retests, and before any retest of a blame that has failed one.
spec fn Proposal.lets_best_go_first(self, blame: Blame) -> Bool {
  @before.turn is :best_set or (blame.history.failure_count > 0 and @before.turn is not :retest)
}

// One blame can hold up another's retest, but nothing holds up the last in the list.
spec fn Proposal.never_stalls(self, attempt: Attempt, after: Peer) -> Bool {
  last = @before.blames.last() else return true
  if attempt.purpose is :best and not @before.is_searching() {
    last.age(@now) < last.wait or (@before.turn is not :retest and after.turn is :retest)
  }
}

// Retests never come twice in a row. One that has let the best set go first keeps its turn, even
// through a search.
spec fn Proposal.takes_turns(self, attempt: Attempt, after: Peer, catalog: Catalog) -> Bool {
  match attempt.purpose {
    :retest(_) => after.turn is :best_set and @before.turn is not :best_set
    :best => if @before.is_searching() {
      after.turn == if @before.turn is :retest { :retest } else { :either }
    } else {
      after.turn == if none_is_ready(catalog, @before.blames, @now) { :either } else { :retest }
    }
    :baseline | :probe | :stopgap => after.turn == @before.turn
  }
}

// Whether a blame's wait is over, and some set could try it without any other blame.
spec fn is_ready(catalog: Catalog, blames: [Blame], index: Int, now: MonotonicTime) -> Bool {
  blame = blames.get(index) else return false
  blame.age(now) >= blame.wait and any set: Names { isolates(catalog, set, blames, index) }
}

// A retest may only leave out some of its combination while there's room to remember another group,
// or once a smaller part of that has failed five retests of its own.
spec fn isolates(catalog: Catalog, set: Names, blames: [Blame], index: Int) -> Bool {
  retested = blames.get(index) else return false
  has_room = blames.count(blame => blame.features.size > 2) < catalog.features.size
  has_bad_part = any part in blames {
    part.history.failure_count >= 5
      and part.combination.size < retested.combination.size
      and retested.combination.has_all(part.combination)
  }

  is_allowed(catalog.features, set)
    and (set.has_all(retested.combination) or has_room or has_bad_part)
    and every at, blame in blames { set.has_all(blame.features) == (at == index) }
}

spec fn none_is_ready(catalog: Catalog, blames: [Blame], now: MonotonicTime) -> Bool {
  every index in 0..blames.size { not is_ready(catalog, blames, index, now) }
}

spec fn is_first_due(catalog: Catalog, blames: [Blame], index: Int, now: MonotonicTime) -> Bool {
  first = blames.get(index) else return false
  every at, blame in blames {
    if is_ready(catalog, blames, at, now) {
      first.age(now) - first.wait >= blame.age(now) - blame.wait
    }
  }
}

// A search's step goes to one caller, and to one more whenever `report_timeout` has passed since it
// was last given out. The others get its stopgap, or the best set until it has one.
spec fn Proposal.follows_search(self, attempt: Attempt, after: Peer) -> Bool {
  if attempt.number != @number or not identical(after.search, @before.search) { return false }
  search = @before.search else return attempt.purpose is :best | :retest(_)
  if @before.handout is some(held)
      and @now - held.last_time + held.head_start < @options.report_timeout {
    return after.handout == @before.handout
      and if search.stopgap is some(stopgap) {
        attempt.purpose is :stopgap and attempt.features == stopgap
      } else {
        attempt.purpose is :best
      }
  }

  attempt.features == search.probe
    and attempt.purpose == (if search.is_at_baseline() { :baseline } else { :probe })
    and after.handout is some(handout)
    and handout.first_number == (@before.handout?.first_number else @number)
    and handout.last_time == @now
    and handout.head_start == 0s
}

// Proposing a retest restarts its wait. Nothing else about any blame changes.
spec fn Proposal.restarts_wait(self, attempt: Attempt, after: Peer) -> Bool {
  after.blames.size == @before.blames.size and every i, blame in @before.blames {
    is_retested = attempt.purpose == :retest(blame.features)
    identical(
      after.blames[i],
      if is_retested { Blame { ..blame, waiting_since: @now, head_start: 0s } } else { blame },
    )
  }
}

// The user's call to blame a feature, and what was known about its peer before it.
pub spec data Blaming {
  before: Peer,
  options: Options,
  name: Text,
  attempt_count: Int,
  now: MonotonicTime,
}

pub spec fn Blaming.keeps_rules(self, after: Peer, catalog: Catalog) -> Bool {
  not after.best.has(@name)
    and if @is_repeat() or @is_covered(catalog) {
      identical(after, @before)
    } else {
      @adds_blame(after, catalog)
        and not after.lifts.has(@name)
        and after.has_other_lifts_of(@before, @name)
        and after.search is none
        and after.handout is none
        and after.status == @before.status
        and after.turn == @before.turn
    }
}

// Whether the feature is already blamed by itself.
pub spec fn Blaming.is_repeat(self) -> Bool {
  any blame in @before.blames { is_only(blame.features, @name) }
}

// Whether some blame's combination has the feature, and every set with the feature holds that
// blame. Only an edited text should make this differ from `is_repeat`.
spec fn Blaming.is_covered(self, catalog: Catalog) -> Bool {
  any blame in @before.blames {
    blame.combination.has(@name) and comes_with(catalog, blame.features, @name)
  }
}

// The other blames stay just as they were. The new one has the smallest set with the feature, and
// learns nothing from the attempts that have been made.
spec fn Blaming.adds_blame(self, after: Peer, catalog: Catalog) -> Bool {
  any index, blame in after.blames {
    identical(after.blames.without(index), @before.blames)
      and is_only(blame.features, @name)
      and is_allowed(catalog.features, blame.combination)
      and comes_with(catalog, blame.combination, @name)
      and blame.named == @name
      and blame.wait == @new_wait()
      and blame.waiting_since == @now
      and blame.head_start == 0s
      and blame.history.is_blank()
      and blame.history.stale_up_to == @attempt_count
  }
}

spec fn Blaming.new_wait(self) -> Duration {
  lift = @before.lifts.get(@name) else return @options.first_wait
  if lift.wait < @options.longest_wait {
    min(lift.wait * 2, @options.longest_wait)
  } else {
    lift.wait
  }
}

spec fn is_only(names: Names, name: Text) -> Bool {
  names.has(name) and every other in names { other == name }
}

// Whether every allowed set that has a feature has all of these too.
spec fn comes_with(catalog: Catalog, names: Names, name: Text) -> Bool {
  every set: Names {
    if is_allowed(catalog.features, set) and set.has(name) { set.has_all(names) }
  }
}

spec fn Peer.is_at_baseline(self) -> Bool { @search is some(search) and search.is_at_baseline() }

// Whether this is the same blame as an earlier one, and is due no sooner.
pub spec fn Blame.continues(self, earlier: Blame) -> Bool {
  identical(@features, earlier.features)
    and identical(@combination, earlier.combination)
    and @wait >= earlier.wait
    and @waiting_since - earlier.waiting_since >= @head_start - earlier.head_start
}

pub spec fn Peer.is_searching(self) -> Bool { @search is not none }

pub spec fn Peer.working_steps(self) -> [Names] { @search?.working else [] }
