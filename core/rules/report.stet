// What `report` changes about its peer, case by case. harms.stet says what it must never do.

part of peer

// A report, and what was known about its peer before it. Its rules are about what's known after.
pub spec data Report {
  before: Peer,
  options: Options,
  attempt: Attempt,
  outcome: Outcome,
  attempt_count: Int,
  now: MonotonicTime,
}

pub spec fn Report.keeps_rules(self, after: Peer, catalog: Catalog) -> Bool {
  @times_new_blame(after)
    and @settles_retest(after, catalog)
    and @doubles_waits(after)
    and @tracks_lifts(after)
    and (@tracks_outages(after, catalog) or after.is_healthy())
    and @opens_search(after, catalog)
    and @closes_step(after)
    and @tracks_stopgap(after)
    and @ends_search_if_down(after)
    and @blames_by_current_baseline(after)
    and @blames_what_failed(after)
    and (after.turn == @before.turn or after.is_healthy())
}

// A search leaves old blame alone. New blame waits `first_wait`, from the report that places it.
spec fn Report.times_new_blame(self, after: Peer) -> Bool {
  if @attempt.purpose is :baseline | :probe | :stopgap {
    @before.blames.size <= after.blames.size <= @before.blames.size + 1
      and every i, blame in after.blames {
        if i < @before.blames.size {
          identical(blame, @before.blames[i])
        } else {
          blame.wait == @options.first_wait
            and blame.waiting_since == @now
            and blame.head_start == 0s
            and blame.history.is_blank()
            and blame.named is none
        }
      }
  }
}

// A retest that works lifts its blame, or widens it if it left some of the combination out. One
// that fails restarts its wait, which may then double if it hasn't since the retest was proposed.
// Other blame is left alone, and so is blame that has already learned from this attempt or a later
// one.
spec fn Report.settles_retest(self, after: Peer, catalog: Catalog) -> Bool {
  :retest(features) = @attempt.purpose else return true
  index = @before.blames.find_where(blame => blame.features == features)
    else return identical(after.blames, @before.blames)
  blame = @before.blames[index]
  if @attempt.number <= blame.history.stale_up_to { return identical(after.blames, @before.blames) }
  if @outcome is :worked and @attempt.features.has_all(blame.combination) {
    return identical(after.blames, @before.blames.without(index))
  }

  later = after.blames.get(index) else return false
  identical(after.blames, @before.blames.with_item_at(index, later)) and match @outcome {
    :worked => later.widens(blame, catalog, @attempt)
    :failed => later.records_failure(blame, @attempt, @now)
  }
}

// Whether this is an earlier blame with one more failed retest, and its wait started again.
spec fn Blame.records_failure(self, earlier: Blame, retest: Attempt, now: MonotonicTime) -> Bool {
  doubling = earlier.history.doubling
  is_too_old = doubling is :done_at(count) and retest.number <= count
  waiting_since = max(earlier.waiting_since, now)
  identical(self, Blame { ..earlier, waiting_since, head_start: 0s, history: @history })
    and @history.stale_up_to == retest.number
    and @history.failure_count == earlier.history.failure_count + 1
    and @history.doubling == if is_too_old { doubling } else { :pending }
}

// Whether this blames every optional feature of an earlier blame's combination. It's due from the
// time of the retest, unless its wait has restarted since.
spec fn Blame.widens(self, earlier: Blame, catalog: Catalog, retest: Attempt) -> Bool {
  doubling = earlier.history.doubling
  history = RetestHistory {
    ..earlier.history,
    doubling: if doubling is :pending { :idle } else { doubling },
  }

  identical(self, Blame {
    ..earlier,
    features: @features,
    waiting_since: @waiting_since,
    head_start: @head_start,
    history,
  })
    and (every name in @combination { @features.has(name) or catalog.minimum.has(name) })
    and if earlier.waiting_since == retest.time {
      @waiting_since == retest.time - @wait and @age(retest.time) == @wait
    } else {
      @waiting_since == earlier.waiting_since and @head_start == earlier.head_start
    }
}

// After a retest has failed, the next attempt at the best set decides whether its wait doubles.
// It doesn't if the peer may have been down for the retest.
spec fn Report.doubles_waits(self, after: Peer) -> Bool {
  if @attempt.purpose is :best {
    after.blames.size == @before.blames.size and every i, blame in @before.blames {
      RetestHistory { stale_up_to, doubling, .. } = blame.history
      decides = @is_about_best() and doubling is :pending and @attempt.number >= stale_up_to
      was_up = @before.status is :up_since(number) and number < stale_up_to
      confirms = decides and was_up and @outcome is :worked
      doubles = confirms and blame.wait < @options.longest_wait
      identical(after.blames[i], Blame {
        ..blame,
        wait: if doubles { min(blame.wait * 2, @options.longest_wait) } else { blame.wait },
        history: RetestHistory {
          ..blame.history,
          doubling: if confirms {
            :done_at(@attempt_count)
          } else if decides {
            :idle
          } else {
            doubling
          },
        },
      })
    }
  }
}

// A blame of the user's is remembered from when a retest lifts it, until an attempt at the best set
// that's proposed after that has worked.
spec fn Report.tracks_lifts(self, after: Peer) -> Bool {
  if @lifted_blame() is some(blame) and blame.named is some(name) {
    return after.lifts.get(name) == Lift { wait: blame.wait, attempt_count: @attempt_count }
      and after.has_other_lifts_of(@before, name)
  }

  is_success = @attempt.purpose is :best and @outcome is :worked
  every name: Text {
    lift = @before.lifts.get(name)
    is_cleared = is_success and lift is some(last) and @attempt.number > last.attempt_count
    after.lifts.get(name) == if is_cleared { none } else { lift }
  }
}

spec fn Report.lifted_blame(self) -> Blame? {
  index = try @before.blames.find_where(blame => @attempt.purpose == :retest(blame.features))
  blame = @before.blames[index]
  passes = @outcome is :worked and @attempt.features.has_all(blame.combination)
  if passes and @attempt.number > blame.history.stale_up_to { blame } else { none }
}

// Any failure of the bare minimum shows an outage, and only a later attempt's success ends it.
spec fn Report.tracks_outages(self, after: Peer, catalog: Catalog) -> Bool {
  shows_outage = @outcome is :failed and @attempt.features == catalog.minimum
  is_unchanged = after.status == @before.status
  match after.status {
    :down_at(number) => if shows_outage {
      number == @attempt.number or (is_unchanged and number > @attempt.number)
    } else {
      is_unchanged and (@outcome is :failed or @attempt.number <= number)
    }
    :up_since(number) => if @before.status is :down_at(down) {
      @outcome is :worked and number == @attempt.number and number > down
    } else {
      is_unchanged and (not shows_outage or @attempt.number <= number)
    }
  }
}

// Whether it's about the set that's the best now, and no search is already looking into that.
spec fn Report.is_about_best(self) -> Bool {
  @attempt.purpose is :best and @attempt.features == @before.best and @before.search is none
}

// A search opens when the best set fails, unless there's nothing to drop or the attempt was
// proposed during a search, and at no other time.
spec fn Report.opens_search(self, after: Peer, catalog: Catalog) -> Bool {
  is_new_failure = @outcome is :failed and not @attempt.is_during_search
  if @is_about_best() and is_new_failure and @before.best != catalog.minimum {
    after.search is some(search) and search.is_at_baseline() and search.failing == @before.best
  } else {
    @counts_in_search() or identical(after.search, @before.search)
  }
}

// A report that counts closes the search's step, and any other leaves it open.
spec fn Report.closes_step(self, after: Peer) -> Bool {
  after.handout == if @counts_in_search() { none } else { @before.handout }
}

// A search knows just the sets that have worked as its own steps, and has a stopgap once one fails.
spec fn Report.tracks_stopgap(self, after: Peer) -> Bool {
  later = after.search else return true
  search = @before.search else return later.working.is_empty() and later.stopgap is none
  if not @counts_in_search() { return identical(later, search) }

  match @outcome {
    :worked => identical(later.working, search.working + [search.probe])
      and (later.stopgap is none) == (search.stopgap is none)
    :failed => identical(later.working, search.working) and later.stopgap is not none
  }
}

// A baseline that fails ends the search, with nothing blamed.
spec fn Report.ends_search_if_down(self, after: Peer) -> Bool {
  if @counts_in_search() and @before.is_at_baseline() and @outcome is :failed {
    after.search is none and identical(after.blames, @before.blames)
  }
}

// Blame is only placed by a working baseline of the search's current step, which ends the search.
spec fn Report.blames_by_current_baseline(self, after: Peer) -> Bool {
  if after.blames.size > @before.blames.size {
    @counts_in_search()
      and @before.is_at_baseline()
      and @outcome is :worked
      and after.search is none
  }
}

// A search only suspects a set that has failed, and only blames up to two of its features.
spec fn Report.blames_what_failed(self, after: Peer) -> Bool {
  search = @before.search else return true
  if after.search is some(later) {
    later.failing == search.failing or (@outcome is :failed and later.failing == @attempt.features)
  } else {
    every i in @before.blames.size..after.blames.size {
      after.blames[i].combination == search.failing
        and search.failing.has_all(after.blames[i].features)
        and after.blames[i].features.size <= 2
    }
  }
}

// A report counts if its caller was given the search's current step, whether it worked or failed.
spec fn Report.counts_in_search(self) -> Bool {
  handout = @before.handout else return false
  search = @before.search else return false
  @attempt.is_step()
    and @attempt.number >= handout.first_number
    and @attempt.features == search.probe
}

spec fn Peer.is_at_baseline(self) -> Bool { @search is some(search) and search.is_at_baseline() }
