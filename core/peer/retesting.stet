// Which blame to retest, with which set, and what its report settles.

part of peer

// Picks the blame that's been due for longest, so that each gets its turn. Returns its index, and
// the set to attempt.
fn next_retest(catalog: Catalog, blames: [Blame], now: MonotonicTime) -> (Int, Names)? {
  proved require are_valid(catalog, blames)
  claim if result is some((index, set)) {
    0 <= index < blames.size
      and blames[index].is_due(now)
      and isolates(catalog, set, blames, index)
      and is_first_due(catalog, blames, index, now)
  } else {
    none_is_ready(catalog, blames, now)
  }

  claim if result is none and blames.last() is some(last) { last.age(now) < last.wait }

  due = List.filled_by(blames.size, index => index).filter(index => blames[index].is_due(now))
  for index in due.sorted_by(each => blames[each].wait - blames[each].waited(now)) {
    if retest_set(catalog, blames, index) is some(features) { return (index, features) }
  }

  none
}

// A retest holds no other blame, which would get past its own wait and spoil the answer.
fn retest_set(catalog: Catalog, blames: [Blame], index: Int) -> Names? {
  proved require are_valid(catalog, blames)
  claim if result is some(set) {
    isolates(catalog, set, blames, index)
  } else {
    index != blames.size - 1 and every set: Names { not isolates(catalog, set, blames, index) }
  }

  blame = blames[index]
  whole = blame.combination.union(catalog.minimum)
  if avoids_others(whole, blames, index) { return whole }

  // A pair that needed a third feature to fail can come back alone, once the third is ruled out.
  if not has_room_for_group(catalog, blames) and not blame.is_explained(blames) { return none }
  alone = catalog.completed(blame.features)
  if avoids_others(alone, blames, index) { alone } else { none }
}

// What holds up a retest comes later in the list, so this starts from the end.
fn avoids_others(set: Names, blames: [Blame], index: Int) -> Bool {
  for other, blame in reverse blames {
    if other != index and set.has_all(blame.features) { return false }
  }

  true
}

// A retest that works lifts its blame, or widens it to a group. One that fails restarts the wait.
fn Peer.report_retest(
  edit self,
  catalog: Catalog,
  attempt: Attempt,
  outcome: Outcome,
  attempt_count: Int,
  now: MonotonicTime,
) {
  proved require @is_valid(catalog)
  claim @is_valid(catalog)
  claim report_does_no_harm(old @blames, @blames, catalog, attempt, outcome)
  claim every options: Options {
    report = Report { before: old self, options, attempt, outcome, attempt_count, now }
    if attempt.purpose is :retest(_) {
      report.settles_retest(self, catalog) and report.tracks_lifts(self)
    }
  }

  index = @blames.find_where(blame => attempt.purpose == :retest(blame.features)) else return
  if @blames[index].history.is_stale(attempt) { return }

  match outcome {
    :worked => {
      if attempt.features.has_all(@blames[index].combination) {
        lifted = @blames.remove(index)
        if lifted.named is some(name) { @lifts[name] = Lift { wait: lifted.wait, attempt_count } }
      } else {
        @blames[index].widen(catalog, attempt)

        // A group holds its pair, so whatever avoided the blames still does.
        prove every i, blame in old @blames { @blames[i].features.has_all(blame.features) }
        prove are_valid(catalog, @blames)
      }

      @best = best_set(catalog, @blames)
    }
    :failed => @blames[index].record_failure(attempt, now)
  }
}

fn Blame.record_failure(edit self, retest: Attempt, now: MonotonicTime) {
  claim @records_failure(old self, retest, now)

  @history.add_failure(retest)
  @set_waited(max(@waiting_since, now), 0s)
}

// An attempt at the best set shows whether the retests that failed before it were a fair test.
fn Peer.decide_doublings(
  edit self,
  options: Options,
  best: Attempt,
  outcome: Outcome,
  attempt_count: Int,
) {
  claim @blames.size == old @blames.size
  claim every i, blame in old @blames { @blames[i].continues(blame) }
  claim every now: MonotonicTime {
    report = Report { before: old self, options, attempt: best, outcome, attempt_count, now }
    if report.is_about_best() { report.doubles_waits(self) }
  }

  for edit blame in @blames {
    doubles = blame.history.decide_doubling(best, outcome, @status, attempt_count)
    if doubles { blame.wait = options.doubled(blame.wait) }
  }
}
