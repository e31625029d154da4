// When a search opens, and how callers share it. core/search.stet chooses its steps.

part of peer

// Looks into a failure of the best set, unless there's nothing to drop.
fn Peer.open_search(edit self, catalog: Catalog, options: Options, failure: Attempt) {
  // In a crowd some attempt nearly always fails by chance. If one from the last search could open
  // the next, there'd be no gap between them for a retest.
  if failure.is_during_search or @best == catalog.minimum { return }

  @search = Search(catalog, @best, options.confirmations)
}

// The number of the first attempt that was given a search's step, and the time of the last. If
// that was in an earlier run, this has the time of the restore, and how long before that it was.
data Handout { first_number: Int, last_time: MonotonicTime, head_start: Duration = 0s }

fn Handout.waited(self, now: MonotonicTime) -> Duration { now - @last_time + @head_start }

// Gives the caller the search's step, or its stopgap while another caller holds the step. Returns
// none if there's no stopgap yet.
fn share_search(
  search: Search,
  edit handout: Handout?,
  options: Options,
  request: Request,
) -> (Purpose, Names)? {
  Request { number, time } = request
  if handout is some(held) and held.waited(time) < options.report_timeout {
    return (:stopgap, try search.stopgap)
  }

  handout = Handout { first_number: handout?.first_number else number, last_time: time }
  (if search.is_at_baseline() { :baseline } else { :probe }, search.probe)
}

// The first report of the current step moves the search on, and may end it with new blame.
fn Peer.report_step(
  edit self,
  catalog: Catalog,
  options: Options,
  attempt: Attempt,
  outcome: Outcome,
  now: MonotonicTime,
) {
  proved require @is_valid(catalog)
  claim @is_valid(catalog)
  claim keeps_blame(old @blames, @blames, attempt, outcome)
  claim blames_fairly(old @blames, @blames, catalog, attempt, outcome)
  claim every attempt_count: Int {
    report = Report { before: old self, options, attempt, outcome, attempt_count, now }
    if attempt.is_step() {
      report.tracks_stopgap(self)
        and report.blames_by_current_baseline(self)
        and report.blames_what_failed(self)
    }
  }

  handout = @handout else return
  if attempt.number < handout.first_number or @search?.probe != attempt.features { return }

  @handout = none
  var search = @search.take() else panic("only a search has steps to hand out")
  match search.record(catalog, outcome is :worked) {
    :undecided => @search = search
    :no_blame => {}
    :blame(features) => {
      @blames.push(Blame {
        features,
        combination: search.failing,
        wait: options.first_wait,
        waiting_since: now,
        history: RetestHistory { stale_up_to: attempt.number },
      })

      @best = best_set(catalog, @blames)
    }
  }
}
