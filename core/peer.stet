// What's known about one peer, and what to attempt with it next.

// The types that it works with.
part peer/attempt, peer/blame, peer/options, peer/retest_history, peer/status

// Its jobs, one to a file.
part peer/blaming_by_hand, peer/groups, peer/restart, peer/retesting, peer/searching, peer/turns

// What's proved about it, and how. None of this runs.
part rules/blame, rules/propose, rules/report, rules/restart
part rules/harms, rules/terms, rules/validity
part proofs/accessors, proofs/recovery

import time { Seconds }
import ./catalog { Catalog, Names, is_allowed, stands_alone, worth }
import ./choice
import ./search { Confirmations, Search }
import ./snapshot { InvalidSave, SavedBlame, SavedHandout, SavedPeer, Snapshot }

// A call for an attempt. Calls are numbered in order, which shows when a report is out of date.
pub data Request { number: Int, time: MonotonicTime }

pub type Peer {
  // A blame comes before any that can hold up its retest.
  pub readonly blames: List<Blame> = [],

  // A feature can pass its retest and still fail among others. So the user's lifted blames are
  // remembered until a later attempt at the best set works, and blaming one again doubles its wait.
  lifts: Map<Text, Lift> = Map(),

  // This is costly to work out, so it's kept until the blames change.
  best: Names,
  search: Search? = none,
  status: Status = :up_since(0),

  // This is none until some caller has been given the search's current step.
  handout: Handout? = none,
  turn: Turn = :either,
}

pub fn Peer.new(catalog: Catalog) -> Peer { Peer { best: catalog.everything } }

// Whether there's nothing to remember about it.
pub fn Peer.is_healthy(self) -> Bool {
  @blames.is_empty() and @search is none and @lifts.is_empty()
}

pub fn Peer.propose(
  edit self,
  catalog: Catalog,
  options: Options,
  name: Str,
  request: Request,
) -> Attempt {
  proved require @is_valid(catalog)
  claim @is_valid(catalog)
  claim result.peer == name and is_allowed(catalog.features, result.features)
  claim result.respects(old @blames, request.time)
  claim @blames.size == old @blames.size
  claim every i, blame in old @blames { @blames[i].continues(blame) }

  spec proposal = Proposal { before: old self, options, number: request.number, now: request.time }
  claim proposal.keeps_rules(result, self, catalog)

  Request { number, time } = request
  (purpose, features) = match @search {
    none => @take_turn(catalog, time)
    some(search) => share_search(search, edit @handout, options, request) else {
      @turn = @turn.after_best_in_search()
      (:best, @best)
    }
  }

  Attempt { peer: name, features, purpose, number, time, is_during_search: @search is not none }
}

pub fn Peer.report(
  edit self,
  catalog: Catalog,
  options: Options,
  attempt: Attempt,
  outcome: Outcome,
  attempt_count: Int,
  now: MonotonicTime,
) {
  proved require @is_valid(catalog)
  claim @is_valid(catalog)
  claim report_does_no_harm(old @blames, @blames, catalog, attempt, outcome)

  spec report = Report { before: old self, options, attempt, outcome, attempt_count, now }
  claim if (old self).is_within(options, attempt_count) and attempt.number <= attempt_count {
    @is_within(options, attempt_count)
  }

  claim report.keeps_rules(self, catalog) by {
    prove report.settles_retest(self, catalog)
    prove report.doubles_waits(self)
    prove report.opens_search(self, catalog)
    prove report.blames_what_failed(self)
  }

  match attempt.purpose {
    :best => {
      if outcome is :worked { @clear_lifts_before(attempt) }

      // It says nothing more if the best set has changed, or a search is already looking into it.
      if @search is none and attempt.features == @best {
        @decide_doublings(options, attempt, outcome, attempt_count)
        if outcome is :failed { @open_search(catalog, options, attempt) }
      }
    }
    :baseline | :probe => @report_step(catalog, options, attempt, outcome, now)
    :stopgap => {}
    :retest(_) => @report_retest(catalog, attempt, outcome, attempt_count, now)
  }

  @status = @status.after(catalog, attempt, outcome)
}

fn best_set(catalog: Catalog, blames: [Blame]) -> Names {
  claim is_allowed(catalog.features, result) and avoids(result, blames)
  claim is_unbeaten(catalog, result, blames)
  claim if blames.is_empty() { result == catalog.everything }

  choice.most_valuable(catalog, blames.map(blame => blame.features))
}
