// What's known about one peer, and what to attempt with it next.

part peer/attempt, peer/blame, peer/options
part peer/blaming_by_hand, peer/groups, peer/retesting, peer/searching, peer/turns
part recovery, restart, rules

import time { Seconds }
import ./catalog { Catalog, Names, is_allowed, stands_alone, worth }
import ./choice
import ./search { Confirmations, Search }
import ./snapshot { InvalidSave, SavedBlame, SavedHandout, SavedPeer, Snapshot }

// A call for an attempt. Calls are numbered in order, which shows when a report is out of date.
pub data Request { number: Int, time: MonotonicTime }

// A peer is down from when the bare minimum fails, until a later attempt works. The number is that
// of the attempt which showed it.
pub type Status = up_since(Int) | down_at(Int)

pub type Peer {
  // A blame comes before any that can hold up its retest.
  pub readonly blames: List<Blame> = [],

  // A feature can pass its retest and still fail among others. So the user's lifted blames are
  // remembered until a later attempt at the best set works, and blaming one again doubles its wait.
  lifts: Map<Text, Lift> = Map(),

  // This is costly to work out, so it's kept until the blames change.
  best: Names,
  search: Search? = none,
  status: Status = :up_since(0),

  // This is none until some caller has been given the search's current step.
  handout: Handout? = none,
  turn: Turn = :either,
}

pub fn Peer.new(catalog: Catalog) -> Peer { Peer { best: catalog.everything } }

// Whether there's nothing to remember about it.
pub fn Peer.is_healthy(self) -> Bool {
  @blames.is_empty() and @search is none and @lifts.is_empty()
}

pub fn Peer.propose(
  edit self,
  catalog: Catalog,
  options: Options,
  name: Str,
  request: Request,
) -> Attempt {
  proved require @is_valid(catalog)
  claim @is_valid(catalog)
  claim result.peer == name and is_allowed(catalog.features, result.features)
  claim result.respects(old @blames, request.time)
  claim @blames.size == old @blames.size
  claim every i, blame in old @blames { @blames[i].continues(blame) }

  spec proposal = Proposal { before: old self, options, number: request.number, now: request.time }
  claim proposal.keeps_rules(result, self, catalog)

  Request { number, time } = request
  (purpose, features) = match @search {
    none => @take_turn(catalog, time)
    some(search) => share_search(search, edit @handout, options, request) else {
      @turn = @turn.after_best_in_search()
      (:best, @best)
    }
  }

  Attempt { peer: name, features, purpose, number, time, is_during_search: @search is not none }
}

pub fn Peer.report(
  edit self,
  catalog: Catalog,
  options: Options,
  attempt: Attempt,
  outcome: Outcome,
  attempt_count: Int,
  now: MonotonicTime,
) {
  proved require @is_valid(catalog)
  claim @is_valid(catalog)
  claim keeps_blame(old @blames, @blames, attempt, outcome)
  claim keeps_combinations(old @blames, @blames, attempt, outcome)
  claim blames_fairly(old @blames, @blames, catalog, attempt, outcome)

  spec report = Report { before: old self, options, attempt, outcome, attempt_count, now }
  claim if (old self).is_within(options, attempt_count) and attempt.number <= attempt_count {
    @is_within(options, attempt_count)
  }

  claim report.keeps_rules(self, catalog) by {
    prove report.settles_retest(self, catalog)
    prove report.doubles_waits(self)
    prove report.opens_search(self, catalog)
    prove report.blames_what_failed(self)
  }

  match attempt.purpose {
    :best => @report_best(catalog, options, attempt, outcome, attempt_count)
    :baseline | :probe => @report_step(catalog, options, attempt, outcome, now)
    :stopgap => {}
    :retest(_) => @report_retest(catalog, attempt, outcome, attempt_count, now)
  }

  @status = @status.after(catalog, attempt, outcome)
}

fn Status.after(self, catalog: Catalog, attempt: Attempt, outcome: Outcome) -> Status {
  match (self, outcome) {
    (:up_since(number) | :down_at(number), _) if attempt.number <= number => self
    (:down_at(_), :worked) => :up_since(attempt.number)
    (_, :failed) if attempt.features == catalog.minimum => :down_at(attempt.number)
    else => self
  }
}

fn Peer.report_best(
  edit self,
  catalog: Catalog,
  options: Options,
  attempt: Attempt,
  outcome: Outcome,
  attempt_count: Int,
) {
  proved require @is_valid(catalog)
  claim @is_valid(catalog)
  claim @blames.size == old @blames.size
  claim every i, blame in old @blames { @blames[i].continues(blame) }
  claim every now: MonotonicTime {
    report = Report { before: old self, options, attempt, outcome, attempt_count, now }
    if attempt.purpose is :best { report.doubles_waits(self) and report.tracks_lifts(self) }
  }

  if outcome is :worked {
    @lifts.retain((_, lift) => attempt.number <= lift.attempt_count)
  }

  if @search is not none or attempt.features != @best { return }

  for edit blame in @blames {
    // An attempt from before the retest can't tell whether the peer was down for it.
    if not blame.has_failed_retest or attempt.number < blame.last_attempt { continue }
    blame.has_failed_retest = false
    if outcome is :worked and @status is :up_since(number) and number < blame.last_attempt {
      blame.wait = options.doubled(blame.wait)
      blame.doubled_at = attempt_count
    }
  }

  // In a crowd some attempt nearly always fails by chance. If one from the last search could open
  // the next, there'd be no gap between them for a retest.
  if outcome is :failed and not attempt.is_during_search and @best != catalog.minimum {
    @search = Search(catalog, @best, options.confirmations)
  }
}

fn best_set(catalog: Catalog, blames: [Blame]) -> Names {
  claim is_allowed(catalog.features, result) and avoids(result, blames)
  claim is_unbeaten(catalog, result, blames)
  claim if blames.is_empty() { result == catalog.everything }

  choice.most_valuable(catalog, blames.map(blame => blame.features))
}
