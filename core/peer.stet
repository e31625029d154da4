// What's known about one peer, and what to attempt with it next.

part peer/attempt, peer/blame, peer/groups, peer/options, peer/retesting
part recovery, restart, rules

import time { Seconds }
import ./catalog { Catalog, Names, is_allowed, stands_alone, worth }
import ./choice
import ./search { Confirmations, Search }
import ./snapshot { InvalidSave, SavedBlame, SavedHandout, SavedPeer, Snapshot }

// A call for an attempt. Calls are numbered in order, which shows when a report is out of date.
pub data Request { number: Int, time: MonotonicTime }

// A peer is down from when the bare minimum fails, until a later attempt works. The number is that
// of the attempt which showed it.
pub type Status = up_since(Int) | down_at(Int)

// The number of the first attempt that was given a search's step, and the time of the last. If
// that was in an earlier run, this has the time of the restore, and how long before that it was.
data Handout { first_number: Int, last_time: MonotonicTime, head_start: Duration = 0s }

fn Handout.waited(self, now: MonotonicTime) -> Duration { now - @last_time + @head_start }

// The wait of a blame of the user's, and how many attempts had been made when a retest lifted it.
data Lift { wait: Wait, attempt_count: Int }

// Which goes first if a retest is ready.
type Turn =
  | best_set  // Retests never come twice in a row, or a client that seldom connects gets no other.
  | either    // The retest does, unless it gives way.
  | retest    // The best set has already gone ahead of one.

pub type Peer {
  // A blame comes before any that can hold up its retest.
  pub readonly blames: List<Blame> = [],

  // A feature can pass its retest and still fail among others. So the user's lifted blames are
  // remembered until a later attempt at the best set works, and blaming one again doubles its wait.
  lifts: Map<Text, Lift> = Map(),

  // This is costly to work out, so it's kept until the blames change.
  best: Names,
  search: Search? = none,
  status: Status = :up_since(0),

  // This is none until some caller has been given the search's current step.
  handout: Handout? = none,
  turn: Turn = :either,
}

pub fn Peer.new(catalog: Catalog) -> Peer { Peer { best: catalog.everything } }

// Whether there's nothing to remember about it.
pub fn Peer.is_healthy(self) -> Bool {
  @blames.is_empty() and @search is none and @lifts.is_empty()
}

pub fn Peer.propose(
  edit self,
  catalog: Catalog,
  options: Options,
  name: Str,
  request: Request,
) -> Attempt {
  proved require @is_valid(catalog)
  claim @is_valid(catalog)
  claim result.peer == name and is_allowed(catalog.features, result.features)
  claim result.respects(old @blames, request.time)
  claim @blames.size == old @blames.size
  claim every i, blame in old @blames { @blames[i].continues(blame) }

  spec proposal = Proposal { before: old self, options, number: request.number, now: request.time }
  claim proposal.keeps_rules(result, self, catalog)

  Request { number, time } = request
  (purpose, features) = @hand_out(catalog, options, request)
  Attempt { peer: name, features, purpose, number, time, is_during_search: @search is not none }
}

fn Peer.hand_out(
  edit self,
  catalog: Catalog,
  options: Options,
  request: Request,
) -> (Purpose, Names) {
  proved require @is_valid(catalog)

  Request { number, time } = request
  if @search is some(search) {
    is_held = @handout is some(handout) and handout.waited(time) < options.report_timeout
    if not is_held {
      @handout = Handout { first_number: @handout?.first_number else number, last_time: time }
      return (if search.is_at_baseline() { :baseline } else { :probe }, search.probe)
    }

    if search.stopgap is some(features) { return (:stopgap, features) }
    if @turn is :best_set { @turn = :either }
  } else if next_retest(catalog, @blames, time) is some((index, features)) {
    if @turn is :retest or (@turn is :either and not @blames[index].gives_way()) {
      @turn = :best_set

      // Starting the wait now gives the retest to one caller, and repeats it if it's not reported.
      @blames[index].set_waited(time, 0s)
      return (:retest(@blames[index].features), features)
    }

    @turn = :retest
  } else {
    @turn = :either
  }

  (:best, @best)
}

pub fn Peer.report(
  edit self,
  catalog: Catalog,
  options: Options,
  attempt: Attempt,
  outcome: Outcome,
  attempt_count: Int,
  now: MonotonicTime,
) {
  proved require @is_valid(catalog)
  claim @is_valid(catalog)
  claim keeps_blame(old @blames, @blames, attempt, outcome)
  claim keeps_combinations(old @blames, @blames, attempt, outcome)
  claim blames_fairly(old @blames, @blames, catalog, attempt, outcome)

  spec report = Report { before: old self, options, attempt, outcome, attempt_count, now }
  claim if (old self).is_within(options, attempt_count) and attempt.number <= attempt_count {
    @is_within(options, attempt_count)
  }

  claim report.keeps_rules(self, catalog) by {
    prove report.settles_retest(self, catalog)
    prove report.doubles_waits(self)
    prove report.opens_search(self, catalog)
    prove report.blames_what_failed(self)
  }

  match attempt.purpose {
    :best => @report_best(catalog, options, attempt, outcome, attempt_count)
    :baseline | :probe => @report_probe(catalog, options, attempt, outcome, now)
    :stopgap => {}
    :retest(_) => @report_retest(catalog, attempt, outcome, attempt_count, now)
  }

  @status = @status.after(catalog, attempt, outcome)
}

fn Status.after(self, catalog: Catalog, attempt: Attempt, outcome: Outcome) -> Status {
  match (self, outcome) {
    (:up_since(number) | :down_at(number), _) if attempt.number <= number => self
    (:down_at(_), :worked) => :up_since(attempt.number)
    (_, :failed) if attempt.features == catalog.minimum => :down_at(attempt.number)
    else => self
  }
}

fn Peer.report_best(
  edit self,
  catalog: Catalog,
  options: Options,
  attempt: Attempt,
  outcome: Outcome,
  attempt_count: Int,
) {
  proved require @is_valid(catalog)
  claim @is_valid(catalog)
  claim @blames.size == old @blames.size
  claim every i, blame in old @blames { @blames[i].continues(blame) }
  claim every now: MonotonicTime {
    report = Report { before: old self, options, attempt, outcome, attempt_count, now }
    if attempt.purpose is :best { report.doubles_waits(self) and report.tracks_lifts(self) }
  }

  if outcome is :worked {
    @lifts.retain((_, lift) => attempt.number <= lift.attempt_count)
  }

  if @search is not none or attempt.features != @best { return }

  for edit blame in @blames {
    // An attempt from before the retest can't tell whether the peer was down for it.
    if not blame.has_failed_retest or attempt.number < blame.last_attempt { continue }
    blame.has_failed_retest = false
    if outcome is :worked and @status is :up_since(number) and number < blame.last_attempt {
      blame.wait = options.doubled(blame.wait)
      blame.doubled_at = attempt_count
    }
  }

  // In a crowd some attempt nearly always fails by chance. If one from the last search could open
  // the next, there'd be no gap between them for a retest.
  if outcome is :failed and not attempt.is_during_search and @best != catalog.minimum {
    @search = Search(catalog, @best, options.confirmations)
  }
}

fn Peer.report_probe(
  edit self,
  catalog: Catalog,
  options: Options,
  attempt: Attempt,
  outcome: Outcome,
  now: MonotonicTime,
) {
  proved require @is_valid(catalog)
  claim @is_valid(catalog)
  claim keeps_blame(old @blames, @blames, attempt, outcome)
  claim blames_fairly(old @blames, @blames, catalog, attempt, outcome)
  claim every attempt_count: Int {
    report = Report { before: old self, options, attempt, outcome, attempt_count, now }
    if attempt.is_step() {
      report.tracks_stopgap(self)
        and report.blames_by_current_baseline(self)
        and report.blames_what_failed(self)
    }
  }

  handout = @handout else return
  if attempt.number < handout.first_number or @search?.probe != attempt.features { return }

  @handout = none
  var search = @search.take() else panic("only a search has steps to hand out")
  match search.record(catalog, outcome is :worked) {
    :undecided => @search = search
    :no_blame => {}
    :blame(features) => {
      @blames.push(Blame {
        features,
        combination: search.failing,
        wait: options.first_wait,
        waiting_since: now,
        last_attempt: attempt.number,
      })

      @best = best_set(catalog, @blames)
    }
  }
}

// Takes the user's word that an optional feature breaks.
pub fn Peer.blame(
  edit self,
  catalog: Catalog,
  options: Options,
  name: Text,
  attempt_count: Int,
  now: MonotonicTime,
) {
  proved require @is_valid(catalog)
  proved require catalog.everything.has(name) and not catalog.minimum.has(name)
  claim @is_valid(catalog) and not @is_healthy()

  spec blaming = Blaming { before: old self, options, name, attempt_count, now }
  claim blaming.keeps_rules(self, catalog)

  features = Set.of([name])
  combination = catalog.completed(features)
  if @blames.any(blame => blame.singles_out(name, combination)) { return }

  lift = @lifts.swap_remove(name)
  wait = if lift is some(last) { options.doubled(last.wait) } else { options.first_wait }
  index = place_for(catalog, @blames, name, combination)
  @blames.insert(index, Blame {
    features,
    combination,
    named: name,
    wait,
    waiting_since: now,
    last_attempt: attempt_count,
  })

  prove identical(@blames.without(index), old @blames)
  prove are_valid(catalog, @blames)

  @best = best_set(catalog, @blames)
  @search = none
  @handout = none
}

// Whether this is the blame of just one feature, given the smallest set that has it. An edited text
// may name its prerequisites here instead, and a second blame and this would block each other.
fn Blame.singles_out(self, name: Text, smallest: Names) -> Bool {
  @combination.has(name) and smallest.has_all(@features)
}

// A feature's retest has to wait for any blame on what it needs, so its own goes before those.
fn place_for(catalog: Catalog, blames: [Blame], name: Text, smallest: Names) -> Int {
  proved require are_valid(catalog, blames) and catalog.entails(name, smallest)
  proved require every blame in blames { not blame.singles_out(name, smallest) }
  claim 0 <= result <= blames.size
  claim every at in 0..result { not smallest.has_all(blames[at].features) }
  claim every at in result..blames.size { not blames[at].combination.has(name) }

  index = blames.find_where(blame => smallest.has_all(blame.features)) else return blames.size

  // A later combination that had the feature would hold the blame at `index` as well.
  prove every at in index + 1..blames.size { not blames[at].combination.has(name) } by {
    catalog.brings_along(blames[at].combination, name, smallest)
  }

  index
}

fn best_set(catalog: Catalog, blames: [Blame]) -> Names {
  claim is_allowed(catalog.features, result) and avoids(result, blames)
  claim is_unbeaten(catalog, result, blames)
  claim if blames.is_empty() { result == catalog.everything }

  choice.most_valuable(catalog, blames.map(blame => blame.features))
}
