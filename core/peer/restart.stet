// Carries what's known about a peer over to a later run.

part of peer

pub fn Peer.save(self, now: MonotonicTime) -> SavedPeer {
  claim @has_saved_blames(result.blames, now)

  SavedPeer {
    blames: @blames.map(blame => blame.save(now)),
    search: @search.map(search => search.save()),
    status: @status,
    handout: @handout.map(handout => handout.save(now)),

    // The first version had only two turns, and saved them as this flag. Its texts have to stay
    // readable, so the third turn has a flag of its own.
    was_just_retested: @turn is :best_set,
    is_retest_next: @turn is :retest,
    lifted_waits: Map.of_pairs(@lifts.map((name, lift) => (name, lift.wait))),
  }
}

// The first version counted no failures, and only saved `has_failed_retest`, for a pending
// doubling. That flag still stands for one failure, and `earlier_failures` has the rest. So a blame
// in an old text keeps its failure, and one with no others is saved as that version can read it.
fn Blame.save(self, now: MonotonicTime) -> SavedBlame {
  is_pending = @history.doubling is :pending
  SavedBlame {
    features: @features,
    combination: @combination,
    named: @named,
    wait: @wait,
    waited: @waited(now),
    has_failed_retest: is_pending,
    earlier_failures: @history.failure_count - (if is_pending { 1 } else { 0 }),
    last_attempt: @history.stale_up_to,
  }
}

fn Handout.save(self, now: MonotonicTime) -> SavedHandout {
  SavedHandout { first_number: @first_number, waited: @waited(now) }
}

// What a restart means for every peer.
pub type Restart {
  // The features at the save, and those of them that are still listed with the same prerequisites.
  before: Catalog,
  unchanged: Names,
  keeps_searches: Bool,
  pub readonly attempt_count: Int,
  pub readonly now: MonotonicTime,

  // The time between the save and now.
  pub readonly downtime: Duration,
}

pub fn Restart.new(
  saved: Snapshot,
  catalog: Catalog,
  options: Options,
  now: MonotonicTime,
  calendar: Moment,
) -> Restart fails InvalidSave {
  claim if succeeds { result.leads_to(catalog) }

  before = Catalog(saved.features) catch e { fail InvalidSave.damaged("{e}") }
  Restart {
    unchanged: catalog.unchanged_since(before),
    keeps_searches: options == saved.options and catalog.matches(before),
    before,
    attempt_count: saved.attempt_count,
    now,
    downtime: max(calendar - saved.saved_at, 0s),
  }
}

// Returns what's still true of a peer, or none if no learner could have saved this.
pub fn Peer.restore(
  saved: SavedPeer,
  catalog: Catalog,
  options: Options,
  restart: Restart,
) -> Peer? {
  proved require restart.leads_to(catalog)
  claim if result is some(known) {
    known.is_valid(catalog) and known.is_within(options, restart.attempt_count)
  }

  claim if result is some(known) {
    are_resumed(known.blames, saved.blames, options, restart.now, restart.downtime)
  }

  (:up_since(number) | :down_at(number)) = saved.status
  if number > restart.attempt_count { return none }

  blames = try restore_blames(saved.blames, catalog, options, restart)
  turn = try restore_turn(saved.was_just_retested, saved.is_retest_next)
  lifts = try restore_lifts(saved.lifted_waits, catalog, options, restart)
  var known = Peer { best: best_set(catalog, blames), blames, lifts, status: saved.status, turn }

  if restart.keeps_searches and saved.search is some(saved_search) {
    search = try Search.restore(saved_search, catalog, options.confirmations)
    if known.blames.any(blame => search.has_tried(blame.features)) { return none }
    known.search = search
    if saved.handout is some(handout) { known.handout = try Handout.restore(handout, restart) }
  }

  known
}

fn restore_blames(
  saved: [SavedBlame],
  catalog: Catalog,
  options: Options,
  restart: Restart,
) -> List<Blame>? {
  proved require restart.leads_to(catalog)
  claim if result is some(blames) {
    are_valid(catalog, blames)
      and are_resumed(blames, saved, options, restart.now, restart.downtime)
      and every blame in blames { blame.history.stale_up_to <= restart.attempt_count }
  }

  var blames = List<Blame>()
  for index, blame in saved {
    invariant are_valid(catalog, blames)
    invariant are_resumed(blames, saved, options, restart.now, restart.downtime)
    invariant every kept in blames {
      not kept.features.has_any(catalog.minimum)
        and any older in saved[..index] { identical(older.features, kept.features) }
    }

    if not restart.is_possible(blame, saved[..index]) { return none }
    prove every kept in blames { not blame.combination.has_all(kept.features) }
    if restart.keeps(blame, catalog) { blames.push(Blame.restore(blame, options, restart)) }
  }

  blames
}

fn restore_lifts(
  saved: Map<Text, Wait>,
  catalog: Catalog,
  options: Options,
  restart: Restart,
) -> Map<Text, Lift>? {
  var lifts = Map<Text, Lift>()
  for name, wait in saved {
    if not restart.before.everything.has(name) { return none }
    if restart.unchanged.has(name) and not catalog.minimum.has(name) {
      lifts[name] = Lift { wait: options.fitted(wait), attempt_count: restart.attempt_count }
    }
  }

  lifts
}

fn Restart.is_possible(self, blame: SavedBlame, older: [SavedBlame]) -> Bool {
  not @before.minimum.has_all(blame.features)
    and blame.combination.has_all(blame.features)
    and (blame.named.map(name => blame.combination.has(name)) else true)
    and @before.is_complete(blame.combination)
    and not older.any(other => blame.combination.has_all(other.features))
    and blame.last_attempt <= @attempt_count
    and 0 <= blame.earlier_failures <= @attempt_count
}

fn Restart.keeps(self, blame: SavedBlame, catalog: Catalog) -> Bool {
  not blame.features.has_any(catalog.minimum) and @unchanged.has_all(blame.combination)
}

fn Blame.restore(saved: SavedBlame, options: Options, restart: Restart) -> Blame {
  claim resumes(result, saved, options, restart.now, restart.downtime)

  var blame = Blame {
    features: saved.features,
    combination: saved.combination,
    named: saved.named,
    wait: options.fitted(saved.wait),
    waiting_since: restart.now,
    history: RetestHistory.restore(saved),
  }

  blame.set_waited(restart.now, saved.waited + restart.downtime)
  blame
}

// `Blame.save` says why the flag counts as a failure. A doubling that's done isn't saved, since
// it's only about earlier attempts, and a restored learner ignores those.
fn RetestHistory.restore(saved: SavedBlame) -> RetestHistory {
  RetestHistory {
    stale_up_to: saved.last_attempt,
    failure_count: saved.earlier_failures + (if saved.has_failed_retest { 1 } else { 0 }),
    doubling: if saved.has_failed_retest { :pending } else { :idle },
  }
}

// `Peer.save` says why a turn is two flags.
table restore_turn(was_just_retested: Bool, is_retest_next: Bool) -> Turn? {
  true  | false => :best_set
  false | false => :either
  false | true  => :retest
  true  | true  => none
}

fn Handout.restore(saved: SavedHandout, restart: Restart) -> Handout? {
  if saved.first_number > restart.attempt_count { return none }

  head_start = saved.waited + restart.downtime
  Handout { first_number: saved.first_number, last_time: restart.now, head_start }
}
