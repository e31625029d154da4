// How retests take turns with the best set.

part of peer

// Which goes first if a retest is ready.
type Turn =
  | best_set  // Retests never come twice in a row, or a client that seldom connects gets no other.
  | either    // The retest does, unless it gives way.
  | retest    // The best set has already gone ahead of one.

fn Turn.lets_retest_go(self, blame: Blame) -> Bool {
  match self {
    :best_set => false
    :either => not blame.gives_way()
    :retest => true
  }
}

// Once a retest has failed, each later one lets an attempt at the best set go first. A wait tends
// to end in a pause, and the attempt after a pause may always fail, as on a stale connection.
fn Blame.gives_way(self) -> Bool { @history.has_failure() }

// During a search, the best set can have its turn between two retests, but can't go ahead of one.
fn Turn.after_best_in_search(self) -> Turn {
  if self is :best_set { :either } else { self }
}

// Outside a search, gives the caller a retest if one is ready and it's that one's turn, and
// otherwise the best set.
fn Peer.take_turn(edit self, catalog: Catalog, now: MonotonicTime) -> (Purpose, Names) {
  proved require @is_valid(catalog)

  (index, features) = next_retest(catalog, @blames, now) else {
    @turn = :either
    return (:best, @best)
  }

  if not @turn.lets_retest_go(@blames[index]) {
    @turn = :retest
    return (:best, @best)
  }

  // Starting the wait now gives the retest to one caller, and repeats it if it's not reported.
  @blames[index].set_waited(now, 0s)
  @turn = :best_set
  (:retest(@blames[index].features), features)
}
