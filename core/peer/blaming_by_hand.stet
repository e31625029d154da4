// Blame that the user places, with no search.

part of peer

// The wait of a blame of the user's, and how many attempts had been made when a retest lifted it.
data Lift { wait: Wait, attempt_count: Int }

// A best set that works shows that the blames lifted before it are really gone.
fn Peer.clear_lifts_before(edit self, success: Attempt) {
  @lifts.retain((_, lift) => success.number <= lift.attempt_count)
}

// Takes the user's word that an optional feature breaks.
pub fn Peer.blame(
  edit self,
  catalog: Catalog,
  options: Options,
  name: Text,
  attempt_count: Int,
  now: MonotonicTime,
) {
  proved require @is_valid(catalog)
  proved require catalog.everything.has(name) and not catalog.minimum.has(name)
  claim @is_valid(catalog) and not @is_healthy()

  spec blaming = Blaming { before: old self, options, name, attempt_count, now }
  claim blaming.keeps_rules(self, catalog)

  features = Set.of([name])
  combination = catalog.completed(features)
  if @blames.any(blame => blame.singles_out(name, combination)) { return }

  lift = @lifts.swap_remove(name)
  wait = if lift is some(last) { options.doubled(last.wait) } else { options.first_wait }
  index = place_for(catalog, @blames, name, combination)
  @blames.insert(index, Blame {
    features,
    combination,
    named: name,
    wait,
    waiting_since: now,
    history: RetestHistory { stale_up_to: attempt_count },
  })

  prove identical(@blames.without(index), old @blames)
  prove are_valid(catalog, @blames)

  @best = best_set(catalog, @blames)
  @search = none
  @handout = none
}

// Whether this is the blame of just one feature, given the smallest set that has it. An edited text
// may name its prerequisites here instead, and a second blame and this would block each other.
fn Blame.singles_out(self, name: Text, smallest: Names) -> Bool {
  @combination.has(name) and smallest.has_all(@features)
}

// A feature's retest has to wait for any blame on what it needs, so its own goes before those.
fn place_for(catalog: Catalog, blames: [Blame], name: Text, smallest: Names) -> Int {
  proved require are_valid(catalog, blames) and catalog.entails(name, smallest)
  proved require every blame in blames { not blame.singles_out(name, smallest) }
  claim 0 <= result <= blames.size
  claim every at in 0..result { not smallest.has_all(blames[at].features) }
  claim every at in result..blames.size { not blames[at].combination.has(name) }

  index = blames.find_where(blame => smallest.has_all(blame.features)) else return blames.size

  // A later combination that had the feature would hold the blame at `index` as well.
  prove every at in index + 1..blames.size { not blames[at].combination.has(name) } by {
    catalog.brings_along(blames[at].combination, name, smallest)
  }

  index
}
