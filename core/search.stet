// Finds out what made one set of features fail, an attempt at a time.

import ./catalog { Catalog, Names, is_allowed, worth }
import ./snapshot { SavedSearch }

// The stages, in order. A peer that goes down makes innocent features look guilty. So the last two
// stages alternate, and what was narrowed down has to fail again between working baselines. No
// single outage can fake both that and the narrowing.
pub table Stage  | is_baseline: Bool {
  first_baseline | true
  repeating      | false
  narrowing      | false
  later_baseline | true
  confirming     | false
}

pub type Confirmations = Int where it >= 1

pub type Search {
  stage: Stage,
  confirmations_left: Int,

  // The set to attempt next.
  pub readonly probe: Names,

  // The smallest set that has failed.
  pub readonly failing: Names,
  pub readonly working: List<Names>,

  // What each of those lacks of the failing set. A gap that holds a later one says nothing more, so
  // it's dropped. That leaves about one for each culprit, where thousands of sets may have worked.
  gaps: List<Names> = [],

  // The most valuable set that has worked. It's none until the failed set has failed again.
  pub readonly stopgap: Names? = none,

  // Dropping the cheapest features first keeps the probes as useful as they can be.
  drop_order: List<Text>,
}

pub type Verdict = undecided | no_blame | blame(Names)

pub fn Search.new(catalog: Catalog, failed: Names, confirmations: Confirmations) -> Search {
  claim if is_allowed(catalog.features, failed) { result.is_valid(catalog) }
  claim identical(result.failing, failed) and result.is_at_baseline()

  Search {
    stage: :first_baseline,
    confirmations_left: confirmations,
    probe: catalog.minimum,
    failing: failed,
    working: [],
    drop_order: catalog.cheapest_first(failed),
  }
}

pub fn Search.save(self) -> SavedSearch {
  SavedSearch {
    stage: @stage,
    confirmations_left: @confirmations_left,
    first_suspects: Set.of(@drop_order),
    failing: @failing,
    working: @working,
    has_stopgap: @stopgap is not none,
  }
}

// Returns none if no search could have saved this.
pub fn Search.restore(
  saved: SavedSearch,
  catalog: Catalog,
  confirmations: Confirmations,
) -> Search? {
  claim if result is some(search) { search.is_valid(catalog) }

  if not is_possible(saved, catalog, confirmations) { return none }

  var search = Search {
    stage: saved.stage,
    confirmations_left: saved.confirmations_left,
    probe: if saved.stage.is_baseline { catalog.minimum } else { saved.failing },
    failing: saved.failing,
    working: saved.working,
    drop_order: catalog.cheapest_first(saved.first_suspects),
  }

  for set in saved.working { add_gap(edit search.gaps, saved.failing.difference(set)) }
  if saved.has_stopgap {
    search.stopgap = search.working.max_by(set => catalog.rank(set))
  }

  if saved.stage is :narrowing { search.probe = try search.smaller_probe(catalog) }
  search
}

// A search with no suspects would end by blaming no feature at all, which no set can avoid.
fn is_possible(saved: SavedSearch, catalog: Catalog, confirmations: Confirmations) -> Bool {
  suspects = saved.failing.difference(catalog.minimum)
  fewest_left = if saved.stage is :confirming { 1 } else { 0 }
  not suspects.is_empty()
    and saved.first_suspects.has_all(suspects)
    and catalog.allows(saved.failing)
    and saved.working.all(set => catalog.allows(set))
    and saved.working.is_empty() == (saved.stage is :first_baseline)
    and (saved.has_stopgap or saved.stage is :first_baseline | :repeating)
    and fewest_left <= saved.confirmations_left <= confirmations
}

// Whether the probe is the bare minimum, which shows whether the peer is up.
pub fn Search.is_at_baseline(self) -> Bool { @stage.is_baseline }

// Whether the failing set, or any that has worked, holds all of these features.
pub fn Search.has_tried(self, features: Names) -> Bool {
  @failing.has_all(features) or @working.any(set => set.has_all(features))
}

// Takes the outcome of attempting the probe. The search is over unless it's still undecided.
pub fn Search.record(edit self, catalog: Catalog, worked: Bool) -> Verdict {
  proved require @is_valid(catalog)
  claim @is_valid(catalog) and (old @failing).has_all(@failing)

  // Nothing is blamed unless the bare minimum works after the last failure.
  claim if result is :blame(_) { worked and identical(old @probe, catalog.minimum) }
  claim if result is :blame(features) { @failing.has_all(features) }
  claim if (old self).is_at_baseline() and not worked { result is :no_blame }

  if worked {
    @working.push(@probe)
    add_gap(edit @gaps, @failing.difference(@probe))
  }

  if @stopgap is some(stopgap) {
    if worked and catalog.rank(@probe) > catalog.rank(stopgap) { @stopgap = @probe }
  } else if @stage is :repeating and not worked {
    @stopgap = @working.max_by(set => catalog.rank(set))
  }

  match (@stage, worked) {
    (:first_baseline, true) => @go_to(:repeating, @failing)
    (:repeating, false) | (:narrowing, _) => {
      if not worked {
        @failing = @probe
        for edit gap in @gaps { gap.retain_all(@failing) }
      }

      match @smaller_probe(catalog) {
        some(_) if worked and @may_have_passed(catalog) => @go_to(:repeating, @failing)
        some(probe) => @go_to(:narrowing, probe)
        none => @go_to(:later_baseline, catalog.minimum)
      }
    }
    (:later_baseline, true) if @confirmations_left > 0 => @go_to(:confirming, @failing)
    (:confirming, false) => {
      @confirmations_left -= 1
      @go_to(:later_baseline, catalog.minimum)
    }
    (:later_baseline, true) => return :blame(Set.of(@leaves(catalog).first_items(2)))

    // The peer is down.
    (:first_baseline | :later_baseline, false) => return :no_blame

    // The failure has passed.
    (:repeating | :confirming, true) => return :no_blame
  }

  :undecided
}

fn add_gap(edit gaps: List<Names>, take gap: Names) {
  gaps.retain(older => not older.has_all(gap))
  gaps.push(gap)
}

fn Search.go_to(edit self, stage: Stage, take probe: Names) {
  @stage = stage
  @probe = probe
}

// Drops a group of suspects from the failing set, or returns none if the failure needs every
// feature that's left. The group is all the suspects, or half of the smallest group that it has
// helped to drop.
fn Search.smaller_probe(self, catalog: Catalog) -> Names? {
  needed = catalog.completed(Set.of(@guilty(catalog)))
  suspects = @drop_order.filter(name => @failing.has(name) and not needed.has(name))
  if suspects.is_empty() { return none }

  var group_size = suspects.size
  if @works_without(catalog, suspects) {
    sizes = List.filled_by(suspects.size, i => i + 1)
    smallest = sizes.partition_point(size => not @works_without(catalog, suspects[..size])) + 1
    group_size = smallest / 2
  }

  catalog.without(@failing, suspects[..group_size])
}

// Once a failure has passed, every feature in turn looks guilty. So the failure has to be repeated
// for every third feature that a probe singles out, which costs a real feature or pair nothing.
fn Search.may_have_passed(self, catalog: Catalog) -> Bool {
  @probe.size == @failing.size - 1 and @guilty(catalog).size % 3 == 0
}

// The features that the failing set has worked without, one at a time.
fn Search.guilty(self, catalog: Catalog) -> List<Text> {
  // Nothing else is lost with a leaf, so only a gap of just that feature, or of none, will do.
  if @gaps.any(gap => gap.is_empty()) { return @leaves(catalog) }
  singled_out = Set.of(@gaps.filter(gap => gap.size == 1).flat_map(gap => gap.keys()))
  @leaves(catalog).filter(name => singled_out.has(name))
}

// A part of a set that worked is taken to work too.
fn Search.works_without(self, catalog: Catalog, dropped: [Text]) -> Bool {
  lost = catalog.with_dependents(dropped)
  @gaps.any(gap => lost.has_all(gap))
}

// The optional features of the failing set that aren't there as a prerequisite, cheapest first.
// Only these can be blamed, since dropping a prerequisite also helps when its dependent is at
// fault.
fn Search.leaves(self, catalog: Catalog) -> List<Text> {
  @drop_order.filter(name => @failing.has(name) and not catalog.is_needed_in(@failing, name))
}

pub spec fn Search.is_valid(self, catalog: Catalog) -> Bool {
  is_allowed(catalog.features, @failing)
    and is_allowed(catalog.features, @probe)
    and @failing.has_all(@probe)
    and (not @is_at_baseline() or identical(@probe, catalog.minimum))
    and (every set in @working { is_allowed(catalog.features, set) })
    and (@stage is :first_baseline or not @working.is_empty())
    and @has_best_stopgap(catalog)
}

// Until there's a stopgap, the only steps are the first baseline and the failed set.
spec fn Search.has_best_stopgap(self, catalog: Catalog) -> Bool {
  stopgap = @stopgap
    else return @stage is :first_baseline or (@stage is :repeating and identical(@probe, @failing))

  (any set in @working { identical(set, stopgap) }) and every set in @working {
    worth(catalog.features, set) <= worth(catalog.features, stopgap)
  }
}
