// Chooses the most valuable set of features that avoids some conflicts. A conflict is a set of
// features that mustn't all be used at once.

part proofs/optimality

import xxh
import ./catalog {
  Catalog, Feature, Names, SpecNames, holds, is_allowed, is_closed, is_part_of, worth,
}

pub fn most_valuable(catalog: Catalog, conflicts: [Names]) -> Names {
  claim is_allowed(catalog.features, result)
  claim every conflict in conflicts { not result.has_all(conflict) }
  claim if conflicts.is_empty() { result == catalog.everything }
  claim every rival: Names {
    if is_allowed(catalog.features, rival) and avoids(rival, conflicts) {
      worth(catalog.features, rival) <= worth(catalog.features, result)
    }
  }

  best = best_part(catalog, catalog.everything, catalog.minimum, conflicts)
    else panic("every conflict has an optional feature")
  proof beats_every_set(catalog, best, conflicts)
  best
}

// Returns the best part of `offered` that has all of `kept`, or none if `kept` holds a conflict.
//
// The problem is NP-hard, and dropping the cheaper feature of each pair can lose most of the value.
// So this tries both dropping and keeping a feature. It settles unrelated conflicts separately,
// which adds their costs instead of multiplying them.
fn best_part(catalog: Catalog, offered: Names, kept: Names, conflicts: [Names]) -> Names? {
  proved require are_bounds(catalog, offered, kept)
  claim (result is not none) == avoids(kept, conflicts)
  claim if conflicts.is_empty() { result == offered }
  claim if result is some(part) { is_best_part(catalog, part, offered, kept, conflicts) }

  if conflicts.any(conflict => kept.has_all(conflict)) { return none }

  var chosen = copy offered
  for conflict in conflicts {
    invariant are_bounds(catalog, chosen, kept) and offered.has_all(chosen)
    invariant every set: SpecNames {
      if fits(catalog, set, offered, kept, conflicts) { is_part_of(set, chosen) }
    }

    if conflict.difference(kept).keys() is [last] and chosen.has_all(conflict) {
      chosen = catalog.without(chosen, [last])
    }
  }

  for at, conflict in conflicts {
    invariant every settled in conflicts[..at] { not chosen.has_all(settled) }
    invariant are_bounds(catalog, chosen, kept) and offered.has_all(chosen)
    invariant loses_nothing(catalog, chosen, offered, kept, conflicts)

    if not chosen.has_all(conflict) { continue }
    group = related(catalog, chosen, kept, conflict, conflicts)
    part = try best_branch(catalog, chosen, kept, group)
    proof settling_loses_nothing(catalog, part, chosen, kept, group, conflicts)
    chosen = part
  }

  chosen
}

// Settles a group of conflicts, by both dropping and keeping one of its features.
fn best_branch(catalog: Catalog, chosen: Names, kept: Names, group: [Names]) -> Names? {
  proved require are_bounds(catalog, chosen, kept) and avoids(kept, group)
  proved require every conflict in group { chosen.has_all(conflict) }
  claim result is some(part) and is_best_part(catalog, part, chosen, kept, group)

  name = most_disputed(group, kept)
  spec disputed = name
  fewer = catalog.without(chosen, [name])
  more_kept = catalog.completed(Set.of([name]).union(kept))
  prove every rival: SpecNames {
    if fits(catalog, rival, chosen, kept, group) {
      if rival.has(disputed) {
        fits(catalog, rival, chosen, more_kept, group) and avoids(more_kept, group)
      } else {
        fits(catalog, rival, fewer, kept, group)
      }
    }
  } by {
    prove holds(rival, catalog.minimum)
    prove if rival.has(disputed) { holds(rival, more_kept) }
  }

  // allow(may-not-terminate): each call drops or keeps one more of the features on offer.
  if_dropped = best_part(catalog, fewer, kept, group)
  if_kept = best_part(catalog, chosen, more_kept, group)
  better(catalog, if_kept, if_dropped)
}

// The conflicts in `chosen` that have to be settled together with `first`, because the same
// features are at stake in them.
fn related(
  catalog: Catalog,
  chosen: Names,
  kept: Names,
  first: Names,
  conflicts: [Names],
) -> List<Names> {
  proved require conflicts.has(first) and chosen.has_all(first) and not kept.has_all(first)
  proved require is_allowed(catalog.features, kept) and avoids(kept, conflicts)
  claim result.has(first)
  claim every conflict in result { conflicts.has(conflict) and chosen.has_all(conflict) }
  claim is_independent(catalog, result, chosen, kept, conflicts)

  open = conflicts.filter(conflict => chosen.has_all(conflict))
  stakes = open.map(conflict => stake_in(catalog, conflict, chosen, kept))
  var at_stake = first.difference(kept), size_before = 0
  while at_stake.size > size_before {
    invariant every name in first { kept.has(name) or at_stake.has(name) }
    invariant not at_stake.has_any(kept)
    invariant at_stake.size > size_before or absorbs(at_stake, stakes)

    size_before = at_stake.size
    for at, stake in stakes {
      invariant every name in first { kept.has(name) or at_stake.has(name) }
      invariant not at_stake.has_any(kept) and at_stake.size >= size_before
      invariant at_stake.size > size_before or absorbs(at_stake, stakes[..at])

      spec before = at_stake
      if at_stake.has_any(stake) { at_stake.add_all(stake) }
      prove at_stake.size > before.size or before.has_all(at_stake)
    }
  }

  group = open.filter(conflict => at_stake.has_any(conflict))
  proof group_is_independent(catalog, group, open, stakes, at_stake, chosen, kept, conflicts)
  group
}

// All that `chosen` could lose in settling a conflict.
fn stake_in(catalog: Catalog, conflict: Names, chosen: Names, kept: Names) -> Names {
  claim if chosen.has_all(conflict) and is_allowed(catalog.features, kept) {
    is_stake(catalog, result, conflict, chosen, kept)
  }

  catalog.with_dependents(conflict.difference(kept).keys()).intersection(chosen)
}

// Deciding on the feature that's in the most conflicts splits a group up soonest. A hash breaks
// ties, since always starting at one end of a row of conflicts would take exponential time.
fn most_disputed(conflicts: [Names], kept: Names) -> Text {
  claim not kept.has(result)
  claim conflicts.any(conflict => conflict.has(result))

  var counts = Map<Text, Int>()
  for conflict in conflicts {
    for name in conflict {
      if not kept.has(name) { counts.increment(name) }
    }
  }

  counts.entry_list().max_by(entry => (entry.value, xxh.xxh32(entry.key)))?.key
    else panic("no conflict is wholly kept")
}

fn better(catalog: Catalog, take first: Names?, take second: Names?) -> Names? {
  a = first else return second
  b = second else return a
  if catalog.rank(a) >= catalog.rank(b) { a } else { b }
}
