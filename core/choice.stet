// Chooses the most valuable set of features that avoids some conflicts. A conflict is a set of
// features that mustn't all be used at once.

import xxh
import ./catalog { Catalog, Names, is_allowed }

pub fn most_valuable(catalog: Catalog, conflicts: [Names]) -> Names {
  claim is_allowed(catalog.features, result)
  claim every conflict in conflicts { not result.has_all(conflict) }

  best_part(catalog, catalog.everything, catalog.minimum, conflicts)
    else panic("every conflict has an optional feature")
}

// Returns the best part of `offered` that has all of `kept`, or none if `kept` holds a conflict.
//
// The problem is NP-hard, and dropping the cheaper feature of each pair can lose most of the value.
// So this tries both dropping and keeping a feature. It settles unrelated conflicts separately,
// which adds their costs instead of multiplying them.
fn best_part(catalog: Catalog, offered: Names, kept: Names, conflicts: [Names]) -> Names? {
  proved require is_allowed(catalog.features, offered) and kept.has_all(catalog.minimum)
  claim if result is some(part) { is_allowed(catalog.features, part) and offered.has_all(part) }
  claim if result is some(part) {
    every conflict in conflicts { not part.has_all(conflict) }
  }

  if conflicts.any(conflict => kept.has_all(conflict)) { return none }

  var chosen = copy offered
  for conflict in conflicts {
    if conflict.difference(kept).keys() is [last] and chosen.has_all(conflict) {
      chosen = catalog.without(chosen, [last])
    }
  }

  for at, conflict in conflicts {
    invariant every settled in conflicts[..at] { not chosen.has_all(settled) }

    if not chosen.has_all(conflict) { continue }
    group = related(catalog, chosen, kept, conflict, conflicts)
    name = most_disputed(group, kept)

    // allow(may-not-terminate): each call drops or keeps one more of the features on offer.
    if_dropped = best_part(catalog, catalog.without(chosen, [name]), kept, group)
    if_kept = best_part(catalog, chosen, catalog.completed(Set.of([name]).union(kept)), group)
    chosen = try better(catalog, if_kept, if_dropped)
  }

  chosen
}

// The conflicts in `chosen` that have to be settled together with `first`, because the same
// features are at stake in them.
fn related(
  catalog: Catalog,
  chosen: Names,
  kept: Names,
  first: Names,
  conflicts: [Names],
) -> List<Names> {
  proved require conflicts.has(first) and chosen.has_all(first) and not kept.has_all(first)
  claim result.has(first)

  open = conflicts.filter(conflict => chosen.has_all(conflict))
  stakes = open.map(
    conflict => catalog.with_dependents(conflict.difference(kept).keys()).intersection(chosen)
  )
  var at_stake = first.difference(kept), size_before = 0
  while at_stake.size > size_before {
    invariant every name in first { kept.has(name) or at_stake.has(name) }

    size_before = at_stake.size
    for stake in stakes {
      invariant every name in first { kept.has(name) or at_stake.has(name) }

      if at_stake.has_any(stake) { at_stake.add_all(stake) }
    }
  }

  open.filter(conflict => at_stake.has_any(conflict))
}

// Deciding on the feature that's in the most conflicts splits a group up soonest. A hash breaks
// ties, since always starting at one end of a row of conflicts would take exponential time.
fn most_disputed(conflicts: [Names], kept: Names) -> Text {
  claim not kept.has(result)

  var counts = Map<Text, Int>()
  for conflict in conflicts {
    for name in conflict {
      if not kept.has(name) { counts.increment(name) }
    }
  }

  counts.entry_list().max_by(entry => (entry.value, xxh.xxh32(entry.key)))?.key
    else panic("no conflict is wholly kept")
}

// Size breaks a tie, so that a feature worth 0 isn't dropped for nothing.
fn better(catalog: Catalog, take first: Names?, take second: Names?) -> Names? {
  a = first else return second
  b = second else return a
  if (catalog.value_of(a), a.size) >= (catalog.value_of(b), b.size) { a } else { b }
}
