// Why `best_part` finds the most valuable set, although it settles one group of conflicts at a
// time. None of this runs.

part of choice

spec fn avoids(set: Names, conflicts: [Names]) -> Bool {
  every conflict in conflicts { not set.has_all(conflict) }
}

spec fn are_bounds(catalog: Catalog, offered: Names, kept: Names) -> Bool {
  is_allowed(catalog.features, offered)
    and is_allowed(catalog.features, kept)
    and offered.has_all(kept)
}

spec fn is_best_part(
  catalog: Catalog,
  part: Names,
  offered: Names,
  kept: Names,
  conflicts: [Names],
) -> Bool {
  is_allowed(catalog.features, part)
    and offered.has_all(part)
    and part.has_all(kept)
    and avoids(part, conflicts)
    and is_unbeaten(catalog, part, offered, kept, conflicts)
}

// Whether `best_part` could choose this set.
spec fn fits(
  catalog: Catalog,
  set: SpecNames,
  offered: Names,
  kept: Names,
  conflicts: [Names],
) -> Bool {
  is_closed(catalog.features, set)
    and is_part_of(set, offered)
    and holds(set, kept)
    and every conflict in conflicts { not holds(set, conflict) }
}

spec fn spec_worth(features: [Feature], set: SpecNames) -> Int {
  features.sum(feature => if set.has(feature.name) { Int(feature.value) } else { 0 })
}

spec fn is_unbeaten(
  catalog: Catalog,
  part: Names,
  offered: Names,
  kept: Names,
  conflicts: [Names],
) -> Bool {
  every rival: SpecNames {
    if fits(catalog, rival, offered, kept, conflicts) {
      spec_worth(catalog.features, rival) <= worth(catalog.features, part)
    }
  }
}

// Whether `part` still holds a set that's as good as any in `offered`.
spec fn loses_nothing(
  catalog: Catalog,
  part: Names,
  offered: Names,
  kept: Names,
  conflicts: [Names],
) -> Bool {
  every rival: SpecNames {
    if fits(catalog, rival, offered, kept, conflicts) {
      any set: SpecNames {
        fits(catalog, set, part, kept, conflicts)
          and spec_worth(catalog.features, rival) <= spec_worth(catalog.features, set)
      }
    }
  }
}

// Whether no feature is at stake both in `group` and in the other conflicts that `chosen` holds.
spec fn is_independent(
  catalog: Catalog,
  group: [Names],
  chosen: Names,
  kept: Names,
  conflicts: [Names],
) -> Bool {
  any inside: SpecNames {
    any outside: SpecNames {
      separates(catalog, inside, outside, group, chosen, kept, conflicts)
    }
  }
}

spec fn separates(
  catalog: Catalog,
  inside: SpecNames,
  outside: SpecNames,
  group: [Names],
  chosen: Names,
  kept: Names,
  conflicts: [Names],
) -> Bool {
  not inside.has_any(outside)
    and can_be_dropped(catalog, inside, chosen)
    and can_be_dropped(catalog, outside, chosen)
    and (every conflict in group { covers(inside, conflict, kept) })
    and every conflict in conflicts {
      if chosen.has_all(conflict) { group.has(conflict) or covers(outside, conflict, kept) }
    }
}

// Whether nothing else in `chosen` needs a feature of `stake`.
spec fn can_be_dropped(catalog: Catalog, stake: SpecNames, chosen: Names) -> Bool {
  every feature in catalog.features {
    every name in feature.prerequisites {
      if stake.has(name) and chosen.has(feature.name) { stake.has(feature.name) }
    }
  }
}

spec fn covers(stake: SpecNames, conflict: Names, kept: Names) -> Bool {
  every name in conflict { kept.has(name) or stake.has(name) }
}

spec fn is_stake(
  catalog: Catalog,
  stake: Names,
  conflict: Names,
  chosen: Names,
  kept: Names,
) -> Bool {
  chosen.has_all(stake)
    and not stake.has_any(kept)
    and (every name in conflict { kept.has(name) or stake.has(name) })
    and every feature in catalog.features {
      every name in feature.prerequisites {
        if stake.has(name) and chosen.has(feature.name) { stake.has(feature.name) }
      }
    }
}

spec fn absorbs(at_stake: Names, stakes: [Names]) -> Bool {
  every stake in stakes {
    if at_stake.has_any(stake) { at_stake.has_all(stake) }
  }
}

proof fn group_is_independent(
  catalog: Catalog,
  group: [Names],
  open: [Names],
  stakes: [Names],
  at_stake: Names,
  chosen: Names,
  kept: Names,
  conflicts: [Names],
) {
  require stakes.size == open.size, absorbs(at_stake, stakes), not at_stake.has_any(kept)
  require every at, conflict in open { is_stake(catalog, stakes[at], conflict, chosen, kept) }
  require every conflict in conflicts {
    if chosen.has_all(conflict) { open.has(conflict) }
  }

  require every conflict in group { open.has(conflict) and at_stake.has_any(conflict) }
  require every conflict in open {
    if at_stake.has_any(conflict) { group.has(conflict) }
  }

  require avoids(kept, open)
  claim is_independent(catalog, group, chosen, kept, conflicts)

  inside = union_of(stakes.filter(stake => at_stake.has_any(stake)))
  outside = union_of(stakes.filter(stake => not at_stake.has_any(stake)))
  prove not inside.has_any(outside)
  prove can_be_dropped(catalog, inside, chosen)
  prove can_be_dropped(catalog, outside, chosen)
  prove every at, conflict in open { at_stake.has_any(conflict) == at_stake.has_any(stakes[at]) }
  prove every stake in stakes {
    if at_stake.has_any(stake) { holds(inside, stake) } else { holds(outside, stake) }
  }

  prove every conflict in open {
    if at_stake.has_any(conflict) {
      covers(inside, conflict, kept)
    } else {
      covers(outside, conflict, kept)
    }
  }

  prove separates(catalog, inside, outside, group, chosen, kept, conflicts)
}

spec fn union_of(sets: [Names]) -> SpecNames {
  claim every set in sets { holds(result, set) }
  claim every name: Text {
    if result.has(name) { sets.any(set => set.has(name)) }
  }

  last = sets.last() else return SpecSet<Text>()
  union_of(sets[..sets.size - 1]).union(SpecSet.of(last.keys()))
}

// The best way to settle an independent group is part of a best way to settle all the conflicts.
proof fn settling_loses_nothing(
  catalog: Catalog,
  part: Names,
  chosen: Names,
  kept: Names,
  group: [Names],
  conflicts: [Names],
) {
  require is_allowed(catalog.features, chosen), every conflict in group { conflicts.has(conflict) }
  require is_independent(catalog, group, chosen, kept, conflicts)
  require is_best_part(catalog, part, chosen, kept, group)
  claim loses_nothing(catalog, part, chosen, kept, conflicts)

  prove every inside: SpecNames {
    every outside: SpecNames {
      every rival: SpecNames {
        if separates(catalog, inside, outside, group, chosen, kept, conflicts)
            and fits(catalog, rival, chosen, kept, conflicts) {
          any set: SpecNames {
            fits(catalog, set, part, kept, conflicts)
              and spec_worth(catalog.features, rival) <= spec_worth(catalog.features, set)
          }
        }
      }
    }
  } by {
    exchange(catalog, part, chosen, kept, group, conflicts, inside, outside, rival)
  }
}

// A rival's way of settling the group can be swapped for `part`'s, at no loss.
proof fn exchange(
  catalog: Catalog,
  part: Names,
  chosen: Names,
  kept: Names,
  group: [Names],
  conflicts: [Names],
  inside: SpecNames,
  outside: SpecNames,
  rival: SpecNames,
) {
  require is_allowed(catalog.features, chosen), every conflict in group { conflicts.has(conflict) }
  require separates(catalog, inside, outside, group, chosen, kept, conflicts)
  require is_best_part(catalog, part, chosen, kept, group)
  require fits(catalog, rival, chosen, kept, conflicts)
  claim any set: SpecNames {
    fits(catalog, set, part, kept, conflicts)
      and spec_worth(catalog.features, rival) <= spec_worth(catalog.features, set)
  }

  features = catalog.features
  rivals_way = following(catalog, rival, inside, chosen, chosen)
  swapped = following(catalog, rival, outside, part, chosen)
  prove every conflict in group { not holds(rivals_way, conflict) }
  prove fits(catalog, rivals_way, chosen, kept, group)
  prove every conflict in conflicts { not holds(swapped, conflict) } by {
    prove if holds(swapped, conflict) { part.has_all(conflict) and chosen.has_all(conflict) }
  }

  prove fits(catalog, swapped, part, kept, conflicts)
  prove spec_worth(features, rival) + worth(features, part)
    <= spec_worth(features, swapped) + spec_worth(features, rivals_way)
}

// What's left of `set` after dropping the features of `stake` that `rival` does without.
spec fn following(
  catalog: Catalog,
  rival: SpecNames,
  stake: SpecNames,
  set: Names,
  chosen: Names,
) -> SpecNames {
  opaque

  claim every name: Text {
    result.has(name) == (set.has(name) and (rival.has(name) or not stake.has(name)))
  }

  claim if is_allowed(catalog.features, set)
      and chosen.has_all(set)
      and is_closed(catalog.features, rival)
      and can_be_dropped(catalog, stake, chosen) {
    is_closed(catalog.features, result)
  }

  SpecSet.of(set.keys()).difference(stake.difference(rival))
}

proof fn beats_every_set(catalog: Catalog, best: Names, conflicts: [Names]) {
  require is_unbeaten(catalog, best, catalog.everything, catalog.minimum, conflicts)
  claim every rival: Names {
    if is_allowed(catalog.features, rival) and avoids(rival, conflicts) {
      worth(catalog.features, rival) <= worth(catalog.features, best)
    }
  } by {
    set = SpecSet.of(rival.keys())
    prove fits(catalog, set, catalog.everything, catalog.minimum, conflicts)
    prove spec_worth(catalog.features, set) == worth(catalog.features, rival)
  }
}
