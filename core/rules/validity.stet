// What's true of every peer between calls.

part of peer

pub spec fn Peer.is_valid(self, catalog: Catalog) -> Bool {
  is_allowed(catalog.features, @best)
    and avoids(@best, @blames)
    and is_unbeaten(catalog, @best, @blames)
    and (not @blames.is_empty() or @best == catalog.everything)
    and (@handout is none or @search is not none)
    and are_valid(catalog, @blames)
    and if @search is some(search) {
      search.is_valid(catalog)
        and avoids(search.failing, @blames)
        and every set in search.working { avoids(set, @blames) }
    } else {
      true
    }
}

// No combination holds a blame that's listed before it, even with the bare minimum added. So blames
// can't all be in the way of each other's retests.
spec fn are_valid(catalog: Catalog, blames: [Blame]) -> Bool {
  every index, blame in blames {
    stands_alone(catalog.features, blame.combination)
      and blame.combination.has_all(blame.features)
      and every earlier in 0..index {
        any name in blames[earlier].features {
          not blame.combination.has(name) and not catalog.minimum.has(name)
        }
      }
  }
}

spec fn avoids(set: Names, blames: [Blame]) -> Bool {
  every blame in blames { not set.has_all(blame.features) }
}

// Whether no allowed set that avoids the blame is worth more.
pub spec fn is_unbeaten(catalog: Catalog, set: Names, blames: [Blame]) -> Bool {
  every rival: Names {
    if is_allowed(catalog.features, rival) and avoids(rival, blames) {
      worth(catalog.features, rival) <= worth(catalog.features, set)
    }
  }
}

// Each wait is within the options' limits, and each number is of an attempt that has been made.
pub spec fn Peer.is_within(self, options: Options, attempt_count: Int) -> Bool {
  (@handout?.first_number else attempt_count) <= attempt_count
    and (every blame in @blames {
      options.allows(blame.wait) and blame.history.stale_up_to <= attempt_count
    })
    and every _, lift in @lifts {
      options.allows(lift.wait) and lift.attempt_count <= attempt_count
    }
}

spec fn Options.allows(self, wait: Duration) -> Bool {
  @first_wait <= wait <= max(@first_wait, @longest_wait)
}
