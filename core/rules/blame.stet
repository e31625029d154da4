// What the user's call of `blame` changes about its peer.

part of peer

// The user's call to blame a feature, and what was known about its peer before it.
pub spec data Blaming {
  before: Peer,
  options: Options,
  name: Text,
  attempt_count: Int,
  now: MonotonicTime,
}

pub spec fn Blaming.keeps_rules(self, after: Peer, catalog: Catalog) -> Bool {
  not after.best.has(@name)
    and if @is_repeat() or @is_covered(catalog) {
      identical(after, @before)
    } else {
      @adds_blame(after, catalog)
        and not after.lifts.has(@name)
        and after.has_other_lifts_of(@before, @name)
        and after.search is none
        and after.handout is none
        and after.status == @before.status
        and after.turn == @before.turn
    }
}

// Whether the feature is already blamed by itself.
pub spec fn Blaming.is_repeat(self) -> Bool {
  any blame in @before.blames { is_only(blame.features, @name) }
}

// Whether some blame's combination has the feature, and every set with the feature holds that
// blame. Only an edited text should make this differ from `is_repeat`.
spec fn Blaming.is_covered(self, catalog: Catalog) -> Bool {
  any blame in @before.blames {
    blame.combination.has(@name) and comes_with(catalog, blame.features, @name)
  }
}

// The other blames stay just as they were. The new one has the smallest set with the feature, and
// learns nothing from the attempts that have been made.
spec fn Blaming.adds_blame(self, after: Peer, catalog: Catalog) -> Bool {
  any index, blame in after.blames {
    identical(after.blames.without(index), @before.blames)
      and is_only(blame.features, @name)
      and is_allowed(catalog.features, blame.combination)
      and comes_with(catalog, blame.combination, @name)
      and blame.named == @name
      and blame.wait == @new_wait()
      and blame.waiting_since == @now
      and blame.head_start == 0s
      and blame.history.is_blank()
      and blame.history.stale_up_to == @attempt_count
  }
}

spec fn Blaming.new_wait(self) -> Duration {
  lift = @before.lifts.get(@name) else return @options.first_wait
  if lift.wait < @options.longest_wait {
    min(lift.wait * 2, @options.longest_wait)
  } else {
    lift.wait
  }
}

spec fn is_only(names: Names, name: Text) -> Bool {
  names.has(name) and every other in names { other == name }
}

// Whether every allowed set that has a feature has all of these too.
spec fn comes_with(catalog: Catalog, names: Names, name: Text) -> Bool {
  every set: Names {
    if is_allowed(catalog.features, set) and set.has(name) { set.has_all(names) }
  }
}
