// The features that the user listed, and the sets of them that may be attempted.

import graph

pub type Names = Set<Text>

pub data Feature {
  name: Text,
  value: u32 = 1,  // A set is worth the sum of its features' values.
  prerequisites: List<Text> = [],
  is_required: Bool = false,
}

pub type InvalidFeatures =
  | duplicate_name(Text)
  | unknown_prerequisite(feature: Text, prerequisite: Text)
  | prerequisite_cycle(List<Text>)

pub InvalidFeatures is Shown {
  fn text(self) -> Text {
    match self {
      :duplicate_name(name) => "{name} is listed twice"
      :unknown_prerequisite(feature, prerequisite) =>
        "{feature} needs {prerequisite}, which isn't listed"
      :prerequisite_cycle(names) => "prerequisites form a cycle: {names.join(", ")}"
    }
  }
}

pub type Catalog {
  // Each feature comes after its prerequisites, so that one pass completes or trims a set.
  pub readonly features: List<Feature>,
  pub readonly everything: Names,

  // The bare minimum: the required features, and all that they need.
  pub readonly minimum: Names,

  // For each feature, those that list it as a prerequisite.
  needed_by: Map<Text, List<Text>>,
}
  claim is_allowed(@features, @everything) and is_allowed(@features, @minimum)
  claim every feature in @features { @everything.has(feature.name) }
  claim every names: Names {
    if is_allowed(@features, names) { names.has_all(@minimum) }
  }
  claim lists_dependents(@needed_by, @features)

pub fn Catalog.new(listed: [Feature]) -> Catalog fails InvalidFeatures {
  claim if succeeds { is_permutation(result.features, listed) }

  features = prerequisites_first(listed)
  required = Set.of(features.filter(feature => feature.is_required).map(feature => feature.name))
  Catalog {
    everything: Set.of(features.map(feature => feature.name)),
    minimum: add_prerequisites(features, required),
    needed_by: direct_dependents(features),
    features,
  }
}

pub fn Catalog.value_of(self, names: Names) -> Int {
  claim result == worth(@features, names)

  @features.sum(feature => if names.has(feature.name) { Int(feature.value) } else { 0 })
}

// Orders sets by value. Size breaks a tie, so that a feature worth 0 isn't dropped for nothing.
pub fn Catalog.rank(self, names: Names) -> (Int, Int) { (@value_of(names), names.size) }

// Whether a set has the prerequisites of each of its features, and nothing that isn't listed.
pub fn Catalog.is_complete(self, names: Names) -> Bool {
  claim result == stands_alone(@features, names)

  @everything.has_all(names) and not @features.any(feature => feature.lacks_prerequisite(names))
}

pub fn Catalog.allows(self, names: Names) -> Bool {
  claim result == is_allowed(@features, names)

  names.has_all(@minimum) and @is_complete(names)
}

// The features that an earlier catalog had too, with the same prerequisites.
pub fn Catalog.unchanged_since(self, earlier: Catalog) -> Names {
  claim every names: Names {
    if result.has_all(names) and stands_alone(earlier.features, names) {
      stands_alone(@features, names)
    }
  }

  before = Map.of(earlier.features, feature => (feature.name, feature))
  var unchanged = copy @everything
  for at, feature in @features {
    invariant @everything.has_all(unchanged)
    invariant every done in @features[..at] {
      if unchanged.has(done.name) {
        any older in earlier.features { done.is_unchanged_from(older) }
      }
    }

    is_same = before.get(feature.name) is some(older)
      and Set.of(older.prerequisites) == Set.of(feature.prerequisites)
    if not is_same { unchanged.swap_remove(feature.name) }
  }

  unchanged
}

spec fn Feature.is_unchanged_from(self, older: Feature) -> Bool {
  @name == older.name
    and (every name in @prerequisites { older.prerequisites.has(name) })
    and every name in older.prerequisites { @prerequisites.has(name) }
}

// Whether two catalogs differ only in the order of their features or prerequisites.
pub fn Catalog.matches(self, other: Catalog) -> Bool { @outline() == other.outline() }

fn Catalog.outline(self) -> Map<Text, (u32, Names, Bool)> {
  Map.of(@features, feature => {
    (feature.name, (feature.value, Set.of(feature.prerequisites), feature.is_required))
  })
}

// Whether some feature of the set has this one as a prerequisite.
pub fn Catalog.is_needed_in(self, names: Names, name: Str) -> Bool {
  @needed_by.get(name) is some(dependents) and dependents.any(dependent => names.has(dependent))
}

// These features, and all that would be lost with them.
pub fn Catalog.with_dependents(self, names: [Text]) -> Names {
  claim has_dependents(@features, result) and every name in names { result.has(name) }
  claim every set: Names {
    if has_prerequisites(@features, set) and not names.any(name => set.has(name)) {
      not set.has_any(result)
    }
  }

  lost = graph.reachable(names, name => @needed_by.get(name) else [])
  prove every set: Names {
    if has_prerequisites(@features, set) and not names.any(name => set.has(name)) {
      not set.has_any(lost)
    }
  } by {
    prove every at in 0..lost.size { not set.has(lost.keys()[at]) }
  }

  lost
}

// The optional features of a set, in order of the value that's lost by dropping each. So a feature
// comes before its prerequisites.
pub fn Catalog.cheapest_first(self, names: Names) -> List<Text> {
  losses = names.difference(@minimum).map(name => {
    lost = @with_dependents([name]).intersection(names)
    (@value_of(lost), lost.size, name)
  })

  losses.sorted().map(((_, _, name)) => name)
}

// The smallest set that may be attempted and has all of these features.
pub fn Catalog.completed(self, names: Names) -> Names {
  claim result.has_all(names) and result.has_all(@minimum)
  claim if @everything.has_all(names) { is_allowed(@features, result) }
  claim every set: Names {
    if is_allowed(@features, set) and set.has_all(names) { set.has_all(result) }
  }

  claim every set: SpecNames {
    if is_closed(@features, set) and holds(set, @minimum) and holds(set, names) {
      holds(set, result)
    }
  }

  add_prerequisites(@features, @minimum.union(names))
}

// What's left of a set after dropping some features, and all that need them.
pub fn Catalog.without(self, names: Names, dropped: [Text]) -> Names {
  claim names.has_all(result) and every name in dropped { not result.has(name) }
  spec keeps_minimum = is_allowed(@features, names) and @are_optional(dropped)
  claim if keeps_minimum { is_allowed(@features, result) }

  // No more is lost than has to be.
  claim every set: Names {
    if is_allowed(@features, set)
        and names.has_all(set)
        and not dropped.any(name => set.has(name)) {
      result.has_all(set)
    }
  }

  claim every set: SpecNames {
    if is_closed(@features, set)
        and is_part_of(set, names)
        and not dropped.any(name => set.has(name)) {
      is_part_of(set, result)
    }
  }

  var rest = names.difference(Set.of(dropped))
  while @features.any(feature => feature.lacks_prerequisite(rest)) {
    invariant if keeps_minimum {
      every name in @minimum { rest.has(name) == names.has(name) }
    }

    for feature in @features {
      invariant if keeps_minimum {
        every name in @minimum { rest.has(name) == names.has(name) }
      }

      if feature.lacks_prerequisite(rest) { rest.swap_remove(feature.name) }
    }
  }

  rest
}

fn add_prerequisites(features: [Feature], names: Names) -> Names {
  claim has_prerequisites(features, result) and result.has_all(names)
  claim follows_from(features, names, result)
  claim every set: SpecNames {
    if is_closed(features, set) and holds(set, names) { holds(set, result) }
  }

  var all = copy names
  while features.any(feature => feature.lacks_prerequisite(all)) {
    for feature in reverse features {
      if all.has(feature.name) { all.extend(feature.prerequisites) }
    }
  }

  all
}

fn Feature.lacks_prerequisite(self, names: Names) -> Bool {
  names.has(@name) and @prerequisites.any(name => not names.has(name))
}

fn direct_dependents(features: [Feature]) -> Map<Text, List<Text>> {
  claim lists_dependents(result, features)

  var needed_by = Map<Text, List<Text>>()
  for feature in features {
    for name in feature.prerequisites { needed_by.get_or_insert(name, []).push(feature.name) }
  }

  needed_by
}

fn prerequisites_first(features: [Feature]) -> List<Feature> fails InvalidFeatures {
  claim if succeeds { is_permutation(result, features) }
  claim if succeeds {
    every feature in features {
      every name in feature.prerequisites { features.any(other => other.name == name) }
    }
  }

  var names = Set<Text>()
  for feature in features {
    if not names.add(feature.name) { fail :duplicate_name(feature.name) }
  }

  for feature in features {
    if feature.prerequisites.first_where(name => not names.has(name)) is some(unknown) {
      fail :unknown_prerequisite(feature.name, unknown)
    }
  }

  edges = features.flat_map(feature => feature.prerequisites.map(name => (feature.name, name)))
  order = match graph.dependency_order(names.keys(), edges) {
    :sorted(sorted) => Set.of(sorted)

    // No attempt could tell the features of a cycle apart, so none could be given the blame.
    :cycle(cycle) => fail :prerequisite_cycle(cycle)
  }

  features.sorted_by(feature => order.position(feature.name) else panic("every name is sorted"))
}

// The rule for every set that's proposed: it has the required features and all prerequisites, and
// nothing that isn't listed.
pub spec fn is_allowed(features: [Feature], names: Names) -> Bool {
  has_prerequisites(features, names)
    and (every feature in features {
      if feature.is_required { names.has(feature.name) }
    })
    and every name in names { is_listed(features, name) }
}

// The same, except that it may lack required features.
pub spec fn stands_alone(features: [Feature], names: Names) -> Bool {
  has_prerequisites(features, names) and every name in names { is_listed(features, name) }
}

// What a set is worth.
pub spec fn worth(features: [Feature], names: Names) -> Int {
  features.sum(feature => if names.has(feature.name) { Int(feature.value) } else { 0 })
}

spec fn is_listed(features: [Feature], name: Text) -> Bool {
  any feature in features { feature.name == name }
}

spec fn has_prerequisites(features: [Feature], names: Names) -> Bool {
  every feature in features {
    if names.has(feature.name) {
      every name in feature.prerequisites { names.has(name) }
    }
  }
}

pub spec fn has_dependents(features: [Feature], names: Names) -> Bool {
  every feature in features {
    every name in feature.prerequisites {
      if names.has(name) { names.has(feature.name) }
    }
  }
}

spec fn lists_dependents(needed_by: Map<Text, List<Text>>, features: [Feature]) -> Bool {
  (every feature in features {
    every name in feature.prerequisites {
      needed_by.get(name) is some(dependents) and dependents.has(feature.name)
    }
  })
    and every name, dependents in needed_by {
      every dependent in dependents {
        any feature in features {
          feature.name == dependent and feature.prerequisites.has(name)
        }
      }
    }
}

// Whether any set that has `names` and its prerequisites must have all of `more`.
spec fn follows_from(features: [Feature], names: Names, more: Names) -> Bool {
  every set: Names {
    if has_prerequisites(features, set) and set.has_all(names) { set.has_all(more) }
  }
}

pub spec fn Catalog.are_optional(self, names: [Text]) -> Bool {
  every name in names { not @minimum.has(name) }
}

// A proof can't build a real Set, which could fill up. So the sets that it makes up have this type,
// and their own versions of `has_prerequisites` and `has_all`.
pub type SpecNames = SpecSet<Text>

pub spec fn is_closed(features: [Feature], set: SpecNames) -> Bool {
  every feature in features {
    every name in feature.prerequisites {
      if set.has(feature.name) { set.has(name) }
    }
  }
}

pub spec fn holds(set: SpecNames, names: Names) -> Bool {
  every name in names { set.has(name) }
}

pub spec fn is_part_of(set: SpecNames, names: Names) -> Bool {
  every name: Text {
    if set.has(name) { names.has(name) }
  }
}

// Whether these features come with the bare minimum, one more feature and what that needs.
pub spec fn Catalog.entails(self, name: Text, names: Names) -> Bool {
  every set: SpecNames {
    if is_closed(@features, set) and holds(set, @minimum) and set.has(name) { holds(set, names) }
  }
}

pub proof fn Catalog.brings_along(self, set: Names, name: Text, names: Names) {
  require stands_alone(@features, set), @entails(name, names)
  claim if set.has(name) {
    every other in names { set.has(other) or @minimum.has(other) }
  }

  whole = SpecSet.of(set.keys()).union(SpecSet.of(@minimum.keys()))
  prove every other: Text { whole.has(other) == (set.has(other) or @minimum.has(other)) }
  prove is_closed(@features, whole)
}
