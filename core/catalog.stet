// The features that the user listed, and the sets of them that may be attempted.

import graph

pub type Names = Set<Text>

pub data Feature {
  name: Text,
  value: u32 = 1,  // A set is worth the sum of its features' values.
  prerequisites: List<Text> = [],
  is_required: Bool = false,
}

pub type InvalidFeatures =
  | duplicate_name(Text)
  | unknown_prerequisite(feature: Text, prerequisite: Text)
  | prerequisite_cycle(List<Text>)

pub InvalidFeatures is Shown {
  fn text(self) -> Text {
    match self {
      :duplicate_name(name) => "{name} is listed twice"
      :unknown_prerequisite(feature, prerequisite) =>
        "{feature} needs {prerequisite}, which isn't listed"
      :prerequisite_cycle(names) => "prerequisites form a cycle: {names.join(", ")}"
    }
  }
}

pub type Catalog {
  // Each feature comes after its prerequisites, so that one pass completes or trims a set.
  pub readonly features: List<Feature>,
  pub readonly everything: Names,

  // The bare minimum: the required features, and all that they need.
  pub readonly minimum: Names,

  // For each feature, those that list it as a prerequisite.
  needed_by: Map<Text, List<Text>>,
}

pub fn Catalog.new(listed: [Feature]) -> Catalog fails InvalidFeatures {
  features = prerequisites_first(listed)
  required = Set.of(features.filter(feature => feature.is_required).map(feature => feature.name))
  Catalog {
    everything: Set.of(features.map(feature => feature.name)),
    minimum: add_prerequisites(features, required),
    needed_by: direct_dependents(features),
    features,
  }
}

pub fn Catalog.value_of(self, names: Names) -> Int {
  @features.sum(feature => if names.has(feature.name) { Int(feature.value) } else { 0 })
}

// Whether some feature of the set has this one as a prerequisite.
pub fn Catalog.is_needed_in(self, names: Names, name: Str) -> Bool {
  @needed_by.get(name) is some(dependents) and dependents.any(dependent => names.has(dependent))
}

// These features, and all that would be lost with them.
pub fn Catalog.with_dependents(self, names: [Text]) -> Names {
  graph.reachable(names, name => @needed_by.get(name) else [])
}

// The optional features of a set, in order of the value that's lost by dropping each. So a feature
// comes before its prerequisites.
pub fn Catalog.cheapest_first(self, names: Names) -> List<Text> {
  losses = names.difference(@minimum).map(name => {
    lost = @with_dependents([name]).intersection(names)
    (@value_of(lost), lost.size, name)
  })

  losses.sorted().map(((_, _, name)) => name)
}

// The smallest set that may be attempted and has all of these features.
pub fn Catalog.completed(self, names: Names) -> Names {
  add_prerequisites(@features, @minimum.union(names))
}

// What's left of a set after dropping some features, and all that need them.
pub fn Catalog.without(self, names: Names, dropped: [Text]) -> Names {
  var rest = names.difference(Set.of(dropped))
  while @features.any(feature => feature.lacks_prerequisite(rest)) {
    for feature in @features {
      if feature.lacks_prerequisite(rest) { rest.swap_remove(feature.name) }
    }
  }

  rest
}

fn add_prerequisites(features: [Feature], names: Names) -> Names {
  var all = copy names
  while features.any(feature => feature.lacks_prerequisite(all)) {
    for feature in reverse features {
      if all.has(feature.name) { all.extend(feature.prerequisites) }
    }
  }

  all
}

fn Feature.lacks_prerequisite(self, names: Names) -> Bool {
  names.has(@name) and @prerequisites.any(name => not names.has(name))
}

fn direct_dependents(features: [Feature]) -> Map<Text, List<Text>> {
  var needed_by = Map<Text, List<Text>>()
  for feature in features {
    for name in feature.prerequisites { needed_by.get_or_insert(name, []).push(feature.name) }
  }

  needed_by
}

fn prerequisites_first(features: [Feature]) -> List<Feature> fails InvalidFeatures {
  var by_name = Map<Text, Feature>()
  for feature in features {
    if by_name.has(feature.name) { fail :duplicate_name(feature.name) }
    by_name[feature.name] = feature
  }

  var edges = List<(Text, Text)>()
  for feature in features {
    for prerequisite in feature.prerequisites {
      if not by_name.has(prerequisite) { fail :unknown_prerequisite(feature.name, prerequisite) }
      edges.push((feature.name, prerequisite))
    }
  }

  match graph.dependency_order(by_name.keys(), edges) {
    :sorted(names) =>
      names.map(name => by_name.get(name) else panic("only listed names are sorted"))

    // No attempt could tell the features of a cycle apart, so none could be given the blame.
    :cycle(names) => fail :prerequisite_cycle(names)
  }
}
