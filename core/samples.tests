// Lists of features for the tests, and a slow model of the sets that SPEC.md allows.

import ./catalog { Feature, Names }

pub fn names(list: [Text]) -> Names { Set.of(list) }

// The eight features of most tests, and of README.md's measurements, worth 164 in all.
pub const standard_features: List<Feature> = [
  Feature { name: "tls", is_required: true },
  Feature { name: "gzip", value: 40 },
  Feature { name: "keep-alive", value: 20 },
  Feature { name: "pipelining", value: 30, prerequisites: ["keep-alive"] },
  Feature { name: "ranges", value: 10 },
  Feature { name: "trailers", value: 5 },
  Feature { name: "h2", value: 50 },
  Feature { name: "early-hints", value: 8, prerequisites: ["h2"] },
]

// In this shorter list the required feature needs another, and prerequisites are listed late.
pub fn web_features() -> List<Feature> {
  [
    Feature { name: "tls", is_required: true, prerequisites: ["tcp"] },
    Feature { name: "tcp" },
    Feature { name: "pipelining", value: 30, prerequisites: ["keep-alive"] },
    Feature { name: "keep-alive", value: 20 },
    Feature { name: "gzip", value: 40 },
    Feature { name: "ranges", value: 10 },
    Feature { name: "trailers", value: 5 },
  ]
}

// Generated tests use so few features that their faults often overlap.
pub type Letter = a | b | c | d | e | f
pub type SmallValue = u32 where it <= 9

pub data Sample { values: [SmallValue; 6], links: List<(Letter, Letter)>, required: Letter? }

// Only links to a later letter count, since a cycle would be refused.
pub fn Sample.features(self) -> List<Feature> {
  Letter.all.map(letter => Feature {
    name: letter.name,
    value: @values[Int(letter)],
    prerequisites: spelled(
      Letter.all.filter(other => Int(other) > Int(letter) and @links.has((letter, other)))
    ).keys(),
    is_required: @required == letter,
  })
}

pub fn spelled(letters: [Letter]) -> Names { Set.of(letters.map(letter => "{letter.name}")) }

pub fn is_allowed(features: [Feature], set: Names) -> Bool {
  features.all(feature => {
    if set.has(feature.name) {
      feature.prerequisites.all(name => set.has(name))
    } else {
      not feature.is_required
    }
  })
}

pub fn allowed_sets(features: [Feature]) -> List<Names> {
  var sets: List<Names> = [names([])]
  for feature in features { sets += sets.map(set => set.union(names([feature.name]))) }
  sets.filter(set => is_allowed(features, set))
}

// The features that some allowed set does without.
pub fn optional_names(features: [Feature]) -> List<Text> {
  sets = allowed_sets(features)
  features.map(feature => feature.name).filter(name => sets.any(set => not set.has(name)))
}

// What a set is worth, and then its size, which breaks ties.
pub fn score(features: [Feature], set: Names) -> (Int, Int) {
  (features.filter(feature => set.has(feature.name)).sum(feature => Int(feature.value)), set.size)
}

pub fn avoids(set: Names, faults: [Names]) -> Bool { not faults.any(fault => set.has_all(fault)) }

pub fn is_best(features: [Feature], faults: [Names], chosen: Names) -> Bool {
  sets = allowed_sets(features).filter(set => avoids(set, faults))
  sets.has(chosen) and sets.all(set => score(features, set) <= score(features, chosen))
}

// Each pair is a fault, of one feature if its letters are the same. One that the bare minimum holds
// is left out, since that's a peer that is down.
pub fn Sample.faults(self, pairs: [(Letter, Letter)]) -> List<Names> {
  sets = allowed_sets(@features())
  pairs
    .map(pair => spelled([pair.0, pair.1]))
    .filter(fault => sets.any(set => not set.has_all(fault)))
}

// Features named f0, f1 and so on, each worth more than the one before.
pub fn numbered_features(count: Size) -> List<Feature> {
  List.filled_by(count, i => Feature { name: "f{i}", value: u32(i + 1) })
}
