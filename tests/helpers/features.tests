// Faults, and sets and lists of features.

import fallback { Feature }
import random
import /core/catalog { Names }
import /core/samples { names, numbered_features, standard_features }

pub const gzip = names(["gzip"])
pub const h2 = names(["h2"])
pub const ranges = names(["ranges"])

// Every set holds this fault, so a peer that has it is down.
pub const outage = names([])

// Up to four features that break together.
pub fn draw_fault(features: [Feature], edit rng: random.Rng) -> Names {
  Set.of(List.filled_by(1 + rng.below(4), _ => features[rng.below(features.size)].name))
}

// Up to ten features, whose values and prerequisites are drawn.
pub fn draw_features(edit rng: random.Rng) -> List<Feature> {
  var features = numbered_features(5 + rng.below(6))
  for at, edit feature in features {
    feature.value = u32(rng.below(20))
    if at > 0 and rng.below(8) == 0 { feature.prerequisites = ["f{rng.below(at)}"] }
  }

  features
}

pub fn everything(features: [Feature]) -> Names { Set.of(features.map(feature => feature.name)) }

// The features that a set leaves out.
pub fn dropped(features: [Feature], set: Names) -> Names { everything(features).difference(set) }

// This and the next two return the standard features, as an upgrade might change them.
pub fn without(name: Str) -> List<Feature> {
  standard_features.filter(feature => feature.name != name)
}

pub fn changing(name: Str, change: fn(edit Feature)) -> List<Feature> {
  var features = copy standard_features
  for edit feature in features {
    if feature.name == name { change(edit feature) }
  }

  features
}

pub fn requiring(name: Str) -> List<Feature> {
  changing(name, feature => feature.is_required = true)
}
