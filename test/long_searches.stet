// A search that singles out hundreds of features takes under 5s.

import fallback { Fallback, Feature }
import random
import xxh

const time_limit = 5s

fn numbered(count: Size) -> List<Feature> {
  List.filled_by(count, i => Feature { name: "f{i + 1}", value: u32(i + 1) })
}

// The digest is of all the proposals. The last of them is the first best set that works.
data Run { attempt_count: Int, left_out: Set<Text>, digest: u32 }

// The learner's clock stands still. Returns none if its calls take too long.
fn run(features: [Feature], works: fn(Set<Text>) -> Bool) -> Run? {
  var learner = Fallback(features), attempt_count = 0, digest = u32(0), taken = 0s
  now = Clock.monotonic()
  while taken < time_limit {
    started = Clock.monotonic()
    attempt = learner.propose("peer", now)
    has_worked = works(attempt.features)
    learner.report(attempt, if has_worked { :worked } else { :failed }, now)
    taken += Clock.monotonic() - started

    attempt_count += 1
    digest = xxh.xxh32("{attempt.purpose} {attempt.features.keys().sorted()}", digest)
    if attempt.purpose is :best and has_worked and taken < time_limit {
      Console.print("{attempt_count} attempts took {taken}, with the digest {digest}")
      left_out = Set.of(features.map(feature => feature.name)).difference(attempt.features)
      return Run { attempt_count, left_out, digest }
    }
  }

  Console.print("gave up after {attempt_count} attempts")
  none
}

// Some features need others, and a large group breaks together. A peer may also limit the count.
fn run_drawn(seed: Int) -> Run? {
  var rng = random.new(seed), features = numbered(150 + rng.below(50))
  for at, edit feature in features {
    feature.value = u32(rng.below(100))
    while at > 0 and rng.below(10) < seed % 3 { feature.prerequisites.push("f{1 + rng.below(at)}") }
  }

  group = Set.of(features.filter(_ => rng.below(10) < 8).map(feature => feature.name))
  limit = features.size - seed % 2 * 2
  run(features, set => not set.has_all(group) and set.size <= limit)
}

// The digests were recorded before searches were made faster, and only a new rule may change them.
const drawn_digests: [u32] = [3798666259, 116999966, 2375305652, 1206243759, 1539120403, 1025556054]

fn main() -> u8 {
  expected = Run { attempt_count: 1427, left_out: Set.of(["f1"]), digest: 4056435492 }
  var has_passed = run(numbered(200), set => set.size <= 199) == expected
  for seed, digest in drawn_digests {
    if run_drawn(seed)?.digest != digest { has_passed = false }
  }

  if has_passed { 0 } else { 1 }
}
