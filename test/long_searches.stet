// A search that singles out hundreds of features takes under 5s.

import fallback { Fallback, Feature }
import xxh

const time_limit = 5s

fn numbered(count: Size) -> List<Feature> {
  List.filled_by(count, i => Feature { name: "f{i + 1}", value: u32(i + 1) })
}

// The digest is of all the proposals. The last of them is the first best set that works.
data Run { attempt_count: Int, left_out: Set<Text>, digest: u32 }

// The learner's clock stands still. Returns none if its calls take too long.
fn run(features: [Feature], works: fn(Set<Text>) -> Bool) -> Run? {
  var learner = Fallback(features), attempt_count = 0, digest = u32(0), taken = 0s
  now = Clock.monotonic()
  while taken < time_limit {
    started = Clock.monotonic()
    attempt = learner.propose("peer", now)
    has_worked = works(attempt.features)
    learner.report(attempt, if has_worked { :worked } else { :failed }, now)
    taken += Clock.monotonic() - started

    attempt_count += 1
    digest = xxh.xxh32("{attempt.purpose} {attempt.features.keys().sorted()}", digest)
    if attempt.purpose is :best and has_worked and taken < time_limit {
      Console.print("{attempt_count} attempts took {taken}, with the digest {digest}")
      left_out = Set.of(features.map(feature => feature.name)).difference(attempt.features)
      return Run { attempt_count, left_out, digest }
    }
  }

  Console.print("gave up after {attempt_count} attempts")
  none
}

fn main() -> u8 {
  expected = Run { attempt_count: 1427, left_out: Set.of(["f1"]), digest: 4056435492 }
  if run(numbered(200), set => set.size <= 199) == expected { 0 } else { 1 }
}
