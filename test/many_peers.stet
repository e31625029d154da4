// Saving and restoring 50,000 peers, each with gzip blamed, take under 5s together.

import fallback { Fallback, Feature }

const features: List<Feature> = [
  Feature { name: "tls", is_required: true },
  Feature { name: "gzip", value: 40 },
  Feature { name: "keep-alive", value: 20 },
  Feature { name: "pipelining", value: 30, prerequisites: ["keep-alive"] },
  Feature { name: "ranges", value: 10 },
  Feature { name: "trailers", value: 5 },
  Feature { name: "h2", value: 50 },
  Feature { name: "early-hints", value: 8, prerequisites: ["h2"] },
]

fn main() -> u8 {
  var learner = Fallback(features)
  now = Clock.monotonic()
  for i in 0..50_000 {
    for _ in 0..12 {
      attempt = learner.propose("peer {i}", now)
      learner.report(attempt, if attempt.features.has("gzip") { :failed } else { :worked }, now)
    }
  }

  started = Clock.monotonic()
  text = learner.save(started, Clock.now())
  restored = Fallback.restore(text, features, Clock.monotonic(), Clock.now())
  taken = Clock.monotonic() - started
  count = restored.troubled_peers().count(peer => restored.blames(peer).size == 1)
  Console.print("{count} peers and {text.size} bytes took {taken}")
  if count == 50_000 and taken < 5s { 0 } else { 1 }
}
