// A client that makes one attempt in each run, and keeps what it learns in a file.

import fallback { Fallback, Feature, InvalidSave, Outcome }
import io

const features: List<Feature> = [
  Feature { name: "tls", is_required: true },
  Feature { name: "gzip", value: 40 },
]

// Your own request goes here. This peer mishandles gzip.
fn fetch(chosen: Set<Text>) -> Outcome {
  if chosen.has("gzip") { :failed } else { :worked }
}

fn load() -> Fallback {
  // The first run has no file.
  text = io.read("learned.json") catch io.Error { reason: :missing, .. } {
    return Fallback(features)
  }

  // A refused text only costs what was learned. A bad list of features is a bug, and isn't caught.
  Fallback.restore(text, features, Clock.monotonic(), Clock.now()) catch InvalidSave(why) {
    Log.line("starting afresh: {why}")
    Fallback(features)
  }
}

fn main() {
  var learner = load()
  attempt = learner.propose("mirror", Clock.monotonic())
  outcome = fetch(attempt.features)
  learner.report(attempt, outcome, Clock.monotonic())
  io.save("learned.json", learner.save(Clock.monotonic(), Clock.now()))
  Console.print("{attempt.features.keys().join(" and ")} {outcome.name}")
}
