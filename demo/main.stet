// A client fetches from a mirror every minute. The mirror garbles gzip when requests are pipelined,
// until it's repaired. Later it goes down for a while.

import fallback { Attempt, Fallback, Feature, Outcome }

const features: List<Feature> = [
  Feature { name: "tls", is_required: true },
  Feature { name: "gzip", value: 40 },
  Feature { name: "keep-alive", value: 20 },
  Feature { name: "pipelining", value: 30, prerequisites: ["keep-alive"] },
  Feature { name: "ranges", value: 10 },
]

// This stands in for a real request, made with just the attempt's features.
fn fetch(attempt: Attempt, minute: Int) -> Outcome {
  is_down = 41 <= minute < 43
  is_garbled = minute < 30 and attempt.features.has("gzip") and attempt.features.has("pipelining")
  if is_down or is_garbled { :failed } else { :worked }
}

fn describe(attempt: Attempt, outcome: Outcome) -> Text {
  columns: List<Text> = features.map(feature => {
    if attempt.features.has(feature.name) { feature.name } else { ".".pad_end(feature.name.size) }
  })

  purpose: Text = match attempt.purpose {
    :best => "best"
    :baseline => "baseline"
    :probe => "probe"
    :stopgap => "stopgap"
    :retest(blamed) => "retest of {blamed.keys().join(" with ")}"
  }

  "{columns.join(" ")}  {outcome.name}  {purpose}"
}

fn main() {
  var learner = Fallback(features, fallback.Options { first_wait: 8m }), previous = ""
  start = Clock.monotonic()
  for minute in 0..45 {
    now = start + 1m * minute  // A real client would read the clock for each call.
    attempt = learner.propose("mirror", now)
    outcome = fetch(attempt, minute)
    learner.report(attempt, outcome, now)

    line = describe(attempt, outcome)
    if line != previous { Console.print("0:{minute.zero_pad(2)}  {line}") }
    previous = line
  }
}
