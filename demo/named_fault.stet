// A client whose peer says which feature it can't handle, so no search is needed.

import fallback { Fallback, Feature }

type Reply = ok | unsupported(Text)

// Your own request goes here. This peer can't read gzip, and says so.
fn fetch(features: Set<Text>) -> Reply {
  if features.has("gzip") { :unsupported("gzip") } else { :ok }
}

fn main() {
  var learner =
    Fallback([Feature { name: "tls", is_required: true }, Feature { name: "gzip", value: 40 }])

  // This prints "tls and gzip", and then "tls".
  for _ in 0..2 {
    attempt = learner.propose("mirror", Clock.monotonic())
    Console.print(attempt.features.keys().join(" and "))
    reply = fetch(attempt.features)
    learner.report(attempt, if reply is :ok { :worked } else { :failed }, Clock.monotonic())
    if reply is :unsupported(name) {
      // A peer can name anything. If the name is refused, the search looks into the failure.
      learner.blame("mirror", name, Clock.monotonic()) catch e { Log.line("{e}") }
    }
  }
}
