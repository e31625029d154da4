// The text that a learner is saved as.

import fallback { Fallback }
import json
import /core/samples { names }
import ./client { settle, start, try_once }
import ./traffic { busy_features }

const gzip = names(["gzip"])
const today = Moment.from_seconds(1_800_000_000)

// Saved by the first version. It has to stay readable, so never edit it.
const format_1: [u8] = embed "format-1.json"

// Its peer has been down, has a blame whose retest has failed, and has a search's step in flight.
fn eventful_learner() -> Fallback {
  faults = [gzip, names(["ranges"])]
  var learner = Fallback(busy_features)
  _ = settle(edit learner, [gzip])
  for _ in 0..2 { _ = try_once(edit learner, [names([])], 1m) }
  slow = learner.propose("peer", start + 9m)
  _ = try_once(edit learner, faults, 10m)
  learner.report(slow, :failed, start + 10m)
  for _ in 0..3 { _ = try_once(edit learner, faults, 11m) }
  _ = learner.propose("peer", start + 12m)
  learner
}

test "a learner is saved in format 1" {
  expect json.equals(eventful_learner().save(start + 12m + 1.5s, today), format_1)
}

test "the text names no healthy peer" {
  var learner = Fallback(busy_features)
  for name in ["ailing", "healthy", "recovered", "forgotten"] {
    outcome = if name == "healthy" { fallback.Outcome.worked } else { :failed }
    learner.report(learner.propose(name, start), outcome, start)
  }

  for _ in 0..2 {
    learner.report(learner.propose("recovered", start), :worked, start)
  }

  learner.forget("forgotten")
  text = learner.save(start, today)
  expect text.contains("ailing")
  expect not text.contains(each("healthy", "recovered", "forgotten"))
}
