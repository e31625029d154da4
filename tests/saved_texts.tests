// The text that a learner is saved as.

import fallback { Fallback, InvalidFeatures, InvalidSave }
import json
import /core/samples { names, standard_features }
import ./helpers/client { blamed, peer, start, taught, try_once }
import ./helpers/features { gzip, outage, ranges }
import ./helpers/texts { boot, format_1, restarted, restored, today, two_blames }

// Its peer has been down, has a blame whose retest has failed, and has a search's step in flight.
fn eventful_learner() -> Fallback {
  faults = [gzip, ranges]
  var learner = taught(standard_features, [gzip])
  for _ in 0..2 { _ = try_once(edit learner, [outage], 1m) }
  slow = learner.propose(peer, start + 9m)
  _ = try_once(edit learner, faults, 10m)
  learner.report(slow, :failed, start + 10m)
  for _ in 0..3 { _ = try_once(edit learner, faults, 11m) }
  _ = learner.propose(peer, start + 12m)
  learner
}

test "a learner is saved in format 1" {
  expect json.equals(eventful_learner().save(start + 12m + 1.5s, today), format_1)
}

test "format 1 is read back whole" {
  expect json.equals(restored(format_1).save(boot, today), format_1)
}

test "the text names no healthy peer" {
  var learner = Fallback(standard_features)
  for name in ["ailing", "healthy", "recovered", "forgotten"] {
    outcome = if name == "healthy" { fallback.Outcome.worked } else { :failed }
    learner.report(learner.propose(name, start), outcome, start)
  }

  for _ in 0..2 {
    learner.report(learner.propose("recovered", start), :worked, start)
  }

  learner.forget("forgotten")
  text = learner.save(start, today)
  expect text.contains("ailing")
  expect not text.contains(each("healthy", "recovered", "forgotten"))
}

test "a final newline does no harm" {
  expect restored(two_blames() + each("", "\n", "\r\n")).blames(peer).size == 2
}

test "a later format is refused as one, whatever else it holds" {
  renumbered = two_blames().replace(`"fallback_format":1`, `"fallback_format":2`)
  expect restored(renumbered) fails InvalidSave.unknown_format(2)
  expect restored(`{"peers":7,"fallback_format":3}`) fails InvalidSave.unknown_format(3)
}

test "a bad list of features is refused as it always is" {
  twice = standard_features + [fallback.Feature { name: "gzip" }]
  expect Fallback.restore(
    each(two_blames(), ""),
    twice,
    boot,
    today,
  ) fails InvalidFeatures.duplicate_name("gzip")
}

const odd_names: List<Text> = ["", `"`, "a,b", "a\nb", "🙂", "\0", `\`, " a", "stet_version"]

test "any feature's name survives" {
  features = odd_names.map(name => fallback.Feature { name })
  fault = names([odd_names[each(0..odd_names.size)]])
  expect blamed(restarted(taught(features, [fault]), features, start, boot)) == [fault]
}

test "50,000 peers each keep their blame, under their own names" {
  set_time_limit(120s)
  peers = odd_names + List.filled_by(50_000 - odd_names.size, i => "peer {i}")
  var learner = Fallback(standard_features)
  for name in peers {
    for _ in 0..12 {
      attempt = learner.propose(name, start)
      learner.report(attempt, if attempt.features.has("gzip") { :failed } else { :worked }, start)
    }
  }

  later = restored(learner.save(start, today))
  expect later.troubled_peers() == peers
  expect peers.all(name => later.blames(name).map(blame => blame.features) == [gzip])
}
