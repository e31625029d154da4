// A client is restored with other features or options than it was saved with.

import fallback { Fallback, Feature, Options }
import random
import /core/catalog { Names }
import /core/samples {
  Letter, Sample, allowed_sets, is_allowed, is_best, names, optional_names, score,
  standard_features,
}
import ./helpers/client { blamed, peer, settle, start, try_once }
import ./helpers/features { changing, dropped, everything, gzip, requiring, without }
import ./helpers/texts { boot, restarted, restored, today, two_blames }

// What `two_blames` has blamed.
const pair = names(["gzip", "pipelining"])
const hints = names(["early-hints"])

test "the best set follows the new features and values" {
  features =
    changing("gzip", feature => feature.value = 25) + [Feature { name: "brotli", value: 45 }]
  var learner = restored(two_blames(), features)
  expect blamed(learner) == [pair, hints]

  best = learner.propose(peer, boot)
  expect best.purpose == :best and score(features, best.features).0 == 161
  expect dropped(features, best.features) == gzip.union(hints)
}

test "blame stays when another feature is removed or required" {
  features = each(without("ranges"), requiring("keep-alive"))
  expect blamed(restored(two_blames(), features)) == [pair, hints]
}

test "blame is dropped when a feature of its combination is removed or has other prerequisites" {
  text = two_blames()
  expect blamed(restored(text, without("gzip"))) == [hints]
  expect blamed(restored(text, changing("early-hints", feature => feature.prerequisites = [])))
    == [pair]
  expect blamed(restored(text, changing("h2", feature => feature.prerequisites = ["tls"])))
    == [pair]
  expect restored(text, without("tls")).troubled_peers().is_empty()
}

test "a required feature loses its blame, and joins the other retests" {
  var learner = restored(two_blames(), requiring("gzip"))
  expect blamed(learner) == [hints]

  retest = learner.propose(peer, boot + 10m)
  expect retest.purpose == :retest(hints)
  expect retest.features == names(["tls", "gzip", "h2", "early-hints"])
  learner.report(retest, :worked, boot + 10m)
  expect learner.troubled_peers().is_empty()
}

test "a feature that a required one comes to need loses its blame" {
  features =
    standard_features + [Feature { name: "sync", is_required: true, prerequisites: ["gzip"] }]
  expect blamed(restored(two_blames(), features)) == [hints]
}

test "a feature that's required and later removed costs no other blame" {
  text = restored(two_blames(), requiring("ranges")).save(boot, today)
  var learner = restored(text, without("ranges"))
  expect blamed(learner) == [pair, hints]
  expect not learner.propose(peer, boot + 10m).features.has("ranges")
}

test "a wait moves to the nearest length that the options allow, and keeps its start" {
  var earlier = Fallback(standard_features)
  for time in [0m, 10m, 30m, 70m] {
    for _ in 0..2 { _ = settle(edit earlier, [gzip], time) }
  }

  expect earlier.blames(peer)[0].wait == 80m

  (options, left) = each(
    (Options { longest_wait: 30m }, -10m),
    (Options { first_wait: 2h }, 80m),
    (Options { first_wait: 2h, longest_wait: 30m }, 80m),
    (Options { first_wait: 1m, longest_wait: 2h }, 40m),
  )

  var learner = restored(earlier.save(start + 110m, today), standard_features, options)
  expect learner.blames(peer)[0].wait == 40m + left
  if left > 0s {
    for _ in 0..2 {
      expect learner.propose(peer, boot + left - 1us).purpose == :best
    }
  }

  expect learner.propose(peer, boot + max(left, 0s)).purpose == :best
  expect learner.propose(peer, boot + max(left, 0s)).purpose == :retest(gzip)
}

// The user's blame of gzip has waited 20m, and has just been lifted.
fn just_lifted() -> Text {
  var learner = Fallback(standard_features, Options { first_wait: 20m })
  learner.blame(peer, "gzip", start)
  _ = try_once(edit learner, [], 20m)
  learner.save(start + 20m, today)
}

test "a lifted blame's wait moves to the nearest length too, before it's doubled" {
  (options, wait) =
    each((Options {}, 40m), (Options { longest_wait: 15m }, 15m), (Options { first_wait: 1h }, 2h))

  var learner = restored(just_lifted(), without("ranges"), options)
  learner.blame(peer, "gzip", boot)
  expect learner.blames(peer)[0].wait == wait
}

test "a lifted blame is forgotten if its feature is gone, required or has other prerequisites" {
  relinked = changing("gzip", feature => feature.prerequisites = ["h2"])
  features = each(without("gzip"), requiring("gzip"), relinked)
  expect restored(just_lifted(), features).troubled_peers().is_empty()
}

fn mid_search(features: [Feature]) -> Text {
  var learner = Fallback(features)
  for _ in 0..5 { _ = try_once(edit learner, [gzip]) }
  learner.save(start, today)
}

test "a search goes on when the features are listed in reverse" {
  var learner = restored(mid_search(standard_features), standard_features.reversed())
  for _ in 0..7 {
    expect blamed(learner).is_empty()
    _ = try_once(edit learner, [gzip])
  }

  expect blamed(learner) == [gzip]
}

test "a search goes on when prerequisites are reordered or repeated" {
  text = mid_search(changing("ranges", feature => feature.prerequisites = ["h2", "tls"]))
  listed: List<Text> = each(["tls", "h2"], ["h2", "tls", "h2"])
  features = changing("ranges", feature => feature.prerequisites = listed)
  expect restored(text, features).troubled_peers() == [peer]
}

test "any other change drops a search, with nothing blamed" {
  (features, options) = each(
    (copy standard_features, Options { confirmations: 3 }),
    (copy standard_features, Options { first_wait: 11m }),
    (copy standard_features, Options { longest_wait: 1h }),
    (copy standard_features, Options { report_timeout: 9s }),
    (changing("gzip", feature => feature.value = 41), Options {}),
    (changing("gzip", feature => feature.prerequisites = ["tls"]), Options {}),
    (requiring("ranges"), Options {}),
    (without("trailers"), Options {}),
    (standard_features + [Feature { name: "brotli" }], Options {}),
  )

  var learner = restored(mid_search(standard_features), features, options)
  expect learner.troubled_peers().is_empty()
  best = learner.propose(peer, boot)
  expect best.purpose == :best and best.features == everything(features)
}

type Change = remove(Letter) | toggle_required(Letter) | link(Letter, Letter) | revalue(Letter)

// A link only goes to a later name, since a cycle would be refused.
fn Change.apply(self, edit features: List<Feature>) {
  if self is :remove(letter) { features.retain(feature => feature.name != letter.name) }
  listed = everything(features)
  for edit feature in features {
    match self {
      :toggle_required(letter) if feature.name == letter.name =>
        feature.is_required = not feature.is_required
      :link(from, to) if feature.name == from.name and Int(to) > Int(from) =>
        feature.prerequisites.push(to.name)
      :revalue(letter) if feature.name == letter.name => feature.value += 5
      else => {}
    }

    feature.prerequisites.retain(name => listed.has(name))
  }
}

fn prerequisites_of(features: [Feature], name: Str) -> Names? {
  features.first_where(feature => feature.name == name).map(found => Set.of(found.prerequisites))
}

test "over many upgrades, blame stays just as the rules say, and only comes back as a retest" (
  sample: Sample,
  changes: List<Change>,
  seed: u16,
) {
  set_time_limit(120s)
  var features = sample.features(), learner = Fallback(features), rng = random.new(seed), time = 0s
  is_user_blaming = each(false, true)
  for change in changes {
    before = copy features
    change.apply(edit features)
    minimum = allowed_sets(features).min_by(set => set.size) else panic("every feature is allowed")
    kept = learner.blames(peer).filter(blame => {
      not blame.features.has_any(minimum) and blame.combination.all(name => {
        prerequisites_of(features, name) == prerequisites_of(before, name)
      })
    })

    learner = restarted(learner, features, start + time, start + time)
    expect learner.blames(peer)
        .map(blame => (blame.features, blame.combination, blame.waiting_since))
      == kept.map(blame => (blame.features, blame.combination, blame.waiting_since))

    faults = List.filled_by(2, _ => {
      Set.of(List.filled_by(1 + rng.below(3), _ => "{Letter.all[rng.below(6)].name}"))
    })

    optional = optional_names(features)
    for _ in 0..40 {
      time += 1m
      if is_user_blaming and rng.below(10) == 0 and rng.choice(optional) is some(name) {
        learner.blame(peer, name, start + time)
        expect blamed(learner).has(names([name]))
      }

      blames = learner.blames(peer)
      attempt = try_once(edit learner, faults, time)
      expect is_allowed(features, attempt.features)
        and everything(features).has_all(attempt.features)
      if attempt.purpose is :best {
        expect is_best(features, blames.map(blame => blame.features), attempt.features)
      }

      for blame in blames.filter(known => attempt.features.has_all(known.features)) {
        expect attempt.purpose == :retest(blame.features)
        expect start + time >= blame.waiting_since + blame.wait
      }
    }
  }

  // No blame is stuck, once the peer is repaired.
  _ = settle(edit learner, [], time)
  for _ in 0..64 { _ = settle(edit learner, [], time + 24h) }
  expect learner.troubled_peers().is_empty()
}
