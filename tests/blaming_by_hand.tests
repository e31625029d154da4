// The user blames a feature, with no search.

import fallback { Attempt, Fallback, Feature, InvalidBlame, Options, Outcome, Purpose }
import random
import tasks
import /core/catalog { Names }
import /core/samples {
  Letter, Sample, allowed_sets, avoids, is_best, names, optional_names, score, standard_features,
  web_features,
}
import /core/snapshot { Snapshot }
import ./helpers/client { answer, blamed, day, peer, settle, start, taught, try_once, waits }
import ./helpers/features { draw_fault, everything, gzip, h2, outage, ranges }
import ./helpers/texts { boot, restarted, today }

const gzip_with_h2 = names(["gzip", "h2"])
const pipelining = names(["pipelining"])

fn blaming(features: [Text]) -> Fallback {
  var learner = Fallback(standard_features)
  for name in features { learner.blame(peer, name, start) }
  learner
}

fn expect_best(attempt: Attempt, left_out: Names, value: Int) {
  expect attempt.purpose == :best
    and attempt.features == everything(standard_features).difference(left_out)
  expect score(standard_features, attempt.features).0 == value
}

// No blame is left, and the peer is healthy once the best set has worked.
fn expect_recovered(edit learner: Fallback, now: MonotonicTime) {
  expect blamed(learner).is_empty()
  best = learner.propose(peer, now)
  expect_best(best, names([]), 164)
  learner.report(best, :worked, now)
  expect learner.troubled_peers().is_empty()
}

test "a feature is dropped at once, for just that peer, until its retest works" {
  var learner = blaming(["gzip"])
  expect learner.troubled_peers() == [peer]
  expect learner.blames(peer).map(blame => (blame.features, blame.combination, blame.wait))
    == [(gzip, names(["tls", "gzip"]), 10m)]

  expect_best(learner.propose(peer, start + 599_999ms), gzip, 124)
  expect learner.propose("other", start + 599_999ms).features == everything(standard_features)

  retest = try_once(edit learner, [], 600s)
  expect retest.purpose == :retest(gzip) and retest.features == names(["tls", "gzip"])
  expect_recovered(edit learner, start + 600s)
}

test "the combination has what the feature needs, which isn't dropped" {
  var learner = blaming(["pipelining"])
  expect learner.blames(peer)[0].combination == names(["tls", "keep-alive", "pipelining"])
  expect_best(learner.propose(peer, start), pipelining, 134)
}

test "the first retest comes first_wait after the time that was given" {
  var learner = Fallback(standard_features, Options { first_wait: 3m })
  _ = try_once(edit learner, [], 1h)
  given = each(5m, 2h)
  learner.blame(peer, "gzip", start + given)
  expect learner.propose(peer, start + given + 3m - 1us).purpose == :best
  expect learner.propose(peer, start + given + 3m).purpose == :retest(gzip)
}

test "blaming after each failure takes no search, and the wait still doubles" {
  var learner = Fallback(standard_features), failures = List<Int>()
  for minute in 0..100 {
    attempt = try_once(edit learner, [gzip], 1m * minute)
    expect attempt.purpose is :best | :retest(_)
    if attempt.features.has("gzip") {
      failures.push(minute)
      learner.blame(peer, "gzip", start + 1m * minute)
    }
  }

  expect failures == [0, 10, 31, 72]
  expect waits(learner) == [80m]
}

test "new blame ends a search, and repeated blame doesn't" {
  var learner = Fallback(standard_features)
  _ = try_once(edit learner, [gzip, h2])
  a = learner.propose(peer, start)
  expect a.purpose == :baseline

  learner.blame(peer, "gzip", start)
  learner.report(a, :worked, start)
  expect_best(try_once(edit learner, [gzip, h2]), gzip, 124)

  learner.blame(peer, "gzip", start)
  expect try_once(edit learner, [gzip, h2]).purpose == :baseline
  expect score(standard_features, settle(edit learner, [gzip, h2])).0 == 66
  expect blamed(learner) == [gzip, h2]
}

test "a late report of any step of the ended search blames nothing, and moves no other search" {
  var learner = Fallback(standard_features)
  for _ in 0..each(1..12) { _ = try_once(edit learner, [gzip]) }
  step = learner.propose(peer, start)
  expect step.purpose is :baseline | :probe
  learner.blame(peer, "ranges", start)

  outcome: fallback.Outcome = each(:worked, :failed)
  learner.report(step, outcome, start)
  expect_best(try_once(edit learner, [gzip]), ranges, 154)

  expect learner.propose(peer, start).purpose == :baseline
  learner.report(step, outcome, start)
  expect learner.propose(peer, start + 10s).purpose == :baseline
  expect blamed(learner) == [ranges]
}

test "a pair's blame stays, with its wait" {
  pair = gzip.union(pipelining)
  var learner = Fallback(standard_features)
  expect settle(edit learner, [pair]) == everything(standard_features).difference(pipelining)

  learner.blame(peer, "gzip", start + 1m)
  expect learner.blames(peer).map(blame => (blame.features, blame.wait, blame.waiting_since))
    == [(pair, 10m, start), (gzip, 10m, start + 1m)]

  expect_best(learner.propose(peer, start + 1m), gzip, 124)
}

test "blaming what a search has blamed changes nothing" {
  var learner = taught(standard_features, [gzip])
  learner.blame("other", "h2", start)
  before = learner.save(start + 5m, today)
  learner.blame(peer, "gzip", start + 5m)
  expect learner.save(start + 5m, today) == before
}

test "an old retest doesn't settle new blame" {
  var learner = blaming(["gzip"])
  retest = try_once(edit learner, [], 10m)
  learner.blame(peer, "gzip", start + 11m)
  learner.report(retest, each(:worked, :failed), start + 12m)
  expect learner.blames(peer).map(blame => blame.waiting_since) == [start + 11m]
}

test "a feature can be blamed while the peer is down" {
  var learner = blaming(["h2"])
  for _ in 0..2 { _ = try_once(edit learner, [outage]) }
  learner.blame(peer, "gzip", start)
  expect blamed(learner) == [h2, gzip]
}

test "a name that isn't listed is refused, and nothing changes" {
  name: Text = each("brotli", "GZIP", "")
  var learner = Fallback(standard_features)
  expect learner.blame(peer, name, start) fails InvalidBlame.unknown_feature(name)
  expect learner.troubled_peers().is_empty()

  _ = try_once(edit learner, [gzip])
  before = learner.save(start, today)
  expect learner.blame(peer, name, start) fails InvalidBlame.unknown_feature(name)
  expect learner.save(start, today) == before
  expect learner.propose(peer, start).purpose == :baseline
}

test "a required feature, or one that it needs, is refused, and nothing changes" {
  name: Text = each("tls", "tcp")
  var learner = Fallback(web_features())
  if each(false, true) { _ = try_once(edit learner, [gzip]) }
  before = learner.save(start, today)
  expect learner.blame(peer, name, start) fails InvalidBlame.in_bare_minimum(name)
  expect learner.save(start, today) == before
}

expect "{InvalidBlame.unknown_feature("brotli")}" == "can't blame brotli, which isn't listed"

expect "{InvalidBlame.in_bare_minimum("tls")}"
  == "can't blame tls, which is part of the bare minimum"

test "the blame is saved and restored, even before any attempt" {
  text = blaming(["gzip"]).save(start + 4m, today)
  var learner = Fallback.restore(text, standard_features, boot, today + 5m)
  expect_best(learner.propose(peer, boot + 59_999ms), gzip, 124)

  retest = learner.propose(peer, boot + 60s)
  expect retest.purpose == :retest(gzip)
  learner.report(retest, :worked, boot + 60s)
  expect_recovered(edit learner, boot + 60s)
}

test "a feature's retest waits while its prerequisite is blamed, whichever was blamed first" {
  var learner = blaming(each(["keep-alive", "pipelining"], ["pipelining", "keep-alive"]))
  if each(false, true) {
    learner = restarted(learner, standard_features, start, start)
  }

  keep_alive = names(["keep-alive"])
  expect blamed(learner) == [pipelining, keep_alive]
  expect try_once(edit learner, [keep_alive], 10m).features == names(["tls", "keep-alive"])
  for _ in 0..2 {
    expect_best(try_once(edit learner, [], 29m), keep_alive.union(pipelining), 114)
  }

  expect_best(try_once(edit learner, [], 30m), keep_alive.union(pipelining), 114)
  expect try_once(edit learner, [], 30m).purpose == :retest(keep_alive)
  expect_best(try_once(edit learner, [], 30m), pipelining, 134)
  expect try_once(edit learner, [], 30m).purpose == :retest(pipelining)
  expect_recovered(edit learner, start + 30m)
}

test "a feature's retest waits while a pair of its prerequisites is blamed" {
  features = standard_features + [Feature { name: "push", prerequisites: ["gzip", "h2"] }]
  pair = gzip.union(h2)
  var learner = Fallback(features)
  learner.blame(peer, "ranges", start + 1h)
  _ = settle(edit learner, [pair], 5m)
  learner.blame(peer, "push", start)
  learner = restarted(learner, features, start + 5m, start + 5m)
  expect blamed(learner) == [ranges, names(["push"]), pair]

  expect try_once(edit learner, [], 10m).purpose == :best
  expect try_once(edit learner, [], 15m).purpose == :retest(pair)
  expect not try_once(edit learner, [], 15m).features.has("push")
  expect try_once(edit learner, [], 15m).purpose == :retest(names(["push"]))
}

test "an edited blame that already stands for the feature isn't left in its way" {
  edited = each(`"features":["keep-alive"]`, `"features":["keep-alive","pipelining"]`)
  text = blaming(["pipelining"]).save(start, today).replace(`"features":["pipelining"]`, edited)
  var learner = Fallback.restore(text, standard_features, start, today)
  expect blamed(learner) != [pipelining]

  learner.blame(peer, "pipelining", start)
  expect not learner.propose(peer, start).features.has("pipelining")
  expect try_once(edit learner, [], 10m).features == names(["tls", "keep-alive", "pipelining"])
  expect_recovered(edit learner, start + 10m)
}

// What a caller can see of each blame, in no particular order.
fn seen(learner: Fallback) -> Set<(List<Text>, List<Text>, Duration, Duration)> {
  Set.of(learner.blames(peer).map(blame => {
    combination = blame.combination.keys().sorted()
    (blame.features.keys().sorted(), combination, blame.wait, blame.waiting_since - start)
  }))
}

test "amid any faults, a call adds just its own blame, and a repair lifts them all" (
  sample: Sample,
  seed: u16,
) {
  features = sample.features()
  sets = allowed_sets(features)
  var learner = Fallback(features), rng = random.new(seed), faults = List<Names>()
  for minute in 0..200 {
    if minute % 30 == 0 {
      faults.retain(_ => rng.below(2) == 0)
      faults.push(draw_fault(features, edit rng))
    }

    _ = try_once(edit learner, faults, 1m * minute)
    if rng.below(10) > 0 { continue }

    now = start + 1m * minute
    name = features[rng.below(6)].name
    before = learner.save(now, today)
    if sets.all(set => set.has(name)) {
      expect learner.blame(peer, name, now) fails InvalidBlame.in_bare_minimum(name)
      expect learner.save(now, today) == before
    } else if blamed(learner).has(names([name])) {
      learner.blame(peer, name, now)
      expect learner.save(now, today) == before
    } else {
      smallest = sets.filter(set => set.has(name)).min_by(set => set.size) else panic("it's listed")
      var expected = seen(learner)
      lifted = Snapshot.read(before).peers.get(peer)?.lifted_waits else Map()
      wait = if lifted.get(name) is some(last) { last * 2 } else { 10m }
      expected.add(([name], smallest.keys().sorted(), wait, 1m * minute))
      learner.blame(peer, name, now)
      expect seen(learner) == expected

      next = try_once(edit learner, [], 1m * minute)
      expect next.purpose is :best | :retest(_) and not next.features.has(name)
      if next.purpose is :best { expect is_best(features, blamed(learner), next.features) }
    }
  }

  _ = settle(edit learner, [], 200m)
  for _ in 0..64 { _ = settle(edit learner, [], 48h) }
  expect learner.troubled_peers().is_empty()
}

// Returns a week's proposals, and the minute of each failure with the wait that followed it.
fn blame_gzip_for_a_week(restarts: Bool) -> (List<(Purpose, Names)>, List<(Int, Duration)>) {
  var learner = Fallback(standard_features)
  var proposals = List<(Purpose, Names)>(), failures = List<(Int, Duration)>()
  for minute in 0..7 * day {
    now = start + 1m * minute
    attempt = try_once(edit learner, [gzip_with_h2], 1m * minute)
    proposals.push((attempt.purpose, attempt.features))
    if not avoids(attempt.features, [gzip_with_h2]) {
      learner.blame(peer, "gzip", now)
      failures.push((minute, waits(learner)[0]))
    }

    if restarts { learner = restarted(learner, standard_features, now, now) }
  }

  (proposals, failures)
}

test "blaming one feature of a bad pair backs off, and restarts change no proposal" {
  (proposals, failures) = blame_gzip_for_a_week(restarts: false)
  expect failures[..4] == [(0, 10m), (11, 20m), (32, 40m), (73, 80m)]
  expect failures.size <= 20 and failures[failures.size - 1].1 == 24h
  expect blame_gzip_for_a_week(restarts: true).0 == proposals
}

test "once a best set has worked, the peer is healthy and new blame waits first_wait" {
  var learner = Fallback(standard_features)
  learner.blame(peer, "gzip", start)
  for minute in 0..10 { _ = try_once(edit learner, [], 1m * minute) }
  expect try_once(edit learner, [], 10m).purpose == :retest(gzip) and waits(learner).is_empty()

  best = try_once(edit learner, [], 11m)
  expect best.purpose == :best and best.features.size == standard_features.size
  expect learner.troubled_peers().is_empty()

  learner.blame(peer, "gzip", start + 12m)
  expect waits(learner) == [10m]
}

// A plain model of how long the user's blames wait, from what a caller can see.
type Model {
  options: Options,
  placed: Set<Text> = Set(),

  // The wait of each that a retest has lifted, and the first attempt that can clear it.
  lifted: Map<Text, (Duration, Int)> = Map(),
}

fn Model.blame(edit self, name: Text) -> Duration {
  @placed.add(name)
  (wait, _) = @lifted.swap_remove(name) else return @options.first_wait
  if wait * 2 <= @options.longest_wait { wait * 2 } else { max(wait, @options.longest_wait) }
}

fn wait_of(learner: Fallback, name: Text) -> Duration? {
  learner.blames(peer)
    .first_where(blame => blame.features == names([name]))
    .map(blame => blame.wait)
}

test "the user's blame waits what the model says, in any order of calls" (
  sample: Sample,
  pairs: List<(Letter, Letter)>,
  seed: u16,
) {
  var rng = random.new(seed)
  features = sample.features()
  faults = sample.faults(pairs)
  suspects = optional_names(features).first_items(1 + rng.below(3))
  options = Options { first_wait: 1m * (1 + rng.below(3)), longest_wait: 1m * (1 + rng.below(20)) }
  var learner = Fallback(features, options), model = Model { options }
  var attempts = List<Attempt>(), lost_count = 0
  for minute in 0..300 {
    now = start + 1m * minute
    attempts.push(learner.propose(peer, now))
    while rng.below(3) > 0 {
      index = attempts.size - 1 - rng.below(min(attempts.size, 1 + rng.below(4)))
      reported = attempts[index]
      outcome = if rng.below(10) == 0 { Outcome.failed } else { answer(reported, faults) }
      before = copy learner
      learner.report(reported, outcome, now)
      for name in model.placed.keys() {
        if wait_of(learner, name) is none and wait_of(before, name) is some(wait) {
          model.placed.swap_remove(name)
          model.lifted[name] = (wait, attempts.size)
        }
      }

      if reported.purpose is :best and outcome is :worked and index >= lost_count {
        model.lifted.retain((_, lift) => index < lift.1)
      }
    }

    if rng.below(3) == 0 and rng.choice(suspects) is some(name) {
      expected = wait_of(learner, name) else model.blame(name)
      learner.blame(peer, name, now)
      expect wait_of(learner, name) == expected
    }

    if rng.below(20) == 0 {
      learner = restarted(learner, features, now, now, options)
      lost_count = attempts.size
    }
  }
}

shared port Learner = Fallback { propose, report, blame, blames }

test "tasks that all get the same error blame it once, and still find another fault"
    with Learner = Fallback(standard_features) {
  simulate(() => {
    _ = tasks.map_index(
      8,
      task => for _ in 0..40 {
        attempt = Learner.propose(peer, Clock.monotonic())
        _ = tasks.sleep(10ms * (task + 1))
        Learner.report(attempt, answer(attempt, [gzip, h2]), Clock.monotonic())
        if attempt.features.has("gzip") { Learner.blame(peer, "gzip", Clock.monotonic()) }
        expect Learner.blame(peer, "brotli", Clock.monotonic()) fails :unknown_feature("brotli")
        expect Learner.blame(peer, "tls", Clock.monotonic()) fails :in_bare_minimum("tls")
      },
    )
  })

  expect Learner.blames(peer).map(blame => blame.features) == [gzip, h2]
}
