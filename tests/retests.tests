import fallback { Attempt, Fallback, Options, Outcome }
import random
import /core/samples { Letter, Sample, allowed_sets, is_best, names, web_features }
import ./helpers/client { blamed, peer, settle, start, taught, try_once, waits }
import ./helpers/features { dropped, gzip, outage, ranges }

const triple = names(["gzip", "ranges", "trailers"])

// The retest is of gzip, and fails.
fn expect_retest_due_at(edit learner: Fallback, time: Duration, gives_way: Bool) {
  for _ in 0..2 {
    expect try_once(edit learner, [gzip], time - 1us).purpose == :best
  }

  if gives_way { expect try_once(edit learner, [gzip], time).purpose == :best }
  expect try_once(edit learner, [gzip], time).purpose == :retest(gzip)
}

test "a repaired peer gets its feature back after the wait, and no sooner" {
  var learner = taught(web_features(), [gzip])
  expect dropped(web_features(), try_once(edit learner, [], 10m - 1us).features) == gzip

  retest = try_once(edit learner, [], 10m)
  expect retest.purpose == :retest(gzip) and retest.features == names(["tcp", "tls", "gzip"])
  expect dropped(web_features(), try_once(edit learner, [], 10m).features).is_empty()
  expect learner.troubled_peers().is_empty()
}

test "each failed retest doubles the wait, up to the longest" {
  var learner = taught(web_features(), [gzip], Options { first_wait: 1m, longest_wait: 5m })
  var time = 0s
  for wait in [1m, 2m, 4m, 5m, 5m] {
    time += wait
    expect_retest_due_at(edit learner, time, gives_way: wait != 1m)
    expect dropped(web_features(), try_once(edit learner, [gzip], time).features) == gzip
  }
}

test "a retest gives way just once, though that attempt is lost or opens a search" {
  var learner = taught(web_features(), [gzip])
  _ = settle(edit learner, [gzip], 10m)
  first = learner.propose(peer, start + 30m)
  expect first.purpose == :best
  if each(false, true) {
    learner.report(first, :failed, start + 30m)
    for _ in 0..2 {
      step = learner.propose(peer, start + 30m)
      expect learner.propose(peer, start + 30m).purpose == :best
      learner.report(step, :worked, start + 30m)
    }
  }

  expect learner.propose(peer, start + 30m).purpose == :retest(gzip)
}

test "a first wait that's longer than the longest isn't cut short" {
  var learner = taught(web_features(), [gzip], Options { first_wait: 48h })
  _ = settle(edit learner, [gzip], 48h)
  expect learner.blames(peer)[0].wait == 48h
}

test "a retest that fails in an outage doesn't lengthen the wait" {
  var learner = taught(web_features(), [gzip])
  for _ in 0..each(2..8) { _ = try_once(edit learner, [outage], 10m) }
  _ = settle(edit learner, [gzip], 10m)
  expect waits(learner) == [10m]
}

test "a retest that fails along with the bare minimum doesn't lengthen the wait" {
  var learner = taught(web_features(), [gzip])
  slow = learner.propose(peer, start + 10m - 1s)
  expect try_once(edit learner, [outage], 10m).purpose == :retest(gzip)
  learner.report(slow, :failed, start + 10m)
  expect try_once(edit learner, [outage], 10m).purpose == :baseline
  _ = settle(edit learner, [], 10m)
  expect learner.blames(peer)[0].wait == 10m
}

test "a stopgap's failure of the bare minimum keeps the wait from doubling" {
  var learner = taught(web_features(), [gzip])
  slow = learner.propose(peer, start + 10m - 1s)
  expect try_once(edit learner, [gzip], 10m).purpose == :retest(gzip)
  learner.report(slow, :failed, start + 10m)
  expect try_once(edit learner, [], 10m).purpose == :baseline
  expect try_once(edit learner, [outage], 10m).purpose == :probe
  _ = learner.propose(peer, start + 10m)

  (fault, wait) = each((outage, 10m), (gzip, 20m))
  expect try_once(edit learner, [fault], 10m).purpose == :stopgap
  _ = settle(edit learner, [gzip], 11m)
  expect learner.blames(peer)[0].wait == wait
}

test "an outage that the bare minimum shows lengthens no wait, whatever the order of reports" (
  sample: Sample,
  pairs: List<(Letter, Letter)>,
  seed: u16,
) {
  var learner = Fallback(sample.features()), rng = random.new(seed)
  _ = settle(edit learner, sample.faults(pairs))
  minimum = allowed_sets(sample.features()).min_by(set => set.size)

  // The peer is repaired. It goes down at about the time of its retests, and stays down at least
  // until the bare minimum is reported to have failed.
  down_at = 5 + rng.below(8)
  var pending = List<(Attempt, Outcome)>(), is_down = false, was_shown = false
  for minute in 0..40 {
    now = start + 1m * minute
    is_down = minute == down_at or (is_down and (not was_shown or rng.below(2) == 0))
    attempt = learner.propose(peer, now)
    pending.push((attempt, if is_down { :failed } else { :worked }))
    while not pending.is_empty() and rng.below(3) > 0 {
      (reported, outcome) = pending.remove(rng.below(pending.size))
      learner.report(reported, outcome, now)
      if outcome is :failed and minimum == reported.features { was_shown = true }
    }

    expect learner.blames(peer).all(blame => blame.wait == 10m)
  }
}

test "a success from before a failed retest doesn't lengthen the wait" {
  var learner = taught(web_features(), [gzip])
  slow = learner.propose(peer, start + 10m - 1s)
  expect try_once(edit learner, [outage], 10m).purpose == :retest(gzip)
  learner.report(slow, :worked, start + 10m)
  expect learner.blames(peer)[0].wait == 10m
}

test "a failure from before a failed retest doesn't keep the wait from doubling" {
  var learner = taught(web_features(), [gzip])
  slow = learner.propose(peer, start + 10m - 1s)
  expect try_once(edit learner, [gzip], 10m).purpose == :retest(gzip)
  learner.report(slow, :failed, start + 10m)
  _ = settle(edit learner, [gzip], 10m)
  expect learner.blames(peer)[0].wait == 20m
}

test "one caller gets the retest, which is repeated if it's never reported" {
  var learner = taught(web_features(), [gzip])
  expect learner.propose(peer, start + 10m).purpose == :retest(gzip)
  for _ in 0..3 { expect learner.propose(peer, start + 19m).purpose == :best }
  expect learner.propose(peer, start + 20m).purpose == :retest(gzip)
}

test "a client that seldom connects gets its best set between retests, which take turns" {
  faults = [gzip, ranges]
  var learner = taught(web_features(), faults), time = 0s
  for fault in faults[..] + faults {
    time += 2000h
    expect try_once(edit learner, faults, time).purpose == :retest(fault)
    expect try_once(edit learner, faults, time + 1000h).purpose == :best
  }
}

test "the retest that's been due for longest goes first" {
  var learner = taught(web_features(), [gzip])
  _ = settle(edit learner, [gzip], 10m)

  // Now gzip is due at 30m, and gives way. And ranges will be due 10m after it's blamed.
  (blamed_at, first) = each((19m, ranges), (21m, gzip))
  _ = settle(edit learner, [gzip, ranges], blamed_at)
  if first == gzip { expect learner.propose(peer, start + 1h).purpose == :best }
  expect learner.propose(peer, start + 1h).purpose == :retest(first)
}

test "waits of thousands of years still double exactly" {
  forever = Duration.from_ms(Int.max_value())
  var wait = 24h * 365 * 100, time = 0s
  var learner = taught(web_features(), [gzip], Options { first_wait: wait, longest_wait: forever })
  for round in 0..8 {
    time += wait
    expect_retest_due_at(edit learner, time, gives_way: round > 0)
    _ = try_once(edit learner, [gzip], time)
    wait = wait * 2
  }
}

test "a pair isn't retested while one of its features is blamed alone" {
  pair = names(["gzip", "ranges"])
  var learner = taught(web_features(), [pair])
  _ = settle(edit learner, [gzip], 5m)
  expect try_once(edit learner, [pair], 10m).purpose == :best
  expect try_once(edit learner, [pair], 15m).purpose == :retest(gzip)
  expect dropped(web_features(), try_once(edit learner, [pair], 15m).features) == ranges
  expect try_once(edit learner, [pair], 15m).purpose == :retest(pair)
}

test "a fault of three features is retested whole, until the third is ruled out" {
  var learner = taught(web_features(), [triple])
  expect try_once(edit learner, [triple], 10m).features.has_all(triple)
  expect dropped(web_features(), settle(edit learner, [gzip], 10m)) == names(["gzip", "trailers"])
  for _ in 0..4 { _ = try_once(edit learner, [gzip], 20m) }
  expect blamed(learner) == [triple, gzip]
  expect dropped(web_features(), settle(edit learner, [gzip], 20m)) == gzip
}

test "a fault of three features isn't forgotten when two of them work alone" {
  var learner = taught(web_features(), [triple])
  _ = settle(edit learner, [gzip], 5m)
  _ = settle(edit learner, [gzip], 10m)

  // Now gzip works again, except with the other two.
  for _ in 0..10 {
    attempt = try_once(edit learner, [triple], 15m)
    expect attempt.purpose is :retest(_) or not attempt.features.has_all(triple)
  }
}

test "a pair's retest alone doesn't make its group wait again" {
  var learner = taught(web_features(), [triple])
  _ = settle(edit learner, [gzip], 5m)
  for _ in 0..5 { _ = try_once(edit learner, [], 15m) }
  expect learner.troubled_peers().is_empty()
}

test "a pair's late success alone doesn't repeat its group's retest" {
  var learner = taught(web_features(), [triple])
  _ = settle(edit learner, [gzip], 5m)
  alone = learner.propose(peer, start + 10m)
  for _ in 0..3 { _ = try_once(edit learner, [triple], 15m) }
  expect learner.propose(peer, start + 20m).features.has_all(triple)
  learner.report(alone, :worked, start + 20m)
  for _ in 0..2 { expect learner.propose(peer, start + 29m).purpose == :best }
  expect learner.propose(peer, start + 30m).purpose == :retest(triple)
}

test "a peer that comes to insist on a blamed feature isn't lost" {
  var learner = taught(web_features(), [gzip])
  for minute in 0..15 {
    now = start + 1m * minute
    attempt = learner.propose(peer, now)
    learner.report(attempt, if attempt.features.has("gzip") { :worked } else { :failed }, now)
  }

  expect learner.troubled_peers().is_empty()
}

test "when a peer's faults change, the best set follows" (
  sample: Sample,
  before: List<(Letter, Letter)>,
  after: List<(Letter, Letter)>,
) {
  var learner = Fallback(sample.features())
  _ = settle(edit learner, sample.faults(before))

  // Six features make at most 21 blames, and each round retests one.
  faults = sample.faults(after)
  for _ in 0..21 { _ = settle(edit learner, faults, 10m) }
  expect is_best(sample.features(), faults, settle(edit learner, faults, 10m))
}
