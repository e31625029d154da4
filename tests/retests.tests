import fallback { Fallback }
import /core/samples { Letter, Sample, is_best, names, web_features }
import ./helpers/client { peer, settle, start, taught, try_once }
import ./helpers/features { dropped, gzip, ranges }

test "a repaired peer gets its feature back after the wait, and no sooner" {
  var learner = taught(web_features(), [gzip])
  expect dropped(web_features(), try_once(edit learner, [], 10m - 1us).features) == gzip

  retest = try_once(edit learner, [], 10m)
  expect retest.purpose == :retest(gzip) and retest.features == names(["tcp", "tls", "gzip"])
  expect dropped(web_features(), try_once(edit learner, [], 10m).features).is_empty()
  expect learner.troubled_peers().is_empty()
}

test "a retest gives way just once, though that attempt is lost or opens a search" {
  var learner = taught(web_features(), [gzip])
  _ = settle(edit learner, [gzip], 10m)
  first = learner.propose(peer, start + 30m)
  expect first.purpose == :best
  if each(false, true) {
    learner.report(first, :failed, start + 30m)
    for _ in 0..2 {
      step = learner.propose(peer, start + 30m)
      expect learner.propose(peer, start + 30m).purpose == :best
      learner.report(step, :worked, start + 30m)
    }
  }

  expect learner.propose(peer, start + 30m).purpose == :retest(gzip)
}

test "one caller gets the retest, which is repeated if it's never reported" {
  var learner = taught(web_features(), [gzip])
  expect learner.propose(peer, start + 10m).purpose == :retest(gzip)
  for _ in 0..3 { expect learner.propose(peer, start + 19m).purpose == :best }
  expect learner.propose(peer, start + 20m).purpose == :retest(gzip)
}

test "a client that seldom connects gets its best set between retests, which take turns" {
  faults = [gzip, ranges]
  var learner = taught(web_features(), faults), time = 0s
  for fault in faults[..] + faults {
    time += 2000h
    expect try_once(edit learner, faults, time).purpose == :retest(fault)
    expect try_once(edit learner, faults, time + 1000h).purpose == :best
  }
}

test "the retest that's been due for longest goes first" {
  var learner = taught(web_features(), [gzip])
  _ = settle(edit learner, [gzip], 10m)

  // Now gzip is due at 30m, and gives way. And ranges will be due 10m after it's blamed.
  (blamed_at, first) = each((19m, ranges), (21m, gzip))
  _ = settle(edit learner, [gzip, ranges], blamed_at)
  if first == gzip { expect learner.propose(peer, start + 1h).purpose == :best }
  expect learner.propose(peer, start + 1h).purpose == :retest(first)
}

test "a pair isn't retested while one of its features is blamed alone" {
  pair = names(["gzip", "ranges"])
  var learner = taught(web_features(), [pair])
  _ = settle(edit learner, [gzip], 5m)
  expect try_once(edit learner, [pair], 10m).purpose == :best
  expect try_once(edit learner, [pair], 15m).purpose == :retest(gzip)
  expect dropped(web_features(), try_once(edit learner, [pair], 15m).features) == ranges
  expect try_once(edit learner, [pair], 15m).purpose == :retest(pair)
}

test "a peer that comes to insist on a blamed feature isn't lost" {
  var learner = taught(web_features(), [gzip])
  for minute in 0..15 {
    now = start + 1m * minute
    attempt = learner.propose(peer, now)
    learner.report(attempt, if attempt.features.has("gzip") { :worked } else { :failed }, now)
  }

  expect learner.troubled_peers().is_empty()
}

test "when a peer's faults change, the best set follows" (
  sample: Sample,
  before: List<(Letter, Letter)>,
  after: List<(Letter, Letter)>,
) {
  var learner = Fallback(sample.features())
  _ = settle(edit learner, sample.faults(before))

  // Six features make at most 21 blames, and each round retests one.
  faults = sample.faults(after)
  for _ in 0..21 { _ = settle(edit learner, faults, 10m) }
  expect is_best(sample.features(), faults, settle(edit learner, faults, 10m))
}
