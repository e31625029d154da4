// When a retest comes, who gets it, and which blame its report settles.

import fallback { Fallback }
import /core/samples { names, web_features }
import ./helpers/baselines { next_baseline, pass_baselines }
import ./helpers/client { blamed, peer, settle, start, taught, try_once }
import ./helpers/features { dropped, gzip, ranges }

test "new blame waits from the report that places it" {
  var learner = Fallback(web_features())
  _ = pass_baselines(edit learner, 3)
  learner.report(next_baseline(edit learner), :worked, start + 3m)
  expect learner.propose(peer, start + 13m - 1us).purpose == :best
  expect learner.propose(peer, start + 13m).purpose == :retest(gzip)
}

test "a retest that's slow to fail restarts the wait" {
  var learner = taught(web_features(), [gzip])
  learner.report(learner.propose(peer, start + 10m), :failed, start + 13m)
  for _ in 0..2 {
    expect learner.propose(peer, start + 23m - 1us).purpose == :best
  }

  expect learner.propose(peer, start + 23m).purpose == :best
  expect learner.propose(peer, start + 23m).purpose == :retest(gzip)
}

test "a report with an earlier time doesn't bring a retest forward" {
  var learner = taught(web_features(), [gzip])
  learner.report(learner.propose(peer, start + 10m), :failed, start + 9m)
  for _ in 0..2 {
    expect learner.propose(peer, start + 20m - 1us).purpose == :best
  }
}

test "a retest gives way just once, though that attempt is lost or opens a search" {
  var learner = taught(web_features(), [gzip])
  _ = settle(edit learner, [gzip], 10m)
  first = learner.propose(peer, start + 30m)
  expect first.purpose == :best
  if each(false, true) {
    learner.report(first, :failed, start + 30m)
    for _ in 0..2 {
      step = learner.propose(peer, start + 30m)
      expect learner.propose(peer, start + 30m).purpose == :best
      learner.report(step, :worked, start + 30m)
    }
  }

  expect learner.propose(peer, start + 30m).purpose == :retest(gzip)
}

test "one caller gets the retest, which is repeated if it's never reported" {
  var learner = taught(web_features(), [gzip])
  expect learner.propose(peer, start + 10m).purpose == :retest(gzip)
  for _ in 0..3 { expect learner.propose(peer, start + 19m).purpose == :best }
  expect learner.propose(peer, start + 20m).purpose == :retest(gzip)
}

test "a client that seldom connects gets its best set between retests, which take turns" {
  faults = [gzip, ranges]
  var learner = taught(web_features(), faults), time = 0s
  for fault in faults[..] + faults {
    time += 2000h
    expect try_once(edit learner, faults, time).purpose == :retest(fault)
    expect try_once(edit learner, faults, time + 1000h).purpose == :best
  }
}

test "the retest that's been due for longest goes first" {
  var learner = taught(web_features(), [gzip])
  _ = settle(edit learner, [gzip], 10m)

  // Now gzip is due at 30m, and gives way. And ranges will be due 10m after it's blamed.
  (blamed_at, first) = each((19m, ranges), (21m, gzip))
  _ = settle(edit learner, [gzip, ranges], blamed_at)
  if first == gzip { expect learner.propose(peer, start + 1h).purpose == :best }
  expect learner.propose(peer, start + 1h).purpose == :retest(first)
}

test "a pair isn't retested while one of its features is blamed alone" {
  pair = names(["gzip", "ranges"])
  var learner = taught(web_features(), [pair])
  _ = settle(edit learner, [gzip], 5m)
  expect try_once(edit learner, [pair], 10m).purpose == :best
  expect try_once(edit learner, [pair], 15m).purpose == :retest(gzip)
  expect dropped(web_features(), try_once(edit learner, [pair], 15m).features) == ranges
  expect try_once(edit learner, [pair], 15m).purpose == :retest(pair)
}

test "an old retest doesn't lift new blame" {
  var learner = taught(web_features(), [gzip])
  retest = try_once(edit learner, [], 10m)
  _ = settle(edit learner, [gzip], 11m)
  learner.report(retest, :worked, start + 12m)
  expect blamed(learner) == [gzip]
}

test "a retest from a busier Fallback doesn't make the blame outlast a repair" {
  var learner = Fallback(web_features()), busier = Fallback(web_features())
  for _ in 0..1000 { _ = busier.propose("other", start) }
  _ = settle(edit busier, [gzip])
  _ = settle(edit learner, [gzip])
  learner.report(busier.propose(peer, start + 10m), :failed, start + 10m)
  expect try_once(edit learner, [], 20m).purpose == :retest(gzip)
  expect learner.troubled_peers().is_empty()
}
