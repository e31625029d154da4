// A failed retest doubles its wait, unless the peer was down or the wait has doubled since.

import fallback { Attempt, Fallback, Options, Outcome }
import random
import /core/samples { Letter, Sample, allowed_sets, standard_features, web_features }
import ./helpers/client { peer, settle, start, taught, try_once, waits }
import ./helpers/features { dropped, gzip, outage }

// The retest is of gzip, and fails.
fn expect_retest_due_at(edit learner: Fallback, time: Duration, gives_way: Bool) {
  for _ in 0..2 {
    expect try_once(edit learner, [gzip], time - 1us).purpose == :best
  }

  if gives_way { expect try_once(edit learner, [gzip], time).purpose == :best }
  expect try_once(edit learner, [gzip], time).purpose == :retest(gzip)
}

test "each failed retest doubles the wait, up to the longest" {
  var learner = taught(web_features(), [gzip], Options { first_wait: 1m, longest_wait: 5m })
  var time = 0s
  for wait in [1m, 2m, 4m, 5m, 5m] {
    time += wait
    expect_retest_due_at(edit learner, time, gives_way: wait != 1m)
    expect dropped(web_features(), try_once(edit learner, [gzip], time).features) == gzip
  }
}

test "waits of thousands of years still double exactly" {
  forever = Duration.from_ms(Int.max_value())
  var wait = 24h * 365 * 100, time = 0s
  var learner = taught(web_features(), [gzip], Options { first_wait: wait, longest_wait: forever })
  for round in 0..8 {
    time += wait
    expect_retest_due_at(edit learner, time, gives_way: round > 0)
    _ = try_once(edit learner, [gzip], time)
    wait = wait * 2
  }
}

test "a first wait that's longer than the longest isn't cut short" {
  var learner = taught(web_features(), [gzip], Options { first_wait: 48h })
  _ = settle(edit learner, [gzip], 48h)
  expect learner.blames(peer)[0].wait == 48h
}

test "a retest that fails in an outage doesn't lengthen the wait" {
  var learner = taught(web_features(), [gzip])
  for _ in 0..each(2..8) { _ = try_once(edit learner, [outage], 10m) }
  _ = settle(edit learner, [gzip], 10m)
  expect waits(learner) == [10m]
}

test "a retest that fails along with the bare minimum doesn't lengthen the wait" {
  var learner = taught(web_features(), [gzip])
  slow = learner.propose(peer, start + 10m - 1s)
  expect try_once(edit learner, [outage], 10m).purpose == :retest(gzip)
  learner.report(slow, :failed, start + 10m)
  expect try_once(edit learner, [outage], 10m).purpose == :baseline
  _ = settle(edit learner, [], 10m)
  expect learner.blames(peer)[0].wait == 10m
}

test "a stopgap's failure of the bare minimum keeps the wait from doubling" {
  var learner = taught(web_features(), [gzip])
  slow = learner.propose(peer, start + 10m - 1s)
  expect try_once(edit learner, [gzip], 10m).purpose == :retest(gzip)
  learner.report(slow, :failed, start + 10m)
  expect try_once(edit learner, [], 10m).purpose == :baseline
  expect try_once(edit learner, [outage], 10m).purpose == :probe
  _ = learner.propose(peer, start + 10m)

  (fault, wait) = each((outage, 10m), (gzip, 20m))
  expect try_once(edit learner, [fault], 10m).purpose == :stopgap
  _ = settle(edit learner, [gzip], 11m)
  expect learner.blames(peer)[0].wait == wait
}

test "an outage that the bare minimum shows lengthens no wait, whatever the order of reports" (
  sample: Sample,
  pairs: List<(Letter, Letter)>,
  seed: u16,
) {
  var learner = Fallback(sample.features()), rng = random.new(seed)
  _ = settle(edit learner, sample.faults(pairs))
  minimum = allowed_sets(sample.features()).min_by(set => set.size)

  // The peer is repaired. It goes down at about the time of its retests, and stays down at least
  // until the bare minimum is reported to have failed.
  down_at = 5 + rng.below(8)
  var pending = List<(Attempt, Outcome)>(), is_down = false, was_shown = false
  for minute in 0..40 {
    now = start + 1m * minute
    is_down = minute == down_at or (is_down and (not was_shown or rng.below(2) == 0))
    attempt = learner.propose(peer, now)
    pending.push((attempt, if is_down { :failed } else { :worked }))
    while not pending.is_empty() and rng.below(3) > 0 {
      (reported, outcome) = pending.remove(rng.below(pending.size))
      learner.report(reported, outcome, now)
      if outcome is :failed and minimum == reported.features { was_shown = true }
    }

    expect learner.blames(peer).all(blame => blame.wait == 10m)
  }
}

test "a success from before a failed retest doesn't lengthen the wait" {
  var learner = taught(web_features(), [gzip])
  slow = learner.propose(peer, start + 10m - 1s)
  expect try_once(edit learner, [outage], 10m).purpose == :retest(gzip)
  learner.report(slow, :worked, start + 10m)
  expect learner.blames(peer)[0].wait == 10m
}

test "a failure from before a failed retest doesn't keep the wait from doubling" {
  var learner = taught(web_features(), [gzip])
  slow = learner.propose(peer, start + 10m - 1s)
  expect try_once(edit learner, [gzip], 10m).purpose == :retest(gzip)
  learner.report(slow, :failed, start + 10m)
  _ = settle(edit learner, [gzip], 10m)
  expect learner.blames(peer)[0].wait == 20m
}

test "a failed retest counts once, however often it's reported" {
  var learner = taught(web_features(), [gzip])
  retest = learner.propose(peer, start + 10m)
  for _ in 0..3 {
    learner.report(retest, :failed, start + 10m)
    _ = try_once(edit learner, [gzip], 10m)
  }

  expect learner.blames(peer)[0].wait == 20m
}

test "a retest from before the wait doubled can lift the blame or restart the wait, but no more" {
  var learner = taught(web_features(), [gzip])
  first = learner.propose(peer, start + 10m)
  best = learner.propose(peer, start + 10m)
  second = learner.propose(peer, start + 20m)
  expect second.purpose == :retest(gzip)
  learner.report(first, :failed, start + 21m)
  learner.report(best, :worked, start + 21m)
  expect learner.blames(peer)[0].wait == 20m

  works = each(false, true)
  learner.report(second, if works { :worked } else { :failed }, start + 22m)
  _ = try_once(edit learner, [], 22m)
  expect learner.blames(peer).map(blame => (blame.wait, blame.waiting_since))
    == if works { [] } else { [(20m, start + 22m)] }
}

data Loss { longest_wait: Duration = 0s, back_at: Duration? = none }

// Blames gzip, and makes an attempt each second. One with gzip that's proposed before the repair is
// reported to have failed after a delay, and any other works at once.
fn lose_gzip(
  options: Options,
  repaired_at: Duration,
  until: Duration,
  delay: fn() -> Duration,
) -> Loss {
  var learner = Fallback(standard_features, options), loss = Loss {}
  var flights = List<(Attempt, Duration)>()
  learner.blame(peer, "gzip", start)
  for second in 0..until.seconds() {
    time = 1s * second
    attempt = learner.propose(peer, start + time)
    if attempt.features.has("gzip") and time < repaired_at {
      flights.push((attempt, time + delay()))
    } else {
      learner.report(attempt, :worked, start + time)
    }

    while flights.find_where(flight => flight.1 <= time) is some(at) {
      learner.report(flights.remove(at).0, :failed, start + time)
    }

    [wait] = waits(learner) else return Loss { ..loss, back_at: time }
    loss.longest_wait = max(loss.longest_wait, wait)
  }

  loss
}

test "a one-minute fault whose retests overlap costs under two minutes" {
  loss = lose_gzip(Options { first_wait: 2s }, 1m, 2m, () => 30s)
  expect loss.longest_wait <= 8s and loss.back_at is not none
}

test "a lasting fault whose retests overlap still reaches the longest wait" {
  set_time_limit(120s)
  expect lose_gzip(Options { first_wait: 2s }, 72h, 72h, () => 30s) == Loss { longest_wait: 24h }
}

// A lone caller's waits, each twice the last, have to fit in the fault one after another.
test "however retests overlap, no wait outlasts the fault by more than first_wait" (seed: u16) {
  var rng = random.new(seed)
  first_wait = 1s * (1 + rng.below(10))
  repaired_at = 1s * (1 + rng.below(120))
  shortest = 1s * rng.below(60)
  spread = 1 + rng.below(60)
  loss =
    lose_gzip(Options { first_wait }, repaired_at, 10m, () => shortest + 1s * rng.below(spread))
  expect loss.longest_wait <= repaired_at + first_wait and loss.back_at is not none
}
