// What a client with many attempts in flight gets, over minutes or an hour.

import fallback { Attempt, Fallback, Options, Outcome }
import random
import /core/samples { standard_features }
import ./helpers/client { blamed, settle }
import ./helpers/features { gzip }
import ./helpers/traffic { Tally, Traffic }

const run_count = 20

// The peer is given a random number below 100 with each attempt.
fn several_runs(traffic: Traffic, reply: fn(Attempt, Int) -> (Outcome, Duration)) -> List<Tally> {
  List.filled_by(run_count, seed => {
    var learner = Fallback(standard_features), rng = random.new(seed)
    traffic.run(edit learner, attempt => reply(attempt, rng.below(100)))
  })
}

test "a healthy peer keeps its features when 1% of attempts fail" {
  runs = several_runs(Traffic { interval: 20ms, until: 10m }, (_, draw) => {
    if draw < 1 { (:failed, 2s) } else { (:worked, 2s) }
  })

  proposals = runs.sum(run => run.proposals)
  expect 100 * runs.sum(run => run.bare_minimums) / proposals < 3
  expect runs.sum(run => run.total_value) / proposals >= 155
}

test "a slow, healthy peer keeps its features when 5% of attempts fail quickly" {
  runs = several_runs(Traffic { interval: 100ms, until: 1h }, (_, draw) => {
    if draw < 5 { (:failed, 100ms) } else { (:worked, 20s) }
  })

  proposals = runs.sum(run => run.proposals)
  expect 100 * runs.sum(run => run.bare_minimums) / proposals < 10
  expect runs.sum(run => run.total_value) / proposals >= 140
}

// Returns none if some run never dropped it.
fn mean_time_to_drop_gzip(runs: [Tally]) -> Duration? {
  var total = 0s
  for run in runs { total += try run.gzip_dropped_at }
  total / runs.size
}

test "a feature that times out 9 times in 10 is dropped" {
  runs = several_runs(Traffic { interval: 20ms, until: 10m }, (attempt, draw) => {
    if attempt.features.has("gzip") and draw < 90 { (:failed, 5s) } else { (:worked, 100ms) }
  })

  expect mean_time_to_drop_gzip(runs) is some(time) and time <= 3m
}

test "a broken feature is dropped when attempts outlast report_timeout on a lossy link" {
  runs = several_runs(Traffic { interval: 100ms, until: 1h }, (attempt, draw) => {
    if attempt.features.has("gzip") or draw < 5 { (:failed, 100ms) } else { (:worked, 30s) }
  })

  expect mean_time_to_drop_gzip(runs) is some(time) and time <= 15m
}

test "a feature that hangs costs few failures" {
  var learner = Fallback(standard_features)
  tally = Traffic { interval: 20ms, until: 10m }.run(edit learner, attempt => {
    if attempt.features.has("gzip") { (:failed, 30s) } else { (:worked, 100ms) }
  })

  expect blamed(learner) == [gzip]
  expect tally.gzip_dropped_at is some(time) and time <= 4m
  expect tally.failures <= 3100
}

test "a crowd's chance failures leave room for a retest" {
  var learner = Fallback(standard_features), rng = random.new(each(0..5))
  _ = settle(edit learner, [gzip])
  tally = Traffic { interval: 1s, batch_size: 200, until: 13m }.run(edit learner, attempt => {
    is_lost = rng.below(100) < 5 and attempt.purpose is not :retest(_)
    (if is_lost { :failed } else { :worked }, 0s)
  })

  expect tally.gzip_offered_at is some(time) and 10m <= time <= 12m
}

test "a repaired peer gets its feature back, however often the crowd fails" (seed: u16) {
  var learner = Fallback(standard_features, Options { first_wait: 1m }), rng = random.new(seed)
  _ = settle(edit learner, [gzip])
  failure_percent = rng.below(101)
  longest = 1s * (1 + rng.below(30))
  traffic = Traffic { interval: 1s, batch_size: 1 + rng.below(100), until: 4m }
  tally = traffic.run(edit learner, attempt => {
    is_lost = attempt.purpose is :best and rng.below(100) < failure_percent
    (if is_lost { :failed } else { :worked }, 1ms * rng.below(longest.ms()))
  })

  // There's time for a failure from before the wait ended, two steps of a search, and the retest.
  // The next two proposals may be the steps of another search.
  expect tally.gzip_offered_at is some(time) and time < 1m + longest * 4 + 2s
}
