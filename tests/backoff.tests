// How a wait grows when the user blames a feature again.

import fallback { Attempt, Fallback, Options, Outcome, Purpose }
import random
import /core/catalog { Names }
import /core/samples { Letter, Sample, avoids, names, optional_names, standard_features }
import ./helpers/client { answer, day, peer, start, try_once, waits }
import ./helpers/features { gzip }
import ./helpers/texts { restarted }

const gzip_with_h2 = names(["gzip", "h2"])

// Returns a week's proposals, and the minute of each failure with the wait that followed it.
fn blame_gzip_for_a_week(restarts: Bool) -> (List<(Purpose, Names)>, List<(Int, Duration)>) {
  var learner = Fallback(standard_features)
  var proposals = List<(Purpose, Names)>(), failures = List<(Int, Duration)>()
  for minute in 0..7 * day {
    now = start + 1m * minute
    attempt = try_once(edit learner, [gzip_with_h2], 1m * minute)
    proposals.push((attempt.purpose, attempt.features))
    if not avoids(attempt.features, [gzip_with_h2]) {
      learner.blame(peer, "gzip", now)
      failures.push((minute, waits(learner)[0]))
    }

    if restarts { learner = restarted(learner, standard_features, now, now) }
  }

  (proposals, failures)
}

test "blaming one feature of a bad pair backs off, and restarts change no proposal" {
  (proposals, failures) = blame_gzip_for_a_week(restarts: false)
  expect failures[..4] == [(0, 10m), (11, 20m), (32, 40m), (73, 80m)]
  expect failures.size <= 20 and failures[failures.size - 1].1 == 24h
  expect blame_gzip_for_a_week(restarts: true).0 == proposals
}

test "once a best set has worked, the peer is healthy and new blame waits first_wait" {
  var learner = Fallback(standard_features)
  learner.blame(peer, "gzip", start)
  for minute in 0..10 { _ = try_once(edit learner, [], 1m * minute) }
  expect try_once(edit learner, [], 10m).purpose == :retest(gzip) and waits(learner).is_empty()

  best = try_once(edit learner, [], 11m)
  expect best.purpose == :best and best.features.size == standard_features.size
  expect learner.troubled_peers().is_empty()

  learner.blame(peer, "gzip", start + 12m)
  expect waits(learner) == [10m]
}

// A plain model of how long the user's blames wait, from what a caller can see.
type Model {
  options: Options,
  placed: Set<Text> = Set(),

  // The wait of each that a retest has lifted, and the first attempt that can clear it.
  lifted: Map<Text, (Duration, Int)> = Map(),
}

fn Model.blame(edit self, name: Text) -> Duration {
  @placed.add(name)
  (wait, _) = @lifted.swap_remove(name) else return @options.first_wait
  if wait * 2 <= @options.longest_wait { wait * 2 } else { max(wait, @options.longest_wait) }
}

fn wait_of(learner: Fallback, name: Text) -> Duration? {
  learner.blames(peer)
    .first_where(blame => blame.features == names([name]))
    .map(blame => blame.wait)
}

test "the user's blame waits what the model says, in any order of calls" (
  sample: Sample,
  pairs: List<(Letter, Letter)>,
  seed: u16,
) {
  var rng = random.new(seed)
  features = sample.features()
  faults = sample.faults(pairs)
  suspects = optional_names(features).first_items(1 + rng.below(3))
  options = Options { first_wait: 1m * (1 + rng.below(3)), longest_wait: 1m * (1 + rng.below(20)) }
  var learner = Fallback(features, options), model = Model { options }
  var attempts = List<Attempt>(), lost_count = 0
  for minute in 0..300 {
    now = start + 1m * minute
    attempts.push(learner.propose(peer, now))
    while rng.below(3) > 0 {
      index = attempts.size - 1 - rng.below(min(attempts.size, 1 + rng.below(4)))
      reported = attempts[index]
      outcome = if rng.below(10) == 0 { Outcome.failed } else { answer(reported, faults) }
      before = copy learner
      learner.report(reported, outcome, now)
      for name in model.placed.keys() {
        if wait_of(learner, name) is none and wait_of(before, name) is some(wait) {
          model.placed.swap_remove(name)
          model.lifted[name] = (wait, attempts.size)
        }
      }

      if reported.purpose is :best and outcome is :worked and index >= lost_count {
        model.lifted.retain((_, lift) => index < lift.1)
      }
    }

    if rng.below(3) == 0 and rng.choice(suspects) is some(name) {
      expected = wait_of(learner, name) else model.blame(name)
      learner.blame(peer, name, now)
      expect wait_of(learner, name) == expected
    }

    if rng.below(20) == 0 {
      learner = restarted(learner, features, now, now, options)
      lost_count = attempts.size
    }
  }
}
