// Reports that are late, repeated or lost don't mislead a search.

import fallback { Attempt, Fallback }
import /core/samples { Letter, Sample, allowed_sets, avoids, is_best, web_features }
import ./helpers/baselines { next_baseline, pass_baselines }
import ./helpers/client { answer, blamed, peer, settle, start, try_once }
import ./helpers/features { dropped, gzip }

test "a lost report doesn't stall the search" {
  var learner = Fallback(web_features())
  for _ in 0..each(0..10) { _ = try_once(edit learner, [gzip]) }
  _ = learner.propose(peer, start)
  expect dropped(web_features(), settle(edit learner, [gzip], 10s)) == gzip
}

test "a success from an earlier step isn't the baseline that places blame" {
  var learner = Fallback(web_features())
  earlier = pass_baselines(edit learner, 3)
  last = next_baseline(edit learner)

  // The peer has gone down since that success, which is reported again.
  learner.report(earlier[each(0..3)], :worked, start)
  expect blamed(learner).is_empty()
  learner.report(last, :failed, start)
  expect learner.troubled_peers().is_empty()
}

test "the failure of a set that's no longer the best starts no search" {
  var learner = Fallback(web_features())
  slow = learner.propose(peer, start)
  _ = settle(edit learner, [gzip])
  learner.report(slow, :failed, start)
  expect learner.propose(peer, start).purpose == :best
}

test "a crowd's late failures of the best set don't restart the search" {
  var learner = Fallback(web_features())
  slow = learner.propose(peer, start)
  _ = pass_baselines(edit learner, 3)
  learner.report(slow, each(:worked, :failed), start)
  _ = pass_baselines(edit learner, 1)
  expect blamed(learner) == [gzip]
}

// A report's number says how many attempts ago its own was.
type Step = propose | report(u8) | attempts(u8) | wait_minutes(u8)

test "no order of reports blames a set that works" (
  sample: Sample,
  pairs: List<(Letter, Letter)>,
  steps: List<Step>,
) {
  faults = sample.faults(pairs)
  working = allowed_sets(sample.features()).filter(set => avoids(set, faults))
  var learner = Fallback(sample.features()), time = 0s
  var attempts: List<Attempt> = [learner.propose(peer, start)]
  for step in steps {
    match step {
      :propose => attempts.push(learner.propose(peer, start + time))
      :report(age) => {
        attempt = attempts[attempts.size - 1 - Int(age) % attempts.size]
        learner.report(attempt, answer(attempt, faults), start + time)
      }
      :attempts(count) => for _ in 0..count % 16 {
        attempts.push(try_once(edit learner, faults, time))
      }
      :wait_minutes(minutes) => time += 1m * Int(minutes)
    }

    expect working.all(set => avoids(set, blamed(learner)))
  }

  expect is_best(sample.features(), faults, settle(edit learner, faults, time + 10s))
}
