// Several attempts are in flight at once, and their reports are late, repeated or lost.

import fallback { Attempt, Fallback, Options }
import tasks
import /core/samples {
  Letter, Sample, allowed_sets, avoids, is_best, names, standard_features, web_features,
}
import ./helpers/baselines { next_baseline, pass_baselines }
import ./helpers/client { answer, blamed, peer, settle, start, try_once }
import ./helpers/features { dropped, gzip }

test "a step goes to one caller in each report_timeout, and the first of them to report decides" {
  var learner = Fallback(standard_features)
  failed_set = try_once(edit learner, [gzip]).features
  a = learner.propose(peer, start)
  b = learner.propose(peer, start)
  c = learner.propose(peer, start + 9999ms)
  now = start + 10s
  d = learner.propose(peer, now)
  e = learner.propose(peer, now)
  expect a.purpose == :baseline and d.purpose == :baseline
  expect [b, c, e].all(other => other.purpose == :best and other.features == failed_set)

  learner.report(b, :worked, now)
  learner.report(c, :failed, now)
  expect learner.propose(peer, now).purpose == :best and learner.troubled_peers() == [peer]

  learner.report(d, :worked, now)
  learner.report(a, :failed, now)
  f = learner.propose(peer, now)
  expect f.purpose == :probe and f.features == failed_set

  learner.report(f, :failed, now)
  g = learner.propose(peer, now)
  h = learner.propose(peer, now)
  expect g.purpose == :probe and g.features != failed_set
  expect h.purpose == :stopgap and h.features == names(["tls"])
}

test "another caller's failure opens no search, even once its own search has ended" {
  var learner = Fallback(web_features())
  baseline = next_baseline(edit learner)
  other = learner.propose(peer, start)
  learner.report(baseline, :failed, start)
  learner.report(other, :failed, start + each(0s, 1h))
  expect learner.troubled_peers().is_empty()
}

test "a stray failure in a crowd doesn't end the search" {
  var learner = Fallback(web_features())
  _ = try_once(edit learner, [gzip])
  crowd = List.filled_by(3, _ => learner.propose(peer, start))
  learner.report(crowd[2], :failed, start + each(0s, 10s))
  expect learner.propose(peer, start + 10s).purpose == :baseline
  learner.report(crowd[0], :worked, start + 10s)
  expect learner.propose(peer, start + 10s).purpose == :probe
}

test "the first caller's failure of any baseline ends the search, with nothing blamed" {
  var learner = Fallback(web_features())
  _ = pass_baselines(edit learner, each(0..4))
  first = next_baseline(edit learner)
  now = start + each(0s, 10s)
  second = learner.propose(peer, now)
  learner.report(first, :failed, now)
  learner.report(second, :worked, now)
  expect learner.troubled_peers().is_empty()
}

test "a second caller's failures don't outweigh baselines that work" {
  var learner = Fallback(web_features())
  for _ in 0..4 {
    first = next_baseline(edit learner)
    learner.report(learner.propose(peer, start), :failed, start)
    learner.report(first, :worked, start)
  }

  expect blamed(learner) == [gzip]
}

test "a second caller's failure counts if it asked once the first's report was overdue" {
  report_timeout = each(1s, 10s, 5m)
  var learner = Fallback(web_features(), Options { report_timeout })
  _ = pass_baselines(edit learner, each(0..4))
  _ = next_baseline(edit learner)
  now = start + report_timeout
  learner.report(learner.propose(peer, now - 1us), :failed, now)
  expect learner.troubled_peers() == [peer]
  learner.report(learner.propose(peer, now), :failed, now)
  expect learner.troubled_peers().is_empty()
}

test "a lost report doesn't stall the search" {
  var learner = Fallback(web_features())
  for _ in 0..each(0..10) { _ = try_once(edit learner, [gzip]) }
  _ = learner.propose(peer, start)
  expect dropped(web_features(), settle(edit learner, [gzip], 10s)) == gzip
}

test "a success from an earlier step isn't the baseline that places blame" {
  var learner = Fallback(web_features())
  earlier = pass_baselines(edit learner, 3)
  last = next_baseline(edit learner)

  // The peer has gone down since that success, which is reported again.
  learner.report(earlier[each(0..3)], :worked, start)
  expect blamed(learner).is_empty()
  learner.report(last, :failed, start)
  expect learner.troubled_peers().is_empty()
}

test "the failure of a set that's no longer the best starts no search" {
  var learner = Fallback(web_features())
  slow = learner.propose(peer, start)
  _ = settle(edit learner, [gzip])
  learner.report(slow, :failed, start)
  expect learner.propose(peer, start).purpose == :best
}

test "a crowd's late failures of the best set don't restart the search" {
  var learner = Fallback(web_features())
  slow = learner.propose(peer, start)
  _ = pass_baselines(edit learner, 3)
  learner.report(slow, each(:worked, :failed), start)
  _ = pass_baselines(edit learner, 1)
  expect blamed(learner) == [gzip]
}

// A report's number says how many attempts ago its own was.
type Step = propose | report(u8) | attempts(u8) | wait_minutes(u8)

test "no order of reports blames a set that works" (
  sample: Sample,
  pairs: List<(Letter, Letter)>,
  steps: List<Step>,
) {
  faults = sample.faults(pairs)
  working = allowed_sets(sample.features()).filter(set => avoids(set, faults))
  var learner = Fallback(sample.features()), time = 0s
  var attempts: List<Attempt> = [learner.propose(peer, start)]
  for step in steps {
    match step {
      :propose => attempts.push(learner.propose(peer, start + time))
      :report(age) => {
        attempt = attempts[attempts.size - 1 - Int(age) % attempts.size]
        learner.report(attempt, answer(attempt, faults), start + time)
      }
      :attempts(count) => for _ in 0..count % 16 {
        attempts.push(try_once(edit learner, faults, time))
      }
      :wait_minutes(minutes) => time += 1m * Int(minutes)
    }

    expect working.all(set => avoids(set, blamed(learner)))
  }

  expect is_best(sample.features(), faults, settle(edit learner, faults, time + 10s))
}

test "once a failure has been repeated, only the callers with a step meet the fault" (
  sample: Sample,
  pairs: List<(Letter, Letter)>,
) {
  faults = sample.faults(pairs)
  var learner = Fallback(sample.features()), has_failed_again = false
  _ = try_once(edit learner, faults)
  while not faults.is_empty() and blamed(learner).is_empty() {
    step = learner.propose(peer, start)
    other = learner.propose(peer, start)
    if has_failed_again { expect answer(other, faults) == :worked }
    learner.report(step, answer(step, faults), start)
    if answer(step, faults) is :failed { has_failed_again = true }
  }
}

shared port Learner = Fallback { propose, report, blames }

test "tasks that share a Fallback find the fault together" with Learner = Fallback(web_features()) {
  faults = [names(["gzip", "ranges"])]
  simulate(() => {
    _ = tasks.map_index(
      8,
      task => for _ in 0..40 {
        attempt = Learner.propose(peer, Clock.monotonic())
        _ = tasks.sleep(10ms * (task + 1))
        Learner.report(attempt, answer(attempt, faults), Clock.monotonic())
      },
    )
  })

  expect Learner.blames(peer).map(blame => blame.features) == faults
}
