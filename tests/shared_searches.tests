// Callers share a search: one has its step, and the others get the best set or a stopgap.

import fallback { Fallback, Options }
import tasks
import /core/samples { Letter, Sample, names, standard_features, web_features }
import ./helpers/baselines { next_baseline, pass_baselines }
import ./helpers/client { answer, blamed, peer, start, try_once }
import ./helpers/features { gzip }

test "a step goes to one caller in each report_timeout, and the first of them to report decides" {
  var learner = Fallback(standard_features)
  failed_set = try_once(edit learner, [gzip]).features
  a = learner.propose(peer, start)
  b = learner.propose(peer, start)
  c = learner.propose(peer, start + 9999ms)
  now = start + 10s
  d = learner.propose(peer, now)
  e = learner.propose(peer, now)
  expect a.purpose == :baseline and d.purpose == :baseline
  expect [b, c, e].all(other => other.purpose == :best and other.features == failed_set)

  learner.report(b, :worked, now)
  learner.report(c, :failed, now)
  expect learner.propose(peer, now).purpose == :best and learner.troubled_peers() == [peer]

  learner.report(d, :worked, now)
  learner.report(a, :failed, now)
  f = learner.propose(peer, now)
  expect f.purpose == :probe and f.features == failed_set

  learner.report(f, :failed, now)
  g = learner.propose(peer, now)
  h = learner.propose(peer, now)
  expect g.purpose == :probe and g.features != failed_set
  expect h.purpose == :stopgap and h.features == names(["tls"])
}

test "another caller's failure opens no search, even once its own search has ended" {
  var learner = Fallback(web_features())
  baseline = next_baseline(edit learner)
  other = learner.propose(peer, start)
  learner.report(baseline, :failed, start)
  learner.report(other, :failed, start + each(0s, 1h))
  expect learner.troubled_peers().is_empty()
}

test "a stray failure in a crowd doesn't end the search" {
  var learner = Fallback(web_features())
  _ = try_once(edit learner, [gzip])
  crowd = List.filled_by(3, _ => learner.propose(peer, start))
  learner.report(crowd[2], :failed, start + each(0s, 10s))
  expect learner.propose(peer, start + 10s).purpose == :baseline
  learner.report(crowd[0], :worked, start + 10s)
  expect learner.propose(peer, start + 10s).purpose == :probe
}

test "the first caller's failure of any baseline ends the search, with nothing blamed" {
  var learner = Fallback(web_features())
  _ = pass_baselines(edit learner, each(0..4))
  first = next_baseline(edit learner)
  now = start + each(0s, 10s)
  second = learner.propose(peer, now)
  learner.report(first, :failed, now)
  learner.report(second, :worked, now)
  expect learner.troubled_peers().is_empty()
}

test "a second caller's failures don't outweigh baselines that work" {
  var learner = Fallback(web_features())
  for _ in 0..4 {
    first = next_baseline(edit learner)
    learner.report(learner.propose(peer, start), :failed, start)
    learner.report(first, :worked, start)
  }

  expect blamed(learner) == [gzip]
}

test "a second caller's failure counts if it asked once the first's report was overdue" {
  report_timeout = each(1s, 10s, 5m)
  var learner = Fallback(web_features(), Options { report_timeout })
  _ = pass_baselines(edit learner, each(0..4))
  _ = next_baseline(edit learner)
  now = start + report_timeout
  learner.report(learner.propose(peer, now - 1us), :failed, now)
  expect learner.troubled_peers() == [peer]
  learner.report(learner.propose(peer, now), :failed, now)
  expect learner.troubled_peers().is_empty()
}

test "once a failure has been repeated, only the callers with a step meet the fault" (
  sample: Sample,
  pairs: List<(Letter, Letter)>,
) {
  faults = sample.faults(pairs)
  var learner = Fallback(sample.features()), has_failed_again = false
  _ = try_once(edit learner, faults)
  while not faults.is_empty() and blamed(learner).is_empty() {
    step = learner.propose(peer, start)
    other = learner.propose(peer, start)
    if has_failed_again { expect answer(other, faults) == :worked }
    learner.report(step, answer(step, faults), start)
    if answer(step, faults) is :failed { has_failed_again = true }
  }
}

shared port Learner = Fallback { propose, report, blames }

test "tasks that share a Fallback find the fault together" with Learner = Fallback(web_features()) {
  faults = [names(["gzip", "ranges"])]
  simulate(() => {
    _ = tasks.map_index(
      8,
      task => for _ in 0..40 {
        attempt = Learner.propose(peer, Clock.monotonic())
        _ = tasks.sleep(10ms * (task + 1))
        Learner.report(attempt, answer(attempt, faults), Clock.monotonic())
      },
    )
  })

  expect Learner.blames(peer).map(blame => blame.features) == faults
}
