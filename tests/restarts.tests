// A client is saved and restored, with the same features and options.

import fallback { Attempt, Fallback, Options, Outcome }
import random
import tasks
import /core/samples { Letter, Sample, names, optional_names, standard_features }
import ./helpers/client { answer, blamed, peer, settle, start, taught, try_once }
import ./helpers/features { draw_fault, everything, gzip }
import ./helpers/texts { boot, restarted, today }

const all_but_gzip = everything(standard_features).difference(gzip)

test "the time between runs counts towards a wait, unless the calendar has gone back" {
  (downtime, left) = each((5m, 60s), (-24h * 365, 6m))
  earlier = taught(standard_features, [gzip])
  var learner = restarted(earlier, standard_features, start + 4m, boot, downtime: downtime)
  early = learner.propose(peer, boot + left - each(1ms, 1us))
  expect early.purpose == :best and early.features == all_but_gzip

  retest = learner.propose(peer, boot + left)
  expect retest.purpose == :retest(gzip) and retest.features == names(["tls", "gzip"])
}

test "a wait that ended between runs makes the first proposal a retest" {
  earlier = taught(standard_features, [gzip])
  var learner = restarted(earlier, standard_features, start + 4m, boot, downtime: 24h)
  expect learner.propose(peer, boot).purpose == :retest(gzip)
}

test "waits carry over to a clock that has no earlier time" {
  text = taught(standard_features, [gzip]).save(start + 4m, today)
  var learner = Fallback.restore(text, standard_features, start, today + 5m)
  expect learner.propose(peer, start + 60s - 1us).purpose == :best
  expect learner.propose(peer, start + 60s).purpose == :retest(gzip)

  // That has restarted the whole wait.
  for _ in 0..2 {
    expect learner.propose(peer, start + 11m - 1us).purpose == :best
  }

  expect learner.propose(peer, start + 11m).purpose == :retest(gzip)
}

test "a retest from before the save is ignored, and is repeated after its wait" {
  var earlier = taught(standard_features, [gzip])
  lost = earlier.propose(peer, start + 10m)
  var learner = restarted(earlier, standard_features, start + 10m, boot)
  expect learner.propose(peer, boot).purpose == :best
  learner.report(lost, each(:worked, :failed), boot + 1m)
  expect blamed(learner) == [gzip]

  learner.report(learner.propose(peer, boot + 10m), :worked, boot + 10m)
  expect learner.troubled_peers().is_empty()
}

test "a healthy peer's failure from before the save opens no search, even two runs later" {
  var learner = Fallback(standard_features)
  lost = learner.propose(peer, start)
  for _ in 0..each(1, 2) {
    learner = restarted(learner, standard_features, start, boot)
    _ = learner.propose(peer, boot)
  }

  learner.report(lost, :failed, boot)
  expect learner.troubled_peers().is_empty()
}

test "a client that makes one attempt in each run learns as one that lasts does" {
  var text = Fallback(standard_features).save(boot, today), failures = 0, retests = List<Int>()
  for run in 1..=100 {
    calendar = today + 1m * run
    var learner = Fallback.restore(text, standard_features, boot, calendar)
    attempt = learner.propose(peer, boot)
    learner.report(attempt, answer(attempt, [gzip]), boot)
    text = learner.save(boot, calendar)

    if attempt.features.has("gzip") { failures += 1 }
    if attempt.purpose is :retest(_) { retests.push(run) }
    expect blamed(learner) == if run < 12 { [] } else { [gzip] }
    if run == 100 { expect learner.blames(peer)[0].wait == 80m }
  }

  expect failures == 10 and retests == [22, 43, 84]
}

test "a step in flight is lost, and is given out again after report_timeout" {
  var earlier = Fallback(standard_features)
  failed_set = try_once(edit earlier, [gzip]).features
  a = earlier.propose(peer, start)
  expect a.purpose == :baseline

  var learner = restarted(earlier, standard_features, start + 2s, boot, downtime: 3s)
  learner.report(a, :failed, boot)
  expect learner.troubled_peers() == [peer]
  b = learner.propose(peer, boot + 4999ms)
  expect b.purpose == :best and b.features == failed_set
  expect learner.propose(peer, boot + 5s).purpose == :baseline
}

// What a caller can see of each blame, with its start as a time before now. A start that's earlier
// than either clock can show is cut to `horizon`.
fn seen(learner: Fallback, name: Str, now: MonotonicTime, horizon: Duration) -> List<Text> {
  learner.blames(name).map(blame => {
    waited = min(now - blame.waiting_since, horizon)
    "{blame.features} {blame.combination} {blame.wait} {waited} {blame.is_due(now)}"
  })
}

test "restarts change nothing, beside a learner that never stops" (
  sample: Sample,
  pairs: List<(Letter, Letter)>,
  seed: u16,
) {
  var rng = random.new(seed), faults = sample.faults(pairs)
  features = sample.features()
  is_user_blaming = each(false, true)
  optional = optional_names(features)
  options = Options { first_wait: 1m, longest_wait: 5m, confirmations: 1 + rng.below(2) }
  var lasting = Fallback(features, options), learner = Fallback(features, options)

  // Each attempt is kept as both learners proposed it.
  var attempts = List<(Attempt, Attempt)>(), lost_count = 0, time = 0s, now = boot
  for _ in 0..400 {
    if rng.below(50) == 0 {
      faults.retain(_ => rng.below(2) == 0)
      faults.push(draw_fault(features, edit rng))
    }

    if rng.below(6) == 0 {
      text = learner.save(now, today + time)
      time += 1s * rng.below(15)
      now = [start, boot][rng.below(2)] + 1s * rng.below(100)
      learner = Fallback.restore(text, features, now, today + time, options)
      lost_count = attempts.size
    }

    pause = 1s * rng.below(8)
    time += pause
    now += pause
    name = if rng.below(5) == 0 { "other" } else { peer }
    if is_user_blaming and rng.below(20) == 0 and rng.choice(optional) is some(feature) {
      lasting.blame(name, feature, start + time)
      learner.blame(name, feature, now)
    }

    expected = lasting.propose(name, start + time)
    attempt = learner.propose(name, now)
    expect (attempt.purpose, attempt.features) == (expected.purpose, expected.features)
    attempts.push((expected, attempt))

    // Most reports are of the last attempt. Some are late or repeated, and some never come.
    while rng.below(4) > 0 {
      index =
        attempts.size - 1 - rng.below(min(attempts.size, if rng.below(4) == 0 { 9 } else { 1 }))
      (heard, reported) = attempts[index]
      outcome = if rng.below(20) == 0 { Outcome.failed } else { answer(reported, faults) }
      learner.report(reported, outcome, now)
      if index >= lost_count { lasting.report(heard, outcome, start + time) }
    }

    expect seen(learner, name, now, now - start) == seen(lasting, name, start + time, now - start)
    expect learner.troubled_peers() == lasting.troubled_peers()
  }
}

shared port Learner = Fallback { propose, report, save }

test "a save amid other tasks' attempts goes on to find the fault"
    with Learner = Fallback(standard_features) {
  simulate(() => {
    texts = tasks.map_index(4, task => List.filled_by(10, _ => {
      attempt = Learner.propose(peer, Clock.monotonic())
      text = Learner.save(Clock.monotonic(), today)
      _ = tasks.sleep(10ms * (task + 1))
      Learner.report(attempt, answer(attempt, [gzip]), Clock.monotonic())
      text
    }))

    for text in texts.flat_map(saves => saves) {
      var learner = Fallback.restore(text, standard_features, start, today + 10s)
      expect settle(edit learner, [gzip]) == all_but_gzip
    }
  })
}
