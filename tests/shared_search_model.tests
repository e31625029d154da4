// A plain model of how a crowd shares a search. The steps and the best set are those of a lone
// caller, who's told of just the reports that should count.

import fallback { Attempt, Fallback, Feature, Options, Outcome, Purpose }
import random
import /core/catalog { Names }
import /core/samples { Letter, Sample, optional_names, score }
import ./helpers/client { answer, blamed, peer, start }

type Model {
  features: List<Feature>,
  lone: Fallback,
  next: Attempt,  // The lone caller's attempt, which is waiting for its report.
  best: Names,
  report_timeout: Duration,

  // The callers that hold the current step, and when each was given it.
  holders: Map<Int, Duration> = Map(),

  // The callers that asked while no search was open.
  may_open_search: Set<Int> = Set(),

  // The steps of the open search that have been decided.
  steps: List<(Names, Outcome)> = [],
}

fn Model.new(take features: List<Feature>, options: Options) -> Model {
  var lone = Fallback(features, options)
  next = lone.propose(peer, start)
  Model { features, lone, best: next.features, next, report_timeout: options.report_timeout }
}

fn Model.propose(edit self, caller: Int, time: Duration) -> (Purpose, Names) {
  if @next.purpose is :best {
    @may_open_search.add(caller)
  } else if @holders.all((_, given_at) => time >= given_at + @report_timeout) {
    @holders[caller] = time
    return (@next.purpose, @next.features)
  }

  if @steps.all(step => step.1 is :worked) { return (:best, @best) }

  var stopgap = @steps[0].0
  for (set, outcome) in @steps {
    if outcome is :worked and score(@features, set) > score(@features, stopgap) { stopgap = set }
  }

  (:stopgap, stopgap)
}

fn Model.report(edit self, caller: Int, features: Names, outcome: Outcome) {
  counts = if @next.purpose is :best {
    @may_open_search.has(caller) and features == @best
  } else {
    @holders.has(caller)
  }

  if not counts { return }

  @holders.clear()
  if @next.purpose is not :best { @steps.push((@next.features, outcome)) }
  @lone.report(@next, outcome, start)
  @next = @lone.propose(peer, start)
  if @next.purpose is :best {
    @best = @next.features
    @steps.clear()
  }
}

// New blame ends the search, and with it the steps that callers hold.
fn Model.blame(edit self, name: Text) {
  if blamed(@lone).has(Set.of([name])) { return }

  @lone.blame(peer, name, start)
  @next = @lone.propose(peer, start)
  @best = @next.features
  @holders.clear()
  @steps.clear()
}

test "a crowd is given what the model says, in any order of calls" (
  sample: Sample,
  pairs: List<(Letter, Letter)>,
  seed: u16,
) {
  var rng = random.new(seed)
  faults = sample.faults(pairs)
  is_user_blaming = each(false, true)
  optional = optional_names(sample.features())
  options = Options { first_wait: 24h, report_timeout: 1s * (1 + rng.below(10)), confirmations: 1 }
  var learner = Fallback(sample.features(), options), model = Model(sample.features(), options)
  var attempts = List<Attempt>(), clock = 1s
  for caller in 0..400 {
    // A caller may have read the clock a little before its call.
    clock += 1s * rng.below(3)
    time = clock - 1s * rng.below(2)
    attempt = learner.propose(peer, start + time)
    expect (attempt.purpose, attempt.features) == model.propose(caller, time)
    attempts.push(attempt)
    if is_user_blaming and rng.below(30) == 0 and rng.choice(optional) is some(name) {
      learner.blame(peer, name, start + time)
      model.blame(name)
    }

    // Most reports are of a recent attempt. Some are repeated, and some never come.
    while rng.below(3) > 0 {
      reporter = caller - rng.below(min(attempts.size, if rng.below(8) == 0 { 400 } else { 6 }))
      reported = attempts[reporter]
      outcome = if rng.below(10) == 0 {
        Outcome.all[rng.below(2)]
      } else {
        answer(reported, faults)
      }

      learner.report(reported, outcome, start + clock)
      model.report(reporter, reported.features, outcome)
      expect blamed(learner) == blamed(model.lone)
      expect learner.troubled_peers() == model.lone.troubled_peers()
    }
  }
}
