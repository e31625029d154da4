// A client works in bursts, and the first attempt after each pause fails on a stale connection.

import fallback { Fallback, Feature, Purpose }
import random
import /core/catalog { Names }
import /core/samples { Letter, Sample, optional_names, standard_features }
import ./helpers/client { blamed, peer, settle, start, taught, try_once }
import ./helpers/features { gzip, outage }
import ./helpers/texts { today }

const week = 24h * 7

type Client {
  features: List<Feature> = standard_features,
  learner: Fallback,
  rng: random.Rng,
  burst_size: Int = 20,
  restarts: Bool = false,  // If so, it's saved and restored in every pause.
  time: Duration = 0s,
  proposals: List<(Purpose, Names)> = [],
}

// Makes bursts, 30 to 90 minutes apart, until no blame is left or the time is up.
fn Client.run(edit self, faults: [Names], until: Duration) {
  while not blamed(@learner).is_empty() {
    pause = 30m + 1s * @rng.below(3601)
    if @time + pause + 100ms * @burst_size > until { return }
    if @restarts {
      text = @learner.save(start + @time, today)
      @learner = Fallback.restore(text, @features, start + @time + pause, today + pause)
    }

    @time += pause
    for i in 0..@burst_size {
      attempt = try_once(edit @learner, if i == 0 { [outage] } else { faults }, @time)
      @proposals.push((attempt.purpose, attempt.features))
      @time += 100ms
    }
  }
}

test "a repaired peer gets gzip back within a week" {
  var client = Client { learner: taught(standard_features, [gzip]), rng: random.new(each(0..20)) }
  client.run([], week)
  expect blamed(client.learner).is_empty()
}

test "so does one that's repaired after a week, and restarts change no proposal" {
  var lasting = Client { learner: taught(standard_features, [gzip]), rng: random.new(each(0..20)) }
  var restarting = Client { ..lasting, restarts: true }
  lasting.run([gzip], week)
  restarting.run([gzip], week)
  expect blamed(lasting.learner) == [gzip]

  lasting.run([], week * 2)
  restarting.run([], week * 2)
  expect blamed(lasting.learner).is_empty()
  expect restarting.proposals == lasting.proposals
}

test "a repaired peer gets every feature back, whatever was blamed, and by whom" (
  sample: Sample,
  pairs: List<(Letter, Letter)>,
  seed: u16,
) {
  var rng = random.new(seed), learner = Fallback(sample.features())
  faults = sample.faults(pairs)
  _ = settle(edit learner, faults)
  if rng.below(2) == 0 and rng.choice(optional_names(sample.features())) is some(name) {
    learner.blame(peer, name, start)
  }

  // A burst has room for the stale attempt, the two steps of its search, and a retest.
  burst_size = 4 + rng.below(17)
  restarts = rng.below(2) == 0
  repaired_at = 1h * rng.below(72)
  var client = Client { features: sample.features(), learner, rng, burst_size, restarts }
  client.run(faults, repaired_at)
  client.run([], repaired_at + week)
  expect blamed(client.learner).is_empty()
}
