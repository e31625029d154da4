// A client works in bursts, and the first attempt after each pause fails on a stale connection.

import fallback { Fallback, Purpose }
import random
import /core/catalog { Names }
import /core/samples { names }
import ./client { blamed, boot, peer, settle, start, today, try_once }
import ./traffic { busy_features }

const gzip = names(["gzip"])
const outage = names([])
const week = 24h * 7

type Client {
  learner: Fallback,
  rng: random.Rng,
  burst_size: Int = 20,
  restarts: Bool = false,  // If so, it's saved and restored in every pause.
  time: Duration = 0s,
  proposals: List<(Purpose, Names)> = [],
}

fn blaming_gzip(seed: Int) -> Client {
  var learner = Fallback(busy_features)
  _ = settle(edit learner, [gzip])
  Client { learner, rng: random.new(seed) }
}

// Makes bursts, 30 to 90 minutes apart, until no blame is left or the time is up.
fn Client.run(edit self, faults: [Names], until: Duration) {
  while not blamed(@learner).is_empty() {
    pause = 30m + 1s * @rng.below(3601)
    if @time + pause + 100ms * @burst_size > until { return }
    if @restarts {
      text = @learner.save(start + @time, today)
      @learner = Fallback.restore(text, busy_features, start + @time + pause, today + pause)
    }

    @time += pause
    for i in 0..@burst_size {
      attempt = try_once(edit @learner, if i == 0 { [outage] } else { faults }, @time)
      @proposals.push((attempt.purpose, attempt.features))
      @time += 100ms
    }
  }
}

test "a repaired peer gets gzip back within a week" {
  var client = blaming_gzip(each(0..20))
  client.run([], week)
  expect blamed(client.learner).is_empty()
}

test "so does one that's repaired after a week, and restarts change no proposal" {
  var lasting = blaming_gzip(each(0..20))
  var restarting = Client { ..lasting, restarts: true }
  lasting.run([gzip], week)
  restarting.run([gzip], week)
  expect blamed(lasting.learner) == [gzip]

  lasting.run([], week * 2)
  restarting.run([], week * 2)
  expect blamed(lasting.learner).is_empty()
  expect restarting.proposals == lasting.proposals
}
