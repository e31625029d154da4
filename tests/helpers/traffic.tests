// A busy client for the tests. Attempts start at even intervals, and each is reported when it ends.

import fallback { Attempt, Fallback, Outcome }
import /core/samples { score, standard_features }
import ./client { peer, start }

pub data Traffic { interval: Duration, batch_size: Int = 1, until: Duration }

pub data Tally {
  proposals: Int = 0,
  bare_minimums: Int = 0,
  total_value: Int = 0,
  failures: Int = 0,

  // When the best set was first proposed without gzip, and with it.
  gzip_dropped_at: Duration? = none,
  gzip_offered_at: Duration? = none,
}

data Flight { attempt: Attempt, outcome: Outcome, ends_at: Duration, number: Int }

fn ends_first(a: Flight, b: Flight) -> Bool { (a.ends_at, a.number) < (b.ends_at, b.number) }

// The learner has `standard_features`. The peer says how each attempt ends, and how long that
// takes.
pub fn Traffic.run(
  self,
  edit learner: Fallback,
  reply: fn(Attempt) -> (Outcome, Duration),
) -> Tally {
  var tally = Tally {}, flights = Heap<Flight>(), time = 0s
  while time < @until {
    for _ in 0..@batch_size {
      attempt = learner.propose(peer, start + time)
      (outcome, duration) = reply(attempt)
      tally.add(attempt, outcome, time)
      flight = Flight { attempt, outcome, ends_at: time + duration, number: tally.proposals }
      flights.push(flight, ends_first)
    }

    time += @interval
    while flights.peek() is some(flight) and flight.ends_at <= time {
      learner.report(flight.attempt, flight.outcome, start + flight.ends_at)
      flights.pop(ends_first)
    }
  }

  tally
}

fn Tally.add(edit self, attempt: Attempt, outcome: Outcome, time: Duration) {
  @proposals += 1
  @total_value += score(standard_features, attempt.features).0
  if attempt.features.size == 1 { @bare_minimums += 1 }
  if outcome is :failed { @failures += 1 }
  if attempt.purpose is :best {
    edit first = if attempt.features.has("gzip") { @gzip_offered_at } else { @gzip_dropped_at }
    if first is none { first = time }
  }
}
