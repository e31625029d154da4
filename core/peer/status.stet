// Whether a peer is up, as far as the reports show.

part of peer

// A peer is down from when the bare minimum fails, until a later attempt works. The number is that
// of the attempt which showed it.
pub type Status = up_since(Int) | down_at(Int)

fn Status.after(self, catalog: Catalog, attempt: Attempt, outcome: Outcome) -> Status {
  match (self, outcome) {
    (:up_since(number) | :down_at(number), _) if attempt.number <= number => self
    (:down_at(_), :worked) => :up_since(attempt.number)
    (_, :failed) if attempt.features == catalog.minimum => :down_at(attempt.number)
    else => self
  }
}

fn Status.has_been_up_since_before(self, number: Int) -> Bool {
  self is :up_since(first) and first < number
}
