// Whether a failed retest doubles its blame's wait. It doesn't if the peer may have been down.

part of peer

// A peer is down from when the bare minimum fails, until a later attempt works. The number is that
// of the attempt which showed it.
pub type Status = up_since(Int) | down_at(Int)

fn Status.after(self, catalog: Catalog, attempt: Attempt, outcome: Outcome) -> Status {
  match (self, outcome) {
    (:up_since(number) | :down_at(number), _) if attempt.number <= number => self
    (:down_at(_), :worked) => :up_since(attempt.number)
    (_, :failed) if attempt.features == catalog.minimum => :down_at(attempt.number)
    else => self
  }
}

// An attempt at the best set decides for each blame whose retest failed before it.
fn Peer.decide_doublings(
  edit self,
  options: Options,
  attempt: Attempt,
  outcome: Outcome,
  attempt_count: Int,
) {
  for edit blame in @blames {
    // An attempt from before the retest can't tell whether the peer was down for it.
    if not blame.has_failed_retest or attempt.number < blame.last_attempt { continue }
    blame.has_failed_retest = false
    if outcome is :worked and @status is :up_since(number) and number < blame.last_attempt {
      blame.wait = options.doubled(blame.wait)
      blame.doubled_at = attempt_count
    }
  }
}
