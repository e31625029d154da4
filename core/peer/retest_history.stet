// What a blame has learned from its retests, and when that doubles its wait.

part of peer

type RetestHistory {
  // A retest whose number is no higher than this is ignored. It's the number of the last retest
  // that failed, or until one has, of the last attempt that counted before the blame was placed.
  stale_up_to: Int,
  failure_count: Int = 0,
  doubling: Doubling = :idle,
}

// A failed retest doesn't double the wait by itself, since an outage may be why it failed.
type Doubling =
  | idle
  | pending       // A retest has failed, and the next attempt at the best set decides.
  | done_at(Int)  // It doubled when this many attempts had been made. Those can't double it again.

fn RetestHistory.is_stale(self, retest: Attempt) -> Bool { retest.number <= @stale_up_to }

fn RetestHistory.has_failure(self) -> Bool { @failure_count > 0 }

fn RetestHistory.add_failure(edit self, retest: Attempt) {
  @stale_up_to = retest.number
  @failure_count += 1
  has_doubled_since = @doubling is :done_at(count) and retest.number <= count
  if not has_doubled_since { @doubling = :pending }
}

// Takes the report of an attempt at the best set, and returns whether the wait should double.
fn RetestHistory.decide_doubling(
  edit self,
  best: Attempt,
  outcome: Outcome,
  status: Status,
  attempt_count: Int,
) -> Bool {
  // An attempt from before the retest can't tell whether the peer was down for it.
  if @doubling is not :pending or best.number < @stale_up_to { return false }

  doubles = outcome is :worked and status.has_been_up_since_before(@stale_up_to)
  @doubling = if doubles { :done_at(attempt_count) } else { :idle }
  doubles
}

fn RetestHistory.call_off_doubling(edit self) {
  if @doubling is :pending { @doubling = :idle }
}
