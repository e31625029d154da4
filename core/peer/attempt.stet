// An attempt, as it's proposed to a caller and reported back.

part of peer

// A set of features to try with a peer.
pub type Attempt {
  pub readonly peer: Text,
  pub readonly features: Names,
  pub readonly purpose: Purpose,
  number: Int,
  time: MonotonicTime,
  is_during_search: Bool,
}

pub type Purpose =
  | best           // The most valuable set that isn't known to be bad.
  | baseline       // The bare minimum, to see whether the peer is up.
  | probe          // A step in finding what broke.
  | stopgap        // The most valuable step that has worked, while another caller has the next.
  | retest(Names)  // These features are known to be bad, but may have been repaired.

pub type Outcome = worked | failed

// Whether an attempt is from before this Fallback was restored, or can only have come from another.
// If a higher number were remembered, this one's retests would look out of date, and blame would
// outlast a repair.
pub fn is_foreign(attempt: Attempt, earlier_count: Int, attempt_count: Int) -> Bool {
  not (earlier_count < attempt.number <= attempt_count)
}
