// One thing that's known to break with a peer, and the clock of its wait.

part of peer

type HeadStart = Duration where it >= 0s

pub type Blame {
  // A feature that breaks, or a pair that breaks together. A pair may stand for a larger group,
  // which takes its place if the pair passes a retest alone.
  pub readonly features: Names,

  // The smallest whole set that was seen to fail, or that has the feature which the user blamed.
  // The bare minimum may have grown since.
  pub readonly combination: Names,

  // The feature that the user named, unless a search placed this.
  named: Text? = none,

  // The waiting period, which starts when the blame is placed, and again with each retest.
  pub readonly wait: Wait,
  pub readonly waiting_since: MonotonicTime,

  // A restored wait may have started before the earliest MonotonicTime. This is by how much.
  head_start: HeadStart = 0s,
  history: RetestHistory,
}

pub fn Blame.is_due(self, now: MonotonicTime) -> Bool { @waited(now) >= @wait }

fn Blame.waited(self, now: MonotonicTime) -> Duration { now - @waiting_since + @head_start }

fn Blame.set_waited(edit self, now: MonotonicTime, waited: Duration) {
  @waiting_since = now - waited
  @head_start = max(waited - (now - @waiting_since), 0s)
}
