// Terms that the rules of several calls use.

part of peer

pub spec fn Attempt.is_step(self) -> Bool { @purpose is :baseline | :probe }

// How long ago a blame's wait started, even if that was in an earlier run.
pub spec fn Blame.age(self, now: MonotonicTime) -> Duration { now - @waiting_since + @head_start }

spec fn RetestHistory.is_blank(self) -> Bool { @failure_count == 0 and @doubling is :idle }

pub spec fn Peer.is_searching(self) -> Bool { @search is not none }

pub spec fn Peer.working_steps(self) -> [Names] { @search?.working else [] }

spec fn Peer.has_other_lifts_of(self, before: Peer, name: Text) -> Bool {
  every other: Text {
    other == name or @lifts.get(other) == before.lifts.get(other)
  }
}
