// Terms for the claims about a whole learner. The other files here are about one peer.

part of fallback

// What's known about a peer, even a healthy one.
internal spec fn Fallback.known(self, peer: Str) -> Peer { @troubled.get(peer) else Peer(@catalog) }

spec fn Fallback.differs_only_for(self, peer: Str, before: Fallback) -> Bool {
  every other: Text {
    other == peer or identical(@troubled.get(other), before.troubled.get(other))
  }
}

internal spec fn Fallback.has_proposed(self, attempt: Attempt) -> Bool {
  not peers.is_foreign(attempt, @earlier_count, @attempt_count)
}

// Whether an attempt is foreign, however many more are made.
internal spec fn Fallback.has_lost(self, attempt: Attempt) -> Bool {
  peers.is_foreign(attempt, @earlier_count, Int.max_value())
}

internal spec fn Fallback.is_out_of_date(self, attempt: Attempt) -> Bool {
  @has_proposed(attempt) and @known(attempt.peer).has_moved_past(attempt)
}

spec fn Fallback.is_saved_as(self, saved: Snapshot, now: MonotonicTime, calendar: Moment) -> Bool {
  saved.saved_at == calendar
    and saved.attempt_count == @attempt_count
    and every peer: Text { @known(peer).has_saved_blames(saved.blames(peer), now) }
}

spec fn Fallback.resumes(self, saved: Snapshot, now: MonotonicTime, calendar: Moment) -> Bool {
  downtime = max(calendar - saved.saved_at, 0s)
  @earlier_count == saved.attempt_count and every peer: Text {
    peers.are_resumed(@known(peer).blames, saved.blames(peer), @options, now, downtime)
  }
}
