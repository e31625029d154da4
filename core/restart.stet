// Carries what's known about a peer over to a later run.

part of peer

pub fn Peer.save(self, now: MonotonicTime) -> SavedPeer {
  SavedPeer {
    blames: @blames.map(blame => blame.save(now)),
    search: @search.map(search => search.save()),
    status: @status,
    handout: @handout.map(handout => handout.save(now)),
    was_just_retested: @was_just_retested,
  }
}

fn Blame.save(self, now: MonotonicTime) -> SavedBlame {
  SavedBlame {
    features: @features,
    combination: @combination,
    wait: @wait,
    waited: now - @waiting_since,
    has_failed_retest: @has_failed_retest,
    last_attempt: @last_attempt,
  }
}

fn Handout.save(self, now: MonotonicTime) -> SavedHandout {
  SavedHandout { first_number: @first_number, waited: now - @last_time }
}
