// What the laws in proved.stet need to know of a peer's private fields.

part of peer

pub spec fn Peer.has_same_search(self, other: Peer) -> Bool { identical(@search, other.search) }

// Whether an attempt is from before the search's current step, or no step has been given out.
pub spec fn Peer.has_moved_past(self, attempt: Attempt) -> Bool {
  if @handout is some(handout) { attempt.number < handout.first_number }
}

pub spec fn Peer.has_given_step_since(self, time: MonotonicTime) -> Bool {
  @handout is some(handout) and handout.last_time >= time and handout.head_start == 0s
}
