// A learner as it's saved, in JSON. Later versions have to read this, so saved/ records these
// types, and a check refuses a change that would lose an old text.

import json { Json }
import time { Seconds }
import ./catalog { Feature, Names }
import ./peer { Options, Status, Wait }
import ./search { Stage }

pub const current_format = 1

pub data Snapshot {
  fallback_format: Int,
  saved_at: Moment,
  attempt_count: Int,
  features: List<Feature>,
  options: Options,
  peers: Map<Text, SavedPeer>,
}

pub Snapshot is Json { is_saved = true }

pub data SavedPeer {
  blames: List<SavedBlame>,
  search: SavedSearch?,
  status: Status,
  handout: SavedHandout?,
  was_just_retested: Bool,
}

// A reading of the monotonic clock means nothing in another run. So `waited`, here and below, is
// how much of the wait had passed at the save.
pub data SavedBlame {
  features: Names,
  combination: Names,
  wait: Wait,
  waited: Seconds,
  has_failed_retest: Bool,
  last_attempt: Int,
}

pub data SavedHandout { first_number: Int, waited: Seconds }

// The probe and the stopgap follow from these.
pub data SavedSearch {
  stage: Stage,
  confirmations_left: Int,
  first_suspects: Names,
  failing: Names,
  working: List<Names>,
  has_stopgap: Bool,
}
