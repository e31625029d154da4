// A learner as it's saved, in JSON. Later versions have to read this, so saved/ records these
// types, and a check refuses a change that would lose an old text.

import json { Json }
import time { Seconds }
import ./catalog { Feature, Names }
import ./peer { Options, Status, Wait }
import ./search { Stage }

pub const current_format = 1

// No learner makes this many attempts, and it leaves room to go on counting.
const most_attempts = 1 << 62

pub type InvalidSave =
  | damaged(Text)        // It's empty, cut short or not a saved learner. The text says why.
  | unknown_format(Int)  // A later version of this package may have saved it.

pub InvalidSave is Shown {
  fn text(self) -> Text {
    match self {
      :damaged(reason) => "not a saved learner: {reason}"
      :unknown_format(format) => "saved in format {format}, which this version can't read"
    }
  }
}

// The part that every format has.
data Header is Json { fallback_format: Int }

pub data Snapshot {
  fallback_format: Int,
  saved_at: Moment,
  attempt_count: Int,
  features: List<Feature>,
  options: Options,
  peers: Map<Text, SavedPeer>,
}

pub Snapshot is Json { is_saved = true }

pub data SavedPeer {
  blames: List<SavedBlame>,
  search: SavedSearch?,
  status: Status,
  handout: SavedHandout?,
  was_just_retested: Bool,
  is_retest_next: Bool = false,
  lifted_waits: Map<Text, Wait> = Map(),
}

// Fields that have a default were added later. An earlier version refuses a text that has one, so
// they're only written when they're needed.
pub SavedPeer is Json { omits_defaults = true }
pub SavedBlame is Json { omits_defaults = true }

// A reading of the monotonic clock means nothing in another run. So `waited`, here and below, is
// how much of the wait had passed at the save.
pub data SavedBlame {
  features: Names,
  combination: Names,
  named: Text? = none,
  wait: Wait,
  waited: Seconds,
  has_failed_retest: Bool,    // Whether a doubling is pending.
  earlier_failures: Int = 0,  // Its failed retests, apart from one for `has_failed_retest`.
  last_attempt: Int,
}

pub data SavedHandout { first_number: Int, waited: Seconds }

// The probe and the stopgap follow from these.
pub data SavedSearch {
  stage: Stage,
  confirmations_left: Int,
  first_suspects: Names,
  failing: Names,
  working: List<Names>,
  has_stopgap: Bool,
}

pub fn Snapshot.read(text: [u8]) -> Snapshot fails InvalidSave {
  claim if succeeds {
    every written: Snapshot {
      if json.spells(text, written) { result.agrees_with(written) }
    }
  }

  header = json.decode<Header>(text) catch e { fail :damaged("{e}") }
  if header.fallback_format != current_format { fail :unknown_format(header.fallback_format) }

  snapshot = json.decode_saved<Snapshot>(text) catch e { fail :damaged("{e}") }
  if not (0 <= snapshot.attempt_count <= most_attempts) {
    fail :damaged("the count of attempts is impossible")
  }

  snapshot
}

pub spec fn Snapshot.blames(self, name: Str) -> [SavedBlame] { @peers.get(name)?.blames else [] }

pub spec fn Snapshot.agrees_with(self, other: Snapshot) -> Bool {
  @saved_at == other.saved_at
    and @attempt_count == other.attempt_count
    and every name: Text { @blames(name) == other.blames(name) }
}
