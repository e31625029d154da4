// Saved texts, and learners that are restored from them.

import fallback { Fallback, Feature, Options }
import /core/samples { names, standard_features }
import ./client { peer, settle, start, taught }

// The calendar at a save, and the clock of a later run, which has room for earlier times.
pub const today = Moment.from_seconds(1_800_000_000)
pub const boot = start + 10_000h

// Saved by the first version. It has to stay readable, so never edit it.
pub const format_1: [u8] = embed "format-1.json"

// A learner that blames gzip with pipelining, and then early-hints.
pub fn two_blames() -> Text {
  pair = names(["gzip", "pipelining"])
  var learner = taught(standard_features, [pair])
  _ = settle(edit learner, [pair, names(["early-hints"])])
  expect learner.blames(peer).map(blame => blame.combination)
    == [names(["tls", "gzip", "keep-alive", "pipelining"]), names(["tls", "h2", "early-hints"])]

  learner.save(start, today)
}

pub fn restored(
  text: [u8],
  features: [Feature] = standard_features,
  options: Options = Options {},
) -> Fallback {
  Fallback.restore(text, features, boot, today, options)
}

// Saves a learner and restores it. The two times are by each run's own clock.
pub fn restarted(
  learner: Fallback,
  features: [Feature],
  saved_at: MonotonicTime,
  restored_at: MonotonicTime,
  options: Options = Options {},
  downtime: Duration = 0s,
) -> Fallback {
  Fallback.restore(learner.save(saved_at, today), features, restored_at, today + downtime, options)
}
