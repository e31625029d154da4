// What saving and restoring do to a peer's blames.

part of peer

pub spec fn Peer.has_saved_blames(self, saved: [SavedBlame], now: MonotonicTime) -> Bool {
  saved.size == @blames.size and every i, blame in @blames {
    saved[i].features == blame.features
      and saved[i].combination == blame.combination
      and saved[i].wait == blame.wait
      and saved[i].waited == blame.age(now)
  }
}

// Whether each blame is a saved one, with a wait that the options allow, and that has gone on.
pub spec fn are_resumed(
  blames: [Blame],
  saved: [SavedBlame],
  options: Options,
  now: MonotonicTime,
  downtime: Duration,
) -> Bool {
  every blame in blames {
    any earlier in saved { resumes(blame, earlier, options, now, downtime) }
  }
}

spec fn resumes(
  blame: Blame,
  saved: SavedBlame,
  options: Options,
  now: MonotonicTime,
  downtime: Duration,
) -> Bool {
  blame.features == saved.features
    and blame.combination == saved.combination
    and blame.wait == options.nearest_wait(saved.wait)
    and blame.has_age(now, saved.waited + downtime)
}

pub spec fn Options.nearest_wait(self, wait: Duration) -> Duration {
  longest = max(@first_wait, @longest_wait)
  if wait < @first_wait { @first_wait } else if wait > longest { longest } else { wait }
}

// A wait whose start is still to come can't start after the distant future.
pub spec fn Blame.has_age(self, now: MonotonicTime, age: Duration) -> Bool {
  @age(now) == max(age, now - MonotonicTime.distant_future())
}

// Whether a set of unchanged features that had its prerequisites still has them.
spec fn Restart.leads_to(self, catalog: Catalog) -> Bool {
  every names: Names {
    if @unchanged.has_all(names) and stands_alone(@before.features, names) {
      stands_alone(catalog.features, names)
    }
  }
}
