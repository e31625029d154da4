// Learns which optional features break with each peer, keeps the most valuable set that works, and
// tries the dropped features again later.
//
// Call `propose` before each attempt, and `report` after it. Both take the time, as from
// `Clock.monotonic()`, since the package itself uses no clock and no network. To keep what's
// learned for a later run, store the text that `save` returns, and give it to `Fallback.restore`.

pub module

// The terms that the claims below use are in core/rules/, and the lemmas are in core/proofs/.
part core/proofs/restoring, core/rules/learner

import json
import ./core/catalog { Catalog, is_allowed, worth }
import ./core/peer as peers { Blaming, Peer, Proposal, Report, Request, Restart }
import ./core/search
import ./core/snapshot { SavedPeer, Snapshot, current_format }

pub type Feature = catalog.Feature
pub type InvalidFeatures = catalog.InvalidFeatures
pub type InvalidSave = snapshot.InvalidSave
pub type Options = peers.Options
pub type Wait = peers.Wait
pub type Confirmations = search.Confirmations
pub type Attempt = peers.Attempt
pub type Purpose = peers.Purpose
pub type Outcome = peers.Outcome
pub type Blame = peers.Blame

pub type InvalidBlame =
  | unknown_feature(Text)
  | in_bare_minimum(Text)  // It's required, or a required feature needs it, so it can't be dropped.

pub InvalidBlame is Shown {
  fn text(self) -> Text {
    match self {
      :unknown_feature(name) => "can't blame {name}, which isn't listed"
      :in_bare_minimum(name) => "can't blame {name}, which is part of the bare minimum"
    }
  }
}

pub type Fallback {
  internal readonly catalog: Catalog,
  internal readonly options: Options,
  internal readonly attempt_count: Int = 0,

  // How many of those came before the save that this was restored from. Their reports are ignored.
  earlier_count: Int = 0,

  // A healthy peer has no entry, so it takes no memory.
  troubled: Map<Text, Peer> = Map(),
}
  claim every _, known in @troubled { known.is_valid(@catalog) and not known.is_healthy() }
  claim every _, known in @troubled { known.is_within(@options, @attempt_count) }
  claim @earlier_count <= @attempt_count
  claim every pub method {
    identical(@catalog, old @catalog)
      and @options == old @options
      and @earlier_count == old @earlier_count
  }

pub fn Fallback.new(features: [Feature], options: Options = Options {}) -> Fallback
    fails InvalidFeatures {
  claim if succeeds { is_permutation(result.catalog.features, features) }
  claim if succeeds { result.options == options and result.troubled.is_empty() }

  Fallback { catalog: Catalog(features), options }
}

// Returns the features to try next with a peer.
pub fn Fallback.propose(edit self, peer: Str, now: MonotonicTime) -> Attempt {
  claim result.peer == peer and is_allowed(@catalog.features, result.features)
  claim result.respects((old self).blames(peer), now)
  claim @blames(peer).size == (old self).blames(peer).size
  claim every i, blame in (old self).blames(peer) { @blames(peer)[i].continues(blame) }
  claim @attempt_count == old @attempt_count + 1
  claim if result.purpose is :baseline { result.features == @catalog.minimum }
  claim if result.purpose is :best { peers.is_unbeaten(@catalog, result.features, @blames(peer)) }
  claim if result.purpose is :stopgap {
    steps = @known(peer).working_steps()
    steps.has(result.features) and every step in steps {
      worth(@catalog.features, step) <= worth(@catalog.features, result.features)
    }
  }

  claim if (old self).blames(peer).is_empty() and not (old self).known(peer).is_searching() {
    result.features == @catalog.everything
  }

  claim @differs_only_for(peer, old self)

  spec proposal = Proposal {
    before: (old self).known(peer),
    options: old @options,
    number: old @attempt_count + 1,
    now,
  }

  claim proposal.keeps_rules(result, @known(peer), @catalog)

  @attempt_count += 1
  request = Request { number: @attempt_count, time: now }
  if edit @troubled.get(peer) is some(known) {
    return known.propose(@catalog, @options, peer, request)
  }

  var healthy = Peer(@catalog)
  healthy.propose(@catalog, @options, peer, request)
}

// Learns from how one of this Fallback's attempts went. Attempts may overlap, and a report may come
// late, twice or never.
pub fn Fallback.report(edit self, attempt: Attempt, outcome: Outcome, now: MonotonicTime) {
  spec before = (old self).blames(attempt.peer)
  claim peers.report_does_no_harm(before, @blames(attempt.peer), @catalog, attempt, outcome)
  claim @differs_only_for(attempt.peer, old self)

  spec report = Report {
    before: (old self).known(attempt.peer),
    options: old @options,
    attempt,
    outcome,
    attempt_count: old @attempt_count,
    now,
  }

  claim if peers.is_foreign(attempt, old @earlier_count, old @attempt_count) {
    identical(self, old self)
  } else {
    report.keeps_rules(@known(attempt.peer), @catalog)
  }

  if peers.is_foreign(attempt, @earlier_count, @attempt_count) { return }

  var known = @troubled.swap_remove(attempt.peer) else Peer(@catalog)
  known.report(@catalog, @options, attempt, outcome, @attempt_count, now)
  if not known.is_healthy() { @troubled[attempt.peer] = known }
}

// Blames a feature at once, as when the peer's error names it, and ends any open search. Nothing
// changes if the feature is already blamed by itself. If a retest has lifted the user's last blame
// of it, and no best set has worked since, the wait is twice that one's.
pub fn Fallback.blame(edit self, peer: Str, feature: Str, now: MonotonicTime) fails InvalidBlame {
  claim if not @catalog.features.any(listed => listed.name == feature) {
    fails InvalidBlame.unknown_feature(feature)
  } else if @catalog.minimum.has(feature) {
    fails InvalidBlame.in_bare_minimum(feature)
  } else {
    succeeds
  }

  spec blaming = Blaming {
    before: (old self).known(peer),
    options: old @options,
    name: feature,
    attempt_count: old @attempt_count,
    now,
  }

  claim if succeeds { blaming.keeps_rules(@known(peer), @catalog) }
  claim if fails or blaming.is_repeat() { identical(self, old self) }
  claim @differs_only_for(peer, old self) and @attempt_count == old @attempt_count

  if not @catalog.everything.has(feature) { fail :unknown_feature(feature) }
  if @catalog.minimum.has(feature) { fail :in_bare_minimum(feature) }

  edit known = @troubled.get_or_insert_by(peer, () => Peer(@catalog))
  known.blame(@catalog, @options, feature, @attempt_count, now)
}

// What's known to break with a peer. It's oldest first, except that a feature which the user blames
// goes before any blame on what it needs.
pub fn Fallback.blames(self, peer: Str) -> List<Blame> {
  claim every blame in result { blame.combination.has_all(blame.features) }
  claim every i, blame in result {
    every older in result[..i] { not blame.features.has_all(older.features) }
  }

  @troubled.get(peer)?.blames else []
}

// The peers that have some blame, or a failure that's still being looked into, or whose best set
// hasn't worked since a blame of the user's was lifted.
pub fn Fallback.troubled_peers(self) -> List<Text> { @troubled.keys() }

// Drops all that's known about a peer, as when it has been upgraded or has gone for good.
pub fn Fallback.forget(edit self, peer: Str) {
  claim not @troubled.has(peer) and @differs_only_for(peer, old self)

  _ = @troubled.swap_remove(peer)
}

// Returns all that's known about the troubled peers, as text. `calendar` is the same instant as
// `now`, as from `Clock.now()`.
pub fn Fallback.save(self, now: MonotonicTime, calendar: Moment) -> Text {
  claim any saved: Snapshot {
    json.spells(result, saved) and @is_saved_as(saved, now, calendar)
  }

  var saved_peers = Map<Text, SavedPeer>()
  for name, known in @troubled { saved_peers[name] = known.save(now) }
  whole = Snapshot {
    fallback_format: current_format,
    saved_at: calendar,
    attempt_count: @attempt_count,
    features: @catalog.features,
    options: @options,
    peers: saved_peers,
  }

  prove @is_saved_as(whole, now, calendar)
  json.encode(whole)
}

// Makes a learner from a saved text, keeping what's still true with these features and options.
// `calendar` is the same instant as `now`, as for `save`.
pub fn Fallback.restore(
  text: [u8],
  features: [Feature],
  now: MonotonicTime,
  calendar: Moment,
  options: Options = Options {},
) -> Fallback fails InvalidFeatures | InvalidSave {
  claim if succeeds { is_permutation(result.catalog.features, features) }
  claim if succeeds { result.options == options }
  claim if succeeds {
    every written: Snapshot {
      if json.spells(text, written) { result.resumes(written, now, calendar) }
    }
  }

  today = Catalog(features)
  saved = Snapshot.read(text)
  restart = Restart(saved, today, options, now, calendar)
  var troubled = Map<Text, Peer>()
  for name, saved_peer in saved.peers {
    invariant every peer, known in troubled {
      peers.are_resumed(known.blames, saved.blames(peer), options, now, restart.downtime)
    }

    known = Peer.restore(saved_peer, today, options, restart)
      else fail InvalidSave.damaged("what's known about {name} is impossible")
    if not known.is_healthy() { troubled[name] = known }
  }

  attempt_count = saved.attempt_count
  restored = Fallback {
    catalog: today,
    options,
    attempt_count,
    earlier_count: attempt_count,
    troubled,
  }

  proof restored.resumes_all_alike(saved, now, calendar)
  restored
}
