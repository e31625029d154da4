// What's known about one peer, and what to attempt with it next.

import ./catalog { Catalog, Names }
import ./choice
import ./search { Search }

pub type Purpose =
  | best      // The most valuable set that isn't known to be bad.
  | baseline  // The bare minimum, to see whether the peer is up.
  | probe     // A step in finding what broke.

// A set of features to try with a peer.
pub type Attempt {
  pub readonly peer: Text,
  pub readonly features: Names,
  pub readonly purpose: Purpose,
}

pub type Outcome = worked | failed

pub type Blame {
  // A feature that breaks, or a pair that breaks together.
  pub readonly features: Names,

  // The smallest whole set that was seen to fail.
  pub readonly combination: Names,
}

pub type Peer {
  pub readonly blames: List<Blame> = [],

  // This is costly to work out, so it's kept until the blames change.
  best: Names,
  search: Search? = none,
}

pub fn Peer.new(catalog: Catalog) -> Peer { Peer { best: catalog.everything } }

// Whether there's nothing to remember about it.
pub fn Peer.is_healthy(self) -> Bool { @blames.is_empty() and @search is none }

pub fn Peer.propose(self, name: Str) -> Attempt {
  if @search is some(search) {
    purpose: Purpose = if search.is_at_baseline() { :baseline } else { :probe }
    return Attempt { peer: name, features: search.probe, purpose }
  }

  Attempt { peer: name, features: @best, purpose: :best }
}

pub fn Peer.report(edit self, catalog: Catalog, attempt: Attempt, outcome: Outcome) {
  match attempt.purpose {
    :best => @report_best(catalog, attempt, outcome)
    :baseline | :probe => @report_probe(catalog, outcome)
  }
}

fn Peer.report_best(edit self, catalog: Catalog, attempt: Attempt, outcome: Outcome) {
  if @search is not none or attempt.features != @best { return }

  if outcome is :failed and @best != catalog.minimum { @search = Search(catalog, @best) }
}

fn Peer.report_probe(edit self, catalog: Catalog, outcome: Outcome) {
  var search = @search.take() else return
  match search.record(catalog, outcome is :worked) {
    :undecided => @search = search
    :no_blame => {}
    :blame(features) => {
      @blames.push(Blame { features, combination: search.failing })
      @best = best_set(catalog, @blames)
    }
  }
}

fn best_set(catalog: Catalog, blames: [Blame]) -> Names {
  choice.most_valuable(catalog, blames.map(blame => blame.features))
}
