import random
import ./catalog { Feature }
import ./samples {
  Letter, Sample, allowed_sets, avoids, names, numbered_features, spelled, web_features,
}

// Searches to the end, with a peer that answers by the attempt's number and features. Returns the
// verdict and the number of attempts.
fn run(features: [Feature], works: fn(Int, Names) -> Bool) -> (Verdict, Int) {
  catalog = Catalog(features)
  var search = Search(catalog, catalog.everything, 1), attempts = 0
  loop {
    verdict = search.record(catalog, works(attempts, search.probe))
    attempts += 1
    if verdict is not :undecided { return (verdict, attempts) }
  }
}

fn verdict_on(fault: [Text]) -> Verdict {
  run(web_features(), (_, probe) => avoids(probe, [names(fault)])).0
}

test "the blame falls on the feature or pair that breaks" {
  expect verdict_on(["gzip"]) == :blame(names(["gzip"]))
  expect verdict_on(["gzip", "ranges"]) == :blame(names(["gzip", "ranges"]))
}

test "a feature and its prerequisite are told apart" {
  expect verdict_on(["pipelining"]) == :blame(names(["pipelining"]))
  expect verdict_on(["keep-alive"]) == :blame(names(["keep-alive"]))
}

test "a required feature doesn't share the blame" {
  expect verdict_on(["tls", "gzip"]) == :blame(names(["gzip"]))
}

test "of three features that break together, the cheapest pair is blamed" {
  expect verdict_on(["gzip", "ranges", "trailers"]) == :blame(names(["ranges", "trailers"]))
}

test "nothing is blamed if the peer is down, or the failure doesn't repeat" {
  expect run(web_features(), (_, _) => false) == (:no_blame, 1)
  expect run(web_features(), (_, _) => true) == (:no_blame, 2)
}

test "an outage during the search never shifts the blame" {
  start = each(0..16)
  end = start + each(1..16)
  for fault in [names(["gzip"]), names(["keep-alive"]), names(["pipelining", "ranges"])] {
    (verdict, _) =
      run(web_features(), (i, probe) => not (start <= i < end) and avoids(probe, [fault]))
    expect verdict == :no_blame or verdict == :blame(fault)
  }
}

test "suspects are dropped in groups" {
  // Halving 256 features takes 8 attempts for each culprit. One more clears the rest, and there are
  // 5 checks.
  fault = names(["f{each(0, 1, 77, 128, 255)}", "f{each(0, 77, 200, 255)}"])
  (verdict, attempts) = run(numbered_features(256), (_, probe) => avoids(probe, [fault]))
  expect verdict == :blame(fault)
  expect attempts <= 9 * fault.size + 5
}

test "a chain of prerequisites is halved too" {
  var features = numbered_features(128)
  for i in 1..128 { features[i].prerequisites = ["f{i - 1}"] }
  fault = names(["f{each(0, 1, 40, 100, 127)}"])
  (verdict, attempts) = run(features, (_, probe) => avoids(probe, [fault]))
  expect verdict == :blame(fault)
  expect attempts <= 7 + 5
}

test "whatever came before, a search ends soon after its peer is repaired or goes down" (
  seed: u16,
  answers: List<Bool>,
  is_repaired: Bool,
) {
  var rng = random.new(seed), features = numbered_features(64)
  for i in 1..64 {
    while rng.below(4) == 0 { features[i].prerequisites.push("f{rng.below(i)}") }
  }

  // The first two answers get the search as far as dropping features.
  before = [true, false][..] + answers
  (_, attempts) = run(features, (i, _) => before.get(i) else is_repaired)

  // A culprit takes up to 7 attempts to find. There's room for a pair, a third and a check.
  expect attempts <= before.size + 3 * 7 + 2
}

// Random answers seldom single out more than a few culprits, so this draws a large, real fault.
test "a search ends soon after a repair, however many culprits it has found" (seed: u16) {
  var rng = random.new(seed)
  features = numbered_features(64)
  fault = Set.of(List.filled_by(1 + rng.below(20), _ => "f{rng.below(64)}"))
  (_, full_length) = run(features, (_, probe) => avoids(probe, [fault]))
  repaired_at = rng.below(full_length)
  (_, attempts) = run(features, (i, probe) => i >= repaired_at or avoids(probe, [fault]))
  expect attempts <= repaired_at + 3 * 7 + 2
}

fn follow_every_answer(catalog: Catalog, search: Search, attempts_left: Int) {
  expect attempts_left > 0
  for worked in [true, false] {
    var next = copy search
    match next.record(catalog, worked) {
      :undecided => follow_every_answer(catalog, next, attempts_left - 1)
      :no_blame => {}
      :blame(blamed) => {
        expect 1 <= blamed.size <= 2 and next.failing.has_all(blamed)
        expect not blamed.has_any(catalog.minimum)
      }
    }
  }
}

test "whatever the peer answers, a search ends, and blames one or two optional features" (
  sample: Sample,
) {
  catalog = Catalog(sample.features())
  if catalog.everything == catalog.minimum { return }
  follow_every_answer(catalog, Search(catalog, catalog.everything, 1), 20)
}

// The plain version, which looks at every set that has worked.
fn has_worked_without(search: Search, catalog: Catalog, dropped: [Text]) -> Bool {
  search.working.any(set => set.has_all(catalog.without(search.failing, dropped)))
}

test "the gaps say what the working sets do, whatever the answers, and after a restore" (
  sample: Sample,
  answers: List<Bool>,
  extra: List<Letter>,
) {
  catalog = Catalog(sample.features())
  var search = Search(catalog, catalog.everything, 1)
  for worked in [true, false][..] + answers {
    if search.record(catalog, worked) is not :undecided { return }

    // An edited text can say that any set has worked.
    var saved = search.save()
    saved.working.push(catalog.completed(spelled(extra)))
    for known in [search, Search.restore(saved, catalog, 1) else search] {
      expect known.guilty(catalog)
        == known.leaves(catalog).filter(name => has_worked_without(known, catalog, [name]))
      for set in allowed_sets(sample.features()) {
        dropped = catalog.everything.difference(set).keys()
        expect known.works_without(catalog, dropped) == has_worked_without(known, catalog, dropped)
      }
    }
  }
}

test "the blame rules out just the sets that one fault breaks" (
  sample: Sample,
  pairs: List<(Letter, Letter)>,
) {
  faults = sample.faults(pairs)
  if faults.is_empty() { return }

  (verdict, _) = run(sample.features(), (_, probe) => avoids(probe, faults))
  sets = allowed_sets(sample.features())
  expect verdict is :blame(blamed)
    and faults.any(fault => sets.all(set => set.has_all(fault) == set.has_all(blamed)))
}
