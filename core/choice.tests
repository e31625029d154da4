import random
import ./catalog { Feature }
import ./samples { Letter, Sample, is_best, names, numbered_features, web_features }

test "a feature's dependents count toward keeping it" {
  catalog = Catalog(web_features())
  chosen = most_valuable(catalog, [names(["keep-alive", "gzip"])])
  expect catalog.everything.difference(chosen) == names(["gzip"])
}

test "the best feature is dropped if its rivals are worth more together" {
  conflicts = ["f0", "f1", "f2"].map(rival => names(["f3", rival]))
  expect most_valuable(Catalog(numbered_features(4)), conflicts) == names(["f0", "f1", "f2"])
}

test "many unrelated conflicts don't multiply the work" {
  conflicts = List.filled_by(100, i => names(["f{i}", "f{i + 100}"]))
  chosen = most_valuable(Catalog(numbered_features(200)), conflicts)
  expect chosen == Set.of(List.filled_by(100, i => "f{i + 100}"))
}

test "a long row of conflicts is settled quickly" {
  conflicts = List.filled_by(99, i => names(["f{i}", "f{i + 1}"]))
  chosen = most_valuable(Catalog(numbered_features(100)), conflicts)
  expect chosen == Set.of(List.filled_by(50, i => "f{2 * i + 1}"))
}

test "no allowed set is better" (sample: Sample, pairs: List<(Letter, Letter)>) {
  conflicts = sample.faults(pairs)
  expect is_best(sample.features(), conflicts, most_valuable(Catalog(sample.features()), conflicts))
}

test "no allowed set is better in a tangle of ten features" {
  var rng = random.new(each(0..150)), features = numbered_features(10)
  for i in 1..10 {
    features[i].value = u32(rng.below(20))
    while rng.below(3) == 0 { features[i].prerequisites.push("f{rng.below(i)}") }
  }

  count = rng.below(16)
  conflicts = List.filled_by(count, _ => names(["f{rng.below(10)}", "f{rng.below(10)}"]))
  expect is_best(features, conflicts, most_valuable(Catalog(features), conflicts))
}
