import ./samples { Letter, Sample, allowed_sets, names, spelled, web_features }

test "the bare minimum has what the required features need" {
  expect Catalog(web_features()).minimum == names(["tls", "tcp"])
  expect Catalog([]).minimum.is_empty()
}

test "a list that makes no sense is refused" {
  gzip = Feature { name: "gzip" }
  expect Catalog([gzip, gzip]) fails :duplicate_name("gzip")

  hen = Feature { name: "hen", prerequisites: ["egg"] }
  egg = Feature { name: "egg", prerequisites: ["hen"] }
  expect Catalog([hen]) fails :unknown_prerequisite("hen", "egg")
  expect Catalog([gzip, hen, egg]) fails :prerequisite_cycle([_, _])
  expect Catalog([Feature { name: "a", prerequisites: ["a"] }]) fails :prerequisite_cycle(["a"])
}

// A list makes sense if its features can be taken one by one, each after its prerequisites.
fn makes_sense(features: [Feature]) -> Bool {
  var taken = names([])
  for _ in features {
    for feature in features {
      if feature.prerequisites.all(name => taken.has(name)) { taken.add(feature.name) }
    }
  }

  taken.size == features.size
}

test "of all the small lists, just those that make no sense are refused" {
  pool: List<Text> = ["a", "b", "c"]
  needs: List<List<Text>> = [[], ["a"], ["b"], ["c"], ["a", "a"], ["b", "c"], ["unlisted"]]
  choices = pool.flat_map(name => needs.map(prerequisites => Feature { name, prerequisites }))
  for first in choices {
    for second in choices {
      for third in choices {
        features = [first, second, third]
        if makes_sense(features) {
          expect Catalog(features) succeeds
        } else {
          expect Catalog(features) fails _
        }
      }
    }
  }
}

test "completing a set adds no more than it has to" (sample: Sample, wanted: List<Letter>) {
  sets = allowed_sets(sample.features()).filter(set => set.has_all(spelled(wanted)))
  expect sets.min_by(set => set.size) == Catalog(sample.features()).completed(spelled(wanted))
}

test "dropping a feature loses no more than it has to" (sample: Sample, dropped: Letter) {
  catalog = Catalog(sample.features())
  sets = allowed_sets(sample.features()).filter(set => not set.has(dropped.name))
  expect sets.is_empty() == catalog.minimum.has(dropped.name)
  if sets.max_by(set => set.size) is some(largest) {
    expect catalog.without(catalog.everything, [dropped.name]) == largest
  }
}

test "a refusal says what's wrong" {
  expect "{InvalidFeatures.duplicate_name("gzip")}" == "gzip is listed twice"
  expect "{InvalidFeatures.unknown_prerequisite("hen", "egg")}"
    == "hen needs egg, which isn't listed"
  expect "{InvalidFeatures.prerequisite_cycle(["hen", "egg"])}"
    == "prerequisites form a cycle: hen, egg"
}

test "a feature is dropped before its prerequisite, even if that's worth nothing" {
  catalog = Catalog([Feature { name: "a", value: 0 }, Feature { name: "b", prerequisites: ["a"] }])

  expect catalog.cheapest_first(catalog.everything) == ["b", "a"]
}

test "a dependent that's already dropped doesn't make a feature dearer" {
  catalog = Catalog(web_features())
  expect catalog.cheapest_first(catalog.everything).last() == "keep-alive"
  expect catalog.cheapest_first(catalog.without(catalog.everything, ["pipelining"]))
    == ["trailers", "ranges", "keep-alive", "gzip"]
}
