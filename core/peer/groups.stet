// How a group takes the place of the pair that stood for it, and the limit on such groups.

part of peer

// Clears a pair that has worked alone. Its whole combination is still known to be bad.
fn Blame.widen(edit self, catalog: Catalog, retest: Attempt) {
  claim @widens(old self, catalog, retest)

  @features.add_all(@combination.difference(catalog.minimum))

  // The retest restarted the wait without trying the combination, which has to stay due.
  @history.call_off_doubling()
  if @waiting_since == retest.time { @set_waited(retest.time, @wait) }
}

// A peer that takes only a few features at once has exponentially many bad groups. So it's allowed
// as many as there are features, and then its pairs go on standing for the rest.
fn has_room_for_group(catalog: Catalog, blames: [Blame]) -> Bool {
  blames.count(blame => blame.features.size > 2) < catalog.features.size
}

// On a lossy link, chance gets features blamed, and makes some of their retests fail. With fewer
// failures than this, such blames would let groups pile up.
const convincing_failures = 5

// Whether a smaller part of its combination is bad by itself. That takes a change in the peer, and
// no search finds more such combinations while the part is blamed. So these need no limit.
fn Blame.is_explained(self, blames: [Blame]) -> Bool {
  blames.any(other => {
    other.history.failure_count >= convincing_failures
      and other.combination.size < @combination.size
      and @combination.has_all(other.combination)
  })
}
