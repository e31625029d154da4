// Why each attempt that works brings a repaired peer nearer to having no blame. None of this runs.

part of peer

// Whether a blame's features can be tried without the rest of its combination.
spec fn stands_for_more(catalog: Catalog, blame: Blame) -> Bool {
  any set: Names {
    is_allowed(catalog.features, set)
      and set.has_all(blame.features)
      and not set.has_all(blame.combination)
  }
}

// Each blame takes a retest to lift, and one more if its features may first be retested alone.
pub spec fn retests_needed(catalog: Catalog, blames: [Blame]) -> Int {
  claim blames.size <= result <= 2 * blames.size

  blames.size + blames.count(blame => stands_for_more(catalog, blame))
}

// The best set may go before each retest.
pub spec fn Peer.attempts_needed(self, catalog: Catalog) -> Int {
  count = retests_needed(catalog, @blames)
  if count > 0 and @turn is :retest { 2 * count - 1 } else { 2 * count }
}

// Whether no search is open, and every blame is due, even if its wait is about to double.
pub spec fn Peer.can_recover(self, options: Options, now: MonotonicTime) -> Bool {
  @search is none and every blame in @blames { blame.stays_due(options, now) }
}

spec fn Blame.stays_due(self, options: Options, now: MonotonicTime) -> Bool {
  waited = @age(now)
  waited >= @wait and (@history.doubling is not :pending or waited >= options.longest_wait)
}

pub proof fn success_makes_progress(
  proposal: Proposal,
  report: Report,
  after: Peer,
  catalog: Catalog,
) {
  require proposal.before.can_recover(report.options, proposal.now)
  require proposal.before.is_within(report.options, proposal.number - 1)
  require proposal.keeps_rules(report.attempt, report.before, catalog)
  require is_allowed(catalog.features, report.attempt.features)
  require are_valid(catalog, report.before.blames)
  require report.outcome is :worked, report.keeps_rules(after, catalog)
  claim after.can_recover(report.options, proposal.now)
  claim after.attempts_needed(catalog) <= max(proposal.before.attempts_needed(catalog) - 1, 0)

  blames = report.before.blames
  attempt = report.attempt
  prove after.search is none
  prove retests_needed(catalog, blames) == retests_needed(catalog, proposal.before.blames)
  index = blames.find_where(blame => attempt.purpose == :retest(blame.features)) else {
    prove attempt.purpose is :best
    prove retests_needed(catalog, after.blames) == retests_needed(catalog, blames)
    return
  }

  prove every at, blame in blames { at == index or blame.features != blames[index].features }
  prove every at, blame in blames { at == index or blame.stays_due(report.options, proposal.now) }
  prove proposal.before.blames[index].stays_due(report.options, proposal.now)
  if attempt.features.has_all(blames[index].combination) {
    prove identical(after.blames, blames.without(index))
  } else {
    prove identical(after.blames, blames.with_item_at(index, after.blames[index]))
    prove after.blames[index].stays_due(report.options, proposal.now)
    prove stands_for_more(catalog, blames[index])
    prove not stands_for_more(catalog, after.blames[index])
  }

  prove retests_needed(catalog, after.blames) < retests_needed(catalog, blames)
}
