# Notes

## Open questions
None.

## Rules that must always hold
1. My required features are in every attempt.
2. I'm never told to use a feature without its prerequisites.
3. When a peer fails even with the bare minimum, no feature gets the blame, unless I give it myself.
4. I'm only sent back to a known bad combination by a marked retest, after its waiting period.
5. Once the blame is placed, I get the most valuable set that avoids it.
6. However busy I am, a repaired peer gets its features back.
7. One peer's trouble never costs me a feature with another.
8. However many callers there are, a search's step goes to at most one of them in each
   `report_timeout`, and only their reports decide it.
9. A stopgap has worked with this peer in this search, has my required features and all
   prerequisites, and holds nothing that's blamed.
10. With the same features and options, and a correct calendar, a restart changes nothing. I get the
    proposals and blames of a learner that never stopped, and never heard of the attempts that were
    in flight.
11. Whatever has changed in my client, blame that's kept only comes back as a marked retest, after
    its wait.
12. However a text has been damaged or edited, restoring it never crashes my program, apart from the
    accepted limit on its cost. If the text is accepted, every proposal still has my required
    features and all prerequisites, and nothing that isn't listed.
13. Later versions of the package can read a saved text.
14. Blaming a feature for one peer changes nothing for another, and a call that's refused changes
    nothing at all.
15. A program that never blames a feature itself behaves as it did before it could, apart from the
    rules below on retests that give way, overlap or pass the limit on groups.

## Other rules
The owner has settled these:
- A fault of three or more features is blamed on its cheapest pair, and on the whole group once that
  pair has passed a retest alone.
- "Known to be bad" means blamed. Until then a set that has failed may be proposed again.
- However much has been blamed before, a partly repaired peer gets its working features back. The
  exception is the accepted limit on a pair that stands for a group. Blamed groups mustn't pile up.
- A retest that was proposed before the wait last doubled doesn't double it again.
- Expiry only makes a retest due. It takes a retest that works to lift the blame.
- The report that decides a baseline step says whether the peer is up, even if the bare minimum goes
  otherwise for another caller.
- A saved text holds all that's known about each troubled peer, and names no healthy one.
- The time between saving and restoring, by the calendar, counts towards every wait and towards
  `report_timeout`. If the calendar has gone back, it counts as zero.
- A restored learner ignores reports of attempts from before the save.
- A text that's empty, cut short, not a saved learner or in an unknown format is refused whole.
- Restoring drops a blame if one of its features is now in the bare minimum, or a feature of the
  combination that it failed in is gone or has different prerequisites. Other blame stays. Its wait
  keeps its start, and moves to the nearest length that the new options allow.
- Restoring drops open searches, with nothing blamed, if the features or options differ in more than
  the order of features or prerequisites.
- An attempt should be reported to the Fallback that proposed it. Another's is ignored if its number
  gives it away, and is otherwise taken for one of this Fallback's own.
- README.md's limits are accepted: a late failure after `forget`, the worst time for the best set,
  the blame of innocent features by a peer that fails every second attempt, the time and memory that
  restoring can take, and those under "Other limits".
- I can blame a listed feature myself, at any time. Its combination is the feature, all that it
  needs and the bare minimum, and it waits `first_wait` from the time that I give. From then on it's
  like any other blame. The peer's other blames stay, with their waits.
- That ends the peer's open search, with nothing else blamed, and late reports of its steps don't
  bring it back. If the feature is already blamed by itself, nothing changes, and a search goes on.
- If a retest lifts a blame that I placed, and I blame that feature again before any best set
  proposed since has worked, the new wait is instead twice the lifted one, up to `longest_wait`, and
  never shorter than it was. The peer stays troubled until such a best set works.
- Blaming a name that isn't listed, or a feature of the bare minimum, is refused. Each has its own
  error, which gives the name. I may blame a feature while the peer is down.
- Once a blame has failed a retest, a later retest may let one more attempt go first.

The rest are as built:
- The bare minimum is the required features and all that they need, and none of those is blamed.
- While a peer is down, a lone caller alternates between the best set and the bare minimum, and
  retests still come due. So a peer that starts to insist on an optional feature isn't lost.
- A retest is today's bare minimum, the blamed combination and its prerequisites, and no other
  blame. So a pair's retest waits while one of its features is blamed alone, and a feature's waits
  while what it needs is blamed, even if I blamed it myself and `first_wait` has passed.
- While a peer has as many blamed groups as there are features, a pair is only retested alone if a
  smaller blamed combination inside its own has failed five retests.
- Blames are listed oldest first, except that a feature that I blame goes before any blame on what
  it needs.
- For a lifted blame of mine, any attempt that's marked `:best` counts, even one in a search or
  without the feature. A restore moves the lifted wait to the nearest length that's allowed, and
  forgets it if the feature is gone, is in the bare minimum or has different prerequisites.
- A retest that was proposed before I blamed its feature anew doesn't lift that blame.
- Retests never come twice in a row, or during a search. The one that's been due longest goes first.
- Each retest of a blame that has failed one comes after an attempt at the best set that was
  proposed outside a search, while a retest was ready. The one between two retests counts.
- A retest restarts its wait when it's proposed, and again when it's reported to have failed.
- Only an attempt at the best set that's proposed after a failed retest decides whether its wait
  doubles. Any caller's failure of the bare minimum can prevent that, even as a stopgap.
- Of two sets with the same value, the one with more features is the better. If they have as many,
  the stopgap is the one that worked first.
- An attempt at the best set from before a search can still open another, if it's reported to have
  failed after that one has ended.
- An attempt at the best set during a search is that set's turn between two retests. If it's
  reported outside a search, it can decide whether a wait doubles.
- A blame's combination stays as it failed, though its retest has a newer bare minimum. So a feature
  that one upgrade requires and the next removes costs no other blame.
- A prerequisite that a feature lists twice is the same as one that it lists once.
- A text is still of format 1, and only has a newer field where it's needed. An earlier version
  refuses such a text as damaged. In one that it saved, a blame's earlier failed retests count as
  none, and no blame counts as mine.
- If both the list of features and the text are bad, restoring fails for the list.
- An attempt that the old learner proposes after a save is another Fallback's, to the restored one.
