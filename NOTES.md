# Notes

## Open questions
None.

## Rules that must always hold
1. Every attempt has my required features and all prerequisites, and nothing that isn't listed, even
   if the learner was restored from an edited text.
2. When a peer fails even with the bare minimum, no feature gets the blame, unless I give it myself.
3. I'm only sent back to a known bad combination by a marked retest, after its waiting period. That
   goes for blame that a restore keeps too, whatever has changed in my client.
4. Once the blame is placed, I get the most valuable set that avoids it.
5. However busy I am, and however much has been blamed before, a peer that's wholly or partly
   repaired gets its working features back. The exceptions are among README.md's limits, such as the
   accepted one on a pair that stands for a group.
6. One peer's trouble never costs me a feature with another, and blaming a feature for one peer
   changes nothing for another.
7. A call that's refused changes nothing at all.
8. However many callers there are, a search's step goes to at most one of them in each
   `report_timeout`, and only their reports decide it.
9. A stopgap has worked with this peer in this search, and holds nothing that's blamed.
10. With the same features and options, and a correct calendar, a restart changes nothing. I get the
    proposals and blames of a learner that never stopped, and never heard of the attempts that were
    in flight.
11. However a text has been damaged or edited, restoring it never crashes my program, apart from the
    accepted limit on its cost.
12. Later versions of the package can read a saved text.

## Other rules
The owner has settled these:
- "Known to be bad" means blamed. Until then a set that has failed may be proposed again.
- An attempt should be reported to the Fallback that proposed it. Another's is ignored if its number
  gives it away, and is otherwise taken for one of this Fallback's own.
- README.md's "Limits" are accepted, apart from these, which are as built: short bursts, very long
  searches, the groups that a partial repair adds, and the last three, on saving.

The rest are as built:
- While a peer is down, a lone caller alternates between the best set and the bare minimum, and
  retests still come due. So a peer that starts to insist on an optional feature isn't lost.
- A retest is today's bare minimum, the blamed combination and its prerequisites, and no other
  blame. So a pair's retest waits while one of its features is blamed alone.
- Blames are listed oldest first, except that a feature that I blame goes before any blame on what
  it needs.
- Any attempt that's marked `:best` can clear the wait of a lifted blame of mine, even one in a
  search or without the feature.
- Any attempt at the best set is that set's turn between two retests, even one during a search. But
  the one that goes before a retest of a blame that has failed one has to be proposed outside a
  search, while a retest is ready. One attempt can do for both.
- A late report of the best set can still count once a search has ended. It can decide whether a
  wait doubles, and if it's a failure from before that search, it can open another.
- If two steps have the same value and as many features, the stopgap is the one that worked first.
- A blame's combination stays as it failed, though its retest has a newer bare minimum. So a feature
  that one upgrade requires and the next removes costs no other blame.
- A prerequisite that a feature lists twice is the same as one that it lists once.
- A text is of format 1, and only has a newer field where it's needed. In one that an earlier
  version saved, a blame's earlier failed retests count as none, and no blame counts as mine.
- If both the list of features and the text are bad, restoring fails for the list.
- An attempt that the old learner proposes after a save is another Fallback's, to the restored one.
