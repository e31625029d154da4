# Notes

## Open questions
- **Should every caller get a search's baseline?** They all do, which spares them a real fault. But
  with 100 attempts in flight and 1% chance failures, a healthy peer got the bare minimum in a
  quarter of its attempts. The alternative is to keep the others on the best set at first.
- **Should one caller's success clear a suspect?** It does. With 100 attempts in flight, a feature
  that timed out 9 times in 10 was never blamed, though a lone caller blamed it within 20 attempts.
  The alternative is to go by the first caller alone, which blames more by chance.
- **What if attempts take longer than `report_timeout`?** Then any caller's failure counts. With 300
  attempts of 30s in flight and 5% quick failures, a real fault was never blamed, and 99% of them
  were the bare minimum. With a timeout of 60s it was. The alternative is to trust only one more
  caller for each timeout, which ignores more failures of the bare minimum.

## Rules that must always hold
1. My required features are in every attempt.
2. I'm never told to use a feature without its prerequisites.
3. When a peer fails even with the bare minimum, no feature gets the blame.
4. I'm only sent back to a known bad combination by a marked retest, after its waiting period.
5. Once the blame is placed, I get the most valuable set that avoids it.
6. A peer that's repaired gets its features back.
7. One peer's trouble never costs me a feature with another.

## Other rules
The owner has settled these:
- A fault of three or more features is blamed on its cheapest pair, and on the whole group once that
  pair has passed a retest alone.
- "Known to be bad" means blamed. Until then a set that has failed may be proposed again.
- Expiry only makes a retest due. It takes a retest that works to lift the blame.
- The report that decides a baseline step says whether the peer is up, even if the bare minimum goes
  otherwise for another caller.
- What's learned stays in memory, for now.
- An attempt should be reported to the Fallback that proposed it. Another's is ignored if its number
  gives it away, and is otherwise taken for one of this Fallback's own.
- README.md's limits are accepted: a late failure after `forget`, the worst time for the best set,
  and the blame of innocent features by a peer that fails every second attempt.

The rest are as built:
- The bare minimum is the required features and all that they need, and none of those is blamed.
- While a peer is down, attempts alternate between the best set and the bare minimum, and retests
  still come due. So a peer that starts to insist on an optional feature isn't lost.
- A retest is the bare minimum, the blamed combination and its prerequisites, and no other blame. So
  a pair's retest waits while one of its features is blamed alone.
- Retests never come twice in a row, or during a search. The one that's been due longest goes first.
- A retest restarts its wait when it's proposed, and again when it's reported to have failed.
- Only an attempt at the best set that's proposed after a failed retest decides whether its wait
  doubles. Any caller's failure of the bare minimum can prevent that, so on a busy and lossy link
  waits seldom double.
- Of two sets with the same value, the one with more features is the better.
- When callers share a step of a search, any success counts, but only the first caller's failure
  does, until `report_timeout` has passed.
