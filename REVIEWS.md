# Reviews

## 2027-01-08, at b40f87b
One bug was found. Unless a case says otherwise, it has the default options, and one caller that
makes and reports an attempt each minute. "The web features" are the eight in test/many_peers.stet,
worth 164 in all.

### Bug: a partly repaired peer never gets its working features back
**Input.** List six optional features, f1 to f6, worth 1 to 6, with no prerequisites. For the first
1,440 minutes, an attempt works just if it has at most two features. The peer is then repaired,
apart from f6: an attempt works just if it lacks f6. Go on for 365 days.

**Right answer.** The best set becomes f1 to f5, worth 15, as it does for a new learner. SPEC.md
says that dropped features are retried, and that old blame expires so that repaired peers recover.
README.md's "How it learns" says that a pair is retested alone if other blame rules out its group.

**What it did.** After the year, the best set is f3, f4 and f5, worth 12. The pairs f2 with f5 and
f1 with f4 work, but are still blamed. Both have been due since the second day, and neither was
retested once. With f1 to f12, and f12 left broken, the best set has three features worth 26, where
eleven worth 66 work. It's the same if the user blames the broken feature at the repair. With six
features, all came back once f6 was repaired too.

README.md's list of proofs did say that a pair isn't retested alone while there are as many blamed
groups as features. It didn't say that this can last for good, and it isn't among the limits that
NOTES.md gives as accepted.

### For the owner to decide
Each of these follows the rules as written, and costs a user something. They use the web features.

1. **A peer that insists on an optional feature never gets a blamed one back.** Blame gzip, and let
   an attempt work just if it has h2. Every retest is tls and gzip, so all 36 in 30 days failed. The
   best set stayed at 124, though the whole set works. Should rule 6 cover this peer?
2. **Blaming one feature of a bad pair never backs off.** gzip fails only with h2, and the client
   blames gzip after each failure, as README.md's example would. Each retest works and lifts the
   blame, so the wait never doubles, and no search runs. 917 attempts failed in a week, against 20
   without the call.
3. **A pair that stands for a group is avoided even when the third feature is out anyway.** gzip,
   ranges and h2 fail together, and ranges with gzip is blamed. Then early-hints breaks, and so does
   h2 with keep-alive. A year later the best set has neither h2 nor ranges, and is worth 96, though
   106 works. h2 isn't blamed alone, so each retest of the pair has it, and fails.
4. **Making a feature optional doesn't reopen blame that it had a part in.** gzip fails only with
   tls, which is required, so gzip is blamed. Restore with tls optional. A year later the best set
   is worth 124, though all but tls works, and is worth 163.

### What else was tried, with nothing found
- 3,000 random histories of 600 calls, on 3 to 9 features with prerequisites, ties and values of 0.
  They had changing faults, chance failures, reports that were late or lost, `blame` and upgrades.
  A learner that kept restarting always proposed the same as one that restarted only to upgrade.
- After each history, fixed faults, with the final best set checked by brute force. Two runs fell
  short, in the ways of 3 and 4 above.
- The ticket's cases 3 and 7, and the combinations and waits of 1 and 2. Blaming an empty name, a
  required one, and one with control characters, which the log escapes.
- Saving and restoring with the shortest and longest waits, and at both ends of each clock. With 1.1
  million peers it took 6 s. demo/short_lived.stet starts afresh if its file is cut short, isn't
  UTF-8, or is nested 200,000 deep.
- A fault of two among 1,000 features, unrelated or in one chain, took at most 29 attempts and
  0.2 s. A peer that takes any half of the features took 159 attempts to settle with 8, and 65,430
  with 64. No attempt's calls took over 7 ms, even with equal values.

### What the claims allow
In a scratch copy with these four slips, all 158 claims were still proved. The committed code has
none of them.
- `propose` forgets that the peer was down.
- A pair isn't retested alone once just one group is blamed. The claims take that limit from the
  code.
- A search's new blame can be lifted by a retest from before it was placed.
- `restore` drops every blame that hasn't just failed a retest.
