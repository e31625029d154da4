# Reviews

## 2027-01-08, at b40f87b
One bug was found. Unless a case says otherwise, it has the default options, and one caller that
makes and reports an attempt each minute. "The web features" are the eight in test/many_peers.stet,
worth 164 in all.

### Bug: a partly repaired peer never gets its working features back
**Input.** List six optional features, f1 to f6, worth 1 to 6, with no prerequisites. For the first
1,440 minutes, an attempt works just if it has at most two features. The peer is then repaired,
apart from f6: an attempt works just if it lacks f6. Go on for 365 days.

**Right answer.** The best set becomes f1 to f5, worth 15, as it does for a new learner. SPEC.md
says that dropped features are retried, and that old blame expires so that repaired peers recover.
README.md's "How it learns" says that a pair is retested alone if other blame rules out its group.

**What it did.** After the year, the best set is f3, f4 and f5, worth 12. The pairs f2 with f5 and
f1 with f4 work, but are still blamed. Both have been due since the second day, and neither was
retested once. With f1 to f12, and f12 left broken, the best set has three features worth 26, where
eleven worth 66 work. It's the same if the user blames the broken feature at the repair. With six
features, all came back once f6 was repaired too.

README.md's list of proofs did say that a pair isn't retested alone while there are as many blamed
groups as features. It didn't say that this can last for good, and it isn't among the limits that
NOTES.md gives as accepted.

### For the owner to decide
Each of these follows the rules as written, and costs a user something. They use the web features.

1. **A peer that insists on an optional feature never gets a blamed one back.** Blame gzip, and let
   an attempt work just if it has h2. Every retest is tls and gzip, so all 36 in 30 days failed. The
   best set stayed at 124, though the whole set works. Should rule 6 cover this peer?
2. **Blaming one feature of a bad pair never backs off.** gzip fails only with h2, and the client
   blames gzip after each failure, as README.md's example would. Each retest works and lifts the
   blame, so the wait never doubles, and no search runs. 917 attempts failed in a week, against 20
   without the call.
3. **A pair that stands for a group is avoided even when the third feature is out anyway.** gzip,
   ranges and h2 fail together, and ranges with gzip is blamed. Then early-hints breaks, and so does
   h2 with keep-alive. A year later the best set has neither h2 nor ranges, and is worth 96, though
   106 works. h2 isn't blamed alone, so each retest of the pair has it, and fails.
4. **Making a feature optional doesn't reopen blame that it had a part in.** gzip fails only with
   tls, which is required, so gzip is blamed. Restore with tls optional. A year later the best set
   is worth 124, though all but tls works, and is worth 163.

### What else was tried, with nothing found
- 3,000 random histories of 600 calls, on 3 to 9 features with prerequisites, ties and values of 0.
  They had changing faults, chance failures, reports that were late or lost, `blame` and upgrades.
  A learner that kept restarting always proposed the same as one that restarted only to upgrade.
- After each history, fixed faults, with the final best set checked by brute force. Two runs fell
  short, in the ways of 3 and 4 above.
- The ticket's cases 3 and 7, and the combinations and waits of 1 and 2. Blaming an empty name, a
  required one, and one with control characters, which the log escapes.
- Saving and restoring with the shortest and longest waits, and at both ends of each clock. With 1.1
  million peers it took 6 s. demo/short_lived.stet starts afresh if its file is cut short, isn't
  UTF-8, or is nested 200,000 deep.
- A fault of two among 1,000 features, unrelated or in one chain, took at most 29 attempts and
  0.2 s. A peer that takes any half of the features took 159 attempts to settle with 8, and 65,430
  with 64. No attempt's calls took over 7 ms, even with equal values.

### What the claims allow
In a scratch copy with these four slips, all 158 claims were still proved. The committed code has
none of them.
- `propose` forgets that the peer was down.
- A pair isn't retested alone once just one group is blamed. The claims take that limit from the
  code.
- A search's new blame can be lifted by a retest from before it was placed.
- `restore` drops every blame that hasn't just failed a retest.

## 2027-01-08, at d832a7e
This review looked where the one above didn't, and found one more bug. The code is the same, so the
bug above is still open. The cases have the same defaults.

### Bug: a search takes minutes of computing if a peer limits how many features it takes
**Input.** List 257 optional features, f1 to f257, worth 1 to 257, with no prerequisites. An attempt
works just if it has at most 256 features. Make attempts until the best set works, in a program from
`stet build`.

**Right answer.** All but f1, in seconds at most. It takes 1,904 attempts and one blame, and a bad
pair among the same features costs 0.1 ms an attempt. README.md speaks of up to 1,000 features. The
only slow jobs that it and NOTES.md allow are restoring, and the best set when many blames overlap.

**What it did.** The set was right, but `propose` and `report` took 312 s in all, and up to 0.9 s
for one attempt. The peer had no blame until the end. The time grows steeply:

| Features | The peer takes | Attempts | Time in the calls |
|-|-|-|-|
| 64 | 63 | 357 | 0.5 s |
| 100 | 99 | 621 | 3 s |
| 200 | 199 | 1,427 | 97 s |
| 257 | 256 | 1,904 | 312 s |
| 1,000 | 999 | stopped at 945, with no blame yet | 243 s, and up to 1.6 s for one attempt |
| 150 | 128 | stopped at 29,218, with the best set still failing | 480 s |

A client with a few dozen features wouldn't notice.

### For the owner to decide
Each of these follows the rules as written, and costs a user something. They use the web features,
and their numbers go on from the list above.

5. **A feature that crashes the peer is never blamed, and goes on crashing it.** An attempt with
   gzip fails, and if the peer was up, takes it down for 90 s. Each baseline finds it down, and each
   best set crashes it again. All 10,080 attempts of a week failed, with 5,040 crashes and no blame.
   If it's down for 30 s, gzip is blamed and 20 fail. With an attempt each second and 5 s down, nine
   in ten failed. Should the baseline be repeated until the peer is back?
6. **Retests can keep landing on a failure that no feature causes.** A search has blamed gzip, and
   the peer is then repaired. Should rule 6 cover these two peers?
   - The client makes 20 attempts, 100 ms apart, after each random pause of 30 to 90 minutes. Just
     the first fails, as on a stale connection, and that's the one that gets a retest. In 17 of 20
     runs, gzip wasn't back after a year.
   - The client makes an attempt each second. The peer's rate limit allows 0.6 a second, in bursts
     of up to 5. gzip wasn't back after 30 days. With 5 ms of jitter, ten runs took from 10 minutes
     to 16 days.
7. **Retests that overlap each double the wait.** Set `first_wait` to 2s, blame gzip, and make an
   attempt each second. For one minute, those with gzip fail after 30 s, and then the peer is
   repaired. The wait had doubled 15 times by 90 s, and gzip was lost for 18 hours. With 30s it was
   back in 2 minutes, so the shorter wait gave the far later recovery.
8. **A client that runs once a day fails every second run, for good.** With gzip broken, 184 of 365
   attempts failed, since the retest is always due by its turn. A higher `longest_wait` should help,
   but README.md's short-lived client has the default, and no warning.
9. **A feature that only sometimes fails mostly gets the wrong blame.** Half of the attempts with
   gzip fail, at random. In 60 days, 653 of the 781 blames named another feature, and a quarter of
   all attempts failed. If a fifth fail, gzip was never blamed by itself. README.md only gives the
   case of 9 in 10.

### What else was tried, with nothing found
All of this was from a separate program, which added the package by `stet add`.
- Every possible peer with four features: all 65,536 choices of which sets work, under three layouts
  of prerequisites, with a tie and a value of 0. Each settled on a set that works if its bare minimum
  did, with no blame on a combination that works. Each was healthy again after a full repair.
- In those runs, the version from before `blame` (4d22c18) proposed the same sets, and the two
  swapped their saved texts midway (rules 13 and 15). The proposals were also the same with the
  features in reverse, beside a second peer that was searched, blamed and forgotten (7 and 14).
- 50 tasks on five peers, with `blame`, its refusals and `save` all going through one shared port.
- Peers named by an empty text, a NUL, both spellings of "é", 3 MB of text, and a saved text. Each
  kept its blame and its search, even after another JSON writer had sorted the keys and added CR LF,
  or with a byte order mark. A text that's doubled, quoted, nested or followed by junk is refused.
- Blaming every feature, one by one, and then recovering. That took 0.05 s with 100 features, and
  34 s with 1,000.
