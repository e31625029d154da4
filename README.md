# fallback
Some peers claim to support a feature, such as compression or pipelining, and then mishandle it.
This package learns which optional features break with each peer, keeps the most valuable set that
works, and tries the dropped features again later. You make the attempts and pass in the time, so it
needs no network, files or clock.

## Using it
Add the package to your project with `stet add DIR local/fallback`, where DIR is this folder.

List your features, with what each is worth and what it needs, and make a *learner* from the list.
Before each request to a peer, ask the learner which features to use. Afterwards, tell it whether
that *attempt* worked. Put this in src/main.stet, and run it with `stet run`:

```stet
import local/fallback { Fallback, Feature, Outcome }

// Your own request goes here. This peer mishandles gzip.
fn fetch(features: Set<Text>) -> Outcome { if features.has("gzip") { :failed } else { :worked } }

fn main() {
  var learner = Fallback([
    Feature { name: "tls", is_required: true },
    Feature { name: "gzip", value: 40 },
    Feature { name: "keep-alive", value: 20 },
    Feature { name: "pipelining", value: 30, prerequisites: ["keep-alive"] },
  ])

  for _ in 0..20 {
    attempt = learner.propose("mirror", Clock.monotonic())
    outcome = fetch(attempt.features)
    learner.report(attempt, outcome, Clock.monotonic())
  }

  // This prints "gzip".
  for blame in learner.blames("mirror") { Console.print(blame.features.keys().join(" with ")) }
}
```

demo/main.stet prints a longer story, with a bad pair, a repair and an outage. Build it with
`stet build demo/main.stet -o tmp/demo`, and run `tmp/demo`.

The rest of this page uses these terms:
- The *bare minimum* is your required features and all that they need. They're in every attempt, and
  are never blamed.
- A *search* is a series of attempts, called its *steps*, that finds out why a set failed.
- A *blame* records that a feature breaks with a peer, or that a pair or a larger *group* of
  features breaks together.
- A blame's *combination* is the smallest whole set that was seen to fail. In the example, gzip is
  blamed, and its combination is tls and gzip.
- The *best set* is the most valuable set that avoids all of a peer's blame.
- A *retest* tries a blame's combination again, once the blame's *wait* is over.
- A peer is *troubled* while it has blame, an open search, or a blame of yours that has just been
  lifted. Any other peer is *healthy*, and takes no memory.

| Call | What it does |
|-|-|
| `Fallback(features, options)` | Makes a learner. Fails on a repeated name, an unknown prerequisite or a cycle of them. |
| `propose(peer, now)` | Returns an attempt, with the `features` to use and its `purpose`. |
| `report(attempt, outcome, now)` | Learns whether the attempt `:worked` or `:failed`. |
| `blame(peer, feature, now)` | Blames a feature at once, with no search. Fails with `InvalidBlame`. |
| `blames(peer)` | Lists the peer's blames, with their combinations and waits. |
| `troubled_peers()` | Lists the troubled peers. |
| `forget(peer)` | Drops all that's known about a peer. Call it for one that has gone for good. |
| `save(now, calendar)` | Returns all that's known about the troubled peers, as text. |
| `Fallback.restore(text, features, now, calendar, options)` | Makes a learner from that text. Fails with `InvalidFeatures` or `InvalidSave`. |

Names are compared exactly, so spell each peer one way. You can leave out `options`, or pass just
those that you want to change, as in `fallback.Options { first_wait: 1m }`.

| Option | Default | Meaning |
|-|-|-|
| `first_wait` | 10m | How long new blame waits for its retest. |
| `longest_wait` | 24h | How long a wait can grow, as failed retests double it. |
| `confirmations` | 2 | How many more times a search's suspect has to fail. Raise it for a lossy link. |
| `report_timeout` | 10s | How long a step waits for its report, before one more caller is given it. |

## How it learns
You're given the best set, with the purpose `:best`, until it fails. That opens a search.

1. A `:baseline` tries the bare minimum. If it fails, here or in step 3, the peer is down, and the
   search ends with nothing blamed.
2. A `:probe` repeats the failed set, and more of them drop features several at a time, cheapest
   first. If a set that failed works when it's repeated, the search ends with nothing blamed.
3. What's left has to fail `confirmations` more times, between baselines that work. Then the feature
   or pair is blamed, and you're given the new best set.
4. After the wait, one attempt is marked `:retest(features)`. The blame stays until a retest works.
   If one fails and the best set then works, the wait doubles, unless the peer was seen to be down,
   or the wait has already doubled since the retest was proposed.

Once a blame has failed a retest, an attempt at the best set goes before each later one. So a client
whose first attempt after each pause fails, as on a stale connection, still gets its features back.

If a fault takes three or more features, the two cheapest are blamed, and stand for the group. Their
retest has the whole group. If other blame rules that out, they're retested alone, and if they work,
the group is blamed in their place.

So that groups don't pile up, there's a *limit on groups*. Once a peer has as many as there are
features, a pair is only retested alone if its combination holds a smaller blamed one that has
failed five retests. That takes about five hours by default. So a partly repaired peer gets its
working features back, except that a pair that stands for a group can still keep some out. The
remedy is `forget`, as "Limits" says below.

## Blaming a feature yourself
If a peer tells you what's wrong, `blame` saves you the search. You can call it at any time, even
before your first attempt or while the peer is down. Report the attempt as well, since that's how a
retest's failure doubles its wait. This client is demo/named_fault.stet:

```stet
import local/fallback { Fallback, Feature }

type Reply = ok | unsupported(Text)

// Your own request goes here. This peer can't read gzip, and says so.
fn fetch(features: Set<Text>) -> Reply {
  if features.has("gzip") { :unsupported("gzip") } else { :ok }
}

fn main() {
  var learner =
    Fallback([Feature { name: "tls", is_required: true }, Feature { name: "gzip", value: 40 }])

  // This prints "tls and gzip", and then "tls".
  for _ in 0..2 {
    attempt = learner.propose("mirror", Clock.monotonic())
    Console.print(attempt.features.keys().join(" and "))
    reply = fetch(attempt.features)
    learner.report(attempt, if reply is :ok { :worked } else { :failed }, Clock.monotonic())
    if reply is :unsupported(name) {
      // A peer can name anything. If the name is refused, the search looks into the failure.
      learner.blame("mirror", name, Clock.monotonic()) catch e { Log.line("{e}") }
    }
  }
}
```

- The best set leaves the feature out at once. The blame's combination is the feature, all that it
  needs and the bare minimum, and that's retested `first_wait` after the time that you gave. From
  then on it's like any other blame.
- A feature can pass its retest and still fail with others. So if a retest lifts your blame, and you
  blame that feature again before any best set proposed since has worked, the new wait is twice the
  lifted one, up to `longest_wait`, and never shorter. The peer is troubled until one has worked.
- The peer's other blames stay, with their waits. If one is on what the feature needs, the feature's
  retest waits until that's lifted, and `blames` lists the feature before it.
- An open search ends, with nothing else blamed, and late reports of its steps don't bring it back.
- If the feature is already blamed by itself, nothing changes, and an open search goes on. So every
  caller that gets the same error can make the call.
- A name that isn't listed is refused as `:unknown_feature(name)`. A required feature, or one that
  it needs, can't be dropped, and is refused as `:in_bare_minimum(name)`. Neither changes anything.

## Busy clients
Attempts may overlap, and a report may come late, twice or never. Tasks can share one learner with
`shared port Learner = Fallback { propose, report }`.

When attempts overlap, a search's step goes to one caller. Once `report_timeout` has passed since it
was last given out, it goes to one more, and so on. The first report from any of them decides the
step, whether it worked or failed. A feature can therefore be blamed although the bare minimum
failed for some other caller.

The other callers get the best set, as `:best`, until the search has seen the failed set fail again.
From then until the search ends, they get a `:stopgap`, which is the most valuable set that has
worked as one of its steps. Their reports neither move a search nor open one, whenever they come,
but a failure of the bare minimum still keeps a wait from doubling. So report every `:baseline` and
`:probe`, since each that's lost holds up the search, and any retest, for `report_timeout`.

If failures come sooner than successes, each extra caller of a step makes it likelier that a chance
failure decides it. So keep `report_timeout` near the time that a slow attempt takes, or above.

## Restarts
Save a learner as text, store that where you like, and restore it in a later run. The monotonic
clock starts afresh with the machine, so both calls take the calendar time as well.

This client, which is demo/short_lived.stet, makes one attempt in each run. It writes a file, so it
won't build until you add the line `may edit learned.json` under `limits src/main.stet` in your
project's package.stet.

```stet
import local/fallback { Fallback, Feature, InvalidSave, Outcome }
import io

const features: List<Feature> = [
  Feature { name: "tls", is_required: true },
  Feature { name: "gzip", value: 40 },
]

// Your own request goes here. This peer mishandles gzip.
fn fetch(chosen: Set<Text>) -> Outcome {
  if chosen.has("gzip") { :failed } else { :worked }
}

fn load() -> Fallback {
  // The first run has no file.
  text = io.read("learned.json") catch io.Error { reason: :missing, .. } {
    return Fallback(features)
  }

  // A refused text only costs what was learned. A bad list of features is a bug, and isn't caught.
  Fallback.restore(text, features, Clock.monotonic(), Clock.now()) catch InvalidSave(why) {
    Log.line("starting afresh: {why}")
    Fallback(features)
  }
}

fn main() {
  var learner = load()
  attempt = learner.propose("mirror", Clock.monotonic())
  outcome = fetch(attempt.features)
  learner.report(attempt, outcome, Clock.monotonic())
  io.save("learned.json", learner.save(Clock.monotonic(), Clock.now()))
  Console.print("{attempt.features.keys().join(" and ")} {outcome.name}")
}
```

You can save at any moment. Attempts that are in flight are lost, and the restored learner ignores
their reports. The time between saving and restoring counts towards every wait and towards
`report_timeout`, or as zero if the calendar has gone back. Otherwise a restart changes nothing.

A text is refused whole, as `:damaged(reason)` if it's empty, cut short or not a saved learner, and
as `:unknown_format(number)` if a later version wrote it. An edit that leaves a possible learner
isn't noticed.

If your features or options have changed:
- A blame is dropped if one of its features is now in the bare minimum, or if a feature of the
  combination that it failed in is gone or has different prerequisites.
- Other blame stays, and its retest has the new bare minimum. Its wait keeps its start, and moves to
  the nearest length that `first_wait` and `longest_wait` allow.
- So does the wait of a blame of yours that has just been lifted. That's forgotten if its feature is
  gone, is in the bare minimum or has different prerequisites.
- The best set follows the new list and values, so a new feature is offered at once.
- Open searches are dropped, with nothing blamed, unless all that has changed is the order of
  features or prerequisites.

## Limits
**A search can miss a fault, or blame the wrong feature.**
- A feature that takes the peer down past the next baseline is never blamed, since the bare minimum
  fails too, and it goes on crashing the peer. Give the peer time to come back before your next
  attempt, or call `blame` if you know the feature.
- A feature that only sometimes fails can go unblamed, or get others blamed. A higher
  `confirmations` spares the others, but the surest remedy is to leave the feature out of your list.
- Chance failures can get a feature blamed until its retest. A peer that fails every second attempt,
  as a balancer with one of two servers down does, can do that whatever `confirmations` is. Its
  baselines can all work while its suspects all fail.

**A feature that works can stay out.**
- A pair that stands for a group can be avoided although the third feature is out anyway. So a
  partly repaired peer may not get all its working features back. Call `forget`, and the peer's
  faults are learned afresh.
- A retest has just the blamed combination, so a peer that insists on an optional feature can fail
  another's every retest. Use a learner that requires that feature for such a peer.
- A rate limit can fail every retest too. Retry a throttled attempt, and only report how that went.
- If the first attempt of each burst fails, its search takes two more, and the retest is the fourth.
  So a feature can stay out if your bursts are shorter, or if their first three attempts fail. Retry
  on a fresh connection before you report, or call `forget` after a repair.
- Making a required feature optional reopens no blame, even where dropping it would now be better.
  Call `forget` for each troubled peer after such an upgrade.

**Some cases cost many attempts, or much time or memory.** "Measurements" below has figures.
- A client that runs daily spends about every second run on a retest, and fails it while a feature
  is broken. If your runs are hours apart or more, raise `longest_wait`, to 30 days for example.
- The best set is exact, and is worked out again in the call that changes the blame. That can take
  exponential time if many bad pairs overlap.
- Restoring works out each peer's best set again. So a text that's been edited to hold many
  overlapping blames can take very long, and with thousands of features it can run out of memory.
- A search is very long if a peer takes any of your features but not all, and it keeps each set that
  has worked until it ends.
- A partial repair can add a group for each blamed pair. They stay listed, and cost you no feature,
  until the smaller fault is repaired and they can be retested.

**Forgetting and saving take some care.**
- A late failure of the best set makes a forgotten peer troubled again. So call `forget` after the
  peer's last report.
- An earlier version of this package may refuse a text of this one's as `:damaged`.
- A calendar that jumps forward between a save and its restore brings retests early.
- Saves from several processes aren't merged. If they share a file, the last one wins.

## What's proved
These hold for any calls on a learner in any order, provided that the calls return. It may be new,
or restored from any text that's accepted, however that was edited. What was reported before a
restore is taken from the text. The claims are in fallback.stet and proved.stet, and the files in
core/rules/ spell out their terms.

**What you're told to try**
- Every proposal has all the required features, the prerequisites of each of its features, and
  nothing that wasn't listed.
- A peer with no blame and no open search is given every feature.
- Outside a search, you're given a retest or the best set. No set that avoids the peer's blame, and
  has the required features and prerequisites, is worth more than the best set.
- During a search, a caller that isn't given the step gets the best set until a step has failed, and
  a stopgap after that. A stopgap was reported to have worked as a step of this search with this
  peer, and no other step that has worked is worth more.
- A proposal holds a blame's features, or the combination that they failed in, only if it's marked
  as that blame's retest, and the blame's wait is over.
- A call about one peer changes nothing that's known about another.

**When a search places blame**
- A search opens when the current best set fails, unless that's the bare minimum or the attempt was
  proposed during a search, and at no other time. Its first step is a baseline.
- A step goes to the first caller that asks, and to another just when `report_timeout` has passed
  since it was last given out.
- Only the first report from those callers moves a search on. If that's a baseline's failure, the
  search ends with nothing blamed.
- The only report that can add blame is that the current step's baseline worked. Once a failure has
  moved a search on, no attempt that was proposed before that report can.
- A search's blame is one or two features of a set that was reported to have failed.

**When you blame a feature**
- The call is refused just if the name isn't listed or is in the bare minimum. The error gives the
  name, and nothing changes. Otherwise the best set then leaves the feature out.
- If the feature is already blamed by itself, nothing changes. The same goes for a blame that names
  only what the feature needs, but has the feature in its combination. It should take an edited text
  to make such a blame, which is only tested.
- Otherwise the feature is blamed by itself, and waits from the time that you gave. Its combination
  is the feature, all that it needs and the bare minimum. Other blames are unchanged.
- It waits `first_wait`, unless a retest has lifted your last blame of that feature, and no best set
  proposed since has worked. Then the lifted wait doubles, up to `longest_wait`, and never shrinks.
- That ends any open search. No report of a step from before the call can then change the peer's
  blame, or open or move a search.

**When blame is lifted**
- A search's blame waits `first_wait`, from the report that places it. Any wait restarts when its
  retest is proposed, and when that's reported to have failed.
- After a failed retest, the wait doubles, up to `longest_wait`, just if a later attempt at the best
  set works, and the peer has been marked as up since before the retest. The first such attempt
  that's reported outside a search decides, whether it worked or failed. The exception is a retest
  that was proposed before the wait last doubled, which never doubles it.
- A peer with blame is marked as down when the bare minimum fails, and as up when a later attempt
  works. That the mark lasts from one report to the next is only tested.
- Outside a search, a retest that's due is offered, and the one that's been due longest goes first.
  It's only held back while it can't be tried without other blame, or by the limit on groups above,
  or for one attempt at the best set. That attempt goes between two retests, and before a retest of
  a blame that has failed one, unless one has already gone ahead since the last retest.
- A retest of the whole combination that works lifts its blame, unless the retest is stale. Nothing
  else but `forget`, or a restore, can take the blame off a combination.
- A retest is stale if it's older than the blame, or no newer than a retest of it that failed, or
  names a pair that its group has since replaced. That one from before a search's blame can't lift
  that blame is only tested.
- When a group takes a pair's place, it's due at once, unless the wait has restarted since the
  pair's retest. Nothing else but a restore shortens a wait.
- A peer with which every attempt now works gets every feature back, in at most two attempts for
  each blame, or four for a pair that stands for a group. This proof starts with no search open and
  the longest wait over. It covers attempts that are made one after another, and are all given the
  same time.

**When you save and restore**
- Whatever has changed in your client, each restored blame is one that its peer had, with the same
  features and combination. Its wait has the nearest length that the new options allow, and has gone
  on by just the calendar's time between the two calls, or by none if that went back.
- The restored learner ignores reports of the attempts that were proposed before the save.

So a restore invents no blame. That it accepts your saved text, and keeps the blames and searches
that it should, is only tested.

## What's only tested
The proofs limit when a search can place blame, but they don't say that it finds the fault. That
is only tested, and so is the rest of this list.
- A search ends, and a real fault gets blamed. The blame falls on the right feature or pair, never
  on one of the bare minimum, and in few attempts. That's so even with an outage in the search, or
  reports out of order.
- A search ends soon after its peer goes down, or is repaired, however many culprits it has found.
- A long search among 200 features takes under 5 s, and makes a recorded run of proposals.
- A suspect has to fail as often as `confirmations` says.
- Of two sets with the same value, the best set or the stopgap is the one with more features.
- A retest has the whole combination that failed, where other blame allows that.
- Blamed groups don't pile up while a peer stays as it is, even on a lossy link.
- A partly repaired peer gets its working features back, however many groups it has. The exception
  is the limit on a pair that stands for a group, where they come back after `forget`.
- An outage in which the bare minimum is reported to have failed lengthens no wait, in whatever
  order the reports come.
- However retests overlap, no wait outlasts a fault by more than `first_wait`, and a lasting fault
  still reaches `longest_wait`.
- Repaired peers recover while time passes, after a search that was still open, and however busy the
  client is. So they do if the first attempt after each pause fails.
- A busy client gets the results below, and its search takes the same steps as a lone caller's.
- A caller that reports each attempt before it asks for the next gets a recorded run of proposals.
- Tasks that share a learner find the fault together, even if they all blame another feature.
- A saved text is accepted, names no healthy peer, and keeps every name. The first version's text is
  still read.
- With the same features and options, a restart changes no proposal or blame, even in a search.
- After an upgrade, just the blames and searches that are listed above are dropped.
- A text that's cut short or impossible is refused, and no damaged or edited text causes a panic.
- Calls end and don't panic, and a list of features is refused only for the reasons above.

## What's checked at run time
Each option has to be above zero.

## Measurements
- Finding a bad pair among 10 features takes about 14 attempts, and among 1,000 about 30.
- A healthy peer that failed 5% of the time at random had a feature blamed 15 times in ten million
  attempts with 5 features, and once with 10.
- If a peer takes any of your features but not all, a search among 200 takes 1,427 attempts, and
  0.1 s of computing in all. Among 1,000 it takes 9,328 attempts and 4 s, and grows to 500 MB.
- The best set took at worst 3 ms for 30 features, 0.3 s for 64, and 15 s for 100 features with 390
  bad pairs.
- Saving and restoring 50,000 peers with one blame each takes 0.2 s, and the text is 10 MB.
- Restoring one blame of 1,000 features took 0.4 s and 225 MB, and one of 3,000 took 5 s and 2.2 GB.

The results for busy clients are means of 20 runs, with the default options and eight features worth
164 in all. tests/busy_clients.tests has the cases.

| Attempts | The peer | What the client gets |
|-|-|-|
| 50 a second, for 10m | 1% fail by chance. All take 2s. | A mean value of 163, and 0.4% bare minimum. |
| 10 a second, for 1h | 5% fail by chance in 100ms. The rest work in 20s. | A mean value of 154, and 4% bare minimum. |
| 50 a second, for 10m | With gzip, 9 in 10 fail in 5s. The rest work in 100ms. | gzip is dropped after 46s. |
| 10 a second, for 1h | All with gzip, and 5% of the others, fail in 100ms. The rest work in 30s. | gzip is dropped after 263s. |
| 50 a second, for 10m | All with gzip fail in 30s. The rest work in 100ms. | gzip is dropped after 211s, and 3,019 attempts fail. |
| 200 at once, each second | gzip has been repaired. 5% fail by chance, but not its retest. | gzip is back 2s after its wait ends. |

With successes of 2m in the second row, the mean value was 131, and with a `report_timeout` of 3m it
was 160.
