// A saved text has been damaged or edited. It's refused, or else the learner keeps its rules, and
// never panics.

import fallback { Fallback, Feature, InvalidSave }
import json
import random
import /core/catalog { Names }
import /core/samples { Letter, Sample, is_allowed, names, optional_names }
import /core/search { Stage }
import /core/snapshot { SavedPeer, Snapshot }
import ./helpers/client { peer, start, try_once }
import ./helpers/texts { boot, format_1, restarted, restored, today, two_blames }

fn restore_edited(old_part: Str, new_part: Str) -> Fallback {
  text = format_1.utf8_lossy()
  expect text.contains(old_part)
  features = Snapshot.read(format_1).features
  restored(text.replace(old_part, new_part), features)
}

test "a text that's empty, cut short or something else is refused" {
  other: Text = each("", "hello", `{}`, `[]`, `{"fallback_format":1}`)
  expect restored(other) fails InvalidSave.damaged(_)

  text = two_blames()
  for size in 0..text.size { expect restored(text[..size]) fails InvalidSave.damaged(_) }
}

test "a text that no learner could have saved is refused" {
  (old_part, new_part) = each(
    (`"attempt_count":21`, `"attempt_count":9223372036854775807`),
    (`"attempt_count":21`, `"attempt_count":20`),
    (`"last_attempt":17`, `"last_attempt":22`),
    (`"last_attempt":17`, `"last_attempt":17,"earlier_failures":22`),
    (`"last_attempt":17`, `"last_attempt":17,"earlier_failures":-1`),
    (`"last_attempt":17`, `"last_attempt":17,"named":"ranges"`),
    (`"was_just_retested":true`, `"was_just_retested":true,"lifted_waits":{"brotli":600}`),
    (`"up_since":18`, `"up_since":22`),
    (`"name":"trailers"`, `"name":"gzip"`),
    (`"features":["gzip"]`, `"features":[]`),
    (`"features":["gzip"]`, `"features":["tls"]`),
    (`"features":["gzip"]`, `"features":["ranges"]`),
    (`"combination":["tls","gzip"]`, `"combination":["tls","gzip","brotli"]`),
    (`"combination":["tls","gzip"]`, `"combination":["tls","gzip","pipelining"]`),
    (`"wait":600`, `"wait":0`),
    (`"search"`, `"seance"`),
    (`"confirmations_left":2`, `"confirmations_left":3`),
    (`"first_suspects":["trailers",`, `"first_suspects":[`),
    (`"failing":["tls",`, `"failing":[`),
    (`"working":[["tls"]`, `"working":[["tls","gzip"]`),
    (`"working":[["tls"]`, `"working":[[]`),
    (`"has_stopgap":true`, `"has_stopgap":false`),
    (`"was_just_retested":true`, `"was_just_retested":true,"is_retest_next":true`),
  )

  expect restore_edited(old_part, new_part) fails InvalidSave.damaged(_)
}

test "a text whose blame names a required feature can be saved and restored once that's lifted" {
  var features = Snapshot.read(format_1).features
  features.retain(feature => feature.name != "trailers")
  named = format_1.utf8_lossy().replace(`"last_attempt":17`, `"last_attempt":17,"named":"tls"`)
  var learner = Fallback.restore(named, features, start, today)
  for _ in 0..2 { _ = try_once(edit learner, [], 1h) }
  expect learner.blames(peer).is_empty()
  expect restarted(learner, features, start + 1h, boot) succeeds
}

fn edit_set(edit set: Names, edit rng: random.Rng) {
  name = if rng.below(10) == 0 { "unlisted" } else { Letter.all[rng.below(6)].name }
  if rng.below(8) == 0 { set.clear() } else if not set.swap_remove(name) { set.add(name) }
}

fn odd_number(edit rng: random.Rng) -> Int {
  [Int.min_value(), -1, 0, 1, 2, 1 << 62, Int.max_value()][rng.below(7)]
}

// Damage to the bytes seldom leaves JSON of the right shape, so this edits what the text says.
fn edit_peer(edit saved: SavedPeer, edit rng: random.Rng) {
  if edit saved.search is some(search) and rng.below(3) > 0 {
    match rng.below(8) {
      0 | 1 => search.stage = Stage.all[rng.below(5)]
      2 => search.confirmations_left = odd_number(edit rng)
      3 => edit_set(edit search.first_suspects, edit rng)
      4 => edit_set(edit search.failing, edit rng)
      5 => search.has_stopgap = not search.has_stopgap
      6 => search.working.retain(_ => rng.below(2) == 0)
      else => for edit set in search.working { edit_set(edit set, edit rng) }
    }
  } else if edit saved.blames.get(rng.below(3)) is some(blame) {
    match rng.below(7) {
      0 => edit_set(edit blame.features, edit rng)
      1 => edit_set(edit blame.combination, edit rng)
      2 => blame.wait = Duration.from_ms(max(odd_number(edit rng), 1))
      3 => blame.waited = Duration.from_ms(odd_number(edit rng))
      4 => blame.earlier_failures = odd_number(edit rng)
      5 => blame.named = Letter.all[rng.below(6)].name
      else => blame.last_attempt = odd_number(edit rng)
    }
  } else {
    match rng.below(5) {
      0 => saved.status = :down_at(odd_number(edit rng))
      1 => saved.blames.reverse()
      2 => saved.blames += saved.blames
      3 => {
        wait = Duration.from_ms(max(odd_number(edit rng), 1))
        saved.lifted_waits[Letter.all[rng.below(6)].name] = wait
      }
      else => {
        waited = Duration.from_ms(odd_number(edit rng))
        saved.handout = snapshot.SavedHandout { first_number: odd_number(edit rng), waited }
      }
    }
  }
}

fn answer_at_random(edit learner: Fallback, features: [Feature], edit rng: random.Rng) {
  for minute in 0..30 {
    now = boot + 1m * minute
    attempt = learner.propose(peer, now)
    expect is_allowed(features, attempt.features)
    expect attempt.features.all(name => features.any(feature => feature.name == name))
    chance = if attempt.purpose is :baseline { 9 } else { 3 }
    learner.report(attempt, if rng.below(10) < chance { :worked } else { :failed }, now)
  }
}

test "an edited text is refused, or its learner only proposes allowed sets and can be saved" (
  sample: Sample,
  upgrade: Sample?,
  pairs: List<(Letter, Letter)>,
  seed: u16,
) {
  var rng = random.new(seed), earlier = Fallback(sample.features())
  features = (upgrade else sample).features()
  optional = optional_names(features)
  faults = sample.faults(pairs) + [names([Letter.all[rng.below(6)].name])]
  for minute in 0..60 {
    _ = try_once(edit earlier, faults, 1m * minute)
    var saved = Snapshot.read(earlier.save(start + 1m * minute, today))
    if rng.below(20) == 0 { saved.attempt_count = odd_number(edit rng) }
    for _ in 0..=rng.below(3) {
      if edit saved.peers.get(peer) is some(known) { edit_peer(edit known, edit rng) }
    }

    var learner = restored(json.encode(saved), features) catch InvalidSave.damaged(_) { continue }

    expect restarted(learner, features, boot, boot) succeeds
    if rng.choice(optional) is some(name) {
      var blaming = copy learner
      blaming.blame(peer, name, boot)
      expect restarted(blaming, features, boot, boot) succeeds
    }

    answer_at_random(edit learner, features, edit rng)
    _ = learner.save(boot, today)
  }
}
