import ./introduction { Introduction }
import ./samples { bo, half_heard, meeting_bo }

fn letting_go(met: Encounter, held: Held) -> Outcome {
  var introduction = Introduction(met)
  introduction.stall(held)
  introduction.release()
  introduction.outcome() else panic("a name has been said")
}

test "one more hint can turn a wrong name right" {
  outcome = letting_go(meeting_bo(), 10_000)
  release = Release { held: 13_000, said: bo, percent: 69, is_right: true, charm: 76 }
  expect one_more_hint(outcome) == Wait { hint: half_heard(:perching), release }
  expect gain(outcome) == 76 + 66
}

test "once the name is certain, waiting only costs" {
  outcome = letting_go(meeting_bo(), 17_000)
  expect gain(outcome) == 36 - 50 and expected_gain(outcome) == 36 - 50
}

test "after the last hint there's nothing to wait for" {
  outcome = letting_go(meeting_bo(), each(29_000, 32_000))
  expect one_more_hint(outcome) is none and expected_gain(outcome) is none and gain(outcome) == 0
}

test "the player's own release stands among the others" {
  releases = every_release(letting_go(meeting_bo(), 10_000))
  expect releases.map(release => release.charm) == [-50, -51, -56, -66, 76, 64, 50, 34, 16]
}

test "over many parties, the expected gain is the mean of the real ones" {
  set_time_limit(120s)
  held = timing.time_of(each(0, 2, 5))
  outcomes = List
    .filled_by(400, seed => deal.deal_party(seed))
    .flat_map(party => party.map(met => letting_go(met, held)))
  expected = outcomes.filter_map(outcome => expected_gain(outcome)).sum()
  real = outcomes.sum(outcome => gain(outcome))

  // Chance alone moves a mean of 2,000 gains by about 2.
  expect (expected - real).abs() < 5 * outcomes.size
}
