import ./cards { Card, Fact, Topic }
import ./deal
import ./timing { Held }
import ./introduction { Introduction }
import ./samples { bo, clear, half_heard, meeting_bo }

// The player chooses this topic, if it can be chosen, after holding for this long.
data Ask { topic: Topic, at: Held }

fn letting_go(encounter: Encounter, held: Held, ask: Ask? = none) -> Outcome {
  var introduction = Introduction(encounter)
  if ask is some(Ask { topic, at }) {
    introduction.stall(at)
    introduction.choose(topic)
  }

  introduction.stall(held - introduction.held)
  introduction.release()
  introduction.outcome() else panic("a name has been said")
}

test "one more hint can turn a wrong name right" {
  outcome = letting_go(meeting_bo(), 10_000)
  release = Release { held: 13_000, said: bo, percent: 69, is_right: true, charm: 76 }
  expect one_more_hint(outcome) == Wait { hint: half_heard(:perching), release }
  expect gain(outcome) == 76 + 66
}

test "once the name is certain, waiting only costs" {
  outcome = letting_go(meeting_bo(), 17_000)
  expect gain(outcome) == 36 - 50 and expected_gain(outcome) == 36 - 50
}

test "after the last hint there's nothing to wait for" {
  outcome = letting_go(meeting_bo(), each(29_000, 32_000))
  expect one_more_hint(outcome) is none and expected_gain(outcome) is none and gain(outcome) == 0
}

test "the player's own release stands among the others" {
  releases = every_release(letting_go(meeting_bo(), 10_000))
  expect releases.map(release => release.charm) == [-50, -51, -56, -66, 76, 64, 50, 34, 16]
}

// How many times in 400 this is what's heard, once its subject has come up with this stranger.
fn times_heard(hint: Hint, stranger: Card, clear_percent: Int) -> Int {
  facts: List<Fact> = [stranger.job, stranger.pet, stranger.school, stranger.hobby]
  is_true = hint.facts().any(fact => facts.has(fact))
  match (hint.is_clear(), is_true) {
    (true, true) => 4 * clear_percent
    (true, false) => 0
    (false, true) => 3 * (100 - clear_percent)
    (false, false) => 100 - clear_percent
  }
}

// Plays out every way that the dealer could have gone on from the hints that were heard, with the
// same question asked, if any was. Returns the real gains, each with its odds.
fn every_future(encounter: Encounter, held: Held, ask: Ask?) -> List<(i128, Int)> {
  heard = letting_go(encounter, held, ask: ask).with_answer.hints_at(held)
  dealt = encounter.script[..heard.count(hint => not hint.is_answer())]
  clues = deal.next_subjects(encounter.book, dealt).flat_map(subject => [subject, subject.opposite])
  var futures = List<(i128, Int)>()
  for stranger in encounter.book {
    for next in clues.flat_map(clue => [clear(clue), half_heard(clue)]) {
      var script = dealt + [next], odds: i128 = 1
      for hint in script {
        odds *= times_heard(hint, stranger, encounter.listener.clear_percent)
      }

      if odds == 0 { continue }
      script.grow_by(timing.hint_count - script.size, next)
      future = letting_go(Encounter { ..encounter, stranger, script }, held, ask: ask)
      if future.with_answer.hints_at(held) == heard { futures.push((odds, gain(future))) }
    }
  }

  futures
}

fn check_expected_gain(encounter: Encounter, held: Held, ask: Ask?) {
  expected = expected_gain(letting_go(encounter, held, ask: ask))
  expect (expected is none) == (held >= 29_000)
  mean = expected else return
  var total_odds: i128 = 0, total_gain: i128 = 0
  for (odds, gain) in every_future(encounter, held, ask) {
    total_odds += odds
    total_gain += odds * gain
  }

  // It's off by no more than the half point of rounding.
  expect total_odds > 0 and -total_odds <= 2 * (total_odds * mean - total_gain) <= total_odds

  // On the odds, a hint never does harm, so waiting costs no more than its awkwardness.
  later = timing.time_of(timing.hints_by(held) + 1)
  expect mean >= timing.awkwardness(held) - timing.awkwardness(later)
}

test "the expected gain is the mean over every way that the wait could have gone" (
  seed: u32,
  held: Held,
) {
  set_time_limit(120s)
  for encounter in deal.deal_party(seed) { check_expected_gain(encounter, held, none) }
}

test "with a question waiting or answered, the expected gain is still the mean over every way" (
  seed: u32,
  topic: Topic,
) {
  set_time_limit(120s)
  hints_before = Int(seed % 4)
  ask = Ask { topic, at: timing.time_of(hints_before) }

  // Between them, these wait for the answer, and let go after it by up to three more hints.
  for position, encounter in deal.deal_party(seed) {
    check_expected_gain(encounter, timing.time_of(hints_before + position) + 500, ask)
  }
}

// The tests above take the dealer's odds from the rules, and this one from real deals.
test "over many parties, the expected gain is the mean of the real ones" {
  set_time_limit(300s)
  encounters = List.filled_by(2000, seed => deal.deal_party(seed)).flat_map(party => party)
  surprises = List.filled_by(timing.hint_count, hints => {
    encounters.sum(encounter => surprise(letting_go(encounter, timing.time_of(hints))))
  })

  // Chance alone moves a mean of 10,000 gains by about 0.6, and one of 80,000 by about 0.2.
  expect surprises.all(total => total.abs() < 2 * encounters.size)
  expect 2 * surprises.sum().abs() < surprises.size * encounters.size
}

fn surprise(outcome: Outcome) -> Int {
  gain(outcome) - (expected_gain(outcome) else panic("a hint was still to come"))
}

test "if a question was waiting, one more hint is its answer" {
  outcome = letting_go(meeting_bo(), 3000, ask: Ask { topic: :pet, at: 2000 })
  release = Release { held: 5000, said: bo, percent: 100, is_right: true, charm: 94 }
  expect one_more_hint(outcome) == Wait { hint: :answer(:parrot), release }

  // Every card has a different pet, so Ade's 3 in 8 become certain, for 3 more awkwardness.
  expect expected_gain(outcome) == 91
}

test "a question's review goes only by the hints before its answer" {
  // Ade, Bo, Cy and Di stand at 3, 1, 3 and 1. Ade hides Di's job and Bo's hobby, and Cy Bo's
  // school.
  ask = Ask { topic: :school, at: 2000 }
  review = review_question(letting_go(meeting_bo(), each(5000, 32_000), ask: ask))
  expect review?.answer == :naval and review?.percents == [88, 100, 88, 88]
  expect review_question(letting_go(meeting_bo(), 4999, ask: ask)) is none
}

test "over many parties, a topic puts the right name on top as often as its chance says" {
  set_time_limit(120s)
  topic = each(Topic.all)
  var asked = 0, surplus = 0
  for seed in 0..2000 {
    for encounter in deal.deal_party(seed) {
      outcome = letting_go(encounter, 9000, ask: Ask { topic, at: 6000 })
      review = review_question(outcome) else continue
      expect review.without == letting_go(encounter, 9000).release
      asked += 1
      surplus += (if outcome.release.is_right { 100 } else { 0 }) - review.percents[Int(topic)]
    }
  }

  // Chance alone moves the mean by about half a point.
  expect asked > 8000 and surplus.abs() < 2 * asked
}
