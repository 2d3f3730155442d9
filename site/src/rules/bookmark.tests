import random
import ./cards { Topic }

fn reload(evening: Evening) -> Evening? {
  (try json.try_decode<Bookmark>(json.encode(Bookmark(evening)))).replay()
}

test "an evening comes back just as it was, after any step" (party: Party, seed: u32) {
  var evening = Evening(party), rng = random.new(seed)
  for _ in 0..50 {
    expect reload(evening) == evening
    match rng.below(10) {
      0..=2 => evening.choose(Topic.all[rng.below(4)])
      3 | 4 => evening.stall(rng.below(5000))
      5 => evening.stall(1000 * rng.below(34))
      6 => evening.release()
      else => evening.move_on()
    }
  }
}

const tap = Turn { held: 0, question: none, is_said: true }

fn asking(topic: Topic, hints_before: Int, held: Held) -> Turn {
  Turn { held, question: Question { topic, hints_before }, is_said: true }
}

fn is_played(turns: List<Turn>) -> Bool { Bookmark { party: 2, turns }.replay() is not none }

test "nobody gets past a guest without saying a name" {
  expect is_played([tap, tap])
  expect not is_played([Turn { ..tap, is_said: false }, tap])
}

test "nobody outlasts their breath" {
  expect is_played([Turn { held: 31_999, question: none, is_said: false }])
  expect not is_played([Turn { held: 32_000, question: none, is_said: false }])
}

test "a question can't come after a hint that was never heard" {
  expect is_played([asking(:job, 1, 1000)])
  expect not is_played([asking(:job, 1, 999)])
}

// Party 2's fourth hint leaves only Drew.
test "a question can't be on a topic that the cards agreed on" {
  expect is_played([asking(:job, 3, 20_000)])
  expect not is_played([asking(:job, 4, 20_000)])
}

test "there's no fourth question, even one that was never answered" {
  (answered, unanswered) = (asking(:job, 0, 1000), asking(:job, 0, 999))
  expect is_played([answered, unanswered, answered, answered, tap])
  expect not is_played([answered, answered, answered, each(answered, unanswered)])
}
