import random
import ./deal
import ./encounter { Encounter }
import ./hints { Hint }

const space = Grip.key(" ")
const finger = Grip.pointer(1)

test "nothing deals again, moves on or ends the evening in the middle of an introduction" {
  var play = Play(2)
  play.take_hold(space)
  play.stall(6000)
  before = copy play
  expect not play.start_another(3) and not play.move_on() and not play.go_home()
  expect not play.let_go(finger)
  expect play == before
}

test "an interrupted hold passes no time, and says no name" {
  var play = Play(2)
  play.take_hold(space)
  play.interrupt()
  play.stall(40_000)
  expect not play.let_go(space)
  expect play == Play(2)
}

test "five names lead to the report, and the report to another evening" {
  var play = Play(2)
  for position in 0..5 {
    play.take_hold(finger)
    expect play.let_go(finger)
    expect not play.start_another(3)
    expect play.go_home() == (position == 4)
    expect play.move_on() == (position < 4)
  }

  expect play.start_another(3)
  expect play == Play(3)
}

test "the report can't be left until it has settled, whatever the help does" {
  var play = Play(2)
  for _ in 0..5 {
    play.take_hold(finger)
    _ = play.let_go(finger)
    _ = play.move_on()
  }

  expect play.go_home()
  for change in Change.all { play.set_settling(change, true) }
  play.set_settling(:help_closed, false)
  expect not play.start_another(3)
  play.set_settling(:new_scene, false)
  expect play.start_another(3)
}

// README.md's rules for leading questions, in one introduction, a hint at a time.
type Model { encounter: Encounter, heard: List<Hint> = [], used: Int = 0, waiting: Topic? = none }

fn Model.can_choose(self, topic: Topic) -> Bool {
  possible = @encounter.book.filter(card => not @heard.any(hint => hint.rules_out(card)))
  @used == @heard.size
    and @heard.size < 8
    and Set.of(possible.map(card => card.fact(topic))).size > 1
}

fn Model.hear_next(edit self) {
  if @waiting.take() is some(topic) {
    @heard.push(:answer(@encounter.stranger.fact(topic)))
  } else {
    @heard.push(@encounter.script[@used])
    @used += 1
  }
}

test "questions go as a plain model says, whatever is chosen and when" (party: Party, seed: u32) {
  var play = Play(party), rng = random.new(seed), left = 3
  for encounter in deal.deal_party(party) {
    var model = Model { encounter }, held = 0
    eagerness = rng.below(4)
    for _ in 0..rng.below(32) {
      for _ in 0..rng.below(eagerness + 1) {
        (topic, is_walking) = (Topic.all[rng.below(4)], rng.below(8) == 0)
        if rng.below(2) == 0 { play.interrupt() }
        play.set_settling(:new_scene, is_walking)
        is_allowed = left > 0 and not is_walking and model.can_choose(topic)
        expect play.can_choose(topic) == is_allowed
        play.choose(topic)
        if is_allowed {
          model.waiting = if model.waiting == topic { none } else { topic }
        }
      }

      expect play.evening.current().waiting() == model.waiting
      play.set_settling(:new_scene, false)
      play.take_hold(space)
      play.stall(1000)
      held += 1
      if held % 4 == 1 {
        if model.waiting is not none { left -= 1 }
        model.hear_next()
      }

      expect play.evening.current().hints() == model.heard and play.evening.questions_left() == left
    }

    play.take_hold(space)
    expect play.let_go(space) and not Topic.all.any(topic => play.can_choose(topic))
    expect play.evening.current().outcome()?.stranger() == encounter.stranger
    _ = play.move_on()
  }
}
