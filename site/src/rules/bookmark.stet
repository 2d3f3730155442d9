// What it takes to bring an evening back. It only has what the player did, so it gives away no
// stranger or hint, and the names and the charm are worked out again by playing.
import json { Json }
import ./evening { Evening, Party }
import ./introduction { Introduction }
import ./listeners { Listener }
import ./question { Question }
import ./timing { Held }

// What the player did with one guest.
pub data Turn { held: Held, question: Question?, is_said: Bool }
Turn is Json

// There's a turn for each guest who has walked in.
pub data Bookmark { party: Party, turns: List<Turn> } where 1 <= turns.size <= Listener.all.size
Bookmark is Json { is_saved = true }

// What's kept once the report has been opened, so that an older page can tell.
pub data Ending { ended_party: Party }
Ending is Json { is_saved = true }

// What a browser holds of its one evening.
pub type Kept = bookmark(Bookmark) | ending(Ending)

pub fn Kept.party(self) -> Party {
  match self {
    :bookmark(bookmark) => bookmark.party
    :ending(ending) => ending.ended_party
  }
}

pub spec fn Bookmark.marks(self, evening: Evening) -> Bool {
  @party == evening.party
    and @turns.size == evening.position + 1
    and every i in 0..@turns.size { @turns[i] == turn_of(evening.introductions[i]) }
}

pub fn Bookmark.new(evening: Evening) -> Bookmark {
  claim result.marks(evening)

  Bookmark { party: evening.party, turns: evening.introductions[..=evening.position].map(turn_of) }
}

fn turn_of(introduction: Introduction) -> Turn {
  Turn {
    held: introduction.held,
    question: introduction.question,
    is_said: introduction.spoken is not none,
  }
}

// Plays the evening again, up to the bookmark. It's none if the rules don't let it go that way.
pub fn Bookmark.replay(self) -> Evening? {
  // Any evening comes back just as it was, and nothing comes of a bookmark that no evening has.
  claim every played: Evening { @marks(played) == (result == played) }

  var evening = Evening(@party)
  for done, turn in @turns {
    invariant evening.party == @party and (done > 0 or evening.is_untouched())
    invariant every played: Evening {
      if @marks(played) {
        evening.position == max(done - 1, 0)
          and (every i in 0..5 {
            evening.introductions[i].has_same_deal(played.introductions[i])
          })
          and every i in 0..done { evening.introductions[i] == played.introductions[i] }
      }
    }

    evening.move_on()
    take_turn(edit evening, turn)
  }

  if Bookmark(evening) == self { evening } else { none }
}

// A step that the rules don't allow does nothing, and `replay` then finds that it's missing.
fn take_turn(edit evening: Evening, turn: Turn) {
  spec before = old evening
  claim evening.follows(before) and evening.position == before.position
  claim every played: Evening {
    if is_next(turn, before, played) { evening.current() == played.introductions[before.position] }
  }

  if turn.question is some(question) {
    evening.stall(timing.time_of(question.hints_before))
    prove every played: Evening {
      if is_next(turn, before, played) { evening.can_choose(question.topic) }
    } by {
      can_ask_again(evening, played, question)
    }

    evening.choose(question.topic)
  }

  if turn.held > evening.current().held { evening.stall(turn.held - evening.current().held) }
  if turn.is_said { evening.release() }
  prove every played: Evening {
    if is_next(turn, before, played) { turn_of(evening.current()) == turn }
  }

  prove every played: Evening {
    if is_next(turn, before, played) { evening.current() == played.introductions[before.position] }
  } by {
    turn_settles_introduction(evening.current(), played.introductions[before.position])
  }
}

// A question that was once chosen can be chosen again, at the moment of the hint before it.
proof fn can_ask_again(evening: Evening, played: Evening, question: Question) {
  spec at = evening.position
  claim if evening.current().has_same_deal(played.introductions[at])
      and evening.introductions[..at] == played.introductions[..at]
      and played.introductions[at].question == question
      and turn_of(evening.current())
        == Turn { held: timing.time_of(question.hints_before), question: none, is_said: false } {
    evening.can_choose(question.topic)
  }

  prove evening.introductions[at + 1..].count(introduction => introduction.has_answer()) == 0
  prove evening.introductions
    == evening.introductions[..at] + [evening.current()] + evening.introductions[at + 1..]
  prove if evening.introductions[..at] == played.introductions[..at]
      and played.introductions[at].question == question
      and evening.current().question is none {
    evening.questions_left() > 0
  }
}

proof fn turn_settles_introduction(one: Introduction, other: Introduction) {
  claim if one.has_same_deal(other) and turn_of(one) == turn_of(other) { one == other }
}

// A guest has just walked in, and so far the evening has gone as one in which this turn came next.
spec fn is_next(turn: Turn, evening: Evening, played: Evening) -> Bool {
  at = evening.position
  evening.current().has_same_deal(played.introductions[at])
    and evening.current().is_untouched()
    and evening.introductions[..at] == played.introductions[..at]
    and turn == turn_of(played.introductions[at])
}
