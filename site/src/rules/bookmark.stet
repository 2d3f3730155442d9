// What it takes to bring an evening back. It only has what the player did, so it gives away no
// stranger or hint, and the names and the charm are worked out again by playing.
import json { Json }
import ./encounter { Question }
import ./evening { Evening, Party }
import ./introduction { Introduction }
import ./listeners { Listener }
import ./timing { Held }

// What the player did with one guest.
pub data Turn { held: Held, question: Question?, is_said: Bool }
Turn is Json

// There's a turn for each guest who has walked in.
pub data Bookmark { party: Party, turns: List<Turn> } where 1 <= turns.size <= Listener.all.size
Bookmark is Json { is_saved = true }

pub fn Bookmark.new(evening: Evening) -> Bookmark {
  Bookmark { party: evening.party, turns: evening.introductions[..=evening.position].map(turn_of) }
}

fn turn_of(introduction: Introduction) -> Turn {
  Turn {
    held: introduction.held,
    question: introduction.question,
    is_said: introduction.spoken is not none,
  }
}

// Plays the evening again, up to the bookmark. It's none if the rules don't let it go that way.
pub fn Bookmark.replay(self) -> Evening? {
  var evening = Evening(@party)
  for turn in @turns {
    evening.move_on()
    if turn.question is some(question) {
      evening.stall(timing.time_of(question.place))
      evening.choose(question.topic)
    }

    evening.stall(try Size.of(turn.held - evening.current().held))
    if turn.is_said { evening.release() }
  }

  if Bookmark(evening) == self { evening } else { none }
}
