// Who an introduction is with, and the script of hints that they'll drop. The dealer settles all of
// it beforehand, and a question then makes a second encounter with its answer in the script.
import ./cards { Card, is_alphabetical }
import ./hints { Hint }
import ./listeners { Listener }
import ./question { Question }
import ./ranking
import ./timing { Held }

pub const right_name_charm = 100

pub fn charm_for(listener: Listener, held: Held, is_right: Bool) -> Int {
  claim result + timing.awkwardness(held) == if is_right { 100 } else { -listener.gaffe }

  reward = if is_right { right_name_charm } else { -listener.gaffe }
  reward - timing.awkwardness(held)
}

// The book is alphabetical, the stranger is in it, and no hint in the script rules them out.
pub data Encounter { listener: Listener, book: List<Card>, stranger: Card, script: List<Hint> }
  where script.size == timing.hint_count
    and is_alphabetical(book)
    and book.has(stranger)
    and not ranking.is_ruled_out(stranger, script)

pub spec fn Encounter.has_no_answer(self) -> Bool {
  every hint in @script { not hint.is_answer() }
}

pub fn Encounter.hints_at(self, held: Held) -> [Hint] {
  claim result.is_prefix_of(@script) and result.size == timing.hints_by(held)

  @script[..timing.hints_by(held)]
}

// The cards that the hints before the question had left didn't all agree on its topic.
pub spec fn Encounter.is_telling(self, question: Question) -> Bool {
  any card in @book {
    any other in @book {
      not ranking.is_ruled_out(card, @script[..question.hints_before])
        and not ranking.is_ruled_out(other, @script[..question.hints_before])
        and card.fact(question.topic) != other.fact(question.topic)
    }
  }
}

// The encounter as it goes with this question. The answer is the next hint, and the rest move
// along.
pub fn Encounter.asking(self, question: Question?) -> Encounter {
  claim result.listener == @listener and result.book == @book and result.stranger == @stranger
  claim match question {
    none => result == self
    some(Question { topic, hints_before }) => result.script[hints_before]
        == :answer(@stranger.fact(topic))
      and result.script[..hints_before] == @script[..hints_before]
      and every later in hints_before + 1..timing.hint_count {
        result.script[later] == @script[later - 1]
      }
  }

  Question { topic, hints_before } = question else return self
  var script = @script[..timing.hint_count - 1].list()
  script.insert(hints_before, :answer(@stranger.fact(topic)))
  Encounter { ..self, script }
}

// What comes of letting go at some moment. `percent` is the chance that the book gave the name.
pub data Release { held: Held, said: Card, percent: Int, is_right: Bool, charm: Int }

pub fn Encounter.release_at(self, held: Held) -> Release {
  claim never panics
  claim terminates
  claim result.held == held
  claim result.said == ranking.ranked(@book, @hints_at(held))[0]
  claim not ranking.is_ruled_out(result.said, @hints_at(held))
  claim result.percent == ranking.percent(result.said, @book, @hints_at(held))
  claim result.is_right == (result.said == @stranger)
  claim result.charm == charm_for(@listener, held, result.is_right)

  // Nobody says the stranger's name and is told that it's wrong.
  claim result.is_right == (result.said.name == @stranger.name)

  // Nobody is told that they're 100% sure and then turns out to be wrong.
  claim if result.percent == 100 { result.is_right }

  // However long it took, a right name never loses charm, and a wrong one always does.
  claim result.is_right == (result.charm >= 0)

  hints = @hints_at(held)
  said = ranking.top(@book, hints)
  is_right = said == @stranger
  percent = ranking.percent(said, @book, hints)
  Release { held, said, percent, is_right, charm: charm_for(@listener, held, is_right) }
}

// This is what letting go at its moment brings. The charm is spelled out for the report's proofs.
pub spec fn Encounter.gives(self, release: Release) -> Bool {
  release == @release_at(release.held)
    and release.charm == charm_for(@listener, release.held, release.is_right)
}
