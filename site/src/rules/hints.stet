// What a stranger can let slip, and what it says about a card.
import ./cards { Card, Fact }

// A clue fits two of a topic's four facts: someone with a drill is a dentist or a carpenter. Its
// opposite fits the other two.
pub table Clue | first: Fact | second: Fact | opposite: Clue {
  drill        | :dentist    | :carpenter   | :applause
  applause     | :pilot      | :magician    | :drill
  armrests     | :dentist    | :pilot       | :saw
  saw          | :carpenter  | :magician    | :armrests
  assistant    | :dentist    | :magician    | :plane
  plane        | :carpenter  | :pilot       | :assistant
  fur          | :dog        | :cat         | :eggs
  eggs         | :parrot     | :tortoise    | :fur
  noise        | :dog        | :parrot      | :basking
  basking      | :cat        | :tortoise    | :noise
  digging      | :dog        | :tortoise    | :perching
  perching     | :cat        | :parrot      | :digging
  orders       | :convent    | :naval       | :knees
  knees        | :alpine     | :ballet      | :orders
  heaven       | :convent    | :alpine      | :rail
  rail         | :naval      | :ballet      | :heaven
  grace        | :convent    | :ballet      | :ropes
  ropes        | :naval      | :alpine      | :grace
  worms        | :gardening  | :fishing     | :warmth
  warmth       | :knitting   | :baking      | :worms
  rows         | :gardening  | :knitting    | :batter
  batter       | :fishing    | :baking      | :rows
  seeds        | :gardening  | :baking      | :casting
  casting      | :fishing    | :knitting    | :seeds
}

pub fn Clue.fits(self, card: Card) -> Bool { card.has(@first) or card.has(@second) }

pub proof fn one_side_fits(clue: Clue, card: Card) {
  claim clue.fits(card) != clue.opposite.fits(card)
  claim clue.opposite.opposite == clue
}

// A clear hint is always true, and one that's half heard may be the opposite of the truth. The
// answer to a question gives a single fact, and is always heard clearly.
pub type Hint = clear(Clue) | half_heard(Clue) | answer(Fact)

// A half-heard hint is right this many times for each time that it's wrong.
pub const half_heard_odds = 3

pub fn Hint.is_clear(self) -> Bool { self is not :half_heard(_) }

pub fn Hint.is_answer(self) -> Bool { self is :answer(_) }

pub fn Hint.clue(self) -> Clue? {
  match self {
    :clear(clue) | :half_heard(clue) => clue
    :answer(_) => none
  }
}

// The page shows a hint as these.
pub fn Hint.facts(self) -> List<Fact> {
  claim every card: Card {
    @is_on(card) == any fact in result { card.has(fact) }
  }

  match self {
    :clear(clue) | :half_heard(clue) => [clue.first, clue.second]
    :answer(fact) => [fact]
  }
}

// The answer's fact, or one of the clue's two, is written on the card.
pub spec fn Hint.is_on(self, card: Card) -> Bool {
  written: [Fact] = [card.job, card.pet, card.school, card.hobby]
  match self {
    :clear(clue) | :half_heard(clue) => written.has(clue.first) or written.has(clue.second)
    :answer(fact) => written.has(fact)
  }
}

pub fn Hint.rules_out(self, card: Card) -> Bool {
  claim result == (@is_clear() and not @is_on(card))

  match self {
    :clear(clue) => not clue.fits(card)
    :half_heard(_) => false
    :answer(fact) => not card.has(fact)
  }
}

pub fn Hint.favors(self, card: Card) -> Bool {
  claim result == (not @is_clear() and @is_on(card))

  self is :half_heard(clue) and clue.fits(card)
}
