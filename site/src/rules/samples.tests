// A small address book and an encounter, for the rules' tests.
import ./cards { Card }
import ./encounter { Encounter }
import ./hints { Clue, Hint }

pub const ade = Card { name: "Ade", job: :dentist, pet: :dog, school: :convent, hobby: :baking }
pub const bo = Card { name: "Bo", job: :carpenter, pet: :parrot, school: :naval, hobby: :baking }
pub const cy = Card { name: "Cy", job: :pilot, pet: :cat, school: :naval, hobby: :fishing }
pub const di = Card { name: "Di", job: :dentist, pet: :tortoise, school: :ballet, hobby: :knitting }
pub const book: List<Card> = [ade, bo, cy, di]

pub fn clear(clue: Clue) -> Hint { :clear(clue) }

pub fn half_heard(clue: Clue) -> Hint { :half_heard(clue) }

// The stranger is Bo. After each hint the top card is Ade, Cy, Ade, and from then on Bo.
pub fn meeting_bo() -> Encounter {
  script: List<Hint> = [
    half_heard(:fur), half_heard(:ropes), clear(:drill), half_heard(:perching),
    clear(:saw), clear(:batter), clear(:noise), clear(:rail),
  ]
  Encounter { listener: :boss, book, stranger: bo, script }
}
