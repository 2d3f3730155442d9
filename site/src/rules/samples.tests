// A small address book for the rules' tests.
import ./cards { Card }
import ./hints { Clue, Hint }

pub const ade = Card { name: "Ade", job: :dentist, pet: :dog, school: :convent, hobby: :baking }
pub const bo = Card { name: "Bo", job: :carpenter, pet: :parrot, school: :naval, hobby: :baking }
pub const cy = Card { name: "Cy", job: :pilot, pet: :cat, school: :naval, hobby: :fishing }
pub const di = Card { name: "Di", job: :dentist, pet: :tortoise, school: :ballet, hobby: :knitting }
pub const book: List<Card> = [ade, bo, cy, di]

pub fn clear(clue: Clue) -> Hint { Hint { clue, is_clear: true } }

pub fn half_heard(clue: Clue) -> Hint { Hint { clue, is_clear: false } }
