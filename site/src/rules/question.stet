// A leading question, and whether its answer has come.
import json { Json }
import ./cards { Topic }
import ./timing { Held }

// The topic was chosen when `hints_before` hints had been shown, and the answer is the next one.
pub data Question { topic: Topic, hints_before: Int } where 0 <= hints_before < timing.hint_count

// Browsers hold bookmarks that use this name.
Question is Json { hints_before as "place" }

// Which hint the answer is, counting from 1 as the player does.
pub fn Question.answer_number(self) -> Int { @hints_before + 1 }

pub type Status = unasked | waiting(Topic) | answered(Question)

// How things stand once the button has been held for this long.
pub fn status_at(question: Question?, held: Held) -> Status {
  asked = question else return :unasked
  if timing.hints_by(held) > asked.hints_before { :answered(asked) } else { :waiting(asked.topic) }
}
