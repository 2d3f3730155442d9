// What waiting for another hint would have brought, and what a question did.
import ./cards { Fact, Topic }
import ./encounter { Encounter, Release, charm_for }
import ./foresight { Knowledge }
import ./hints { Hint }
import ./introduction { Outcome }
import ./timing

// The hint that was coming next, and what letting go at the moment it came would have done.
pub data Wait { hint: Hint, release: Release }

pub fn one_more_hint(outcome: Outcome) -> Wait? {
  spec heard = outcome.with_answer.hints_at(outcome.release.held)
  claim (result is none) == (heard.size == timing.hint_count)
  claim if result is some(wait) {
    wait.release.held > outcome.release.held
      and wait.release == outcome.with_answer.release_at(wait.release.held)
      and outcome.with_answer.hints_at(wait.release.held) == heard + [wait.hint]
      and outcome.with_answer.hints_at(wait.release.held - 1) == heard
  }

  claim if outcome.waiting() is some(topic) {
    result?.hint == :answer(outcome.stranger().fact(topic))
  }

  shown = timing.hints_by(outcome.release.held)
  hint = try outcome.with_answer.script.get(shown)
  Wait { hint, release: outcome.with_answer.release_at(timing.time_of(shown + 1)) }
}

// The charm that the wait would have added. With no hint left to wait for, it adds nothing.
pub fn gain(outcome: Outcome) -> Int {
  claim match one_more_hint(outcome) {
    some(wait) => outcome.release.charm + result == wait.release.charm
    none => result == 0
  }

  // The report only says that waiting would have paid if it would have put a wrong name right.
  claim (result > 0)
    == (not outcome.release.is_right and one_more_hint(outcome)?.release.is_right == true)

  wait = one_more_hint(outcome) else return 0
  prove wait.release.charm
    == charm_for(outcome.listener(), wait.release.held, wait.release.is_right)
  wait.release.charm - outcome.release.charm
}

// A release for each number of hints, from none to all. The player's own is among them.
pub fn every_release(outcome: Outcome) -> List<Release> {
  spec heard = timing.hints_by(outcome.release.held)
  claim result.size == timing.hint_count + 1 and result[heard] == outcome.release
  claim every hints in 0..result.size {
    result[hints] == outcome.with_answer.release_at(result[hints].held)
      and timing.hints_by(result[hints].held) == hints
      and (hints == heard or result[hints].held == timing.time_of(hints))
  }

  // The chart's bar for the next hint is the wait that the rest of the report describes.
  claim if one_more_hint(outcome) is some(wait) { result[heard + 1] == wait.release }

  shown = timing.hints_by(outcome.release.held)
  List.filled_by(timing.hint_count + 1, hints => {
    if hints == shown {
      outcome.release
    } else {
      outcome.with_answer.release_at(timing.time_of(hints))
    }
  })
}

// The mean gain over every hint that might have come next, going only by what the player knew.
// This tells a good decision from a lucky one.
pub fn expected_gain(outcome: Outcome) -> Int? {
  spec held = outcome.release.held
  claim (result is none) == (one_more_hint(outcome) is none)
  claim if result is some(mean) {
    mean
      == Knowledge {
        listener: outcome.listener(),
        book: outcome.with_answer.book,
        heard: outcome.with_answer.hints_at(held),
        waiting: outcome.waiting(),
        held,
      }.expected_gain()
  }

  Encounter { listener, book, .. } = outcome.with_answer
  heard = outcome.with_answer.hints_at(outcome.release.held)
  if heard.size == timing.hint_count { return none }
  Knowledge {
    listener,
    book,
    heard,
    waiting: outcome.waiting(),
    held: outcome.release.held,
  }.expected_gain()
}

// `without` is what letting go at the same moment would have brought with no question. `percents`
// has each topic's chance of putting the right name on top, had it been asked instead.
pub data Review { answer: Fact, without: Release, percents: List<Int> }

pub fn review_question(outcome: Outcome) -> Review? {
  spec heard = outcome.with_answer.hints_at(outcome.release.held)
  claim (result is none) == (outcome.answered() is none)
  claim if result is some(review) and outcome.answered() is some(question) {
    heard[question.hints_before] == :answer(review.answer)
      and review.without == outcome.without_answer.release_at(outcome.release.held)
      and review.percents.size == Topic.all.size
      and every topic: Topic {
        review.percents[Int(topic)] == foresight.percent_on_top(
          outcome.with_answer.book,
          heard[..question.hints_before],
          topic,
        )
      }
  }

  question = try outcome.answered()
  Encounter { book, stranger, script, .. } = outcome.with_answer
  Review {
    answer: stranger.fact(question.topic),
    without: outcome.without_answer.release_at(outcome.release.held),
    percents: Topic.all.map(
      topic => foresight.percent_on_top(book, script[..question.hints_before], topic)
    ),
  }
}
