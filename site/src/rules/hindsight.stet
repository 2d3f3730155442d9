// What waiting for another hint would have brought.
import ./deal
import ./encounter { Encounter, Release }
import ./hints { Hint, half_heard_odds }
import ./introduction { Outcome }
import ./ranking
import ./timing { Held }

// The hint that was coming next, and what letting go at the moment it came would have done.
pub data Wait { hint: Hint, release: Release }

pub fn one_more_hint(outcome: Outcome) -> Wait? {
  spec heard = outcome.encounter.hints_at(outcome.release.held)
  claim (result is none) == (heard.size == timing.hint_count)
  claim if result is some(wait) {
    wait.release.held > outcome.release.held
      and wait.release == outcome.encounter.release_at(wait.release.held)
      and outcome.encounter.hints_at(wait.release.held) == heard + [wait.hint]
      and outcome.encounter.hints_at(wait.release.held - 1) == heard
  }

  shown = timing.hints_by(outcome.release.held)
  hint = try outcome.encounter.script.get(shown)
  Wait { hint, release: outcome.encounter.release_at(timing.time_of(shown + 1)) }
}

// The charm that the wait would have added. With no hint left to wait for, it adds nothing.
pub fn gain(outcome: Outcome) -> Int {
  claim match one_more_hint(outcome) {
    some(wait) => outcome.release.charm + result == wait.release.charm
    none => result == 0
  }

  // The report only says that waiting would have paid if it would have put a wrong name right.
  claim (result > 0)
    == (not outcome.release.is_right and one_more_hint(outcome)?.release.is_right == true)

  wait = one_more_hint(outcome) else return 0
  prove wait.release.charm
    == encounter.charm_for(outcome.encounter.listener, wait.release.held, wait.release.is_right)
  proof timing.awkwardness_grows_every_second(outcome.release.held, wait.release.held)
  wait.release.charm - outcome.release.charm
}

// A release for each number of hints, from none to all. The player's own is among them.
pub fn every_release(outcome: Outcome) -> List<Release> {
  spec heard = timing.hints_by(outcome.release.held)
  claim result.size == timing.hint_count + 1 and result[heard] == outcome.release
  claim every hints in 0..result.size {
    result[hints] == outcome.encounter.release_at(result[hints].held)
      and timing.hints_by(result[hints].held) == hints
      and (hints == heard or result[hints].held == timing.time_of(hints))
  }

  // The chart's bar for the next hint is the wait that the rest of the report describes.
  claim if one_more_hint(outcome) is some(wait) { result[heard + 1] == wait.release }

  shown = timing.hints_by(outcome.release.held)
  List.filled_by(timing.hint_count + 1, hints => {
    if hints == shown {
      outcome.release
    } else {
      outcome.encounter.release_at(timing.time_of(hints))
    }
  })
}

// The mean gain over every hint that might have come next, going only by what the player knew.
// This tells a good decision from a lucky one.
pub fn expected_gain(outcome: Outcome) -> Int? {
  wait = try one_more_hint(outcome)
  met = outcome.encounter
  heard = met.hints_at(outcome.release.held)
  now = expected_charm(met, outcome.release.held, top_share(met, heard, []))
  later = expected_charm(met, wait.release.held, chance_after_another(met, heard))
  (later - now).round().to_int()
}

fn expected_charm(met: Encounter, held: Held, chance: F64) -> F64 {
  if_right = F64(encounter.charm_for(met.listener, held, true))
  if_wrong = F64(encounter.charm_for(met.listener, held, false))
  chance * if_right + (1.0 - chance) * if_wrong
}

// The chance that the top name will be right after one more hint, whatever that turns out to be.
fn chance_after_another(met: Encounter, heard: [Hint]) -> F64 {
  subjects = deal.next_subjects(met.book, heard)
  clear = F64(met.listener.clear_percent) / 100.0

  // A card's weight already has the 3 or the 1 of a half-heard hint, so this divides by their sum.
  half_heard = (1.0 - clear) / F64(half_heard_odds + 1)
  var total = 0.0
  for clue in subjects.flat_map(subject => [subject, subject.opposite]) {
    total += clear * top_share(met, heard, [Hint { clue, is_clear: true }])
    total += half_heard * top_share(met, heard, [Hint { clue, is_clear: false }])
  }

  total / F64(subjects.size)
}

// The top card's weight after some more hints, as a share of the book's weight before them.
fn top_share(met: Encounter, heard: [Hint], more: [Hint]) -> F64 {
  after = heard + more
  total = met.book.sum(card => ranking.weight(card, heard))
  F64(ranking.weight(ranking.top(met.book, after), after)) / F64(total)
}
