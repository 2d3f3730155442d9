// How likely each card is, given some hints. Nothing in this file is told who the stranger is.
import ./cards { Card, is_alphabetical }
import ./hints { Hint, half_heard_odds }
import ./timing { hint_count }

// With no more hints than an introduction has, no weight is above this, so none overflows.
const most_weight = half_heard_odds.pow(hint_count)

pub fn is_ruled_out(card: Card, hints: [Hint]) -> Bool {
  claim result == any hint in hints { hint.is_clear() and not hint.is_on(card) }

  hints.any(hint => hint.rules_out(card))
}

// This is Bayes' rule in whole numbers. Every card starts at 1, and its chance of being the
// stranger's is its share of the book's total weight.
pub fn weight(card: Card, hints: [Hint]) -> Int {
  require hints.size <= hint_count
  claim never panics
  claim 0 <= result <= most_weight
  claim (result == 0) == is_ruled_out(card, hints)

  if is_ruled_out(card, hints) { return 0 }
  in_favor = hints.count(hint => hint.favors(card))
  proof power_grows_with_exponent(half_heard_odds, in_favor, hint_count)
  half_heard_odds.pow(in_favor)
}

// These settle every weight. Each card starts level, a clear hint rules out the cards that it isn't
// on, and a half-heard one triples those that it is on.
pub proof fn each_hint_counts_once(card: Card, hints: [Hint], next: Int) {
  require 0 <= next < hints.size <= hint_count

  spec factor = match (hints[next].is_clear(), hints[next].is_on(card)) {
    (true, false) => 0
    (false, true) => 3
    else => 1
  }

  claim weight(card, []) == 1
  claim weight(card, hints[..=next]) == factor * weight(card, hints[..next])
}

// One card belongs above another if it's likelier, or just as likely and earlier in the alphabet.
pub spec fn outranks(card: Card, other: Card, hints: [Hint]) -> Bool {
  require hints.size <= hint_count

  weight(card, hints) > weight(other, hints)
    or (weight(card, hints) == weight(other, hints) and card.name < other.name)
}

// The likeliest card comes first. Cards that tie stay in the book's order.
pub fn ranked(book: [Card], hints: [Hint]) -> List<Card> {
  require hints.size <= hint_count
  claim is_permutation(result, book)
  claim every later in 0..result.size {
    every earlier in 0..later {
      weight(result[earlier], hints) >= weight(result[later], hints)
    }
  }

  claim if is_alphabetical(book) {
    every later in 0..result.size {
      every earlier in 0..later { outranks(result[earlier], result[later], hints) }
    }
  }

  book.sorted_by(card => -weight(card, hints))
}

pub fn top(book: [Card], hints: [Hint]) -> Card {
  require not book.is_empty(), hints.size <= hint_count
  claim book.has(result)
  claim every card in book { weight(card, hints) <= weight(result, hints) }
  claim if is_alphabetical(book) {
    every card in book { card == result or outranks(result, card, hints) }
  }

  ranked(book, hints)[0]
}

// A card's chance, to the nearest percent.
pub fn percent(card: Card, book: [Card], hints: [Hint]) -> Int {
  require book.has(card), hints.size <= hint_count
  spec part = weight(card, hints)
  spec whole = book.sum(other => weight(other, hints))
  spec is_alone = every other in book { is_ruled_out(other, hints) == (other != card) }

  claim never panics

  // Only what's certain is shown as 0% or 100%.
  claim 0 <= result <= 100
  claim (result == 0) == is_ruled_out(card, hints)
  claim if is_alphabetical(book) { (result == 100) == is_alone }

  // Any other chance is its share of the weight, rounded to a number from 1 to 99.
  claim if 0 < whole <= 100 * part <= 99 * whole {
    2 * (result * whole - 100 * part).abs() <= whole
  }

  claim if 0 < 100 * part < whole { result == 1 }
  claim if 99 * whole < 100 * part < 100 * whole { result == 99 }

  share(weight(card, hints), book.sum(other => weight(other, hints)))
}

// Rounding never makes a long shot look impossible, or a favorite look certain.
pub fn share(part: Int, whole: Int) -> Int {
  if part == 0 { return 0 }
  if part == whole { return 100 }
  ((200 * part + whole) / (2 * whole)).clamp(1, 99)
}
