// What one more hint is worth on the odds. Nothing in this file is told who the stranger is, or
// which hint was really coming.
import ./cards { Card, Fact, Topic, is_alphabetical }
import ./deal
import ./encounter { charm_for }
import ./hints { Hint, half_heard_odds }
import ./listeners { Listener }
import ./ranking
import ./timing { Held, hint_count }

// All that the player knew as they let go, with a hint still to come.
pub data Knowledge {
  listener: Listener,
  book: List<Card>,
  heard: List<Hint>,
  waiting: Topic?,
  held: Held,
}
  where heard.size == timing.hints_by(held)
    and heard.size < hint_count
    and not book.is_empty()
    and is_alphabetical(book)

// The mean of what waiting would gain, over every stranger and every hint that might come next.
pub fn Knowledge.expected_gain(self) -> Int {
  spec all_odds = @next_hints().sum(hint => @odds_of(hint))
  spec all_gains = @next_hints().sum(hint => @gains_from(hint))
  claim all_odds > 0 and 2 * (result * all_odds - all_gains).abs() <= all_odds

  // Nobody who is already certain is told that waiting would have paid.
  claim if @is_certain() { result <= 0 }

  next_hints = @next_hints()
  var total_odds = 0, total_gain = 0
  for done, hint in next_hints {
    invariant total_odds == next_hints[..done].sum(past => @odds_of(past))
    invariant total_gain == next_hints[..done].sum(past => @gains_from(past))
    invariant if @is_certain() { total_gain <= 0 }

    (odds, gains) = @weigh(hint)
    total_odds += odds
    total_gain += gains
  }

  rounded(total_gain, total_odds)
}

// The odds that this hint comes next, and the sum of each stranger's gain from it times their odds.
fn Knowledge.weigh(self, hint: Hint) -> (Int, Int) {
  claim result.0 == @odds_of(hint) and result.1 == @gains_from(hint)
  claim if @is_certain() { result.1 <= 0 }

  later = timing.time_of(@heard.size + 1)
  said = ranking.top(@book, @heard)
  would_say = ranking.top(@book, @heard + [hint])
  proof timing.awkwardness_grows_every_second(@held, later)
  var total_odds = 0, total_gain = 0
  for done, card in @book {
    invariant total_odds == @book[..done].sum(past => @odds(past, hint))
    invariant total_gain == @book[..done].sum(past => @odds(past, hint) * @gain(past, hint))
    invariant if @is_certain() { total_gain <= 0 }

    odds = ranking.weight(card, @heard) * times_heard(hint, card, @listener)
    gain =
      charm_for(@listener, later, card == would_say) - charm_for(@listener, @held, card == said)
    prove odds == @odds(card, hint)
    prove (card == said) == is_on_top(card, @book, @heard)
    prove (card == would_say) == is_on_top(card, @book, @heard + [hint])
    prove gain == @gain(card, hint)
    prove if @is_certain() { odds == 0 or (odds > 0 and gain <= 0) }
    total_odds += odds
    total_gain += odds * gain
  }

  (total_odds, total_gain)
}

// Each answer to the question that's waiting. Otherwise it's each subject that may come up, as
// either of its clues, heard clearly or not.
fn Knowledge.next_hints(self) -> List<Hint> {
  if @waiting is some(topic) {
    return Fact.all.filter(fact => fact.topic == topic).map(fact => Hint.answer(fact))
  }

  // The subjects were dealt before any question was asked, so they take no notice of an answer.
  deal.next_subjects(@book, @heard.filter(hint => not hint.is_answer()))
    .flat_map(subject => [subject, subject.opposite])
    .flat_map(clue => [Hint.clear(clue), Hint.half_heard(clue)])
}

// How many times in 400 this is what's heard, once its subject has come up with this stranger.
fn times_heard(hint: Hint, stranger: Card, listener: Listener) -> Int {
  if hint.rules_out(stranger) { return 0 }
  if hint.is_answer() { return 100 * (half_heard_odds + 1) }
  if hint.is_clear() { return listener.clear_percent * (half_heard_odds + 1) }
  (100 - listener.clear_percent) * if hint.favors(stranger) { half_heard_odds } else { 1 }
}

// The chance that asking about this topic puts the right name on top, rounded as a card's chance
// is.
pub fn percent_on_top(book: [Card], heard: [Hint], topic: Topic) -> Int {
  require heard.size < hint_count, not book.is_empty(), is_alphabetical(book)
  spec part = book.sum(card => if wins_by_answer(card, book, heard, topic) {
    ranking.weight(card, heard)
  } else {
    0
  })

  spec whole = book.sum(card => ranking.weight(card, heard))
  claim if 0 < whole <= 100 * part <= 99 * whole {
    2 * (result * whole - 100 * part).abs() <= whole
  }

  claim if 0 < 100 * part < whole { result == 1 }
  claim if 99 * whole < 100 * part < 100 * whole { result == 99 }

  // Nobody is told that a question was sure to work when it might not have, or the other way round.
  claim if whole > 0 {
    (result == 100) == every card in book {
      ranking.is_ruled_out(card, heard) or wins_by_answer(card, book, heard, topic)
    }
  }

  var on_top = 0, total = 0
  for done, card in book {
    invariant total == book[..done].sum(past => ranking.weight(past, heard))
    invariant on_top == book[..done].sum(past => if wins_by_answer(past, book, heard, topic) {
      ranking.weight(past, heard)
    } else {
      0
    })

    invariant 0 <= on_top <= total
    invariant (on_top == total) == every past in book[..done] {
      ranking.is_ruled_out(past, heard) or wins_by_answer(past, book, heard, topic)
    }

    weight = ranking.weight(card, heard)
    wins = ranking.top(book, heard + [Hint.answer(card.fact(topic))]) == card
    prove wins == wins_by_answer(card, book, heard, topic)
    if wins { on_top += weight }
    total += weight
  }

  ranking.share(on_top, total)
}

// To the nearest whole number, with a half going away from zero.
fn rounded(total: Int, count: Int) -> Int {
  require count > 0
  claim 2 * (result * count - total).abs() <= count

  (2 * total + if total < 0 { -count } else { count }) / (2 * count)
}

// The rest is for the claims. It restates the dealer's odds in plain numbers, apart from the code.

// The odds that this is the stranger, and that this hint comes next.
spec fn Knowledge.odds(self, stranger: Card, hint: Hint) -> Int {
  clear = if hint is :answer(_) { 100 } else { @listener.clear_percent }
  ranking.weight(stranger, @heard) * match (hint.is_clear(), hint.is_on(stranger)) {
    (true, true) => 4 * clear
    (true, false) => 0
    (false, true) => 3 * (100 - clear)
    (false, false) => 100 - clear
  }
}

// What waiting for the hint would then gain.
spec fn Knowledge.gain(self, stranger: Card, hint: Hint) -> Int {
  later = timing.time_of(@heard.size + 1)
  charm_for(@listener, later, is_on_top(stranger, @book, @heard + [hint]))
    - charm_for(@listener, @held, is_on_top(stranger, @book, @heard))
}

spec fn is_on_top(card: Card, book: [Card], hints: [Hint]) -> Bool {
  require hints.size <= hint_count

  every other in book { other == card or ranking.outranks(card, other, hints) }
}

// If this card is the stranger's, their answer puts it on top.
spec fn wins_by_answer(card: Card, book: [Card], heard: [Hint], topic: Topic) -> Bool {
  require heard.size < hint_count

  is_on_top(card, book, heard + [Hint.answer(card.fact(topic))])
}

spec fn Knowledge.odds_of(self, hint: Hint) -> Int { @book.sum(card => @odds(card, hint)) }

spec fn Knowledge.gains_from(self, hint: Hint) -> Int {
  @book.sum(card => @odds(card, hint) * @gain(card, hint))
}

// At most one card hasn't been ruled out.
spec fn Knowledge.is_certain(self) -> Bool {
  every card in @book {
    every other in @book {
      card == other or ranking.is_ruled_out(card, @heard) or ranking.is_ruled_out(other, @heard)
    }
  }
}
