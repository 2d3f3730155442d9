// Deals an encounter at random. The book's percentages are honest only because of how this is done:
// the stranger is any card with equal chance, and what's talked about, and how clearly it's heard,
// depend on nothing that the player hasn't seen.
import random { Rng }
import ./cards { Card, Fact, Topic, is_alphabetical }
import ./encounter { Encounter }
import ./hints { Clue, Hint, half_heard_odds }
import ./listeners { Listener }
import ./names { names }
import ./ranking
import ./timing

pub fn deal(edit rng: Rng, listener: Listener, guests: [Text]) -> Encounter {
  proved require not guests.is_empty() and guests.all_distinct(name => name)
  claim result.listener == listener and result.book.size == guests.size
  claim result.has_no_answer()

  book = deal_book(edit rng, guests)
  stranger = book[rng.below(book.size)]
  var script = List<Hint>()
  for _ in 0..timing.hint_count {
    subject =
      rng.choice(next_subjects(book, script)) else panic("there are more subjects than hints")
    is_clear = rng.below(100) < listener.clear_percent
    script.push(deal_hint(edit rng, subject, stranger, is_clear))
  }

  // These are Encounter's conditions, which would otherwise only be checked as each one is dealt.
  prove script.size == timing.hint_count
    and is_alphabetical(book)
    and book.has(stranger)
    and not ranking.is_ruled_out(stranger, script)
  Encounter { listener, book, stranger, script }
}

// What may be talked about after these hints. A subject is a clue and its opposite, and goes by the
// first of the two. None comes up twice, and one that wouldn't move any card is a last resort.
pub fn next_subjects(book: [Card], hints: [Hint]) -> List<Clue> {
  subjects = Clue.all.filter(clue => Int(clue) < Int(clue.opposite))
  fresh =
    subjects.filter(clue => hints.all(hint => hint.clue() != clue and hint.clue() != clue.opposite))
  possible = book.filter(card => not ranking.is_ruled_out(card, hints))
  telling = fresh.filter(clue => 0 < possible.count(card => clue.fits(card)) < possible.size)
  if telling.is_empty() { fresh } else { telling }
}

// Deals one encounter for each listener. No name is in two of their books.
pub fn deal_party(seed: Int) -> List<Encounter> {
  claim result.size == Listener.all.size
  claim every encounter in result { encounter.has_no_answer() }
  claim every i in 0..result.size {
    result[i].listener == Listener.all[i] and result[i].book.size == Listener.all[i].cards
  }

  var rng = random.new(seed), encounters = List<Encounter>(), used = 0
  guests = rng.sample(names, names.size)
  prove names.all_distinct(name => name)
  prove guests.all_distinct(name => name)
  for listener in Listener.all {
    encounters.push(deal(edit rng, listener, guests[used..used + listener.cards]))
    used += listener.cards
  }

  encounters
}

// The book is alphabetical, and no two of its cards have all the same facts.
fn deal_book(edit rng: Rng, guests: [Text]) -> List<Card> {
  proved require guests.all_distinct(name => name)
  claim result.size == guests.size and is_alphabetical(result)

  var book = List<Card>()
  in_order = guests.sorted()
  proof permutation_distinct(in_order, guests, name => name)
  for at, name in in_order {
    invariant book.size == at and every i in 0..at { book[i].name == in_order[i] }

    var card = deal_card(edit rng, name)
    while book.any(other => Card { ..other, name } == card) { card = deal_card(edit rng, name) }

    book.push(card)
  }

  book
}

fn deal_card(edit rng: Rng, name: Str) -> Card {
  Card {
    name,
    job: deal_fact(edit rng, :job),
    pet: deal_fact(edit rng, :pet),
    school: deal_fact(edit rng, :school),
    hobby: deal_fact(edit rng, :hobby),
  }
}

fn deal_fact(edit rng: Rng, topic: Topic) -> Fact {
  rng.choice(Fact.all.filter(fact => fact.topic == topic)) else panic("every topic has facts")
}

fn deal_hint(edit rng: Rng, subject: Clue, stranger: Card, is_clear: Bool) -> Hint {
  claim not result.rules_out(stranger) and not result.is_answer()

  truth = if subject.fits(stranger) { subject } else { subject.opposite }
  is_misheard = not is_clear and rng.below(half_heard_odds + 1) == 0
  heard = if is_misheard { truth.opposite } else { truth }
  if is_clear { :clear(heard) } else { :half_heard(heard) }
}
