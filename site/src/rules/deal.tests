import ./samples

test "a party's books grow, and share no name" (seed: u32) {
  books = deal_party(seed).map(encounter => encounter.book)
  expect books.map(book => book.size) == [4, 5, 6, 7, 8]
  expect Set.of(books.flat_map(book => book.map(card => card.name))).size == 30
}

test "a book is alphabetical, and its cards can be told apart" (seed: u32) {
  for encounter in deal_party(seed) {
    book = encounter.book
    expect book == book.sorted_by(card => card.name)
    expect Set.of(book.map(card => Card { ..card, name: "" })).size == book.size
  }
}

test "no subject comes up twice" (seed: u32) {
  for encounter in deal_party(seed) {
    sides = encounter.script.filter_map(hint => hint.clue()).flat_map(clue => [clue, clue.opposite])
    expect Set.of(sides).size == 16
  }
}

// This would fail if the dealing gave anything away, or if hints were misheard more or less often
// than the ranking allows for.
test "a card that shows about 30% is the stranger about 30% of the time, and so on" {
  set_time_limit(120s)
  var cards = [0; 5], promised = [0; 5], found = [0; 5]
  for seed in 0..10_000 {
    for encounter in deal_party(seed) {
      for card in encounter.book {
        percent = ranking.percent(card, encounter.book, encounter.script[..3])
        band = min(percent / 20, 4)
        cards[band] += 1
        promised[band] += percent
        if card == encounter.stranger { found[band] += 100 }
      }
    }
  }

  for band in 0..5 {
    expect cards[band] > 8000
    expect (promised[band] - found[band]).abs() < cards[band]
  }
}

// Compares how often something happened with how often it should have.
type Tally { surplus: F64 = 0.0, variance: F64 = 0.0 }

fn Tally.note(edit self, has_happened: Bool, chance: F64) {
  @surplus += (if has_happened { 1.0 } else { 0.0 }) - chance
  @variance += chance * (1.0 - chance)
}

// Chance alone is this far out, by four standard deviations, about once in 16,000 tallies.
fn Tally.is_fair(self) -> Bool { @surplus.abs() < 4.0 * @variance.sqrt() }

// The percentages and the report's averages both take these odds for granted.
test "strangers, subjects and mishearings are dealt with the odds that the rules assume" {
  set_time_limit(120s)
  parties = List.filled_by(10_000, seed => deal_party(seed))
  for position, listener in Listener.all {
    var strangers = List.filled(listener.cards, Tally {}), subjects = List.filled(12, Tally {})
    var clarity = List.filled(timing.hint_count, Tally {}), truth = Tally {}
    for party in parties {
      Encounter { book, stranger, script, .. } = party[position]
      for i, card in book { strangers[i].note(card == stranger, 1.0 / F64(book.size)) }
      for heard, hint in script {
        clarity[heard].note(hint.is_clear(), F64(listener.clear_percent) / 100.0)
        if hint is :half_heard(clue) { truth.note(clue.fits(stranger), 0.75) }
        choices = next_subjects(book, script[..heard])
        chosen = choices.find_where(clue => hint.clue() == clue or hint.clue() == clue.opposite)
        expect chosen is not none
        for i in 0..choices.size { subjects[i].note(chosen == i, 1.0 / F64(choices.size)) }
      }
    }

    expect (strangers + subjects + clarity + [truth]).all(tally => tally.is_fair())
  }
}

// The mean charm of an evening, for a player who lets go once the top card has this chance.
fn mean_charm(parties: [List<Encounter>], nerve: Int) -> Int {
  parties.sum(party => party.sum(encounter => charm_with(encounter, nerve))) / parties.size
}

fn charm_with(encounter: Encounter, nerve: Int) -> Int {
  for hints in 0..timing.hint_count {
    release = encounter.release_at(timing.time_of(hints))
    if release.percent >= nerve { return release.charm }
  }

  encounter.release_at(timing.time_of(timing.hint_count)).charm
}

test "being sure enough pays better than blurting, and better than being certain" {
  set_time_limit(120s)
  parties = List.filled_by(300, seed => deal_party(seed))
  expect mean_charm(parties, 75) > mean_charm(parties, 30) + 100
  expect mean_charm(parties, 75) > mean_charm(parties, 100) + 20
}

test "the talk turns to what would tell the remaining cards apart" {
  // Only Ade and Bo are left. They both bake, and both have a noisy pet.
  hints = [samples.clear(:drill), samples.clear(:orders)]
  expect next_subjects(samples.book, hints)
    == [:armrests, :assistant, :fur, :digging, :heaven, :grace]
}
