import ./samples { book, clear, half_heard }

test "a clear hint rules out the cards that it doesn't fit" {
  expect book.map(card => clear(:drill).rules_out(card)) == [false, false, true, false]
  expect book.map(card => clear(:ropes).rules_out(card)) == [true, false, false, true]
}

test "a half-heard hint favors the cards that it fits, and rules out none" {
  expect book.map(card => half_heard(:fur).favors(card)) == [true, false, true, false]
  expect not book.any(card => half_heard(:fur).rules_out(card))
}

test "an answer rules out every card without its fact, and favors none" {
  expect book.map(card => Hint.answer(:dentist).rules_out(card)) == [false, true, true, false]
  expect not book.any(card => Hint.answer(:dentist).favors(card))
}

test "each pair of facts on a topic has one clue" {
  (a, b) = (each(Fact.all), each(Fact.all))
  is_pair = a.topic == b.topic and Int(a) < Int(b)
  expect Clue.all.count(clue => clue.first == a and clue.second == b) == if is_pair { 1 } else { 0 }
}
