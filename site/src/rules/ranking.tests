import ./samples { ade, bo, book, clear, cy, di, half_heard }

fn percents(hints: [Hint]) -> List<Int> { book.map(card => percent(card, book, hints)) }

test "before any hint, the cards are level and in the book's order" {
  expect percents([]) == [25, 25, 25, 25]
  expect ranked(book, []) == book
}

test "a half-heard hint triples the odds of the cards that it fits" {
  hints = [half_heard(:ropes), half_heard(:fur)]
  expect book.map(card => weight(card, hints)) == [3, 3, 9, 1]
  expect percents(hints) == [19, 19, 56, 6]
  expect ranked(book, hints) == [cy, ade, bo, di]
}

test "a clear hint sinks even the favorite" {
  hints = [half_heard(:ropes), half_heard(:fur), clear(:drill)]
  expect percents(hints) == [43, 43, 0, 14]
  expect ranked(book, hints) == [ade, bo, di, cy]
  expect top(book, hints) == ade
}

test "the order of the hints makes no difference" (a: Hint, b: Hint, c: Hint) {
  expect ranked(book, [a, b, c]) == ranked(book, [c, a, b])
}

test "only certainty is shown as 0% or 100%" {
  expect [0, 1, 729, 730].map(part => share(part, 730)) == [0, 1, 99, 100]
}

test "of two cards that tie for the top, the one that's first in the alphabet is said" {
  expect top(book, [half_heard(:ropes)]) == bo and top(book, [clear(:rows)]) == di
  expect ranked(book, [clear(:ropes)]) == [bo, cy, ade, di]
}
