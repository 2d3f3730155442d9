// The people who are waiting to be introduced to a stranger, in the evening's order. As it goes on
// there are more cards, a wrong name is a worse gaffe, and fewer hints are heard clearly.
pub table Listener | cards: Int | gaffe: Int | clear_percent: Int {
  flatmate         | 4          | 10         | 45
  aunt             | 5          | 30         | 40
  boss             | 6          | 50         | 35
  ex               | 7          | 70         | 32
  ambassador       | 8          | 100        | 30
}

claim every listener: Listener {
  10 <= listener.gaffe <= 100 and 0 <= listener.clear_percent <= 100
}
